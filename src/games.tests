import test_tabs { css, open_tab }
import server/scenarios { TestClient }
import ./account { signed_in }
import ./main { play }

with scenarios

pub fn add_edition(
  author: TestClient,
  title: Title,
  region: Region = :usa,
  revision: Revision = "",
) -> Text {
  author.send(Server.games.add(EditionDetails { title, region, revision }))
}

test "the author adds an edition, renames its game, and deletes it" with test_tabs {
  play(() => {
    author = signed_in("author")
    first = add_edition(author, "Star Curier", :japan)
    tab = author.open_tab("/editions/{first}")
    tab.click("Add an edition")
    tab.type("Region", "europe")
    tab.type("Revision", "Rev 1")
    tab.type("Serial", "SC-002")
    tab.click("Add to the list")
    expect tab.texts(css("hgroup > *")) == ["Star Curier", "Europe, Rev 1 · SC-002"]
    expect tab.texts(css(".editions a")) == ["Europe, Rev 1", "Japan"]

    tab.click("Edit")
    tab.type("Title", "Star Courier")
    tab.click("Save")
    visitor = open_tab("/editions/{first}", browser: "visitor")
    expect visitor.title() == "Star Courier (Japan)" and not visitor.is_visible("Edit")

    address = tab.address()
    tab.click("Edit")
    tab.click("Delete edition")
    tab.click("Delete")
    expect tab.address() == "/"
    visitor.visit(address)
    expect visitor.is_visible("That edition isn't listed. It may have been deleted.")
  })
}

test "neither an edition nor a title is listed twice, whatever its capitals" {
  play(() => {
    author = signed_in("author")
    _ = add_edition(author, "Star Courier", :usa, "Rev A")
    expect add_edition(author, " STAR COURIER", :usa, "rev a") fails e
      and e.message == "This game already has that edition: USA, rev a."

    other = add_edition(author, "Moss Knight")
    renaming =
      Edit.of(EditionDetails { title: "Moss Knight" }, EditionDetails { title: "star courier" })
    expect author.send(Server.games.update(other, renaming)) fails e
      and e.message == "Another game already has that title."

    japan = EditionDetails { title: "Moss Knight", region: :japan }
    moving = Edit.of(japan, EditionDetails { ..japan, region: :usa })
    expect author.send(Server.games.update(author.send(Server.games.add(japan)), moving)) fails e
      and e.message == "This game already has that edition: USA."
  })
}

test "a game goes with its last edition, which frees its title" {
  play(() => {
    author = signed_in("author")
    id = add_edition(author, "STAR COURIER")
    author.send(Server.games.delete(Seen.of(author.send(Server.games.edition(id)).this)))
    again = add_edition(author, "Star Courier")
    expect author.send(Server.games.edition(again)).this.details.title == "Star Courier"
  })
}
