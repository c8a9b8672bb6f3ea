import test_tabs { css, open_tab }
import extra/data_table { Query }
import server/scenarios { TestClient }
import ./main { play }
import ./pasting
import ./helpers/accounts { signed_in }
import ./helpers/scenes { add_edition }

with scenarios

test "the author adds an edition, renames its game, and deletes it" with test_tabs {
  play(() => {
    author = signed_in("author")
    first = add_edition(author, "Star Curier", :japan)
    tab = author.open_tab("/editions/{first}")
    tab.click("Add an edition")
    tab.type("Region", "europe")
    tab.type("Revision", "Rev 1")
    tab.type("Serial", "SC-002")
    tab.click("Add to the list")
    expect tab.texts(css("hgroup > *")) == ["Star Curier", "Europe, Rev 1 · SC-002"]
    expect tab.texts(css(".editions a")) == ["Europe, Rev 1", "Japan"]

    tab.click("Edit")
    tab.type("Title", "Star Courier")
    tab.click("Save")
    visitor = open_tab("/editions/{first}", browser: "visitor")
    expect visitor.title() == "Star Courier (Japan)" and not visitor.is_visible("Edit")

    address = tab.address()
    tab.click("Edit")
    tab.click("Delete edition")
    tab.click("Delete")
    expect tab.address() == "/"
    visitor.visit(address)
    expect visitor.is_visible("That edition isn't listed. It may have been deleted.")
  })
}

test "neither an edition nor a title is listed twice, whatever its capitals" {
  play(() => {
    author = signed_in("author")
    _ = add_edition(author, "Star Courier", :usa, "Rev A")
    expect add_edition(author, " STAR COURIER", :usa, "rev a") fails e
      and e.message == "This game already has that edition: USA, rev a."

    other = add_edition(author, "Moss Knight")
    renaming =
      Edit.of(EditionDetails { title: "Moss Knight" }, EditionDetails { title: "star courier" })
    expect author.send(Server.games.update(other, renaming)) fails e
      and e.message == "Another game already has that title."

    japan = EditionDetails { title: "Moss Knight", region: :japan }
    moving = Edit.of(japan, EditionDetails { ..japan, region: :usa })
    expect author.send(Server.games.update(author.send(Server.games.add(japan)), moving)) fails e
      and e.message == "This game already has that edition: USA."
  })
}

test "a game goes with its last edition, which frees its title" {
  play(() => {
    author = signed_in("author")
    id = add_edition(author, "STAR COURIER")
    author.send(Server.games.delete(Seen.of(author.send(Server.games.edition(id)).this)))
    again = add_edition(author, "Star Courier")
    expect author.send(Server.games.edition(again)).this.details.title == "Star Courier"
  })
}

// A page shows each of these as one space.
table Gap     | text: Str {
  plain       | " "
  doubled     | "  "
  no_break    | "\u{A0}"
  ideographic | "\u{3000}"
  with_hidden | " \u{200B}"
  with_mark   | "\u{200E} "
}

data Spelling { before: Gap?, between: Gap, after: Gap?, is_upper: Bool }

fn Spelling.of(self, name: Str) -> Text {
  cased = if @is_upper { name.upper_ascii() } else { Text(name) }
  "{@before?.text else ""}{cased.replace(" ", @between.text)}{@after?.text else ""}"
}

fn edition_count(author: TestClient) -> Int {
  author.send(Server.compatibility.list(Query {})).page.total
}

test "names that read alike are one game and one edition, however they're entered" (
  first: Spelling,
  second: Spelling,
) {
  play(() => {
    author = signed_in("author")
    id = add_edition(author, first.of("Moss Knight"), :usa, first.of("Rev 1"))
    again = EditionDetails { title: second.of("Moss Knight"), revision: second.of("Rev 1") }
    expect author.send(Server.games.add(again)) fails e and e.message.contains("already has")
    _ = author.send(Server.pasting.add_editions("{again.title}|USA|{again.revision}"))
    expect edition_count(author) == 1

    // These two read differently, until they're edited.
    for details in [
      EditionDetails { title: "MossKnight", revision: "Rev 1" },
      EditionDetails { title: again.title, revision: "Rev1" },
    ] {
      other = author.send(Server.games.add(details))
      was = author.send(Server.games.edition(other)).this.details
      expect author.send(Server.games.update(other, Edit.of(was, again))) fails e
        and e.message.contains("already has")
    }

    shown = author.send(Server.games.edition(id))
    expect edition_count(author) == 3 and shown.all.size == 2
    expect author.send(Server.games.update(id, Edit.of(shown.this.details, again))) == again
  })
}

test "names that read alike, and that an earlier release saved, stay apart and can be edited" {
  var db = State {}
  for id, title in ["Moss Knight", "Moss  Knight"] { db.games.insert("{id}", Game { title }) }
  plain = Edition { game_id: "1", region: :usa, revision: "Rev 1" }
  doubled = Edition { ..plain, revision: "Rev  1" }
  db.editions.insert("plain", plain)
  db.editions.insert("doubled", doubled)

  expect game_titled(db, "moss knight") == "0" and game_titled(db, "moss  knight") == "1"
  expect not would_repeat(db, "doubled", Edition { ..doubled, serial: "MK-2" })
  expect would_repeat(db, "doubled", plain)
  expect would_repeat(db, "new", Edition { ..plain, revision: "Rev   1" })
}
