import test_tabs { BrowserTab, css, open_tab }
import server/scenarios { TestClient, becomes_true }
import ./main { play }
import ./helpers/accounts { signed_in }
import ./helpers/scenes { add_build }
import ./helpers/tabs { errors_beside }

with scenarios

fn numbers(tab: BrowserTab) -> List<Text> { tab.texts(css("td .build-number")) }

test "visitors see the builds, newest first, and can search them" with test_tabs {
  play(() => {
    tab = open_tab("/builds")
    expect tab.is_visible("The author hasn't listed any builds yet.")

    author = signed_in("author")
    add_build(author, 10, "Faster sound")
    add_build(author, 100, "Save states")
    add_build(author, 9, "First sound")
    tab.reload()
    expect numbers(tab) == ["100", "10", "9"]
    expect not tab.is_visible("Add a build") and not tab.is_visible("Edit build 9")
    tab.visit("/builds?search=SOUND&sort=number")
    expect numbers(tab) == ["9", "10"]
  })
}

test "the author adds a build, marks it unavailable, and deletes it" with test_tabs {
  play(() => {
    author = signed_in("author")
    add_build(author, 41)
    tab = author.open_tab("/builds")
    tab.click("Add a build")
    expect tab.value("Number") == "42"
    tab.type("What changed", "Faster sound")
    tab.type("Download link", "https://emulator.example/42.zip")
    tab.click("Add build")
    expect tab.attribute("Download build 42", "href") == "https://emulator.example/42.zip"

    tab.click("Edit build 42")
    tab.click("Available to try")
    tab.click("Save")
    expect tab.is_visible("Faster sound Unavailable") and not tab.is_visible("Download build 42")

    tab.click("Edit build 42")
    tab.click("Delete build")
    tab.click("Delete")
    expect numbers(tab) == ["41"]
    add_build(author, 42)
    expect becomes_true(15s, () => numbers(tab).size == 2) and not tab.is_visible("Delete build")
  })
}

test "a number that's taken, or a link that isn't https, is explained" with test_tabs {
  play(() => {
    author = signed_in("author")
    add_build(author, 41)
    tab = author.open_tab("/builds")
    tab.click("Add a build")
    tab.type("Number", "41")
    tab.click("Add build")
    expect tab.is_visible("Build 41 is already listed.")
    tab.type("Download link", "javascript:alert(1)")
    tab.click("Add build")
    expect tab.is_visible("Enter an address that starts with https://.")
  })
}

const no_button = "That address wouldn't get a Download button. It needs a valid host, and no user name, password or backslash."

fn downloads(client: TestClient) -> List<Link?> {
  client.send(Server.builds.list(Query {})).rows.map(row => row.build.details.download)
}

test "an address that would get no button is refused, for a new build or a listed one"
    with test_tabs {
  play(() => {
    author = signed_in("author")
    add_build(author, 12)
    tab = author.open_tab("/builds")
    (opener, saver, number) = each(("Add a build", "Add build", 13), ("Edit build 12", "Save", 12))
    tab.click(opener)
    for (address, reason) in [
      ("https://me:pw@example.com/b.zip", no_button),
      ("https://me@example.com/b.zip", no_button),
      ("https://", "Please enter a URL."),  // The browser stops this one itself.
    ] {
      tab.type("Download link", address)
      tab.click(saver)
      expect downloads(author) == [none] and errors_beside(tab, "Download link") == [reason]
    }

    tab.type("Download link", "https://example.com/@me/b.zip")
    tab.click(saver)
    expect tab.attribute("Download build {number}", "href") == "https://example.com/@me/b.zip"
  })
}

test "the server refuses such an address too, if it's sent without the form" {
  play(() => {
    (author, was) = (signed_in("author"), BuildDetails { changes: "" })
    add_build(author, 12)
    address =
      Link(each("https://me:pw@example.com/b.zip", "https://me@example.com/b.zip", "https://"))
    details = BuildDetails { changes: "", download: address }
    expect author.send(Server.builds.add(13, details)) fails e and e.message == no_button
    expect author.send(Server.builds.update(12, Edit.of(was, details))) fails e
      and e.message == no_button
    expect downloads(author) == [none]
  })
}

test "an edit or a deletion from a screen that's out of date is refused" {
  play(() => {
    author = signed_in("author")
    add_build(author, 41, "Newer")
    details = BuildDetails { changes: "Older" }
    expect author.send(Server.builds.update(41, Edit.of(details, details))) fails e
      and e.code == "changed_elsewhere"
    expect author.send(Server.builds.delete(Seen.of(ListedBuild { number: 41, details }))) fails e
      and e.code == "changed_elsewhere"
  })
}

test "a new build keeps the number that its form opened with, though another takes that number"
    with test_tabs {
  play(() => {
    author = signed_in("author")
    add_build(author, 41)
    tab = author.open_tab("/builds")
    tab.click("Add a build")
    tab.type("What changed", "Faster sound")
    add_build(author, 42, "Faster sound")
    expect becomes_true(15s, () => numbers(tab) == ["42", "41"])
    tab.click("Add build")
    expect author.send(Server.builds.newest()) == 42
    expect tab.is_visible("Build 42 is already listed.")
  })
}

test "a build can still be edited after a newer one has pushed it to the next page" with test_tabs {
  play(() => {
    author = signed_in("author")
    for number in 1..=25 { add_build(author, number) }
    tab = author.open_tab("/builds")
    tab.click("Edit build 1")
    tab.type("What changed", "First sound")
    add_build(author, 26)
    expect becomes_true(15s, () => not numbers(tab).has("1"))
    expect tab.is_visible("Save")
    tab.click("Save")
    tab.click("Next page")
    expect tab.is_visible("First sound") and not tab.is_visible("Save")
  })
}

test "an editor doesn't undo a change to a build, or bring it back, once its row has gone"
    with test_tabs {
  play(() => {
    author = signed_in("author")
    for number in 1..=25 { add_build(author, number) }
    tab = author.open_tab("/builds")
    tab.click("Edit build 1")
    tab.type("What changed", "First sound")
    add_build(author, 26)
    expect becomes_true(15s, () => not numbers(tab).has("1"))

    (was, now) = (BuildDetails { changes: "" }, BuildDetails { changes: "", is_available: false })
    is_deleted = each(false, true)
    if is_deleted {
      author.send(Server.builds.delete(Seen.of(ListedBuild { number: 1, details: was })))
    } else {
      _ = author.send(Server.builds.update(1, Edit.of(was, now)))
    }

    tab.click("Save")
    oldest = author.send(Server.builds.list(Query { sort: "number" })).rows[0].build
    expect oldest.details == if is_deleted { was } else { now }
    expect oldest.number == if is_deleted { 2 } else { 1 }
    expect tab.has_text(css("dialog"), if is_deleted { "has been deleted" } else { "has changed" })
  })
}
