import test_tabs { BrowserTab, css }
import server/scenarios
import ./builds
import ./main { play }
import ./helpers/accounts { signed_in }
import ./helpers/scenes { add_build, moss_knight }

test "a build's line may have tabs, spaces around it, or just a number" {
  expect read_build(" 142\tFaster  sound ", 1) == (142, Build { changes: "Faster  sound" })
  expect read_build("7", 1) == (7, Build { changes: "" })
  expect read_build(each("0 a", "-3", "v12 a", "1.5", "1000000000"), 4) fails e
    and e.message == "Line 4 doesn't begin with a build number. Nothing was added."
}

test "an edition's line has bars, or else tabs" (region: Region) {
  expect read_edition("Moss Knight|{region.label}", 1)
    == EditionDetails { title: "Moss Knight", region }
  expect read_edition("A|B\tjapan\t\tMK-2", 1)
    == EditionDetails { title: "A|B", region: :japan, serial: "MK-2" }
  expect read_edition(each("Moss Knight", " | USA", "Moss Knight | Mars", "a|usa|b|c|d"), 1) fails _
}

fn paste(tab: BrowserTab, lines: Str) {
  tab.type("One on each line", lines)
  tab.click("Add them")
}

test "the author pastes builds, and a mistake saves none of them" with scenarios, test_tabs {
  play(() => {
    author = signed_in("author")
    add_build(author, 1, "First")
    tab = author.open_tab("/builds")
    tab.click("Paste a list")
    paste(tab, "1 Other words\n2 Second\n\nThird")
    expect tab.is_visible("Line 4 doesn't begin with a build number. Nothing was added.")
    expect author.send(Server.builds.newest()) == 1

    paste(tab, "1 Other words\n2 Second\n\n3 Third")
    expect tab.is_visible("Added 2 builds, and skipped 1 already listed.")
    expect tab.texts(css("td .build-number")) == ["3", "2", "1"] and tab.is_visible("First")
  })
}

test "a pasted build may say what changed in 200 characters, and no more"
    with scenarios, test_tabs {
  play(() => {
    author = moss_knight().author
    tab = author.open_tab("/builds")
    tab.click("Paste a list")
    paste(tab, "161 Fine\n162 {"x".repeat(201)}")
    expect tab.is_visible("Line 2 says what changed in over 200 characters. Nothing was added.")
    expect author.send(Server.builds.newest()) == 160

    paste(tab, "161 Fine\n162 {"x".repeat(200)}")
    expect tab.is_visible("Added 2 builds.") and author.send(Server.builds.newest()) == 162
  })
}

test "a pasted revision or serial may have 40 characters, and no more" with scenarios, test_tabs {
  play(() => {
    tab = moss_knight().author.open_tab("/")
    (part, start) = each(("revision", "Tidal Racer | USA |"), ("serial", "Tidal Racer | USA | |"))
    tab.click("Paste a list")
    paste(tab, "{start} {"x".repeat(41)}")
    expect tab.is_visible("Line 1 has a {part} of over 40 characters. Nothing was added.")
    paste(tab, "{start} {"x".repeat(40)}")
    expect tab.is_visible("Added 1 edition.")
  })
}

test "the author pastes editions, and those of one title join one game" with scenarios, test_tabs {
  play(() => {
    tab = signed_in("author").open_tab("/")
    tab.click("Paste a list")
    paste(tab, "Moss Knight | USA\nMOSS KNIGHT | Japan | Rev 1\nmoss knight | usa")
    expect tab.is_visible("Added 2 editions, and skipped 1 already listed.")
    expect tab.texts(css("td .game, td .edition-name"))
      == ["Moss Knight", "USA", "Moss Knight", "Japan, Rev 1"]
  })
}

test "a pasted edition that differs only in its spaces is already listed" with scenarios {
  play(() => {
    author = signed_in("author")
    _ = author.send(Server.pasting.add_editions("Moss Knight 2 | USA | Rev 1"))
    line = each("Moss Knight\u{A0}2 | USA | Rev 1", "Moss Knight 2 | USA | Rev  1")
    expect author.send(Server.pasting.add_editions(line)) == Tally { skipped: 1 }
  })
}
