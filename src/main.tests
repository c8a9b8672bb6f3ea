// Scenes run the real main on a simulated network, disk and clock.
import test_tabs { BrowserTab, css }
import server/scenarios { becomes_true, wait }
import ./games { EditionDetails }
import ./report { Outcome }
import ./step { Answer }
import ./steps
import ./helpers/accounts { joined, renamed, signed_in }
import ./helpers/results { get_confirmed, reported, reporting }
import ./helpers/scenes { Scene, add_build, add_edition, moss_knight, star_courier }
import ./helpers/tabs { click_when_offered, fill_in_report, next_step }

// Starts the server and runs a scene.
pub fn play(scene: fn()) {
  settings: [Str] = [
    "ADMIN_EMAIL=author@example.com",
    "ADMIN_PASSWORD=a-password",
    "SMTP={scenarios.mail_relay_address("smtp")}",
    "MAIL_FROM=app@example.com",
    "SITE_URL=https://app.example",
  ]

  scenarios.run(main, settings: settings, scene)
}

test "README.md's example goes from an empty server to a build being blamed"
    with scenarios, test_tabs {
  play(() => {
    office = signed_in("author").open_tab("/")
    for (screen, lines) in [
      ("Builds", "1 First release\n2 Faster sound\n3 New timer\n4 Save states\n5 Wide screen"),
      ("Games", "Moss Knight | USA"),
    ] {
      office.click(screen)
      office.click("Paste a list")
      office.type("One on each line", lines)
      office.click("Add them")
    }

    tab = joined("Ann").open_tab("/")
    tab.click("Moss Knight")
    for (build, outcome) in [(1, Outcome.good), (5, :bad)] {
      fill_in_report(tab, build, outcome)
      tab.click("Send report")
    }

    review_anns_reports(office, [1, 5])
    click_when_offered(tab, 3, "It didn't")
    click_when_offered(tab, 2, "It ran")
    tab.click("Send to the testers")
    tab.click("Send")
    review_anns_reports(office, [2, 3])
    expect becomes_true(15s, () => next_step(tab) == ["Build 3 broke it", "New timer"])
  })
}

fn review_anns_reports(tab: BrowserTab, builds: [Int]) {
  tab.visit("/review")
  for build in builds {
    tab.click("Confirm Ann's report on build {build}")
    tab.click("I got the same result")
  }
}

// Each form that opens with a value filled in, and the field that has it.
table Form    | is_for_builds: Bool | button: Str            | field: Str {
  new_build   | true                | "Add a build"          | "Number"
  build       | true                | "Edit build 6"         | "What changed"
  new_edition | false               | "Add an edition"       | "Title"
  edition     | false               | "Edit"                 | "Title"
  report      | false               | "Report a result"      | "Build that you tried"
  suggested   | false               | "Report on this build" | "Build that you tried"
}

// None of these changes the build or the edition that a form edits.
type Meanwhile = one_more_build | a_page_of_builds | search_narrowed | search_ended

test "an open form stays, and keeps what it was filled in with, as builds and verdicts come"
    with scenarios, test_tabs {
  play(() => {
    (usa, author, ann) = (star_courier(9), signed_in("author"), joined("ann"))
    get_confirmed(ann, usa, [(1, :good), (9, :bad)])
    form = each(Form.all)
    tab = author.open_tab(if form.is_for_builds { "/builds" } else { "/editions/{usa}" })
    tab.click(form.button)
    offered = tab.value(form.field)

    match each(Meanwhile.all) {
      :one_more_build => add_build(author, 10)
      :a_page_of_builds => for number in 10..35 { add_build(author, number) }
      :search_narrowed => get_confirmed(ann, usa, [(5, :good)])
      :search_ended => get_confirmed(ann, usa, [(8, :good)])
    }

    wait(15s)
    expect tab.value(form.field) == offered
  })
}

test "the longest title and revision don't run off the side of a phone" with scenarios, test_tabs {
  play(() => {
    (_, author, ann) = (star_courier(12), signed_in("author"), joined("ann"))
    _ = add_edition(author, "W".repeat(120))
    id = add_edition(author, "W".repeat(120), :usa, "W".repeat(40))
    get_confirmed(ann, id, [(4, :good), (9, :bad)])
    _ = reported(ann, id, 7, :good)
    tab = author.open_tab("/")
    tab.resize(390, 800)
    for address in ["/editions/{id}", "/", "/regressions", "/review"] {
      tab.visit(address)
      expect tab.has_text(css("main"), "USA, {"W".repeat(40)}")
      expect not tab.overflows_horizontally(css("html"))
    }
  })
}

// Whether this text reaches past the window's edge, or out of its paragraph, cell or dialog. Not
// every box is asked, since a table is meant to be a little wider than what holds it.
fn overflows(tab: BrowserTab, text: Str, width: Int) -> Bool {
  tab.bounding_boxes(css("body *", showing: text)).any(box => box.x + box.width > F64(width))
    or tab.overflows_horizontally(css("html, dialog, h1, h2, p, li, td, nav a", showing: text))
}

test "every screen and dialog that names an edition wraps its longest names"
    with scenarios, test_tabs {
  set_time_limit(2m)
  play(() => {
    (_, author, ann) = (star_courier(4), signed_in("author"), joined("ann"))
    (title, long) = ("W".repeat(120), "W".repeat(40))
    _ = add_edition(author, title)
    id = author.send(Server.games.add(EditionDetails {
      title,
      region: :australia,
      revision: long,
      serial: long,
    }))

    get_confirmed(ann, id, [(1, :good), (2, :bad)])
    _ = reported(ann, id, 3, :good)
    _ = reported(author, id, 4, :good)

    // Each screen, with the buttons that open its dialogs.
    screens: List<(Text, List<Text>)> = [
      ("/editions/{id}", ["Report a result", "Edit"]),
      ("/", []),
      ("/regressions", []),
      ("/builds", []),
      ("/review", ["Confirm ann's report on build 3"]),
      ("/my-reports", ["Withdraw The author's report on build 4"]),
    ]
    (tab, width) = (author.open_tab("/"), each(390, 800, 1024, 1280))
    tab.resize(width, 800)
    for (address, buttons) in screens {
      tab.visit(address)
      expect not overflows(tab, long, width)
      for button in buttons {
        tab.click(button)
        expect not overflows(tab, long, width)
        tab.click("Cancel")
      }
    }
  })
}

test "a person's own search, its form and the link to it stay on the screen"
    with scenarios, test_tabs {
  set_time_limit(2m)
  play(() => {
    (scene, title) = (moss_knight(), "W".repeat(120))
    (Scene { ann, author, .. }, id) = (scene, scene.broken(title, 160))
    person = if each(true, false) { ann } else { author }
    for (build, answer) in [(130, Answer.good), (150, :bad), (140, :untestable)] {
      _ = person.send(Server.steps.add(id, build, answer))
    }

    tab = person.open_tab("/")
    for width in [390, 800] {
      tab.resize(width, 800)
      tab.visit("/my-reports")
      expect not overflows(tab, title, width)
      tab.click("{title} (Europe)")
      expect tab.count(css(".step")) == 3
      expect not tab.overflows_horizontally(css("html, .status-panel, .track, .next-step, .steps"))
      tab.click("Send to the testers")
      expect not overflows(tab, title, width)
      tab.click("Cancel")
    }
  })
}

test "the top bar stays on the screen, with the longest name and a long queue"
    with scenarios, test_tabs {
  set_time_limit(2m)
  play(() => {
    (usa, author) = (star_courier(50), signed_in("author"))
    for player in [joined("ann"), joined("bo")] {
      for build in 1..=50 { _ = player.send(reporting(usa, build, :good)) }
    }

    _ = renamed(author, "W".repeat(100))
    tab = author.open_tab("/")
    expect tab.texts(css("nav .badge")) == ["100"]

    // The layout changes after 768 pixels, and at 1,088.
    for width in [390, 600, 768, 769, 800, 900, 1024, 1087, 1088, 1280] {
      tab.resize(width, 800)
      expect not tab.overflows_horizontally(css("html, .shell > header, .shell > header > nav"))
      expect tab.bounding_boxes(css(".shell > header :is(a, button)"))
        .all(box => box.x >= 0.0 and box.x + box.width <= F64(width))
    }
  })
}
