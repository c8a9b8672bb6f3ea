import test_tabs { BrowserTab, css, open_tab }
import server/scenarios { TestClient, anonymous }
import ./bisect { BuildRange }
import ./builds { BuildDetails }
import ./main { play }
import ./report { Outcome }
import ./searches
import ./step { Answer }
import ./steps
import ./helpers/accounts { invited, joined, signed_in }
import ./helpers/own_searches { offered, search_to_127, sending_now }
import ./helpers/results { act_on, get_confirmed, report_on, reported, reporting }
import ./helpers/scenes { Scene, add_edition, moss_knight, star_courier }

fn priority(edition: EditionEvidence, build: Int, outcome: Outcome) -> Priority {
  priority_of(Trial { build, outcome }, Evidence { edition })
}

test "a report's priority goes by where it falls among the confirmed builds" {
  working = EditionEvidence { assessment: :working(5), last_bad: none }
  expect priority(working, 6, :bad) is :possible_break
  expect priority(working, each(4, 5), :bad) is :routine

  not_working = EditionEvidence { assessment: :not_working(5), last_bad: 5 }
  expect priority(not_working, 4, :good) is :possible_break
  expect priority(not_working, 6, :good) is :possible_fix

  regressed = EditionEvidence {
    assessment: :regressed(BuildRange { last_good: 3, first_bad: 7 }),
    last_bad: 7,
  }

  expect priority(regressed, each(4, 6), each(:good, :bad)) is :narrows_search
  expect priority(regressed, 8, :good) is :possible_fix
  expect priority(regressed, each(3, 7, 8), :bad) is :routine

  disputed = Evidence { edition: regressed, is_contradicted: true }
  expect priority_of(Trial { build: 3, outcome: :bad }, disputed) is :dispute
  naming = Evidence { edition: regressed, is_naming_culprit: true }
  expect priority_of(Trial { build: 4, outcome: :bad }, naming) is :names_culprit
}

fn queue(tab: BrowserTab) -> List<Text> {
  tab.texts(css(".report .game, .report .build-number, .priority"))
    .chunks(3)
    .map(row => row.join(" | "))
}

test "a tester's queue has other people's waiting reports, the most useful first"
    with scenarios, test_tabs {
  play(() => {
    (usa, ann, (tess, _)) = (star_courier(9), joined("ann"), invited("tess", :tester))
    japan = add_edition(signed_in("author"), "Star Courier", :japan)
    get_confirmed(ann, usa, [(2, :good), (8, :bad)])
    _ = reported(ann, usa, 9, :bad)
    _ = reported(ann, japan, 5, :bad)
    _ = reported(joined("bo"), usa, 6, :good)
    _ = reported(ann, usa, 4, :good)
    _ = reported(tess, usa, 5, :good)

    tab = tess.open_tab("/review")
    expect queue(tab) == [
      "Star Courier (USA) | 6 | Narrows a search",
      "Star Courier (USA) | 4 | Narrows a search",
      "Star Courier (Japan) | 5 | First result",
      "Star Courier (USA) | 9 | Routine",
    ]
    expect tab.texts(css("nav .badge")) == ["4"]

    tab.click("Confirm bo's report on build 6")
    tab.click("I got the same result")
    expect queue(tab).last() == "Star Courier (USA) | 4 | Routine"
    expect tab.texts(css("nav .badge")) == ["3"]
  })
}

test "the queue's priorities come in the order that NOTES.md gives, whenever each was reported"
    with scenarios {
  play(() => {
    (usa, author, ann, bo) = (star_courier(9), signed_in("author"), joined("ann"), joined("bo"))
    (japan, europe) =
      (add_edition(author, "Star Courier", :japan), add_edition(author, "Star Courier", :europe))
    get_confirmed(ann, usa, [(2, :good), (6, :bad)])
    get_confirmed(ann, europe, [(3, :good)])
    _ = reported(bo, usa, 1, :good)
    _ = reported(bo, japan, 5, :good)
    _ = reported(bo, usa, 8, :good)
    _ = reported(bo, usa, 2, :bad)
    _ = reported(bo, usa, 4, :bad)
    _ = reported(bo, europe, 7, :bad)
    expect author.send(Server.queue.list(1)).items.map(it => (it.report.build, it.priority)) == [
      (7, :possible_break),
      (4, :narrows_search),
      (2, :dispute),
      (8, :possible_fix),
      (5, :first_result),
      (1, :routine),
    ]
  })
}

test "a good report is a possible break before a later bad build, and a possible fix after the last"
    with scenarios, test_tabs {
  play(() => {
    (_, bo, (tom, _)) = (star_courier(12), joined("bo"), invited("tom", :tester))
    moss = add_edition(signed_in("author"), "Moss Knight")
    get_confirmed(joined("ann"), moss, [(4, :good), (5, :bad), (9, :bad)])
    _ = reported(bo, moss, 10, :good)
    _ = reported(bo, moss, 9, :good)
    _ = reported(bo, moss, 6, :bad)
    _ = reported(bo, moss, 7, :good)
    tab = tom.open_tab("/review")
    expect queue(tab) == [
      "Moss Knight (USA) | 7 | Possible break",
      "Moss Knight (USA) | 9 | Disputes a verdict",
      "Moss Knight (USA) | 10 | Possible fix",
      "Moss Knight (USA) | 6 | Routine",
    ]

    tab.click("Confirm bo's report on build 7")
    tab.click("I got the same result")
    visitor = open_tab("/editions/{moss}", browser: "visitor")
    expect visitor.texts(css(".status-heading h2, .status-heading p, .next-step h3"))
      == ["Regressed", "It ran on build 7, and doesn't on build 9.", "Try build 8 next"]
    expect queue(tab).has("Moss Knight (USA) | 10 | Possible fix")

    tab.click("Confirm bo's report on build 10")
    tab.click("I got the same result")
    visitor.reload()
    expect visitor.texts(css(".status-heading h2")) == ["Working"]
  })
}

// What's confirmed on each build, from 1 up.
type History = List<Outcome?> where 1 <= it.size <= 6

// This goes by the builds on each side of the report, and not by the edition's status. The report's
// player has said the same of every build, so theirs names the culprit if it's beside the other
// end.
fn plain_priority(history: History, at: Int, outcome: Outcome) -> Priority {
  if history.all(it => it is none) { return :first_result }
  if history[at] is some(settled) {
    return if settled == outcome { :routine } else { :dispute }
  }

  earlier = history[..at].filter_map(it => it)
  later = history[at + 1..].filter_map(it => it)
  if later.has(:good) { return :routine }
  match (earlier.last(), outcome, later.has(:bad)) {
    (some(:good), :good, true) if history[at + 1] is not none => :names_culprit
    (some(:good), :bad, true) if history[at - 1] is not none => :names_culprit
    (some(:good), _, true) => :narrows_search
    (some(:good), :good, false) => :routine
    (some(:good), :bad, false) | (_, :good, true) => :possible_break
    (_, :good, false) => :possible_fix
    (_, :bad, _) => :routine
  }
}

test "each report's priority matches a plain model, whatever has been confirmed" (history: History)
    with scenarios {
  play(() => {
    (usa, ann, bo, cy) = (star_courier(history.size), joined("ann"), joined("bo"), joined("cy"))
    for build in 1..=history.size {
      if history[build - 1] is some(outcome) { get_confirmed(cy, usa, [(build, outcome)]) }
      _ = ann.send(reporting(usa, build, :good))
      _ = bo.send(reporting(usa, build, :bad))
    }

    found = signed_in("author").send(Server.queue.list(1)).items
    expect found.size == 2 * history.size
    for queued in found {
      expect queued.priority
        == plain_priority(history, queued.report.build - 1, queued.report.outcome)
    }
  })
}

fn marks(tester: TestClient) -> List<(Int, Priority)> {
  tester.send(Server.queue.list(1)).items.map(it => (it.report.build, it.priority))
}

test "reports that name the culprit come first, and confirming them in either order blames it"
    with scenarios, test_tabs {
  play(() => {
    Scene { usa, ann, bo, tom, author } = moss_knight()
    japan = add_edition(author, "Moss Knight", :japan)
    get_confirmed(bo, japan, [(105, :good)])
    search_to_127(ann, usa)
    _ = reported(bo, japan, 160, :bad)
    ann.send(sending_now(ann, usa))
    tab = tom.open_tab("/review")
    expect queue(tab) == [
      "Moss Knight (USA) | 126 | Names the culprit",
      "Moss Knight (USA) | 127 | Names the culprit",
      "Moss Knight (Japan) | 160 | Possible break",
    ]

    (first, offered_then, second) = each((127, 124, 126), (126, 133, 127))
    tab.click("Confirm ann's report on build {first}")
    tab.click("I got the same result")
    expect offered(anonymous(), usa) == offered_then
    expect queue(tab)[0] == "Moss Knight (USA) | {second} | Names the culprit"
    tab.click("Confirm ann's report on build {second}")
    tab.click("I got the same result")
    expect open_tab("/editions/{usa}", browser: "visitor").is_visible("Build 127 broke it")
    expect ann.open_tab("/editions/{usa}").texts(css(".next-step h3, .own-search p")) == [
      "Build 127 broke it",
      "Your search points to build 127, and the testers have confirmed it.",
    ]

    _ = reported(bo, usa, 127, :bad)
    expect marks(tom) == [(160, :possible_break), (127, :routine)]
  })
}

test "when one end is rejected, her search goes on from her steps" with scenarios {
  play(() => {
    Scene { usa, ann, tom, .. } = moss_knight()
    search_to_127(ann, usa)
    ann.send(sending_now(ann, usa))
    act_on(tom, report_on(usa, 126), :reject)
    expect marks(tom) == [(127, :narrows_search)]
    expect ann.send(Server.searches.on_edition(usa))?.hunt.range
      == BuildRange { last_good: 125, first_bad: 127 }
    expect offered(ann, usa) == 126

    _ = ann.send(Server.steps.add(usa, 126, :bad))
    expect marks(tom) == [(127, :narrows_search)]
    ann.send(sending_now(ann, usa))
    expect marks(tom) == [(125, :names_culprit), (126, :names_culprit), (127, :narrows_search)]
  })
}

test "no report names the culprit while a build is between them, or if they aren't one search's"
    with scenarios {
  play(() => {
    scene = moss_knight()
    (Scene { usa, ann, bo, tom, .. }, tidal) = (scene, scene.broken("Tidal Racer", 124))
    for (build, answer) in [(122, Answer.untestable), (123, :bad), (121, :good)] {
      _ = ann.send(Server.steps.add(tidal, build, answer))
    }

    ann.send(sending_now(ann, tidal))
    expect marks(tom) == [(121, :narrows_search), (123, :narrows_search)]
    _ = ann.send(reporting(usa, 122, :good))
    _ = bo.send(reporting(usa, 123, :bad))
    expect marks(tom).map(it => it.1) == List.filled(4, Priority.narrows_search)
  })
}

test "a player has no queue, and an empty one says so" with scenarios, test_tabs {
  play(() => {
    tab = joined("ann").open_tab("/review")
    expect tab.is_visible("Only testers have reports to review.") and not tab.is_visible("Review")
    expect signed_in("author").open_tab("/review").is_visible("No reports are waiting for you.")
  })
}

test "a tester settles a dispute, with the build to hand" with scenarios, test_tabs {
  play(() => {
    (usa, author) = (star_courier(), signed_in("author"))
    author.send(Server.builds.add(4, BuildDetails {
      changes: "",
      download: "https://emulator.example/4",
    }))

    get_confirmed(joined("ann"), usa, [(4, :good)])
    _ = reported(joined("bo"), usa, 4, :bad)

    tab = author.open_tab("/review")
    expect queue(tab) == ["Star Courier (USA) | 4 | Disputes a verdict"]
    expect tab.attribute("Download build 4", "href") == "https://emulator.example/4"
    tab.click("Star Courier (USA)")
    tab.click("Confirm bo's report on build 4")
    tab.click("I got the same result")
    expect tab.has_text(css("dialog"), "A tester has to reopen that one first.")
    tab.click("Cancel")

    tab.click("Reopen ann's report on build 4")
    tab.type("Reason", "It crashes for me too.")
    tab.click("Reopen report")
    tab.click("Confirm bo's report on build 4")
    tab.click("I got the same result")
    expect tab.texts(css(".status-heading h2")) == ["Not working"]
  })
}
