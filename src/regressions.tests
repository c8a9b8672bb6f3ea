import test_tabs { BrowserTab, css, open_tab }
import server/scenarios { anonymous, becomes_true, kill, start }
import ./builds { BuildDetails }
import ./main { play }
import ./helpers/accounts { joined, signed_in }
import ./helpers/results { act_on, get_confirmed, report_on, reported }
import ./helpers/scenes {
  Scene, add_build, add_edition, mark_unavailable, moss_knight, star_courier,
}
import ./helpers/states { record, with_builds }
import ./helpers/tabs { next_step, track }

with scenarios, test_tabs

fn heading(tab: BrowserTab) -> List<Text> {
  tab.texts(css(".status-heading h2, .status-heading p"))
}

test "a player follows the suggestions to the build that broke a game" {
  play(() => {
    (usa, ann, author) = (star_courier(9), joined("ann"), signed_in("author"))
    get_confirmed(ann, usa, [(9, :bad), (1, :good), (2, :good)])
    tab = ann.open_tab("/editions/{usa}")
    visitor = open_tab("/editions/{usa}", browser: "visitor")
    expect heading(tab) == ["Regressed", "It ran on build 2, and doesn't on build 9."]
    expect track(tab) == "2 Last good 3 builds 6 Try next 2 builds 9 First bad"
    expect tab.count(css(".ticks i")) == 5
    expect next_step(tab)
      == ["Try build 6 next", "7 builds are suspects. The search takes at most 3 more tests."]
    expect tab.texts(css(".suspects .build-number")) == ["3", "4", "5", "6", "7", "8", "9"]

    for (build, answer) in [(6, "No, it didn't"), (4, "Yes, it ran"), (5, "No, it didn't")] {
      expect becomes_true(15s, () => tab.is_visible("Try build {build} next"))
      tab.click("Report on this build")
      tab.click(answer)
      tab.click("Send report")
      expect not tab.is_visible("Try build {build} next")
      visitor.reload()
      expect visitor.is_visible("Try build {build} next")
      expect next_step(visitor)[1].ends_with("A report on this build is waiting for a tester.")
      act_on(author, report_on(usa, build), :confirm)
    }

    expect becomes_true(15s, () => next_step(tab) == ["Build 5 broke it", "Change 5"])
    expect track(tab) == "4 Last good 5 First bad" and not tab.is_visible("Report on this build")
    expect tab.texts(css(".history li")).join(", ")
      == "Runs on 1, Runs on 2, Runs on 4, Doesn't run on 5, Doesn't run on 6, Doesn't run on 9"
  })
}

test "an edition that hasn't regressed gets no suggestion" {
  play(() => {
    (usa, ann) = (star_courier(), joined("ann"))
    tab = open_tab("/editions/{usa}")
    expect heading(tab) == ["Untested", "No report on this edition has been confirmed yet."]
    get_confirmed(ann, usa, [(1, :bad)])
    tab.reload()
    expect heading(tab)[1]
      == "It has never been confirmed to run. It doesn't on build 1. Nothing is confirmed since, and the newest is 3."
    get_confirmed(ann, usa, [(3, :good)])
    get_confirmed(joined("bo"), usa, [(3, :good)])
    tab.reload()
    expect heading(tab) == ["Working", "It runs on build 3, which is the newest."]
    expect tab.count(css(".history li")) == 2 and next_step(tab).is_empty()
  })
}

test "an unavailable build stays a suspect, and one that's listed late is suggested" {
  play(() => {
    (usa, author) = (star_courier(1), signed_in("author"))
    author.send(Server.builds.add(10, BuildDetails { changes: "", is_available: false }))
    add_build(author, 20)
    get_confirmed(joined("ann"), usa, [(1, :good), (20, :bad)])
    tab = open_tab("/editions/{usa}")
    expect next_step(tab)[0] == "One of 2 builds broke it"
    expect track(tab) == "1 Last good 1 build 20 First bad"
    add_build(author, 15)
    expect becomes_true(15s, () => track(tab) == "1 Last good 1 build 15 Try next 20 First bad")
  })
}

test "an unavailable build can still be reported on, and blamed" {
  play(() => {
    Scene { usa, ann, bo, tom, author } = moss_knight()
    tab = ann.open_tab("/editions/{usa}")
    mark_unavailable(author, 130)
    expect becomes_true(15s, () => tab.is_visible("Try build 131 next"))
    expect next_step(tab)[1].starts_with("20 builds are suspects.")

    get_confirmed(bo, usa, [(130, :bad), (129, :good)], tester: tom)
    expect becomes_true(15s, () => tab.is_visible("Build 130 broke it"))
    tab.visit("/builds?search=130")
    expect tab.texts(css("td .build-number, td .badge, .broken"))
      == ["130", "Unavailable", "Moss Knight (USA)"]
  })
}

test "the build in an open form stays, though the suggestion moves on or ends" {
  play(() => {
    (usa, bo) = (star_courier(5), joined("bo"))
    get_confirmed(bo, usa, [(1, :good), (5, :bad)])
    tab = joined("ann").open_tab("/editions/{usa}")
    tab.click("Report on this build")
    get_confirmed(bo, usa, [(3, :good), (4, :bad)])
    expect becomes_true(15s, () => tab.has_text(css("main"), "Build 4 broke it"))
    expect tab.value("Build that you tried") == "3"
  })
}

test "reopening a report widens the search again, and a restart keeps it" {
  play(() => {
    usa = star_courier(9)
    get_confirmed(joined("ann"), usa, [(1, :good), (5, :good), (9, :bad)])
    expect anonymous().send(Server.regressions.progress(usa)).hunt?.suggestion?.build.number == 7
    act_on(signed_in("author"), report_on(usa, 5), :reopen)
    kill()
    start([])
    expect anonymous().send(Server.regressions.progress(usa)).hunt?.suggestion?.build.number == 5
  })
}

// Moss Knight's break is pinned to build 6. Build 6 is also Tide Pool's first bad one.
fn break_three_games() {
  (usa, author, ann) = (star_courier(9), signed_in("author"), joined("ann"))
  get_confirmed(ann, add_edition(author, "Moss Knight"), [(5, :good), (6, :bad), (7, :bad)])
  get_confirmed(ann, add_edition(author, "Moss Knight", :japan), [(6, :bad), (7, :good)])
  get_confirmed(ann, usa, [(1, :good), (9, :bad)])
  get_confirmed(ann, add_edition(author, "Tide Pool"), [(4, :good), (6, :bad)])
}

test "the regressions are listed with the shortest search first, and the solved ones last" {
  play(() => {
    tab = open_tab("/regressions")
    expect tab.is_visible("No game that ran is known to have broken.")
    break_three_games()
    tab.reload()
    expect tab.texts(css(".case h2")) == ["Tide Pool USA", "Star Courier USA", "Moss Knight USA"]
    expect tab.texts(css(".case h3"))
      == ["Try build 5 next", "Try build 5 next", "Build 6 broke it"]
  })
}

test "a build is only blamed for the editions of which it's the only suspect" {
  play(() => {
    break_three_games()
    tab = open_tab("/builds")
    expect tab.texts(css(".broken")) == ["Moss Knight (USA)"]
    tab.visit("/builds?search=6")
    expect tab.texts(css("td .build-number, .broken")) == ["6", "Moss Knight (USA)"]
  })
}

test "only a waiting report on the suggested build is mentioned beside it" {
  play(() => {
    (usa, ann) = (star_courier(5), joined("ann"))
    get_confirmed(ann, usa, [(1, :good), (5, :bad)])
    _ = reported(ann, usa, 2, :good)
    act_on(signed_in("author"), reported(ann, usa, 3, :bad), :reject)
    tab = open_tab("/editions/{usa}")
    expect next_step(tab)
      == ["Try build 3 next", "4 builds are suspects. The search takes at most 2 more tests."]
    expect tab.texts(css(".suspects .is-next .build-number")) == ["3"]
  })
}

test "a search that has no available build left is listed after those that have" {
  play(() => {
    (usa, author, ann) = (star_courier(4), signed_in("author"), joined("ann"))
    author.send(Server.builds.add(5, BuildDetails { changes: "", is_available: false }))
    add_build(author, 6)
    get_confirmed(ann, usa, [(4, :good), (6, :bad)])
    get_confirmed(ann, add_edition(author, "Tide Pool"), [(1, :good), (4, :bad)])
    expect open_tab("/regressions").texts(css(".case h3"))
      == ["Try build 3 next", "One of 2 builds broke it"]
  })
}

test "a build that broke two editions names each of them" {
  play(() => {
    (usa, author, ann) = (star_courier(), signed_in("author"), joined("ann"))
    for id in [usa, add_edition(author, "Star Courier", :japan, "Rev 1")] {
      get_confirmed(ann, id, [(1, :good), (2, :bad)])
    }

    get_confirmed(joined("bo"), usa, [(2, :bad)])
    expect open_tab("/builds").texts(css(".broken"))
      == ["Star Courier (USA)", "Star Courier (Japan, Rev 1)"]
  })
}

test "up to 32 suspects are listed, and any number are counted" {
  play(() => {
    (usa, suspects) = (star_courier(34), each(32, 33))
    get_confirmed(joined("ann"), usa, [(1, :good), (1 + suspects, :bad)])
    hunt = anonymous().send(Server.regressions.progress(usa)).hunt else panic("it has regressed")
    expect hunt.suspect_count == suspects
    expect hunt.suspects.size == if suspects == 32 { 32 } else { 0 }
  })
}

type Slot = unlisted | available | unavailable
type Slots = List<Slot> where it.size <= 20

// The proofs say that the suggestion is inside the break. These figures are only tested.
test "a search's figures match a plain count of the builds between its ends" (slots: Slots) {
  first_bad = BuildNumber(slots.size + 3)
  var listed = List<BuildNumber>(), unavailable = List<BuildNumber>()
  for at, slot in slots {
    if slot != :unlisted { listed.push(at + 3) }
    if slot == :unavailable { unavailable.push(at + 3) }
  }

  var db = with_builds([1, 2] + listed + [first_bad, first_bad + 1], unavailable)
  record(edit db, 2, :good)
  record(edit db, first_bad, :bad)
  :regressed(range) = bisect.assess(db, "usa") else panic("it has regressed")
  hunt = hunt_for(db, "usa", range)
  expect hunt.suspect_count == listed.size + 1
  expect hunt.suspects.map(it => it.number) == listed + [first_bad]

  to_try = listed.filter(number => not unavailable.has(number))
  expect (hunt.suggestion is none) == to_try.is_empty()
  next = hunt.suggestion else return
  earlier = to_try.count(number => number < next.build.number)
  later = to_try.count(number => number > next.build.number)
  expect earlier == later or earlier == later + 1
  expect listed[next.builds_before] == next.build.number
  expect next.builds_before + 1 + next.builds_after == listed.size
  expect 2.pow(next.tries_left - 1) <= to_try.size < 2.pow(next.tries_left)
}
