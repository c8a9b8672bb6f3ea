import calls
import test_tabs { BrowserTab, css, open_tab, role }
import server/scenarios { anonymous, becomes_true, kill, start, wait }
import ./builds { BuildDetails }
import ./main { play }
import ./queue
import ./report { Finding, Outcome, Report, Standing, Verdict }
import ./step { Answer }
import ./steps
import ./helpers/own_searches { offered, search_to_127, steps_of }
import ./helpers/results { act_on, get_confirmed, report_on, reporting }
import ./helpers/scenes { Scene, add_build, delete_build, moss_knight }
import ./helpers/states { record, with_builds }
import ./helpers/tabs { click_when_offered, next_step, track }

with scenarios, test_tabs

fn summary(tab: BrowserTab) -> Text { tab.texts(css(".own-search p")).join(" ") }

test "a player searches alone, and nobody else's suggestion moves" {
  play(() => {
    Scene { usa, ann, bo, tom, .. } = moss_knight()
    tab = ann.open_tab("/editions/{usa}")
    expect next_step(tab)
      == ["Try build 130 next", "20 builds are suspects. The search takes at most 5 more tests."]
    expect summary(tab) == "Your range is 120 to 140. Both ends are confirmed."
    expect not tab.is_visible("Start again")

    click_when_offered(tab, 130, "It didn't")
    expect next_step(tab)
      == ["Try build 125 next", "10 builds are suspects. The search takes at most 4 more tests."]
    expect summary(tab) == "Your range is 120 to 130. It rests on results that are unconfirmed."
    expect track(tab) == "120 Last good 4 builds 125 Try next 4 builds 130 First bad Unconfirmed"
    expect tab.count(css(".suspects li")) == 10

    for build in [125, 128, 127, 126] {
      click_when_offered(tab, build, if build < 127 { "It ran" } else { "It didn't" })
      expect offered(bo, usa) == 130 and offered(anonymous(), usa) == 130
      expect tom.send(Server.queue.list(1)).total == 0
    }

    expect tab.is_visible("Your search points to build 127")
      and not tab.is_visible(role(:button, "It ran"))
    kill()
    start([])
    tab.reload()
    expect tab.is_visible("Your search points to build 127") and tab.is_visible("Report a result")
    expect tab.texts(css(".step")).join(", ")
      == "Ran on 125, Ran on 126, Didn't run on 127, Didn't run on 128, Didn't run on 130"
    expect tab.is_visible("It ran on build 120, and doesn't on build 140.")

    tab.visit("/regressions")
    expect tab.is_visible("Try build 130 next") and not tab.is_visible(role(:button, "It ran"))
    tab.visit("/")
    expect tab.has_text(css(".evidence"), "130")
    visitor = open_tab("/editions/{usa}", browser: "visitor")
    expect visitor.is_visible("Try build 130 next")
    expect not visitor.is_visible(role(:button, "It ran")) and not visitor.is_visible("Your search")
  })
}

test "a build that she can't test is left out until she undoes that, and stays a suspect" {
  play(() => {
    scene = moss_knight()
    details = BuildDetails { changes: "", download: "https://emulator.example/131" }
    _ = scene.author.send(
      Server.builds.update(131, calls.Edit.of(BuildDetails { changes: "" }, details))
    )
    tab = scene.ann.open_tab("/editions/{scene.usa}")
    click_when_offered(tab, 130, "Can't test it")
    expect next_step(tab)
      == ["Try build 131 next", "20 builds are suspects. The search takes at most 5 more tests."]
    expect tab.attribute("Download build 131", "href") == "https://emulator.example/131"
    wait(1s)
    tab.click("Undo your step on build 130")
    expect tab.is_visible("Try build 130 next")

    tab.visit("/editions/{scene.broken("Tidal Racer", 124)}")
    click_when_offered(tab, 122, "Can't test it")
    click_when_offered(tab, 123, "It didn't")
    click_when_offered(tab, 121, "It ran")
    expect next_step(tab) == ["2 suspects remain", "No build in between is left for you to try."]
  })
}

test "her range follows the verdicts, and a waiting report counts only for its player" {
  play(() => {
    Scene { usa, ann, bo, tom, .. } = moss_knight()
    _ = ann.send(Server.steps.add(usa, 130, :bad))
    _ = ann.send(Server.steps.add(usa, 125, :good))
    expect offered(ann, usa) == 128
    get_confirmed(bo, usa, [(132, :good)], tester: tom)
    expect offered(ann, usa) == 136
    act_on(tom, report_on(usa, 132), :reopen)
    expect [ann, bo, anonymous()].map(it => offered(it, usa)) == [128, 136, 130]

    _ = bo.send(Server.steps.add(usa, 132, :bad))
    expect offered(bo, usa) == 136
  })
}

test "starting again leaves her search on another edition" {
  play(() => {
    scene = moss_knight()
    (Scene { usa, ann, .. }, europe) = (scene, scene.broken("Moss Knight", 140))
    search_to_127(ann, usa)
    tab = ann.open_tab("/editions/{europe}")
    click_when_offered(tab, 130, "It ran")
    tab.visit("/editions/{usa}")
    tab.click("Start again")
    tab.click("Remove my steps")
    expect tab.is_visible("Try build 130 next") and tab.count(css(".step")) == 0
    expect offered(ann, europe) == 135
  })
}

test "her search follows the author's deleting a build, and listing it again" {
  play(() => {
    Scene { usa, ann, author, .. } = moss_knight()
    _ = ann.send(Server.steps.add(usa, 130, :good))
    tab = ann.open_tab("/editions/{usa}")
    expect tab.is_visible("Try build 135 next")
    delete_build(author, 130)
    expect becomes_true(15s, () => tab.is_visible("Try build 131 next"))
    expect next_step(tab)[1].starts_with("19 builds are suspects.") and tab.count(css(".step")) == 0
    add_build(author, 130)
    expect becomes_true(15s, () => tab.is_visible("Try build 130 next"))
  })
}

test "one press saves one step, whatever the mouse or the network does" {
  play(() => {
    Scene { usa, ann, .. } = moss_knight()
    tab = ann.open_tab("/editions/{usa}")
    tab.set_network(each(:ok, :lost_request(1), :lost_reply(1), :repeat(5s)))
    tab.double_click("It ran")
    wait(45s)
    expect steps_of(ann, usa) == [(130, :good)] and tab.is_visible("Try build 135 next")
  })
}

test "each change of her own says where her next build was just before it, and where it is now" {
  play(() => {
    Scene { usa, ann, bo, tom, .. } = moss_knight()
    expect ann.send(Server.steps.add(usa, 130, :bad))
      is OwnMove { was: some(130), now: some(125), .. }
    expect ann.send(Server.steps.add(usa, 121, :bad)) is OwnMove { was: some(125), now: none, .. }
    expect ann.send(Server.steps.undo(usa, 121)) is OwnMove { was: none, now: some(125), .. }
    get_confirmed(bo, usa, [(126, :good)], tester: tom)
    expect ann.send(reporting(usa, 160, :bad)) is OwnMove { was: some(128), now: some(128), .. }
    expect ann.send(reporting(usa, 128, :good)) is OwnMove { was: some(128), now: some(129), .. }
    expect ann.send(Server.steps.start_again(usa)) is OwnMove { was: some(129), now: some(134), .. }
  })
}

type Slot = unlisted | available | unavailable
type Whose = hers | bos | on_another_edition
type Place = Int where 1 <= it <= 12
type Slots = List<Slot> where it.size == 12

data Said { whose: Whose, build: Place, answer: Answer }
data Filed { whose: Whose, build: Place, outcome: Outcome, is_rejected: Bool }

table person_of(whose: Whose) -> Str {
  :bos => "bo"
  else => "cy"
}

table edition_of(whose: Whose) -> Str {
  :on_another_edition => "japan"
  else                => "usa"
}

// The USA edition is confirmed good on 2 and bad on 11.
fn state_with(slots: Slots, steps: [Said], reports: [Filed]) -> State {
  numbers = List.filled_by(12, i => BuildNumber(i + 1))
  var db = with_builds(
    numbers.filter(build => slots[build - 1] != :unlisted) + [2, 11],
    numbers.filter(build => slots[build - 1] == :unavailable),
  )

  record(edit db, 2, :good)
  record(edit db, 11, :bad)
  for Said { whose, build, answer } in steps {
    if db.builds.has(build) {
      db.steps.put((person_of(whose), edition_of(whose), build), answer)
    }
  }

  at = Moment.epoch()
  for Filed { whose, build, outcome, is_rejected } in reports {
    (reporter_id, edition_id) = (person_of(whose), edition_of(whose))
    finding = Finding { reporter_id, edition_id, build, outcome, note: "", at }
    if not db.builds.has(build) or db.count_active(finding) > 0 { continue }
    standing: Standing = if is_rejected { :rejected } else { :waiting }
    verdicts = [Verdict { tester_id: "tess", standing, note: "", at }]
    db.reports.insert("{db.reports.size()}", Report { finding, verdicts })
  }

  db
}

// What counts for Cy on a build: her waiting report, or else her latest step.
fn plain_answer(steps: [Said], reports: [Filed], build: Int) -> Answer? {
  if reports.first_where(it => it.whose is :hers and it.build == build and not it.is_rejected)
      is some(waiting) {
    return if waiting.outcome is :good { :good } else { :bad }
  }

  steps.last_where(it => it.whose is :hers and it.build == build)?.answer
}

test "a person's search matches a plain model, whatever else is saved" (
  slots: Slots,
  steps: List<Said>,
  reports: List<Filed>,
) {
  inside = [3, 4, 5, 6, 7, 8, 9, 10].filter(build => slots[build - 1] != :unlisted)
  good = inside.last_where(build => plain_answer(steps, reports, build) == :good) else 2
  bad = inside.first_where(build => build > good and plain_answer(steps, reports, build) == :bad)
    else 11
  between = inside.filter(build => good < build < bad)
  to_try = between.filter(build => {
    slots[build - 1] == :available and plain_answer(steps, reports, build) != :untestable
  })

  db = state_with(slots, steps, reports)
  Search { hunt, unsent, .. } = search_for(db, "cy", "usa") else panic("it has regressed")
  on_steps = inside.filter(build => plain_answer([], reports, build) is none)
  expect unsent.good == on_steps.first_where(build => build == good)
  expect unsent.bad == on_steps.first_where(build => build == bad)
  expect (hunt.range.last_good, hunt.range.first_bad) == (good, bad)
  expect hunt.suspect_count == between.size + 1
  expect (hunt.culprit is not none) == between.is_empty()
  expect (hunt.suggestion is none) == to_try.is_empty()
  next = hunt.suggestion else return
  earlier = to_try.count(build => build < next.build.number)
  later = to_try.count(build => build > next.build.number)
  expect earlier + 1 + later == to_try.size and (earlier == later or earlier == later + 1)
  expect 2.pow(next.tries_left - 1) <= to_try.size < 2.pow(next.tries_left)
}
