// These tests break each rule on purpose. The mutations never do, so nothing else would notice if a
// rule were weakened or removed. Each names the rule that it expects to refuse the change, since
// another that happened to refuse it too would hide a hole in that one.
import ../share/editions { Region }
import ./report { Outcome, Standing, Verdict }

// Ann has three reports that the USA edition runs, on builds 1 to 3, and one has each standing.
// Cy disagrees with the confirmed one, and has the only report on Moss Knight and on build 5.
fn sample_state() -> State {
  var sample = State {}
  sample.names.insert("ann", "Ann")
  for number in [1, 2, 3, 4, 5] { sample.builds.insert(number, Build { changes: "" }) }
  sample.games.insert("game", Game { title: "Star Courier" })
  sample.games.insert("moss", Game { title: "Moss Knight" })
  sample.games.insert("bare", Game { title: "Tide Pool" })
  sample.editions.insert("usa", edition_for(:usa))
  sample.editions.insert("japan", edition_for(:japan))
  sample.editions.insert("moss", edition_for(:usa, "moss"))
  sample.reports.insert("waiting", report_by("ann"))
  sample.reports.insert("confirmed", with_verdict(report_by("ann", build: 2), "tess", :confirmed))
  sample.reports.insert("rejected", with_verdict(report_by("ann", build: 3), "tess", :rejected))
  sample.reports.insert("contrary", report_by("cy", build: 2, outcome: :bad))
  sample.reports.insert("reopened", reopened_report())
  sample
}

fn reopened_report() -> Report {
  rejected = with_verdict(report_by("cy", build: 5, edition_id: "moss"), "tess", :rejected)
  with_verdict(rejected, "tess", :waiting)
}

fn with_verdict(take report: Report, tester_id: Str, standing: Standing) -> Report {
  report.verdicts.push(Verdict { tester_id, standing, note: "", at: Moment.epoch() })
  report
}

// Saves a verdict with none of the mutations' checks.
fn force_verdict(edit db: State, id: Str, tester_id: Str, standing: Standing) {
  db.reports.put(
    id,
    with_verdict(db.reports.get(id) else panic("not a sample"), tester_id, standing),
  )
}

fn report_by(
  reporter_id: Str,
  build: BuildNumber = 1,
  outcome: Outcome = :good,
  edition_id: Str = "usa",
) -> Report {
  Report {
    finding: Finding { reporter_id, edition_id, build, outcome, note: "", at: Moment.epoch() },
  }
}

fn edition_for(region: Region, game_id: Str = "game") -> Edition {
  Edition { game_id, region, revision: "" }
}

const allowed = "allowed"

// Returns `allowed` if `user_id` may make this edit, and otherwise the first rule that it breaks.
fn ruling_on(before: State, user_id: Str, role: Role, make_edit: fn(edit State)) -> Text {
  var after = copy before, tx = saved_state.fake_tx(user_id, Moment.epoch(), role.rank())
  make_edit(edit after)
  saved_state.run_rules(before, after, edit tx)
  if tx.broken_rule is some(broken) { "{broken.text()}" } else { allowed }
}

fn ruling(user_id: Str, role: Role, make_edit: fn(edit State)) -> Text {
  ruling_on(sample_state(), user_id, role, make_edit)
}

fn allowed_if(condition: Bool, rule: Str) -> Text {
  if condition { allowed } else { rule }
}

test "only the author can set someone else's name" {
  (rule, role) = ("only the author can set someone else's name", each(Role.all))
  expect ruling("ann", role, db => db.names.put("ann", "Annika")) == allowed
  expected = allowed_if(role is :author, rule)
  expect ruling("bo", role, db => db.names.put(each("ann", "cy"), "Annika")) == expected
  expect ruling("bo", role, db => db.names.remove("ann")) == expected
}

test "nobody gets a name that reads like another account's" {
  (rule, role) = ("nobody gets a name that reads like another account's", each(Role.all))
  var before = sample_state()
  before.names.insert("bo", "Bo")
  expect ruling_on(before, "bo", role, db => db.names.put("bo", " ANN")) == rule
  expect ruling_on(before, "bo", :author, db => db.names.put("cy", " ANN")) == rule
  expect ruling_on(before, "cy", role, db => db.names.put("cy", " ANN"))
    == allowed_if(role is :author, rule)
  expect ruling_on(before, "bo", :author, db => for id in ["cy", "di"] { db.names.put(id, "Sam") })
    == rule

  // An earlier release saved this pair.
  before.names.put("bo", "ann")
  expect ruling_on(before, "bo", role, db => db.names.put("bo", each("ANN", "Bo"))) == allowed
}

test "nobody gets a name with an odd or invisible character" {
  (rule, role) = ("nobody gets a name with an odd or invisible character", each(Role.all))
  id = each("ann", "bo")
  expect ruling(id, role, db => db.names.put(id, "tom\u{FFFC}")) == rule

  // An earlier release saved this one.
  var before = sample_state()
  before.names.insert("cy", "tom\u{FFFC}")
  expect ruling_on(before, id, role, db => db.names.put(id, "tom")) == allowed
  expect ruling_on(before, "cy", role, db => db.names.put("cy", "Cy")) == allowed
}

test "only an author gives out the author's name" {
  (id, role) = (each("ann", "bo"), each(Role.all))
  expect ruling(id, role, db => db.names.put(id, "the  Author"))
    == allowed_if(role is :author, "only an author gives out the author's name")
}

test "only the author changes the catalog" {
  role = each(Role.all)
  expected = allowed_if(role is :author, "only the author changes the catalog")
  expect ruling("bo", role, db => db.builds.put(each(4, 6), Build { changes: "New" })) == expected
  expect ruling("bo", role, db => db.builds.remove(4)) == expected
  expect ruling("bo", role, db => db.games.put(each("game", "new"), Game { title: "New" }))
    == expected
  expect ruling("bo", role, db => db.games.remove("bare")) == expected
  expect ruling("bo", role, db => db.editions.put(each("japan", "new"), edition_for(:world)))
    == expected
  expect ruling("bo", role, db => db.editions.remove("japan")) == expected
}

test "a build is only given an address that gets a button" {
  rule = "a build is only given an address that gets a button"
  hidden = Build { changes: "", download: "https://me:pw@example.com/b.zip" }
  expect ruling("bo", :author, db => db.builds.put(each(4, 6), hidden)) == rule

  // An earlier release saved this one.
  var before = sample_state()
  before.builds.put(4, hidden)
  edited = each(
    Build { ..hidden, is_available: false },
    Build { ..hidden, download: "https://example.com/b.zip" },
    Build { ..hidden, download: none },
  )
  expect ruling_on(before, "bo", :author, db => db.builds.put(4, edited)) == allowed
  moved = Build { ..hidden, download: "https://me@example.com/b.zip" }
  expect ruling_on(before, "bo", :author, db => db.builds.put(4, moved)) == rule
}

test "an edition's game is listed" {
  (rule, orphan) = ("an edition's game is listed", edition_for(:usa, "missing"))
  expect ruling("bo", :author, db => db.editions.put(each("new", "japan"), orphan)) == rule
  expect ruling("bo", :author, db => db.games.remove(each("game", "moss"))) == rule
}

test "an edition that has reports stays the same edition" {
  id = each("usa", "moss", "japan")
  was = sample_state().editions.get(id) else panic("not a sample")
  changed = each(
    Edition { ..was, game_id: "bare" },
    Edition { ..was, region: :world },
    Edition { ..was, revision: "Rev 1" },
  )
  expect ruling("bo", :author, db => db.editions.put(id, changed))
    == allowed_if(id == "japan", "an edition that has reports stays the same edition")
  expect ruling("bo", :author, db => db.editions.put(id, Edition { ..was, serial: "SC-1" }))
    == allowed
}

test "a report's edition and build are listed" {
  rule = "a report's edition and build are listed"
  stray = each(report_by("bo", build: 9), report_by("bo", edition_id: "mars"))
  expect ruling("bo", :player, db => db.reports.put("new", stray)) == rule
  expect ruling("bo", :author, db => db.builds.remove(each(1, 2, 3, 5))) == rule
  expect ruling("bo", :author, db => db.editions.remove(each("usa", "moss"))) == rule
}

test "a report is made in one's own name, and is never edited" {
  (rule, role) = ("a report is made in one's own name, and is never edited", each(Role.all))
  expect ruling("bo", role, db => db.reports.put("new", report_by("bo"))) == allowed
  expect ruling("bo", role, db => db.reports.put("new", report_by("ann", build: 4))) == rule

  was = report_by("ann").finding
  edited = Report {
    finding: each(
      Finding { ..was, reporter_id: "cy" },
      Finding { ..was, edition_id: "japan" },
      Finding { ..was, build: 4 },
      Finding { ..was, outcome: :bad },
      Finding { ..was, note: "It hangs." },
      Finding { ..was, at: was.at + 1s },
    ),
  }

  user_id = each("ann", "bo")
  expect ruling(user_id, role, db => db.reports.put("waiting", edited)) == rule

  // With a verdict added, no other rule objects. Ann would have confirmed a report that she made.
  confirmed = with_verdict(edited, user_id, :confirmed)
  expect ruling(user_id, role, db => db.reports.put("waiting", confirmed)) == rule
}

test "a report is only withdrawn before any verdict, or deleted once it's rejected" {
  rule = "a report is only withdrawn by its player before any verdict, or deleted by the author once it's rejected"
  (user_id, role) = (each("ann", "cy", "tess"), each(Role.all))
  expect ruling(user_id, role, db => db.reports.remove("waiting"))
    == allowed_if(user_id == "ann", rule)
  expect ruling(user_id, role, db => db.reports.remove("reopened")) == rule
  expect ruling(user_id, role, db => db.reports.remove("confirmed")) == rule
  expect ruling(user_id, role, db => db.reports.remove("rejected"))
    == allowed_if(role is :author, rule)
}

test "a player has one active report on an edition and a build" {
  rule = "a player has one active report on an edition and a build"
  (build, outcome) = (each(1, 2, 3, 4), each(Outcome.all))
  expect ruling("ann", :player, db => db.reports.put("new", report_by("ann", build, outcome)))
    == allowed_if(build >= 3, rule)
  expect ruling(
    "ann",
    :player,
    db => db.reports.put("new", report_by("ann", build, outcome, "japan")),
  ) == allowed
  expect ruling("bo", :player, db => db.reports.put("new", report_by("bo", build, outcome)))
    == allowed

  (again, revived) = (each(Standing.all), each(Standing.all))
  var before = sample_state()
  before.reports.put("again", with_verdict(report_by("ann", 3), "tess", again))
  expect ruling_on(before, "bo", :tester, db => force_verdict(edit db, "rejected", "bo", revived))
    == allowed_if(again is :rejected or revived is :rejected, rule)
}

test "a pair of active reports that an earlier release saved can still be given verdicts" {
  var before = sample_state()
  before.reports.put("again", with_verdict(report_by("ann", 2), "tess", each(:waiting, :confirmed)))
  expect validity.check_all(before)
  standing = each(Standing.all)
  expect ruling_on(before, "bo", :tester, db => force_verdict(edit db, "again", "bo", standing))
    == allowed
}

test "a player makes no report while 50 of theirs are waiting, but a tester may reopen one" {
  rule = "a player makes no report while too many of theirs are waiting"
  var before = sample_state()
  waiting = each(49, 50, 51)  // The sample has one already.
  for number in 101..100 + waiting {
    before.builds.insert(number, Build { changes: "" })
    before.reports.insert("{number}", report_by("ann", number))
  }

  expect ruling_on(before, "ann", :player, db => db.reports.put("new", report_by("ann", 4)))
    == allowed_if(waiting < 50, rule)
  expect ruling_on(before, "cy", :player, db => db.reports.put("new", report_by("cy", 4)))
    == allowed
  id = each("confirmed", "rejected")
  expect ruling_on(before, "bo", :tester, db => force_verdict(edit db, id, "bo", :waiting))
    == allowed
}

test "nobody gives a verdict on their own report" {
  rule = "nobody gives a verdict on their own report"
  (role, standing, signed_as) = (each(Role.all), each(Standing.all), each("ann", "tess"))
  id = each("waiting", "confirmed", "rejected")
  expect ruling("ann", role, db => force_verdict(edit db, id, signed_as, standing)) == rule

  judged = with_verdict(report_by("ann", build: 4), signed_as, standing)
  expect ruling("ann", role, db => db.reports.put("new", judged)) == rule
  overturned = with_verdict(report_by("ann", build: 3), signed_as, :confirmed)
  expect ruling("ann", role, db => db.reports.put("rejected", overturned)) == rule
}

const verdicts_rule = "verdicts are only added, by a tester in their own name"

test "a verdict is added by a tester, in their own name, and one at a time" {
  (role, standing) = (each(Role.all), each(Standing.all))
  expect ruling("bo", role, db => force_verdict(edit db, "waiting", "bo", standing))
    == allowed_if(role != :player, verdicts_rule)
  expect ruling("bo", role, db => force_verdict(edit db, "waiting", "tess", standing))
    == verdicts_rule

  (first, second) = each(("bo", "tess"), ("tess", "bo"))
  twice = with_verdict(with_verdict(report_by("ann"), first, :rejected), second, standing)
  expect ruling("bo", role, db => db.reports.put("waiting", twice)) == verdicts_rule
}

test "no earlier verdict is erased or altered" {
  (role, at) = (each(Role.all), each(0, 1))
  var erased = reopened_report(), altered = reopened_report()
  was = erased.verdicts.remove(at)
  expect ruling("bo", role, db => db.reports.put("reopened", erased)) == verdicts_rule

  altered.verdicts[at] = each(
    Verdict { ..was, tester_id: "bo" },
    Verdict { ..was, standing: :confirmed },
    Verdict { ..was, note: "It hangs." },
    Verdict { ..was, at: was.at + 1s },
  )
  added_to = with_verdict(each(erased, altered), "bo", :rejected)
  expect ruling("bo", role, db => db.reports.put("reopened", added_to)) == verdicts_rule
}

// The rules before this one refuse such a report too, so this asks it directly.
test "a new report has no verdicts" {
  before = sample_state()
  var after = copy before
  after.reports.put("new", with_verdict(report_by("cy"), "bo", :confirmed))
  expect not state_rules.verdicts_are_added_by_testers(before, after, "bo", true)
}

test "an edition is never confirmed both good and bad on one build" {
  rule = "an edition is never confirmed both good and bad on one build"
  (first, second) = each((Outcome.good, Outcome.bad), (Outcome.bad, Outcome.good))
  var before = sample_state()
  before.reports.put("first", with_verdict(report_by("di", 4, first), "tess", :confirmed))
  before.reports.put("second", report_by("ed", 4, second))
  expect ruling_on(before, "bo", :tester, db => force_verdict(edit db, "second", "bo", :confirmed))
    == rule

  reopening_first = ruling_on(before, "bo", :tester, db => {
    force_verdict(edit db, "first", "bo", :waiting)
    force_verdict(edit db, "second", "bo", :confirmed)
  })

  expect reopening_first == allowed
}

// Nobody has reported on that edition or that build.
fn with_a_step() -> State {
  var sample = sample_state()
  sample.steps.insert(("ann", "japan", 4), :good)
  sample
}

test "a step is only changed by its person, or goes with its build or edition" {
  rule = "a step is only changed by its person, or goes with its build or edition"
  (before, user_id, role) = (with_a_step(), each("ann", "bo"), each(Role.all))
  expected = allowed_if(user_id == "ann", rule)
  expect ruling_on(before, user_id, role, db => db.steps.put(("ann", "japan", each(3, 4)), :bad))
    == expected
  expect ruling_on(before, user_id, role, db => db.steps.remove(("ann", "japan", 4))) == expected

  change = each(0..4)
  removing_it = ruling_on(before, "bo", :author, db => {
    db.steps.remove(("ann", "japan", 4))
    match change {
      0 => db.builds.remove(4)
      1 => db.editions.remove("japan")
      2 => db.editions.put("japan", edition_for(:world))
      else => db.editions.put("japan", Edition { ..edition_for(:japan), serial: "SC-1" })
    }
  })

  expect removing_it == allowed_if(change < 3, rule)
}

test "a person has at most 50 steps on an edition" {
  rule = "a person doesn't have too many steps on an edition"
  var before = sample_state()
  count = each(49, 50)
  for number in 101..=100 + count {
    before.builds.insert(number, Build { changes: "" })
    before.steps.insert(("ann", "usa", number), :good)
  }

  expect ruling_on(before, "ann", :player, db => db.steps.put(("ann", "usa", 4), :bad))
    == allowed_if(count < 50, rule)
  for key in [("ann", "usa", 101), ("ann", "japan", 4), ("bo", "usa", 4)] {
    expect ruling_on(before, key.0, :player, db => db.steps.put(key, :bad)) == allowed
  }
}

test "a step's edition and build are listed" {
  (rule, before) = ("a step's edition and build are listed", with_a_step())
  stray: StepKey = each(("ann", "mars", 4), ("ann", "japan", 9))
  expect ruling_on(before, "ann", :player, db => db.steps.put(stray, :good)) == rule
  expect ruling_on(before, "bo", :author, db => db.builds.remove(4)) == rule
  expect ruling_on(before, "bo", :author, db => db.editions.remove("japan")) == rule
  expect ruling_on(before, "bo", :author, db => db.editions.put("japan", edition_for(:world)))
    == rule
}

test "a new release accepts valid rows, and no others" {
  var found = sample_state()
  expect validity.check_all(found)

  match each(0..7) {
    0 => found.games.remove("moss")
    1 => found.editions.remove("moss")
    2 => found.builds.remove(5)
    3 => force_verdict(edit found, "waiting", "ann", :rejected)
    4 => found.steps.put(("ann", "mars", 4), :good)
    5 => found.steps.put(("ann", "usa", 9), :good)
    else => force_verdict(edit found, "contrary", "bo", :confirmed)
  }

  expect not validity.check_all(found)
}
