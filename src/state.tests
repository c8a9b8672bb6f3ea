// These tests break each rule on purpose. The mutations never do, so nothing else would notice if a
// rule were weakened or removed.
import ../share/editions { Region }
import ./report { Outcome, Standing, Verdict }

// Ann has three reports that the USA edition runs, on builds 1 to 3, and one has each standing.
// Cy disagrees with the confirmed one.
fn sample_state() -> State {
  var sample = State {}
  for number in [1, 2, 3, 4] { sample.builds.insert(number, Build { changes: "" }) }
  sample.games.insert("game", Game { title: "Star Courier" })
  sample.editions.insert("usa", edition_for(:usa))
  sample.editions.insert("japan", edition_for(:japan))
  sample.reports.insert("waiting", report_by("ann"))
  sample.reports.insert("confirmed", with_verdict(report_by("ann", build: 2), "tess", :confirmed))
  sample.reports.insert("rejected", with_verdict(report_by("ann", build: 3), "tess", :rejected))
  sample.reports.insert("contrary", report_by("cy", build: 2, outcome: :bad))
  sample
}

fn with_verdict(take report: Report, tester_id: Str, standing: Standing) -> Report {
  report.verdicts.push(Verdict { tester_id, standing, note: "", at: Moment.epoch() })
  report
}

// Saves a verdict with none of the mutations' checks.
fn force_verdict(edit db: State, id: Str, tester_id: Str, standing: Standing) {
  db.reports.put(
    id,
    with_verdict(db.reports.get(id) else panic("not a sample"), tester_id, standing),
  )
}

fn report_by(
  reporter_id: Str,
  build: BuildNumber = 1,
  outcome: Outcome = :good,
  edition_id: Str = "usa",
) -> Report {
  Report {
    finding: Finding { reporter_id, edition_id, build, outcome, note: "", at: Moment.epoch() },
  }
}

fn edition_for(region: Region) -> Edition { Edition { game_id: "game", region, revision: "" } }

// Returns whether the rules let `user_id` make this edit to the sample.
fn is_allowed(user_id: Str, role: Role, make_edit: fn(edit State)) -> Bool {
  before = sample_state()
  var after = copy before, tx = saved_state.fake_tx(user_id, Moment.epoch(), role.rank())
  make_edit(edit after)
  saved_state.run_rules(before, after, edit tx)
  tx.broken_rule is none
}

test "only the author can set someone else's name" {
  expect is_allowed("ann", :player, db => db.names.put("ann", "Ann"))
  expect not is_allowed("bo", :tester, db => db.names.put("ann", "Ann"))
  expect is_allowed("bo", :author, db => db.names.put("ann", "Ann"))
}

test "only the author changes the catalog" (role: Role) {
  is_author = role is :author
  expect is_allowed("bo", role, db => db.builds.put(each(4, 5), Build { changes: "New" }))
    == is_author
  expect is_allowed("bo", role, db => db.builds.remove(4)) == is_author
  expect is_allowed("bo", role, db => db.games.put("game", Game { title: "New" })) == is_author
  expect is_allowed("bo", role, db => db.editions.put("new", edition_for(:world))) == is_author
}

test "an edition's game is listed" {
  orphan = Edition { game_id: "missing", region: :usa, revision: "" }
  expect not is_allowed("bo", :author, db => db.editions.put("new", orphan))
  expect not is_allowed("bo", :author, db => db.games.remove("game"))
}

test "an edition that has reports stays the same edition" {
  expect is_allowed("bo", :author, db => db.editions.put("japan", edition_for(:world)))
  expect not is_allowed("bo", :author, db => db.editions.put("usa", edition_for(:world)))
  revised = Edition { ..edition_for(:usa), revision: "Rev 1" }
  expect not is_allowed("bo", :author, db => db.editions.put("usa", revised))
}

test "a report's edition and build are listed" {
  expect not is_allowed("bo", :player, db => db.reports.put("new", report_by("bo", build: 9)))
  expect not is_allowed(
    "bo",
    :player,
    db => db.reports.put("new", report_by("bo", edition_id: "mars")),
  )
  expect not is_allowed("bo", :author, db => db.builds.remove(1))
  expect not is_allowed("bo", :author, db => db.editions.remove("usa"))
}

test "a report is made in one's own name, and is never edited" (role: Role) {
  expect is_allowed("bo", role, db => db.reports.put("new", report_by("bo")))
  expect not is_allowed("bo", role, db => db.reports.put("new", report_by("ann")))
  edited = each(
    report_by("ann", build: 2),
    report_by("ann", outcome: :bad),
    report_by("ann", edition_id: "japan"),
  )
  expect not is_allowed("ann", role, db => db.reports.put("waiting", edited))
}

test "a report is only withdrawn while it waits, or deleted once it's rejected" (role: Role) {
  expect is_allowed("ann", role, db => db.reports.remove("waiting"))
  expect not is_allowed("bo", role, db => db.reports.remove("waiting"))
  expect not is_allowed(each("ann", "bo"), role, db => db.reports.remove("confirmed"))
  expect is_allowed(each("ann", "bo"), role, db => db.reports.remove("rejected"))
    == (role is :author)
}

test "nobody gives a verdict on their own report" (role: Role, standing: Standing) {
  (id, signed_as) = (each("waiting", "confirmed", "rejected"), each("ann", "tess"))
  expect not is_allowed("ann", role, db => force_verdict(edit db, id, signed_as, standing))
  expect not is_allowed(
    "ann",
    role,
    db => db.reports.put("new", with_verdict(report_by("ann"), signed_as, standing)),
  )
}

test "verdicts are only added, by a tester in their own name" (role: Role, standing: Standing) {
  expect is_allowed("bo", role, db => force_verdict(edit db, "waiting", "bo", standing))
    == (role != :player)
  expect not is_allowed("bo", role, db => force_verdict(edit db, "waiting", "tess", standing))

  erased = report_by("ann", build: 2)
  rewritten = with_verdict(with_verdict(erased, "bo", :rejected), "bo", standing)
  expect not is_allowed("bo", role, db => db.reports.put("confirmed", each(erased, rewritten)))
}

test "an edition is never confirmed both good and bad on one build" {
  expect not is_allowed("bo", :tester, db => force_verdict(edit db, "contrary", "bo", :confirmed))
  expect is_allowed("bo", :tester, db => {
    force_verdict(edit db, "confirmed", "bo", :waiting)
    force_verdict(edit db, "contrary", "bo", :confirmed)
  })
}
