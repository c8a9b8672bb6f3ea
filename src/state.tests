// These tests break each rule on purpose. The mutations never do, so nothing else would notice if a
// rule were weakened or removed.
import ../share/editions { Region }
import ./report { Finding, Outcome }

// Ann has reported that the USA edition runs on build 1.
fn sample_state() -> State {
  var sample = State {}
  for number in [1, 2, 3] { sample.builds.insert(number, Build { changes: "" }) }
  sample.games.insert("game", Game { title: "Star Courier" })
  sample.editions.insert("usa", edition_for(:usa))
  sample.editions.insert("japan", edition_for(:japan))
  sample.reports.insert("waiting", report_by("ann"))
  sample
}

fn report_by(
  reporter_id: Str,
  build: BuildNumber = 1,
  outcome: Outcome = :good,
  edition_id: Str = "usa",
) -> Report {
  Report {
    finding: Finding { reporter_id, edition_id, build, outcome, note: "", at: Moment.epoch() },
  }
}

fn edition_for(region: Region) -> Edition { Edition { game_id: "game", region, revision: "" } }

// Returns whether the rules let `user_id` make this edit to the sample.
fn is_allowed(user_id: Str, role: Role, make_edit: fn(edit State)) -> Bool {
  before = sample_state()
  var after = copy before, tx = saved_state.fake_tx(user_id, Moment.epoch(), role.rank())
  make_edit(edit after)
  saved_state.run_rules(before, after, edit tx)
  tx.broken_rule is none
}

test "only the author can set someone else's name" {
  expect is_allowed("ann", :player, db => db.names.put("ann", "Ann"))
  expect not is_allowed("bo", :tester, db => db.names.put("ann", "Ann"))
  expect is_allowed("bo", :author, db => db.names.put("ann", "Ann"))
}

test "only the author changes the catalog" (role: Role) {
  is_author = role is :author
  expect is_allowed("bo", role, db => db.builds.put(each(3, 4), Build { changes: "New" }))
    == is_author
  expect is_allowed("bo", role, db => db.builds.remove(3)) == is_author
  expect is_allowed("bo", role, db => db.games.put("game", Game { title: "New" })) == is_author
  expect is_allowed("bo", role, db => db.editions.put("new", edition_for(:world))) == is_author
}

test "an edition's game is listed" {
  orphan = Edition { game_id: "missing", region: :usa, revision: "" }
  expect not is_allowed("bo", :author, db => db.editions.put("new", orphan))
  expect not is_allowed("bo", :author, db => db.games.remove("game"))
}

test "an edition that has reports stays the same edition" {
  expect is_allowed("bo", :author, db => db.editions.put("japan", edition_for(:world)))
  expect not is_allowed("bo", :author, db => db.editions.put("usa", edition_for(:world)))
  revised = Edition { ..edition_for(:usa), revision: "Rev 1" }
  expect not is_allowed("bo", :author, db => db.editions.put("usa", revised))
}

test "a report's edition and build are listed" {
  expect not is_allowed("bo", :player, db => db.reports.put("new", report_by("bo", build: 9)))
  expect not is_allowed(
    "bo",
    :player,
    db => db.reports.put("new", report_by("bo", edition_id: "mars")),
  )
  expect not is_allowed("bo", :author, db => db.builds.remove(1))
  expect not is_allowed("bo", :author, db => db.editions.remove("usa"))
}

test "a report is made in one's own name, and is never edited" (role: Role) {
  expect is_allowed("bo", role, db => db.reports.put("new", report_by("bo")))
  expect not is_allowed("bo", role, db => db.reports.put("new", report_by("ann")))
  edited = each(
    report_by("ann", build: 2),
    report_by("ann", outcome: :bad),
    report_by("ann", edition_id: "japan"),
  )
  expect not is_allowed("ann", role, db => db.reports.put("waiting", edited))
}

test "a report is only removed by its player" (role: Role) {
  expect is_allowed("ann", role, db => db.reports.remove("waiting"))
  expect not is_allowed("bo", role, db => db.reports.remove("waiting"))
}
