// What's always true of the saved rows. The invariants in state.stet read only what changed, and
// through indexes. This goes by every row, and uses no index.
import ./report { Report }
import ./state { State }
import ./step { StepKey }

pub spec fn holds(db: State) -> Bool {
  lists_every_game(db) and lists_every_step(db) and every id: Text {
    if db.reports.row(id) is some(saved) {
      is_about_what_is_listed(db, saved) and has_no_own_verdict(saved) and has_no_rival(db, saved)
    }
  }
}

// This is apart from `holds`, since a new release doesn't ask it of the rows that it finds.
pub spec fn has_no_repeats(db: State) -> Bool {
  every id: Text {
    every other_id: Text {
      if db.reports.row(id) is some(saved)
          and saved.standing() is not :rejected
          and db.reports.row(other_id) is some(other)
          and is_active_on(
            other, saved.finding.reporter_id, saved.finding.edition_id, saved.finding.build,
          ) {
        id == other_id
      }
    }
  }
}

pub spec fn has_active_report(db: State, reporter_id: Str, edition_id: Str, build: Int) -> Bool {
  any id: Text {
    db.reports.row(id) is some(saved) and is_active_on(saved, reporter_id, edition_id, build)
  }
}

spec fn is_active_on(saved: Report, reporter_id: Str, edition_id: Str, build: Int) -> Bool {
  saved.standing() is not :rejected
    and saved.finding.reporter_id == reporter_id
    and saved.finding.edition_id == edition_id
    and saved.finding.build == build
}

pub proof fn holds_at_first() { claim holds(State {}) and has_no_repeats(State {}) }

spec fn lists_every_game(db: State) -> Bool {
  every id: Text {
    if db.editions.row(id) is some(edition) { db.games.row(edition.game_id) is not none }
  }
}

spec fn lists_every_step(db: State) -> Bool {
  every key: StepKey {
    if db.steps.row(key) is not none {
      db.editions.row(key.1) is not none and db.builds.row(key.2) is not none
    }
  }
}

spec fn is_about_what_is_listed(db: State, saved: Report) -> Bool {
  db.editions.row(saved.finding.edition_id) is not none
    and db.builds.row(saved.finding.build) is not none
}

spec fn has_no_own_verdict(saved: Report) -> Bool {
  every verdict in saved.verdicts { verdict.tester_id != saved.finding.reporter_id }
}

// No edition is confirmed both good and bad on one build.
spec fn has_no_rival(db: State, saved: Report) -> Bool {
  every other_id: Text {
    if db.reports.row(other_id) is some(other)
        and saved.standing() is :confirmed
        and other.standing() is :confirmed
        and other.finding.edition_id == saved.finding.edition_id
        and other.finding.build == saved.finding.build {
      other.finding.outcome == saved.finding.outcome
    }
  }
}

// A new release runs this on the rows that it finds, and doesn't start unless they pass.
pub fn check_all(db: State) -> Bool {
  claim result == holds(db)

  for row in db.editions.all() {
    if not db.games.has(row.value().game_id) { return false }
  }

  for row in db.reports.all() {
    if not check_report(db, row.value()) { return false }
  }

  for row in db.steps.all() {
    if not (db.editions.has(row.key().1) and db.builds.has(row.key().2)) { return false }
  }

  true
}

fn check_report(db: State, saved: Report) -> Bool {
  finding = saved.finding
  db.editions.has(finding.edition_id)
    and db.builds.has(finding.build)
    and saved.verdicts.all(verdict => verdict.tester_id != finding.reporter_id)
    and not (saved.is_confirmed() and db.contradicts(finding))
}
