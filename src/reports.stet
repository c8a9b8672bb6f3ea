// Making a report, and removing one.
import calls { Seen }
import server/backend { Tx }
import ./access
import ./catalog
import ./games { ListedEdition }
import ./report { Finding, Report, max_waiting }
import ./searches { OwnMove }
import ./state { State }
import ./validity

pub type BuildNumber = catalog.BuildNumber
pub type Outcome = report.Outcome
pub type Note = report.Note

// This takes the edition as the player saw it, since the author may have corrected it meanwhile.
export mutation add(
  edit db: State,
  edit tx: Tx,
  edition: Seen<ListedEdition>,
  build: BuildNumber,
  outcome: Outcome,
  note: Note,
) -> OwnMove {
  spec is_current =
    games.listed(old db, edition.value.id) returns listed and listed == edition.value
  spec is_new = not validity.has_active_report(old db, (old tx).user_id, edition.value.id, build)
  claim succeeds
    == (is_current
      and (old db).builds.has(build)
      and is_new
      and (old db).count_waiting((old tx).user_id) < 50)
  claim if succeeds {
    any id: Text {
      db.reports.differs_only_at((old db).reports, id)
        and (old db).reports.row(id) is none
        and db.reports.row(id) is some(Report { finding: saved, .. })
        and (saved.edition_id, saved.build, saved.outcome, saved.note)
          == (edition.value.id, build, outcome, note)
    }
  }

  // Their step on that build goes, and no other.
  spec replaced = ((old tx).user_id, edition.value.id, build)
  claim if succeeds {
    db.steps.differs_only_at((old db).steps, replaced) and db.steps.row(replaced) is none
  }

  edition.check_unchanged(games.listed(db, edition.value.id))
  was = searches.next_build(db, tx.user_id, edition.value.id)
  make(edit db, edit tx, edition.value.id, build, outcome, note)
  searches.move_from(db, tx.user_id, edition.value.id, was)
}

// The caller has looked up the edition.
pub fn make(
  edit db: State,
  edit tx: Tx,
  edition_id: Str,
  build: BuildNumber,
  outcome: Outcome,
  note: Note,
) {
  if not db.builds.has(build) {
    fail calls.invalid("The author hasn't listed build {build}.", field: "build")
  }

  finding = Finding { reporter_id: tx.user_id, edition_id, build, outcome, note, at: tx.now }
  if db.count_active(finding) > 0 {
    fail calls.invalid(
      "You've already reported on this edition with build {build}.",
      field: "build",
    )
  }

  if db.count_waiting(tx.user_id) >= max_waiting {
    fail calls.invalid("You have {max_waiting} reports waiting. Let the testers catch up first.")
  }

  db.steps.remove((tx.user_id, edition_id, build))
  db.reports.insert(tx.new_id(), Report { finding })
}

spec fn may_remove(db: State, tx: Tx, id: Str, action: access.ReportAction) -> Bool {
  db.reports.row(id) is some(saved) and access.is_entitled(tx.user_id, tx.role, saved, action)
}

spec fn has_removed(before: State, after: State, id: Str) -> Bool {
  after.reports.differs_only_at(before.reports, id) and after.reports.row(id) is none
}

export mutation withdraw(edit db: State, edit tx: Tx, id: Text) {
  claim succeeds == may_remove(old db, old tx, id, :withdraw)
  claim if succeeds { has_removed(old db, db, id) }

  _ = access.report(db, access.changing(tx), id, :withdraw)
  db.reports.remove(id)
}

// This is for spam, which would otherwise stay on show.
export mutation delete(edit db: State, edit tx: Tx, id: Text) {
  claim succeeds == may_remove(old db, old tx, id, :delete)
  claim if succeeds { has_removed(old db, db, id) }

  _ = access.report(db, access.changing(tx), id, :delete)
  db.reports.remove(id)
}
