// Making a report, and removing one.
import calls { Seen }
import server/backend { Tx }
import ./access
import ./catalog
import ./games { ListedEdition }
import ./report { Finding, Report, max_waiting }
import ./state { State }

pub type BuildNumber = catalog.BuildNumber
pub type Outcome = report.Outcome
pub type Note = report.Note

// This takes the edition as the player saw it, since the author may have corrected it meanwhile.
export mutation add(
  edit db: State,
  edit tx: Tx,
  edition: Seen<ListedEdition>,
  build: BuildNumber,
  outcome: Outcome,
  note: Note,
) {
  edition_id = edition.value.id
  edition.check_unchanged(games.listed(db, edition_id))
  if not db.builds.has(build) {
    fail calls.invalid("The author hasn't listed build {build}.", field: "build")
  }

  finding = Finding { reporter_id: tx.user_id, edition_id, build, outcome, note, at: tx.now }
  if db.count_active(finding) > 0 {
    fail calls.invalid(
      "You've already reported on this edition with build {build}.",
      field: "build",
    )
  }

  if db.count_waiting(tx.user_id) >= max_waiting {
    fail calls.invalid("You have {max_waiting} reports waiting. Let the testers catch up first.")
  }

  db.reports.insert(tx.new_id(), Report { finding })
}

export mutation withdraw(edit db: State, edit tx: Tx, id: Text) {
  _ = access.report(db, access.changing(tx), id, :withdraw)
  db.reports.remove(id)
}

// This is for spam, which would otherwise stay on show.
export mutation delete(edit db: State, edit tx: Tx, id: Text) {
  _ = access.report(db, access.changing(tx), id, :delete)
  db.reports.remove(id)
}
