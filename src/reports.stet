// Making a report, and removing one.
import calls { Seen }
import server/backend { Tx }
import ./access
import ./catalog
import ./games { ListedEdition }
import ./report { Finding, Report }
import ./state { State }

pub type BuildNumber = catalog.BuildNumber
pub type Outcome = report.Outcome
pub type Note = report.Note

// This keeps one account from burying the testers.
const max_waiting = 50

// This takes the edition as the player saw it, since the author may have corrected it meanwhile.
export mutation add(
  edit db: State,
  edit tx: Tx,
  edition: Seen<ListedEdition>,
  build: BuildNumber,
  outcome: Outcome,
  note: Note,
) {
  edition_id = edition.value.id
  edition.check_unchanged(games.listed(db, edition_id))
  if not db.builds.has(build) {
    fail calls.invalid("The author hasn't listed build {build}.", field: "build")
  }

  finding = Finding { reporter_id: tx.user_id, edition_id, build, outcome, note, at: tx.now }
  check_is_first(db, finding)
  if db.reports.count_by(it => it.waiting, tx.user_id) >= max_waiting {
    fail calls.invalid("You have {max_waiting} reports waiting. Let the testers catch up first.")
  }

  db.reports.insert(tx.new_id(), Report { finding })
}

// A player whose report was rejected may try again.
fn check_is_first(db: State, finding: Finding) {
  for other in db.reports_on(finding.edition_id) {
    if other.standing() is :rejected { continue }
    if other.finding.reporter_id == finding.reporter_id and other.finding.build == finding.build {
      fail calls.invalid(
        "You've already reported on this edition with build {finding.build}.",
        field: "build",
      )
    }
  }
}

export mutation withdraw(edit db: State, edit tx: Tx, id: Text) {
  _ = access.report(db, access.changing(tx), id, :withdraw)
  db.reports.remove(id)
}

// This is for spam, which would otherwise stay on show.
export mutation delete(edit db: State, edit tx: Tx, id: Text) {
  _ = access.report(db, access.changing(tx), id, :delete)
  db.reports.remove(id)
}
