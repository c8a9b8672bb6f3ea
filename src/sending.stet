// Sending the ends of one's own range to the testers.
import calls { Seen }
import server/backend { Tx, User }
import ../share/editions { edition_name }
import ./bisect
import ./games { ListedEdition }
import ./own_range { Unsent }
import ./report { max_waiting }
import ./reports
import ./state { State }

pub type Note = report.Note

// The reports that a person was shown, and is about to make.
pub data Offer { edition: ListedEdition, unsent: Unsent }

export mutation send(edit db: State, edit tx: Tx, seen: Seen<Offer>, note: Note) {
  edition_id = seen.value.edition.id
  unsent = own_range.unsent(db, tx.user_id, edition_id)
  seen.check_unchanged(
    Offer { edition: games.listed(db, edition_id), unsent },
    message: "What you'd send has changed since you were shown it, so nothing was sent.",
  )
  if unsent.count() == 0 { fail calls.invalid("Your search has nothing to send.") }

  waiting = db.count_waiting(tx.user_id)
  if waiting + unsent.count() > max_waiting {
    fail calls.invalid(
      "You have {waiting} reports waiting, and this would take you past {max_waiting}. Let the testers catch up first."
    )
  }

  if unsent.good is some(build) {
    reports.make(edit db, edit tx, edition_id, build, :good, note)
  }

  if unsent.bad is some(build) {
    reports.make(edit db, edit tx, edition_id, build, :bad, note)
  }
}

pub data ReadyEdition { key id: Text, name: Text }

// The editions on which they have something to send.
export query ready(user: User, db: State) -> List<ReadyEdition> {
  var found = List<ReadyEdition>()
  for id in Set.of(db.steps.all().under(user.id).keys().map(key => key.1)) {
    if own_range.unsent(db, user.id, id).count() == 0 { continue }
    details = games.listed(db, id).details
    name = "{details.title} ({edition_name(details.region, details.revision)})"
    found.push(ReadyEdition { id, name })
  }

  found
}
