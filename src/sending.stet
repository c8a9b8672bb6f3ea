// Sending the ends of one's own range to the testers.
import calls { Seen }
import server/backend { Tx, User }
import ./games { ListedEdition, NamedEdition }
import ./own_range { Trial, Unsent }
import ./report { Report, max_waiting }
import ./reports
import ./state { State }
import ./validity

pub type Note = report.Note

// The reports that a person was shown, and is about to make.
pub data Submission { edition: ListedEdition, unsent: Unsent }

// Whether the reports that were there stay, and the new ones are just what was shown.
spec fn has_sent(
  before: State,
  after: State,
  person_id: Str,
  submission: Submission,
  note: Note,
) -> Bool {
  has_each = every trial: Trial {
    if submission.unsent.has(trial) {
      own_range.has_waiting(after, person_id, submission.edition.id, trial)
    }
  }

  has_each and every id: Text {
    if before.reports.row(id) is none and after.reports.row(id) is some(Report { finding, .. }) {
      (finding.reporter_id, finding.edition_id, finding.note)
          == (person_id, submission.edition.id, note)
        and submission.unsent.has(Trial { build: finding.build, outcome: finding.outcome })
    } else {
      after.reports.row(id) == before.reports.row(id)
    }
  }
}

export mutation send(edit db: State, edit tx: Tx, seen: Seen<Submission>, note: Note) {
  spec submission = seen.value
  spec person_id = (old tx).user_id
  spec is_current = games.listed(old db, submission.edition.id) returns listed
    and listed == submission.edition
    and own_range.is_unsent(old db, person_id, submission.edition.id, submission.unsent)
  spec may_send = is_current
    and submission.unsent != Unsent {}
    and (old db).count_waiting(person_id) + submission.unsent.count() <= 50
  claim if succeeds {
    may_send and has_sent(old db, db, person_id, submission, note)
  }

  claim if may_send and validity.holds(old db) { succeeds }

  edition_id = seen.value.edition.id
  unsent = own_range.unsent(db, tx.user_id, edition_id)
  proof own_range.only_one_is_unsent(db, person_id, edition_id, submission.unsent, unsent)
  seen.check_unchanged(
    Submission { edition: games.listed(db, edition_id), unsent },
    message: "What you'd send has changed since you were shown it, so nothing was sent.",
  )
  if unsent.count() == 0 { fail calls.invalid("Your search has nothing to send.") }

  waiting = db.count_waiting(tx.user_id)
  if waiting + unsent.count() > max_waiting {
    fail calls.invalid(
      "You have {waiting} reports waiting, and this would take you past {max_waiting}. Let the testers catch up first."
    )
  }

  if unsent.good is some(build) {
    reports.make(edit db, edit tx, edition_id, build, :good, note)
  }

  if unsent.bad is some(build) {
    reports.make(edit db, edit tx, edition_id, build, :bad, note)
  }

  prove every trial: Trial {
    if unsent.has(trial) {
      db.reports.count_by(it => it.active, (person_id, edition_id, trial.build)) <= 1
    }
  }
}

// The editions on which they have something to send.
export query ready(user: User, db: State) -> List<NamedEdition> {
  var found = List<NamedEdition>()
  for id in Set.of(db.steps.all().under(user.id).keys().map(key => key.1)) {
    if own_range.unsent(db, user.id, id).count() > 0 { found.push(games.named(db, id)) }
  }

  found
}
