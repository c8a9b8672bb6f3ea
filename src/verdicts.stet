// What a tester says about a report, once they've repeated its test.
import calls { Seen }
import server/backend { Tx }
import ./access { ReportAction }
import ./report { Report, Standing, Verdict }
import ./state { State }

pub type Note = report.Note

pub type Reason = Text
  where not it.is_blank() and it.char_count() <= 1_000, "Say why, in up to 1,000 characters."

// A report as a tester saw it. Only its verdicts can change, and they're only added to.
pub data ReportVersion { id: Text, verdict_count: Int }

export mutation confirm(edit db: State, edit tx: Tx, seen: Seen<ReportVersion>, note: Note) {
  saved = report_as_seen(db, tx, seen, :confirm)
  if db.contradicts(saved.finding) {
    fail calls.invalid(
      "A confirmed report on this build says the opposite. A tester has to reopen that one first."
    )
  }

  add_verdict(edit db, tx, seen.value.id, saved, :confirmed, note)
}

export mutation reject(edit db: State, edit tx: Tx, seen: Seen<ReportVersion>, reason: Reason) {
  saved = report_as_seen(db, tx, seen, :reject)
  add_verdict(edit db, tx, seen.value.id, saved, :rejected, reason)
}

export mutation reopen(edit db: State, edit tx: Tx, seen: Seen<ReportVersion>, reason: Reason) {
  saved = report_as_seen(db, tx, seen, :reopen)
  if saved.standing() is :rejected and db.count_active(saved.finding) > 0 {
    fail calls.invalid(
      "This player has another report on this build. A tester has to reject that one first."
    )
  }

  add_verdict(edit db, tx, seen.value.id, saved, :waiting, reason)
}

fn report_as_seen(db: State, tx: Tx, seen: Seen<ReportVersion>, action: ReportAction) -> Report {
  id = seen.value.id
  saved = access.report(db, access.changing(tx), id, action)
  seen.check_unchanged(ReportVersion { id, verdict_count: saved.verdicts.size })
  saved
}

fn add_verdict(
  edit db: State,
  tx: Tx,
  id: Str,
  take saved: Report,
  standing: Standing,
  note: Note,
) {
  saved.verdicts.push(Verdict { tester_id: tx.user_id, standing, note, at: tx.now })
  db.reports.put(id, saved)
}
