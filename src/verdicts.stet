// What a tester says about a report, once they've repeated its test.
import calls { Seen }
import server/backend { Tx }
import ./access { ReportAction }
import ./bisect
import ./own_range { Trial }
import ./report { Finding, Report, Standing, Verdict }
import ./state { State }
import ./validity

pub type Note = report.Note

pub type Reason = Text
  where not it.is_blank() and it.char_count() <= 1_000, "Say why, in up to 1,000 characters."

// A report as a tester saw it. Only its verdicts can change, and they're only added to.
pub data ReportVersion { id: Text, verdict_count: Int }

// Whether the report is as this person saw it, and they may do this to it.
spec fn is_open_to(db: State, tx: Tx, seen: ReportVersion, action: ReportAction) -> Bool {
  db.reports.row(seen.id) is some(saved)
    and saved.verdicts.size == seen.verdict_count
    and access.is_entitled(tx.user_id, tx.role, saved, action)
}

// Whether that report, and no other, has gained a verdict, which says this.
spec fn has_gained(before: State, after: State, id: Str, standing: Standing, note: Note) -> Bool {
  after.reports.differs_only_at(before.reports, id)
    and after.reports.row(id) is some(saved)
    and saved.verdicts.last() is some(verdict)
    and verdict.standing == standing
    and verdict.note == note
}

// Whether both reports are saved, with the same edition, build and result.
spec fn are_matching(db: State, id: Str, other_id: Str) -> Bool {
  db.reports.row(id)?.finding is some(one)
    and db.reports.row(other_id)?.finding is some(other)
    and (one.edition_id, one.build, one.outcome) == (other.edition_id, other.build, other.outcome)
}

// Whether this report matches the chosen one, was listed as it still is, and is theirs to confirm.
spec fn goes_with(db: State, tx: Tx, chosen_id: Str, listed: [ReportVersion], id: Str) -> Bool {
  are_matching(db, chosen_id, id)
    and any version in listed { version.id == id and is_open_to(db, tx, version, :confirm) }
}

// Whether that report has just one more verdict, which is this person's confirmation.
spec fn is_confirmed_once(before: State, after: State, tx: Tx, id: Str, note: Note) -> Bool {
  before.reports.row(id) is some(was)
    and after.reports.row(id) is some(now)
    and now.finding == was.finding
    and now.verdicts
      == was.verdicts + [Verdict { tester_id: tx.user_id, standing: :confirmed, note, at: tx.now }]
}

// `listed` is the matching reports that the form showed. Returns how many were confirmed in all.
export mutation confirm(
  edit db: State,
  edit tx: Tx,
  seen: Seen<ReportVersion>,
  listed: List<ReportVersion>,
  note: Note,
) -> Int {
  spec is_contradicted =
    (old db).reports.row(seen.value.id) is some(it) and (old db).contradicts(it.finding)
  claim succeeds == (is_open_to(old db, old tx, seen.value, :confirm) and not is_contradicted)
  claim if succeeds {
    every id: Text {
      if id == seen.value.id or goes_with(old db, old tx, seen.value.id, listed, id) {
        is_confirmed_once(old db, db, old tx, id, note)
      } else {
        db.reports.row(id) == (old db).reports.row(id)
      }
    }
  }

  // The reports that the queue calls possible fixes are just those that make a broken edition work.
  claim if succeeds and (old db).reports.row(seen.value.id) is some(confirmed) {
    Finding { edition_id, build, outcome, .. } = confirmed.finding
    bisect.is_fix(old db, edition_id, build, outcome)
      == (bisect.is_broken(old db, edition_id) and bisect.has_status(db, edition_id, :working))
  }

  // Confirming a player's reports that name the culprit leaves one suspect, and none is refused.
  claim if (old db).reports.row(seen.value.id) is some(named) {
    Finding { reporter_id, edition_id, build, outcome, .. } = named.finding
    trial = Trial { build, outcome }
    if own_range.is_naming_culprit(old db, reporter_id, edition_id, trial) {
      not is_contradicted
        and if succeeds {
          own_range.is_nearer_culprit(old db, db, reporter_id, edition_id, trial)
        }
    }
  }

  saved = report_as_seen(db, tx, seen, :confirm)
  if db.contradicts(saved.finding) {
    fail calls.invalid(
      "A confirmed report on this build says the opposite. A tester has to reopen that one first."
    )
  }

  finding = saved.finding
  add_verdict(edit db, tx, seen.value.id, saved, :confirmed, note)
  var count = 1
  for version in listed {
    other = db.reports.get(version.id) else continue
    if other.verdicts.size == version.verdict_count
        and other.finding.matches(finding)
        and access.may_confirm(access.changing(tx), other) {
      add_verdict(edit db, tx, version.id, other, :confirmed, note)
      count += 1
    }
  }

  proof bisect.only_a_fix_mends(old db, db, finding.edition_id, finding.build, finding.outcome)
  proof own_range.confirming_gets_nearer(
    old db,
    db,
    finding.reporter_id,
    finding.edition_id,
    Trial { build: finding.build, outcome: finding.outcome },
  )
  count
}

export mutation reject(edit db: State, edit tx: Tx, seen: Seen<ReportVersion>, reason: Reason) {
  claim succeeds == is_open_to(old db, old tx, seen.value, :reject)
  claim if succeeds { has_gained(old db, db, seen.value.id, :rejected, reason) }

  saved = report_as_seen(db, tx, seen, :reject)
  add_verdict(edit db, tx, seen.value.id, saved, :rejected, reason)
}

export mutation reopen(edit db: State, edit tx: Tx, seen: Seen<ReportVersion>, reason: Reason) {
  // Nothing that a player does can keep a confirmed report from being reopened.
  spec was_made_again = (old db).reports.row(seen.value.id) is some(it)
    and it.standing() is :rejected
    and validity.has_active_report(
      old db,
      it.finding.reporter_id,
      it.finding.edition_id,
      it.finding.build,
    )
  claim succeeds == (is_open_to(old db, old tx, seen.value, :reopen) and not was_made_again)
  claim if succeeds { has_gained(old db, db, seen.value.id, :waiting, reason) }

  saved = report_as_seen(db, tx, seen, :reopen)
  if saved.standing() is :rejected and db.count_active(saved.finding) > 0 {
    fail calls.invalid(
      "This player has another report on this build. A tester has to reject that one first."
    )
  }

  add_verdict(edit db, tx, seen.value.id, saved, :waiting, reason)
}

fn report_as_seen(db: State, tx: Tx, seen: Seen<ReportVersion>, action: ReportAction) -> Report {
  id = seen.value.id
  saved = access.report(db, access.changing(tx), id, action)
  seen.check_unchanged(ReportVersion { id, verdict_count: saved.verdicts.size })
  saved
}

fn add_verdict(
  edit db: State,
  tx: Tx,
  id: Str,
  take saved: Report,
  standing: Standing,
  note: Note,
) {
  saved.verdicts.push(Verdict { tester_id: tx.user_id, standing, note, at: tx.now })
  db.reports.put(id, saved)
}
