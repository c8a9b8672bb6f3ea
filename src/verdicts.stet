// What a tester says about a report, once they've repeated its test.
import calls { Seen }
import server/backend { Tx }
import ./access { ReportAction }
import ./bisect
import ./own_range { Trial }
import ./report { Finding, Report, Standing, Verdict }
import ./state { State }
import ./validity

pub type Note = report.Note

pub type Reason = Text
  where not it.is_blank() and it.char_count() <= 1_000, "Say why, in up to 1,000 characters."

// A report as a tester saw it. Only its verdicts can change, and they're only added to.
pub data ReportVersion { id: Text, verdict_count: Int }

// Whether the report is as this person saw it, and they may do this to it.
spec fn is_open_to(db: State, tx: Tx, seen: ReportVersion, action: ReportAction) -> Bool {
  db.reports.row(seen.id) is some(saved)
    and saved.verdicts.size == seen.verdict_count
    and access.is_entitled(tx.user_id, tx.role, saved, action)
}

// Whether that report, and no other, has gained a verdict, which says this.
spec fn has_gained(before: State, after: State, id: Str, standing: Standing, note: Note) -> Bool {
  after.reports.differs_only_at(before.reports, id)
    and after.reports.row(id) is some(saved)
    and saved.verdicts.last() is some(verdict)
    and verdict.standing == standing
    and verdict.note == note
}

// Whether that report has the same edition, build and result as the chosen one.
pub spec fn is_match(db: State, chosen: Finding, id: Str) -> Bool {
  db.reports.row(id)?.finding is some(Finding { edition_id, build, outcome, .. })
    and (edition_id, build, outcome) == (chosen.edition_id, chosen.build, chosen.outcome)
}

// Whether that report is a match, was listed as it still is, and is this person's to confirm.
spec fn goes_with(db: State, tx: Tx, chosen: Finding, listed: [ReportVersion], id: Str) -> Bool {
  is_match(db, chosen, id)
    and any version in listed { version.id == id and is_open_to(db, tx, version, :confirm) }
}

// Whether that report has just one more verdict, which is this person's confirmation.
spec fn is_confirmed_once(before: State, after: State, tx: Tx, id: Str, note: Note) -> Bool {
  before.reports.row(id) is some(was)
    and after.reports.row(id) is some(now)
    and now.finding == was.finding
    and now.verdicts
      == was.verdicts + [Verdict { tester_id: tx.user_id, standing: :confirmed, note, at: tx.now }]
}

// `listed` is the matching reports that the form showed. Returns how many were confirmed in all.
export mutation confirm(
  edit db: State,
  edit tx: Tx,
  seen: Seen<ReportVersion>,
  listed: List<ReportVersion>,
  note: Note,
) -> Int {
  spec chosen = (old db).reports.row(seen.value.id)?.finding
  spec is_contradicted = chosen is some(finding) and (old db).contradicts(finding)
  claim succeeds == (is_open_to(old db, old tx, seen.value, :confirm) and not is_contradicted)

  // The chosen report and those that go with it each gain one verdict, and no other changes.
  claim if succeeds and chosen is some(finding) {
    every id: Text {
      if id == seen.value.id or goes_with(old db, old tx, finding, listed, id) {
        is_confirmed_once(old db, db, old tx, id, note)
      } else {
        db.reports.row(id) == (old db).reports.row(id)
      }
    }
  }

  // The tester is told how many verdicts were saved.
  claim if succeeds {
    result == db.reports.sum_change((old db).reports, it => it.verdicts.size)
  }

  // Whatever is listed, the one repeated test adds its own result to what counts, and nothing else.
  claim if succeeds and chosen is some(Finding { edition_id, build, outcome, .. }) {
    bisect.gains_result(old db, db, edition_id, build, outcome)
  }

  // The reports that the queue calls possible fixes are just those that make a broken edition work.
  claim if succeeds and chosen is some(Finding { edition_id, build, outcome, .. }) {
    bisect.is_fix(old db, edition_id, build, outcome)
      == (bisect.is_broken(old db, edition_id) and bisect.has_status(db, edition_id, :working))
  }

  // Confirming a player's reports that name the culprit leaves one suspect, and none is refused.
  // That goes for each player whose report matches, and not just the chosen one's.
  claim if chosen is some(Finding { edition_id, build, outcome, .. }) {
    trial = Trial { build, outcome }
    every player_id: Text {
      if own_range.is_naming_culprit(old db, player_id, edition_id, trial) {
        not is_contradicted
          and if succeeds {
            own_range.is_nearer_culprit(old db, db, player_id, edition_id, trial)
          }
      }
    }
  }

  saved = report_as_seen(db, tx, seen, :confirm)
  finding = saved.finding
  if db.contradicts(finding) {
    fail calls.invalid(
      "A confirmed report on this build says the opposite. A tester has to reopen that one first."
    )
  }

  add_verdict(edit db, tx, seen.value.id, saved, :confirmed, note)
  count = 1 + confirm_matches(edit db, tx, finding, listed, note)
  proof bisect.only_a_fix_mends(old db, db, finding.edition_id, finding.build, finding.outcome)
  spec settled = Trial { build: finding.build, outcome: finding.outcome }
  prove every player_id: Text {
    if own_range.is_naming_culprit(old db, player_id, finding.edition_id, settled) {
      own_range.is_nearer_culprit(old db, db, player_id, finding.edition_id, settled)
    }
  } by {
    own_range.confirming_gets_nearer(old db, db, player_id, finding.edition_id, settled)
  }

  count
}

// Whether just the listed reports that go with the chosen one have changed, each by one verdict.
spec fn has_confirmed_matches(
  before: State,
  after: State,
  tx: Tx,
  chosen: Finding,
  listed: [ReportVersion],
  note: Note,
) -> Bool {
  identical(after, State { ..before, reports: after.reports })
    and after.reports.has_same_origin(before.reports)
    and every id: Text {
      if goes_with(before, tx, chosen, listed, id) {
        is_confirmed_once(before, after, tx, id, note)
      } else {
        after.reports.row(id) == before.reports.row(id)
      }
    }
}

// The list comes from the browser, so this passes over any report that doesn't belong on it now.
fn confirm_matches(
  edit db: State,
  tx: Tx,
  chosen: Finding,
  listed: [ReportVersion],
  note: Note,
) -> Int {
  claim has_confirmed_matches(old db, db, tx, chosen, listed, note)
  claim result == db.reports.sum_change((old db).reports, it => it.verdicts.size)

  var count = 0
  for done, version in listed {
    invariant has_confirmed_matches(old db, db, tx, chosen, listed[..done], note)

    // A report that's listed twice is no longer waiting the second time, so it counts once.
    invariant count == db.reports.sum_change((old db).reports, it => it.verdicts.size)

    saved = db.reports.get(version.id) else continue
    if saved.verdicts.size == version.verdict_count
        and saved.finding.matches(chosen)
        and access.may_confirm(access.changing(tx), saved) {
      add_verdict(edit db, tx, version.id, saved, :confirmed, note)
      count += 1
    }
  }

  count
}

export mutation reject(edit db: State, edit tx: Tx, seen: Seen<ReportVersion>, reason: Reason) {
  claim succeeds == is_open_to(old db, old tx, seen.value, :reject)
  claim if succeeds { has_gained(old db, db, seen.value.id, :rejected, reason) }

  saved = report_as_seen(db, tx, seen, :reject)
  add_verdict(edit db, tx, seen.value.id, saved, :rejected, reason)
}

export mutation reopen(edit db: State, edit tx: Tx, seen: Seen<ReportVersion>, reason: Reason) {
  // Nothing that a player does can keep a confirmed report from being reopened.
  spec was_made_again = (old db).reports.row(seen.value.id) is some(it)
    and it.standing() is :rejected
    and validity.has_active_report(
      old db,
      it.finding.reporter_id,
      it.finding.edition_id,
      it.finding.build,
    )
  claim succeeds == (is_open_to(old db, old tx, seen.value, :reopen) and not was_made_again)
  claim if succeeds { has_gained(old db, db, seen.value.id, :waiting, reason) }

  saved = report_as_seen(db, tx, seen, :reopen)
  if saved.standing() is :rejected and db.count_active(saved.finding) > 0 {
    fail calls.invalid(
      "This player has another report on this build. A tester has to reject that one first."
    )
  }

  add_verdict(edit db, tx, seen.value.id, saved, :waiting, reason)
}

fn report_as_seen(db: State, tx: Tx, seen: Seen<ReportVersion>, action: ReportAction) -> Report {
  id = seen.value.id
  saved = access.report(db, access.changing(tx), id, action)
  seen.check_unchanged(ReportVersion { id, verdict_count: saved.verdicts.size })
  saved
}

fn add_verdict(
  edit db: State,
  tx: Tx,
  id: Str,
  take saved: Report,
  standing: Standing,
  note: Note,
) {
  saved.verdicts.push(Verdict { tester_id: tx.user_id, standing, note, at: tx.now })
  db.reports.put(id, saved)
}
