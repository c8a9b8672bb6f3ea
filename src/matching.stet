// The reports that the form for confirming lists, since they'd be confirmed with the chosen one.
import server/backend { User }
import ./access
import ./names
import ./state { State }
import ./verdicts { ReportVersion }

pub data MatchingReport { version: ReportVersion, reporter: Text, note: Text }

// Whether that's another report that matches the chosen one, and is this person's to confirm.
spec fn belongs(db: State, user: User, chosen_id: Str, id: Str) -> Bool {
  id != chosen_id
    and db.reports.row(chosen_id) is some(chosen)
    and verdicts.is_match(db, chosen.finding, id)
    and is_theirs_to_confirm(db, user, id)
}

spec fn is_theirs_to_confirm(db: State, user: User, id: Str) -> Bool {
  db.reports.row(id) is some(saved) and access.is_entitled(user.id, user.role, saved, :confirm)
}

// The oldest comes first.
export query list(user: User, db: State, id: Text) -> List<MatchingReport> {
  claim succeeds == is_theirs_to_confirm(db, user, id)
  claim if succeeds {
    every shown in result {
      belongs(db, user, id, shown.version.id)
        and db.reports.row(shown.version.id) is some(saved)
        and (shown.version.verdict_count, shown.note) == (saved.verdicts.size, saved.finding.note)
    }
  }

  claim if succeeds {
    every other_id: Text {
      if belongs(db, user, id, other_id) { result.map(it => it.version.id).has(other_id) }
    }
  }

  tester = access.reading(user)
  chosen = access.report(db, tester, id, :confirm).finding
  found = db.reports
    .all_with_key(it => it.edition, chosen.edition_id)
    .to_list()
    .filter(((other_id, other)) => {
      other_id != id and other.finding.matches(chosen) and access.may_confirm(tester, other)
    })

  prove every other_id: Text {
    if belongs(db, user, id, other_id) and db.reports.row(other_id) is some(other) {
      found.has((other_id, other))
    }
  }

  found.map(((other_id, other)) => MatchingReport {
    version: ReportVersion { id: other_id, verdict_count: other.verdicts.size },
    reporter: names.name_of(db, other.finding.reporter_id),
    note: other.finding.note,
  })
}
