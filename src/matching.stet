// The reports that the form for confirming lists, since they'd be confirmed with the chosen one.
import server/backend { User }
import ./access
import ./account
import ./state { State }
import ./verdicts { ReportVersion }

pub data MatchingReport { version: ReportVersion, reporter: Text, note: Text }

// The oldest comes first.
export query list(user: User, db: State, id: Text) -> List<MatchingReport> {
  tester = access.reading(user)
  chosen = access.report(db, tester, id, :confirm).finding
  db.reports
    .all_with_key(it => it.edition, chosen.edition_id)
    .to_list()
    .filter(((other_id, other)) => {
      other_id != id and other.finding.matches(chosen) and access.may_confirm(tester, other)
    })
    .map(((other_id, other)) => MatchingReport {
      version: ReportVersion { id: other_id, verdict_count: other.verdicts.size },
      reporter: account.name_of(db, other.finding.reporter_id),
      note: other.finding.note,
    })
}
