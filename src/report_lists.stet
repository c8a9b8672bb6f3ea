// Lists of reports, a page at a time.
import server/backend { User }
import ../share/editions { edition_name }
import ./access { ReportAction }
import ./games
import ./names
import ./paging { Page }
import ./report { Outcome, Report, Standing, Verdict }
import ./state { State }

pub data ListedReport {
  key id: Text,
  edition_id: Text,
  title: Text,
  edition: Text,
  build: Int,
  outcome: Outcome,
  note: Text,
  reporter: Text,
  at: Moment,
  standing: Standing,
  verdicts: List<ListedVerdict>,
  is_contradicted: Bool,  // by a confirmed report on the same edition and build
  actions: List<ReportAction>,
}

pub data ListedVerdict { tester: Text, standing: Standing, note: Text, at: Moment }

// The latest builds come first, and then the latest reports.
export query on_edition(
  user: User?,
  db: State,
  edition_id: Text,
  page: Int,
) -> Page<ListedReport> by anyone {
  var found = db.reports.all_with_key(it => it.edition, edition_id).to_list().reversed()
  found.sort_by(((_, saved)) => -saved.finding.build)
  page_of(db, user, found, page)
}

export query mine(user: User, db: State, page: Int) -> Page<ListedReport> {
  page_of(db, user, db.reports.all_with_key(it => it.reporter, user.id).to_list().reversed(), page)
}

fn page_of(db: State, user: User?, found: [(Text, Report)], page: Int) -> Page<ListedReport> {
  paging.page_of(found, page, ((id, saved)) => listed(db, user, id, saved))
}

pub fn listed(db: State, user: User?, id: Str, saved: Report) -> ListedReport {
  finding = saved.finding
  edition = games.listed(db, finding.edition_id).details
  ListedReport {
    id,
    edition_id: finding.edition_id,
    title: edition.title,
    edition: edition_name(edition.region, edition.revision),
    build: finding.build,
    outcome: finding.outcome,
    note: finding.note,
    reporter: names.name_of(db, finding.reporter_id),
    at: finding.at,
    standing: saved.standing(),
    verdicts: saved.verdicts.map(verdict => listed_verdict(db, verdict)),
    is_contradicted: db.contradicts(finding),
    actions: access.allowed_actions(user, saved),
  }
}

fn listed_verdict(db: State, verdict: Verdict) -> ListedVerdict {
  Verdict { tester_id, standing, note, at } = verdict
  ListedVerdict { tester: names.name_of(db, tester_id), standing, note, at }
}
