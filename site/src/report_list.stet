// A list of reports, each with its verdicts and what this person may do about it.
import icons { Icon }
import widgets/relative_time { RelativeTime }
import ../../share/editions { full_name }
import ../../src/paging { Page }
import ../../src/report { Standing }
import ../../src/report_lists { ListedReport, ListedVerdict }
import ./parts { PageLinks }
import ./report_actions { ReportActions }

// `names_games` is for a list that has reports on several editions.
pub view ReportList(found: Page<ListedReport>, names_games: Bool, empty: Str, on.page: Int) {
  if found.total == 0 { <p class="empty">{empty}</p> }
  <ul class="reports">
    for report in found.items { <ReportRow report={report} names_game={names_games}/> }
  </ul>
  <PageLinks number={found.number} count={found.page_count} on.change={on.page(value)}/>
}

// The children go after its badge.
pub view ReportRow(report: ListedReport, names_game: Bool, children: view()) {
  <li class="report {report.outcome.name} is-{report.standing.name}" tabindex="-1">
    <span class="outcome-mark">
      <Icon name={if report.outcome is :good { icons.check } else { icons.x }}/>
    </span>
    <div class="report-body">
      if names_game {
        <a class="game" href="/editions/{report.edition_id}">
          {full_name(report.title, report.edition)}
        </a>
      }
      <div class="row">
        <h3>
          if report.outcome is :good { "Runs on build " } else { "Doesn't run on build " }
          <span class="build-number">"{report.build}"</span>
        </h3>
        <StandingBadge standing={report.standing}/>
        children()
      </div>
      <p class="byline">"{report.reporter} · " <RelativeTime at={report.at} is_past={true}/></p>
      if not report.note.is_blank() { <p class="note">{report.note}</p> }
      if report.is_contradicted and report.standing is :waiting {
        <p class="status warning">"A confirmed report on this build says the opposite."</p>
      }
      for i, verdict in report.verdicts key i { <VerdictLine verdict={verdict}/> }
    </div>
    <ReportActions report={report}/>
  </li>
}

view StandingBadge(standing: Standing) {
  match standing {
    :waiting => <span class="badge standing warning">"Waiting for a tester"</span>
    :confirmed => <span class="badge standing primary">
      <Icon name={icons.badge_check}/>"Confirmed"
    </span>
    :rejected => <span class="badge standing">"Rejected"</span>
  }
}

table past_tense(standing: Standing) -> Str {
  :confirmed => "Confirmed"
  :rejected  => "Rejected"
  :waiting   => "Reopened"
}

view VerdictLine(verdict: ListedVerdict) {
  <div class="verdict">
    <p class="byline">
      <span class="verdict-by">"{past_tense(verdict.standing)} by {verdict.tester}"</span>
      " · " <RelativeTime at={verdict.at} is_past={true}/>
    </p>
    if not verdict.note.is_blank() { <p class="note">{verdict.note}</p> }
  </div>
}
