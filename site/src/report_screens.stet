// The screens that list reports on several editions.
import ../../src/queue { Priority }
import ../../src/report_lists
import ../../src/sending
import ./layout { Shell }
import ./parts { DownloadLink, PageLinks }
import ./report_list { ReportList, ReportRow }

view MyReports(edit page: Int = 1) at "/my-reports" in Shell {
  live found = await Server.report_lists.mine(@page)
  live ready = await Server.sending.ready()

  <title>"Your reports"</title>
  <hgroup><h1>"Your reports"</h1><p>"Each one counts once a tester has repeated it."</p></hgroup>
  if not @ready.is_empty() {
    <div class="card ready">
      <h2>"Searches with results to send"</h2>
      <ul>
        for edition in @ready {
          <li><a class="game" href="/editions/{edition.id}">{edition.name}</a></li>
        }
      </ul>
    </div>
  }
  <ReportList
    found={@found}
    names_games={true}
    empty="You haven't reported on anything yet. Open a game that you own, and say how it runs."
    on.page={@page = value}
  />
}

view ReviewQueue(edit page: Int = 1) at "/review" in Shell {
  live found = await Server.queue.list(@page)

  <title>"Review"</title>
  <hgroup>
    <h1>"Review"</h1>
    <p>"Repeat each test on the same edition and build. The most useful come first."</p>
  </hgroup>
  if @found.total == 0 { <p class="empty">"No reports are waiting for you."</p> }
  <ul class="reports queue">
    for queued in @found.items key queued.report.id {
      <ReportRow report={queued.report} names_game={true}>
        <PriorityBadge priority={queued.priority}/>
        <DownloadLink number={queued.report.build} download={queued.download} is_quiet={true}/>
      </ReportRow>
    }
  </ul>
  <PageLinks number={@found.number} count={@found.page_count} on.change={@page = value}/>
}

view PriorityBadge(priority: Priority) {
  match priority {
    :names_culprit => <span class="badge priority danger">"Names the culprit"</span>
    :possible_break => <span class="badge priority danger">"Possible break"</span>
    :narrows_search => <span class="badge priority warning">"Narrows a search"</span>
    :dispute => <span class="badge priority warning">"Disputes a verdict"</span>
    :possible_fix => <span class="badge priority success">"Possible fix"</span>
    :first_result => <span class="badge priority primary">"First result"</span>
    :routine => <span class="badge priority">"Routine"</span>
  }
}
