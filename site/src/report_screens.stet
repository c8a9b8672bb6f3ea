// The screens that list reports on several editions.
import ../../src/report_lists
import ./layout { Shell }
import ./report_list { ReportList }

view MyReports(edit page: Int = 1) at "/my-reports" in Shell {
  live found = await Server.report_lists.mine(@page)

  <title>"Your reports"</title>
  <hgroup><h1>"Your reports"</h1><p>"Each one counts once a tester has repeated it."</p></hgroup>
  <ReportList
    found={@found}
    names_games={true}
    empty="You haven't reported on anything yet. Open a game that you own, and say how it runs."
    on.page={@page = value}
  />
}
