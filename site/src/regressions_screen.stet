// Every edition that has broken, and how far its search has come.
import ../../share/editions { edition_name }
import ../../src/regressions { Case }
import ./hunt { HuntDetails }
import ./layout { Shell }
import ./parts { PageLinks }

view RegressionsScreen(edit page: Int = 1) at "/regressions" in Shell {
  live found = await Server.regressions.list(@page)

  <title>"Regressions"</title>
  <hgroup>
    <h1>"Regressions"</h1>
    <p>"These games used to run. If you own one, try the suggested build."</p>
  </hgroup>
  if @found.total == 0 {
    <p class="empty">"No game that ran is known to have broken."</p>
  }
  <ul class="cases">
    for case in @found.items key case.edition.id { <CaseCard case={case}/> }
  </ul>
  <PageLinks number={@found.number} count={@found.page_count} on.change={@page = value}/>
}

view CaseCard(case: Case) {
  live details = case.edition.details

  <li class="card case">
    <h2>
      <a href="/editions/{case.edition.id}">{@details.title}</a>
      " " <small class="muted">{edition_name(@details.region, @details.revision)}</small>
    </h2>
    <HuntDetails edition={case.edition} public_hunt={case.hunt}/>
  </li>
}
