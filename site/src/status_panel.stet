// An edition's status, and what would help next.
import icons { Icon }
import ../../src/games { ListedEdition }
import ../../src/regressions { ConfirmedResult, Progress }
import ../../src/searches { Search }
import ./hunt { HuntDetails, Suspects }
import ./own_search { OwnSearch }
import ./parts { StatusIcon }

pub view StatusPanel(edition: ListedEdition, progress: Progress, search: Search?, newest: Int?) {
  live status = progress.edition.status

  <div class="card status-panel">
    <div class="status-heading is-{@status.name}">
      <StatusIcon status={@status}/>
      <div><h2>{@status.label}</h2><p>{explanation(progress, newest)}</p></div>
    </div>
    if progress.hunt is some(public_hunt) {
      <HuntDetails edition={edition} public_hunt={public_hunt} search={search}/>
      if search is some(own) { <OwnSearch edition={edition} search={own}/> }
      <Suspects hunt={search?.hunt else public_hunt}/>
    }
    if not progress.history.is_empty() { <History results={progress.history}/> }
  </div>
}

fn explanation(progress: Progress, newest: Int?) -> Text {
  match progress.edition.assessment {
    :untested => "No report on this edition has been confirmed yet."
    :working(build) => "It runs on build {build}{how_recent(build, newest)}"
    :not_working(build) =>
      "It has never been confirmed to run. It doesn't on build {build}{how_recent(build, newest)}"
    :regressed(found) =>
      "It ran on build {found.last_good}, and doesn't on build {found.first_bad}."
  }
}

fn how_recent(build: Int, newest: Int?) -> Text {
  if newest is some(number) and number > build {
    ". Nothing is confirmed since, and the newest is {number}."
  } else {
    ", which is the newest."
  }
}

view History(results: List<ConfirmedResult>) {
  <div class="row history">
    <h3>"Confirmed builds"</h3>
    <ol class="row">
      for confirmed in results {
        <li class="{confirmed.outcome.name} build-number">
          <Icon name={if confirmed.outcome is :good { icons.check } else { icons.x }}/>
          <span class="sr-only">
            if confirmed.outcome is :good { "Runs on " } else { "Doesn't run on " }
          </span>
          "{confirmed.build}"
        </li>
      }
    </ol>
  </div>
}
