// The search for the build that broke an edition.
import icons { Icon }
import ../../src/bisect { BuildRange }
import ../../src/games { ListedEdition }
import ../../src/regressions { Hunt, Suggestion }
import ../../src/searches { Search }
import ./offers { NoteOffer, Offer }
import ./own_search { AnswerButtons }
import ./parts { DownloadLink }
import ./report_form { ReportButton }

// A person's own search takes the place of the public one.
pub view HuntDetails(edition: ListedEdition, public_hunt: Hunt, search: Search? = none) {
  hunt = search?.hunt else public_hunt
  confirmed = search?.confirmed
  offer = Offer {
    edition_id: edition.id,
    public: suggested_build(public_hunt),
    own: search.map(offers.own_offer),
  }

  <NoteOffer offer={offer}/>
  <Track hunt={hunt} confirmed={confirmed else hunt.range}/>
  <div class="next-step">
    <div aria-live={if confirmed is not none { "polite" }}>
      <h3>{headline(hunt, confirmed)}</h3>
      <p>{advice(hunt, confirmed is not none)}</p>
    </div>
    <div class="row">
      if hunt.suggestion is some(next) {
        <DownloadLink number={next.build.number} download={next.build.details.download}/>
      }

      // This stays drawn when the search ends, so that a form which is open stays too.
      <ReportButton
        edition={edition}
        build={offer.build()}
        offer={offer}
        hidden={hunt.suggestion is none}
      >
        "Report on this build"
      </ReportButton>
    </div>
    if confirmed is not none and hunt.suggestion is some(next) {
      <AnswerButtons offer={offer} build={next.build.number}/>
    }
  </div>
}

fn suggested_build(hunt: Hunt) -> Int? { hunt.suggestion?.build.number }

fn headline(hunt: Hunt, confirmed: BuildRange?) -> Text {
  if suggested_build(hunt) is some(next) { return "Try build {next} next" }
  match (hunt.culprit, confirmed) {
    (some(build), some(range)) if range != hunt.range => "Your search points to build {build}"
    (some(build), _) => "Build {build} broke it"
    (none, some(_)) => "{hunt.suspect_count.with_commas()} suspects remain"
    (none, none) => "One of {hunt.suspect_count} builds broke it"
  }
}

fn advice(hunt: Hunt, is_own: Bool) -> Text {
  next = hunt.suggestion else {
    if hunt.culprit is none {
      if is_own { return "No build in between is left for you to try." }
      return "It can't be narrowed further, since no build in between is available."
    }

    return hunt.suspects.first()?.details.changes else ""
  }

  tries = next.tries_left.with_noun("more test", "more tests")
  left = "{hunt.suspect_count.with_commas()} builds are suspects. The search takes at most {tries}."
  if next.is_reported { "{left} A report on this build is waiting for a tester." } else { left }
}

// Draws the builds from the last good one to the first bad one, with the suggestion among them.
view Track(hunt: Hunt, confirmed: BuildRange) {
  <ol
    class="track"
    class.is-solved={hunt.culprit is not none}
    aria-label="From the last good build to the first bad one"
  >
    <Stop
      kind="good"
      label="Last good"
      build={hunt.range.last_good}
      is_unconfirmed={hunt.range.last_good != confirmed.last_good}
    >
      <Icon name={icons.check}/>
    </Stop>
    if hunt.suggestion is some(next) {
      <Stretch count={next.builds_before}/>
      <Stop kind="next" label="Try next" build={next.build.number}>"?"</Stop>
      <Stretch count={next.builds_after}/>
    } else {
      <Stretch count={hunt.suspect_count - 1}/>
    }
    <Stop
      kind="bad"
      label="First bad"
      build={hunt.range.first_bad}
      is_unconfirmed={hunt.range.first_bad != confirmed.first_bad}
    >
      <Icon name={icons.x}/>
    </Stop>
  </ol>
}

view Stop(kind: Literal, label: Str, build: Int, children: view(), is_unconfirmed: Bool = false) {
  <li class="stop {kind}" class.is-unconfirmed={is_unconfirmed}>
    <span class="stop-mark" aria-hidden="true">children()</span>
    <span class="build-number">"{build}"</span>
    <small>{label}</small>
    if is_unconfirmed { <small>"Unconfirmed"</small> }
  </li>
}

const max_ticks = 24

view Stretch(count: Int) {
  <li class="stretch" style.flex-grow="{count + 1}">
    <span class="ticks">
      for _ in 0..min(count, max_ticks) { <i></i> }
    </span>
    if count > 0 { <small>{count.with_noun("build", "builds")}</small> }
  </li>
}

pub view Suspects(hunt: Hunt) {
  if hunt.suspects.size > 1 {
    <details class="suspects" open={hunt.suspects.size <= 8}>
      <summary>"What changed in the {hunt.suspects.size} suspects"</summary>
      <ol>
        for build in hunt.suspects {
          <li class.is-next={suggested_build(hunt) == build.number}>
            <span class="build-number">"{build.number}"</span>
            <span>{build.details.changes}</span>
            if not build.details.is_available { <span class="badge">"Unavailable"</span> }
          </li>
        }
      </ol>
    </details>
  }
}
