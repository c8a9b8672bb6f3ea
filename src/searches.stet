// A person's own search, in the form that the page shows.
import server/backend { User }
import ./bisect { BuildRange }
import ./builds { BuildNumber }
import ./own_range { Unsent }
import ./regressions { Hunt }
import ./state { State }
import ./validity

// `hunt` is for their own range, and may be the same as the public one.
pub data Search { person_id: Text, confirmed: BuildRange, hunt: Hunt, unsent: Unsent }

spec fn may_try(
  db: State,
  person_id: Str,
  edition_id: Str,
  range: BuildRange,
  build: BuildNumber,
) -> Bool {
  range.last_good < build < range.first_bad
    and bisect.is_available(db, build)
    and db.steps.row((person_id, edition_id, build)) != some(:untestable)
}

spec fn is_true_search(db: State, person_id: Str, edition_id: Str, search: Search) -> Bool {
  Search { confirmed, hunt, unsent, .. } = search
  bisect.is_assessment(db, edition_id, :regressed(confirmed))
    and own_range.is_own_range(db, person_id, edition_id, confirmed, hunt.range)
    and own_range.is_unsent(db, person_id, edition_id, unsent)
    and regressions.names_its_suspects(db, hunt)
    and if hunt.suggestion is some(next) {
      may_try(db, person_id, edition_id, hunt.range, next.build.number)
    } else {
      every build: BuildNumber { not may_try(db, person_id, edition_id, hunt.range, build) }
    }
}

// Nobody is sent outside the confirmed range, or to a build that they've already answered for.
spec fn is_worth_trying(db: State, person_id: Str, edition_id: Str, build: BuildNumber) -> Bool {
  bisect.is_inside_break(db, edition_id, build)
    and db.steps.row((person_id, edition_id, build)) is none
    and not validity.has_active_report(db, person_id, edition_id, build)
}

// A visitor has no search, and nor does anyone on an edition that isn't Regressed.
export query on_edition(user: User?, db: State, edition_id: Text) -> Search? by anyone {
  claim succeeds
    and (result is not none) == (user is not none and bisect.has_status(db, edition_id, :regressed))
  claim if succeeds and user is some(person) and result is some(search) {
    is_true_search(db, person.id, edition_id, search)
  }

  claim if succeeds and user is some(person) and result?.hunt.suggestion is some(next) {
    is_worth_trying(db, person.id, edition_id, next.build.number)
  }

  search_for(db, (try user).id, edition_id)
}

// What a person's own change did to their next build. The page can't tell that from its queries,
// which may bring someone else's change at the same moment.
pub data OwnMove { person_id: Text, edition_id: Text, was: BuildNumber?, now: BuildNumber? }

pub fn next_build(db: State, person_id: Str, edition_id: Str) -> BuildNumber? {
  claim succeeds

  search_for(db, person_id, edition_id)?.hunt.suggestion?.build.number
}

// `was` is their next build from just before the change.
pub fn move_from(db: State, person_id: Str, edition_id: Str, was: BuildNumber?) -> OwnMove {
  claim succeeds

  OwnMove { person_id, edition_id, was, now: next_build(db, person_id, edition_id) }
}

fn search_for(db: State, person_id: Str, edition_id: Str) -> Search? {
  claim succeeds and (result is not none) == bisect.has_status(db, edition_id, :regressed)
  claim if succeeds and result is some(search) { is_true_search(db, person_id, edition_id, search) }

  claim if succeeds and result?.hunt.suggestion is some(next) {
    is_worth_trying(db, person_id, edition_id, next.build.number)
  }

  :regressed(confirmed) = bisect.assess(db, edition_id) else return none
  range = own_range.of(db, person_id, edition_id, confirmed)
  prove every build: BuildNumber {
    if may_try(db, person_id, edition_id, range, build) {
      is_worth_trying(db, person_id, edition_id, build)
    }
  } by {
    own_range.nothing_is_known_inside(db, person_id, edition_id, confirmed, range, build)
  }

  skipped = own_range.answered(db, person_id, edition_id, :untestable)
  Search {
    person_id,
    confirmed,
    hunt: regressions.hunt_within(db, edition_id, range, skipped),
    unsent: own_range.unsent(db, person_id, edition_id),
  }
}
