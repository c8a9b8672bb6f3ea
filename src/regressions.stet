// How far the search for each break has come, in the form that the page shows.
import server/backend { User }
import ./bisect { Regression }
import ./builds { ListedBuild }
import ./compatibility { EditionRow }
import ./report { Outcome }
import ./state { State }

// The counts are of the listed builds on each side of it, up to the confirmed ones.
pub data Suggestion {
  build: ListedBuild,
  builds_before: Size,
  builds_after: Size,
  is_reported: Bool,
}

// The suspects are the listed builds after the last good one, through the first bad one. If there
// are too many to read, `suspects` is empty.
pub data Hunt {
  regression: Regression,
  suspect_count: Size,
  suspects: List<ListedBuild>,
  suggestion: Suggestion?,
}

const max_suspects_listed = 32

fn hunt_for(db: State, edition_id: Str, regression: Regression) -> Hunt {
  Regression { last_good, first_bad, next, .. } = regression
  numbers = db.builds.all().after(last_good).through(first_bad).keys()
  suggestion = next.map(number => Suggestion {
    build: builds.listed(db, number),
    builds_before: numbers.count(other => other < number),
    builds_after: numbers.count(other => number < other < first_bad),
    is_reported: db.reports_on(edition_id)
      .any(saved => saved.finding.build == number and saved.standing() is :waiting),
  })

  suspects = if numbers.size <= max_suspects_listed {
    numbers.map(number => builds.listed(db, number))
  } else {
    []
  }

  Hunt { regression, suspect_count: numbers.size, suspects, suggestion }
}

pub data ConfirmedResult { key build: Int, outcome: Outcome }

// `history` has each build that's been confirmed either way, in order.
pub data Progress { edition: EditionRow, history: List<ConfirmedResult>, hunt: Hunt? }

export query progress(_user: User?, db: State, edition_id: Text) -> Progress by anyone {
  edition = compatibility.row_for(db, edition_id)
  hunt = if edition.assessment is :regressed(regression) {
    some(hunt_for(db, edition_id, regression))
  } else {
    none
  }

  Progress { edition, history: history_of(db, edition_id), hunt }
}

fn history_of(db: State, edition_id: Str) -> List<ConfirmedResult> {
  var history = List<ConfirmedResult>()
  for outcome in Outcome.all {
    for build in Set.of(bisect.confirmed_builds(db, edition_id, outcome)) {
      history.push(ConfirmedResult { build, outcome })
    }
  }

  history.sorted_by(it => it.build)
}
