// How far the search for each break has come, in the form that the page shows.
import server/backend { User }
import ./bisect { Regression }
import ./builds { BuildNumber, ListedBuild }
import ./compatibility { EditionRow }
import ./games { ListedEdition }
import ./paging { Page }
import ./report { Outcome }
import ./state { State }

// The counts are of the listed builds on each side of it, up to the confirmed ones.
pub data Suggestion {
  build: ListedBuild,
  tries_left: Int,
  builds_before: Size,
  builds_after: Size,
  is_reported: Bool,
}

// If there are too many suspects to read, `suspects` is empty.
pub data Hunt {
  regression: Regression,
  suspect_count: Size,
  suspects: List<ListedBuild>,
  suggestion: Suggestion?,
}

const max_suspects_listed = 32

fn suspects_of(db: State, regression: Regression) -> List<BuildNumber> {
  db.builds.all().after(regression.last_good).through(regression.first_bad).keys()
}

fn count_suspects(db: State, regression: Regression) -> Size {
  db.builds.all().after(regression.last_good).through(regression.first_bad).count()
}

fn hunt_for(db: State, edition_id: Str, regression: Regression) -> Hunt {
  numbers = suspects_of(db, regression)
  suggestion = bisect.advise(db, edition_id).map(advice => Suggestion {
    build: builds.listed(db, advice.next),
    tries_left: advice.tries_left,
    builds_before: numbers.count(other => other < advice.next),
    builds_after: numbers.count(other => advice.next < other < regression.first_bad),
    is_reported: db.reports_on(edition_id)
      .any(saved => saved.finding.build == advice.next and saved.standing() is :waiting),
  })

  suspects = if numbers.size <= max_suspects_listed {
    numbers.map(number => builds.listed(db, number))
  } else {
    []
  }

  Hunt { regression, suspect_count: numbers.size, suspects, suggestion }
}

pub data ConfirmedResult { key build: Int, outcome: Outcome }

// `history` has each build that's been confirmed either way, in order.
pub data Progress { edition: EditionRow, history: List<ConfirmedResult>, hunt: Hunt? }

export query progress(_user: User?, db: State, edition_id: Text) -> Progress by anyone {
  edition = compatibility.row_for(db, edition_id)
  hunt = if edition.assessment is :regressed(regression) {
    some(hunt_for(db, edition_id, regression))
  } else {
    none
  }

  Progress { edition, history: history_of(db, edition_id), hunt }
}

fn history_of(db: State, edition_id: Str) -> List<ConfirmedResult> {
  var history = List<ConfirmedResult>()
  for outcome in Outcome.all {
    for build in Set.of(bisect.confirmed_builds(db, edition_id, outcome)) {
      history.push(ConfirmedResult { build, outcome })
    }
  }

  history.sorted_by(it => it.build)
}

pub data Case { edition: ListedEdition, hunt: Hunt }

// The searches that have the fewest suspects come first, and those that have ended come last.
export query list(_user: User?, db: State, page: Int) -> Page<Case> by anyone {
  var found = List<(Text, Regression)>()
  for id in db.editions.all().keys() {
    if bisect.assess(db, id) is :regressed(regression) { found.push((id, regression)) }
  }

  found.sort_by(((_, regression)) => (has_ended(db, regression), count_suspects(db, regression)))
  paging.page_of(found, page, ((id, regression)) => Case {
    edition: games.listed(db, id),
    hunt: hunt_for(db, id, regression),
  })
}

fn has_ended(db: State, regression: Regression) -> Bool {
  for row in db.builds.all().after(regression.last_good).before(regression.first_bad) {
    if row.value().is_available { return false }
  }

  true
}

pub data BrokenEdition { key id: Text, name: Text }

// The editions that are broken now, and for which this build is the only suspect.
pub fn broken_by(db: State, build: BuildNumber) -> List<BrokenEdition> {
  reported = db.reports
    .all_with_key(it => it.build, build)
    .values()
    .filter(saved => saved.finding.outcome is :bad)
  var broken = List<BrokenEdition>()
  for id in Set.of(reported.map(saved => saved.finding.edition_id)) {
    row = compatibility.row_for(db, id)
    if row.assessment is :regressed(regression)
        and regression.first_bad == build
        and count_suspects(db, regression) == 1 {
      broken.push(BrokenEdition { id, name: "{row.title} ({row.edition})" })
    }
  }

  broken
}
