// How far the search for each break has come, in the form that the page shows.
import json { Json }
import server/backend { User }
import ./bisect { BuildRange }
import ./builds { BuildNumber, ListedBuild }
import ./compatibility { EditionRow }
import ./games { ListedEdition, NamedEdition }
import ./paging { Page }
import ./report { Outcome }
import ./state { State }
import ./validity

// The counts are of the listed builds on each side of it, up to the confirmed ones.
pub data Suggestion {
  build: ListedBuild,
  tries_left: Int,
  builds_before: Size,
  builds_after: Size,
  is_reported: Bool,
}

// If there are too many suspects to read, `suspects` is empty.
pub data Hunt {
  range: BuildRange,
  suspect_count: Size,
  suspects: List<ListedBuild>,
  suggestion: Suggestion?,
  culprit: BuildNumber?,
}

// Tabs that are already open, and scripts, know the range by this name.
pub Hunt is Json { range as "regression" }

// Whether this is the edition's own break, with the build to try or to blame, and just its
// suspects.
spec fn is_true_hunt(db: State, edition_id: Str, hunt: Hunt) -> Bool {
  BuildRange { last_good, first_bad } = hunt.range
  bisect.is_assessment(db, edition_id, :regressed(hunt.range))
    and bisect.is_suggestion(db, edition_id, hunt.suggestion?.build.number)
    and every build: BuildNumber {
      (hunt.culprit == some(build)) == bisect.is_culprit(db, edition_id, build)
    }
    and (hunt.suspects.is_empty() or every build: BuildNumber {
      hunt.suspects.any(it => it.number == build)
        == (last_good < build <= first_bad and db.builds.row(build) is not none)
    })
}

// Whether it blames a build just when that's its range's only suspect, and lists no others.
pub spec fn names_its_suspects(db: State, hunt: Hunt) -> Bool {
  BuildRange { last_good, first_bad } = hunt.range
  blamed = if bisect.has_one_suspect(db, hunt.range) { some(first_bad) } else { none }
  hunt.culprit == blamed
    and (hunt.suspects.is_empty() or every build: BuildNumber {
      hunt.suspects.any(it => it.number == build)
        == (last_good < build <= first_bad and db.builds.row(build) is not none)
    })
}

const max_suspects_listed = 32

fn suspects_of(db: State, range: BuildRange) -> List<BuildNumber> {
  db.builds.all().after(range.last_good).through(range.first_bad).keys()
}

fn count_suspects(db: State, range: BuildRange) -> Size {
  db.builds.all().after(range.last_good).through(range.first_bad).count()
}

fn hunt_for(db: State, edition_id: Str, range: BuildRange) -> Hunt {
  proved require bisect.is_assessment(db, edition_id, :regressed(range))
  claim succeeds and result.range == range and is_true_hunt(db, edition_id, result)

  hunt_within(db, edition_id, range, [])
}

// The range may be a person's own. The skipped builds aren't suggested, but are still suspects.
pub fn hunt_within(db: State, edition_id: Str, range: BuildRange, skipped: [BuildNumber]) -> Hunt {
  claim succeeds and result.range == range and names_its_suspects(db, result)
  claim succeeds and bisect.is_next(db, range, skipped, result.suggestion?.build.number)

  numbers = suspects_of(db, range)
  suggestion = bisect.advise_within(db, range, skipped).map(advice => Suggestion {
    build: builds.listed(db, advice.next),
    tries_left: advice.tries_left,
    builds_before: numbers.count(other => other < advice.next),
    builds_after: numbers.count(other => advice.next < other < range.first_bad),
    is_reported: db.reports_on(edition_id)
      .any(saved => saved.finding.build == advice.next and saved.standing() is :waiting),
  })

  suspects = if numbers.size <= max_suspects_listed {
    numbers.map(number => builds.listed(db, number))
  } else {
    []
  }

  culprit = bisect.culprit_within(db, range)
  Hunt { range, suspect_count: numbers.size, suspects, suggestion, culprit }
}

pub data ConfirmedResult { key build: Int, outcome: Outcome }

// `history` has each build that's been confirmed either way, in order.
pub data Progress { edition: EditionRow, history: List<ConfirmedResult>, hunt: Hunt? }

export query progress(_user: User?, db: State, edition_id: Text) -> Progress by anyone {
  claim succeeds == db.editions.has(edition_id)
  claim if succeeds {
    result.edition.id == edition_id and compatibility.is_true_row(db, result.edition)
  }

  claim if succeeds {
    (result.hunt is not none) == bisect.has_status(db, edition_id, :regressed)
  }

  claim if succeeds and result.hunt is some(shown) { is_true_hunt(db, edition_id, shown) }
  claim if succeeds { is_true_history(db, edition_id, result.history) }

  edition = compatibility.row_for(db, edition_id)
  hunt = if edition.assessment is :regressed(range) {
    some(hunt_for(db, edition_id, range))
  } else {
    none
  }

  Progress { edition, history: history_of(db, edition_id), hunt }
}

spec fn is_true_history(db: State, edition_id: Str, history: [ConfirmedResult]) -> Bool {
  every shown: ConfirmedResult {
    history.has(shown) == bisect.is_confirmed(db, edition_id, shown.build, shown.outcome)
  }
}

fn history_of(db: State, edition_id: Str) -> List<ConfirmedResult> {
  claim is_true_history(db, edition_id, result)

  history = results_of(db, edition_id, :good) + results_of(db, edition_id, :bad)
  history.sorted_by(it => it.build)
}

fn results_of(db: State, edition_id: Str, outcome: Outcome) -> List<ConfirmedResult> {
  claim every shown: ConfirmedResult {
    result.has(shown)
      == (shown.outcome == outcome and bisect.is_confirmed(db, edition_id, shown.build, outcome))
  }

  var results = List<ConfirmedResult>()
  for build in Set.of(bisect.confirmed_builds(db, edition_id, outcome)) {
    results.push(ConfirmedResult { build, outcome })
  }

  results
}

pub data Case { edition: ListedEdition, hunt: Hunt }

// The searches that have the fewest suspects come first, and those that have ended come last.
export query list(_user: User?, db: State, page: Int) -> Page<Case> by anyone {
  claim succeeds and every shown in result.items { is_true_hunt(db, shown.edition.id, shown.hunt) }
  claim succeeds
    and result.total == db.editions.all().keys().count(id => bisect.has_status(db, id, :regressed))

  var found = regressed_editions(db)
  found.sort_by(((_, range)) => (has_ended(db, range), count_suspects(db, range)))
  paging.page_of(found, page, ((id, range)) => Case {
    edition: games.listed(db, id),
    hunt: hunt_for(db, id, range),
  })
}

fn regressed_editions(db: State) -> List<(Text, BuildRange)> {
  claim every it in result {
    db.editions.has(it.0) and bisect.is_assessment(db, it.0, :regressed(it.1))
  }

  claim result.size == db.editions.all().keys().count(id => bisect.has_status(db, id, :regressed))

  var found = List<(Text, BuildRange)>()
  ids = db.editions.all().keys()
  for at, id in ids {
    invariant found.size == ids[..at].count(other => bisect.has_status(db, other, :regressed))

    if bisect.assess(db, id) is :regressed(range) { found.push((id, range)) }
  }

  found
}

fn has_ended(db: State, range: BuildRange) -> Bool {
  for row in db.builds.all().after(range.last_good).before(range.first_bad) {
    if row.value().is_available { return false }
  }

  true
}

pub spec fn are_broken_by(db: State, build: BuildNumber, editions: [NamedEdition]) -> Bool {
  every id: Text {
    editions.any(it => it.id == id) == bisect.is_culprit(db, id, build)
  }
}

// The editions that are broken now, and for which this build is the only suspect.
pub fn broken_by(db: State, build: BuildNumber) -> List<NamedEdition> {
  claim if succeeds { are_broken_by(db, build, result) }
  claim if validity.holds(db) { succeeds }

  var broken = List<NamedEdition>()
  ids = Set.of(editions_confirmed_bad(db, build))
  for id in ids {
    invariant every done: Text {
      broken.any(it => it.id == done)
        == (ids.has(done) and not _rest.has(done) and bisect.is_culprit(db, done, build))
    }

    if bisect.culprit(db, id) == some(build) { broken.push(games.named(db, id)) }
  }

  broken
}

fn editions_confirmed_bad(db: State, build: BuildNumber) -> List<Text> {
  claim every id: Text { result.has(id) == bisect.is_confirmed(db, id, build, :bad) }

  db.reports_on_build(build)
    .filter(saved => saved.is_confirmed() and saved.finding.outcome is :bad)
    .map(saved => saved.finding.edition_id)
}
