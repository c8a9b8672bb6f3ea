// Works out an edition's status from its confirmed reports, and which build to try next.
import ../share/status { Status }
import ./catalog { BuildNumber }
import ./report { Outcome }
import ./state { State }

// The builds that a break lies between. It's an edition's confirmed range, or a person's own.
pub data BuildRange { last_good: BuildNumber, first_bad: BuildNumber }

pub fn BuildRange.surrounds(self, build: Int) -> Bool { @last_good < build < @first_bad }

pub type Assessment =
  | untested
  | working(last_good: BuildNumber)
  | not_working(last_bad: BuildNumber)
  | regressed(BuildRange)

// ## The brief's words
// These are only for the claims. They go by all the saved rows, and share no index with the code.

pub spec fn is_confirmed(db: State, edition_id: Str, build: Int, outcome: Outcome) -> Bool {
  any id: Text {
    db.reports.row(id) is some(saved)
      and saved.finding.edition_id == edition_id
      and saved.finding.build == build
      and saved.finding.outcome == outcome
      and saved.standing() is :confirmed
  }
}

pub spec fn is_never(db: State, edition_id: Str, outcome: Outcome) -> Bool {
  every build: Int { not is_confirmed(db, edition_id, build, outcome) }
}

pub spec fn is_last(db: State, edition_id: Str, build: Int, outcome: Outcome) -> Bool {
  is_confirmed(db, edition_id, build, outcome) and every later: Int {
    if later > build { not is_confirmed(db, edition_id, later, outcome) }
  }
}

// Whether these are the last confirmed good build, and the first confirmed bad one after it.
spec fn is_break(db: State, edition_id: Str, good: Int, bad: Int) -> Bool {
  is_last(db, edition_id, good, :good)
    and good < bad
    and is_confirmed(db, edition_id, bad, :bad)
    and every build: Int {
      if good < build < bad { not is_confirmed(db, edition_id, build, :bad) }
    }
}

pub spec fn is_inside_break(db: State, edition_id: Str, build: Int) -> Bool {
  any good: Int {
    any bad: Int { is_break(db, edition_id, good, bad) and good < build < bad }
  }
}

pub spec fn is_available(db: State, build: BuildNumber) -> Bool {
  db.builds.row(build) is some(listed) and listed.is_available
}

pub spec fn is_assessment(db: State, edition_id: Str, assessment: Assessment) -> Bool {
  match assessment {
    :untested => is_never(db, edition_id, :good) and is_never(db, edition_id, :bad)
    :not_working(bad) => is_never(db, edition_id, :good) and is_last(db, edition_id, bad, :bad)
    :working(good) => is_last(db, edition_id, good, :good) and every later: Int {
      if later > good { not is_confirmed(db, edition_id, later, :bad) }
    }
    :regressed(found) => is_break(db, edition_id, found.last_good, found.first_bad)
  }
}

pub spec fn has_status(db: State, edition_id: Str, status: Status) -> Bool {
  has_run = not is_never(db, edition_id, :good)
  has_broken = any good: Int {
    is_last(db, edition_id, good, :good)
      and any bad: Int { bad > good and is_confirmed(db, edition_id, bad, :bad) }
  }

  match status {
    :untested => not has_run and is_never(db, edition_id, :bad)
    :not_working => not has_run and not is_never(db, edition_id, :bad)
    :working => has_run and not has_broken
    :regressed => has_broken
  }
}

pub spec fn is_broken(db: State, edition_id: Str) -> Bool {
  has_status(db, edition_id, :regressed) or has_status(db, edition_id, :not_working)
}

// Whether confirming this result would make a broken edition work. `verdicts.confirm` proves that
// it does.
pub spec fn is_fix(db: State, edition_id: Str, build: Int, outcome: Outcome) -> Bool {
  outcome is :good and is_broken(db, edition_id) and every later: Int {
    if later >= build { not is_confirmed(db, edition_id, later, :bad) }
  }
}

// Whether the edition has this confirmed result besides those that it had, and no other.
pub spec fn gains_result(
  before: State,
  after: State,
  edition_id: Str,
  build: Int,
  outcome: Outcome,
) -> Bool {
  every number: Int {
    every said: Outcome {
      is_confirmed(after, edition_id, number, said)
        == (is_confirmed(before, edition_id, number, said) or (number == build and said == outcome))
    }
  }
}

pub proof fn only_a_fix_mends(
  before: State,
  after: State,
  edition_id: Str,
  build: Int,
  outcome: Outcome,
) {
  require gains_result(before, after, edition_id, build, outcome)
  require if outcome is :good { not is_confirmed(before, edition_id, build, :bad) }
  claim is_fix(before, edition_id, build, outcome)
    == (is_broken(before, edition_id) and has_status(after, edition_id, :working))
}

// A suggestion is available, and lies strictly between the last confirmed good build and the first
// bad one after it. There is one whenever there can be.
pub spec fn is_suggestion(db: State, edition_id: Str, suggested: BuildNumber?) -> Bool {
  if suggested is some(build) {
    is_available(db, build) and is_inside_break(db, edition_id, build)
  } else {
    every build: BuildNumber {
      not (is_available(db, build) and is_inside_break(db, edition_id, build))
    }
  }
}

// Whether the edition is broken now, and was confirmed good on the listed build just before this
// one.
pub spec fn is_culprit(db: State, edition_id: Str, build: Int) -> Bool {
  any good: Int {
    is_break(db, edition_id, good, build) and every between: BuildNumber {
      if good < between < build { db.builds.row(between) is none }
    }
  }
}

// Whether the first bad build is the only suspect, since no build is listed inside the range.
pub spec fn has_one_suspect(db: State, range: BuildRange) -> Bool {
  every between: BuildNumber {
    if range.last_good < between < range.first_bad { db.builds.row(between) is none }
  }
}

// Like `is_suggestion`, for any range, and leaving some builds out.
pub spec fn is_next(
  db: State,
  range: BuildRange,
  skipped: [BuildNumber],
  next: BuildNumber?,
) -> Bool {
  if next is some(build) {
    is_available(db, build) and range.last_good < build < range.first_bad and not skipped.has(build)
  } else {
    every build: BuildNumber {
      if is_available(db, build) and range.last_good < build < range.first_bad {
        skipped.has(build)
      }
    }
  }
}

// ## The code

pub fn assess(db: State, edition_id: Str) -> Assessment {
  // The status is just what this edition's confirmed reports make it, so no other report counts.
  claim is_assessment(db, edition_id, result)

  bad_builds = confirmed_builds(db, edition_id, :bad)
  last_good = confirmed_builds(db, edition_id, :good).max() else {
    return if bad_builds.max() is some(last_bad) { :not_working(last_bad) } else { :untested }
  }

  first_bad = bad_builds.filter(build => build > last_good).min() else return :working(last_good)
  :regressed(BuildRange { last_good, first_bad })
}

// `tries_left` is the most tests that the search can take, counting this one.
pub data Advice { next: BuildNumber, tries_left: Int }

// This reads every build in between, so a long list only asks it for the rows that are shown.
pub fn advise(db: State, edition_id: Str) -> Advice? {
  claim is_suggestion(db, edition_id, result?.next)

  // Nobody is sent to try a build whose result is already settled.
  claim if result is some(advice) {
    every outcome: Outcome { not is_confirmed(db, edition_id, advice.next, outcome) }
  }

  :regressed(found) = assess(db, edition_id) else return none
  advise_within(db, found, [])
}

pub fn advise_within(db: State, range: BuildRange, skipped: [BuildNumber]) -> Advice? {
  claim is_next(db, range, skipped, result?.next)

  candidates =
    available_between(db, range.last_good, range.first_bad).filter(build => not skipped.has(build))
  Advice { next: try candidates.get(candidates.size / 2), tries_left: most_tries(candidates.size) }
}

// The one build that broke this edition, once no other is a suspect.
pub fn culprit(db: State, edition_id: Str) -> BuildNumber? {
  claim every build: BuildNumber { (result == some(build)) == is_culprit(db, edition_id, build) }

  // No build is blamed if the edition has been seen to run on it or since, or if there's still
  // another to try.
  claim if result is some(blamed) {
    is_suggestion(db, edition_id, none) and every later: Int {
      if later >= blamed { not is_confirmed(db, edition_id, later, :good) }
    }
  }

  :regressed(found) = assess(db, edition_id) else return none
  culprit_within(db, found)
}

pub fn culprit_within(db: State, range: BuildRange) -> BuildNumber? {
  claim result == if has_one_suspect(db, range) { some(range.first_bad) } else { none }

  if first_build_after(db, range.last_good) is some(next) and next < range.first_bad { return none }
  range.first_bad
}

fn first_build_after(db: State, low: BuildNumber) -> BuildNumber? {
  claim if result is some(next) { next > low and db.builds.row(next) is not none }
  claim every build: BuildNumber {
    if build > low and db.builds.row(build) is not none { result is some(next) and next <= build }
  }

  db.builds.all().after(low).limit(1).keys().first()
}

pub fn confirmed_builds(db: State, edition_id: Str, outcome: Outcome) -> List<BuildNumber> {
  claim every build: BuildNumber {
    result.has(build) == is_confirmed(db, edition_id, build, outcome)
  }

  db.reports_on(edition_id)
    .filter(saved => saved.is_confirmed() and saved.finding.outcome == outcome)
    .map(saved => saved.finding.build)
}

// In the order of their numbers.
fn available_between(db: State, low: BuildNumber, high: BuildNumber) -> List<BuildNumber> {
  claim every build: BuildNumber {
    result.has(build) == (low < build < high and is_available(db, build))
  }

  db.builds.all()
    .after(low)
    .before(high)
    .keys()
    .filter(number => db.builds.get(number)?.is_available == true)
}

// Trying the middle one of some builds leaves at most half of them.
fn most_tries(candidates: Size) -> Int {
  var left = candidates, tries = 0
  while left > 0 {
    left /= 2
    tries += 1
  }

  tries
}
