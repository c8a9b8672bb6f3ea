// Narrows an edition's confirmed range by what one person has found, and no tester has confirmed.
import ./bisect { Assessment, BuildRange }
import ./catalog { BuildNumber }
import ./report { Outcome }
import ./state { State }
import ./step { Answer }
import ./validity

// That an edition ran on a build, or that it didn't.
pub data Trial { key build: BuildNumber, outcome: Outcome }

// The ends of a person's range that rest on steps.
pub data Unsent { good: BuildNumber? = none, bad: BuildNumber? = none }

pub fn Unsent.count(self) -> Int {
  (if @good is none { 0 } else { 1 }) + (if @bad is none { 0 } else { 1 })
}

// ## The rules' words
// These are only for the claims. They name just one person's rows, on just one edition.

pub spec fn has_waiting(db: State, person_id: Str, edition_id: Str, trial: Trial) -> Bool {
  any id: Text {
    db.reports.row(id) is some(saved)
      and saved.finding.reporter_id == person_id
      and saved.finding.edition_id == edition_id
      and saved.finding.build == trial.build
      and saved.finding.outcome == trial.outcome
      and saved.standing() is :waiting
  }
}

// Whether a step says so, and no waiting report outranks it.
pub spec fn has_stepped(db: State, person_id: Str, edition_id: Str, trial: Trial) -> Bool {
  is_answered = match db.steps.row((person_id, edition_id, trial.build)) {
    some(:good) => trial.outcome is :good
    some(:bad) => trial.outcome is :bad
    some(:untestable) | none => false
  }

  is_answered and every outcome: Outcome {
    not has_waiting(db, person_id, edition_id, Trial { build: trial.build, outcome })
  }
}

// Of the trials inside the confirmed range, the highest that ran is the last good build, and the
// lowest after it that didn't is the first bad one.
spec fn is_narrowed(confirmed: BuildRange, range: BuildRange, counts: fn(Trial) -> Bool) -> Bool {
  BuildRange { last_good, first_bad } = range
  confirmed.last_good <= last_good < first_bad <= confirmed.first_bad
    and (last_good == confirmed.last_good or counts(Trial { build: last_good, outcome: :good }))
    and (first_bad == confirmed.first_bad or counts(Trial { build: first_bad, outcome: :bad }))
    and every trial: Trial {
      limit = if trial.outcome is :good { confirmed.first_bad } else { first_bad }
      if last_good < trial.build < limit { not counts(trial) }
    }
}

pub spec fn is_own_range(
  db: State,
  person_id: Str,
  edition_id: Str,
  confirmed: BuildRange,
  range: BuildRange,
) -> Bool {
  is_narrowed(confirmed, range, trial => {
    has_waiting(db, person_id, edition_id, trial) or has_stepped(db, person_id, edition_id, trial)
  })
}

// Whether this trial moved an end of the range to where it is.
spec fn is_moved_end(confirmed: BuildRange, range: BuildRange, trial: Trial) -> Bool {
  confirmed.last_good < trial.build < confirmed.first_bad
    and trial.build == if trial.outcome is :good { range.last_good } else { range.first_bad }
}

spec fn is_end_on_step(db: State, person_id: Str, edition_id: Str, trial: Trial) -> Bool {
  has_stepped(db, person_id, edition_id, trial) and any confirmed: BuildRange {
    any range: BuildRange {
      bisect.is_assessment(db, edition_id, :regressed(confirmed))
        and is_own_range(db, person_id, edition_id, confirmed, range)
        and is_moved_end(confirmed, range, trial)
    }
  }
}

pub spec fn Unsent.has(self, trial: Trial) -> Bool {
  some(trial.build) == if trial.outcome is :good { @good } else { @bad }
}

pub spec fn is_unsent(db: State, person_id: Str, edition_id: Str, ends: Unsent) -> Bool {
  every trial: Trial {
    ends.has(trial) == is_end_on_step(db, person_id, edition_id, trial)
  }
}

// Whether the player's waiting reports alone narrow the confirmed range to this, with one suspect.
spec fn is_solved(
  db: State,
  person_id: Str,
  edition_id: Str,
  confirmed: BuildRange,
  range: BuildRange,
) -> Bool {
  bisect.is_assessment(db, edition_id, :regressed(confirmed))
    and is_narrowed(confirmed, range, it => has_waiting(db, person_id, edition_id, it))
    and bisect.has_one_suspect(db, range)
}

// Whether this is one of the reports that narrowed it so.
pub spec fn is_naming_culprit(db: State, person_id: Str, edition_id: Str, trial: Trial) -> Bool {
  // No such build is settled yet, so the report is no dispute and no fix.
  claim if result {
    every outcome: Outcome {
      not bisect.is_confirmed(db, edition_id, trial.build, outcome)
    } and not bisect.is_fix(db, edition_id, trial.build, trial.outcome)
  }

  any confirmed: BuildRange {
    any range: BuildRange {
      is_solved(db, person_id, edition_id, confirmed, range)
        and is_moved_end(confirmed, range, trial)
    }
  }
}

pub spec fn are_naming_culprit(db: State, person_id: Str, edition_id: Str, ends: [Trial]) -> Bool {
  every trial: Trial {
    ends.has(trial) == is_naming_culprit(db, person_id, edition_id, trial)
  }
}

// Whether the player's other reports that named the culprit still do, or the edition has one
// suspect if there were none. So confirming them all, in either order, leaves it with one.
pub spec fn is_nearer_culprit(
  before: State,
  after: State,
  person_id: Str,
  edition_id: Str,
  settled: Trial,
) -> Bool {
  others_stay = every other: Trial {
    is_naming_culprit(after, person_id, edition_id, other)
      == (other != settled and is_naming_culprit(before, person_id, edition_id, other))
  }

  is_left = any other: Trial { is_naming_culprit(after, person_id, edition_id, other) }
  others_stay and (is_left or any build: Int { bisect.is_culprit(after, edition_id, build) })
}

// ## The code

pub fn of(db: State, person_id: Str, edition_id: Str, confirmed: BuildRange) -> BuildRange {
  proved require confirmed.last_good < confirmed.first_bad
  claim is_own_range(db, person_id, edition_id, confirmed, result)

  narrow(confirmed, reported(db, person_id, edition_id) + stepped(db, person_id, edition_id))
}

pub fn unsent(db: State, person_id: Str, edition_id: Str) -> Unsent {
  claim is_unsent(db, person_id, edition_id, result)

  // Neither repeats a report of theirs, and the two don't contradict each other.
  claim every trial: Trial {
    if result.has(trial) {
      db.steps.row((person_id, edition_id, trial.build)) is not none
        and not validity.has_active_report(db, person_id, edition_id, trial.build)
    }
  }

  claim if result.good is some(good) and result.bad is some(bad) { good < bad }

  :regressed(confirmed) = bisect.assess(db, edition_id) else return Unsent {}
  BuildRange { last_good, first_bad } = of(db, person_id, edition_id, confirmed)
  steps = stepped(db, person_id, edition_id).filter(it => confirmed.surrounds(it.build))
  prove every it in steps {
    not validity.has_active_report(db, person_id, edition_id, it.build)
  } by {
    is_unreported(db, person_id, edition_id, confirmed, it.build)
  }

  Unsent {
    good: if steps.has(Trial { build: last_good, outcome: :good }) { last_good } else { none },
    bad: if steps.has(Trial { build: first_bad, outcome: :bad }) { first_bad } else { none },
  }
}

// This never reads a step, since testers are shown the answer.
pub fn naming_culprit(
  db: State,
  person_id: Str,
  edition_id: Str,
  assessment: Assessment,
) -> List<Trial> {
  proved require bisect.is_assessment(db, edition_id, assessment)
  claim are_naming_culprit(db, person_id, edition_id, result)

  :regressed(confirmed) = assessment else return []
  range = narrow(confirmed, reported(db, person_id, edition_id))
  if bisect.culprit_within(db, range) is none { return [] }
  [
    Trial { build: range.last_good, outcome: :good },
    Trial { build: range.first_bad, outcome: :bad },
  ].filter(end => confirmed.surrounds(end.build))
}

fn narrow(confirmed: BuildRange, trials: [Trial]) -> BuildRange {
  proved require confirmed.last_good < confirmed.first_bad
  claim is_narrowed(confirmed, result, trial => trials.has(trial))

  inside = trials.filter(it => confirmed.surrounds(it.build))
  good_builds = inside.filter(it => it.outcome is :good).map(it => it.build)
  last_good = good_builds.max() else confirmed.last_good
  bad_builds = inside.filter(it => it.outcome is :bad and it.build > last_good).map(it => it.build)
  BuildRange { last_good, first_bad: bad_builds.min() else confirmed.first_bad }
}

fn reported(db: State, person_id: Str, edition_id: Str) -> List<Trial> {
  claim every trial: Trial {
    result.has(trial) == has_waiting(db, person_id, edition_id, trial)
  }

  db.reports
    .all_with_key(it => it.waiting_on, (person_id, edition_id))
    .values()
    .map(saved => Trial { build: saved.finding.build, outcome: saved.finding.outcome })
}

fn stepped(db: State, person_id: Str, edition_id: Str) -> List<Trial> {
  claim every trial: Trial {
    result.has(trial) == has_stepped(db, person_id, edition_id, trial)
  }

  reports = reported(db, person_id, edition_id)
  good = answered(db, person_id, edition_id, :good).map(build => Trial { build, outcome: :good })
  bad = answered(db, person_id, edition_id, :bad).map(build => Trial { build, outcome: :bad })
  (good + bad).filter(step => not reports.any(it => it.build == step.build))
}

pub fn answered(db: State, person_id: Str, edition_id: Str, answer: Answer) -> List<BuildNumber> {
  claim every build: BuildNumber {
    result.has(build) == (db.steps.row((person_id, edition_id, build)) == some(answer))
  }

  db.steps.keys_in(:under((person_id, edition_id)))
    .map(key => key.2)
    .filter(build => db.steps.get((person_id, edition_id, build)) == some(answer))
}

// ## Lemmas

pub proof fn only_one_is_unsent(
  db: State,
  person_id: Str,
  edition_id: Str,
  first: Unsent,
  second: Unsent,
) {
  claim if is_unsent(db, person_id, edition_id, first)
      and is_unsent(db, person_id, edition_id, second) {
    first == second
  }

  prove if first.good is some(build) { first.has(Trial { build, outcome: :good }) }
  prove if first.bad is some(build) { first.has(Trial { build, outcome: :bad }) }
  prove if second.good is some(build) { second.has(Trial { build, outcome: :good }) }
  prove if second.bad is some(build) { second.has(Trial { build, outcome: :bad }) }
}

pub proof fn nothing_is_known_inside(
  db: State,
  person_id: Str,
  edition_id: Str,
  confirmed: BuildRange,
  range: BuildRange,
  build: BuildNumber,
) {
  require bisect.is_assessment(db, edition_id, :regressed(confirmed))
  require is_own_range(db, person_id, edition_id, confirmed, range)
  claim if range.last_good < build < range.first_bad {
    db.steps.row((person_id, edition_id, build)) is none | some(:untestable)
      and not validity.has_active_report(db, person_id, edition_id, build)
  }

  if not range.surrounds(build) { return }
  (good, bad) = (Trial { build, outcome: :good }, Trial { build, outcome: :bad })
  prove not has_waiting(db, person_id, edition_id, good)
    and not has_waiting(db, person_id, edition_id, bad)
  prove not has_stepped(db, person_id, edition_id, good)
    and not has_stepped(db, person_id, edition_id, bad)
  is_unreported(db, person_id, edition_id, confirmed, build)
}

// Nothing is confirmed inside the confirmed range, so only a waiting report can be active there.
proof fn is_unreported(
  db: State,
  person_id: Str,
  edition_id: Str,
  confirmed: BuildRange,
  build: BuildNumber,
) {
  require bisect.is_assessment(db, edition_id, :regressed(confirmed)) and confirmed.surrounds(build)
  require not has_waiting(db, person_id, edition_id, Trial { build, outcome: :good })
  require not has_waiting(db, person_id, edition_id, Trial { build, outcome: :bad })
  claim not validity.has_active_report(db, person_id, edition_id, build)

  prove not bisect.is_confirmed(db, edition_id, build, :good)
    and not bisect.is_confirmed(db, edition_id, build, :bad)
}

// Whether this report of the player's is now confirmed, and nothing else that counts has changed.
spec fn has_settled(
  before: State,
  after: State,
  person_id: Str,
  edition_id: Str,
  settled: Trial,
) -> Bool {
  bisect.gains_result(before, after, edition_id, settled.build, settled.outcome)
    and identical(after.builds, before.builds)
    and every trial: Trial {
      if trial.build != settled.build {
        has_waiting(after, person_id, edition_id, trial)
          == has_waiting(before, person_id, edition_id, trial)
      }
    }
}

pub proof fn confirming_gets_nearer(
  before: State,
  after: State,
  person_id: Str,
  edition_id: Str,
  settled: Trial,
) {
  require has_settled(before, after, person_id, edition_id, settled)
  claim if is_naming_culprit(before, person_id, edition_id, settled) {
    is_nearer_culprit(before, after, person_id, edition_id, settled)
  }

  prove every confirmed: BuildRange {
    every range: BuildRange {
      if is_solved(before, person_id, edition_id, confirmed, range)
          and is_moved_end(confirmed, range, settled) {
        is_nearer_culprit(before, after, person_id, edition_id, settled)
      }
    }
  } by {
    confirming_an_end(before, after, person_id, edition_id, settled, confirmed, range)
  }
}

proof fn confirming_an_end(
  before: State,
  after: State,
  person_id: Str,
  edition_id: Str,
  settled: Trial,
  confirmed: BuildRange,
  range: BuildRange,
) {
  require has_settled(before, after, person_id, edition_id, settled)
  require is_solved(before, person_id, edition_id, confirmed, range)
    and is_moved_end(confirmed, range, settled)
  claim is_nearer_culprit(before, after, person_id, edition_id, settled)

  prove every trial: Trial {
    is_naming_culprit(before, person_id, edition_id, trial) == is_moved_end(confirmed, range, trial)
  }

  // The confirmed range shrinks to that end, and the player's stays as it was.
  shrunk = match settled.outcome {
    :good => BuildRange { ..confirmed, last_good: settled.build }
    :bad => BuildRange { ..confirmed, first_bad: settled.build }
  }

  prove bisect.is_assessment(after, edition_id, :regressed(shrunk))
  prove is_solved(after, person_id, edition_id, shrunk, range)
  prove every trial: Trial {
    is_naming_culprit(after, person_id, edition_id, trial) == is_moved_end(shrunk, range, trial)
  }

  prove is_moved_end(shrunk, range, Trial { build: range.last_good, outcome: :good })
    or is_moved_end(shrunk, range, Trial { build: range.first_bad, outcome: :bad })
    or bisect.is_culprit(after, edition_id, range.first_bad)
}
