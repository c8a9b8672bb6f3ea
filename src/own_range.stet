// Narrows an edition's confirmed range by what one person has found, and no tester has confirmed.
import ./bisect { Assessment, Regression }
import ./catalog { BuildNumber }
import ./report { Outcome }
import ./state { State }
import ./step { Answer }

// That an edition ran on a build, or that it didn't.
pub data Trial { key build: BuildNumber, outcome: Outcome }

// The ends of a person's range that rest on steps.
pub data Unsent { good: BuildNumber? = none, bad: BuildNumber? = none }

pub fn Unsent.count(self) -> Int {
  (if @good is none { 0 } else { 1 }) + (if @bad is none { 0 } else { 1 })
}

// ## The ticket's words
// These are only for the claims. They name just one person's rows, on just one edition.

pub spec fn has_waiting(db: State, person_id: Str, edition_id: Str, trial: Trial) -> Bool {
  any id: Text {
    db.reports.row(id) is some(saved)
      and saved.finding.reporter_id == person_id
      and saved.finding.edition_id == edition_id
      and saved.finding.build == trial.build
      and saved.finding.outcome == trial.outcome
      and saved.standing() is :waiting
  }
}

// Whether a step says so, and no waiting report outranks it.
pub spec fn has_stepped(db: State, person_id: Str, edition_id: Str, trial: Trial) -> Bool {
  is_answered = match db.steps.row((person_id, edition_id, trial.build)) {
    some(:good) => trial.outcome is :good
    some(:bad) => trial.outcome is :bad
    some(:untestable) | none => false
  }

  is_answered and every outcome: Outcome {
    not has_waiting(db, person_id, edition_id, Trial { build: trial.build, outcome })
  }
}

// Of the trials inside the confirmed range, the highest that ran is the last good build, and the
// lowest after it that didn't is the first bad one.
spec fn is_narrowed(confirmed: Regression, range: Regression, counts: fn(Trial) -> Bool) -> Bool {
  Regression { last_good, first_bad } = range
  confirmed.last_good <= last_good < first_bad <= confirmed.first_bad
    and (last_good == confirmed.last_good or counts(Trial { build: last_good, outcome: :good }))
    and (first_bad == confirmed.first_bad or counts(Trial { build: first_bad, outcome: :bad }))
    and every trial: Trial {
      limit = if trial.outcome is :good { confirmed.first_bad } else { first_bad }
      if last_good < trial.build < limit { not counts(trial) }
    }
}

pub spec fn is_own_range(
  db: State,
  person_id: Str,
  edition_id: Str,
  confirmed: Regression,
  range: Regression,
) -> Bool {
  is_narrowed(confirmed, range, trial => {
    has_waiting(db, person_id, edition_id, trial) or has_stepped(db, person_id, edition_id, trial)
  })
}

// Whether the player's waiting reports alone leave one suspect, and this one moved an end there.
pub spec fn is_naming_culprit(db: State, person_id: Str, edition_id: Str, trial: Trial) -> Bool {
  any confirmed: Regression {
    any range: Regression {
      bisect.is_assessment(db, edition_id, :regressed(confirmed))
        and is_narrowed(confirmed, range, it => has_waiting(db, person_id, edition_id, it))
        and bisect.has_one_suspect(db, range)
        and confirmed.last_good < trial.build < confirmed.first_bad
        and trial.build == if trial.outcome is :good { range.last_good } else { range.first_bad }
    }
  }
}

// ## The code

pub fn of(db: State, person_id: Str, edition_id: Str, confirmed: Regression) -> Regression {
  proved require confirmed.last_good < confirmed.first_bad
  claim is_own_range(db, person_id, edition_id, confirmed, result)

  narrow(confirmed, reported(db, person_id, edition_id) + stepped(db, person_id, edition_id))
}

pub fn unsent(db: State, person_id: Str, edition_id: Str) -> Unsent {
  :regressed(confirmed) = bisect.assess(db, edition_id) else return Unsent {}
  Regression { last_good, first_bad } = of(db, person_id, edition_id, confirmed)
  steps = stepped(db, person_id, edition_id).filter(it => confirmed.surrounds(it.build))
  Unsent {
    good: if steps.has(Trial { build: last_good, outcome: :good }) { last_good } else { none },
    bad: if steps.has(Trial { build: first_bad, outcome: :bad }) { first_bad } else { none },
  }
}

// This never reads a step, since testers are shown the answer.
pub fn naming_culprit(db: State, person_id: Str, edition_id: Str, assessment: Assessment) -> List<Trial> {
  :regressed(confirmed) = assessment else return []
  range = narrow(confirmed, reported(db, person_id, edition_id))
  if bisect.culprit_within(db, range) is none { return [] }
  [Trial { build: range.last_good, outcome: :good }, Trial { build: range.first_bad, outcome: :bad }]
    .filter(end => confirmed.surrounds(end.build))
}

fn narrow(confirmed: Regression, trials: [Trial]) -> Regression {
  proved require confirmed.last_good < confirmed.first_bad
  claim is_narrowed(confirmed, result, trial => trials.has(trial))

  inside = trials.filter(it => confirmed.surrounds(it.build))
  good_builds = inside.filter(it => it.outcome is :good).map(it => it.build)
  last_good = good_builds.max() else confirmed.last_good
  bad_builds = inside.filter(it => it.outcome is :bad and it.build > last_good).map(it => it.build)
  Regression { last_good, first_bad: bad_builds.min() else confirmed.first_bad }
}

fn reported(db: State, person_id: Str, edition_id: Str) -> List<Trial> {
  claim every trial: Trial { result.has(trial) == has_waiting(db, person_id, edition_id, trial) }

  db.reports.all_by(it => it.active)
    .under((person_id, edition_id))
    .values()
    .filter(saved => saved.standing() is :waiting)
    .map(saved => Trial { build: saved.finding.build, outcome: saved.finding.outcome })
}

fn stepped(db: State, person_id: Str, edition_id: Str) -> List<Trial> {
  claim every trial: Trial { result.has(trial) == has_stepped(db, person_id, edition_id, trial) }

  reports = reported(db, person_id, edition_id)
  good = answered(db, person_id, edition_id, :good).map(build => Trial { build, outcome: :good })
  bad = answered(db, person_id, edition_id, :bad).map(build => Trial { build, outcome: :bad })
  (good + bad).filter(step => not reports.any(it => it.build == step.build))
}

pub fn answered(db: State, person_id: Str, edition_id: Str, answer: Answer) -> List<BuildNumber> {
  claim every build: BuildNumber {
    result.has(build) == (db.steps.row((person_id, edition_id, build)) == some(answer))
  }

  db.steps.all()
    .under((person_id, edition_id))
    .keys()
    .filter(key => db.steps.get(key) == some(answer))
    .map(key => key.2)
}
