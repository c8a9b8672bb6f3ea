import ./report { Standing }
import ./helpers/states { record, with_builds }

// The builds are 10, 20 and so on up to 90.
fn answer_after(
  good: [BuildNumber],
  bad: [BuildNumber],
  unavailable: [BuildNumber] = [],
) -> (Assessment, Advice?) {
  var db = with_builds([10, 20, 30, 40, 50, 60, 70, 80, 90], unavailable)
  for build in bad { record(edit db, build, :bad) }
  for build in good { record(edit db, build, :good) }
  answer(db)
}

fn regression(
  last_good: BuildNumber,
  first_bad: BuildNumber,
  advice: Advice?,
) -> (Assessment, Advice?) {
  (:regressed(BuildRange { last_good, first_bad }), advice)
}

fn answer(db: State) -> (Assessment, Advice?) { (assess(db, "usa"), advise(db, "usa")) }

test "each status, from reports that come in any order" {
  expect answer_after([], []) == (:untested, none)
  expect answer_after([], [40, 20]) == (:not_working(40), none)
  expect answer_after([50, 30], [10, 40]) == (:working(50), none)
  expect answer_after([10], [90]) == regression(10, 90, Advice { next: 50, tries_left: 3 })
}

test "of a game that has broken twice, the latest break is narrowed down" {
  expect answer_after([40, 10], [90, 20, 70])
    == regression(40, 70, Advice { next: 60, tries_left: 2 })
}

test "an unavailable build is never suggested, and nothing is once none is left" {
  expect answer_after([10], [50], unavailable: [30, 40])
    == regression(10, 50, Advice { next: 20, tries_left: 1 })
  expect answer_after([10], [40], unavailable: [20, 30]) == regression(10, 40, none)
  expect answer_after([10], [20]) == regression(10, 20, none)
}

type SmallBuild = Int where 1 <= it <= 40
data Entry { build: SmallBuild, outcome: Outcome, standing: Standing, is_same_edition: Bool }

test "only an edition's own confirmed reports make a difference" (entries: List<Entry>) {
  var all = with_builds(List.filled_by(40, i => BuildNumber(i + 1))), only_those = copy all
  for entry in entries {
    edition_id = if entry.is_same_edition { "usa" } else { "usa-rev-1" }
    record(edit all, entry.build, entry.outcome, entry.standing, edition_id)
    if entry.is_same_edition and entry.standing is :confirmed {
      record(edit only_those, entry.build, entry.outcome)
    }
  }

  expect answer(all) == answer(only_those)
}

test "following the suggestions finds the culprit, in no more tries than were promised" (
  between: Set<SmallBuild>,
  pick: u8,
) {
  var suspects: List<BuildNumber> = [100]
  for number in between { suspects.push(number + 1) }
  culprit = suspects[Int(pick) % suspects.size]
  var db = with_builds(suspects + [1])
  record(edit db, 1, :good)
  record(edit db, 100, :bad)

  var promised = Int.max_value()
  while advise(db, "usa") is some(advice) {
    expect 1 <= advice.tries_left < promised
    promised = advice.tries_left
    record(edit db, advice.next, if advice.next >= culprit { :bad } else { :good })
  }

  :regressed(found) = assess(db, "usa") else panic("it's still broken")
  expect found.first_bad == culprit and not suspects.any(it => found.last_good < it < culprit)
}
