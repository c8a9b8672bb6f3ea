import ./report { Finding, Outcome, Report, Standing, Verdict }
import ./step { Answer }

type Slot = unlisted | available | unavailable
type Whose = hers | bos | on_another_edition
type Place = Int where 1 <= it <= 12
type Slots = List<Slot> where it.size == 12

data Said { whose: Whose, build: Place, answer: Answer }
data Filed { whose: Whose, build: Place, outcome: Outcome, is_rejected: Bool }

table person_of(whose: Whose) -> Str {
  :bos => "bo"
  else => "cy"
}

table edition_of(whose: Whose) -> Str {
  :on_another_edition => "japan"
  else                => "usa"
}

// The USA edition is confirmed good on 2 and bad on 11.
fn state_with(slots: Slots, steps: [Said], reports: [Filed]) -> State {
  numbers = List.filled_by(12, i => BuildNumber(i + 1))
  var db = bisect.with_builds(
    numbers.filter(build => slots[build - 1] != :unlisted) + [2, 11],
    numbers.filter(build => slots[build - 1] == :unavailable),
  )

  bisect.record(edit db, 2, :good)
  bisect.record(edit db, 11, :bad)
  for Said { whose, build, answer } in steps {
    if db.builds.has(build) {
      db.steps.put((person_of(whose), edition_of(whose), build), answer)
    }
  }

  at = Moment.epoch()
  for Filed { whose, build, outcome, is_rejected } in reports {
    (reporter_id, edition_id) = (person_of(whose), edition_of(whose))
    finding = Finding { reporter_id, edition_id, build, outcome, note: "", at }
    if not db.builds.has(build) or db.count_active(finding) > 0 { continue }
    standing: Standing = if is_rejected { :rejected } else { :waiting }
    verdicts = [Verdict { tester_id: "tess", standing, note: "", at }]
    db.reports.insert("{db.reports.size()}", Report { finding, verdicts })
  }

  db
}

// What counts for Cy on a build, from the ticket's words.
fn plain_answer(steps: [Said], reports: [Filed], build: Int) -> Answer? {
  if reports.first_where(it => it.whose is :hers and it.build == build and not it.is_rejected)
      is some(waiting) {
    return if waiting.outcome is :good { :good } else { :bad }
  }

  steps.last_where(it => it.whose is :hers and it.build == build)?.answer
}

test "a person's search matches a plain model, whatever else is saved" (
  slots: Slots,
  steps: List<Said>,
  reports: List<Filed>,
) {
  inside = [3, 4, 5, 6, 7, 8, 9, 10].filter(build => slots[build - 1] != :unlisted)
  good = inside.last_where(build => plain_answer(steps, reports, build) == :good) else 2
  bad = inside.first_where(build => build > good and plain_answer(steps, reports, build) == :bad)
    else 11
  between = inside.filter(build => good < build < bad)
  to_try = between.filter(build => {
    slots[build - 1] == :available and plain_answer(steps, reports, build) != :untestable
  })

  db = state_with(slots, steps, reports)
  hunt = search_for(db, "cy", "usa")?.hunt else panic("it has regressed")
  expect (hunt.regression.last_good, hunt.regression.first_bad) == (good, bad)
  expect hunt.suspect_count == between.size + 1
  expect (hunt.culprit is not none) == between.is_empty()
  expect (hunt.suggestion is none) == to_try.is_empty()
  next = hunt.suggestion else return
  earlier = to_try.count(build => build < next.build.number)
  later = to_try.count(build => build > next.build.number)
  expect earlier + 1 + later == to_try.size and (earlier == later or earlier == later + 1)
  expect 2.pow(next.tries_left - 1) <= to_try.size < 2.pow(next.tries_left)
}
