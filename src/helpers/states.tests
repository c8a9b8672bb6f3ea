// Building a State by hand, for the tests that need no server.
import ../catalog { Build, BuildNumber }
import ../report { Finding, Outcome, Report, Standing, Verdict }
import ../state { State }

pub fn with_builds(numbers: [BuildNumber], unavailable: [BuildNumber] = []) -> State {
  var db = State {}
  for number in numbers {
    db.builds.put(number, Build { changes: "", is_available: not unavailable.has(number) })
  }

  db
}

pub fn record(
  edit db: State,
  build: BuildNumber,
  outcome: Outcome,
  standing: Standing = :confirmed,
  edition_id: Str = "usa",
) {
  at = Moment.epoch()
  finding = Finding { reporter_id: "ann", edition_id, build, outcome, note: "", at }
  verdicts = [Verdict { tester_id: "tess", standing, note: "", at }]
  db.reports.insert("{db.reports.size()}", Report { finding, verdicts })
}
