// A player's report and the testers' verdicts on it, as they're saved.
import server/store
import ./catalog { BuildNumber }

pub type Outcome = good | bad
pub type Note = Text where it.char_count() <= 1_000, "Keep this to 1,000 characters."

// What the player said, which never changes.
pub data Finding {
  reporter_id: Text,
  edition_id: Text,
  build: BuildNumber,
  outcome: Outcome,
  note: Note,
  at: Moment,
}

// One repeated test settles all the reports that match.
pub fn Finding.matches(self, other: Finding) -> Bool {
  @edition_id == other.edition_id and @build == other.build and @outcome == other.outcome
}

pub type Standing = waiting | confirmed | rejected

// A verdict whose standing is `:waiting` reopens the report.
pub data Verdict { tester_id: Text, standing: Standing, note: Note, at: Moment }

// The verdicts are in the order that they were given.
pub data Report { finding: Finding, verdicts: List<Verdict> = [] }

pub fn Report.standing(self) -> Standing {
  // The rules and the code both call this, so only this claim would notice a mistake in it.
  claim if @verdicts.is_empty() {
    result is :waiting
  } else {
    result == @verdicts[@verdicts.size - 1].standing
  }

  @verdicts.last()?.standing else :waiting
}

pub fn Report.is_confirmed(self) -> Bool { @standing() is :confirmed }

// A report is active if it counts, or may come to count without being reopened.
pub fn Report.is_active(self) -> Bool { @standing() is :waiting | :confirmed }

// A player can't make a report while this many of theirs are waiting. That keeps one account from
// burying the testers. A reopening isn't limited, or a player could block it by filling their
// share.
pub const max_waiting = 50

pub data ReportIndexes {
  edition: store.Index<Text>,
  build: store.Index<BuildNumber>,
  reporter: store.Index<Text>,

  // These have only the reports with that standing.
  waiting: store.Index<Text>,                        // by reporter
  waiting_on: store.Index<(Text, Text)>,             // by reporter and edition
  confirmed_good: store.Index<(Text, BuildNumber)>,  // by edition and build
  confirmed_bad: store.Index<(Text, BuildNumber)>,

  active: store.Index<(Text, Text, BuildNumber)>,  // by reporter, edition and build
}

pub ReportIndexes is store.Indexes<Text, Report> {
  fn add_keys(edit self, _id: Text, report: Report) {
    Finding { reporter_id, edition_id, build, outcome, .. } = report.finding
    @edition.add(edition_id)
    @build.add(build)
    @reporter.add(reporter_id)
    if report.is_active() { @active.add((reporter_id, edition_id, build)) }
    match (report.standing(), outcome) {
      (:waiting, _) => {
        @waiting.add(reporter_id)
        @waiting_on.add((reporter_id, edition_id))
      }
      (:confirmed, :good) => @confirmed_good.add((edition_id, build))
      (:confirmed, :bad) => @confirmed_bad.add((edition_id, build))
      (:rejected, _) => {}
    }
  }
}
