// A player's report, as it's saved.
import server/store
import ./catalog { BuildNumber }

pub type Outcome = good | bad
pub type Note = Text where it.char_count() <= 1_000, "Keep this to 1,000 characters."

// What the player said, which never changes.
pub data Finding {
  reporter_id: Text,
  edition_id: Text,
  build: BuildNumber,
  outcome: Outcome,
  note: Note,
  at: Moment,
}

pub data Report { finding: Finding }

pub data ReportIndexes {
  edition: store.Index<Text>,
  build: store.Index<BuildNumber>,
  reporter: store.Index<Text>,
}

pub ReportIndexes is store.Indexes<Text, Report> {
  fn add_keys(edit self, _id: Text, report: Report) {
    @edition.add(report.finding.edition_id)
    @build.add(report.finding.build)
    @reporter.add(report.finding.reporter_id)
  }
}
