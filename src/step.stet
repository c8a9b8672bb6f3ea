// A step in a person's own search, as it's saved. It isn't a report, and only they see it.
import server/store
import ./catalog { BuildNumber }

// The person's id, the edition's id and the build, so a second step on a build replaces the first.
pub type StepKey = (Text, Text, BuildNumber)

pub type Answer = good | bad | untestable

// For one person on one edition.
pub const max_steps = 50

pub data StepIndexes { edition: store.Index<Text>, build: store.Index<BuildNumber> }

pub StepIndexes is store.Indexes<StepKey, Answer> {
  fn add_keys(edit self, key: StepKey, _answer: Answer) {
    (_, edition_id, build) = key
    @edition.add(edition_id)
    @build.add(build)
  }
}
