// The emulator's numbered builds.
import calls
import server/backend { Staff, User }
import ./catalog { Build }
import ./state { State }

pub type BuildNumber = catalog.BuildNumber
pub type Changes = catalog.Changes
pub type Link = catalog.Link

// What the author says about a build.
pub data BuildDetails { changes: Changes, download: Link? = none, is_available: Bool = true }

pub data ListedBuild { key number: BuildNumber, details: BuildDetails }

fn BuildDetails.new(saved: Build) -> BuildDetails {
  BuildDetails {
    changes: saved.changes,
    download: saved.download,
    is_available: saved.is_available,
  }
}

fn BuildDetails.to_save(self) -> Build {
  Build { changes: @changes, download: @download, is_available: @is_available }
}

// Gives the newest first.
export query list(_user: User?, db: State) -> List<ListedBuild> by anyone {
  db.builds.all()
    .reversed()
    .map(row => ListedBuild { number: row.key(), details: BuildDetails(row.value()) })
}

export mutation add(_: Staff, edit db: State, number: BuildNumber, details: BuildDetails) {
  if db.builds.has(number) {
    fail calls.invalid("Build {number} is already listed.", field: "number")
  }

  db.builds.insert(number, details.to_save())
}
