// The emulator's numbered builds.
import calls { Edit, Seen }
import fields
import extra/data_table { Query, ServerPage }
import server/backend { Staff, User }
import ./catalog { Build }
import ./games { NamedEdition }
import ./regressions
import ./table_query
import ./state { State }
import ./steps
import ./validity

pub type BuildNumber = catalog.BuildNumber
pub type Changes = catalog.Changes
pub type Link = catalog.Link

// What the author says about a build.
pub data BuildDetails { changes: Changes, download: Link? = none, is_available: Bool = true }

pub data ListedBuild { key number: BuildNumber, details: BuildDetails }

pub data BuildRow { build: ListedBuild, broke: List<NamedEdition> }

pub BuildRow is fields.Fields

fn BuildDetails.new(saved: Build) -> BuildDetails {
  BuildDetails {
    changes: saved.changes,
    download: saved.download,
    is_available: saved.is_available,
  }
}

fn BuildDetails.to_save(self) -> Build {
  Build { changes: @changes, download: @download, is_available: @is_available }
}

pub fn listed(db: State, number: BuildNumber) -> ListedBuild {
  saved = db.builds.get(number) else fail calls.not_found("Build {number} has been deleted.")
  ListedBuild { number, details: BuildDetails(saved) }
}

export query list(_user: User?, db: State, query: Query) -> ServerPage<BuildRow> by anyone {
  claim if validity.holds(db) { succeeds }
  claim if succeeds {
    every row in result.rows { regressions.are_broken_by(db, row.build.number, row.broke) }
  }

  words = table_query.words_of(query)
  var found = db.builds.all()
    .map(row => ListedBuild { number: row.key(), details: BuildDetails(row.value()) })
  found.retain(build => table_query.has_all("{build.number} {build.details.changes}", words))
  if table_query.order_of(query, "-number").is_descending { found.reverse() }
  page = query.page_of(found)
  rows = page.rows.map(build => BuildRow { build, broke: regressions.broken_by(db, build.number) })
  ServerPage { rows, total: page.total, query: page.query }
}

export query newest(_user: User?, db: State) -> BuildNumber? by anyone {
  db.builds.all().reversed().limit(1).keys().first()
}

export mutation add(_: Staff, edit db: State, number: BuildNumber, details: BuildDetails) {
  if db.builds.has(number) {
    fail calls.invalid("Build {number} is already listed.", field: "number")
  }

  check_download(details.download)
  db.builds.insert(number, details.to_save())
}

export mutation update(
  _: Staff,
  edit db: State,
  number: BuildNumber,
  change: Edit<BuildDetails>,
) -> BuildDetails {
  // A build's saved address never keeps it from being corrected, or edited in other ways.
  claim if listed(old db, number) returns saved and change.over(saved.details) returns asked {
    succeeds
      == (asked.download == saved.details.download
        or if asked.download is some(address) { safe_href(address) is not none })
  }

  was = listed(db, number).details
  details = change.over(was)
  if details.download != was.download { check_download(details.download) }
  db.builds.put(number, details.to_save())
  details
}

// The page only has a button for what `safe_href` accepts. This isn't part of Link's `where`, since
// an earlier release may have saved other addresses.
fn check_download(download: Link?) {
  if download is some(address) and safe_href(address) is none {
    fail calls.invalid(
      "That address wouldn't get a Download button. It needs a valid host, and no user name, password or backslash.",
      field: "download",
    )
  }
}

export mutation delete(_: Staff, edit db: State, seen: Seen<ListedBuild>) {
  // Only a report keeps a build from being deleted, and a step never does.
  claim if listed(old db, seen.value.number) returns saved and saved == seen.value {
    succeeds == not (old db).build_has_reports(saved.number)
  }

  number = seen.value.number
  if not db.builds.has(number) { return }
  seen.check_unchanged(listed(db, number))
  if db.build_has_reports(number) {
    fail calls.invalid(
      "Build {number} has reports, so it can't be deleted. Mark it unavailable instead."
    )
  }

  steps.remove_on_build(edit db, number)
  db.builds.remove(number)
}
