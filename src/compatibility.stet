// The compatibility list: every edition, with its status.
import fields
import extra/data_table { Query, ServerPage }
import extra/text_order
import server/backend { User }
import ../share/editions { Region, edition_name }
import ../share/status { Status }
import ./bisect { Assessment }
import ./games
import ./searching
import ./state { State }

pub data EditionRow {
  key id: Text,
  title: Text,
  edition: Text,
  region: Region,
  serial: Text,
  status: Status,
  assessment: Assessment,
  suggested_build: Int? = none,  // Only `list` fills this in.
}

pub EditionRow is fields.Fields

pub data StatusCount { key status: Status, count: Int }

// The counts are of all the editions, whatever the query narrows the page to.
pub data Listing { page: ServerPage<EditionRow>, counts: List<StatusCount> }

export query list(_user: User?, db: State, query: Query) -> Listing by anyone {
  var rows = db.editions.all().keys().map(id => row_for(db, id))
  counts =
    Status.all.map(status => StatusCount { status, count: rows.count(row => row.status == status) })

  keep_matching(edit rows, query)
  put_in_order(edit rows, query)
  var page = query.page_of(rows)
  for edit row in page.rows { row.suggested_build = bisect.advise(db, row.id)?.next }
  Listing { page, counts }
}

pub fn row_for(db: State, id: Str) -> EditionRow {
  details = games.listed(db, id).details
  assessment = bisect.assess(db, id)
  EditionRow {
    id,
    title: details.title,
    edition: edition_name(details.region, details.revision),
    region: details.region,
    serial: details.serial,
    status: status_of(assessment),
    assessment,
  }
}

pub table status_of(assessment: Assessment) -> Status {
  :working(_)     => :working
  :regressed(_)   => :regressed
  :not_working(_) => :not_working
  :untested       => :untested
}

fn keep_matching(edit rows: List<EditionRow>, query: Query) {
  statuses = Set.of(query.filter_values("status"))
  regions = Set.of(query.filter_values("region"))
  words = searching.words_of(query)
  rows.retain(row => statuses.is_empty() or statuses.has(row.status.name))
  rows.retain(row => regions.is_empty() or regions.has(row.region.name))
  rows.retain(row => searching.has_all("{row.title} {row.edition} {row.serial}", words))
}

// Sorts are stable, so each of these breaks the ties of the next.
fn put_in_order(edit rows: List<EditionRow>, query: Query) {
  order = query.order("title")
  rows.sort_by(row => (Int(row.region), row.edition[..]))
  text_order.sort_by(edit rows, row => row.title.trim())
  match order.field {
    "status" => rows.sort_by(row => Int(row.status))
    "region" => rows.sort_by(row => row.region.label)
    else => {}
  }

  if order.is_descending { rows.reverse() }
}
