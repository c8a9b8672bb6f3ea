// The compatibility list: every edition, with its status.
import fields
import extra/data_table { Query, ServerPage }
import extra/text_order
import server/backend { User }
import ../share/editions { Region, edition_name }
import ../share/status { Status }
import ./bisect { Assessment }
import ./builds { BuildNumber }
import ./games
import ./table_query
import ./state { State }

pub data EditionRow {
  key id: Text,
  title: Text,
  edition: Text,
  region: Region,
  serial: Text,
  status: Status,
  assessment: Assessment,
  suggested_build: BuildNumber? = none,  // Only `list` fills this in.
}

pub EditionRow is fields.Fields

pub data StatusCount { key status: Status, count: Int }

// The counts are of all the editions, whatever the query narrows the page to.
pub data Listing { page: ServerPage<EditionRow>, counts: List<StatusCount> }

// Whether the row has the status of the edition that it names.
pub spec fn is_true_row(db: State, row: EditionRow) -> Bool {
  is_named = db.editions.row(row.id) is some(edition)
    and db.games.row(edition.game_id)?.title == row.title
    and row.region == edition.region
    and row.edition == edition_name(edition.region, edition.revision)
  is_named
    and bisect.is_assessment(db, row.id, row.assessment)
    and bisect.has_status(db, row.id, row.status)
}

export query list(_user: User?, db: State, query: Query) -> Listing by anyone {
  claim succeeds and every row in result.page.rows {
    is_true_row(db, row) and bisect.is_suggestion(db, row.id, row.suggested_build)
  }

  claim succeeds and result.counts.map(total => total.status) == Status.all
  claim succeeds and every total in result.counts {
    total.count == db.editions.all().keys().count(id => bisect.has_status(db, id, total.status))
  }

  var rows = db.editions.all().keys().map(id => row_for(db, id))
  counts =
    Status.all.map(status => StatusCount { status, count: rows.count(row => row.status == status) })

  keep_matching(edit rows, query)
  put_in_order(edit rows, query)
  page = query.page_of(rows)
  Listing {
    page: ServerPage { ..page, rows: page.rows.map(row => with_suggestion(db, row)) },
    counts,
  }
}

fn with_suggestion(db: State, row: EditionRow) -> EditionRow {
  claim if is_true_row(db, row) { is_true_row(db, result) }
  claim bisect.is_suggestion(db, result.id, result.suggested_build)

  EditionRow { ..row, suggested_build: bisect.advise(db, row.id)?.next }
}

pub fn row_for(db: State, id: Str) -> EditionRow {
  claim succeeds == db.editions.has(id)
  claim if succeeds {
    result.id == id and is_true_row(db, result) and result.suggested_build is none
  }

  claim if succeeds {
    every status: Status {
      bisect.has_status(db, id, status) == (status == result.status)
    }
  }

  details = games.listed(db, id).details
  assessment = bisect.assess(db, id)
  EditionRow {
    id,
    title: details.title,
    edition: edition_name(details.region, details.revision),
    region: details.region,
    serial: details.serial,
    status: status_of(assessment),
    assessment,
  }
}

pub table status_of(assessment: Assessment) -> Status {
  :working(_)     => :working
  :regressed(_)   => :regressed
  :not_working(_) => :not_working
  :untested       => :untested
}

fn keep_matching(edit rows: List<EditionRow>, query: Query) {
  claim every row in rows { (old rows).has(row) }

  statuses = table_query.checked_values(query, "status")
  regions = table_query.checked_values(query, "region")
  words = table_query.words_of(query)
  rows.retain(row => statuses.is_empty() or statuses.has(row.status.name))
  rows.retain(row => regions.is_empty() or regions.has(row.region.name))
  rows.retain(row => table_query.has_all("{row.title} {row.edition} {row.serial}", words))
}

// Sorts are stable, so each of these breaks the ties of the next.
fn put_in_order(edit rows: List<EditionRow>, query: Query) {
  claim every row in rows { (old rows).has(row) }

  order = table_query.order_of(query, "title")
  rows.sort_by(row => (Int(row.region), row.edition[..]))
  text_order.sort_by(edit rows, row => row.title.trim())
  match order.field {
    "status" => rows.sort_by(row => Int(row.status))
    "region" => rows.sort_by(row => row.region.label)
    else => {}
  }

  if order.is_descending { rows.reverse() }
}
