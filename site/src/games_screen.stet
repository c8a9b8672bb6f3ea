// The first screen: every edition of every game, with its status.
import icons { Icon }
import extra/data_table { FilterOption, Query }
import ../../share/editions { Region }
import ../../share/status { Status }
import ../../src/account
import ../../src/bisect { Assessment }
import ../../src/compatibility { EditionRow, StatusCount }
import ./edition_forms { NewEditionDialog }
import ./layout { Shell }
import ./offers { NoteOffer, Offer }
import ./parts { StatusBadge, query_of }
import ./paste_form { PasteButton }

view GamesScreen(
  edit search: Text = "",
  edit filter: Text = "",
  edit sort: Text = "",
  edit page: Int = 1,
  edit page_size: Int = 25,
) at "/" in Shell {
  live viewer = await Server.account.viewer()

  // An awaited call runs before the view is drawn, so it can use the parameters but not `query`.
  live listing =
    await Server.compatibility.list(query_of(@search, @filter, @sort, @page, @page_size))
  live query = query_of(@search, @filter, @sort, @page, @page_size)

  live columns = [
    data_table.column("title", "Game", cell_class: "wrap"),
    data_table.column(
      "region",
      "Edition",
      options: Region.all.map(it => FilterOption { value: it.name, label: it.label }),
      cell_class: "wrap",
    ),
    data_table.column(
      "status",
      "Status",
      options: Status.all.map(it => FilterOption { value: it.name, label: it.label }),
      cell_class: "card-top",
    ),
    data_table.column("evidence", "What's confirmed", cell_class: "wrap", has_data: false),
  ]
  live table = data_table.table(
    @listing.page.rows,
    row => row.id,
    @columns,
    @query,
    default_sort: "title",
    server_total: @listing.page.total,
    is_loading: @listing.page.query != @query,
    on.query: (@search, @filter, @sort, @page, @page_size) = value.parts(),
  )
  var is_adding = false

  <title>"Compatibility list"</title>
  <header>
    <hgroup>
      <h1>"Will it run?"</h1>
      <p>
        "Players report, and trusted testers repeat the test. Only what they confirm counts here."
      </p>
    </hgroup>
    if @viewer.may_curate {
      <PasteButton kind={:editions}/>
      <button class="primary" on.click={@is_adding = true}>
        <Icon name={icons.plus}/>"Add a game"
      </button>
    }
  </header>
  if @listing.counts.all(it => it.count == 0) {
    <p class="empty">"The author hasn't listed any games yet."</p>
  } else {
    <Totals counts={@listing.counts} query={@query} on.query={@table.show(value)}/>
    <data_table.DataTable table={@table} label="Games">
      view cell(row, field) { <EditionCell row={row} field={field}/> }
    </data_table.DataTable>
  }
  if @is_adding { <NewEditionDialog on.close={@is_adding = false}/> }
}

// Each total is also a switch for the table's filter.
view Totals(counts: List<StatusCount>, query: Query, on.query: Query) {
  <div class="totals">
    <div class="share-bar" aria-hidden="true">
      for total in counts if total.count > 0 {
        <span class="is-{total.status.name}" style.flex-grow="{total.count}"></span>
      }
    </div>
    for total in counts {
      is_chosen = query.filter_values("status").has(total.status.name)
      <button
        class="plain total is-{total.status.name}"
        aria-pressed={is_chosen}
        on.click={on.query(query.with_filter("status", total.status.name, not is_chosen))}
      >
        <span class="total-label">{total.status.label}</span>
        <strong>{total.count.with_commas()}</strong>
        <small>{total.status.meaning}</small>
      </button>
    }
  </div>
}

view EditionCell(row: EditionRow, field: Str) {
  match field {
    "title" => <a class="row-link game" href="/editions/{row.id}">{row.title}</a>
    "region" => <span class="edition-name">{row.edition}</span>
    "status" => <StatusBadge status={row.status}/>
    else => <span class="evidence">
      {evidence(row.assessment)}
      if row.suggested_build is some(next) {
        ". " <strong>"Try {next} next"</strong>
        <NoteOffer offer={Offer { edition_id: row.id, public: next }}/>
      }
    </span>
  }
}

fn evidence(assessment: Assessment) -> Text {
  match assessment {
    :untested => "Nothing yet"
    :working(build) => "Runs on build {build}"
    :not_working(build) => "Doesn't run on build {build}"
    :regressed(found) => "Ran on build {found.last_good}, but not on {found.first_bad}"
  }
}
