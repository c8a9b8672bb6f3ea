// Every build, newest first. The author adds and edits them here.
import icons { Icon }
import extra/data_table
import ../../src/account
import ../../src/builds { BuildRow, ListedBuild }
import ./build_forms { BuildEditor, NewBuildDialog }
import ./layout { Shell }
import ./parts { DownloadLink, query_of }
import ./paste_form { PasteButton }

view BuildsScreen(
  edit search: Text = "",
  edit filter: Text = "",
  edit sort: Text = "",
  edit page: Int = 1,
  edit page_size: Int = 25,
) at "/builds" in Shell {
  live viewer = await Server.account.viewer()
  live newest = await Server.builds.newest()

  // An awaited call runs before the view is drawn, so it can use the parameters but not `query`.
  live found = await Server.builds.list(query_of(@search, @filter, @sort, @page, @page_size))
  live query = query_of(@search, @filter, @sort, @page, @page_size)

  live columns = [
    data_table.column("number", "Build", width: 110, cell_class: "card-top"),
    data_table.column("changes", "What changed", sortable: false, cell_class: "wrap"),
    data_table.column("broke", "What it broke", sortable: false, cell_class: "wrap"),
    data_table.actions_column("Actions", width: 200),
  ]
  live table = data_table.table(
    @found.rows,
    row => "{row.build.number}",
    @columns,
    @query,
    default_sort: "-number",
    server_total: @found.total,
    is_loading: @found.query != @query,
    on.query: (@search, @filter, @sort, @page, @page_size) = value.parts(),
  )
  var is_adding = false
  var edited: ListedBuild? = none

  <title>"Builds"</title>
  <header>
    <hgroup>
      <h1>"Builds"</h1><p>"Every numbered build of the emulator, and what changed in it."</p>
    </hgroup>
    if @viewer.may_curate {
      <PasteButton kind={:builds}/>
      <button class="primary" on.click={@is_adding = true}>
        <Icon name={icons.plus}/>"Add a build"
      </button>
    }
  </header>
  if @newest is none {
    <p class="empty">"The author hasn't listed any builds yet."</p>
  } else {
    <data_table.Search table={@table} label="Search builds"/>
    <data_table.Table table={@table} label="Builds">
      view cell(row, field) {
        <BuildCell
          row={row}
          field={field}
          may_curate={@viewer.may_curate}
          on.edit={@edited = row.build}
        />
      }
    </data_table.Table>
    <data_table.Footer table={@table}/>
  }
  if @edited is some(opened) {
    <BuildEditor build={latest(opened, @found.rows)} on.close={@edited = none}/>
  }
  if @is_adding {
    <NewBuildDialog next_number={(@newest else 0) + 1} on.close={@is_adding = false}/>
  }
}

// A build's row has any change since its editor opened, unless it has left this page of the list.
fn latest(opened: ListedBuild, rows: [BuildRow]) -> ListedBuild {
  rows.first_where(row => row.build.number == opened.number)?.build else opened
}

view BuildCell(row: BuildRow, field: Str, may_curate: Bool, on.edit) {
  build = row.build

  match field {
    "number" => <span class="build-number">"{build.number}"</span>
    "changes" => {
      {build.details.changes}
      if not build.details.is_available { " " <span class="badge unavailable">"Unavailable"</span> }
    }
    "broke" => for edition in row.broke {
      <a class="broken" href="/editions/{edition.id}">{edition.name}</a>
    }
    else => <div class="row row-actions">
      if build.details.is_available {
        <DownloadLink number={build.number} download={build.details.download} is_quiet={true}/>
      }
      if may_curate {
        <button
          class="ghost icon small"
          aria-label="Edit build {build.number}"
          on.click={on.edit()}
        >
          <Icon name={icons.pencil}/>
        </button>
      }
    </div>
  }
}
