// One edition of a game.
import icons { Icon }
import ../../share/editions { edition_name, full_name }
import ../../src/account
import ../../src/builds
import ../../src/games { GameEditions }
import ../../src/regressions
import ../../src/report_lists
import ../../src/searches
import ./edition_forms { EditionEditor, NewEditionDialog }
import ./layout { Shell }
import ./parts { StatusIcon }
import ./report_form { ReportButton }
import ./report_list { ReportList }
import ./status_panel { StatusPanel }

view EditionScreen(id: Text, edit page: Int = 1) at "/editions/{id}" in Shell {
  live viewer = await Server.account.viewer()
  live game = await Server.games.edition(id)
  live newest = await Server.builds.newest()
  live progress = await Server.regressions.progress(id)
  live search = await Server.searches.on_edition(id)
  live found = await Server.report_lists.on_edition(id, @page)
  live details = @game.this.details
  live name = edition_name(@details.region, @details.revision)

  <title>{full_name(@details.title, @name)}</title>
  <header>
    <hgroup>
      <h1>{@details.title}</h1>
      <p>
        {@name} if not @details.serial.is_blank() { " · {@details.serial}" }
      </p>
    </hgroup>
    if @viewer.may_curate { <AuthorButtons game={@game}/> }
    <ReportButton class="primary" edition={@game.this} build={@newest}>
      "Report a result"
    </ReportButton>
  </header>
  if @game.all.size > 1 { <EditionLinks game={@game}/> }
  <StatusPanel edition={@game.this} progress={@progress} search={@search} newest={@newest}/>
  <section>
    <h2>"Reports"</h2>
    <ReportList
      found={@found}
      names_games={false}
      empty="Nobody has reported on this edition yet."
      on.page={@page = value}
    />
  </section>
}

view EditionLinks(game: GameEditions) {
  <nav class="row editions" aria-label="Editions">
    for edition in game.all {
      <a href="/editions/{edition.id}" aria-current={if edition.id == game.this.id { "page" }}>
        <span class="is-{edition.status.name}" role="img" aria-label={edition.status.label}>
          <StatusIcon status={edition.status}/>
        </span>
        {edition.edition}
      </a>
    }
  </nav>
}

view AuthorButtons(game: GameEditions) {
  var is_editing = false
  var is_adding = false

  <button class="ghost" on.click={@is_editing = true}><Icon name={icons.pencil}/>"Edit"</button>
  <button class="ghost" on.click={@is_adding = true}>
    <Icon name={icons.plus}/>"Add an edition"
  </button>
  if @is_editing {
    <EditionEditor edition={game.this} on.close={@is_editing = false}/>
  }
  if @is_adding {
    <NewEditionDialog title={game.this.details.title} on.close={@is_adding = false}/>
  }
}
