// The author's forms for a game's editions.
import calls
import editing { Draft }
import router
import widgets/dialog
import ../../share/editions { Region }
import ../../src/games { EditionDetails, ListedEdition, Title }
import ./layout { Field }
import ./parts { FormButtons, FormDialog }

// With a `title`, this adds another edition of that game.
pub view NewEditionDialog(title: Title? = none, on.close) {
  var draft = Draft<EditionDetails>.blank()
    .preset((edit new) => if title is some(known) { new.title.set(known) })

  <FormDialog
    title={if title is none { "Add a game" } else { "Add an edition" }}
    on.close={on.close()}
  >
    <form
      edits={edit @draft}
      key={1}
      on.submit={
        id = await Server.games.add(form)
        router.push("/editions/{id}")
      }
    >
      <EditionFields
        details={edit @draft}
        title_hint="If a game already has this title, the edition is added to it."
      />
      <FormButtons accept="Add to the list" on.cancel={on.close()}/>
    </form>
  </FormDialog>
}

pub view EditionEditor(edition: ListedEdition, on.close) {
  var draft = Draft.of(edition.details)
  live decision = calls.deciding_on(edition)

  <FormDialog title="Edit this edition" on.close={on.close()}>
    <form
      edits={edit @draft}
      key={edition.id}
      on.submit={
        await Server.games.update(edition.id, form)
        on.close()
      }
    >
      <EditionFields details={edit @draft} title_hint="All of the game's editions share this."/>
      <FormButtons accept="Save" on.cancel={on.close()}>
        <button
          type="button"
          class="ghost danger"
          on.click={
            if await dialog.confirm(
              "Delete this edition?",
              accept: "Delete",
              is_destructive: true,
            ) {
              await Server.games.delete(@decision.seen)
              router.replace("/")
            }
          }
        >
          "Delete edition"
        </button>
      </FormButtons>
    </form>
  </FormDialog>
}

view EditionFields(edit details: Draft<EditionDetails>, title_hint: Str) {
  <Field
    label="Title"
    hint={title_hint}
    value={edit @details.title}
    required
    autocomplete="off"
    autofocus
  />
  <div class="field-pair">
    <label>
      "Region"
      <select value={edit @details.region}>
        for region in Region.all { <option value={region.name}>{region.label}</option> }
      </select>
    </label>
    <Field
      label="Revision"
      placeholder="Blank for the first release"
      value={edit @details.revision}
    />
  </div>
  <Field
    label="Serial"
    hint="The code on the disc or cartridge, so that players can tell which edition they have."
    value={edit @details.serial}
  />
}
