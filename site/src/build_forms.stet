// The author's forms for builds.
import calls
import editing { Draft }
import widgets/dialog
import widgets/toasts
import ../../src/builds { BuildDetails, ListedBuild }
import ./layout { Field }
import ./parts { FormButtons, FormDialog }

pub view NewBuildDialog(next_number: Int, on.close) {
  var draft = Draft<BuildDetails>.blank()

  // Another build can be listed while the form is open, and the number mustn't move with it.
  var offered_number = next_number

  <FormDialog title="Add a build" on.close={on.close()}>
    <form
      edits={edit @draft}
      key={1}
      on.submit={
        await Server.builds.add(form)
        toasts.show("The build is listed.", kind: :success)
        on.close()
      }
    >
      <Field label="Number" name="number" inputmode="numeric" value="{@offered_number}" required/>
      <BuildFields details={edit @draft}/>
      <FormButtons accept="Add build" on.cancel={on.close()}/>
    </form>
  </FormDialog>
}

pub view BuildEditor(build: ListedBuild, on.close) {
  var draft = Draft.of(build.details)
  live decision = calls.deciding_on(build)

  <FormDialog title="Build {build.number}" on.close={on.close()}>
    <form
      edits={edit @draft}
      key={build.number}
      on.submit={
        await Server.builds.update(build.number, form)
        on.close()
      }
    >
      <BuildFields details={edit @draft}/>
      <FormButtons accept="Save" on.cancel={on.close()}>
        <button
          type="button"
          class="ghost danger"
          on.click={
            if await dialog.confirm(
              "Delete build {build.number}?",
              accept: "Delete",
              is_destructive: true,
            ) {
              await Server.builds.delete(@decision.seen)
              await on.close()
            }
          }
        >
          "Delete build"
        </button>
      </FormButtons>
    </form>
  </FormDialog>
}

view BuildFields(edit details: Draft<BuildDetails>) {
  <Field label="What changed" value={edit @details.changes} autocomplete="off" autofocus/>
  <Field label="Download link" hint="Optional" type="url" value={edit @details.download}/>
  <label>
    <input type="checkbox" checked={edit @details.is_available}/>
    "Available to try"
  </label>
  <p class="muted">
    "Untick this if the build doesn't start or its files are lost, and it won't be suggested."
  </p>
}
