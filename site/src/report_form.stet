// The form in which a player says whether an edition ran.
import calls
import widgets/toasts
import ../../share/editions { edition_name }
import ../../src/account
import ../../src/games { ListedEdition }
import ../../src/reports
import ./layout { Field }
import ./offers { Offer }
import ./parts { FormButtons, FormDialog }
import ./sign_in { SignInDialog }

// Opens the form with `build` filled in. A visitor is asked to sign in first. Pass `offer` if
// that's the build that they were asked to try.
pub view ReportButton(
  edition: ListedEdition,
  build: Int?,
  offer: Offer? = none,
  children: view(),
  ...button,
) {
  live viewer = Server.account.viewer()
  var is_open = false

  // A suggestion can move while the form is open, and the number mustn't change under the player.
  var offered_build: Int? = none

  <button
    on.click={
      @offered_build = build
      if offer is some(shown) { await offers.check(shown, event) }
      @is_open = true
    }
    ...
  >
    children()
  </button>
  if @is_open and @viewer is some(viewer) {
    if viewer.name is none {
      <SignInDialog on.close={@is_open = false}/>
    } else {
      <ReportDialog edition={edition} build={@offered_build} on.close={@is_open = false}/>
    }
  }
}

view ReportDialog(edition: ListedEdition, build: Int?, on.close) {
  live details = edition.details
  live decision = calls.deciding_on(edition)

  <FormDialog title="Report on {@details.title}" on.close={on.close()}>
    <p class="muted">
      "This is only for the "
      <strong>{edition_name(@details.region, @details.revision)}</strong>
      " edition"
      if @details.serial.is_blank() { "." } else { ", whose serial is {@details.serial}." }
    </p>
    <form
      on.submit={
        offers.follow(await Server.reports.add(@decision.seen, form))
        toasts.show("Thank you. Your report will count once a tester confirms it.", kind: :success)
        on.close()
      }
    >
      <Field
        label="Build that you tried"
        name="build"
        inputmode="numeric"
        value={if build is some(number) { "{number}" } else { "" }}
        required
        autocomplete="off"
      />
      <fieldset name="outcome" class="outcomes">
        <legend>"Did the game run?"</legend>
        <label class="good">
          <input type="radio" name="outcome" value="good" required/>"Yes, it ran"
        </label>
        <label class="bad"><input type="radio" name="outcome" value="bad"/>"No, it didn't"</label>
      </fieldset>
      <div>
        <label>
          "What happened"
          <textarea
            name="note"
            rows="3"
            placeholder="How far you got, and the settings that a tester needs to repeat it"
          ></textarea>
        </label>
      </div>
      <FormButtons accept="Send report" on.cancel={on.close()}/>
    </form>
  </FormDialog>
}
