// The form that sends the ends of a person's range to the testers.
import calls
import widgets/toasts
import ../../share/editions { edition_name, full_name }
import ../../src/sending { Submission }
import ./parts { FormButtons, FormDialog }

// This stays drawn when there's nothing to send, so that a form which is open stays too.
pub view SendButton(submission: Submission, is_next_step: Bool) {
  var is_open = false

  <button class.primary={is_next_step} hidden={is_empty(submission)} on.click={@is_open = true}>
    "Send to the testers"
  </button>
  if @is_open {
    <SendDialog submission={submission} on.close={@is_open = false}/>
  }
}

fn is_empty(submission: Submission) -> Bool {
  submission.unsent.good is none and submission.unsent.bad is none
}

view SendDialog(submission: Submission, on.close) {
  live details = submission.edition.details
  live decision = calls.deciding_on(submission)

  <FormDialog title="Send to the testers?" on.close={on.close()}>
    <div class="summary">
      <strong>{full_name(@details.title, edition_name(@details.region, @details.revision))}</strong>
      if submission.unsent.good is some(build) { <p>"Runs on build {build}"</p> }
      if submission.unsent.bad is some(build) { <p>"Doesn't run on build {build}"</p> }
      if is_empty(submission) { <p>"Your search no longer has anything to send."</p> }
    </div>
    <form
      on.submit={
        await Server.sending.send(@decision.seen, form)
        toasts.show("Thank you. The testers have your results.", kind: :success)
        on.close()
      }
    >
      <p class="muted">"Each result becomes a report in your name, which anyone can see."</p>
      <div><label>"Note, if any" <textarea name="note" rows="3"></textarea></label></div>
      <FormButtons accept="Send" on.cancel={on.close()}/>
    </form>
  </FormDialog>
}
