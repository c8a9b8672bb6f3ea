// A person's own search: the buttons that answer its next build, and their steps.
import icons { Icon }
import widgets/dialog
import ../../src/games { ListedEdition }
import ../../src/searches { Search }
import ../../src/sending { Submission }
import ../../src/step { Answer }
import ../../src/steps { BuildNumber, ListedStep }
import ./offers { Offer }
import ./send_form { SendButton }

pub view AnswerButtons(offer: Offer, build: BuildNumber) {
  <div class="row answers" role="group" aria-label="Your result on build {build}">
    for answer in Answer.all key answer {
      <button
        class={answer.name}
        on.click={
          await offers.check(offer, event)
          offers.follow(await Server.steps.add(offer.edition_id, build, answer))
        }
      >
        <AnswerIcon answer={answer}/>{button_text(answer)}
      </button>
    }
  </div>
}

table button_text(answer: Answer) -> Str {
  :good       => "It ran"
  :bad        => "It didn't"
  :untestable => "Can't test it"
}

table step_text(answer: Answer) -> Str {
  :good       => "Ran on"
  :bad        => "Didn't run on"
  :untestable => "Can't test"
}

view AnswerIcon(answer: Answer) {
  match answer {
    :good => <Icon name={icons.check}/>
    :bad => <Icon name={icons.x}/>
    :untestable => <Icon name={icons.ban}/>
  }
}

pub view OwnSearch(edition: ListedEdition, search: Search) {
  live found = Server.steps.mine(edition.id)
  live taken = @found else []

  fn start_again() {
    if await dialog.confirm(
      "Start again?",
      detail: "This removes all of your steps on this edition. Your reports stay.",
      accept: "Remove my steps",
      is_destructive: true,
    ) {
      offers.follow(await Server.steps.start_again(edition.id))
    }
  }

  <div class="stack own-search">
    <div><h3>"Your search"</h3><p>{summary(search)}</p></div>
    if not @taken.is_empty() {
      <ol class="row steps" aria-label="Your steps">
        for step in @taken { <StepRow edition_id={edition.id} step={step}/> }
      </ol>
    }
    <div class="row">
      <SendButton
        submission={Submission { edition, unsent: search.unsent }}
        is_next_step={search.hunt.suggestion is none}
      />
      if not @taken.is_empty() {
        <button class="ghost" on.click={await start_again()}>"Start again"</button>
      }
      <small class="muted">"Your answers are saved as steps, which only you see."</small>
    </div>
  </div>
}

fn summary(search: Search) -> Text {
  Search { hunt, confirmed, .. } = search
  ends = "Your range is {hunt.range.last_good} to {hunt.range.first_bad}."
  if hunt.range != confirmed { return "{ends} It rests on results that are unconfirmed." }
  if hunt.culprit is some(build) {
    "Your search points to build {build}, and the testers have confirmed it."
  } else {
    "{ends} Both ends are confirmed."
  }
}

view StepRow(edition_id: Str, step: ListedStep) {
  <li class={step.answer.name}>
    <AnswerIcon answer={step.answer}/>
    <span class="step">
      "{step_text(step.answer)} " <span class="build-number">"{step.build}"</span>
    </span>
    <button
      class="small ghost"
      aria-label="Undo your step on build {step.build}"
      on.click={offers.follow(await Server.steps.undo(edition_id, step.build))}
    >
      "Undo"
    </button>
  </li>
}
