// The author's form for adding many builds or editions at once.
import icons { Icon }
import widgets/toasts
import ../../src/pasting { Lines }
import ./parts { FormButtons, FormDialog }

pub table Pasted | noun: Str | format: Str                        | example: Str {
  builds         | "build"   | "A number, and then what changed." | "141 Fix the timer's overflow\n142 Faster sound"
  editions       | "edition" | "A title, a region, and any revision and serial, with bars or tabs between them." | "Moss Knight | USA\nMoss Knight | Japan | Rev 1 | MK-002"
}

pub view PasteButton(kind: Pasted) {
  var is_open = false

  fn add(lines: Lines) {
    tally = match kind {
      :builds => await Server.pasting.add_builds(lines)
      :editions => await Server.pasting.add_editions(lines)
    }

    added = "Added {tally.added.with_noun(kind.noun, kind.name)}"
    toasts.show(
      if tally.skipped == 0 {
        "{added}."
      } else {
        "{added}, and skipped {tally.skipped} already listed."
      },
      kind: :success,
    )
    @is_open = false
  }

  <button class="ghost" on.click={@is_open = true}>
    <Icon name={icons.clipboard_paste}/>"Paste a list"
  </button>
  if @is_open {
    <FormDialog title="Paste a list of {kind.name}" on.close={@is_open = false}>
      <form on.submit={await add(form)}>
        <p class="muted">"{kind.format} Any that are already listed are skipped."</p>
        <div>
          <label>
            "One on each line"
            <textarea name="lines" class="pasted" placeholder={kind.example}></textarea>
          </label>
        </div>
        <FormButtons accept="Add them" on.cancel={@is_open = false}/>
      </form>
    </FormDialog>
  }
}
