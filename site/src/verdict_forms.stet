// The forms in which a tester confirms, rejects or reopens a report.
import calls { Seen }
import widgets/toasts
import ../../src/matching { MatchingReport }
import ../../src/verdicts { ReportVersion }
import ./parts { FormButtons }

pub view ConfirmForm(seen: Seen<ReportVersion>, matches: List<MatchingReport>, on.close) {
  <form
    on.submit={
      count = await Server.verdicts.confirm(seen, matches.map(it => copy it.version), form)
      toasts.show("{count.with_noun("report was", "reports were")} confirmed.", kind: :success)
      await on.close()
    }
  >
    if not matches.is_empty() { <MatchingReports matches={matches}/> }
    <p class="muted">
      "Only confirm it if you've tried that edition on that build, and got the same result."
    </p>
    <div>
      <label>"Note, if any" <textarea name="note" rows="2" autofocus></textarea></label>
    </div>
    <FormButtons accept="I got the same result" on.cancel={on.close()}/>
  </form>
}

pub view RejectForm(seen: Seen<ReportVersion>, on.close) {
  <form
    on.submit={
      await Server.verdicts.reject(seen, form)
      toasts.show("The report is rejected.", kind: :success)
      await on.close()
    }
  >
    <p class="muted">
      "Rejecting it doesn't count as the opposite result. For that, make a report of your own."
    </p>
    <ReasonField/>
    <FormButtons accept="Reject report" on.cancel={on.close()}/>
  </form>
}

pub view ReopenForm(seen: Seen<ReportVersion>, on.close) {
  <form
    on.submit={
      await Server.verdicts.reopen(seen, form)
      toasts.show("The report is waiting again.", kind: :success)
      await on.close()
    }
  >
    <p class="muted">
      "It won't count until a tester confirms it. Its earlier verdicts stay on show."
    </p>
    <ReasonField/>
    <FormButtons accept="Reopen report" on.cancel={on.close()}/>
  </form>
}

view MatchingReports(matches: List<MatchingReport>) {
  <div class="matching">
    <h3>
      "{matches.size.with_noun("matching report", "matching reports")} will be confirmed with it"
    </h3>
    <ul tabindex="0" aria-label="Matching reports">
      for other in matches key other.version.id {
        <li>
          <strong>{other.reporter}</strong>
          if not other.note.is_blank() { <p class="note">{other.note}</p> }
        </li>
      }
    </ul>
  </div>
}

view ReasonField() {
  <div><label>"Reason" <textarea name="reason" rows="2"></textarea></label></div>
}
