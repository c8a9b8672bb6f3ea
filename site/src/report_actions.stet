// A report's buttons, and the questions that they ask.
import calls
import widgets/dialog
import widgets/toasts
import ../../src/access { ReportAction }
import ../../src/matching { MatchingReport }
import ../../src/report_lists { ListedReport }
import ../../src/reports
import ../../src/verdicts { ReportVersion }
import ./parts { FormButtons, FormDialog }

table verb(action: ReportAction) -> Str {
  :confirm  => "Confirm"
  :reject   => "Reject"
  :reopen   => "Reopen"
  :withdraw => "Withdraw"
  :delete   => "Delete"
}

fn summary(report: ListedReport) -> Text {
  ran = if report.outcome is :good { "runs" } else { "doesn't run" }
  "{report.reporter} says that {report.title} ({report.edition}) {ran} on build {report.build}."
}

pub view ReportActions(report: ListedReport) {
  live decision =
    calls.deciding_on(ReportVersion { id: report.id, verdict_count: report.verdicts.size })
  var open: ReportAction? = none

  // This doesn't follow other people's changes, or a report could be confirmed unread.
  var matches: List<MatchingReport> = []

  fn begin(action: ReportAction) {
    if action is :confirm {
      @matches = await Server.matching.list(report.id)

      // They may have opened another of its forms while that was on its way.
      if @open is none { @open = action }
    } else if action is not :withdraw | :delete {
      @open = action
    } else if await dialog.confirm(
      "{verb(action)} this report?",
      detail: summary(report),
      accept: verb(action),
      is_destructive: true,
    ) {
      if action is :withdraw {
        await Server.reports.withdraw(report.id)
      } else {
        await Server.reports.delete(report.id)
      }
    }
  }

  fn finish(message: Str) {
    toasts.show(message, kind: :success)
    @open = none
  }

  if not report.actions.is_empty() {
    <div class="row report-actions">
      for action in report.actions key action {
        <button
          class="small"
          class.ghost={action is not :confirm | :reject}
          aria-label="{verb(action)} {report.reporter}'s report on build {report.build}"
          on.click={await begin(action)}
        >
          {verb(action)}
        </button>
      }
    </div>
  }
  if @open is some(action) {
    <FormDialog title="{verb(action)} this report?" on.close={@open = none}>
      <p class="summary">{summary(report)}</p>
      match action {
        :confirm => <form
          on.submit={
            listed = @matches.map(it => copy it.version)
            count = await Server.verdicts.confirm(@decision.seen, listed, form)
            finish("{count.with_noun("report was", "reports were")} confirmed.")
          }
        >
          if not @matches.is_empty() { <MatchingReports matches={@matches}/> }
          <p class="muted">
            "Only confirm it if you've tried that edition on that build, and got the same result."
          </p>
          <div>
            <label>"Note, if any" <textarea name="note" rows="2" autofocus></textarea></label>
          </div>
          <FormButtons accept="I got the same result" on.cancel={@open = none}/>
        </form>
        :reject => <form
          on.submit={
            await Server.verdicts.reject(@decision.seen, form)
            finish("The report is rejected.")
          }
        >
          <p class="muted">
            "Rejecting it doesn't count as the opposite result. For that, make a report of your own."
          </p>
          <ReasonField/>
          <FormButtons accept="Reject report" on.cancel={@open = none}/>
        </form>
        else => <form
          on.submit={
            await Server.verdicts.reopen(@decision.seen, form)
            finish("The report is waiting again.")
          }
        >
          <p class="muted">
            "It won't count until a tester confirms it. Its earlier verdicts stay on show."
          </p>
          <ReasonField/>
          <FormButtons accept="Reopen report" on.cancel={@open = none}/>
        </form>
      }
    </FormDialog>
  }
}

view MatchingReports(matches: List<MatchingReport>) {
  <div class="matching">
    <h3>
      "{matches.size.with_noun("matching report", "matching reports")} will be confirmed with it"
    </h3>
    <ul tabindex="0" aria-label="Matching reports">
      for other in matches key other.version.id {
        <li>
          <strong>{other.reporter}</strong>
          if not other.note.is_blank() { <p class="note">{other.note}</p> }
        </li>
      }
    </ul>
  </div>
}

view ReasonField() {
  <div><label>"Reason" <textarea name="reason" rows="2"></textarea></label></div>
}
