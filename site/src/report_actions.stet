// A report's buttons, and the questions that they ask.
import calls
import widgets/dialog
import ../../share/editions { full_name }
import ../../src/access { ReportAction }
import ../../src/matching { MatchingReport }
import ../../src/report_lists { ListedReport }
import ../../src/reports
import ../../src/verdicts { ReportVersion }
import ./parts { FormDialog }
import ./verdict_forms { ConfirmForm, RejectForm, ReopenForm }

table verb(action: ReportAction) -> Str {
  :confirm  => "Confirm"
  :reject   => "Reject"
  :reopen   => "Reopen"
  :withdraw => "Withdraw"
  :delete   => "Delete"
}

fn question(action: ReportAction) -> Text { "{verb(action)} this report?" }

fn summary(report: ListedReport) -> Text {
  game = full_name(report.title, report.edition)
  ran = if report.outcome is :good { "runs" } else { "doesn't run" }
  "{report.reporter} says that {game} {ran} on build {report.build}."
}

// The actions that have a form. The matches don't follow other people's changes, or a report could
// be confirmed unread.
type VerdictForm = confirm(matches: List<MatchingReport>) | reject | reopen

table VerdictForm.action(self) -> ReportAction {
  :confirm(_) => :confirm
  :reject     => :reject
  :reopen     => :reopen
}

pub view ReportActions(report: ListedReport) {
  // This isn't in a form's own view, where it would miss a change from before that opened.
  live decision =
    calls.deciding_on(ReportVersion { id: report.id, verdict_count: report.verdicts.size })
  var open: VerdictForm? = none

  fn begin(action: ReportAction) {
    match action {
      :confirm => await open_confirm_form()
      :reject => @open = :reject
      :reopen => @open = :reopen
      :withdraw => if await is_sure(action, report) { await Server.reports.withdraw(report.id) }
      :delete => if await is_sure(action, report) { await Server.reports.delete(report.id) }
    }
  }

  fn open_confirm_form() {
    matches = await Server.matching.list(report.id)

    // They may have opened another of its forms while that was on its way.
    if @open is none { @open = :confirm(matches) }
  }

  if not report.actions.is_empty() {
    <div class="row report-actions">
      for action in report.actions key action {
        <button
          class="small"
          class.ghost={action is not :confirm | :reject}
          aria-label="{verb(action)} {report.reporter}'s report on build {report.build}"
          on.click={await begin(action)}
        >
          {verb(action)}
        </button>
      }
    </div>
  }
  if @open is some(opened) {
    <FormDialog title={question(opened.action())} on.close={@open = none}>
      <p class="summary">{summary(report)}</p>
      match opened {
        :confirm(matches) => <ConfirmForm
          seen={@decision.seen}
          matches={matches}
          on.close={@open = none}
        />
        :reject => <RejectForm seen={@decision.seen} on.close={@open = none}/>
        :reopen => <ReopenForm seen={@decision.seen} on.close={@open = none}/>
      }
    </FormDialog>
  }
}

fn is_sure(action: ReportAction, report: ListedReport) -> Bool {
  await dialog.confirm(
    question(action),
    detail: summary(report),
    accept: verb(action),
    is_destructive: true,
  )
}
