// Making reports, finding them, and giving verdicts on them.
import calls { Seen }
import server/scenarios { TestClient, anonymous }
import ../access { ReportAction }
import ../builds { BuildNumber }
import ../games
import ../report { Note, Outcome, Standing }
import ../report_lists { ListedReport }
import ../reports
import ../searches { OwnMove }
import ../verdicts { Reason, ReportVersion }
import ./accounts { signed_in }

// The call that the form for a report would make.
pub fn reporting(
  edition_id: Str,
  build: BuildNumber,
  outcome: Outcome,
  note: Note = "",
) -> calls.ExportCall<OwnMove> {
  seen = Seen.of(anonymous().send(Server.games.edition(edition_id)).this)
  Server.reports.add(seen, build, outcome, note)
}

// Makes a report, and returns it as its player sees it.
pub fn reported(
  player: TestClient,
  edition_id: Str,
  build: BuildNumber,
  outcome: Outcome,
  note: Note = "",
) -> ListedReport {
  _ = player.send(reporting(edition_id, build, outcome, note))
  copy player.send(Server.report_lists.mine(1)).items[0]
}

// The first page of them, with the latest builds first.
pub fn reports_on(edition_id: Str, reader: TestClient = anonymous()) -> List<ListedReport> {
  reader.send(Server.report_lists.on_edition(edition_id, 1)).items
}

// The one report on that build. If there are several, name its player.
pub fn report_on(edition_id: Str, build: Int, player: Str? = none) -> ListedReport {
  found = reports_on(edition_id)
    .filter(it => it.build == build and (player is none or player == it.reporter))
  [only] = found else panic("there isn't just one such report")
  only
}

// That report, as it is now.
pub fn current(made: ListedReport) -> ListedReport {
  copy (reports_on(made.edition_id).first_where(it => it.id == made.id) else panic("it has gone"))
}

// What each verdict on each of these reports said.
pub fn histories(made: [ListedReport]) -> List<List<Standing>> {
  made.map(it => current(it).verdicts.map(verdict => verdict.standing))
}

fn version_of(listed: ListedReport) -> ReportVersion {
  ReportVersion { id: listed.id, verdict_count: listed.verdicts.size }
}

pub fn as_seen(listed: ListedReport) -> Seen<ReportVersion> { Seen.of(version_of(listed)) }

// The call from a form that listed `others`, for a test of matches, a race or a refusal.
pub fn confirming(chosen: ListedReport, others: [ListedReport] = []) -> calls.ExportCall<Int> {
  Server.verdicts.confirm(as_seen(chosen), others.map(version_of), "")
}

// Does this to a report, as it was when it was listed.
pub fn act_on(
  client: TestClient,
  listed: ListedReport,
  action: ReportAction,
  reason: Reason = "Worth another look.",
) {
  match action {
    :confirm => {
      count = client.send(confirming(listed))
      expect count == 1
    }
    :reject => client.send(Server.verdicts.reject(as_seen(listed), reason))
    :reopen => client.send(Server.verdicts.reopen(as_seen(listed), reason))
    :withdraw => client.send(Server.reports.withdraw(listed.id))
    :delete => client.send(Server.reports.delete(listed.id))
  }
}

// The player reports each result, and the tester confirms it. With no tester, the author does.
pub fn get_confirmed(
  player: TestClient,
  edition_id: Str,
  results: [(Int, Outcome)],
  tester: TestClient? = none,
) {
  confirmer = tester else signed_in("author")
  for (build, outcome) in results {
    act_on(confirmer, reported(player, edition_id, build, outcome), :confirm)
  }
}
