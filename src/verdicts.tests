import tasks
import server/scenarios { TestClient, anonymous, kill, start }
import ./account { joined, signed_in }
import ./games { add_edition }
import ./main { play }
import ./people { invited }
import ./report_lists { ListedReport }
import ./reports { reported, reporting, reports_on, star_courier }

with scenarios

pub fn as_seen(listed: ListedReport) -> Seen<ReportVersion> {
  Seen.of(ReportVersion { id: listed.id, verdict_count: listed.verdicts.size })
}

pub fn confirming(listed: ListedReport) -> calls.ExportCall<()> {
  Server.verdicts.confirm(as_seen(listed), "")
}

fn attempt(client: TestClient, listed: ListedReport, action: ReportAction) {
  client.send(match action {
    :confirm => confirming(listed)
    :reject => Server.verdicts.reject(as_seen(listed), "It ran for me.")
    :reopen => Server.verdicts.reopen(as_seen(listed), "Worth another look.")
    :withdraw => Server.reports.withdraw(listed.id)
    :delete => Server.reports.delete(listed.id)
  })
}

// What each person may do to Ann's report, as NOTES.md has it. Ann is a tester too.
table expected_actions(name: Str, standing: Standing) -> List<ReportAction> {
  "ann"              | :waiting  => [:withdraw]
  "tess" or "author" | :waiting  => [:confirm, :reject]
  "author"           | :rejected => [:reopen, :delete]
  "tess" or "author" | _         => [:reopen]
  _                  | _         => []
}

test "each person is offered just what they may do to a report, and the rest is refused" {
  play(() => {
    (usa, (ann, _), (tess, _), _) =
      (star_courier(), invited("ann", :tester), invited("tess", :tester), joined("bo"))
    first = reported(ann, usa, 1, :bad)
    standing = each(Standing.waiting, Standing.confirmed, Standing.rejected)
    if standing != :waiting {
      attempt(tess, first, if standing is :confirmed { :confirm } else { :reject })
    }

    for name in ["ann", "bo", "tess", "author", "visitor"] {
      client = if name == "visitor" { anonymous() } else { signed_in(name) }
      listed = copy reports_on(usa, client)[0]
      expect listed.standing == standing and listed.actions == expected_actions(name, standing)
      for action in ReportAction.all.filter(it => not listed.actions.has(it)) {
        expect attempt(client, listed, action) fails e and e.kind is :forbidden | :signed_out
      }
    }
  })
}

test "a report that was rejected and reopened can't be withdrawn, even after a restart" {
  play(() => {
    (usa, bo, (tom, _)) = (star_courier(12), joined("bo"), invited("tom", :tester))
    made = reported(bo, usa, 6, :good)
    attempt(tom, made, :reject)
    attempt(tom, reports_on(usa)[0], :reopen)
    expect attempt(bo, made, :withdraw) fails e and e.kind is :forbidden
    kill()
    start([])
    expect attempt(bo, made, :withdraw) fails e and e.kind is :forbidden
    expect reports_on(usa)[0].verdicts.map(it => it.standing) == [:rejected, :waiting]
  })
}

test "not even the author confirms their own report" {
  play(() => {
    (usa, author) = (star_courier(), signed_in("author"))
    expect author.send(confirming(reported(author, usa, 1, :good))) fails e
      and e.message == "Another tester has to give the verdict on your own report."
  })
}

test "of two testers who confirm opposite reports at once, one succeeds" {
  play(() => {
    (usa, testers) = (star_courier(), [invited("tess", :tester).0, invited("uli", :tester).0])
    made = [reported(joined("ann"), usa, 1, :good), reported(joined("bo"), usa, 1, :bad)]
    simulate(only: [], () => {
      replies = tasks.map_index(2, i => testers[i].post_call(confirming(made[i])))
      expect replies.count(reply => reply.contains("says the opposite")) == 1
      expect reports_on(usa).count(it => it.standing is :confirmed) == 1
    })
  })
}

test "the opposite can be confirmed on another build or edition, or after a reopening" {
  play(() => {
    (usa, author, ann, bo) = (star_courier(), signed_in("author"), joined("ann"), joined("bo"))
    author.send(confirming(reported(ann, usa, 3, :good)))
    author.send(confirming(reported(bo, add_edition(author, "Star Courier", :japan), 3, :bad)))
    author.send(confirming(reported(bo, usa, 2, :bad)))

    contrary = reported(bo, usa, 3, :bad)
    expect contrary.is_contradicted
    attempt(author, reports_on(usa)[1], :reopen)
    author.send(confirming(contrary))
    expect reports_on(usa).map(it => it.standing) == [:confirmed, :waiting, :confirmed]
  })
}

test "a late verdict is refused, even if the report has been reopened since" {
  play(() => {
    (usa, author, (tess, _)) = (star_courier(), signed_in("author"), invited("tess", :tester))
    as_it_was = reported(joined("ann"), usa, 1, :good)
    attempt(author, as_it_was, :reject)
    expect tess.send(confirming(as_it_was)) fails e
      and e.message == "A tester has already rejected this report."
    attempt(author, reports_on(usa)[0], :reopen)
    expect tess.send(confirming(as_it_was)) fails e and e.code == "changed_elsewhere"
  })
}

test "a demoted tester's verdicts stand, and they can give no more" {
  play(() => {
    (usa, ann, (tess, tess_id)) = (star_courier(), joined("ann"), invited("tess", :tester))
    tess.send(confirming(reported(ann, usa, 1, :good)))
    signed_in("author").send(Server.people.set_role(tess_id, :player))
    expect tess.send(confirming(reported(ann, usa, 2, :good))) fails e
      and e.message == "Only a tester can give a verdict."
    expect reports_on(usa).map(it => it.standing) == [:waiting, :confirmed]
  })
}

test "a rejected report isn't reopened while its player has another on that build" {
  play(() => {
    (usa, ann, author) = (star_courier(), joined("ann"), signed_in("author"))
    attempt(author, reported(ann, usa, 1, :good), :reject)
    second = reported(ann, usa, 1, each(:good, :bad))
    is_confirmed = each(false, true)
    if is_confirmed { attempt(author, second, :confirm) }
    first = copy reports_on(usa)[1]
    expect attempt(author, first, :reopen) fails e
      and e.message
        == "This player has another report on this build. A tester has to reject that one first."

    if is_confirmed { attempt(author, reports_on(usa)[0], :reopen) }
    attempt(author, reports_on(usa)[0], :reject)
    attempt(author, first, :reopen)
    expect reports_on(usa).map(it => it.standing) == [:rejected, :waiting]
  })
}

test "if a report is reopened just as its player makes it again, only one of them succeeds" {
  play(() => {
    (usa, ann, author) = (star_courier(), joined("ann"), signed_in("author"))
    attempt(author, reported(ann, usa, 1, :good), :reject)
    clients = [ann, author]
    requests = [
      reporting(usa, 1, :good),
      Server.verdicts.reopen(as_seen(reports_on(usa)[0]), "It may be."),
    ]
    simulate(only: [], () => {
      replies = tasks.map_index(2, i => clients[i].post_call(requests[i]))
      expect replies[0].contains("You've already reported")
        != replies[1].contains("has another report")
      expect reports_on(usa).count(it => it.standing is :waiting) == 1
    })
  })
}

test "a player can't keep a verdict from being reopened by having 50 reports waiting" {
  play(() => {
    (usa, ann, author) = (star_courier(52), joined("ann"), signed_in("author"))
    attempt(author, reported(ann, usa, 52, :good), each(:confirm, :reject))
    for build in 1..=50 { ann.send(reporting(usa, build, :good)) }
    attempt(author, reports_on(usa)[0], :reopen)
    expect author.send(Server.account.viewer()).reports_to_review == 51
    expect ann.send(reporting(usa, 51, :good)) fails e and e.message.contains("50 reports waiting")
  })
}

test "a player can have 50 reports waiting, and may make a rejected one again" {
  play(() => {
    (usa, ann) = (star_courier(51), joined("ann"))
    for build in 1..=50 { ann.send(reporting(usa, build, :good)) }
    expect ann.send(reporting(usa, 51, :good)) fails e and e.message.contains("50 reports waiting")
    attempt(signed_in("author"), reports_on(usa)[0], :reject)
    ann.send(reporting(usa, 50, :bad))
  })
}
