import tasks
import server/scenarios { anonymous, kill, start }
import ./account
import ./main { play }
import ./people
import ./report_lists { ListedReport }
import ./helpers/accounts { invited, joined, signed_in }
import ./helpers/results {
  act_on, as_seen, confirming, current, get_confirmed, histories, report_on, reported, reporting,
  reports_on,
}
import ./helpers/scenes { Scene, add_edition, moss_knight, star_courier }

with scenarios

// What each person may do to Ann's report, as NOTES.md has it. Ann is a tester too.
table expected_actions(name: Str, standing: Standing) -> List<ReportAction> {
  "ann"              | :waiting  => [:withdraw]
  "tess" or "author" | :waiting  => [:confirm, :reject]
  "author"           | :rejected => [:reopen, :delete]
  "tess" or "author" | _         => [:reopen]
  _                  | _         => []
}

test "each person is offered just what they may do to a report, and the rest is refused" {
  play(() => {
    (usa, (ann, _), (tess, _), _) =
      (star_courier(), invited("ann", :tester), invited("tess", :tester), joined("bo"))
    first = reported(ann, usa, 1, :bad)
    standing = each(Standing.waiting, Standing.confirmed, Standing.rejected)
    if standing != :waiting {
      act_on(tess, first, if standing is :confirmed { :confirm } else { :reject })
    }

    for name in ["ann", "bo", "tess", "author", "visitor"] {
      client = if name == "visitor" { anonymous() } else { signed_in(name) }
      [listed] = reports_on(usa, client) else panic("there's just Ann's")
      expect listed.standing == standing and listed.actions == expected_actions(name, standing)
      for action in ReportAction.all.filter(it => not listed.actions.has(it)) {
        expect act_on(client, listed, action) fails e and e.kind is :forbidden | :signed_out
      }
    }
  })
}

test "a report that was rejected and reopened can't be withdrawn, even after a restart" {
  play(() => {
    (usa, bo, (tom, _)) = (star_courier(12), joined("bo"), invited("tom", :tester))
    made = reported(bo, usa, 6, :good)
    act_on(tom, made, :reject)
    act_on(tom, current(made), :reopen)
    expect act_on(bo, made, :withdraw) fails e and e.kind is :forbidden
    kill()
    start([])
    expect act_on(bo, made, :withdraw) fails e and e.kind is :forbidden
    expect histories([made]) == [[:rejected, :waiting]]
  })
}

test "not even the author confirms their own report" {
  play(() => {
    (usa, author) = (star_courier(), signed_in("author"))
    expect author.send(confirming(reported(author, usa, 1, :good))) fails e
      and e.message == "Another tester has to give the verdict on your own report."
  })
}

test "of two testers who confirm opposite reports at once, one succeeds" {
  play(() => {
    (usa, testers) = (star_courier(), [invited("tess", :tester).0, invited("uli", :tester).0])
    made = [reported(joined("ann"), usa, 1, :good), reported(joined("bo"), usa, 1, :bad)]
    simulate(only: [], () => {
      replies = tasks.map_index(2, i => testers[i].post_call(confirming(made[i])))
      expect replies.count(reply => reply.contains("says the opposite")) == 1
      expect reports_on(usa).count(it => it.standing is :confirmed) == 1
    })
  })
}

test "the opposite can be confirmed on another build or edition, or after a reopening" {
  play(() => {
    (usa, author, ann, bo) = (star_courier(), signed_in("author"), joined("ann"), joined("bo"))
    get_confirmed(ann, usa, [(3, :good)])
    get_confirmed(bo, add_edition(author, "Star Courier", :japan), [(3, :bad)])
    get_confirmed(bo, usa, [(2, :bad)])

    contrary = reported(bo, usa, 3, :bad)
    expect contrary.is_contradicted
    act_on(author, report_on(usa, 3, "ann"), :reopen)
    act_on(author, contrary, :confirm)
    expect reports_on(usa).map(it => it.standing) == [:confirmed, :waiting, :confirmed]
  })
}

test "a late verdict is refused, even if the report has been reopened since" {
  play(() => {
    (usa, author, (tess, _)) = (star_courier(), signed_in("author"), invited("tess", :tester))
    as_it_was = reported(joined("ann"), usa, 1, :good)
    act_on(author, as_it_was, :reject)
    expect tess.send(confirming(as_it_was)) fails e
      and e.message == "A tester has already rejected this report."
    act_on(author, current(as_it_was), :reopen)
    expect tess.send(confirming(as_it_was)) fails e and e.code == "changed_elsewhere"
  })
}

test "a demoted tester's verdicts stand, and they can give no more" {
  play(() => {
    (usa, ann, (tess, tess_id)) = (star_courier(), joined("ann"), invited("tess", :tester))
    get_confirmed(ann, usa, [(1, :good)], tester: tess)
    _ = signed_in("author").send(Server.people.set_role(tess_id, :player))
    expect tess.send(confirming(reported(ann, usa, 2, :good))) fails e
      and e.message == "Only a tester can give a verdict."
    expect reports_on(usa).map(it => it.standing) == [:waiting, :confirmed]
  })
}

test "a rejected report isn't reopened while its player has another on that build" {
  play(() => {
    (usa, ann, author) = (star_courier(), joined("ann"), signed_in("author"))
    first = reported(ann, usa, 1, :good)
    act_on(author, first, :reject)
    second = reported(ann, usa, 1, each(:good, :bad))
    is_confirmed = each(false, true)
    if is_confirmed { act_on(author, second, :confirm) }
    expect act_on(author, current(first), :reopen) fails e
      and e.message
        == "This player has another report on this build. A tester has to reject that one first."

    if is_confirmed { act_on(author, current(second), :reopen) }
    act_on(author, current(second), :reject)
    act_on(author, current(first), :reopen)
    expect reports_on(usa).map(it => it.standing) == [:rejected, :waiting]
  })
}

test "if a report is reopened just as its player makes it again, only one of them succeeds" {
  play(() => {
    (usa, ann, author) = (star_courier(), joined("ann"), signed_in("author"))
    act_on(author, reported(ann, usa, 1, :good), :reject)
    requests = [
      ann.new_call(reporting(usa, 1, :good)),
      author.new_call(Server.verdicts.reopen(as_seen(report_on(usa, 1)), "It may be.")),
    ]
    simulate(only: [], () => {
      replies = tasks.map_index(2, i => requests[i].send())
      expect replies[0].contains("You've already reported")
        != replies[1].contains("has another report")
      expect reports_on(usa).count(it => it.standing is :waiting) == 1
    })
  })
}

test "a player can't keep a verdict from being reopened by having 50 reports waiting" {
  play(() => {
    (usa, ann, author) = (star_courier(52), joined("ann"), signed_in("author"))
    act_on(author, reported(ann, usa, 52, :good), each(:confirm, :reject))
    for build in 1..=50 { _ = ann.send(reporting(usa, build, :good)) }
    act_on(author, report_on(usa, 52), :reopen)
    expect author.send(Server.account.viewer()).reports_to_review == 51
    expect ann.send(reporting(usa, 51, :good)) fails e and e.message.contains("50 reports waiting")
  })
}

test "a player can have 50 reports waiting, and may make a rejected one again" {
  play(() => {
    (usa, ann) = (star_courier(51), joined("ann"))
    for build in 1..=50 { _ = ann.send(reporting(usa, build, :good)) }
    expect ann.send(reporting(usa, 51, :good)) fails e and e.message.contains("50 reports waiting")
    act_on(signed_in("author"), report_on(usa, 50), :reject)
    _ = ann.send(reporting(usa, 50, :bad))
  })
}

// Ann, Bo and Cy each report that Star Courier runs on build 2.
fn three_that_match(usa: Str) -> List<ListedReport> {
  ["ann", "bo", "cy"].map(name => reported(joined(name), usa, 2, :good))
}

test "whatever a caller lists, only other people's waiting matches are confirmed, and only once" {
  play(() => {
    (usa, author, (tom, _), di) =
      (star_courier(), signed_in("author"), invited("tom", :tester), joined("di"))
    made = three_that_match(usa)
    [anns, bos, cys] = made else panic("each made one")
    act_on(author, reported(di, usa, 2, :good), :reject)
    strays = [
      report_on(usa, 2, "di"),
      reported(di, usa, 2, :bad),
      reported(di, usa, 3, :good),
      reported(di, add_edition(author, "Star Courier", :japan), 2, :good),
      reported(tom, usa, 2, :good),
    ]

    expect tom.send(confirming(anns, strays + [anns, bos, bos])) == 2
    expect histories(made) == [[:confirmed], [:confirmed], []]
    expect histories(strays) == [[:rejected], [], [], [], []]

    // Another tester may confirm Tom's, and passes over those that are confirmed already.
    expect author.send(confirming(cys, (made + strays).map(current))) == 2
    expect histories(made) == [[:confirmed], [:confirmed], [:confirmed]]
    expect histories(strays) == [[:rejected], [], [], [], [:confirmed]]
  })
}

type Obstacle = own | demoted | withdrawn | confirmed | rejected | reopened

test "if the chosen report is refused, none of those that match it is confirmed" {
  play(() => {
    (usa, author, (tom, tom_id), di) =
      (star_courier(), signed_in("author"), invited("tom", :tester), joined("di"))
    (others, obstacle) = (three_that_match(usa), each(Obstacle.all))
    chosen = reported(if obstacle is :own { tom } else { di }, usa, 2, :good)
    match obstacle {
      :own => {}
      :demoted => _ = author.send(Server.people.set_role(tom_id, :player))
      :withdrawn => act_on(di, chosen, :withdraw)
      :confirmed => act_on(author, chosen, :confirm)
      :rejected | :reopened => act_on(author, chosen, :reject)
    }

    if obstacle is :reopened { act_on(author, current(chosen), :reopen) }
    expect tom.send(confirming(chosen, others)) fails e and match obstacle {
      :withdrawn => e.kind is :not_found
      :reopened => e.code == "changed_elsewhere"
      else => e.kind is :forbidden
    }

    expect histories(others) == [[], [], []]
  })
}

test "matching reports that dispute a confirmed one are refused, and a later match waits" {
  play(() => {
    Scene { usa, ann, bo, tom, .. } = moss_knight()
    get_confirmed(joined("di"), usa, [(130, :good)], tester: tom)
    disputes = [reported(ann, usa, 130, :bad), reported(bo, usa, 130, :bad)]
    for i, chosen in disputes {
      expect tom.send(confirming(chosen, [disputes[1 - i]])) fails e
        and e.message.starts_with("A confirmed report on this build says the opposite.")
    }

    expect histories(disputes + [reported(joined("cy"), usa, 130, :good)]) == [[], [], []]
  })
}

test "if two testers confirm the same reports at once, each report gets one verdict" {
  play(() => {
    (usa, testers) = (star_courier(), [invited("tom", :tester).0, invited("una", :tester).0])
    [anns, bos, cys] = three_that_match(usa) else panic("each made one")
    requests = [confirming(anns, [bos, cys]), confirming(bos, [anns, cys])]
    simulate(only: [], () => {
      replies = tasks.map_index(2, i => testers[i].post_call(requests[i]))
      expect replies.count(reply => reply.contains("already confirmed")) == 1
      winner = if replies[0].contains("already confirmed") { "una" } else { "tom" }
      expect reports_on(usa).map(it => it.verdicts.map(verdict => copy verdict.tester))
        == [[winner], [winner], [winner]]
    })
  })
}

test "a confirmation's verdicts are all saved once or none is, if the server or its disk fails" {
  play(() => {
    made = three_that_match(star_courier())
    [anns, bos, cys] = made else panic("each made one")
    same_call = signed_in("author").with_header("idempotency-key", "k1")
    call = confirming(anns, [bos, cys])
    _ = simulate(() => same_call.post_call(call))
    kill()
    start([])
    expect histories(made).count(it => it.is_empty()) is 0 | 3
    expect same_call.send(call) == 3
    expect histories(made) == [[:confirmed], [:confirmed], [:confirmed]]
  })
}
