import tasks
import server/scenarios { anonymous, kill, start }
import ./builds
import ./games { EditionDetails }
import ./main { play }
import ./report_lists
import ./helpers/accounts { joined, signed_in }
import ./helpers/results { reported, reporting, reports_on }
import ./helpers/scenes { add_edition, star_courier }

with scenarios

test "a report is listed under its own edition, and only its player can withdraw it" {
  play(() => {
    (usa, ann, author) = (star_courier(), joined("ann"), signed_in("author"))
    japan = add_edition(author, "Star Courier", :japan)
    id = reported(ann, usa, 2, :bad).id
    expect reports_on(usa).map(it => (it.reporter[..], it.build, it.outcome)) == [("ann", 2, :bad)]
    expect reports_on(japan).is_empty()

    expect author.send(Server.reports.withdraw(id)) fails e
      and e.message == "You can only withdraw your own report."
    ann.send(Server.reports.withdraw(id))
    expect reports_on(usa).is_empty()
  })
}

test "a report needs an account, a listed build, and the edition as it is now" {
  play(() => {
    (usa, ann) = (star_courier(), joined("ann"))
    expect anonymous().send(reporting(usa, 1, :good)) fails e and e.kind is :signed_out
    expect ann.send(reporting(usa, 4, :good)) fails e
      and e.message == "The author hasn't listed build 4."

    begun_earlier = reporting(usa, 1, :good)
    was = EditionDetails { title: "Star Courier" }
    _ = signed_in("author")
      .send(Server.games.update(usa, calls.Edit.of(was, EditionDetails { ..was, region: :japan })))
    expect ann.send(begun_earlier) fails e and e.code == "changed_elsewhere"
  })
}

test "of three reports that a player sends at once on one build, one is saved" {
  play(() => {
    (usa, ann) = (star_courier(), joined("ann"))
    replies = tasks.map_index(3, _ => ann.post_call(reporting(usa, 1, :good)))
    expect replies.count(
      reply => reply.contains("You've already reported on this edition with build 1.")
    ) == 2
    expect reports_on(usa).size == 1
  })
}

test "a report is saved once, even if the server crashes or its disk fails" {
  play(() => {
    (usa, ann) = (star_courier(), joined("ann"))
    (same_call, call) = (ann.with_header("idempotency-key", "k1"), reporting(usa, 1, :good))
    _ = simulate(() => same_call.post_call(call))
    kill()
    start([])
    _ = same_call.send(call)
    expect reports_on(usa).size == 1
  })
}

test "an edition that has reports keeps its region and revision, and it and the build stay listed" {
  play(() => {
    (usa, author) = (star_courier(), signed_in("author"))
    _ = reported(joined("ann"), usa, 1, :good)
    shown = author.send(Server.games.edition(usa)).this
    was = shown.details
    for changed in [
      EditionDetails { ..was, region: :japan },
      EditionDetails { ..was, revision: "Rev 1" },
    ] {
      expect author.send(Server.games.update(usa, calls.Edit.of(was, changed))) fails e
        and e.message.contains("Add another edition instead.")
    }

    expect author.send(Server.games.delete(Seen.of(shown))) fails e
      and e.message == "This edition has reports, so it can't be deleted."
    build = builds.ListedBuild { number: 1, details: builds.BuildDetails { changes: "Change 1" } }
    expect author.send(Server.builds.delete(Seen.of(build))) fails e
      and e.message.contains("Mark it unavailable instead.")
    _ = author.send(Server.games.update(usa, calls.Edit.of(was, EditionDetails {
      ..was,
      serial: "SC-1",
    })))
  })
}

test "the second page of reports starts where the first one ends" {
  play(() => {
    (usa, ann) = (star_courier(22), joined("ann"))
    for build in reverse 1..=22 { _ = ann.send(reporting(usa, build, :good)) }
    first = ann.send(Server.report_lists.on_edition(usa, each(1, 0, Int.min_value())))
    expect (first.total, first.page_count, first.items.size, first.items[19].build)
      == (22, 2, 20, 3)
    expect ann.send(Server.report_lists.on_edition(usa, 99)).items.map(it => it.build) == [2, 1]
    expect ann.send(Server.report_lists.mine(2)).items.map(it => it.build) == [21, 22]
  })
}
