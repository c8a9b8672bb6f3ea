import server/access_test { Customer }
import server/scenarios { Reply, TestClient, anonymous }
import server/two_worlds
import ./builds { BuildDetails }
import ./main { play }
import ./matching
import ./pasting
import ./people
import ./queue
import ./report_lists { ListedReport }
import ./reports
import ./steps
import ./verdicts
import ./helpers/accounts { invited, joined, signed_in }
import ./helpers/own_searches { sending_now }
import ./helpers/results {
  act_on, as_seen, confirming, get_confirmed, report_on, reported, reporting, reports_on,
}
import ./helpers/scenes { Scene, add_edition, delete_build, moss_knight, star_courier }

// This fails if a user can see or change what's another's, or use what's only for the author. It
// finds each export by itself. What's listed here is meant for everyone.
test "each route keeps users apart" with scenarios {
  set_time_limit(5m)
  access_test.run(play, set_up_users, [
    :shared("/_calls/account/join"),
    :shared("/_calls/reset/*"),
    :shared("/_calls/compatibility/* /_calls/regressions/*"),
    :shared("/_calls/builds/list /_calls/builds/newest"),
    :shared("/_calls/games/edition /_calls/report_lists/on_edition /_calls/reports/add"),
    :shared_input("/_calls/steps/* /_calls/searches/*", "edition_id"),
    :shared_input("/_calls/sending/send", "id"),
  ])
}

// The test above lets a `:shared` route send anything. This one plays a scene twice, changing only
// a secret, and fails if any route then sends an outsider something different.
test "only the author can tell what someone's email address is" with scenarios {
  set_time_limit(5m)
  two_worlds.run(play, worlds => {
    (author, (bo, _)) = (signed_in("author"), invited("bo", :tester))
    _ = worlds.secretly_either(
      owner: author,
      outsiders: [bo, anonymous()],
      () => author.post_call(Server.people.invite("Ann", "ann@example.com", :player)),
      () => author.post_call(Server.people.invite("Ann", "amy@example.com", :player)),
    )
    _ = bo.send(reporting(star_courier(), 1, :good))
    take_steps(1, author, bo)
    expect bo.send(Server.pasting.add_editions("Moss Knight | USA")) fails e
      and e.kind is :forbidden
  })
}

// Above, the address is someone's who has done nothing. Here their name is on reports and a
// verdict.
test "a report or a verdict doesn't give away its maker's email address" with scenarios {
  set_time_limit(5m)

  // An outsider would be given Ann's password from the scene. The test above covers signing in.
  except_sign_in: [Str] = ["POST /_calls/account/sign_in"]
  two_worlds.run(play, worlds => {
    (author, (bo, _), usa) = (signed_in("author"), invited("bo", :tester), star_courier())
    bos_report = reported(bo, usa, 1, :good)
    _ = worlds.secretly_either(
      owner: author,
      outsiders: [bo, anonymous()],
      () => take_part_as("ann", bos_report),
      () => take_part_as("amy", bos_report),
    )
    expect bo.send(Server.verdicts.reject(as_seen(bos_report), "No.")) fails e
      and e.kind is :forbidden
    (anns_dispute, anns_other) = (report_on(usa, 1, "Ann"), report_on(usa, 3, "Ann"))
    expect bo.send(Server.reports.withdraw(anns_other.id)) fails e and e.kind is :forbidden
    expect bo.send(confirming(anns_dispute)) fails e and e.kind is :invalid
    authors = reported(author, usa, 3, :bad)
    expect bo.send(Server.matching.list(authors.id)).map(it => it.reporter[..]) == ["Ann"]
    expect bo.send(confirming(authors, [anns_other])) == 2
    take_steps(1, author, bo)
    expect bo.send(Server.pasting.add_editions("Moss Knight | USA")) fails e
      and e.kind is :forbidden
  }, except: except_sign_in)
}

test "nobody else can tell that a person has taken a step" with scenarios {
  set_time_limit(5m)
  except_sign_in: [Str] = ["POST /_calls/account/sign_in"]
  two_worlds.run(play, worlds => {
    Scene { usa, ann, bo, tom, author } = moss_knight()

    // With her step on 126, this would name the culprit.
    _ = ann.send(reporting(usa, 127, :bad))
    _ = worlds.secretly(owner: ann, outsiders: [bo, tom, author, anonymous()], () => {
      _ = ann.send(Server.steps.add(usa, 130, :untestable))
      ann.post_call(Server.steps.add(usa, 126, :good))
    })

    for outsider in [bo, tom, author, anonymous()] { _ = reports_on(usa, outsider) }
    _ = bo.send(Server.steps.add(usa, 126, :bad))
    bo.send(sending_now(bo, usa))
    delete_build(author, 130)
    _ = author.send(Server.pasting.add_editions("Moss Knight | Japan"))
  }, except: except_sign_in)
}

// Ann becomes a tester under this mailbox, confirms a report, disputes it, and makes another.
fn take_part_as(mailbox: Str, judged: ListedReport) -> Reply {
  (ann, _) = invited(mailbox, :tester, called: "Ann")
  act_on(ann, judged, :confirm)
  _ = ann.send(reporting(judged.edition_id, 1, :bad))
  ann.post_call(reporting(judged.edition_id, 3, :bad))
}

// A route that's added to one of these files is taken to be the author's, unless it's excepted.
const only_for_the_author = """
  /_calls/people/* /_calls/builds/* /_calls/games/* /_calls/pasting/* /_calls/reports/delete
  except /_calls/builds/list /_calls/builds/newest /_calls/games/edition
  """

// This is called for each of two users, on one server.
fn set_up_users(name: Str) -> Customer {
  (player, signed_out, author) = (joined(name), joined("old-{name}"), signed_in("author"))
  expect signed_out.post("/_calls/sign_out", "").status() == 204
  ((tester, _), (leaver, leaver_id)) =
    (invited("tester-{name}", :tester), invited("left-{name}", :tester))
  first_build = name.size * 100  // The two names differ in length.
  _ = author.send(Server.pasting.add_builds([0, 1, 2, 3].map(i => "{first_build + i}").join("\n")))
  take_steps(first_build, author, player)
  make_reports(name, first_build, author, player, leaver)
  Customer {
    people: [player],
    staff: [copy author, copy tester],  // They may act on every player's reports.
    staff_only: ["/_calls/queue/* /_calls/matching/* /_calls/verdicts/* {only_for_the_author}"],
    refused: [(signed_out, "/_calls/account/my_name"), (tester, only_for_the_author)],
    leavers: [(leaver, author.new_call(Server.people.set_disabled(leaver_id, true)))],
  }
}

// Sends each call about reports once, as an example for the test, and leaves one of each standing.
fn make_reports(
  name: Str,
  first_build: Int,
  author: TestClient,
  player: TestClient,
  leaver: TestClient,
) {
  edition_id = add_edition(author, "Game {first_build}")
  for i in 0..=3 {
    _ = reported(player, edition_id, first_build + i, :good, "By {name}")
  }

  for i in 1..=3 {
    act_on(author, report_on(edition_id, first_build + i), :reject)
  }

  act_on(author, report_on(edition_id, first_build + 2), :delete)
  act_on(author, report_on(edition_id, first_build + 3), :reopen)
  authors = reported(author, edition_id, first_build + 3, :good, "By {name}'s author")
  expect leaver.send(Server.matching.list(authors.id)).size == 1
  act_on(leaver, authors, :confirm)
  _ = reported(leaver, edition_id, first_build, :good)
  fixed = BuildDetails { changes: "", download: "https://emulator.example", is_available: false }
  _ = author.send(
    Server.builds.update(first_build, calls.Edit.of(BuildDetails { changes: "" }, fixed))
  )
  _ = author.send(Server.queue.list(1))
  _ = author.send(Server.pasting.add_editions("Game {first_build} | Japan"))
}

// Searches three builds, sends the result, and leaves a step that its report outranks.
fn take_steps(first_build: Int, author: TestClient, player: TestClient) {
  edition_id = add_edition(author, "Broken game {first_build}")
  get_confirmed(player, edition_id, [(first_build, :good), (first_build + 2, :bad)])
  _ = player.send(Server.steps.add(edition_id, first_build + 1, :good))
  player.send(sending_now(player, edition_id))
  _ = player.send(Server.steps.add(edition_id, first_build + 1, :bad))
}
