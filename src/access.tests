import server/access_test { Customer }
import server/scenarios { anonymous }
import server/two_worlds
import ./account { joined, signed_in }
import ./builds { BuildDetails }
import ./games { add_edition }
import ./main { play }
import ./people { invited }
import ./reports { reported }

// This fails if a user can see or change what's another's, or use what's only for the author. It
// finds each export by itself. What's listed here is meant for everyone.
test "each route keeps users apart" with scenarios {
  set_time_limit(5m)
  access_test.run(play, set_up_users, [
    :shared("/_calls/account/join"),
    :shared("/_calls/reset/*"),
    :shared("/_calls/builds/list /_calls/builds/newest"),
    :shared("/_calls/games/edition /_calls/report_lists/on_edition /_calls/reports/add"),
  ])
}

// The test above lets a `:shared` route send anything. This one plays a scene twice, changing only
// a secret, and fails if any route then sends an outsider something different.
test "only the author can tell what someone's email address is" with scenarios {
  set_time_limit(5m)
  two_worlds.run(play, worlds => {
    (author, (bo, _)) = (signed_in("author"), invited("bo", :tester))
    _ = worlds.secretly_either(
      owner: author,
      outsiders: [bo, anonymous()],
      () => author.post_call(Server.people.invite("Ann", "ann@example.com", :player)),
      () => author.post_call(Server.people.invite("Ann", "amy@example.com", :player)),
    )
  })
}

// A route that's added to one of these files is taken to be the author's, unless it's excepted.
const only_for_the_author = """
  /_calls/people/* /_calls/builds/* /_calls/games/*
  except /_calls/builds/list /_calls/builds/newest /_calls/games/edition
  """

// This is called for each of two users, on one server.
fn set_up_users(name: Str) -> Customer {
  (player, signed_out, author) = (joined(name), joined("old-{name}"), signed_in("author"))
  expect signed_out.post("/_calls/sign_out", "").status() == 204
  ((tester, _), (leaver, leaver_id)) =
    (invited("tester-{name}", :tester), invited("left-{name}", :tester))
  build = name.size  // The two names differ in length.
  author.send(Server.builds.add(build, BuildDetails { changes: "" }))
  edition_id = add_edition(author, "Game {build}")
  _ = reported(player, edition_id, build, :good, "Seen by {name}")
  _ = reported(leaver, edition_id, build, :good)
  Customer {
    people: [player],
    staff: [copy author, copy tester],  // They may act on every player's reports.
    staff_only: [only_for_the_author],
    refused: [(signed_out, "/_calls/account/my_name"), (tester, only_for_the_author)],
    leavers: [(leaver, author.new_call(Server.people.set_disabled(leaver_id, true)))],
  }
}
