import test_tabs { css, open_tab }
import server/scenarios { anonymous }
import ./account { signed_in }
import ./main { play }

with scenarios

test "visitors see the builds, newest first, and none is listed twice" with test_tabs {
  play(() => {
    author = signed_in("author")
    author.send(Server.builds.add(10, BuildDetails { changes: "Faster sound" }))
    author.send(Server.builds.add(9, BuildDetails { changes: "First release" }))
    expect author.send(Server.builds.add(9, BuildDetails { changes: "Again" })) fails e
      and e.message == "Build 9 is already listed."
    expect open_tab("/builds").texts(css("main li")) == ["10: Faster sound", "9: First release"]
  })
}
