// Every build, newest first.
import ../../src/builds
import ./layout { Shell }

view BuildsScreen() at "/builds" in Shell {
  live listed = await Server.builds.list()

  <title>"Builds"</title>
  <h1>"Builds"</h1>
  <ul class="list">
    for build in @listed { <li>"{build.number}: {build.details.changes}"</li> }
  </ul>
}
