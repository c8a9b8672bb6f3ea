// The builds and games that a scene starts from.
import calls { Edit, Seen }
import server/scenarios { TestClient }
import ../../share/editions { Region }
import ../builds { BuildDetails, BuildNumber, Changes, ListedBuild }
import ../games { EditionDetails, Revision, Title }
import ../pasting
import ./accounts { invited, joined, signed_in }
import ./results { get_confirmed }

// Lists the builds from 1 to `last_build`, and returns the id of Star Courier's USA edition.
pub fn star_courier(last_build: BuildNumber = 3) -> Text {
  author = signed_in("author")
  for number in 1..=last_build { add_build(author, number, "Change {number}") }
  add_edition(author, "Star Courier")
}

// Ann and Bo are players, and Tom is a tester. `usa` is the id of Moss Knight (USA).
pub data Scene { usa: Text, ann: TestClient, bo: TestClient, tom: TestClient, author: TestClient }

// Lists builds 100 to 160. Bo's reports confirm that Moss Knight is good on 120 and bad on 140.
pub fn moss_knight() -> Scene {
  (author, bo) = (signed_in("author"), joined("bo"))
  _ = author.send(Server.pasting.add_builds(List.filled_by(61, i => "{100 + i}").join("\n")))
  usa = add_edition(author, "Moss Knight")
  get_confirmed(bo, usa, [(120, :good), (140, :bad)])
  Scene { usa, ann: joined("ann"), bo, tom: invited("tom", :tester).0, author }
}

// Adds an edition that Bo's reports confirm to be good on 120 and bad on `first_bad`.
pub fn Scene.broken(self, title: Str, first_bad: BuildNumber) -> Text {
  id = add_edition(@author, title, :europe)
  get_confirmed(@bo, id, [(120, :good), (first_bad, :bad)])
  id
}

pub fn add_build(author: TestClient, number: BuildNumber, changes: Changes = "") {
  author.send(Server.builds.add(number, BuildDetails { changes }))
}

// This and the next are for a build that has no description, as in `moss_knight`.
pub fn mark_unavailable(author: TestClient, number: BuildNumber) {
  was = BuildDetails { changes: "" }
  _ = author.send(Server.builds.update(number, Edit.of(was, BuildDetails {
    ..was,
    is_available: false,
  })))
}

pub fn delete_build(author: TestClient, number: BuildNumber) {
  listed = ListedBuild { number, details: BuildDetails { changes: "" } }
  author.send(Server.builds.delete(Seen.of(listed)))
}

pub fn add_edition(
  author: TestClient,
  title: Title,
  region: Region = :usa,
  revision: Revision = "",
) -> Text {
  author.send(Server.games.add(EditionDetails { title, region, revision }))
}
