// A person's own search, through the server's calls.
import calls { Seen }
import server/scenarios { TestClient }
import ../games
import ../own_range { Unsent }
import ../regressions
import ../searches
import ../sending { Submission }
import ../step { Answer }
import ../steps

pub fn steps_of(person: TestClient, edition_id: Str) -> List<(Int, Answer)> {
  person.send(Server.steps.mine(edition_id)).map(it => (Int(it.build), it.answer))
}

// The build that the edition's page offers this person.
pub fn offered(reader: TestClient, edition_id: Str) -> Int? {
  public = reader.send(Server.regressions.progress(edition_id)).hunt
  hunt = reader.send(Server.searches.on_edition(edition_id))?.hunt else try public
  hunt.suggestion?.build.number
}

// Leaves the five steps that point to build 127.
pub fn search_to_127(person: TestClient, edition_id: Str) {
  for build in [130, 125, 128, 127, 126] {
    expect offered(person, edition_id) == build
    _ = person.send(Server.steps.add(edition_id, build, if build < 127 { :good } else { :bad }))
  }
}

// The call that the page would make, as things are now.
pub fn sending_now(person: TestClient, edition_id: Str) -> calls.ExportCall<()> {
  edition = person.send(Server.games.edition(edition_id)).this
  unsent = person.send(Server.searches.on_edition(edition_id))?.unsent else Unsent {}
  Server.sending.send(Seen.of(Submission { edition, unsent }), "")
}
