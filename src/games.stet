// Games and their editions.
import calls { Edit, Seen }
import unicode
import server/backend { Staff, Tx, User }
import ../share/editions { Region, edition_name, full_name }
import ./catalog { Edition, Game }
import ./compatibility { EditionRow }
import ./state { State }
import ./steps

pub type Title = catalog.Title
pub type Revision = catalog.Revision
pub type Serial = catalog.Serial

// What the author says about an edition. All of a game's editions share its title.
pub data EditionDetails {
  title: Title,
  region: Region = :usa,
  revision: Revision = "",
  serial: Serial = "",
}

pub data ListedEdition { key id: Text, details: EditionDetails }

pub fn listed(db: State, id: Str) -> ListedEdition {
  edition = saved_edition(db, id)
  Edition { region, revision, serial, .. } = edition
  ListedEdition {
    id,
    details: EditionDetails { title: title_of(db, edition), region, revision, serial },
  }
}

// What a link to an edition needs.
pub data NamedEdition { key id: Text, name: Text }

pub fn named(db: State, id: Str) -> NamedEdition {
  EditionDetails { title, region, revision, .. } = listed(db, id).details
  NamedEdition { id, name: full_name(title, edition_name(region, revision)) }
}

fn saved_edition(db: State, id: Str) -> Edition {
  db.editions.get(id)
    else fail calls.not_found("That edition isn't listed. It may have been deleted.")
}

pub fn title_of(db: State, edition: Edition) -> Title {
  db.games.get(edition.game_id)?.title else panic("an edition's game is always listed")
}

// `all` has each edition of the same game, including this one.
pub data GameEditions { this: ListedEdition, all: List<EditionRow> }

export query edition(_user: User?, db: State, id: Text) -> GameEditions by anyone {
  claim succeeds == db.editions.has(id)
  claim if succeeds {
    result.this.id == id and every row in result.all { compatibility.is_true_row(db, row) }
  }

  game_id = saved_edition(db, id).game_id
  var all = db.editions
    .all_with_key(it => it.game, game_id)
    .keys()
    .map(other => compatibility.row_for(db, other))
  all.sort_by(it => (Int(it.region), it.edition[..]))
  GameEditions { this: listed(db, id), all }
}

export mutation add(_: Staff, edit db: State, edit tx: Tx, details: EditionDetails) -> Text {
  add_if_new(edit db, edit tx, details) else fail already_listed(details)
}

// Adds the game too, unless there's one with that title. Returns the edition's id, or none if it
// was already listed.
pub fn add_if_new(edit db: State, edit tx: Tx, details: EditionDetails) -> Text? {
  EditionDetails { title, region, revision, serial } = details
  game_id = game_titled(db, title) else tx.new_id()
  (id, added) = (tx.new_id(), Edition { game_id, region, revision, serial })
  if would_repeat(db, id, added) { return none }

  if not db.games.has(game_id) { db.games.insert(game_id, Game { title }) }
  db.editions.insert(id, added)
  id
}

export mutation update(
  _: Staff,
  edit db: State,
  id: Text,
  change: Edit<EditionDetails>,
) -> EditionDetails {
  saved = saved_edition(db, id)
  details = change.over(listed(db, id).details)
  EditionDetails { title, region, revision, serial } = details
  if game_titled(db, title) is some(game_id) and game_id != saved.game_id {
    fail calls.invalid("Another game already has that title.", field: "title")
  }

  becomes_another = region != saved.region or revision != saved.revision
  if becomes_another and db.edition_has_reports(id) {
    fail calls.invalid(
      "This edition has reports, so its region and revision can't change. Add another edition instead."
    )
  }

  edited = Edition { game_id: saved.game_id, region, revision, serial }
  if would_repeat(db, id, edited) { fail already_listed(details) }
  if becomes_another { steps.remove_on_edition(edit db, id) }
  db.games.put(saved.game_id, Game { title })
  db.editions.put(id, edited)
  details
}

export mutation delete(_: Staff, edit db: State, seen: Seen<ListedEdition>) {
  // Only a report keeps an edition from being deleted, and a step never does.
  claim if listed(old db, seen.value.id) returns shown and shown == seen.value {
    succeeds == not (old db).edition_has_reports(shown.id)
  }

  id = seen.value.id
  saved = db.editions.get(id) else return
  seen.check_unchanged(listed(db, id))
  if db.edition_has_reports(id) {
    fail calls.invalid("This edition has reports, so it can't be deleted.")
  }

  steps.remove_on_edition(edit db, id)
  db.editions.remove(id)
  if not db.game_has_editions(saved.game_id) { db.games.remove(saved.game_id) }
}

// If two games' titles read alike, each is still found by its own.
fn game_titled(db: State, title: Str) -> Text? {
  if db.games.find(it => it.title, unicode.name_key(title)) is some((id, _)) { return id }
  db.games.all_with_key(it => it.reading, catalog.reading_of(title)).keys().first()
}

// Whether saving this under that id would make it read like another of its game's editions.
fn would_repeat(db: State, id: Text, edition: Edition) -> Bool {
  reading = edition.reading()
  is_renamed = db.editions.get(id)?.reading() != reading
  db.editions.has_conflict(id, edition)
    or (is_renamed and db.editions.count_by(it => it.reading, reading) > 0)
}

fn already_listed(details: EditionDetails) -> calls.CallError {
  calls.invalid(
    "This game already has that edition: {edition_name(details.region, details.revision)}."
  )
}
