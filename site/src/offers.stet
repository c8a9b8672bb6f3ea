// Remembers which build this tab has offered on each edition, and stops a click that's for another.
// Someone may be away for hours trying a build, and a verdict can move it meanwhile.
import calls
import json { Json }
import ../../src/searches { OwnMove }

// The build that a screen shows as the one to try. It's the public suggestion unless it has a
// person.
pub data Offer { edition_id: Text, build: Int?, person_id: Text? = none }

// The builds on one edition that they may be away trying. A screen only fills in one that's
// missing. After that, it takes a change of their own or a warning to replace it.
data Known { public: Int? = none, own: Map<Text, Int?> = Map() }

Known is Json

// This has what the browser wouldn't store, so that it at least lasts until a reload.
var unstored = Map<Text, Known>()

fn recall(edition_id: Str) -> Known {
  if @unstored.get(edition_id) is some(known) { return known }
  stored = Storage.get(:tab, "offered/{edition_id}") else return Known {}
  json.try_decode<Known>(stored) else Known {}
}

// The area `:tab` outlasts signing in, which a visitor does between trying a build and answering.
fn remember(edition_id: Str, known: Known) {
  if Storage.set(:tab, "offered/{edition_id}", json.encode(known)) {
    @unstored.swap_remove(edition_id)
  } else {
    @unstored[edition_id] = known
  }
}

// Draw this wherever a build is offered.
pub view NoteOffer(offer: Offer) {
  task note {
    restart on offer

    var known = recall(offer.edition_id)
    if offer.person_id is some(id) {
      known.own[id] = known.next_of(id) else offer.build
    } else if known.public is none {
      known.public = offer.build
    }

    remember(offer.edition_id, known)
  }
}

fn Known.next_of(self, person_id: Str) -> Int? { try @own.get(person_id) }

// If something else had already moved their build, they still have to be told.
pub fn follow(move: OwnMove) {
  var known = recall(move.edition_id)
  if move.was is none or known.next_of(move.person_id) != move.was { return }
  known.own[move.person_id] = move.now
  remember(move.edition_id, known)
}

var last_warning: Text? = none

// Fails with a warning, which the page shows, if this click may be meant for another build.
pub fn check(offer: Offer, click: PointerEvent) {
  // The second half of a double click comes too soon for them to have read it.
  if click.click_count <= 1 or @last_warning is none { @last_warning = warn(offer) }
  if @last_warning is some(warning) {
    fail calls.invalid("{warning} Nothing was saved, so check which one you tried.")
  }
}

// Returns what they have to be told, if anything, and takes it that they have been.
fn warn(offer: Offer) -> Text? {
  var known = recall(offer.edition_id)
  now = try offer.build
  was = if offer.person_id is some(id) { known.next_of(id) } else { known.public }
  if offer.person_id is some(id) { known.own[id] = now } else { known.public = now }
  remember(offer.edition_id, known)
  if was is some(tried) and tried != now {
    "The build to try has changed. It was {tried}, and is now {now}."
  } else {
    none
  }
}
