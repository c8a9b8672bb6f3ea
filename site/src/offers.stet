// Remembers which builds this tab has offered on each edition, and stops a click that may be meant
// for another. Someone can be away for hours trying a build, and a verdict can move it meanwhile.
import calls
import json { Json }
import ../../src/searches { OwnMove, Search }

// What a screen asks the person to try: the next build of their own search if it shows that, and
// otherwise the public suggestion.
pub data Offer { edition_id: Text, public: Int?, own: OwnOffer? = none }
pub data OwnOffer { person_id: Text, build: Int? }

pub fn own_offer(search: Search) -> OwnOffer {
  OwnOffer { person_id: search.person_id, build: search.hunt.suggestion?.build.number }
}

pub fn Offer.build(self) -> Int? {
  if @own is some(own) { own.build } else { @public }
}

// ## The rules

// The builds on one edition that they may be away trying, oldest first. A screen only ever adds to
// these. It takes a change of their own, or a warning, to remove one.
data Offered { public: List<Int> = [], own: Map<Text, List<Int>> = Map() }

Offered is Json

fn Offered.builds_for(edit self, offer: Offer) -> edit List<Int> {
  own = offer.own else return @public

  // They may have come from a list, or have just signed in, with a suggestion that has since moved.
  moved = @public.filter(build => build != offer.public)
  @own.get_or_insert(own.person_id, moved)
}

spec fn Offered.may_be_trying(self, offer: Offer) -> [Int] {
  own = offer.own else return @public
  @own.get(own.person_id) else @public.filter(build => build != offer.public)
}

fn Offered.add(edit self, offer: Offer) {
  edit builds = @builds_for(offer)
  if offer.build() is some(build) and not builds.has(build) { builds.push(build) }
}

// Any other build stays, since they still have to be told of whatever moved that.
fn Offered.follow(edit self, move: OwnMove) {
  was = move.was else return
  if edit @own.get(move.person_id) is some(builds) and builds.has(was) {
    builds.retain(build => build != was)
    if move.now is some(now) { builds.push(now) }
  }
}

// Returns what they have to be told before a click on this offer counts, and takes it as told.
// Beside the public suggestion, that includes a move of their own next build, which is `elsewhere`.
fn Offered.warn(edit self, offer: Offer, elsewhere: OwnOffer?) -> List<Text> {
  // A click only goes through if there's no other build that they may have tried.
  claim if result.is_empty() and offer.build() is some(shown) {
    every build in (old self).may_be_trying(offer) { build == shown }
  }

  now = offer.build() else return []
  earlier = replace(edit @builds_for(offer), [now]).filter(build => build != now)
  var warnings = List<Text>()
  if earlier.first() is some(was) {
    warnings.push("The build to try has changed. It was {was}, and is now {now}.")

    // They aren't told the same again under Regressions.
    if offer.public == now { @public = [now] } else { @public.retain(it => not earlier.has(it)) }
  }

  own = elsewhere else return warnings
  if edit @own.get(own.person_id) is some(builds)
      and builds.first_where(build => build != own.build and build != now) is some(was) {
    next = own.build else now
    if (earlier.first(), now) != (was, next) {
      warnings.push("Your next build has changed. It was {was}, and is now {next}.")
    }

    builds = if own.build is none { [] } else { [next] }
  }

  warnings
}

// ## The tab's memory

// This has what the browser wouldn't store, so that it at least lasts until a reload.
var unstored = Map<Text, Offered>()

fn recall(edition_id: Str) -> Offered {
  if @unstored.get(edition_id) is some(offered) { return offered }
  stored = Storage.get(:tab, "offered/{edition_id}") else return Offered {}
  json.try_decode<Offered>(stored) else Offered {}
}

// The area `:tab` outlasts signing in, which a visitor does between trying a build and answering.
fn remember(edition_id: Str, offered: Offered) {
  if Storage.set(:tab, "offered/{edition_id}", json.encode(offered)) {
    @unstored.swap_remove(edition_id)
  } else {
    @unstored[edition_id] = offered
  }
}

// Draw this wherever a build is offered.
pub view NoteOffer(offer: Offer) {
  task note {
    restart on offer

    // The first build counts at once. A later one has to stay a while, since a screen shows its old
    // build for a moment after Back, and that's no new offer.
    var offered = recall(offer.edition_id)
    if not offered.builds_for(offer).is_empty() {
      remember(offer.edition_id, offered)  // It may have just taken over the public ones.
      await sleep(2s)
      offered = recall(offer.edition_id)
    }

    offered.add(offer)
    remember(offer.edition_id, offered)
  }
}

pub fn follow(move: OwnMove) {
  var offered = recall(move.edition_id)
  offered.follow(move)
  remember(move.edition_id, offered)
}

var last_warnings = List<Text>()

// Fails with a warning, which the page shows, if this click may be meant for another build.
pub fn check(offer: Offer, click: PointerEvent) {
  // The second half of a double click comes too soon for them to have read the warning.
  if click.click_count <= 1 or @last_warnings.is_empty() {
    var elsewhere: OwnOffer? = none
    if offer.own is none and not recall(offer.edition_id).own.is_empty() {
      elsewhere = (await Server.searches.on_edition(offer.edition_id)).map(own_offer)
    }

    var offered = recall(offer.edition_id)
    @last_warnings = offered.warn(offer, elsewhere)
    remember(offer.edition_id, offered)
  }

  if not @last_warnings.is_empty() {
    fail calls.invalid(
      "{@last_warnings.join(" ")} Nothing was saved, so check which build you tried."
    )
  }
}
