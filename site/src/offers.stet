// Remembers which builds this tab has offered on each edition, and stops a click that may be meant
// for another. Someone can be away for hours trying a build, and a verdict can move it meanwhile.
import calls
import json { Json }
import ../../src/searches { OwnMove, Search }

// What a screen asks the person to try: the next build of their own search if it shows that, and
// otherwise the public suggestion.
pub data Offer { edition_id: Text, public: Int?, own: OwnOffer? = none }
pub data OwnOffer { person_id: Text, build: Int? }

pub fn own_offer(search: Search) -> OwnOffer {
  OwnOffer { person_id: search.person_id, build: search.hunt.suggestion?.build.number }
}

pub fn Offer.build(self) -> Int? {
  if @own is some(own) { own.build } else { @public }
}

// ## The record

// The builds on one edition that they may be away trying, oldest first, with `own` by person. A
// screen only ever adds to these. It takes a change of their own, or a warning, to remove one.
data Offered { public: List<Int> = [], own: Map<Text, List<Int>> = Map() }

Offered is Json

// Someone with no record of their own may have come from a list, or have just signed in. So theirs
// starts with any public suggestion that has since moved.
fn Offered.builds_for(self, offer: Offer) -> List<Int> {
  own = offer.own else return @public
  @own.get(own.person_id) else @public.filter(build => build != offer.public)
}

fn Offered.set_builds(edit self, offer: Offer, take builds: List<Int>) {
  if offer.own is some(own) { @own[own.person_id] = builds } else { @public = builds }
}

// From now on, what happens to the public record doesn't change theirs.
fn Offered.start_own_record(edit self, offer: Offer) { @set_builds(offer, @builds_for(offer)) }

fn Offered.add(edit self, offer: Offer) {
  var builds = @builds_for(offer)
  if offer.build() is some(build) and not builds.has(build) { builds.push(build) }
  @set_builds(offer, builds)
}

// Any other build stays, since they still have to be told of whatever moved that.
fn Offered.follow(edit self, move: OwnMove) {
  was = move.was else return
  if edit @own.get(move.person_id) is some(builds) and builds.has(was) {
    builds.retain(build => build != was)
    if move.now is some(now) { builds.push(now) }
  }
}

// ## The warnings
// A screen with the public suggestion doesn't show the person's own next build, but they may be
// trying that. It's called `unshown` here, and is none on a screen that does show it.

data Move { was: Int, now: Int }

spec fn Offered.may_be_trying(self, offer: Offer) -> [Int] {
  own = offer.own else return @public
  @own.get(own.person_id) else @public.filter(build => build != offer.public)
}

// Returns what they have to be told before a click on this offer counts, and takes it as told.
fn Offered.warn(edit self, offer: Offer, unshown: OwnOffer?) -> List<Text> {
  // A click only goes through if there's no other build that they may have tried.
  claim if result.is_empty() and offer.build() is some(shown) {
    every build in (old self).may_be_trying(offer) { build == shown }
  }

  shown = offer.build() else return []
  shown_move = @shown_move(offer, shown)
  unshown_move = @unshown_move(unshown, shown)

  @keep_only_shown(offer, shown)
  if unshown_move is not none and unshown is some(own) { @keep_only_unshown(own) }
  warnings_of(shown_move, unshown_move)
}

fn Offered.shown_move(self, offer: Offer, shown: Int) -> Move? {
  was = try @builds_for(offer).first_where(build => build != shown)
  Move { was, now: shown }
}

// If their own search has no build left, the one that's shown has taken its place.
fn Offered.unshown_move(self, unshown: OwnOffer?, shown: Int) -> Move? {
  own = try unshown
  builds = try @own.get(own.person_id)
  was = try builds.first_where(build => build != own.build and build != shown)
  Move { was, now: own.build else shown }
}

fn Offered.keep_only_shown(edit self, offer: Offer, shown: Int) {
  told = @builds_for(offer).filter(build => build != shown)
  @set_builds(offer, [shown])
  if told.is_empty() { return }

  // After a warning beside their own search, they aren't told the same again under Regressions.
  if offer.public == shown { @public = [shown] } else { @public.retain(it => not told.has(it)) }
}

fn Offered.keep_only_unshown(edit self, own: OwnOffer) {
  @own[own.person_id] = if own.build is some(build) { [build] } else { [] }
}

fn warnings_of(shown_move: Move?, unshown_move: Move?) -> List<Text> {
  var warnings = List<Text>()
  if shown_move is some(Move { was, now }) {
    warnings.push("The build to try has changed. It was {was}, and is now {now}.")
  }

  if unshown_move != shown_move and unshown_move is some(Move { was, now }) {
    warnings.push("Your next build has changed. It was {was}, and is now {now}.")
  }

  warnings
}

// ## The tab's memory

// This has what the browser wouldn't store, so that it at least lasts until a reload.
var unstored = Map<Text, Offered>()

fn recall(edition_id: Str) -> Offered {
  if @unstored.get(edition_id) is some(offered) { return offered }
  stored = Storage.get(:tab, "offered/{edition_id}") else return Offered {}
  json.try_decode<Offered>(stored) else Offered {}
}

// The area `:tab` outlasts signing in, which a visitor does between trying a build and answering.
fn remember(edition_id: Str, offered: Offered) {
  if Storage.set(:tab, "offered/{edition_id}", json.encode(offered)) {
    @unstored.swap_remove(edition_id)
  } else {
    @unstored[edition_id] = offered
  }
}

// ## What the screens use

// Draw this wherever a build is offered.
pub view NoteOffer(offer: Offer) {
  task note {
    restart on offer

    // The first build counts at once. A later one has to stay a while, since a screen shows its old
    // build for a moment after Back, and that's no new offer.
    var offered = recall(offer.edition_id)
    if not offered.builds_for(offer).is_empty() {
      offered.start_own_record(offer)
      remember(offer.edition_id, offered)
      await sleep(2s)
      offered = recall(offer.edition_id)
    }

    offered.add(offer)
    remember(offer.edition_id, offered)
  }
}

// Pass this what a person's own change returns, so that they aren't warned of it.
pub fn follow(move: OwnMove) {
  var offered = recall(move.edition_id)
  offered.follow(move)
  remember(move.edition_id, offered)
}

var last_warnings = List<Text>()

// Fails with a warning, which the page shows, if this click may be meant for another build.
pub fn check(offer: Offer, click: PointerEvent) {
  if not is_repeat_of_stopped_click(click) {
    unshown = await fetch_unshown(offer)
    @last_warnings = take_warnings(offer, unshown)
  }

  if not @last_warnings.is_empty() {
    fail calls.invalid(
      "{@last_warnings.join(" ")} Nothing was saved, so check which build you tried."
    )
  }
}

// The second half of a double click comes too soon for them to have read the warning.
fn is_repeat_of_stopped_click(click: PointerEvent) -> Bool {
  click.click_count > 1 and not @last_warnings.is_empty()
}

// The server is only asked if this tab has shown someone's own search on that edition.
fn fetch_unshown(offer: Offer) -> OwnOffer? {
  if offer.own is not none or recall(offer.edition_id).own.is_empty() { return none }
  (await Server.searches.on_edition(offer.edition_id)).map(own_offer)
}

fn take_warnings(offer: Offer, unshown: OwnOffer?) -> List<Text> {
  var offered = recall(offer.edition_id)
  warnings = offered.warn(offer, unshown)
  remember(offer.edition_id, offered)
  warnings
}
