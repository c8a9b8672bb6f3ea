// Taking a step in one's own search, and removing steps.
import calls
import server/backend { Tx, User }
import ./bisect
import ./catalog
import ./games
import ./searches { OwnMove }
import ./state { State }
import ./step { StepKey, max_steps }

pub type BuildNumber = catalog.BuildNumber
pub type Answer = step.Answer

pub data ListedStep { key build: BuildNumber, answer: Answer }

// In the order of their builds.
export query mine(user: User, db: State, edition_id: Text) -> List<ListedStep> {
  claim succeeds and every step: ListedStep {
    result.has(step) == (db.steps.row((user.id, edition_id, step.build)) == some(step.answer))
  }

  db.steps.keys_in(:under((user.id, edition_id)))
    .map(key => key.2)
    .filter_map(build => db.steps.get((user.id, edition_id, build))
      .map(answer => ListedStep { build, answer }))
}

spec fn changes_only_steps(before: State, after: State) -> Bool {
  identical(after, State { ..before, steps: after.steps })
}

spec fn has_set(before: State, after: State, key: StepKey, answer: Answer?) -> Bool {
  changes_only_steps(before, after)
    and after.steps.differs_only_at(before.steps, key)
    and after.steps.row(key) == answer
}

spec fn has_removed(before: State, after: State, goes: fn(StepKey) -> Bool) -> Bool {
  changes_only_steps(before, after) and every key: StepKey {
    after.steps.row(key) == if goes(key) { none } else { before.steps.row(key) }
  }
}

// A build is accepted whether or not it's still the next one, since it's the one that they tried.
export mutation add(
  edit db: State,
  edit tx: Tx,
  edition_id: Text,
  tried: BuildNumber,
  answer: Answer,
) -> OwnMove {
  spec asked = ((old tx).user_id, edition_id, tried)
  spec has_room =
    (old db).steps.has(asked) or (old db).steps.count_under(((old tx).user_id, edition_id)) < 50
  claim succeeds
    == ((old db).editions.has(edition_id)
      and (old db).builds.has(tried)
      and bisect.is_inside_break(old db, edition_id, tried)
      and has_room)
  claim if succeeds { has_set(old db, db, asked, answer) }

  _ = games.listed(db, edition_id)
  :regressed(confirmed) = bisect.assess(db, edition_id)
    else fail calls.invalid("This edition isn't Regressed, so there's nothing to search for.")
  if not db.builds.has(tried) {
    fail calls.invalid("The author hasn't listed build {tried}.")
  }

  if not confirmed.surrounds(tried) {
    fail calls.invalid(
      "Build {tried} isn't between the confirmed builds, {confirmed.last_good} and {confirmed.first_bad}."
    )
  }

  key: StepKey = (tx.user_id, edition_id, tried)
  if not db.steps.has(key) and db.steps.count_under((tx.user_id, edition_id)) >= max_steps {
    fail calls.invalid("You have {max_steps} steps on this edition. Undo one, or start again.")
  }

  was = searches.next_build(db, tx.user_id, edition_id)
  db.steps.put(key, answer)
  searches.move_from(db, tx.user_id, edition_id, was)
}

export mutation undo(edit db: State, edit tx: Tx, edition_id: Text, build: BuildNumber) -> OwnMove {
  claim succeeds and has_set(old db, db, ((old tx).user_id, edition_id, build), none)

  was = searches.next_build(db, tx.user_id, edition_id)
  db.steps.remove((tx.user_id, edition_id, build))
  searches.move_from(db, tx.user_id, edition_id, was)
}

export mutation start_again(edit db: State, edit tx: Tx, edition_id: Text) -> OwnMove {
  spec person_id = (old tx).user_id
  claim succeeds and has_removed(old db, db, key => key.0 == person_id and key.1 == edition_id)

  was = searches.next_build(db, tx.user_id, edition_id)
  _ = db.steps.remove_range(:under((tx.user_id, edition_id)))
  searches.move_from(db, tx.user_id, edition_id, was)
}

// These two remove everyone's steps, and tell the author nothing about them.
pub fn remove_on_build(edit db: State, build: BuildNumber) {
  claim has_removed(old db, db, key => key.2 == build) and db.steps.has_same_origin((old db).steps)

  remove_each(edit db, db.steps.all_with_key(it => it.build, build).keys())
}

pub fn remove_on_edition(edit db: State, edition_id: Str) {
  claim has_removed(old db, db, key => key.1 == edition_id)
    and db.steps.has_same_origin((old db).steps)

  remove_each(edit db, db.steps.all_with_key(it => it.edition, edition_id).keys())
}

fn remove_each(edit db: State, keys: [StepKey]) {
  claim has_removed(old db, db, key => keys.has(key)) and db.steps.has_same_origin((old db).steps)

  for at, key in keys {
    invariant has_removed(old db, db, done => keys[..at].has(done))
    invariant db.steps.has_same_origin((old db).steps)

    db.steps.remove(key)
  }
}
