// What each rule in state.stet means. Each compares the State before a change with the one after,
// and reads only the rows that changed. A weaker rule would be proved for every change too, so most
// rules about a change claim what they're there to prevent, of all the rows and not just those.
import ./catalog { BuildNumber, Edition, reading_of }
import ./names
import ./report { max_waiting }
import ./state { State, author_name }
import ./step { max_steps }

// `all_changes` only sees the edits of one change. `State.rules` proves that it's always given one.
pub spec fn is_one_change(before: State, after: State) -> Bool {
  after.games.has_same_origin(before.games)
    and after.editions.has_same_origin(before.editions)
    and after.builds.has_same_origin(before.builds)
    and after.reports.has_same_origin(before.reports)
}

// ## Names

// Only at startup does an author give themselves their first name, and that's never refused.
pub fn new_names_are_free(before: State, after: State, user_id: Str, is_author: Bool) -> Bool {
  after.names.all_changes(before.names, (id, old_name, new_name) => {
    name = new_name else return true
    is_excused = if old_name is some(was) {
      reading_of(was) == reading_of(name)
    } else {
      is_author and id == user_id
    }

    is_excused or not after.is_name_taken(name, id)
  })
}

pub fn new_names_are_plain(before: State, after: State) -> Bool {
  after.names.all_changes(
    before.names,
    (_, _, new_name) => names.is_plain(new_name else return true),
  )
}

pub fn author_name_is_not_given(before: State, after: State) -> Bool {
  after.names.all_changes(before.names, (_, _, new_name) => {
    reading_of(new_name else return true) != reading_of(author_name)
  })
}

// ## The catalog

pub fn catalog_is_unchanged(before: State, after: State) -> Bool {
  claim if result and is_one_change(before, after) {
    every id: Text {
      after.games.row(id) == before.games.row(id)
        and after.editions.row(id) == before.editions.row(id)
    }
  }

  claim if result and is_one_change(before, after) {
    every number: BuildNumber { after.builds.row(number) == before.builds.row(number) }
  }

  after.games.all_changes(before.games, (_, _, _) => false)
    and after.editions.all_changes(before.editions, (_, _, _) => false)
    and after.builds.all_changes(before.builds, (_, _, _) => false)
}

pub fn editions_have_games(before: State, after: State) -> Bool {
  State { games, editions, .. } = after
  editions.all_new_values(before.editions, it => it.game_id, id => games.has(id))
    and games.all_changes(
      before.games,
      (id, _, _) => games.has(id) or not after.game_has_editions(id),
    )
}

// The page has a button for just what `safe_href` accepts.
pub fn new_downloads_get_buttons(before: State, after: State) -> Bool {
  after.builds.all_new_values(
    before.builds,
    it => it.download,
    download => safe_href(download else return true) is not none,
  )
}

// Otherwise the reports about one edition would come to count toward another.
pub fn reported_editions_stay_the_same(before: State, after: State) -> Bool {
  after.editions.all_changes(before.editions, (id, old_edition, new_edition) => {
    (some(was), some(now)) = (old_edition, new_edition) else return true
    is_same_edition(was, now) or not after.edition_has_reports(id)
  })
}

fn is_same_edition(was: Edition, now: Edition) -> Bool {
  was.game_id == now.game_id and was.region == now.region and was.revision == now.revision
}

// What that rule is for, which `State.rules` proves of each change. All of an edition but its
// serial is fixed, including any field that's added later.
pub spec fn no_report_changes_edition(before: State, after: State) -> Bool {
  every id: Text {
    if after.reports.row(id) is some(saved)
        and before.editions.row(saved.finding.edition_id) is some(was)
        and after.editions.row(saved.finding.edition_id) is some(now) {
      now == Edition { ..was, serial: now.serial }
    }
  }
}

// ## Reports

pub fn reports_have_editions_and_builds(before: State, after: State) -> Bool {
  State { editions, builds, reports, .. } = after
  reports.all_new_values(before.reports, it => it.finding.edition_id, id => editions.has(id))
    and reports.all_new_values(before.reports, it => it.finding.build, number => builds.has(number))
    and editions.all_changes(
      before.editions,
      (id, _, _) => editions.has(id) or not after.edition_has_reports(id),
    )
    and builds.all_changes(
      before.builds,
      (number, _, _) => builds.has(number) or not after.build_has_reports(number),
    )
}

pub fn findings_are_own_and_fixed(before: State, after: State, user_id: Str) -> Bool {
  claim if result and is_one_change(before, after) {
    every id: Text {
      match (before.reports.row(id), after.reports.row(id)) {
        (some(was), some(now)) => now.finding == was.finding
        (none, some(added)) => added.finding.reporter_id == user_id
        (_, none) => true
      }
    }
  }

  after.reports.all_changes(before.reports, (_, old_report, new_report) => {
    now = new_report else return true
    if old_report is some(was) {
      now.finding == was.finding
    } else {
      now.finding.reporter_id == user_id
    }
  })
}

pub fn removals_are_allowed(before: State, after: State, user_id: Str, is_author: Bool) -> Bool {
  claim if result and is_one_change(before, after) {
    every id: Text {
      if before.reports.row(id) is some(removed) and after.reports.row(id) is none {
        (removed.verdicts.is_empty() and removed.finding.reporter_id == user_id)
          or (removed.standing() is :rejected and is_author)
      }
    }
  }

  after.reports.all_changes(before.reports, (_, old_report, new_report) => {
    (some(removed), none) = (old_report, new_report) else return true
    match removed.standing() {
      :waiting => removed.verdicts.is_empty() and removed.finding.reporter_id == user_id
      :rejected => is_author
      :confirmed => false
    }
  })
}

// This tests a report as it's made, and as it's reopened after a rejection.
pub fn reports_are_not_repeated(before: State, after: State) -> Bool {
  after.reports.all_changes(before.reports, (_, old_report, new_report) => {
    now = new_report else return true
    if old_report?.is_active() == true or not now.is_active() { return true }
    after.count_active(now.finding) <= 1
  })
}

pub fn new_reports_are_within_limit(before: State, after: State) -> Bool {
  after.reports.all_changes(before.reports, (_, old_report, new_report) => {
    (none, some(added)) = (old_report, new_report) else return true
    after.count_waiting(added.finding.reporter_id) <= max_waiting
  })
}

// ## Verdicts

pub fn verdicts_are_independent(before: State, after: State, user_id: Str) -> Bool {
  claim if result and is_one_change(before, after) {
    every id: Text {
      if after.reports.row(id) is some(own) and own.finding.reporter_id == user_id {
        if before.reports.row(id) is some(was) {
          own.verdicts == was.verdicts
        } else {
          own.verdicts.is_empty()
        }
      }
    }
  }

  after.reports.all_changes(before.reports, (_, old_report, new_report) => {
    now = new_report else return true
    if now.finding.reporter_id != user_id { return true }
    if old_report is some(was) { now.verdicts == was.verdicts } else { now.verdicts.is_empty() }
  })
}

pub fn verdicts_are_added_by_testers(
  before: State,
  after: State,
  user_id: Str,
  is_tester: Bool,
) -> Bool {
  claim if result and is_one_change(before, after) {
    every id: Text {
      if after.reports.row(id) is some(now) {
        kept = before.reports.row(id)?.verdicts.size else 0
        keeps_earlier = if before.reports.row(id) is some(was) {
          kept <= now.verdicts.size and now.verdicts[..kept] == was.verdicts
        }

        keeps_earlier and every i in kept..now.verdicts.size {
          is_tester and now.verdicts[i].tester_id == user_id
        }
      }
    }
  }

  after.reports.all_changes(before.reports, (_, old_report, new_report) => {
    now = new_report else return true
    was = old_report else return now.verdicts.is_empty()
    count = was.verdicts.size
    is_tester
      and now.verdicts.size == count + 1
      and now.verdicts[..count] == was.verdicts
      and now.verdicts[count].tester_id == user_id
  })
}

// What the rules on verdicts and on removals are for, which `State.rules` proves of each change.
pub spec fn no_verdict_is_lost(before: State, after: State, is_author: Bool) -> Bool {
  every id: Text {
    match (before.reports.row(id), after.reports.row(id)) {
      (some(was), some(now)) =>
        was.verdicts.size <= now.verdicts.size and now.verdicts[..was.verdicts.size] == was.verdicts
      (some(was), none) => was.verdicts.is_empty() or (is_author and was.standing() is :rejected)
      (none, _) => true
    }
  }
}

pub fn confirmed_reports_agree(before: State, after: State) -> Bool {
  after.reports.all_changes(before.reports, (_, _, new_report) => {
    now = new_report else return true
    not (now.is_confirmed() and after.contradicts(now.finding))
  })
}

// ## Steps

pub fn steps_are_own(before: State, after: State, user_id: Str) -> Bool {
  after.steps.all_changes(before.steps, (key, _, new_answer) => {
    (person_id, edition_id, build) = key
    has_gone = not after.builds.has(build) or not stays_listed(before, after, edition_id)
    person_id == user_id or (new_answer is none and has_gone)
  })
}

// An edition that's given another region or revision is no longer the one that was tried.
fn stays_listed(before: State, after: State, edition_id: Str) -> Bool {
  now = after.editions.get(edition_id) else return false
  is_same_edition(before.editions.get(edition_id) else return true, now)
}

pub fn new_steps_are_within_limit(before: State, after: State) -> Bool {
  after.steps.all_changes(before.steps, (key, old_answer, _) => {
    old_answer is not none or after.steps.count_under((key.0, key.1)) <= max_steps
  })
}

pub fn steps_have_editions_and_builds(before: State, after: State) -> Bool {
  State { editions, builds, steps, .. } = after
  steps.all_changes(
    before.steps,
    (key, old_answer, _) => old_answer is not none or (editions.has(key.1) and builds.has(key.2)),
  )
    and editions.all_changes(
      before.editions,
      (id, _, _) => stays_listed(before, after, id) or not after.edition_has_steps(id),
    )
    and builds.all_changes(
      before.builds,
      (number, _, _) => builds.has(number) or not after.build_has_steps(number),
    )
}
