// What the server saves, and the rules that it follows. Rows are held in memory, and each change is
// synced to a log on disk before the reply is sent.
import server/members
import server/saved_state
import server/store
import ./catalog { Build, BuildNumber, Edition, EditionIndexes, Game, GameIndexes, reading_of }
import ./report { Finding, Report, ReportIndexes }
import ./roles { Role }
import ./state_rules
import ./step { Answer, StepIndexes, StepKey }
import ./validity

// A form shows the message that follows each `where`.
pub type UserName = Text
  where not it.is_blank() and it.char_count() <= 100, "Enter a name of up to 100 characters."

// An author who's added at startup gets this name, and only an author may take it.
pub const author_name: UserName = "The author"

// This isn't unique, since an earlier release or a startup may have saved two that read alike.
pub data NameIndexes { reading: store.Index<Text> }

pub NameIndexes is store.Indexes<Text, UserName> {
  fn add_keys(edit self, _user_id: Text, name: UserName) { @reading.add(reading_of(name)) }
}

// Every row here is public, apart from the steps. Email addresses and passwords are kept by
// server/members.
pub type State {
  // by user id
  pub names: store.Table<Text, UserName, store.InMemory, NameIndexes> = store.Table(),
  pub games: store.Table<Text, Game, store.InMemory, GameIndexes> = store.Table(),
  pub editions: store.Table<Text, Edition, store.InMemory, EditionIndexes> = store.Table(),
  pub builds: store.Table<BuildNumber, Build> = store.Table(),
  pub reports: store.Table<Text, Report, store.InMemory, ReportIndexes> = store.Table(),
  pub steps: store.Table<StepKey, Answer, store.InMemory, StepIndexes> = store.Table(),
}

pub State is store.Tables

pub const database = saved_state.Database<State>.new()

// Users sign in with an email address that they've shown is theirs. Their session is in a cookie.
pub const store_options: saved_state.Options = saved_state.Options {
  members: members.Options {
    token_transport: :cookie,
    names: :confirmed_emails,
    top_role: Role.author.rank(),  // So that an author who leaves can be removed by another.
  },
}

pub State is saved_state.Stored {
  keeps_members = true
  keeps_jobs = true
  staff_role = Role.author.rank()  // The lowest rank for an export that takes `Staff`.

  // This runs after every change, whichever mutation, job or sign-up made it. If a rule is broken,
  // nothing is saved. `stet prove` shows that no change can break one that has a `proved require`.
  fn rules(before: State, after: State, edit tx: saved_state.Tx) {
    // A new table won't compile until it's listed here, as a reminder to give it a rule.
    State { names, games: _, editions: _, builds: _, reports: _, steps: _ } = after
    is_tester = tx.role >= Role.tester.rank()
    is_author = tx.role >= Role.author.rank()

    only_own_name = names.all_changes(before.names, (member_id, _, _) => member_id == tx.user_id)
    kept_names =
      tx.keeps_rule("only the author can set someone else's name", only_own_name or is_author)
    proved require kept_names

    // This isn't an invariant, since such a pair may already be saved.
    kept_distinct = tx.keeps_rule(
      "nobody gets a name that reads like another account's",
      state_rules.new_names_are_free(before, after, tx.user_id, is_author),
    )
    proved require kept_distinct

    // Nor is this, since an earlier release may have saved other names.
    kept_plain = tx.keeps_rule(
      "nobody gets a name with an odd or invisible character",
      state_rules.new_names_are_plain(before, after),
    )
    proved require kept_plain

    kept_reserved = tx.keeps_rule(
      "only an author gives out the author's name",
      is_author or state_rules.author_name_is_not_given(before, after),
    )
    proved require kept_reserved

    kept_catalog = tx.keeps_rule(
      "only the author changes the catalog",
      is_author or state_rules.catalog_is_unchanged(before, after),
    )
    proved require kept_catalog

    // This isn't an invariant, since an earlier release may have saved other addresses.
    kept_downloads = tx.keeps_rule(
      "a build is only given an address that gets a button",
      state_rules.new_downloads_get_buttons(before, after),
    )
    proved require kept_downloads

    kept_editions = tx.keeps_rule(
      "an edition that has reports stays the same edition",
      state_rules.reported_editions_stay_the_same(before, after),
    )
    proved require kept_editions

    kept_findings = tx.keeps_rule(
      "a report is made in one's own name, and is never edited",
      state_rules.findings_are_own_and_fixed(before, after, tx.user_id),
    )
    proved require kept_findings

    kept_independence = tx.keeps_rule(
      "nobody gives a verdict on their own report",
      state_rules.verdicts_are_independent(before, after, tx.user_id),
    )
    proved require kept_independence

    kept_verdicts = tx.keeps_rule(
      "verdicts are only added, by a tester in their own name",
      state_rules.verdicts_are_added_by_testers(before, after, tx.user_id, is_tester),
    )
    proved require kept_verdicts

    kept_reports = tx.keeps_rule(
      "a report is only withdrawn by its player before any verdict, or deleted by the author once it's rejected",
      state_rules.removals_are_allowed(before, after, tx.user_id, is_author),
    )
    proved require kept_reports

    // This isn't an invariant, since an earlier release may have saved such a pair.
    kept_single = tx.keeps_rule(
      "a player has one active report on an edition and a build",
      state_rules.reports_are_not_repeated(before, after),
    )
    proved require kept_single

    kept_limit = tx.keeps_rule(
      "a player makes no report while too many of theirs are waiting",
      state_rules.new_reports_are_within_limit(before, after),
    )
    proved require kept_limit

    kept_steps = tx.keeps_rule(
      "a step is only changed by its person, or goes with its build or edition",
      state_rules.steps_are_own(before, after, tx.user_id),
    )
    proved require kept_steps

    kept_step_limit = tx.keeps_rule(
      "a person doesn't have too many steps on an edition",
      state_rules.new_steps_are_within_limit(before, after),
    )
    proved require kept_step_limit

    // Only the tests that break a rule on purpose skip their proofs.
    if not tx.skips_proof {
      proved require state_rules.is_one_change(before, after)
      proved require state_rules.no_report_changes_edition(before, after)
      proved require state_rules.no_verdict_is_lost(before, after, is_author)
      proved require if validity.has_no_repeats(before) { validity.has_no_repeats(after) }
    }
  }

  // These are true of all the rows, so a new release also tests them on the rows that it finds.
  fn invariants(before: State, after: State, edit checks: saved_state.Checks) {
    kept_games = checks.keeps_rule(
      "an edition's game is listed",
      state_rules.editions_have_games(before, after),
    )
    proved require kept_games

    kept_subjects = checks.keeps_rule(
      "a report's edition and build are listed",
      state_rules.reports_have_editions_and_builds(before, after),
    )
    proved require kept_subjects

    kept_agreement = checks.keeps_rule(
      "an edition is never confirmed both good and bad on one build",
      state_rules.confirmed_reports_agree(before, after),
    )
    proved require kept_agreement

    kept_step_subjects = checks.keeps_rule(
      "a step's edition and build are listed",
      state_rules.steps_have_editions_and_builds(before, after),
    )
    proved require kept_step_subjects

    // A start has no rows before, and may find any after.
    has_rows_before =
      before.editions.size() > 0 or before.reports.size() > 0 or before.steps.size() > 0
    are_valid = has_rows_before or validity.check_all(after)
    checks.guard_rule("the saved rows are valid", are_valid)

    // The change is already refused here. Saying so keeps the last line's proof short.
    if not are_valid {
      proved require not checks.have_passed()
      return
    }

    proved require if validity.holds(before) and checks.have_passed() { validity.holds(after) }
  }
}

// ## Lookups
// Each uses an index, and claims to give what reading every row would.

// Whether another account has a name that reads like this one. With no id, every account counts.
pub fn State.is_name_taken(self, name: Str, user_id: Str?) -> Bool {
  claim result == any id: Text {
    id != user_id and @names.row(id) is some(other) and reading_of(other) == reading_of(name)
  }

  @names.all_with_key(it => it.reading, reading_of(name)).keys().any(id => id != user_id)
}

pub fn State.game_has_editions(self, game_id: Str) -> Bool {
  claim result == any id: Text {
    @editions.row(id) is some(edition) and edition.game_id == game_id
  }

  @editions.count_by(it => it.game, game_id) > 0
}

pub fn State.build_has_reports(self, build: BuildNumber) -> Bool {
  claim result == any id: Text {
    @reports.row(id) is some(saved) and saved.finding.build == build
  }

  @reports.count_by(it => it.build, build) > 0
}

pub fn State.edition_has_reports(self, edition_id: Str) -> Bool {
  claim result == any id: Text {
    @reports.row(id) is some(saved) and saved.finding.edition_id == edition_id
  }

  @reports.count_by(it => it.edition, edition_id) > 0
}

pub fn State.build_has_steps(self, build: BuildNumber) -> Bool {
  claim result == any key: StepKey { @steps.row(key) is not none and key.2 == build }

  @steps.count_by(it => it.build, build) > 0
}

pub fn State.edition_has_steps(self, edition_id: Str) -> Bool {
  claim result == any key: StepKey { @steps.row(key) is not none and key.1 == edition_id }

  @steps.count_by(it => it.edition, edition_id) > 0
}

pub fn State.reports_on(self, edition_id: Str) -> List<Report> {
  claim every saved in result {
    saved.finding.edition_id == edition_id and any id: Text { @reports.row(id) == some(saved) }
  }

  claim every id: Text {
    if @reports.row(id) is some(saved) and saved.finding.edition_id == edition_id {
      result.has(saved)
    }
  }

  @reports.all_with_key(it => it.edition, edition_id).values()
}

pub fn State.reports_on_build(self, build: BuildNumber) -> List<Report> {
  claim every saved in result {
    saved.finding.build == build and any id: Text { @reports.row(id) == some(saved) }
  }

  claim every id: Text {
    if @reports.row(id) is some(saved) and saved.finding.build == build { result.has(saved) }
  }

  @reports.all_with_key(it => it.build, build).values()
}

// How many reports by the same player, on the same edition and build, are waiting or confirmed.
pub fn State.count_active(self, finding: Finding) -> Int {
  claim (result > 0)
    == validity.has_active_report(self, finding.reporter_id, finding.edition_id, finding.build)

  @reports.count_by(it => it.active, (finding.reporter_id, finding.edition_id, finding.build))
}

pub fn State.count_waiting(self, reporter_id: Str) -> Int {
  spec counted = @reports.rows_with(it => it.waiting, reporter_id)
  claim result == min(counted.size(), 1 << 50)
  claim every id: Text {
    (counted.get(id) is not none)
      == (@reports.row(id) is some(saved)
        and saved.finding.reporter_id == reporter_id
        and saved.standing() is :waiting)
  }

  @reports.count_by(it => it.waiting, reporter_id)
}

// Whether a confirmed report on the same edition and build has the opposite outcome.
pub fn State.contradicts(self, finding: Finding) -> Bool {
  // A rule and the code both call this, so only this claim would notice a mistake in it.
  claim result == any id: Text {
    @reports.row(id) is some(other)
      and other.standing() is :confirmed
      and other.finding.edition_id == finding.edition_id
      and other.finding.build == finding.build
      and other.finding.outcome != finding.outcome
  }

  subject = (finding.edition_id, finding.build)
  match finding.outcome {
    :good => @reports.count_by(it => it.confirmed_bad, subject) > 0
    :bad => @reports.count_by(it => it.confirmed_good, subject) > 0
  }
}
