// The reports that are waiting for a tester, in the order that they're worth repeating.
import server/backend { User }
import ./access
import ./bisect { Assessment }
import ./builds { BuildNumber }
import ./own_range { Trial }
import ./paging { Page }
import ./report { Finding }
import ./report_lists { ListedReport }
import ./state { State }

// Why a report matters, from the most urgent to the least.
pub type Priority =
  | names_culprit
  | possible_break
  | narrows_search
  | dispute
  | possible_fix
  | first_result
  | routine

// `trial` is what the report says. The first arm that fits wins.
fn priority_of(trial: Trial, evidence: Evidence) -> Priority {
  Trial { build, outcome } = trial
  match (evidence.edition.assessment, outcome, evidence.edition.last_bad) {
    _ if evidence.is_contradicted => :dispute
    _ if evidence.is_naming_culprit => :names_culprit
    (:untested, _, _) => :first_result
    (:working(last_good), :bad, _) if build > last_good => :possible_break
    (:regressed(found), _, _) if build <= found.last_good => :routine
    (:regressed(found), _, _) if build < found.first_bad => :narrows_search
    (:regressed(_) | :not_working(_), :good, some(last_bad)) if build < last_bad => :possible_break
    (:regressed(_) | :not_working(_), :good, some(last_bad)) if build > last_bad => :possible_fix
    else => :routine
  }
}

// ## What a priority goes by

// What the other reports say about one that's waiting.
data Evidence {
  edition: EditionEvidence,
  is_contradicted: Bool = false,
  is_naming_culprit: Bool = false,
}

// What's confirmed about an edition.
data EditionEvidence { assessment: Assessment, last_bad: BuildNumber? }

spec fn is_evidence(db: State, edition_id: Str, evidence: EditionEvidence) -> Bool {
  bisect.is_assessment(db, edition_id, evidence.assessment) and match evidence.last_bad {
    some(build) => bisect.is_last(db, edition_id, build, :bad)
    none => bisect.is_never(db, edition_id, :bad)
  }
}

fn evidence_on(db: State, edition_id: Str) -> EditionEvidence {
  claim is_evidence(db, edition_id, result)

  EditionEvidence {
    assessment: bisect.assess(db, edition_id),
    last_bad: bisect.confirmed_builds(db, edition_id, :bad).max(),
  }
}

// Each of these is looked up once, for all the waiting reports that share it.
data Cache {
  editions: Map<Text, EditionEvidence> = Map(),
  naming_culprit: Map<(Text, Text), List<Trial>> = Map(),  // by player and edition
}

spec fn Cache.is_right(self, db: State) -> Bool {
  every edition_id, it in @editions { is_evidence(db, edition_id, it) }
    and every search, it in @naming_culprit {
      own_range.are_naming_culprit(db, search.0, search.1, it)
    }
}

fn Cache.evidence_for(edit self, db: State, finding: Finding) -> Evidence {
  proved require @is_right(db)
  spec trial = Trial { build: finding.build, outcome: finding.outcome }
  claim @is_right(db) and is_evidence(db, finding.edition_id, result.edition)
  claim result.is_contradicted == db.contradicts(finding)
  claim result.is_naming_culprit
    == own_range.is_naming_culprit(db, finding.reporter_id, finding.edition_id, trial)

  Finding { reporter_id, edition_id, build, outcome, .. } = finding
  edition = @editions.get(edition_id) else evidence_on(db, edition_id)
  ends = @naming_culprit.get((reporter_id, edition_id))
    else own_range.naming_culprit(db, reporter_id, edition_id, edition.assessment)
  is_naming_culprit = ends.has(Trial { build, outcome })
  @editions[edition_id] = edition
  @naming_culprit[(reporter_id, edition_id)] = ends
  Evidence { edition, is_contradicted: db.contradicts(finding), is_naming_culprit }
}

// ## The queue

pub data QueuedReport { report: ListedReport, priority: Priority, download: Text? }

spec fn is_truly_marked(db: State, queued: QueuedReport) -> Bool {
  ListedReport { edition_id, build, outcome, .. } = queued.report
  (queued.priority is :possible_fix) == bisect.is_fix(db, edition_id, build, outcome)
    and marks_just_a_culprit(db, queued.priority, queued.report.id)
}

export query list(user: User, db: State, page: Int) -> Page<QueuedReport> {
  claim if succeeds {
    every queued in result.items { is_truly_marked(db, queued) }
  }

  paging.page_of(ranked_for(db, user), page, ((priority, id)) => listed(db, user, priority, id))
}

fn listed(db: State, user: User, priority: Priority, id: Str) -> QueuedReport {
  proved require marks_just_a_fix(db, priority, id) and marks_just_a_culprit(db, priority, id)
  claim if succeeds { is_truly_marked(db, result) }

  saved = db.reports.get(id) else panic("it was just listed")
  download = builds.listed(db, saved.finding.build).details.download
  QueuedReport { report: report_lists.listed(db, user, id, saved), priority, download }
}

// The id of each report that this tester may judge. Within a priority, the oldest comes first.
fn ranked_for(db: State, user: User) -> List<(Priority, Text)> {
  claim if succeeds {
    every it in result {
      marks_just_a_fix(db, it.0, it.1) and marks_just_a_culprit(db, it.0, it.1)
    }
  }

  var cache = Cache {}, ranked = List<(Priority, Text)>()
  for (id, saved) in access.reports_to_review(db, user) {
    invariant cache.is_right(db)
    invariant every it in ranked { marks_just_a_fix(db, it.0, it.1) }
    invariant every it in ranked { marks_just_a_culprit(db, it.0, it.1) }

    Finding { build, outcome, .. } = saved.finding
    priority = priority_of(Trial { build, outcome }, cache.evidence_for(db, saved.finding))
    prove marks_just_a_fix(db, priority, id)
    ranked.push((priority, id))
  }

  ranked.sort_by(((priority, id)) => (Int(priority), id[..]))
  ranked
}

spec fn marks_just_a_fix(db: State, priority: Priority, id: Str) -> Bool {
  db.reports.row(id)?.finding is some(Finding { edition_id, build, outcome, .. })
    and (priority is :possible_fix) == bisect.is_fix(db, edition_id, build, outcome)
}

spec fn marks_just_a_culprit(db: State, priority: Priority, id: Str) -> Bool {
  db.reports.row(id)?.finding is some(Finding { reporter_id, edition_id, build, outcome, .. })
    and (priority is :names_culprit)
      == own_range.is_naming_culprit(db, reporter_id, edition_id, Trial { build, outcome })
}
