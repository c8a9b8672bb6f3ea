// The reports that are waiting for a tester, in the order that they're worth repeating.
import server/backend { User }
import ./access
import ./bisect { Assessment }
import ./builds { BuildNumber }
import ./own_range { Trial }
import ./paging { Page }
import ./report { Finding }
import ./report_lists { ListedReport }
import ./state { State }

// Why a report matters, from the most urgent to the least.
pub type Priority =
  | names_culprit
  | possible_break
  | narrows_search
  | dispute
  | possible_fix
  | first_result
  | routine

// What's confirmed about an edition, which is looked up once for all its waiting reports.
data Evidence { assessment: Assessment, last_bad: BuildNumber? }

spec fn is_evidence(db: State, edition_id: Str, evidence: Evidence) -> Bool {
  bisect.is_assessment(db, edition_id, evidence.assessment) and match evidence.last_bad {
    some(build) => bisect.is_last(db, edition_id, build, :bad)
    none => bisect.is_never(db, edition_id, :bad)
  }
}

fn evidence_for(db: State, edition_id: Str) -> Evidence {
  claim is_evidence(db, edition_id, result)

  Evidence {
    assessment: bisect.assess(db, edition_id),
    last_bad: bisect.confirmed_builds(db, edition_id, :bad).max(),
  }
}

fn priority_of(finding: Finding, evidence: Evidence) -> Priority {
  build = finding.build
  match (evidence.assessment, finding.outcome, evidence.last_bad) {
    (:untested, _, _) => :first_result
    (:working(last_good), :bad, _) if build > last_good => :possible_break
    (:regressed(found), _, _) if build <= found.last_good => :routine
    (:regressed(found), _, _) if build < found.first_bad => :narrows_search
    (:regressed(_) | :not_working(_), :good, some(last_bad)) if build < last_bad => :possible_break
    (:regressed(_) | :not_working(_), :good, some(last_bad)) if build > last_bad => :possible_fix
    else => :routine
  }
}

pub data QueuedReport { report: ListedReport, priority: Priority, download: Text? }

spec fn is_truly_marked(db: State, queued: QueuedReport) -> Bool {
  ListedReport { edition_id, build, outcome, .. } = queued.report
  (queued.priority is :possible_fix) == bisect.is_fix(db, edition_id, build, outcome)
    and marks_just_a_culprit(db, queued.priority, queued.report.id)
}

export query list(user: User, db: State, page: Int) -> Page<QueuedReport> {
  claim if succeeds {
    every queued in result.items { is_truly_marked(db, queued) }
  }

  paging.page_of(ranked_for(db, user), page, ((priority, id)) => listed(db, user, priority, id))
}

fn listed(db: State, user: User, priority: Priority, id: Str) -> QueuedReport {
  proved require marks_just_a_fix(db, priority, id) and marks_just_a_culprit(db, priority, id)
  claim if succeeds { is_truly_marked(db, result) }

  saved = db.reports.get(id) else panic("it was just listed")
  download = builds.listed(db, saved.finding.build).details.download
  QueuedReport { report: report_lists.listed(db, user, id, saved), priority, download }
}

// The id of each report that this tester may judge. Within a priority, the oldest comes first.
fn ranked_for(db: State, user: User) -> List<(Priority, Text)> {
  claim if succeeds {
    every it in result {
      marks_just_a_fix(db, it.0, it.1) and marks_just_a_culprit(db, it.0, it.1)
    }
  }

  var known = Map<Text, Evidence>(), ranked = List<(Priority, Text)>()
  var naming = Map<(Text, Text), List<Trial>>()  // by player and edition
  for (id, saved) in access.reports_to_review(db, user) {
    invariant every edition, it in known { is_evidence(db, edition, it) }
    invariant every search, it in naming {
      own_range.are_naming_culprit(db, search.0, search.1, it)
    }

    invariant every it in ranked { marks_just_a_fix(db, it.0, it.1) }
    invariant every it in ranked { marks_just_a_culprit(db, it.0, it.1) }

    Finding { reporter_id, edition_id, build, outcome, .. } = saved.finding
    evidence = known.get(edition_id) else evidence_for(db, edition_id)
    ends = naming.get((reporter_id, edition_id))
      else own_range.naming_culprit(db, reporter_id, edition_id, evidence.assessment)
    priority = if db.contradicts(saved.finding) {
      prove outcome is :bad or bisect.is_confirmed(db, edition_id, build, :bad)
      Priority.dispute
    } else if ends.has(Trial { build, outcome }) {
      Priority.names_culprit
    } else {
      priority_of(saved.finding, evidence)
    }

    prove marks_just_a_fix(db, priority, id)
    ranked.push((priority, id))
    known[edition_id] = evidence
    naming[(reporter_id, edition_id)] = ends
  }

  ranked.sort_by(((priority, id)) => (Int(priority), id[..]))
  ranked
}

spec fn marks_just_a_fix(db: State, priority: Priority, id: Str) -> Bool {
  db.reports.row(id)?.finding is some(Finding { edition_id, build, outcome, .. })
    and (priority is :possible_fix) == bisect.is_fix(db, edition_id, build, outcome)
}

spec fn marks_just_a_culprit(db: State, priority: Priority, id: Str) -> Bool {
  db.reports.row(id)?.finding is some(Finding { reporter_id, edition_id, build, outcome, .. })
    and (priority is :names_culprit)
      == own_range.is_naming_culprit(db, reporter_id, edition_id, Trial { build, outcome })
}
