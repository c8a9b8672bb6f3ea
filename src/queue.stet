// The reports that are waiting for a tester, in the order that they're worth repeating.
import server/backend { User }
import ./access
import ./bisect { Assessment }
import ./builds
import ./paging { Page }
import ./report { Finding }
import ./report_lists { ListedReport }
import ./state { State }

// Why a report matters, from the most urgent to the least.
pub type Priority =
  | possible_break
  | narrows_search
  | dispute
  | possible_fix
  | first_result
  | routine

fn priority_of(finding: Finding, assessment: Assessment) -> Priority {
  build = finding.build
  match (assessment, finding.outcome) {
    (:untested, _) => :first_result
    (:working(last_good), :bad) if build > last_good => :possible_break
    (:not_working(last_bad), :good) if build < last_bad => :possible_break
    (:not_working(last_bad), :good) if build > last_bad => :possible_fix
    (:regressed(found), _) if found.last_good < build < found.first_bad => :narrows_search
    (:regressed(found), :good) if build > found.first_bad => :possible_fix
    else => :routine
  }
}

pub data QueuedReport { report: ListedReport, priority: Priority, download: Text? }

// Within a priority, the oldest comes first.
export query list(user: User, db: State, page: Int) -> Page<QueuedReport> {
  claim if succeeds {
    every queued in result.items {
      (queued.priority is :possible_fix)
        == bisect.is_fix(db, queued.report.edition_id, queued.report.build, queued.report.outcome)
    }
  }

  var assessments = Map<Text, Assessment>(), ranked = List<(Priority, Text)>()
  for (id, saved) in access.reports_to_review(db, user) {
    edition_id = saved.finding.edition_id
    assessment = assessments.get(edition_id) else bisect.assess(db, edition_id)
    priority = if db.contradicts(saved.finding) {
      Priority.dispute
    } else {
      priority_of(saved.finding, assessment)
    }

    ranked.push((priority, id))
    assessments[edition_id] = assessment
  }

  ranked.sort_by(((priority, id)) => (Int(priority), id[..]))
  paging.page_of(ranked, page, ((priority, id)) => {
    saved = db.reports.get(id) else panic("it was just listed")
    download = builds.listed(db, saved.finding.build).details.download
    QueuedReport { report: report_lists.listed(db, user, id, saved), priority, download }
  })
}
