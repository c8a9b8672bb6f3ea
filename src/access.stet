// Who may do what. Anyone may read the catalog and the reports. The exports that change the catalog
// or other people's accounts take `Staff`, which only the author is.
import calls
import server/backend { Tx, User }
import ./report { Report }
import ./roles { Role }
import ./state { State }

pub fn may_curate(rank: Int) -> Bool { rank >= Role.author.rank() }

// Someone who is signed in. Inside a change they come from its Tx, since the rules go by that.
pub type Actor { id: Text, rank: Int }

pub fn reading(user: User) -> Actor { Actor { id: user.id, rank: user.role } }
pub fn changing(tx: Tx) -> Actor { Actor { id: tx.user_id, rank: tx.role } }

pub type ReportAction = withdraw

// Returns why they may not do this to the report, or none if they may.
fn refusal(actor: Actor, saved: Report, action: ReportAction) -> Str? {
  report_rules(action, is_own: saved.finding.reporter_id == actor.id)
}

// The first row that matches wins.
table report_rules(action: ReportAction, is_own: Bool) -> Str? {
  :withdraw | false => "You can only withdraw your own report."
  :withdraw | true  => none
}

// The page offers just these, so it offers only what the server would allow.
pub fn allowed_actions(user: User?, saved: Report) -> List<ReportAction> {
  actor = reading(user else return [])
  ReportAction.all.filter(action => refusal(actor, saved, action) is none)
}

// Returns the report if they may do this to it. Otherwise the page shows why they may not.
pub fn report(db: State, actor: Actor, id: Str, action: ReportAction) -> Report {
  saved = db.reports.get(id) else fail calls.not_found("That report has been withdrawn or deleted.")
  if refusal(actor, saved, action) is some(reason) { fail calls.forbidden(reason) }
  saved
}
