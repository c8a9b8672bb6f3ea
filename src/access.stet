// Who may do what. Anyone may read the catalog and the reports. The exports that change the catalog
// or other people's accounts take `Staff`, which only the author is.
import calls
import server/backend { Tx, User }
import ./report { Report, Standing }
import ./roles { Role }
import ./state { State }

pub fn may_review(rank: Int) -> Bool { rank >= Role.tester.rank() }
pub fn may_curate(rank: Int) -> Bool { rank >= Role.author.rank() }
pub fn may_be_called_author(rank: Int) -> Bool { rank >= Role.author.rank() }

// Someone who is signed in. Inside a change they come from its Tx, since the rules go by that.
pub type Actor { id: Text, rank: Int }

pub fn reading(user: User) -> Actor { Actor { id: user.id, rank: user.role } }
pub fn changing(tx: Tx) -> Actor { Actor { id: tx.user_id, rank: tx.role } }

pub type ReportAction = confirm | reject | reopen | withdraw | delete

// NOTES.md's table, for the claims. The rules would all hold if everything were refused, so this
// says just when something isn't.
pub spec fn is_entitled(user_id: Str, rank: Int, saved: Report, action: ReportAction) -> Bool {
  is_own = saved.finding.reporter_id == user_id
  may_judge = rank >= Role.tester.rank() and not is_own
  match action {
    :confirm | :reject => may_judge and saved.standing() is :waiting
    :reopen => may_judge and saved.standing() is not :waiting
    :withdraw => is_own and saved.verdicts.is_empty()
    :delete => rank >= Role.author.rank() and saved.standing() is :rejected
  }
}

// Returns why they may not do this to the report, or none if they may.
fn refusal(actor: Actor, saved: Report, action: ReportAction) -> Str? {
  claim (result is none) == is_entitled(actor.id, actor.rank, saved, action)

  is_own = saved.finding.reporter_id == actor.id
  if who_may(action, is_own, may_review(actor.rank), may_curate(actor.rank)) is some(reason) {
    return reason
  }

  when_one_may(action, saved.standing(), not saved.verdicts.is_empty())
}

// In these two tables, the first row that matches wins.
table who_may(action: ReportAction, is_own: Bool, is_tester: Bool, is_author: Bool) -> Str? {
  :confirm or :reject or :reopen | _     | false | _     => "Only a tester can give a verdict."
  :confirm or :reject or :reopen | true  | _     | _     => "Another tester has to give the verdict on your own report."
  :withdraw                      | false | _     | _     => "You can only withdraw your own report."
  :delete                        | _     | _     | false => "Only the author can delete a report."
  _                              | _     | _     | _     => none
}

table when_one_may(action: ReportAction, standing: Standing, has_verdicts: Bool) -> Str? {
  :confirm or :reject or :withdraw | :confirmed             | _    => "A tester has already confirmed this report."
  :confirm or :reject or :withdraw | :rejected              | _    => "A tester has already rejected this report."
  :withdraw                        | :waiting               | true => "This report has had a verdict, so it can't be withdrawn."
  :reopen                          | :waiting               | _    => "This report is already waiting for a verdict."
  :delete                          | :waiting or :confirmed | _    => "Only a rejected report can be deleted."
  _                                | _                      | _    => none
}

// The page offers just these. A verdict may still be refused because of another report, and is
// offered so that the tester is told why.
pub fn allowed_actions(user: User?, saved: Report) -> List<ReportAction> {
  actor = reading(user else return [])
  ReportAction.all.filter(action => refusal(actor, saved, action) is none)
}

// Returns the report if they may do this to it. Otherwise the page shows why they may not.
pub fn report(db: State, actor: Actor, id: Str, action: ReportAction) -> Report {
  saved = db.reports.get(id) else fail calls.not_found("That report has been withdrawn or deleted.")
  if refusal(actor, saved, action) is some(reason) { fail calls.forbidden(reason) }
  saved
}

pub fn may_confirm(actor: Actor, saved: Report) -> Bool { refusal(actor, saved, :confirm) is none }

// The waiting reports, by id, that this tester may give a verdict on.
pub fn reports_to_review(db: State, user: User) -> List<(Text, Report)> {
  if not may_review(user.role) { fail calls.forbidden("Only testers have reports to review.") }
  waiting = db.reports.all_by(it => it.waiting).to_list()
  waiting.filter(((_, saved)) => may_confirm(reading(user), saved))
}
