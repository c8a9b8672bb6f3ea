// What the author does to other people's accounts. If there are several authors, they can demote or
// disable each other. Nobody can change their own account here, so an author is always left.
//
// Nothing here sets a password or an address, since whoever can do that can sign in as anyone, and
// report in their name. People choose their own passwords, by a link that's mailed to them.
import fields
import server/backend { After, Staff, Tx }
import server/members
import server/password_reset
import ./access
import ./account { UserName }
import ./account_mail
import ./names
import ./roles
import ./roles { Role }
import ./state { author_name, database, State }

// If the role went to whoever joined first, a stranger could take over a new server. If no author
// can sign in, a new ADMIN_EMAIL adds another, who can then disable the old ones. So their name is
// never refused, even if it's taken.
pub fn add_first_author() {
  members.add_admin_from_env_with(
    "ADMIN_EMAIL",
    "ADMIN_PASSWORD",
    database,
    Role.author.rank(),
    (draft, author) => {
      // The rules only let an author have this name, and the prover can't see the library's role.
      if draft.tx.role != Role.author.rank() { panic("this change is the new author's own") }

      // Nor can it work out the kinds of that name's characters.
      if not names.is_plain(author_name) { panic("that name has only letters and a space") }
      draft.state.names.insert(author.id, author_name)
    },
  )
}

pub data Person {
  key id: Text,
  name: Text,
  email: Text,
  role: Role,
  is_invited: Bool,
  is_disabled: Bool,
  may_change: Bool,

  // These help the author to choose testers.
  confirmed_reports: Int,
  rejected_reports: Int,
}

pub Person is fields.Fields

export query list(staff: Staff) -> List<Person> {
  db = database.state()
  database.members().list().items.map(member => {
    reports = db.reports.all_with_key(it => it.reporter, member.id).values()
    Person {
      id: member.id,
      name: names.name_of(db, member.id),
      email: member.name,
      role: roles.with_rank(member.role),
      is_invited: member.invited,
      is_disabled: member.disabled,
      may_change: member.id != staff.id,
      confirmed_reports: reports.count(saved => saved.standing() is :confirmed),
      rejected_reports: reports.count(saved => saved.standing() is :rejected),
    }
  })
}

// Adds a member, and mails them a link. Until they've used it, inviting them again sends a new one.
// Checking the mail settings needs a port, which a transaction can't use. So this returns `After`,
// and Invitation's `save` is the transaction.
export mutation invite(_: Staff, name: UserName, email: Text, role: Role) -> After<Invitation, ()> {
  account_mail.check_can_send()
  After(Invitation { name, email, role })
}

pub data Invitation { name: UserName, email: Text, role: Role }

Invitation is backend.Change {
  fn save(self, staff: Staff, edit db: State, edit tx: Tx) {
    member = password_reset.invite(edit tx, @email, members.as_staff(staff), database)
    members.set_role(edit tx, member.id, @role.rank(), members.as_staff(staff), database)
    names.set_name(edit db, member.id, @role.rank(), @name)
  }
}

export mutation withdraw(staff: Staff, edit db: State, edit tx: Tx, id: Text) {
  remove_invitee(staff, edit db, edit tx, id)
}

// Removes someone who hasn't accepted, which ends their link and frees their name and address.
fn remove_invitee(staff: Staff, edit db: State, edit tx: Tx, id: Str) {
  members.withdraw_invitation(edit tx, id, members.as_staff(staff), database)
  db.names.remove(id)
}

export mutation set_role(
  staff: Staff,
  edit db: State,
  edit tx: Tx,
  id: Text,
  role: Role,
) -> List<Invitation> {
  is_demoted = author_with(tx, id) is not none and role is not :author
  members.set_role(edit tx, id, role.rank(), members.as_staff(staff), database)
  if is_demoted { withdraw_staff_invitations(staff, edit db, edit tx) } else { [] }
}

// For someone who has left. They're signed out and can't sign in, and their rows stay.
export mutation set_disabled(
  staff: Staff,
  edit db: State,
  edit tx: Tx,
  id: Text,
  is_disabled: Bool,
) -> List<Invitation> {
  if not is_disabled {
    members.enable(edit tx, id, members.as_staff(staff), database)
    return []
  }

  is_author_going = author_with(tx, id)?.disabled == false
  members.disable(edit tx, id, members.as_staff(staff), database)
  if is_author_going { withdraw_staff_invitations(staff, edit db, edit tx) } else { [] }
}

// Someone who's only invited doesn't count, since they can't have invited anyone.
fn author_with(tx: Tx, id: Str) -> members.Member? {
  member = try tx.members.get(id)
  if access.may_curate(member.role) and not member.invited { member } else { none }
}

// An author who goes could come back by one of these. It doesn't matter who sent it, since they may
// have changed its role. Returns them, so that the honest ones can be sent again.
fn withdraw_staff_invitations(staff: Staff, edit db: State, edit tx: Tx) -> List<Invitation> {
  var withdrawn = List<Invitation>()
  for member in tx.members.list().items {
    // The loop only removes names, which keeps the rules on them.
    invariant identical(db, State { ..old db, names: db.names })
    invariant db.names.has_same_origin((old db).names)
    invariant every id: Text {
      db.names.row(id) is none or db.names.row(id) == (old db).names.row(id)
    }

    if not (member.invited and access.may_review(member.role)) { continue }
    name = db.names.get(member.id) else panic("every account has a name")
    withdrawn.push(Invitation { name, email: member.name, role: roles.with_rank(member.role) })
    remove_invitee(staff, edit db, edit tx, member.id)
  }

  withdrawn
}
