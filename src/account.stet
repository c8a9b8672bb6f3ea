// Joining, signing in, and a user's own account.
import calls { Edit }
import server/backend { Password, Session, Tx, User }
import ../share/joining { anyone_may_join }
import ./access
import ./account_mail
import ./names
import ./roles { Role }
import ./state { database, State }

pub type UserName = state.UserName

export query my_name(user: User, db: State) -> UserName {
  db.names.get(user.id) else panic("every account has a name")
}

export mutation rename(edit db: State, edit tx: Tx, change: Edit<UserName>) -> UserName {
  name = change.over(db.names.get(tx.user_id) else panic("every account has a name"))
  names.set_name(edit db, tx.user_id, tx.role, name)
  name
}

// Who is looking at the page, and what it should offer them. A visitor has no name.
pub data Viewer {
  name: Text? = none,
  role: Role = :player,
  may_curate: Bool = false,
  reports_to_review: Size? = none,  // This is none unless they may give verdicts.
}

export query viewer(user: User?, db: State) -> Viewer by anyone {
  member = user else return Viewer {}
  Viewer {
    name: names.name_of(db, member.id),
    role: roles.with_rank(member.role),
    may_curate: access.may_curate(member.role),
    reports_to_review: if access.may_review(member.role) {
      some(access.reports_to_review(db, member).size)
    } else {
      none
    },
  }
}

// The page calls this twice: the first call mails a code, and the second brings it. Without that, a
// stranger could take someone's address, and be made a tester by an author who goes by it. The
// function that's passed last runs in the transaction that adds the user.
export mutation join(
  edit session: Session,
  name: UserName,
  email: Text,
  password: Password,
  code: Text?,
) by anyone {
  safe to repeat

  if not anyone_may_join { fail calls.forbidden("You need an invitation to join.") }
  account_mail.check_can_send()

  // No code is mailed for a name that would be refused.
  if code is none {
    names.check_name(database.state(), none, Role.player.rank(), name)
  }

  backend.sign_up_with_code(edit session, email, password, code, database, (draft, user) => {
    names.set_name(edit draft.state, user.id, Role.player.rank(), name)
  })
}

export mutation sign_in(edit session: Session, email: Text, password: Password) by anyone {
  safe to repeat

  backend.sign_in(edit session, email, password, database)
}

export mutation change_password(
  edit session: Session,
  user: User,
  old_password: Password,
  new_password: Password,
) {
  backend.change_password(edit session, user, old_password, new_password, database, (_, _) => {})
}
