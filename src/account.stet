// Joining, signing in, and a user's own account.
import calls { Edit }
import error
import server/backend { Password, Session, Tx, User }
import ../share/joining { anyone_may_join }
import ./access
import ./account_mail
import ./catalog { reading_of }
import ./names
import ./roles { Role }
import ./state { author_name, database, State }

pub type UserName = state.UserName

pub fn name_of(db: State, user_id: Str) -> Text { db.names.get(user_id) else "" }

// `rank` is that of the person who's being named. They may respell their name even if an earlier
// release or a startup gave it to someone else too.
pub fn set_name(edit db: State, user_id: Str, rank: Int, name: UserName) {
  spec is_respelled =
    (old db).names.row(user_id) is some(was) and reading_of(was) == reading_of(name)
  spec is_reserved = reading_of(name) == reading_of("The author") and rank < Role.author.rank()
  claim succeeds
    == (names.is_plain(name)
      and not is_reserved
      and (is_respelled or not (old db).is_name_taken(name, user_id)))
  claim if succeeds { db.names.row(user_id) == some(name) }

  // If two accounts' names read alike, they already did.
  claim every id: Text {
    every other_id: Text {
      if id != other_id and read_alike(db.names.row(id), db.names.row(other_id)) {
        read_alike((old db).names.row(id), (old db).names.row(other_id))
      }
    }
  }

  check_name(db, user_id, rank, name)
  db.names.put(user_id, name)
}

spec fn read_alike(first: UserName?, second: UserName?) -> Bool {
  first is some(name) and second is some(other) and reading_of(name) == reading_of(other)
}

fn check_name(db: State, user_id: Str, rank: Int, name: Str) {
  reading = reading_of(name)
  if reading == reading_of(author_name) and not access.may_be_called_author(rank) {
    fail bad_name("Only an author can have that name.")
  }

  is_respelled = db.names.get(user_id) is some(was) and reading_of(was) == reading
  if not is_respelled and db.is_name_taken(name, user_id) {
    fail bad_name("Someone else has that name, or one that reads like it.")
  }

  if not names.is_plain(name) {
    fail bad_name(
      "A name can only have letters, digits, punctuation, keyboard symbols and ordinary spaces. This one has another character, which may be invisible."
    )
  }
}

// A sign-up can't fail with `calls.invalid`, but the page shows this in the same way.
fn bad_name(take reason: error.Sentence) -> error.Error {
  error.with_field(error.bad_request(reason), "name")
}

export query my_name(user: User, db: State) -> UserName {
  db.names.get(user.id) else panic("every account has a name")
}

export mutation rename(edit db: State, edit tx: Tx, change: Edit<UserName>) -> UserName {
  name = change.over(db.names.get(tx.user_id) else panic("every account has a name"))
  set_name(edit db, tx.user_id, tx.role, name)
  name
}

// Who is looking at the page, and what it should offer them. A visitor has no name.
pub data Viewer {
  name: Text? = none,
  role: Role = :player,
  may_curate: Bool = false,
  reports_to_review: Size? = none,  // This is none unless they may give verdicts.
}

export query viewer(user: User?, db: State) -> Viewer by anyone {
  member = user else return Viewer {}
  Viewer {
    name: name_of(db, member.id),
    role: roles.with_rank(member.role),
    may_curate: access.may_curate(member.role),
    reports_to_review: if access.may_review(member.role) {
      some(access.reports_to_review(db, member).size)
    } else {
      none
    },
  }
}

// The page calls this twice: the first call mails a code, and the second brings it. Without that, a
// stranger could take someone's address, and be made a tester by an author who goes by it. The
// function that's passed last runs in the transaction that adds the user.
export mutation join(
  edit session: Session,
  name: UserName,
  email: Text,
  password: Password,
  code: Text?,
) by anyone {
  safe to repeat

  if not anyone_may_join { fail calls.forbidden("You need an invitation to join.") }
  account_mail.check_can_send()

  // No code is mailed for a name that would be refused. They have no id yet.
  if code is none { check_name(database.state(), "", Role.player.rank(), name) }
  backend.sign_up_with_code(edit session, email, password, code, database, (draft, user) => {
    set_name(edit draft.state, user.id, Role.player.rank(), name)
  })
}

export mutation sign_in(edit session: Session, email: Text, password: Password) by anyone {
  safe to repeat

  backend.sign_in(edit session, email, password, database)
}

export mutation change_password(
  edit session: Session,
  user: User,
  old_password: Password,
  new_password: Password,
) {
  backend.change_password(edit session, user, old_password, new_password, database, (_, _) => {})
}
