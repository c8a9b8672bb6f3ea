// The people in a scene. Each has the address NAME@example.com and the password "a-password".
//
// `Server.FILE.NAME(…)` makes the call that the page would. A client's `send` sends it and returns
// the result, or fails as it would on the page. `post_call` returns the whole reply.
import calls { Edit }
import server/scenarios {
  Checkpoint, Reply, TestClient, anonymous, as_user, becomes_true, checkpoint, last_as_reply,
}
import ../../share/joining { anyone_may_join }
import ../account { UserName }
import ../people
import ../reset
import ../roles { Role }

// The settings in `play` add the author, who is `signed_in("author")`.
pub fn signed_in(name: Str) -> TestClient {
  signing_in = Server.account.sign_in("{name}@example.com", "a-password")
  as_user(name).with_login(anonymous().post_call(signing_in))
}

pub fn joined(name: Str) -> TestClient {
  if not anyone_may_join { return invited(name).0 }
  since = checkpoint()
  _ = post_join(name, none)
  as_user(name).with_login(post_join(name, mailed_code(name, since)))
}

pub fn post_join(name: Str, code: Text?) -> Reply {
  anonymous().post_call(joining(name, name, code))
}

pub fn joining(name: Str, mailbox: Str, code: Text?) -> calls.ExportCall<()> {
  Server.account.join(name, "{mailbox}@example.com", "a-password", code)
}

// Returns someone whom the author has invited, and their account's id. They're `called` their
// mailbox's name unless you say otherwise.
pub fn invited(mailbox: Str, role: Role = :player, called: Str? = none) -> (TestClient, Text) {
  author = signed_in("author")
  expect is_accepted(invitation(author, mailbox, role, called))
  (signed_in(mailbox), id_of(author, mailbox))
}

// Sends an invitation, and returns the code in its link.
pub fn invitation(author: TestClient, mailbox: Str, role: Role, called: Str? = none) -> Text {
  since = checkpoint()
  author.send(Server.people.invite(called else mailbox, "{mailbox}@example.com", role))
  mailed_code(mailbox, since)
}

pub fn is_accepted(code: Str) -> Bool {
  anonymous().send(Server.reset.set_password(code, "a-password")) catch _ { return false }
  true
}

pub fn id_of(author: TestClient, name: Str) -> Text {
  everyone = author.send(Server.people.list())
  copy (everyone.first_where(it => it.email == "{name}@example.com") else panic("not listed")).id
}

// Returns the code in the newest mail to them, which starts with that or with a link that ends in
// it.
pub fn mailed_code(name: Str, since: Checkpoint) -> Text {
  to_them: Text = "MAIL {name.lower_ascii()}@example.com"
  expect becomes_true(20s, () => not since.outgoing_calls(to_them).is_empty())
  line = copy last_as_reply(since.outgoing_calls(to_them)).body.lines()[0]
  Text(line.cut('#').1 else line)
}

pub fn name_shown(client: TestClient) -> UserName { client.send(Server.account.my_name()) }

pub fn renaming(client: TestClient, name: UserName) -> calls.ExportCall<UserName> {
  Server.account.rename(Edit.of(name_shown(client), name))
}

pub fn renamed(client: TestClient, name: UserName) -> UserName {
  client.send(renaming(client, name))
}
