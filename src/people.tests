import test_tabs { open_tab }
import server/scenarios { TestClient, anonymous, checkpoint }
import ./account { mailed_code, signed_in }
import ./main { play }
import ./people
import ./reset
import ./roles { Role }

// Returns someone whom the author has invited, and their account's id.
pub fn invited(name: Str, role: Role = :player) -> (TestClient, Text) {
  (author, since) = (signed_in("author"), checkpoint())
  author.send(Server.people.invite(name, "{name}@example.com", role))
  anonymous().send(Server.reset.set_password(mailed_code(name, since), "a-password"))
  (signed_in(name), id_of(author, name))
}

fn id_of(author: TestClient, name: Str) -> Text {
  everyone = author.send(Server.people.list())
  copy (everyone.first_where(it => it.email == "{name}@example.com") else panic("not listed")).id
}

test "the author invites a tester, demotes them, and disables them" with scenarios, test_tabs {
  play(() => {
    (office, since) = (signed_in("author").open_tab("/account"), checkpoint())
    office.click("Menu for The author")
    office.click("People")
    office.type("Their name", "ann")
    office.type("Their email", "ann@example.com")
    office.type("Their role", "tester")
    office.click("Invite")
    anonymous().send(Server.reset.set_password(mailed_code("ann", since), "a-password"))

    ann = signed_in("ann")
    expect ann.send(Server.account.viewer()).role is :tester
    office.click("Make ann@example.com player")
    expect ann.send(Server.account.viewer()).role is :player
    office.click("Disable ann@example.com")
    expect ann.send(Server.account.my_name()) fails e and e.kind is :signed_out
  })
}

test "a tester can't list, invite, promote or disable anyone" with scenarios {
  play(() => {
    ((ann, _), (_, bo_id)) = (invited("ann", :tester), invited("bo"))
    inviting = Server.people.invite("cy", "cy@example.com", :player)
    expect ann.send(Server.people.list()) fails e and e.kind is :forbidden
    expect ann.send(inviting) fails e and e.kind is :forbidden
    expect ann.send(Server.people.set_role(bo_id, :tester)) fails e and e.kind is :forbidden
    expect ann.send(Server.people.set_disabled(bo_id, true)) fails e and e.kind is :forbidden
  })
}

test "an author can disable another, even the first, but not themselves" with scenarios {
  play(() => {
    ((ann, ann_id), first) = (invited("ann", :author), signed_in("author"))
    ann.send(Server.people.set_disabled(id_of(ann, "author"), true))
    expect first.send(Server.people.list()) fails e and e.kind is :signed_out
    expect ann.send(Server.people.set_disabled(ann_id, true)) fails e and e.kind is :forbidden
  })
}
