import tasks
import test_tabs { css }
import server/scenarios { TestClient, anonymous, checkpoint, kill, start }
import ./main { play }
import ./people
import ./reset
import ./roles { Role }
import ./helpers/accounts { id_of, invitation, invited, is_accepted, mailed_code, signed_in }
import ./helpers/results { act_on, confirming, get_confirmed, reported }
import ./helpers/scenes { star_courier }

test "the author invites a tester, demotes them, and disables them" with scenarios, test_tabs {
  play(() => {
    (office, since) = (signed_in("author").open_tab("/account"), checkpoint())
    office.click("Menu for The author")
    office.click("People")
    office.click("Invite someone")
    office.type("Their name", "ann")
    office.type("Their email", "ann@example.com")
    office.type("Their role", "tester")
    office.click("Invite")
    anonymous().send(Server.reset.set_password(mailed_code("ann", since), "a-password"))

    ann = signed_in("ann")
    expect ann.send(Server.account.viewer()).role is :tester
    office.click("Change ann@example.com")
    office.click("Make player")
    expect ann.send(Server.account.viewer()).role is :player
    office.click("Change ann@example.com")
    office.click("Disable")
    expect ann.send(Server.account.my_name()) fails e and e.kind is :signed_out
  })
}

test "a tester can't list, invite, promote or disable anyone" with scenarios {
  play(() => {
    ((ann, _), (_, bo_id)) = (invited("ann", :tester), invited("bo"))
    inviting = Server.people.invite("cy", "cy@example.com", :player)
    expect ann.send(Server.people.list()) fails e and e.kind is :forbidden
    expect ann.send(inviting) fails e and e.kind is :forbidden
    expect ann.send(Server.people.set_role(bo_id, :tester)) fails e and e.kind is :forbidden
    expect ann.send(Server.people.set_disabled(bo_id, true)) fails e and e.kind is :forbidden
  })
}

test "an author can disable another, even the first, but not themselves" with scenarios {
  play(() => {
    ((ann, ann_id), first) = (invited("ann", :author), signed_in("author"))
    _ = ann.send(Server.people.set_disabled(id_of(ann, "author"), true))
    expect first.send(Server.people.list()) fails e and e.kind is :signed_out
    expect ann.send(Server.people.set_disabled(ann_id, true)) fails e and e.kind is :forbidden
  })
}

test "the author sees each player's record, and is asked before making an author"
    with scenarios, test_tabs {
  play(() => {
    (usa, (ann, _), author) = (star_courier(4), invited("ann"), signed_in("author"))
    get_confirmed(ann, usa, [(1, :good), (2, :good)])
    act_on(author, reported(ann, usa, 3, :good), :reject)
    _ = reported(ann, usa, 4, :good)

    tab = author.open_tab("/people")
    expect tab.texts(css("tbody td"))[..5] == ["ann", "ann@example.com", "player", "2", "1"]
    tab.click("Change ann@example.com")
    tab.click("Make author")
    expect ann.send(Server.account.viewer()).role is :player
    tab.click("OK")
    expect ann.send(Server.account.viewer()).role is :author
  })
}

test "a tester who has been disabled can't give a verdict" with scenarios {
  play(() => {
    (author, (tess, tess_id)) = (signed_in("author"), invited("tess", :tester))
    made = reported(author, star_courier(), 1, :good)
    _ = author.send(Server.people.set_disabled(tess_id, true))
    expect tess.send(confirming(made)) fails e and e.kind is :signed_out
  })
}

// ## When an author goes

fn still_invited(author: TestClient) -> List<Text> {
  author.send(Server.people.list()).filter(it => it.is_invited).map(it => copy it.name)
}

test "disabling or demoting an author withdraws the invitations to be a tester or an author"
    with scenarios, test_tabs {
  play(() => {
    (author, (bea, bea_id), _) =
      (signed_in("author"), invited("bea", :author), invited("tom", :tester))
    codes = [
      invitation(bea, "bea2", :author),
      invitation(bea, "tess", :tester),
      invitation(author, "uma", :tester),
    ]
    (pats_code, tab) = (invitation(bea, "pat", :player), author.open_tab("/people"))
    tab.click("Change tom@example.com")
    tab.click("Disable")
    expect still_invited(author) == ["bea2", "tess", "uma", "pat"]
    expect tab.count(css(".withdrawn")) == 0

    tab.click("Change bea@example.com")
    tab.click(each("Disable", "Make tester", "Make player"))
    expect not codes.any(is_accepted)
    expect tab.texts(css(".withdrawn li")) == [
      "bea2 (bea2@example.com), as author",
      "tess (tess@example.com), as tester",
      "uma (uma@example.com), as tester",
    ]

    kill()
    start([])
    _ = author.send(Server.people.set_disabled(bea_id, false))
    new_code = invitation(author, "uma", :tester)
    expect not codes.any(is_accepted) and is_accepted(pats_code) and is_accepted(new_code)
    expect signed_in("uma").send(Server.account.viewer()).role is :tester
  })
}

test "the withdrawn invitations fit a phone, and stay until they're dismissed"
    with scenarios, test_tabs {
  play(() => {
    (author, _) = (signed_in("author"), invited("bea", :author))
    author.send(Server.people.invite("W".repeat(100), "{"w".repeat(60)}@example.com", :tester))
    tab = author.open_tab("/people")
    tab.resize(390, 800)
    tab.click("Change bea@example.com")
    tab.click("Disable")
    expect tab.is_focused(css(".withdrawn"))
    expect not tab.overflows_horizontally(css("html, .withdrawn"))
    tab.click("Builds")
    tab.back()
    expect tab.count(css(".withdrawn li")) == 1
    tab.click("Dismiss")
    expect tab.count(css(".withdrawn")) == 0
  })
}

test "changing someone who's only invited, or an author who keeps the role, withdraws nothing"
    with scenarios {
  play(() => {
    (author, (_, bea_id)) = (signed_in("author"), invited("bea", :author))
    (_, code) = (invitation(author, "cy", :author), invitation(author, "di", :author))
    change = each(
      Server.people.set_disabled(id_of(author, "cy"), true),
      Server.people.set_role(id_of(author, "cy"), :player),
      Server.people.set_role(bea_id, :author),
    )
    expect author.send(change).is_empty() and is_accepted(code)
  })
}

test "an invitation that an author sends or has accepted just as she goes doesn't linger"
    with scenarios {
  play(() => {
    (author, (bea, bea_id)) = (signed_in("author"), invited("bea", :author))
    code = invitation(bea, "bea2", :author)
    requests = [
      author.new_call(
        each(Server.people.set_disabled(bea_id, true), Server.people.set_role(bea_id, :tester))
      ),
      bea.new_call(Server.people.invite("bea3", "bea3@example.com", :author)),
      anonymous().new_call(Server.reset.set_password(code, "a-password")),
    ]
    simulate(only: [], () => {
      replies = tasks.map_index(3, i => requests[i].send())
      expect still_invited(author).is_empty()
      has_joined = author.send(Server.people.list()).any(it => it.name == "bea2")
      expect has_joined != replies[0].contains("bea2")
    })
  })
}

type Who = bea | cy | di | ed
type Change = invite(Role) | accept | give(Role) | disable | enable
type Changes = List<(Who, Change)> where it.size <= 16

data Account { name: Text, role: Role, is_invited: Bool = true, is_disabled: Bool = false }

// What a change does to one account. This model shares no code with the server.
fn changed(account: Account, change: Change) -> Account {
  match change {
    :invite(role) | :give(role) => Account { ..account, role }
    :accept => Account { ..account, is_invited: false }
    :disable | :enable => Account { ..account, is_disabled: change is :disable }
  }
}

fn is_author_going(was: Account, now: Account) -> Bool {
  was.role is :author
    and not was.is_invited
    and (now.role is not :author or (now.is_disabled and not was.is_disabled))
}

test "whatever is done to accounts, no staff invitation outlasts an author, and nothing else goes" (
  changes: Changes,
) with scenarios {
  set_time_limit(2m)
  play(() => {
    (author, _) = (signed_in("author"), invited("bea", :author))
    var model: List<Account> = [Account { name: "bea", role: :author, is_invited: false }]
    var codes = Map<Text, Text>(), dead_codes = List<Text>()
    for (who, change) in changes + [(:bea, :disable)] {
      name = who.name
      if not model.any(it => it.name == name) {
        codes[name] = invitation(author, name, :tester)
        model.push(Account { name, role: :tester })
      }

      at = model.find_where(it => it.name == name) else panic("just added")
      (was, id) = (copy model[at], id_of(author, name))
      var told = List<Invitation>()
      match change {
        :invite(role) => {
          if was.is_disabled or not was.is_invited { continue }
          codes[name] = invitation(author, name, role)
        }
        :accept => if not is_accepted(codes.get(name) else continue) { continue }
        :give(role) => told = author.send(Server.people.set_role(id, role))
        :disable | :enable => told = author.send(Server.people.set_disabled(id, change is :disable))
      }

      model[at] = changed(was, change)
      is_going = is_author_going(was, model[at])
      gone = model.filter(it => is_going and it.is_invited and it.role is not :player)
      expect told.map(it => (it.name[..], it.role)) == gone.map(it => (it.name[..], it.role))
      dead_codes += gone.filter_map(it => codes.swap_remove(it.name))
      model.retain(it => not gone.has(it))

      listed = author.send(Server.people.list())[1..].map(it => Account {
        name: it.name,
        role: it.role,
        is_invited: it.is_invited,
        is_disabled: it.is_disabled,
      })

      expect listed == model
    }

    expect not dead_codes.any(is_accepted)
  })
}
