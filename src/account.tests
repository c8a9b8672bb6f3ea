import tasks
import test_tabs { BrowserTab, open_tab }
import server/scenarios { anonymous, checkpoint, start, wait }
import ./main { play }
import ./people
import ./helpers/accounts {
  invited, joined, joining, mailed_code, name_shown, post_join, renamed, renaming, signed_in,
}
import ./helpers/results { report_on, reported }
import ./helpers/scenes { star_courier }
import ./helpers/tabs { errors_beside, sign_in_by_form }

fn join_by_form(tab: BrowserTab, name: Str) {
  if not anyone_may_join {
    _ = invited(name)
    return sign_in_by_form(tab, name, "a-password")
  }

  tab.click("Create an account")
  tab.type("Email", "{name}@example.com")
  tab.type("Name", name)
  tab.type("Password", "a-password")
  since = checkpoint()
  tab.click("Join")
  tab.type("Code", mailed_code(name, since))
  tab.click("Join")
}

test "signing in takes the right password, which its owner can change" with scenarios, test_tabs {
  play(() => {
    (_, tab) = (joined("ann"), open_tab("/account"))
    sign_in_by_form(tab, "ann", "a-wrong-one")
    expect tab.is_visible("Those details don't match an account.")
    sign_in_by_form(tab, "ann", "a-password")
    tab.type("Current password", "a-password")
    tab.type("New password", "another-password")
    tab.click("Change password")
    expect tab.is_visible("Your password has been changed.")
  })
}

test "a visitor joins from any screen, and a sign-out clears every tab" with scenarios, test_tabs {
  play(() => {
    tab = open_tab("/builds")
    tab.click("Sign in or join")
    join_by_form(tab, "ann")
    expect tab.address() == "/builds" and tab.is_visible("Menu for ann")

    other_tab = open_tab("/builds")
    other_tab.click("Menu for ann")
    other_tab.click("Sign out")
    expect tab.is_visible("Sign in or join") and not tab.is_visible("Menu for ann")
  })
}

test "nobody joins without the code that was mailed to their address" with scenarios {
  play(() => {
    since = checkpoint()
    _ = post_join("ann", none)
    code = if anyone_may_join { mailed_code("ann", since) } else { "" }
    refusal = if anyone_may_join { "That code is wrong" } else { "You need an invitation" }
    expect post_join("bo", code).contains(refusal)
    expect anonymous().send(Server.account.sign_in("bo@example.com", "a-password")) fails _
  })
}

test "a new name shows on one's earlier reports" with scenarios, test_tabs {
  play(() => {
    (usa, ann) = (star_courier(), joined("ann"))
    _ = reported(ann, usa, 1, :good)
    tab = ann.open_tab("/account")
    tab.type("Name", "Annika")
    tab.click("Change name")
    expect tab.is_visible("Menu for Annika") and report_on(usa, 1).reporter == "Annika"
  })
}

// ## Names

const taken = "Someone else has that name, or one that reads like it."
const reserved = "Only an author can have that name."

test "a player can't take a tester's name until it's free, but can respell her own"
    with scenarios, test_tabs {
  play(() => {
    (ann, (tom, _)) = (joined("Ann"), invited("tom", :tester))
    expect renamed(tom, "Tom") == "Tom"
    tab = ann.open_tab("/account")
    for name in ["Tom", "tom", " TOM ", "T\u{200B}om"] {
      tab.type("Name", name)
      tab.click("Change name")
      expect name_shown(ann) == "Ann" and errors_beside(tab, "Name") == [taken]
    }

    expect renamed(ann, "ANN") == "ANN"
    expect renamed(tom, "Thomas") == "Thomas" and renamed(ann, "Tom") == "Tom"
  })
}

test "nobody joins or is invited under someone's name, even once they're disabled"
    with scenarios, test_tabs {
  play(() => {
    (author, (_, bo_id)) = (signed_in("author"), invited("bo"))
    _ = author.send(Server.people.set_disabled(bo_id, each(false, true)))
    (office, tab, since) = (author.open_tab("/people"), open_tab("/account"), checkpoint())
    office.click("Invite someone")
    office.type("Their name", "Bo")
    office.type("Their email", "cy@example.com")
    office.click("Invite")
    expect errors_beside(office, "Their name") == [taken]

    tab.click("Create an account")
    tab.type("Email", "cy@example.com")
    tab.type("Name", "Bo")
    tab.type("Password", "a-password")
    tab.click("Join")
    expect errors_beside(tab, "Name") == [taken]

    wait(30s)
    expect since.outgoing_calls("MAIL").is_empty() and author.send(Server.people.list()).size == 2
  })
}

const odd = "A name can only have letters, digits, punctuation, keyboard symbols and ordinary spaces. This one has another character, which may be invisible."

const odd_names: List<Text> = [
  "tom\u{FFFC}",
  "tom\u{FFF9}",
  "tom\u{2800}",
  "to\u{200A}m",
  "The author\u{FFFC}",
  "ann\u{202E}",
  "ann\u{FE0F}",
  "\u{3164}",
]

test "a player can't take a name with a character that can't be seen, but can use any alphabet"
    with scenarios, test_tabs {
  play(() => {
    (ann, _) = (joined("ann"), invited("tom", :tester))
    tab = ann.open_tab("/account")
    for name in odd_names {
      tab.type("Name", name)
      tab.click("Change name")
      expect name_shown(ann) == "ann" and errors_beside(tab, "Name") == [odd]
    }

    for name in ["Zoë O’Neil-Díaz", "Zoe\u{308}", "山田 太郎", "अनु", "xX_ann+99_Xx"] {
      expect renamed(ann, name) == name
    }
  })
}

test "nobody joins or is invited under a name with a character that can't be seen"
    with scenarios, test_tabs {
  play(() => {
    (author, since) = (signed_in("author"), checkpoint())
    (office, tab) = (author.open_tab("/people"), open_tab("/account"))
    office.click("Invite someone")
    office.type("Their email", "cy@example.com")
    tab.click("Create an account")
    tab.type("Email", "cy@example.com")
    tab.type("Password", "a-password")
    for name in odd_names {
      office.type("Their name", name)
      office.click("Invite")
      tab.type("Name", name)
      tab.click("Join")
      expect errors_beside(office, "Their name") == [odd] and errors_beside(tab, "Name") == [odd]
      expect anonymous().send(joining(name, "cy", "")) fails _
    }

    wait(30s)
    expect since.outgoing_calls("MAIL").is_empty()

    // Nor can the name be swapped once the code has come.
    anonymous().send(joining("cy", "cy", none))
    swapped = joining(odd_names[0], "cy", mailed_code("cy", since))
    expect anonymous().send(swapped) fails e and e.message == odd
    expect author.send(Server.people.list()).size == 1
  })
}

test "someone whose name is taken while their code is in the mail joins under another"
    with scenarios, test_tabs {
  play(() => {
    (tab, since) = (open_tab("/account"), checkpoint())
    tab.click("Create an account")
    tab.type("Email", "cy@example.com")
    tab.type("Name", "Bo")
    tab.type("Password", "a-password")
    tab.click("Join")
    _ = joined("bo")
    tab.type("Code", mailed_code("cy", since))
    tab.click("Join")
    expect errors_beside(tab, "Name") == [taken]
    expect signed_in("author").send(Server.people.list()).size == 2

    tab.type("Name", "Cy")
    tab.click("Join")
    expect tab.is_visible("Menu for Cy")
  })
}

test "of two people who ask for one free name at once, just one gets it" with scenarios {
  play(() => {
    (ann, bo, since) = (joined("ann"), joined("bo"), checkpoint())
    anonymous().send(joining("SAM", "cy", none))
    requests = [
      ann.new_call(renaming(ann, "Sam")),
      each(
        bo.new_call(renaming(bo, "SAM")),
        anonymous().new_call(joining("SAM", "cy", mailed_code("cy", since))),
        signed_in("author").new_call(Server.people.invite("SAM", "di@example.com", :player)),
      ),
    ]
    author = signed_in("author")
    simulate(only: [], () => {
      replies = tasks.map_index(2, i => requests[i].send())
      expect replies.count(reply => reply.contains(taken)) == 1
      expect author.send(Server.people.list()).count(it => it.name.lower_ascii() == "sam") == 1
    })
  })
}

test "only an author is called The author, even while no account is" with scenarios {
  play(() => {
    (author, ann) = (signed_in("author"), joined("ann"))
    expect renamed(author, "Kai") == "Kai"
    expect renamed(ann, "the  Author") fails e and e.message == reserved
    expect anonymous().send(joining("the  Author", "cy", none)) fails e and e.message == reserved
    inviting = Server.people.invite("The author", "cy@example.com", each(:player, :tester))
    expect author.send(inviting) fails e and e.message == reserved
    expect renamed(author, "The author") == "The author"

    expect renamed(author, "Kai") == "Kai"
    expect author.send(Server.people.invite("The author", "cy@example.com", :author)) succeeds
  })
}

test "an author is added at startup though the name is taken, and both can sign in and rename"
    with scenarios {
  play(() => {
    start(["ADMIN_EMAIL=second@example.com"])
    (first, second) = (signed_in("author"), signed_in("second"))
    expect name_shown(first) == "The author" and name_shown(second) == "The author"
    expect renamed(second, "THE AUTHOR") == "THE AUTHOR" and renamed(first, "Kai") == "Kai"
    expect renamed(first, "The author") fails e and e.message == taken
  })
}

test "someone can be invited again under their name, and withdrawing that frees it" with scenarios {
  play(() => {
    (author, ann) = (signed_in("author"), joined("ann"))
    for name in ["cy", "Cy"] {
      author.send(Server.people.invite(name, "cy@example.com", :player))
    }

    expect renamed(ann, "cy") fails e and e.message == taken
    cy = author.send(Server.people.list()).first_where(it => it.name == "Cy")
      else panic("not listed")
    author.send(Server.people.withdraw(cy.id))
    expect renamed(ann, "cy") == "cy"
  })
}

test "of the names that an earlier release saved, only a false The author can't be respelled" {
  var db = State {}
  for (id, name) in [("ann", "tom"), ("tom", "Tom"), ("bo", "the author")] {
    db.names.put(id, name)
  }

  player = Role.player.rank()
  expect set_name(edit db, each("ann", "tom"), player, each("TOM", "Sam")) succeeds
  expect set_name(edit db, "bo", player, "The author") fails _
  expect set_name(edit db, "bo", player, "Bo") succeeds
}

test "an odd name that an earlier release saved can be changed, but not to another odd one" {
  var db = State {}
  for (id, name) in [("bo", "tom\u{FFFC}"), ("tom", "tom")] { db.names.put(id, name) }

  player = Role.player.rank()
  expect set_name(edit db, "bo", player, "TOM\u{FFFC}") fails _
  expect set_name(edit db, "tom", player, "Tom") succeeds
  expect set_name(edit db, "bo", player, "Bo") succeeds
}
