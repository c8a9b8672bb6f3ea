import tasks
import test_tabs { open_tab }
import server/scenarios { anonymous, checkpoint, start, wait }
import ./main { play }
import ./people
import ./helpers/accounts {
  invited, joined, joining, mailed_code, name_shown, renamed, renaming, signed_in,
}
import ./helpers/tabs { errors_beside }

const taken = "Someone else has that name, or one that reads like it."
const reserved = "Only an author can have that name."

test "a player can't take a tester's name until it's free, but can respell her own"
    with scenarios, test_tabs {
  play(() => {
    (ann, (tom, _)) = (joined("Ann"), invited("tom", :tester))
    expect renamed(tom, "Tom") == "Tom"
    tab = ann.open_tab("/account")
    for name in ["Tom", "tom", " TOM ", "T\u{200B}om"] {
      tab.type("Name", name)
      tab.click("Change name")
      expect name_shown(ann) == "Ann" and errors_beside(tab, "Name") == [taken]
    }

    expect renamed(ann, "ANN") == "ANN"
    expect renamed(tom, "Thomas") == "Thomas" and renamed(ann, "Tom") == "Tom"
  })
}

test "nobody joins or is invited under someone's name, even once they're disabled"
    with scenarios, test_tabs {
  play(() => {
    (author, (_, bo_id)) = (signed_in("author"), invited("bo"))
    _ = author.send(Server.people.set_disabled(bo_id, each(false, true)))
    (office, tab, since) = (author.open_tab("/people"), open_tab("/account"), checkpoint())
    office.click("Invite someone")
    office.type("Their name", "Bo")
    office.type("Their email", "cy@example.com")
    office.click("Invite")
    expect errors_beside(office, "Their name") == [taken]

    tab.click("Create an account")
    tab.type("Email", "cy@example.com")
    tab.type("Name", "Bo")
    tab.type("Password", "a-password")
    tab.click("Join")
    expect errors_beside(tab, "Name") == [taken]

    wait(30s)
    expect since.outgoing_calls("MAIL").is_empty() and author.send(Server.people.list()).size == 2
  })
}

const odd = "A name can only have letters, digits, punctuation, keyboard symbols and ordinary spaces. This one has another character, which may be invisible."

const odd_names: List<Text> = [
  "tom\u{FFFC}",
  "tom\u{FFF9}",
  "tom\u{2800}",
  "to\u{200A}m",
  "The author\u{FFFC}",
  "ann\u{202E}",
  "ann\u{FE0F}",
  "\u{3164}",
]

test "a player can't take a name with a character that can't be seen, but can use any alphabet"
    with scenarios, test_tabs {
  play(() => {
    (ann, _) = (joined("ann"), invited("tom", :tester))
    tab = ann.open_tab("/account")
    for name in odd_names {
      tab.type("Name", name)
      tab.click("Change name")
      expect name_shown(ann) == "ann" and errors_beside(tab, "Name") == [odd]
    }

    for name in ["Zoë O’Neil-Díaz", "Zoe\u{308}", "山田 太郎", "अनु", "xX_ann+99_Xx"] {
      expect renamed(ann, name) == name
    }
  })
}

test "nobody joins or is invited under a name with a character that can't be seen"
    with scenarios, test_tabs {
  play(() => {
    (author, since) = (signed_in("author"), checkpoint())
    (office, tab) = (author.open_tab("/people"), open_tab("/account"))
    office.click("Invite someone")
    office.type("Their email", "cy@example.com")
    tab.click("Create an account")
    tab.type("Email", "cy@example.com")
    tab.type("Password", "a-password")
    for name in odd_names {
      office.type("Their name", name)
      office.click("Invite")
      tab.type("Name", name)
      tab.click("Join")
      expect errors_beside(office, "Their name") == [odd] and errors_beside(tab, "Name") == [odd]
      expect anonymous().send(joining(name, "cy", "")) fails _
    }

    wait(30s)
    expect since.outgoing_calls("MAIL").is_empty()

    // Nor can the name be swapped once the code has come.
    anonymous().send(joining("cy", "cy", none))
    swapped = joining(odd_names[0], "cy", mailed_code("cy", since))
    expect anonymous().send(swapped) fails e and e.message == odd
    expect author.send(Server.people.list()).size == 1
  })
}

test "someone whose name is taken while their code is in the mail joins under another"
    with scenarios, test_tabs {
  play(() => {
    (tab, since) = (open_tab("/account"), checkpoint())
    tab.click("Create an account")
    tab.type("Email", "cy@example.com")
    tab.type("Name", "Bo")
    tab.type("Password", "a-password")
    tab.click("Join")
    _ = joined("bo")
    tab.type("Code", mailed_code("cy", since))
    tab.click("Join")
    expect errors_beside(tab, "Name") == [taken]
    expect signed_in("author").send(Server.people.list()).size == 2

    tab.type("Name", "Cy")
    tab.click("Join")
    expect tab.is_visible("Menu for Cy")
  })
}

test "of two people who ask for one free name at once, just one gets it" with scenarios {
  play(() => {
    (ann, bo, since) = (joined("ann"), joined("bo"), checkpoint())
    anonymous().send(joining("SAM", "cy", none))
    requests = [
      ann.new_call(renaming(ann, "Sam")),
      each(
        bo.new_call(renaming(bo, "SAM")),
        anonymous().new_call(joining("SAM", "cy", mailed_code("cy", since))),
        signed_in("author").new_call(Server.people.invite("SAM", "di@example.com", :player)),
      ),
    ]
    author = signed_in("author")
    simulate(only: [], () => {
      replies = tasks.map_index(2, i => requests[i].send())
      expect replies.count(reply => reply.contains(taken)) == 1
      expect author.send(Server.people.list()).count(it => it.name.lower_ascii() == "sam") == 1
    })
  })
}

test "only an author is called The author, even while no account is" with scenarios {
  play(() => {
    (author, ann) = (signed_in("author"), joined("ann"))
    expect renamed(author, "Kai") == "Kai"
    expect renamed(ann, "the  Author") fails e and e.message == reserved
    expect anonymous().send(joining("the  Author", "cy", none)) fails e and e.message == reserved
    inviting = Server.people.invite("The author", "cy@example.com", each(:player, :tester))
    expect author.send(inviting) fails e and e.message == reserved
    expect renamed(author, "The author") == "The author"

    expect renamed(author, "Kai") == "Kai"
    expect author.send(Server.people.invite("The author", "cy@example.com", :author)) succeeds
  })
}

test "an author is added at startup though the name is taken, and both can sign in and rename"
    with scenarios {
  play(() => {
    start(["ADMIN_EMAIL=second@example.com"])
    (first, second) = (signed_in("author"), signed_in("second"))
    expect name_shown(first) == "The author" and name_shown(second) == "The author"
    expect renamed(second, "THE AUTHOR") == "THE AUTHOR" and renamed(first, "Kai") == "Kai"
    expect renamed(first, "The author") fails e and e.message == taken
  })
}

test "someone can be invited again under their name, and withdrawing that frees it" with scenarios {
  play(() => {
    (author, ann) = (signed_in("author"), joined("ann"))
    for name in ["cy", "Cy"] {
      author.send(Server.people.invite(name, "cy@example.com", :player))
    }

    expect renamed(ann, "cy") fails e and e.message == taken
    cy = author.send(Server.people.list()).first_where(it => it.name == "Cy")
      else panic("not listed")
    author.send(Server.people.withdraw(cy.id))
    expect renamed(ann, "cy") == "cy"
  })
}

test "of the names that an earlier release saved, only a false The author can't be respelled" {
  var db = State {}
  for (id, name) in [("ann", "tom"), ("tom", "Tom"), ("bo", "the author")] {
    db.names.put(id, name)
  }

  player = Role.player.rank()
  expect set_name(edit db, each("ann", "tom"), player, each("TOM", "Sam")) succeeds
  expect set_name(edit db, "bo", player, "The author") fails _
  expect set_name(edit db, "bo", player, "Bo") succeeds
}

test "an odd name that an earlier release saved can be changed, but not to another odd one" {
  var db = State {}
  for (id, name) in [("bo", "tom\u{FFFC}"), ("tom", "tom")] { db.names.put(id, name) }

  player = Role.player.rank()
  expect set_name(edit db, "bo", player, "TOM\u{FFFC}") fails _
  expect set_name(edit db, "tom", player, "Tom") succeeds
  expect set_name(edit db, "bo", player, "Bo") succeeds
}

// ## Characters

test is_plain {
  "Zoë O’Neil-Díaz"      => true
  "Nguye\u{302}\u{303}n" => true
  "محمد ٣"               => true
  "សុខ ចន្ទ"               => true
  "ジョン・スミス"       => true
  "\u{301}tom"           => false
  "tom \u{301}"          => false
  "tom1\u{20E3}"         => false
  "tom\u{34F}"           => false
  "tom\u{16FE4}"         => false
  "tom\u{13441}"         => false
  "to\u{A0}m"            => false
  "山田\u{3000}太郎"     => false
  "tom\n"                => false
  "tom²"                 => false
  "tom €"                => false
  "tom 🎮"               => false
}

fn code_points(property: Str) -> Set<Int> {
  var found = Set<Int>()
  for range in (unicode.property_ranges(property) else panic("not a property")).chunks(2) {
    for code in range[0]..=range[1] { found.add(code) }
  }

  found
}

test "of all the characters, just those that the rule lists may follow a letter" {
  set_time_limit(2m)
  listed = ["L", "M", "Nd", "P"].map(code_points)
  invisible = code_points("Default_Ignorable_Code_Point")
  blank = [0x2D7F, 0x1107F, 0x13440, 0x13441, 0x13442, 0x16FE4, 0x1BC9D]
  for code in 0..=0x10FFFF {
    char = Char.of(code) else continue
    is_listed = 32 <= code <= 126 or listed.any(it => it.has(code))
    expect (code, is_plain("a{char}"))
      == (code, is_listed and not invisible.has(code) and not blank.has(code))
  }
}
