import test_tabs { BrowserTab, open_tab }
import server/scenarios { anonymous, checkpoint }
import ./main { play }
import ./helpers/accounts { invited, joined, mailed_code, post_join }
import ./helpers/results { report_on, reported }
import ./helpers/scenes { star_courier }
import ./helpers/tabs { sign_in_by_form }

fn join_by_form(tab: BrowserTab, name: Str) {
  if not anyone_may_join {
    _ = invited(name)
    return sign_in_by_form(tab, name, "a-password")
  }

  tab.click("Create an account")
  tab.type("Email", "{name}@example.com")
  tab.type("Name", name)
  tab.type("Password", "a-password")
  since = checkpoint()
  tab.click("Join")
  tab.type("Code", mailed_code(name, since))
  tab.click("Join")
}

test "signing in takes the right password, which its owner can change" with scenarios, test_tabs {
  play(() => {
    (_, tab) = (joined("ann"), open_tab("/account"))
    sign_in_by_form(tab, "ann", "a-wrong-one")
    expect tab.is_visible("Those details don't match an account.")
    sign_in_by_form(tab, "ann", "a-password")
    tab.type("Current password", "a-password")
    tab.type("New password", "another-password")
    tab.click("Change password")
    expect tab.is_visible("Your password has been changed.")
  })
}

test "a visitor joins from any screen, and a sign-out clears every tab" with scenarios, test_tabs {
  play(() => {
    tab = open_tab("/builds")
    tab.click("Sign in or join")
    join_by_form(tab, "ann")
    expect tab.address() == "/builds" and tab.is_visible("Menu for ann")

    other_tab = open_tab("/builds")
    other_tab.click("Menu for ann")
    other_tab.click("Sign out")
    expect tab.is_visible("Sign in or join") and not tab.is_visible("Menu for ann")
  })
}

test "nobody joins without the code that was mailed to their address" with scenarios {
  play(() => {
    since = checkpoint()
    _ = post_join("ann", none)
    code = if anyone_may_join { mailed_code("ann", since) } else { "" }
    refusal = if anyone_may_join { "That code is wrong" } else { "You need an invitation" }
    expect post_join("bo", code).contains(refusal)
    expect anonymous().send(Server.account.sign_in("bo@example.com", "a-password")) fails _
  })
}

test "a new name shows on one's earlier reports" with scenarios, test_tabs {
  play(() => {
    (usa, ann) = (star_courier(), joined("ann"))
    _ = reported(ann, usa, 1, :good)
    tab = ann.open_tab("/account")
    tab.type("Name", "Annika")
    tab.click("Change name")
    expect tab.is_visible("Menu for Annika") and report_on(usa, 1).reporter == "Annika"
  })
}
