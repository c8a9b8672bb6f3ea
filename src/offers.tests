// Whether a click is stopped when the build that a person was offered has moved. Each scene starts
// with Ann being offered 130.
import test_tabs { BrowserTab, css, open_tab }
import server/scenarios { becomes_true, wait }
import ./main { play }
import ./report { Outcome }
import ./step { Answer }
import ./helpers/own_searches { offered, steps_of }
import ./helpers/results { act_on, get_confirmed, report_on, reported, reports_on }
import ./helpers/scenes { Scene, mark_unavailable, moss_knight }
import ./helpers/tabs { click_when_offered, fill_in_report, next_step, sign_in_by_form }

with scenarios, test_tabs

const report_button = "Report on this build"

fn warning(tab: BrowserTab) -> Text { tab.texts(css("[role=alert]")).join("") }

fn is_stopped(tab: BrowserTab, was: Int, now: Int) -> Bool {
  tab.count(css("dialog[open]")) == 0 and warning(tab).contains("was {was}, and is now {now}.")
}

test "an answer isn't saved for a build that a verdict has put in the place of the one she tried" {
  play(() => {
    Scene { usa, ann, bo, tom, .. } = moss_knight()
    tab = ann.open_tab("/editions/{usa}")
    get_confirmed(bo, usa, [(132, :good)], tester: tom)
    click_when_offered(tab, 136, "It ran")
    expect steps_of(ann, usa).is_empty() and tab.count(css("[role=alert]", showing: "changed")) == 1
    click_when_offered(tab, 136, "It didn't")
    expect steps_of(ann, usa) == [(136, :bad)]
  })
}

test "a report's form doesn't open on a build that has moved until she's been told" {
  play(() => {
    Scene { usa, ann, bo, tom, .. } = moss_knight()
    (address, is_visitor) = (each("/editions/{usa}", "/regressions"), each(false, true))
    tab = if is_visitor { open_tab(address) } else { ann.open_tab(address) }
    get_confirmed(bo, usa, [(132, :good)], tester: tom)
    click_when_offered(tab, 136, report_button)
    expect is_stopped(tab, 130, 136)
    click_when_offered(tab, 136, report_button)
    expect warning(tab) == ""
    if is_visitor {
      expect tab.is_visible("Create an account")
    } else {
      expect tab.value("Build that you tried") == "136"
    }
  })
}

test "one warning serves all four buttons, until the build moves again" {
  play(() => {
    Scene { usa, ann, bo, tom, .. } = moss_knight()
    tab = ann.open_tab("/editions/{usa}")
    get_confirmed(bo, usa, [(132, :good)], tester: tom)
    click_when_offered(tab, 136, each("It ran", "It didn't", "Can't test it"))
    expect is_stopped(tab, 130, 136)
    get_confirmed(bo, usa, [(134, :good)], tester: tom)
    click_when_offered(tab, 137, "It ran")
    expect steps_of(ann, usa).is_empty() and is_stopped(tab, 136, 137)
    tab.reload()
    click_when_offered(tab, 137, report_button)
    expect tab.value("Build that you tried") == "137"
  })
}

test "a double click doesn't get past the warning" {
  play(() => {
    Scene { usa, ann, bo, tom, .. } = moss_knight()
    tab = ann.open_tab("/editions/{usa}")
    get_confirmed(bo, usa, [(132, :good)], tester: tom)
    wait(15s)
    tab.double_click(each("It ran", report_button))
    expect steps_of(ann, usa).is_empty() and is_stopped(tab, 130, 136)
  })
}

test "a new tab starts afresh, and a tab that can store nothing still warns" {
  play(() => {
    Scene { usa, ann, bo, tom, .. } = moss_knight()
    tab = ann.open_tab("/builds")
    tab.set_storage_full(each(false, true))
    tab.visit("/editions/{usa}")
    get_confirmed(bo, usa, [(132, :good)], tester: tom)
    new_tab = ann.open_tab("/editions/{usa}")
    click_when_offered(new_tab, 136, report_button)
    expect new_tab.value("Build that you tried") == "136"
    click_when_offered(tab, 136, "It ran")
    expect is_stopped(tab, 130, 136)
  })
}

type Detour = builds | reload | an_hour_under_builds

test "a look at another screen, or a reload, doesn't lose the warning" {
  play(() => {
    Scene { usa, ann, bo, tom, .. } = moss_knight()
    (tab, detour) = (ann.open_tab("/editions/{usa}"), each(Detour.all))
    if detour is :an_hour_under_builds { tab.click("Builds") }
    get_confirmed(bo, usa, [(132, :good)], tester: tom)
    wait(if detour is :an_hour_under_builds { 1h } else { 15s })
    if detour is :builds { tab.click("Builds") }
    if detour is :reload { tab.reload() } else { tab.back() }

    click_when_offered(tab, 136, "It ran")
    expect steps_of(ann, usa).is_empty() and is_stopped(tab, 130, 136)
    click_when_offered(tab, 136, "It ran")
    expect steps_of(ann, usa) == [(136, :good)] and tab.is_visible("Try build 138 next")
  })
}

test "the warning outlasts a time when the edition isn't Regressed" {
  play(() => {
    Scene { usa, ann, bo, tom, .. } = moss_knight()
    (tab, (first_bad, next)) = (ann.open_tab("/editions/{usa}"), each((150, 135), (155, 150)))
    if first_bad == 150 {
      act_on(tom, report_on(usa, 140), :reopen)
    } else {
      get_confirmed(bo, usa, [(145, :good)], tester: tom)
    }

    wait(1m)
    get_confirmed(bo, usa, [(first_bad, :bad)], tester: tom)
    wait(5m)
    click_when_offered(tab, next, "It didn't")
    expect steps_of(ann, usa).is_empty() and is_stopped(tab, 130, next)
  })
}

test "a report of her own on another build doesn't lose the warning" {
  play(() => {
    Scene { usa, ann, bo, tom, .. } = moss_knight()
    tab = ann.open_tab("/editions/{usa}")
    click_when_offered(tab, 130, "It ran")
    expect tab.is_visible("Try build 135 next")
    get_confirmed(bo, usa, [(133, :bad)], tester: tom)
    wait(30m)
    fill_in_report(tab, 160, :bad)
    tab.click("Send report")
    click_when_offered(tab, 132, "It ran")
    expect steps_of(ann, usa) == [(130, :good)] and is_stopped(tab, 135, 132)
  })
}

test "a verdict that arrives with the reply to her own report isn't taken for her doing" {
  play(() => {
    Scene { usa, ann, bo, tom, .. } = moss_knight()
    tab = ann.open_tab("/editions/{usa}")
    tab.set_network(each(:late_request(1500ms), :late_reply(1500ms), :lost_reply(1)))
    fill_in_report(tab, 160, :bad)
    tab.click("Send report")
    get_confirmed(bo, usa, [(132, :good)], tester: tom)
    wait(1m)
    click_when_offered(tab, 136, "It ran")
    expect steps_of(ann, usa).is_empty() and is_stopped(tab, 130, 136)
  })
}

test "her own steps, and a verdict that leaves her build alone, stop nothing" {
  play(() => {
    Scene { usa, ann, bo, tom, .. } = moss_knight()
    tab = ann.open_tab("/editions/{usa}")
    click_when_offered(tab, 130, "It didn't")
    get_confirmed(bo, usa, [(110, :good)], tester: tom)
    tab.click("Regressions")
    expect tab.is_visible("Try build 130 next")
    tab.back()
    tab.reload()
    click_when_offered(tab, 125, "It ran")
    click_when_offered(tab, 128, "Undo your step on build 125")
    click_when_offered(tab, 125, "It didn't")
    expect tab.is_visible("Try build 123 next")
    expect steps_of(ann, usa) == [(125, :bad), (130, :bad)]
  })
}

test "her own undoing, reporting and starting again don't stop her next answer" {
  play(() => {
    Scene { usa, ann, .. } = moss_knight()
    tab = ann.open_tab("/editions/{usa}")
    click_when_offered(tab, 130, "It ran")
    wait(1s)
    tab.click("Undo your step on build 130")
    click_when_offered(tab, 130, "It didn't")
    wait(1s)
    tab.click("Report on this build")
    tab.click("Yes, it ran")
    tab.click("Send report")
    click_when_offered(tab, 128, "It didn't")
    expect steps_of(ann, usa) == [(128, :bad), (130, :bad)]
    wait(1s)
    tab.click("Start again")
    tab.click("Remove my steps")
    click_when_offered(tab, 133, "It ran")
    expect steps_of(ann, usa) == [(133, :good)]
  })
}

test "a build that has come back is stopped too, since she may have tried the one in between" {
  play(() => {
    Scene { usa, ann, bo, tom, .. } = moss_knight()
    tab = ann.open_tab("/editions/{usa}")
    get_confirmed(bo, usa, [(132, :good)], tester: tom)
    wait(1h)
    act_on(tom, report_on(usa, 132), :reopen)
    click_when_offered(tab, 130, "It ran")
    expect steps_of(ann, usa).is_empty() and is_stopped(tab, 136, 130)
  })
}

test "a step that she takes in one tab stops her next click in another" {
  play(() => {
    Scene { usa, ann, .. } = moss_knight()
    (first, second) = (ann.open_tab("/editions/{usa}"), ann.open_tab("/editions/{usa}"))
    click_when_offered(first, 130, "It didn't")
    click_when_offered(second, 125, "It ran")
    expect steps_of(ann, usa) == [(130, :bad)] and is_stopped(second, 130, 125)
    click_when_offered(second, 125, "It ran")
    expect second.texts(css(".step")) == ["Ran on 125", "Didn't run on 130"]
    expect second.is_visible("Try build 128 next")
  })
}

test "withdrawing her own report stops her next click" {
  play(() => {
    Scene { usa, ann, .. } = moss_knight()
    tab = ann.open_tab("/editions/{usa}")
    click_when_offered(tab, 130, report_button)
    tab.click("No, it didn't")
    tab.click("Send report")
    click_when_offered(tab, 125, "Withdraw ann's report on build 130")
    tab.click("Withdraw")
    click_when_offered(tab, 130, "It ran")
    expect steps_of(ann, usa).is_empty() and is_stopped(tab, 125, 130)
  })
}

test "a tester's own verdict stops his next click" {
  play(() => {
    Scene { usa, bo, tom, .. } = moss_knight()
    tab = tom.open_tab("/editions/{usa}")
    _ = reported(bo, usa, 132, :good)
    expect becomes_true(15s, () => tab.is_visible("Runs on build 132"))
    click_when_offered(tab, 130, "Confirm bo's report on build 132")
    tab.click("I got the same result")
    click_when_offered(tab, 136, "It ran")
    expect steps_of(tom, usa).is_empty() and is_stopped(tab, 130, 136)
  })
}

test "her search is hidden while the edition is Working, and goes on unstopped once it's back" {
  play(() => {
    Scene { usa, ann, tom, .. } = moss_knight()
    tab = ann.open_tab("/editions/{usa}")
    click_when_offered(tab, 130, "It ran")
    expect tab.is_visible("Try build 135 next")
    act_on(tom, report_on(usa, 140), :reopen)
    expect becomes_true(15s, () => tab.texts(css(".status-heading h2")) == ["Working"])
    expect tab.count(css(".step")) == 0 and next_step(tab).is_empty()

    act_on(tom, report_on(usa, 140), :confirm)
    expect becomes_true(15s, () => tab.texts(css(".step")) == ["Ran on 130"])
    click_when_offered(tab, 135, "It ran")
    expect warning(tab) == "" and tab.is_visible("Try build 138 next")
  })
}

// ## From one screen to another

test "a build that one screen offered is warned of on the next, and only once" {
  play(() => {
    Scene { usa, ann, bo, tom, .. } = moss_knight()
    screens: List<Text> = ["/editions/{usa}", "/regressions"]
    tab = ann.open_tab(each("/", screens[0], screens[1]))
    get_confirmed(bo, usa, [(132, :good)], tester: tom)
    first = each(0, 1)
    tab.visit(screens[first])
    click_when_offered(tab, 136, report_button)
    expect is_stopped(tab, 130, 136) and warning(tab).split_text("130").list().size == 2
    tab.visit(screens[1 - first])
    click_when_offered(tab, 136, report_button)
    expect tab.value("Build that you tried") == "136"
  })
}

test "going Back to a screen that had the old build doesn't repeat the warning" {
  play(() => {
    Scene { usa, ann, bo, tom, .. } = moss_knight()
    (address, link) = each(("/editions/{usa}", "Regressions"), ("/regressions", "Moss Knight"))
    tab = ann.open_tab(address)
    tab.click(link)
    get_confirmed(bo, usa, [(132, :good)], tester: tom)
    click_when_offered(tab, 136, report_button)
    expect is_stopped(tab, 130, 136)
    tab.back()
    wait(5s)
    click_when_offered(tab, 136, report_button)
    expect tab.value("Build that you tried") == "136"
  })
}

test "under Regressions she's told that her own build has moved, but not the other way round" {
  play(() => {
    Scene { usa, ann, bo, tom, .. } = moss_knight()
    tab = ann.open_tab("/regressions")
    tab.click("Moss Knight")
    click_when_offered(tab, 130, "It didn't")
    get_confirmed(bo, usa, [(135, :bad)], tester: tom)
    wait(15s)
    click_when_offered(tab, 125, "It ran")
    expect steps_of(ann, usa) == [(125, :good), (130, :bad)]

    get_confirmed(bo, usa, [(127, :bad)], tester: tom)
    tab.click("Regressions")
    click_when_offered(tab, 124, report_button)
    expect is_stopped(tab, 130, 124) and is_stopped(tab, 128, 126)
    click_when_offered(tab, 124, report_button)
    expect tab.value("Build that you tried") == "124"
  })
}

test "the warning outlasts signing in and out, and nobody is told of another's build" {
  play(() => {
    Scene { usa, bo, tom, .. } = moss_knight()
    (address, tab) = ("/editions/{usa}", open_tab("/editions/{usa}"))
    tab.click(report_button)
    get_confirmed(bo, usa, [(132, :good)], tester: tom)
    sign_in_by_form(tab, "ann", "a-password")
    click_when_offered(tab, 136, "It ran")
    expect is_stopped(tab, 130, 136)
    click_when_offered(tab, 136, "It ran")
    expect tab.is_visible("Try build 138 next")

    switch_account(tab, "ann", "bo", address)
    click_when_offered(tab, 136, "Can't test it")
    expect steps_of(bo, usa) == [(136, :untestable)]
    get_confirmed(bo, usa, [(138, :bad)], tester: tom)
    switch_account(tab, "bo", "ann", address)
    click_when_offered(tab, 137, "It ran")
    expect is_stopped(tab, 138, 137)
  })
}

fn switch_account(tab: BrowserTab, from: Str, to: Str, address: Str) {
  tab.click("Menu for {from}")
  tab.click("Sign out")
  tab.visit(address)
  tab.click("Sign in or join")
  sign_in_by_form(tab, to, "a-password")
}

// ## Any history

type Place = Int where 115 <= it <= 145

// What she does herself that may move her build, and needs no warning.
type OwnChange = report(Place, Outcome) | undo | start_again

type Event =
  | own(OwnChange)
  | verdict(Place, Outcome)
  | reopening
  | rejection_of_hers
  | build_lost
  | look_at_builds
  | look_at_regressions
  | reload
  | long_wait

type Events = List<Event> where it.size <= 4

// What happens while she tries a build, and her answer. With none, she clicks to report on it.
data Round { events: Events, said: Answer? }

type Rounds = List<Round> where it.size == 6

table label_of(said: Answer?) -> Str {
  some(:good)       => "It ran"
  some(:bad)        => "It didn't"
  some(:untestable) => "Can't test it"
  none              => "Report on this build"
}

// An event that isn't possible just now does nothing.
fn let_happen(scene: Scene, tab: BrowserTab, event: Event) {
  Scene { usa, ann, bo, tom, author } = scene
  listed = reports_on(usa)
  match event {
    :own(:report(build, outcome)) => if not listed.any(it => it.build == build) {
      fill_in_report(tab, build, outcome)
      tab.click("Send report")
    }
    :own(:undo) => if tab.is_visible("Start again") {
      tab.click("Undo your step on build {steps_of(ann, usa)[0].0}")
    }
    :own(:start_again) => if tab.is_visible("Start again") {
      tab.click("Start again")
      tab.click("Remove my steps")
    }
    :verdict(build, outcome) => if not listed.any(it => it.build == build) {
      get_confirmed(bo, usa, [(build, outcome)], tester: tom)
    }
    :reopening => if listed.first_where(it => it.standing is :confirmed) is some(found) {
      act_on(tom, found, :reopen)
    }
    :rejection_of_hers => if listed.first_where(
      it => it.reporter == "ann" and it.standing is :waiting
    ) is some(found) {
      act_on(tom, found, :reject)
    }
    :build_lost => if offered(ann, usa) is some(build) { mark_unavailable(author, build) }
    :look_at_builds | :look_at_regressions => {
      tab.click(if event is :look_at_builds { "Builds" } else { "Regressions" })
      tab.back()
    }
    :reload => tab.reload()
    :long_wait => wait(11m, jumps: 5)
  }

  wait(3s)
}

test "whatever has happened, a click counts just when it's for the build that she knows of" (
  rounds: Rounds,
) {
  set_time_limit(3m)
  play(() => {
    scene = moss_knight()
    (Scene { usa, ann, .. }, tab) = (scene, scene.ann.open_tab("/editions/{scene.usa}"))

    // The builds that she may be trying.
    var known: List<Int> = [130]
    for Round { events, said } in rounds {
      for event in events {
        before = offered(ann, usa)
        let_happen(scene, tab, event)
        if event is :own(_) { known.retain(build => build != before) }
        if offered(ann, usa) is some(build) { known.push(build) }
      }

      shown = offered(ann, usa) else continue
      steps = steps_of(ann, usa)
      click_when_offered(tab, shown, label_of(said))
      if known.first_where(build => build != shown) is some(tried) {
        expect steps_of(ann, usa) == steps and is_stopped(tab, tried, shown)
      } else if said is some(given) {
        expect steps_of(ann, usa).has((shown, given)) and warning(tab) == ""
      } else {
        expect tab.value("Build that you tried") == "{shown}"
        tab.click("Cancel")
      }

      known = if offered(ann, usa) is some(build) { [build] } else { [] }
      wait(1s)
    }
  })
}
