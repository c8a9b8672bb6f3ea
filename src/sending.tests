import tasks
import test_tabs { css }
import server/scenarios { TestClient, becomes_true, kill, start, wait }
import ./games { EditionDetails }
import ./main { play }
import ./report { Outcome }
import ./report_lists
import ./steps
import ./helpers/own_searches { offered, search_to_127, sending_now, steps_of }
import ./helpers/results { act_on, get_confirmed, report_on, reporting }
import ./helpers/scenes { Scene, add_edition, moss_knight }
import ./helpers/tabs { click_when_offered }

with scenarios, test_tabs

// The oldest comes first.
fn waiting_on(person: TestClient, edition_id: Str) -> List<(Int, Outcome)> {
  person.send(Server.report_lists.mine(1)).items
    .filter(it => it.edition_id == edition_id and it.standing is :waiting)
    .map(it => (it.build, it.outcome))
    .reversed()
}

test "a player follows the link to her search, and sends its two ends with one note" {
  play(() => {
    scene = moss_knight()
    Scene { usa, ann, bo, .. } = scene
    _ = ann.send(Server.steps.add(scene.broken("Tidal Racer", 124), 122, :untestable))
    tab = ann.open_tab("/editions/{usa}")
    expect not tab.is_visible("Send to the testers")
    search_to_127(ann, usa)
    expect bo.send(Server.sending.ready()).is_empty()
    tab.visit("/my-reports")
    expect tab.texts(css(".ready a")) == ["Moss Knight (USA)"]

    tab.click("Moss Knight (USA)")
    tab.click("Send to the testers")
    expect tab.texts(css(".summary p")) == ["Runs on build 126", "Doesn't run on build 127"]
    tab.type("Note, if any", "It hangs at the title.")
    tab.click("Send")
    expect waiting_on(ann, usa) == [(126, :good), (127, :bad)]
    expect tab.texts(css(".report .note")) == ["It hangs at the title.", "It hangs at the title."]
    expect steps_of(ann, usa) == [(125, :good), (128, :bad), (130, :bad)]
    expect tab.is_visible("Your search points to build 127")
    expect not tab.is_visible("Send to the testers")
    expect ann.send(sending_now(ann, usa)) fails e
      and e.message == "Your search has nothing to send."
    tab.click("Your reports")
    expect tab.count(css(".ready")) == 0
  })
}

test "sending stands out once her search has no build left, and not before" {
  play(() => {
    scene = moss_knight()
    (tab, prominent) = (scene.ann.open_tab("/editions/{scene.usa}"), css(".status-panel .primary"))
    for build in [130, 125, 128, 127, 126] {
      expect tab.count(prominent) == 0 and tab.is_visible("Send to the testers") == (build != 130)
      click_when_offered(tab, build, if build < 127 { "It ran" } else { "It didn't" })
    }

    expect tab.is_visible("Your search points to build 127")
    expect tab.texts(prominent) == ["Send to the testers"]

    // A search can also run out of builds with several suspects left.
    tab.visit("/editions/{scene.broken("Tidal Racer", 123)}")
    click_when_offered(tab, 122, "Can't test it")
    click_when_offered(tab, 121, "It ran")
    expect tab.is_visible("2 suspects remain") and tab.texts(prominent) == ["Send to the testers"]
    wait(1s)
    tab.click("Undo your step on build 122")
    expect tab.count(prominent) == 0 and tab.is_visible("Send to the testers")
  })
}

test "an end that's confirmed, or rests on a waiting report, isn't sent" {
  play(() => {
    Scene { usa, ann, .. } = moss_knight()
    _ = ann.send(Server.steps.add(usa, 130, :bad))
    ann.send(sending_now(ann, usa))
    expect waiting_on(ann, usa) == [(130, :bad)]
    _ = ann.send(Server.steps.add(usa, 130, each(:good, :bad)))
    _ = ann.send(Server.steps.add(usa, 125, :good))
    ann.send(sending_now(ann, usa))
    expect waiting_on(ann, usa) == [(130, :bad), (125, :good)]
  })
}

test "once a verdict has passed her steps, she has nothing to send and can't send what she saw" {
  play(() => {
    Scene { usa, ann, bo, tom, .. } = moss_knight()
    _ = ann.send(Server.steps.add(usa, 130, :bad))
    _ = ann.send(Server.steps.add(usa, 125, :good))
    as_shown = sending_now(ann, usa)
    get_confirmed(bo, usa, [(132, :good)], tester: tom)
    expect offered(ann, usa) == 136 and ann.send(Server.sending.ready()).is_empty()
    expect ann.send(as_shown) fails e and e.code == "changed_elsewhere"
    expect waiting_on(ann, usa).is_empty()

    act_on(tom, report_on(usa, 132), :reopen)
    ann.send(as_shown)
    expect waiting_on(ann, usa) == [(125, :good), (130, :bad)]
  })
}

test "an open form keeps its note when a verdict changes what it would send, and stops one press" {
  play(() => {
    Scene { usa, ann, bo, tom, .. } = moss_knight()
    search_to_127(ann, usa)
    tab = ann.open_tab("/editions/{usa}")
    tab.click("Send to the testers")
    tab.type("Note, if any", "It hangs.")
    get_confirmed(bo, usa, [(126, :good)], tester: tom)
    expect becomes_true(15s, () => tab.texts(css(".summary p")) == ["Doesn't run on build 127"])
    tab.click("Send")
    expect waiting_on(ann, usa).is_empty() and tab.value("Note, if any") == "It hangs."
    wait(1s)
    tab.click("Send")
    expect waiting_on(ann, usa) == [(127, :bad)]
  })
}

const out_of_date =
  "That wasn't saved, because this has changed since you opened it. Please check it and try again."

test "an open form says so when a verdict leaves it nothing to send, and sends nothing" {
  play(() => {
    Scene { usa, ann, bo, tom, .. } = moss_knight()
    tab = ann.open_tab("/editions/{usa}")
    click_when_offered(tab, 130, "It didn't")
    click_when_offered(tab, 125, "Send to the testers")
    tab.type("Note, if any", "It hangs.")
    get_confirmed(bo, usa, [(132, :good)], tester: tom)
    expect becomes_true(15s, () => tab.is_visible("Your search no longer has anything to send."))
    expect tab.value("Note, if any") == "It hangs."

    tab.click("Send")
    expect tab.is_visible(out_of_date)
    wait(1s)
    tab.click("Send")
    expect tab.is_visible("Your search has nothing to send.")
    expect ann.send(Server.report_lists.mine(1)).total == 0 and steps_of(ann, usa) == [(130, :bad)]
  })
}

test "a change to the edition's serial stops one press of Send" {
  play(() => {
    Scene { usa, ann, author, .. } = moss_knight()
    tab = ann.open_tab("/editions/{usa}")
    click_when_offered(tab, 130, "It didn't")
    click_when_offered(tab, 125, "Send to the testers")
    was = EditionDetails { title: "Moss Knight" }
    _ = author.send(Server.games.update(usa, calls.Edit.of(was, EditionDetails {
      ..was,
      serial: "MK-1",
    })))

    wait(15s)

    tab.click("Send")
    expect tab.is_visible(out_of_date)
    expect waiting_on(ann, usa).is_empty() and steps_of(ann, usa) == [(130, :bad)]
    wait(1s)
    tab.click("Send")
    expect waiting_on(ann, usa) == [(130, :bad)] and tab.is_visible("Doesn't run on build 130")
    expect steps_of(ann, usa).is_empty()
  })
}

test "with room for one more waiting report, neither of two is made" {
  play(() => {
    Scene { usa, ann, author, .. } = moss_knight()
    other = add_edition(author, "Tidal Racer")
    for build in 101..=149 { _ = ann.send(reporting(other, build, :good)) }
    search_to_127(ann, usa)
    tab = ann.open_tab("/editions/{usa}")
    tab.click("Send to the testers")
    tab.click("Send")
    expect tab.has_text(
      css("dialog"),
      "You have 49 reports waiting, and this would take you past 50.",
    )
    expect waiting_on(ann, usa).is_empty() and steps_of(ann, usa).size == 5

    act_on(ann, report_on(other, 149), :withdraw)
    ann.send(sending_now(ann, usa))
    expect waiting_on(ann, usa) == [(126, :good), (127, :bad)]
  })
}

test "if she sends twice and undoes a step all at once, both reports are made once or neither is" {
  play(() => {
    Scene { usa, ann, .. } = moss_knight()
    search_to_127(ann, usa)
    (call, undoer) = (sending_now(ann, usa), each(0..3))
    replies = tasks.map_index(3, i => {
      if i == undoer { ann.post_call(Server.steps.undo(usa, 127)) } else { ann.post_call(call) }
    })

    was_sent = replies.count(reply => reply.contains("changed_elsewhere")) == 1
    expect waiting_on(ann, usa).size == if was_sent { 2 } else { 0 }
    expect steps_of(ann, usa).size == if was_sent { 3 } else { 4 }
  })
}

test "both reports are saved or neither is, even if the server crashes or its disk fails" {
  play(() => {
    Scene { usa, ann, .. } = moss_knight()
    search_to_127(ann, usa)
    (same_call, call) = (ann.with_header("idempotency-key", "k1"), sending_now(ann, usa))
    _ = simulate(() => same_call.post_call(call))
    kill()
    start([])
    expect (waiting_on(ann, usa).size, steps_of(ann, usa).size) is (0, 5) | (2, 3)
    same_call.send(call)
    expect waiting_on(ann, usa) == [(126, :good), (127, :bad)]
  })
}
