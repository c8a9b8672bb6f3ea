// Confirming matching reports together, through the page.
import test_tabs { BrowserTab, css, open_tab }
import server/scenarios { TestClient, anonymous, becomes_true, kill, start, wait }
import ./main { play }
import ./queue
import ./report_lists { ListedReport }
import ./helpers/accounts { invited, joined, renamed }
import ./helpers/own_searches { offered, search_to_127, sending_now }
import ./helpers/results { act_on, current, histories, report_on, reported, reports_on }
import ./helpers/scenes { Scene, add_edition, moss_knight }

with scenarios, test_tabs

// The names and notes that the form lists.
fn listed(tab: BrowserTab) -> List<Text> { tab.texts(css(".matching li > *")) }

// Sends the form for confirming, which closes with this message.
fn send_confirmation(tab: BrowserTab, told: Str) {
  tab.click("I got the same result")
  expect tab.is_visible(told) and not tab.is_visible("I got the same result")
}

fn all_run_on_130(usa: Str, players: [TestClient]) -> List<ListedReport> {
  players.map(player => reported(player, usa, 130, :good))
}

test "three players send the same search, and two confirmations settle it" {
  play(() => {
    Scene { usa, ann, bo, tom, .. } = moss_knight()
    for player in [ann, bo, joined("cy")] {
      search_to_127(player, usa)
      player.send(sending_now(player, usa))
    }

    tab = tom.open_tab("/review")
    expect tab.count(css(".report")) == 6
    tab.click("Confirm ann's report on build 127")
    expect listed(tab) == ["bo", "cy"]
    expect tab.is_visible("2 matching reports will be confirmed with it")
    tab.type("Note, if any", "Same black screen")
    send_confirmation(tab, "3 reports were confirmed.")
    settled = reports_on(usa).filter(it => it.build == 127)
    expect settled.map(it => it.verdicts.map(v => "{v.standing.name} by {v.tester}: {v.note}"))
      == List.filled(3, ["confirmed by tom: Same black screen"])
    expect tab.texts(css(".report .build-number")) == ["126", "126", "126"]
    expect tab.texts(css(".priority")) == List.filled(3, "Names the culprit")

    tab.click("Confirm cy's report on build 126")
    expect listed(tab) == ["ann", "bo"] and tab.value("Note, if any") == ""
    send_confirmation(tab, "3 reports were confirmed.")
    expect tab.is_visible("No reports are waiting for you.")
    visitor = open_tab("/editions/{usa}", browser: "visitor")
    expect visitor.is_visible("Build 127 broke it")
    kill()
    start([])
    visitor.reload()
    expect visitor.is_visible("Build 127 broke it")
  })
}

test "a report with another result, build or edition isn't listed, and nor is the tester's own" {
  play(() => {
    (Scene { usa, ann, bo, tom, author }, cy) = (moss_knight(), joined("cy"))
    _ = reported(ann, usa, 130, :bad)
    others = [
      reported(bo, usa, 130, :good),
      reported(cy, usa, 131, :bad),
      reported(cy, add_edition(author, "Moss Knight", :europe), 130, :bad),
      reported(tom, usa, 130, :bad),
    ]

    tab = tom.open_tab("/review")
    tab.click("Confirm ann's report on build 130")
    expect tab.count(css(".matching")) == 0
    send_confirmation(tab, "1 report was confirmed.")
    expect histories(others) == [[], [], [], []]
  })
}

test "a rejected report stays so, and reopened ones are confirmed together again" {
  play(() => {
    Scene { usa, ann, bo, tom, author } = moss_knight()
    made = all_run_on_130(usa, [ann, bo, joined("cy")])
    act_on(tom, report_on(usa, 130, "bo"), :reject)
    expect histories(made) == [[], [:rejected], []]
    tab = author.open_tab("/editions/{usa}")
    tab.click("Confirm ann's report on build 130")
    expect listed(tab) == ["cy"] and tab.is_visible("1 matching report will be confirmed with it")
    send_confirmation(tab, "2 reports were confirmed.")
    expect histories(made) == [[:confirmed], [:rejected], [:confirmed]]
    expect offered(anonymous(), usa) == 135

    (una, _) = invited("una", :tester)
    act_on(una, report_on(usa, 130, "ann"), :reopen)
    expect report_on(usa, 130, "cy").standing is :confirmed and offered(anonymous(), usa) == 135
    act_on(una, report_on(usa, 130, "cy"), :reopen)
    expect offered(anonymous(), usa) == 130
    unas_tab = una.open_tab("/editions/{usa}")
    unas_tab.click("Confirm cy's report on build 130")
    expect listed(unas_tab) == ["ann"]
    send_confirmation(unas_tab, "2 reports were confirmed.")
    expect histories(made)
      == [[:confirmed, :waiting, :confirmed], [:rejected], [:confirmed, :waiting, :confirmed]]
    expect offered(anonymous(), usa) == 135
  })
}

test "reports that change or come once the form is open keep waiting" {
  play(() => {
    (Scene { usa, ann, bo, tom, .. }, (una, _), di) =
      (moss_knight(), invited("una", :tester), joined("di"))
    [anns, bos, cys] = all_run_on_130(usa, [ann, bo, joined("cy")]) else panic("each made one")
    tab = tom.open_tab(if each(true, false) { "/review" } else { "/editions/{usa}" })
    tab.click("Confirm ann's report on build 130")
    expect listed(tab) == ["bo", "cy"]

    is_on_its_way = each(true, false)
    if is_on_its_way {
      tab.set_network(:late_request(5s))
      tab.click("I got the same result")
    }

    act_on(bo, bos, :withdraw)
    act_on(una, cys, :reject)
    act_on(una, current(cys), :reopen)
    dis = reported(di, usa, 130, :good)
    if not is_on_its_way {
      wait(15s)
      expect listed(tab) == ["bo", "cy"]
      tab.click("I got the same result")
    }

    expect becomes_true(15s, () => tab.is_visible("1 report was confirmed."))
    wait(15s)  // The page may have sent it again, and the late one has yet to arrive.
    expect histories([anns, cys, dis]) == [[:confirmed], [:rejected, :waiting], []]
  })
}

test "the list is in the order that they were made, and is read afresh each time the form opens" {
  play(() => {
    Scene { usa, ann, bo, tom, .. } = moss_knight()
    oldest = reported(joined("cy"), usa, 130, :good, "Slow, but it runs")
    _ = reported(ann, usa, 130, :good, "Fine")
    tab = tom.open_tab("/review")
    tab.click("Confirm ann's report on build 130")
    expect listed(tab) == ["cy", "Slow, but it runs"] and tab.is_focused("Note, if any")
    tab.click("Cancel")

    _ = reported(bo, usa, 130, :good, "No sound")
    act_on(tom, oldest, :reject)
    act_on(tom, current(oldest), :reopen)
    wait(15s)
    tab.click("Confirm ann's report on build 130")
    expect listed(tab) == ["cy", "Slow, but it runs", "bo", "No sound"]
  })
}

test "if the report has a verdict just as Confirm is pressed, they're told, and get no form" {
  play(() => {
    Scene { usa, ann, bo, tom, author } = moss_knight()
    made = all_run_on_130(usa, [ann, bo])
    tab = tom.open_tab("/editions/{usa}")
    tab.set_network(:late_request(2s), only: "/_calls/matching/list")
    tab.click("Confirm ann's report on build 130")
    act_on(author, report_on(usa, 130, "ann"), :reject)
    expect becomes_true(15s, () => tab.is_visible("A tester has already rejected this report."))
    wait(5s)
    expect not tab.is_visible("I got the same result") and histories(made) == [[:rejected], []]
  })
}

test "a list that comes late doesn't replace a form that was opened meanwhile" {
  play(() => {
    Scene { usa, ann, bo, tom, .. } = moss_knight()
    _ = all_run_on_130(usa, [ann, bo])
    tab = tom.open_tab("/review")
    tab.set_network(:late_reply(2s), only: "/_calls/matching/list")
    tab.click("Confirm ann's report on build 130")
    tab.click("Reject ann's report on build 130")
    tab.type("Reason", "It hangs.")
    wait(10s)
    expect tab.value("Reason") == "It hangs."
  })
}

test "each report gets one verdict and the count is right, whatever the network does" {
  play(() => {
    Scene { usa, ann, bo, tom, .. } = moss_knight()
    made = all_run_on_130(usa, [ann, bo])
    tab = tom.open_tab("/review")
    tab.click("Confirm ann's report on build 130")
    tab.set_network(each(:lost_request(1), :lost_reply(1), :repeat(5s)))
    tab.click("I got the same result")
    expect becomes_true(30s, () => tab.is_visible("2 reports were confirmed."))
    wait(45s)
    expect histories(made) == [[:confirmed], [:confirmed]]
  })
}

test "sixty reports with the longest notes fit a phone, and are confirmed at once" {
  set_time_limit(2m)
  play(() => {
    Scene { usa, tom, .. } = moss_knight()
    for number in 1..=60 {
      player = joined("player{number}")
      if number == 2 { _ = renamed(player, "W".repeat(100)) }
      _ = reported(player, usa, 130, :bad, "W".repeat(1_000))
    }

    tab = tom.open_tab("/review")
    tab.resize(390, 800)
    tab.click("Confirm player1's report on build 130")
    expect tab.count(css(".matching li")) == 59
    expect not tab.overflows_horizontally(css("html, dialog, .matching, .matching *"))
    for button in ["Cancel", "I got the same result"] {
      box = tab.bounding_box(button)
      expect box.x >= 0.0 and box.x + box.width <= 390.0
      expect box.y >= 0.0 and box.y + box.height <= 800.0
    }

    send_confirmation(tab, "60 reports were confirmed.")
    expect tom.send(Server.queue.list(1)).total == 0 and offered(anonymous(), usa) == 125
  })
}
