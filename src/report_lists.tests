// Reporting and giving verdicts, through the page.
import test_tabs { BrowserTab, css, open_tab }
import server/scenarios { becomes_true, wait }
import ./main { play }
import ./reports
import ./helpers/accounts { invited, joined, signed_in }
import ./helpers/results { act_on, current, reported, reports_on }
import ./helpers/scenes { Scene, moss_knight, star_courier }
import ./helpers/tabs { fill_in_report }

with scenarios, test_tabs

fn headlines(tab: BrowserTab) -> List<Text> { tab.texts(css(".report h3, .report .standing")) }

test "a player reports, is told of a mistake, and withdraws the report" {
  play(() => {
    tab = joined("ann").open_tab("/editions/{star_courier()}")
    expect tab.is_visible("Nobody has reported on this edition yet.")
    fill_in_report(tab, 7, :bad)
    tab.type("What happened", "Black screen")
    tab.click("Send report")
    expect tab.is_visible("The author hasn't listed build 7.")
    tab.type("Build that you tried", "2")
    tab.click("Send report")
    expect headlines(tab) == ["Doesn't run on build 2", "Waiting for a tester"]

    tab.click("Your reports")
    expect tab.is_visible("Star Courier (USA)") and tab.is_visible("Black screen")
    tab.click("Withdraw ann's report on build 2")
    tab.click("Withdraw")
    expect headlines(tab).is_empty()
  })
}

test "a visitor reads the reports, and is asked to sign in to make one" {
  play(() => {
    usa = star_courier()
    _ = reported(joined("ann"), usa, 1, :good)
    tab = open_tab("/editions/{usa}")
    expect headlines(tab) == ["Runs on build 1", "Waiting for a tester"]
    expect tab.count(css(".report button")) == 0
    tab.click("Report a result")
    expect tab.is_visible("Create an account")
  })
}

test "a report is made once, whatever the network does" {
  play(() => {
    usa = star_courier()
    tab = joined("ann").open_tab("/editions/{usa}")
    fill_in_report(tab, 1, :good)
    tab.set_network(each(:lost_request(1), :lost_reply(1), :repeat(5s)))
    tab.click("Send report")
    wait(45s)
    expect reports_on(usa).size == 1 and not tab.is_visible("Send report")
  })
}

test "a tester rejects, reopens and confirms a report, and its player sees each verdict" {
  play(() => {
    (usa, ann) = (star_courier(), joined("ann"))
    _ = reported(ann, usa, 2, :bad)
    (anns_tab, tab) =
      (ann.open_tab("/my-reports"), invited("tess", :tester).0.open_tab("/editions/{usa}"))
    tab.click("Reject ann's report on build 2")
    expect tab.is_visible("ann says that Star Courier (USA) doesn't run on build 2.")
    tab.click("Reject report")
    expect tab.is_visible("Say why, in up to 1,000 characters.")
    tab.type("Reason", "It ran for me.")
    tab.click("Reject report")
    expect headlines(tab) == ["Doesn't run on build 2", "Rejected"]

    tab.click("Reopen ann's report on build 2")
    tab.click("Reopen report")
    expect tab.is_visible("Say why, in up to 1,000 characters.")
    tab.type("Reason", "I had the wrong disc.")
    tab.click("Reopen report")
    tab.click("Confirm ann's report on build 2")
    tab.click("I got the same result")
    expect becomes_true(15s, () => headlines(anns_tab) == ["Doesn't run on build 2", "Confirmed"])
    expect anns_tab.texts(css(".verdict-by, .verdict .note")) == [
      "Rejected by tess",
      "It ran for me.",
      "Reopened by tess",
      "I had the wrong disc.",
      "Confirmed by tess",
    ]
  })
}

test "a tester is told if another gave a verdict while they were typing theirs" {
  play(() => {
    usa = star_courier()
    made = reported(joined("ann"), usa, 2, :bad)
    tab = invited("tess", :tester).0.open_tab("/editions/{usa}")
    tab.click("Reject ann's report on build 2")
    tab.type("Reason", "It ran for me.")
    tab.set_network(:late_request(2s))
    tab.click("Reject report")
    act_on(signed_in("author"), made, :confirm)
    expect becomes_true(15s, () => tab.is_visible("A tester has already confirmed this report."))
    expect current(made).verdicts.size == 1
  })
}

// Each verdict's button, the one that sends its form, and what the tester is then told.
table VerdictForm | opener: Str | field: Str     | sender: Str             | told: Str {
  confirm         | "Confirm"   | "Note, if any" | "I got the same result" | "1 report was confirmed."
  reject          | "Reject"    | "Reason"       | "Reject report"         | "The report is rejected."
  reopen          | "Reopen"    | "Reason"       | "Reopen report"         | "The report is waiting again."
}

test "each form for a verdict stops one press if the report has had others since it opened" {
  play(() => {
    Scene { usa, ann, tom, author, .. } = moss_knight()
    (form, made) = (each(VerdictForm.all), reported(ann, usa, 130, :good))
    if form is :reopen { act_on(author, made, :confirm) }
    tab = tom.open_tab("/editions/{usa}")
    tab.click("{form.opener} ann's report on build 130")
    tab.type(form.field, "I tried it.")
    for action in if form is :reopen {
      [ReportAction.reopen, :reject]
    } else {
      [ReportAction.reject, :reopen]
    } {
      act_on(author, current(made), action)
    }

    wait(15s)
    before = current(made).verdicts
    tab.click(form.sender)
    expect tab.has_text(css("dialog"), "has changed since you opened it")
    expect current(made).verdicts == before
    wait(1s)
    tab.click(form.sender)
    expect tab.is_visible(form.told) and not tab.is_visible(form.sender)
    expect current(made).verdicts[before.size..].map(it => it.note[..]) == ["I tried it."]
  })
}

test "the author deletes a rejected report" {
  play(() => {
    usa = star_courier()
    _ = reported(joined("mal"), usa, 1, :good, "Buy cheap discs")
    tab = signed_in("author").open_tab("/editions/{usa}")
    tab.click("Reject mal's report on build 1")
    tab.type("Reason", "Spam")
    tab.click("Reject report")
    tab.click("Delete mal's report on build 1")
    tab.click("Delete")
    expect reports_on(usa).is_empty()
  })
}

test "a report that was confirmed and reopened can't be withdrawn, and its verdicts stay on show" {
  play(() => {
    (usa, ann, (tom, _)) = (star_courier(12), joined("ann"), invited("tom", :tester))
    made = reported(ann, usa, 3, :good)
    act_on(tom, made, :confirm)
    act_on(tom, current(made), :reopen, "Wrong disc")
    expect ann.send(Server.reports.withdraw(made.id)) fails e
      and e.message == "This report has had a verdict, so it can't be withdrawn."

    _ = reported(ann, usa, 4, :good)
    tab = ann.open_tab("/my-reports")
    expect not tab.is_visible("Withdraw ann's report on build 3")
    tab.click("Withdraw ann's report on build 4")
    tab.click("Withdraw")
    expect headlines(tab) == ["Runs on build 3", "Waiting for a tester"]
    expect tab.texts(css(".verdict-by, .verdict .note"))
      == ["Confirmed by tom", "Reopened by tom", "Wrong disc"]

    act_on(tom, current(made), :reject)
    signed_in("author").send(Server.reports.delete(made.id))
    expect reports_on(usa).is_empty()
  })
}

test "an edition's older reports are on the next page" {
  play(() => {
    (usa, ann) = (star_courier(21), joined("ann"))
    for build in 1..=21 { _ = reported(ann, usa, build, :good) }
    tab = open_tab("/editions/{usa}")
    expect tab.count(css(".report")) == 20
    tab.click("Next page")
    expect headlines(tab) == ["Runs on build 1", "Waiting for a tester"]
  })
}
