// Using and reading the page.
import test_tabs { BrowserTab, css }
import server/scenarios { becomes_true, wait }
import ../report { Outcome }

pub fn sign_in_by_form(tab: BrowserTab, name: Str, password: Str) {
  tab.type("Email", "{name}@example.com")
  tab.type("Password", password)
  tab.click("Sign in")
}

// What's said right after the field that has this label.
pub fn errors_beside(tab: BrowserTab, label: Str) -> List<Text> {
  tab.texts(css(":has([aria-label='{label}']) + .field-error"))
}

// Opens the form for a report on the edition's page, and fills it in without sending it.
pub fn fill_in_report(tab: BrowserTab, build: Int, outcome: Outcome) {
  tab.click("Report a result")
  tab.type("Build that you tried", "{build}")
  tab.click(if outcome is :good { "Yes, it ran" } else { "No, it didn't" })
}

// Clicks a button, once the build has been offered and there's been time to try it.
pub fn click_when_offered(tab: BrowserTab, build: Int, button: Str) {
  expect becomes_true(15s, () => tab.is_visible("Try build {build} next"))
  wait(1s)
  tab.click(button)
}

// The drawing of a search, from its last good build to its first bad one.
pub fn track(tab: BrowserTab) -> Text {
  tab.texts(css(".track .build-number, .track small")).join(" ")
}

// The headline and the advice below that drawing.
pub fn next_step(tab: BrowserTab) -> List<Text> { tab.texts(css(".next-step h3, .next-step p")) }
