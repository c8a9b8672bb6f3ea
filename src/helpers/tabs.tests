// Using and reading the page.
import test_tabs { BrowserTab, css }
import server/scenarios { becomes_true, wait }

pub fn sign_in_by_form(tab: BrowserTab, name: Str, password: Str) {
  tab.type("Email", "{name}@example.com")
  tab.type("Password", password)
  tab.click("Sign in")
}

// What's said right after the field that has this label.
pub fn errors_beside(tab: BrowserTab, label: Str) -> List<Text> {
  tab.texts(css(":has([aria-label='{label}']) + .field-error"))
}

// Clicks an answer, once the build has been offered and there's been time to try it.
pub fn answer(tab: BrowserTab, build: Int, button: Str) {
  expect becomes_true(15s, () => tab.is_visible("Try build {build} next"))
  wait(1s)
  tab.click(button)
}

pub fn track(tab: BrowserTab) -> Text {
  tab.texts(css(".track .build-number, .track small")).join(" ")
}

pub fn next_step(tab: BrowserTab) -> List<Text> { tab.texts(css(".next-step h3, .next-step p")) }
