// An edition's status, in the order that the list sorts them.

pub table Status | label: Str    | meaning: Str {
  working        | "Working"     | "Ran when last confirmed"
  regressed      | "Regressed"   | "Ran once, and has broken since"
  not_working    | "Not working" | "Never confirmed to run"
  untested       | "Untested"    | "No confirmed reports yet"
}
