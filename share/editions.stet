// How an edition of a game is named, on the page and in the server's messages.

pub table Region | label: Str {
  usa            | "USA"
  europe         | "Europe"
  japan          | "Japan"
  asia           | "Asia"
  australia      | "Australia"
  brazil         | "Brazil"
  world          | "World"
}

// A game's first release in a region has a blank revision.
pub fn edition_name(region: Region, revision: Str) -> Text {
  if revision.is_blank() { region.label } else { "{region.label}, {revision.trim()}" }
}

// Gives a name such as "Moss Knight (USA)". `edition` is from `edition_name`.
pub fn full_name(title: Str, edition: Str) -> Text { "{title} ({edition})" }
