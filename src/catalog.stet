// What the author lists, as it's saved. A form shows the message that follows each `where`.

pub type BuildNumber = Int
  where 1 <= it <= 999_999_999, "Enter a build number from 1 to 999,999,999."

pub type Changes = Text where it.char_count() <= 200, "Keep this to 200 characters."

pub type Link = Text
  where it.starts_with("https://") and it.size <= 500, "Enter an address that starts with https://."

// A build isn't available if nobody can try it, as when it doesn't start or its files are lost.
pub data Build { changes: Changes, download: Link? = none, is_available: Bool = true }
