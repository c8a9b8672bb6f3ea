// What the author lists, as it's saved. A form shows the message that follows each `where`.
import unicode
import server/store
import ../share/editions { Region }

// ## Games and editions

pub type Title = Text
  where not it.is_blank() and it.char_count() <= 120, "Enter a title of up to 120 characters."

pub type Revision = Text where it.char_count() <= 40, "Keep the revision to 40 characters."
pub type Serial = Text where it.char_count() <= 40, "Keep the serial to 40 characters."

// Two names have the same key if they read alike: they differ only in their capitals, in the kind
// and number of their spaces, or in characters that aren't drawn.
pub fn reading_of(name: Str) -> Text {
  var spaced = ""
  for char in name.chars {
    if unicode.is_default_ignorable(char) { continue }
    spaced.push_char(if char.is_space() { ' ' } else { char })
  }

  unicode.name_key(spaced.words().list().join(" "))
}

pub data Game { title: Title }

// Neither table's `reading` is unique, since an earlier release may have saved two that read alike.
pub data GameIndexes { title: store.Index<Text>, reading: store.Index<Text> }

pub GameIndexes is store.Indexes<Text, Game> {
  fn add_keys(edit self, _id: Text, game: Game) {
    @title.add_unique(unicode.name_key(game.title))
    @reading.add(reading_of(game.title))
  }
}

pub data Edition { game_id: Text, region: Region, revision: Revision, serial: Serial = "" }

pub fn Edition.reading(self) -> (Text, Text, Text) {
  (@game_id, @region.name, reading_of(@revision))
}

pub data EditionIndexes {
  game: store.Index<Text>,
  identity: store.Index<(Text, Text, Text)>,
  reading: store.Index<(Text, Text, Text)>,
}

pub EditionIndexes is store.Indexes<Text, Edition> {
  fn add_keys(edit self, _id: Text, edition: Edition) {
    @game.add(edition.game_id)
    @identity.add_unique((edition.game_id, edition.region.name, unicode.name_key(edition.revision)))
    @reading.add(edition.reading())
  }
}

// ## Builds

pub type BuildNumber = Int
  where 1 <= it <= 999_999_999, "Enter a build number from 1 to 999,999,999."

pub type Changes = Text where it.char_count() <= 200, "Keep this to 200 characters."

pub type Link = Text
  where it.starts_with("https://") and it.size <= 500, "Enter an address that starts with https://."

// A build isn't available if nobody can try it, as when it doesn't start or its files are lost.
pub data Build { changes: Changes, download: Link? = none, is_available: Bool = true }
