// The rules on people's names: who may have which, and what characters they may have.
import error
import unicode
import ./access
import ./catalog { reading_of }
import ./roles { Role }
import ./state { State, UserName, author_name }

pub fn name_of(db: State, user_id: Str) -> Text { db.names.get(user_id) else "" }

// `rank` is that of the person who's being named. They may respell their name even if an earlier
// release or a startup gave it to someone else too.
pub fn set_name(edit db: State, user_id: Str, rank: Int, name: UserName) {
  spec is_respelled =
    (old db).names.row(user_id) is some(was) and reading_of(was) == reading_of(name)
  spec is_reserved = reading_of(name) == reading_of("The author") and rank < Role.author.rank()
  claim succeeds
    == (is_plain(name)
      and not is_reserved
      and (is_respelled or not (old db).is_name_taken(name, user_id)))
  claim if succeeds { db.names.row(user_id) == some(name) }

  // If two accounts' names read alike, they already did.
  claim every id: Text {
    every other_id: Text {
      if id != other_id and read_alike(db.names.row(id), db.names.row(other_id)) {
        read_alike((old db).names.row(id), (old db).names.row(other_id))
      }
    }
  }

  check_name(db, user_id, rank, name)
  db.names.put(user_id, name)
}

spec fn read_alike(first: UserName?, second: UserName?) -> Bool {
  first is some(name) and second is some(other) and reading_of(name) == reading_of(other)
}

// Fails if they may not have this name. Someone who is yet to join has no id.
pub fn check_name(db: State, user_id: Str?, rank: Int, name: Str) {
  reading = reading_of(name)
  if reading == reading_of(author_name) and not access.may_be_called_author(rank) {
    fail bad_name("Only an author can have that name.")
  }

  is_respelled =
    user_id is some(id) and db.names.get(id) is some(was) and reading_of(was) == reading
  if not is_respelled and db.is_name_taken(name, user_id) {
    fail bad_name("Someone else has that name, or one that reads like it.")
  }

  if not is_plain(name) {
    fail bad_name(
      "A name can only have letters, digits, punctuation, keyboard symbols and ordinary spaces. This one has another character, which may be invisible."
    )
  }
}

// A sign-up can't fail with `calls.invalid`, but the page shows this in the same way.
fn bad_name(take reason: error.Sentence) -> error.Error {
  error.with_field(error.bad_request(reason), "name")
}

// ## Characters

// This lists what's allowed, since there's no end to the characters that draw nothing.
pub fn is_plain(name: Str) -> Bool {
  claim if result {
    every char in name.chars { can_be_seen(char) or char == ' ' }
  }

  name.chars.all(char => kind_of(char) is not :refused) and marks_follow_letters(name)
}

fn marks_follow_letters(name: Str) -> Bool {
  var previous = Kind.other
  for char in name.chars {
    kind = kind_of(char)
    if kind is :mark and previous is :other { return false }
    previous = kind
  }

  true
}

spec fn can_be_seen(char: Char) -> Bool {
  not unicode.is_default_ignorable(char)
    and unicode.category(char) is not :space_separator | :line_separator | :paragraph_separator
    and unicode.category(char) is not :control | :format | :surrogate | :private_use | :unassigned
}

type Kind = letter | mark | other | refused

fn kind_of(char: Char) -> Kind {
  claim result is :refused or can_be_seen(char) or char == ' '

  if unicode.is_default_ignorable(char) or is_blank_letter_or_mark(char) { return :refused }
  match unicode.category(char) {
    :uppercase_letter | :lowercase_letter | :titlecase_letter => :letter
    :modifier_letter | :other_letter => :letter
    :nonspacing_mark | :spacing_mark | :enclosing_mark => :mark
    :decimal_number | :connector_punctuation | :dash_punctuation | :other_punctuation => :other
    :open_punctuation | :close_punctuation | :initial_punctuation | :final_punctuation => :other

    // In ASCII, these are the symbols on an English keyboard and the ordinary space.
    :math_symbol | :currency_symbol | :modifier_symbol | :space_separator if char <= '~' => :other
    else => :refused
  }
}

// These draw nothing, though Unicode doesn't call them ignorable.
table is_blank_letter_or_mark(char: Char) -> Bool {
  '\u{2D7F}'                => true  // Tifinagh's consonant joiner
  '\u{1107F}'               => true  // Brahmi's number joiner
  '\u{13440}'..='\u{13442}' => true  // the hieroglyphs' mirror and two blanks
  '\u{16FE4}'               => true  // Khitan's filler
  '\u{1BC9D}'               => true  // Duployan's thick letter selector
  else                      => false
}
