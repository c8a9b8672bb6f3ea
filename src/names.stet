// Which characters a person's name may have. It lists what's allowed, since there's no end to the
// characters that draw nothing.
import unicode

pub fn is_plain(name: Str) -> Bool {
  claim if result {
    every char in name.chars { can_be_seen(char) or char == ' ' }
  }

  name.chars.all(char => kind_of(char) is not :refused) and marks_follow_letters(name)
}

fn marks_follow_letters(name: Str) -> Bool {
  var previous = Kind.other
  for char in name.chars {
    kind = kind_of(char)
    if kind is :mark and previous is :other { return false }
    previous = kind
  }

  true
}

spec fn can_be_seen(char: Char) -> Bool {
  not unicode.is_default_ignorable(char)
    and unicode.category(char) is not :space_separator | :line_separator | :paragraph_separator
    and unicode.category(char) is not :control | :format | :surrogate | :private_use | :unassigned
}

type Kind = letter | mark | other | refused

fn kind_of(char: Char) -> Kind {
  claim result is :refused or can_be_seen(char) or char == ' '

  if unicode.is_default_ignorable(char) or is_blank_letter_or_mark(char) { return :refused }
  match unicode.category(char) {
    :uppercase_letter | :lowercase_letter | :titlecase_letter => :letter
    :modifier_letter | :other_letter => :letter
    :nonspacing_mark | :spacing_mark | :enclosing_mark => :mark
    :decimal_number | :connector_punctuation | :dash_punctuation | :other_punctuation => :other
    :open_punctuation | :close_punctuation | :initial_punctuation | :final_punctuation => :other

    // In ASCII, these are the symbols on an English keyboard and the ordinary space.
    :math_symbol | :currency_symbol | :modifier_symbol | :space_separator if char <= '~' => :other
    else => :refused
  }
}

// These draw nothing, though Unicode doesn't call them ignorable.
table is_blank_letter_or_mark(char: Char) -> Bool {
  '\u{2D7F}'                => true  // Tifinagh's consonant joiner
  '\u{1107F}'               => true  // Brahmi's number joiner
  '\u{13440}'..='\u{13442}' => true  // the hieroglyphs' mirror and two blanks
  '\u{16FE4}'               => true  // Khitan's filler
  '\u{1BC9D}'               => true  // Duployan's thick letter selector
  else                      => false
}
