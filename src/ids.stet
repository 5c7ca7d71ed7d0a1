// The names and ids that the planners give to things.

import unicode

pub type Name = Text where not it.is_blank(), "can't be blank"

// There's no list to check an id against. One that differed from another only in what can't be seen
// would pass for a second card or sale, and a repeat would be paid for twice.
pub type Id = Name where is_all_visible(it), "has a space at one end, or an invisible character"

fn is_all_visible(text: Str) -> Bool {
  for c in text.chars {
    if c is ' '..='~' { continue }  // Nearly every tap is spared the tables.
    if not unicode.is_printable(c) or unicode.is_default_ignorable(c) { return false }
  }

  not text.starts_with(" ") and not text.ends_with(" ")
}
