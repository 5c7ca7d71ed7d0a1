// The names and ids that the planners give to things.

import unicode
import unicode/forms

pub type Name = Text where not it.is_blank(), "can't be blank"

// Identifies a card, a sale, a class or an operator. There's no list to check a new one against, so
// one that differed from another only in what can't be seen would pass for a second.
pub type Id = Name
  where is_all_visible(it), "has a space at one end, or an invisible character",
    is_composed(it), "isn't in Unicode's composed form (NFC)"

// An Id, or else blank, for a route's ordinary fare.
//
// It has to list Id's conditions again. A message can only be a literal, so the one way to share
// them is for Id to refine this type in place of Name. Then callers of the library could no longer
// pass a list of Ids as Names. The proof below keeps the two lists of conditions in step.
pub type FareClass = Text
  where it.is_blank() or is_all_visible(it), "has a space at one end, or an invisible character",
    it.is_blank() or is_composed(it), "isn't in Unicode's composed form (NFC)"

pub proof fn a_fare_class_is_blank_or_an_id(text: Text) {
  claim (FareClass.of(text) is not none) == (text.is_blank() or Id.of(text) is not none)
}

// Unicode counts it as a symbol that prints, though it has no dots.
const blank_braille_cell: Char = '\u{2800}'

fn is_all_visible(text: Str) -> Bool {
  for c in text.chars {
    if c is ' '..='~' { continue }  // Nearly every tap is spared the tables.
    if c == blank_braille_cell { return false }
    if not unicode.is_printable(c) or unicode.is_default_ignorable(c) { return false }
  }

  not text.starts_with(" ") and not text.ends_with(" ")
}

// ASCII always is, which spares nearly every tap a copy.
fn is_composed(text: Str) -> Bool { text.is_ascii() or unicode.nfc(text) == text }

// Unicode has several ways to encode the same accented text, and only one of them is an Id. So no
// card or sale can pass for a second by how its accents are encoded.
pub proof fn an_id_has_one_encoding(a: Id, b: Id) {
  claim if forms.are_equivalent(:nfc, utf8_chars(a), utf8_chars(b)) { a == b }

  // They have the same composed form.
  forms.same_form_iff_equivalent(:nfc, a, b)

  // Each is its own composed form, so they have the same characters.
  forms.form_matches_spec(:nfc, a)
  forms.form_matches_spec(:nfc, b)

  unicode.utf8_round_trips_text(a)
  unicode.utf8_round_trips_text(b)  // So they have the same bytes.
}
