// What can be written on a street sign. The page and the server both test this.
import text_search
import unicode

pub const max_length = 60

// Letters from other alphabets and invisible characters are refused, since they could make a
// duplicate look different to the checks and the same to a reader.
pub fn is_well_formed(name: Str) -> Bool {
  if name.char_count() > max_length { return false }
  for c in name.chars {
    if unicode.is_default_ignorable(c) { return false }
  }

  plain = plain_form(name)
  plain.bytes.any(is_letter_or_digit) and plain.bytes.all(c => is_letter_or_digit(c) or c == ' ')
}

// Returns the name in lower case, without accents or punctuation.
pub fn plain_form(name: Str) -> Text {
  without_apostrophes = text_search.fold(name).replace("’", "").replace("'", "")
  without_apostrophes.replace("-", " ").replace(".", " ").replace("&", " and ")
}

fn is_letter_or_digit(c: u8) -> Bool { c is 'a'..='z' | '0'..='9' }

test "a name has Latin letters, digits and a little punctuation" {
  expect is_well_formed(
    each("Oak Road", "St. Mary’s Close", "5th Ave", "Peña-López Way", "Søndre Straße", "B & O Lane")
  )
  expect not is_well_formed(each("", " ", "...", "\u{41e}ak Road", "Oak\nRoad", "Oak, Elm", "=1+1"))
  expect not is_well_formed(each("Oa\u{200b}k Road", "\u{202e}daoR kaO"))
  expect is_well_formed("a".repeat(60)) and not is_well_formed("a".repeat(61))
}
