// What can be written on a street sign. The page and the server both test this.
import text_search
import unicode

pub const max_length = 60

// What to tell someone whose name isn't well formed.
pub const advice = "Use up to {max_length} Latin letters, digits and spaces."

// Letters from other alphabets and invisible characters are refused, since they could make a
// duplicate look different to the checks and the same to a reader.
pub fn is_well_formed(name: Str) -> Bool {
  if name.char_count() > max_length { return false }
  for c in name.chars {
    if unicode.is_default_ignorable(c) { return false }
  }

  plain = plain_form(name)
  plain.bytes.any(is_letter_or_digit) and plain.bytes.all(c => is_letter_or_digit(c) or c == ' ')
}

// Returns the name in lower case, without accents or punctuation. An apostrophe between two digits
// is a gap like any other.
pub fn plain_form(name: Str) -> Text {
  without_apostrophes = close_gaps(text_search.fold(name).replace("’", "'"), '\'')
  without_apostrophes.replace("-", " ").replace(".", " ").replace("&", " and ")
}

// Takes out each `mark`, but leaves a space where marks stood between two digits, since Road 1.5
// isn't Road 15.
pub fn close_gaps(text: Str, mark: Ascii) -> Text {
  claim if mark == ' ' { unspaced(result) == unspaced(text) }
  claim if mark == ' ' and not has_digit_gap(text) { result == unspaced(text) }

  var closed = "", start = 0
  loop {
    invariant 0 <= start <= text.size
    invariant if start == 0 { closed.is_empty() } else { text[start - 1] == mark }
    invariant if mark == ' ' { unspaced(closed) == unspaced(text.bytes[..start]) }
    invariant if mark == ' ' and not has_digit_gap(text) { closed == unspaced(text.bytes[..start]) }

    (part, rest) = text[start..].cut(mark)
    prove if mark == ' ' and rest is not none {
      unspaced(text.bytes[..start + part.size + 1]) == unspaced(text.bytes[..start + part.size])
    }

    if would_join_digits(closed, part) { closed.push(' ') }
    closed += part
    if rest is none { return closed }
    start += part.size + 1
  }
}

pub fn would_join_digits(before: [u8], after: [u8]) -> Bool {
  before.last()?.is_digit() == true and after.first()?.is_digit() == true
}

pub spec fn unspaced(text: [u8]) -> [u8] { text.filter(c => c != ' ') }

// Whether some digit has a space before it, and another digit before the spaces.
pub spec fn has_digit_gap(text: [u8]) -> Bool {
  any at in 1..text.size {
    text[at - 1] == ' ' and text[at].is_digit() and unspaced(text[..at]).last()?.is_digit() == true
  }
}

pub proof fn replacing_unspaces(text: [u8]) {
  claim text.replace(" ", "") == unspaced(text)

  at = text.find_bytes(" ") else return
  prove text == text[..at] + [' '] + text[at + 1..]
  replacing_unspaces(text[at + 1..])
}

fn is_letter_or_digit(c: u8) -> Bool { c is 'a'..='z' | '0'..='9' }

test "a name has Latin letters, digits and a little punctuation" {
  expect is_well_formed(
    each("Oak Road", "St. Mary’s Close", "5th Ave", "Peña-López Way", "Søndre Straße", "B & O Lane")
  )
  expect not is_well_formed(each("", " ", "...", "\u{41e}ak Road", "Oak\nRoad", "Oak, Elm", "=1+1"))
  expect not is_well_formed(each("Oa\u{200b}k Road", "\u{202e}daoR kaO"))
  expect is_well_formed("a".repeat(60)) and not is_well_formed("a".repeat(61))
}
