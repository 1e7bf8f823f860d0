// Numbers as a caller would say them, since 5th and Fifth sound the same.
import /share/sign_text

const below_twenty: [Str] = [
  "zero", "one", "two", "three", "four", "five", "six", "seven", "eight", "nine", "ten", "eleven",
  "twelve", "thirteen", "fourteen", "fifteen", "sixteen", "seventeen", "eighteen", "nineteen",
]

const tens: [Str] = ["twenty", "thirty", "forty", "fifty", "sixty", "seventy", "eighty", "ninety"]

const digits = ascii_set("0123456789")
const zeros = ascii_set("0")
const ordinal_suffixes: [Str] = ["st", "nd", "rd", "th"]

// Spells out the number that a word begins with, without spaces, so "21st" gives "twentyfirst".
// People say a number over 999 in several ways, so that stays as it's written.
pub fn spell_out(word: Str) -> Text {
  number = leading_number(word) else return word
  rest = word[word.bytes.skip(0, digits)..]
  if ordinal_suffixes.has(rest) { ordinal(cardinal(number)) } else { cardinal(number) + rest }
}

// Returns the words with each number as a cardinal, so that 42, 42d and Forty Second are the same,
// or nothing if they have no number. A suffix that stands apart may be a word, as in 2 D Street, so
// that gives two lists.
pub fn without_ordinals(words: [Text]) -> List<List<Text>> {
  if words.all(word => as_cardinal(word) is none) { return [] }

  var (apart, joined) = (List<Text>(), List<Text>())
  for at, word in words {
    form = as_cardinal(word) else word
    apart.push(form)
    if at == 0 or not makes_ordinal(words[at - 1], word) { joined.push(form) }
  }

  if joined == apart { [apart] } else { [apart, joined] }
}

// A number that's spelled out is in capitals, or First Ida would be read as Oneida.
fn as_cardinal(word: Str) -> Text? {
  size = word.bytes.skip(0, digits)
  if size == 0 { return cardinal_by_spelling.get(word) }

  (number, rest) = (word[..size], word[size..])
  form = leading_number(number).map(it => cardinal(it).upper_ascii())
    else number[number.bytes.skip(0, zeros)..]
  if makes_ordinal(number, rest) { form } else { form + rest }
}

// Signs also write 2nd and 23rd as 2d and 23d.
fn makes_ordinal(number: Str, suffix: Str) -> Bool {
  is_short = suffix == "d" and (number.ends_with("2") or number.ends_with("3"))
  (is_short or ordinal_suffixes.has(suffix)) and number.bytes.all(c => c.is_digit())
}

const cardinal_by_spelling: Map<Text, Text> = file_spellings()

fn file_spellings() -> Map<Text, Text> {
  var filed = Map<Text, Text>()
  for spelled in List.filled_by(1000, number => cardinal(number)) + ["hundred"] {
    filed[spelled] = spelled.upper_ascii()
    filed[ordinal(spelled)] = spelled.upper_ascii()
  }

  filed
}

// Spells out the words and runs them together, but for a space between two numbers that would be
// taken for one. So 20 1 isn't 21, though 1 5 is still One Five.
pub fn spell_apart(words: [Text]) -> Text {
  var spelled = ""
  for at, word in words {
    // Said aloud, 00 1 would be 0 01.
    is_zeros = word.size > 1 and word.bytes.all(c => c == '0')
    stays = is_zeros and sign_text.would_join_digits(word, words.get(at + 1) else "")
    next = if stays { word } else { spell_out(word) }
    are_one = at > 0 and are_said_as_one(words[at - 1], word)
    if are_one or sign_text.would_join_digits(spelled, next) { spelled.push(' ') }
    spelled += next
  }

  spelled
}

fn are_said_as_one(first: Str, second: Str) -> Bool {
  (some(high), some(low)) = (leading_number(first), leading_number(second)) else return false
  high + low <= 999 and spell_out(first) + cardinal(low) == cardinal(high + low)
}

fn leading_number(word: Str) -> Int? {
  number = try word[..word.bytes.skip(0, digits)].to_int()
  if 0 <= number <= 999 { number } else { none }
}

fn cardinal(number: Int) -> Text {
  require 0 <= number <= 999

  if number < 100 { return below_hundred(number) }
  hundreds = below_twenty[number / 100] + "hundred"
  if number % 100 == 0 { hundreds } else { hundreds + below_hundred(number % 100) }
}

fn below_hundred(number: Int) -> Text {
  require 0 <= number <= 99

  if number < 20 { return below_twenty[number] }
  tens[number / 10 - 2] + (if number % 10 == 0 { "" } else { below_twenty[number % 10] })
}

const irregular_ordinals: [(Str, Str)] = [
  ("one", "first"), ("two", "second"), ("three", "third"), ("ve", "fth"), ("eight", "eighth"),
  ("nine", "ninth"), ("ty", "tieth"),
]

fn ordinal(spelled: Str) -> Text {
  for (ending, replacement) in irregular_ordinals {
    if spelled.strip_suffix(ending) is some(start) { return start + replacement }
  }

  spelled + "th"
}

test "numbers are spelled as they're said" {
  expect ["1st", "2nd", "3rd", "4th", "5th", "8th", "9th", "12th"].map(spell_out).join(" ")
    == "first second third fourth fifth eighth ninth twelfth"
  expect ["20th", "21st", "66", "100th", "125th", "9a", "0"].map(spell_out).join(" ")
    == "twentieth twentyfirst sixtysix onehundredth onehundredtwentyfifth ninea zero"
}

test "each word that a number can end with has its ordinal" {
  numbers = List.filled_by(20, n => Int(n)) + List.filled_by(8, n => 20 + 10 * n)
  expect numbers.map(n => spell_out("{n}th")).join(" ")
    == """
      zeroth first second third fourth fifth sixth seventh eighth ninth tenth eleventh twelfth
      thirteenth fourteenth fifteenth sixteenth seventeenth eighteenth nineteenth twentieth thirtieth
      fortieth fiftieth sixtieth seventieth eightieth ninetieth
      """.replace("\n", " ")
  expect spell_out("999") == "ninehundredninetynine" and spell_out("1000") == "1000"
}

test "other words are left alone" {
  word = each("oak", "a1", "1776", "99999999999999999999", "")
  expect spell_out(word) == word
}
