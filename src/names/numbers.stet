// Numbers as a caller would say them, since 5th and Fifth sound the same.

const below_twenty: [Str] = [
  "zero", "one", "two", "three", "four", "five", "six", "seven", "eight", "nine", "ten", "eleven",
  "twelve", "thirteen", "fourteen", "fifteen", "sixteen", "seventeen", "eighteen", "nineteen",
]

const tens: [Str] = ["twenty", "thirty", "forty", "fifty", "sixty", "seventy", "eighty", "ninety"]

const digits = ascii_set("0123456789")

// Spells out the number that a word begins with, without spaces, so "21st" gives "twentyfirst".
// People say a number over 999 in several ways, so that stays as it's written.
pub fn spell_out(word: Str) -> Text {
  digit_count = word.bytes.skip(0, digits)
  number = word[..digit_count].to_int() else return word
  if not (0 <= number <= 999) { return word }

  match word[digit_count..] {
    "st" | "nd" | "rd" | "th" => ordinal(cardinal(number))
    else => cardinal(number) + word[digit_count..]
  }
}

fn cardinal(number: Int) -> Text {
  require 0 <= number <= 999

  if number < 100 { return below_hundred(number) }
  hundreds = below_twenty[number / 100] + "hundred"
  if number % 100 == 0 { hundreds } else { hundreds + below_hundred(number % 100) }
}

fn below_hundred(number: Int) -> Text {
  require 0 <= number <= 99

  if number < 20 { return below_twenty[number] }
  tens[number / 10 - 2] + (if number % 10 == 0 { "" } else { below_twenty[number % 10] })
}

const irregular_ordinals: [(Str, Str)] = [
  ("one", "first"), ("two", "second"), ("three", "third"), ("ve", "fth"), ("eight", "eighth"),
  ("nine", "ninth"), ("ty", "tieth"),
]

fn ordinal(spelled: Str) -> Text {
  for (ending, replacement) in irregular_ordinals {
    if spelled.strip_suffix(ending) is some(start) { return start + replacement }
  }

  spelled + "th"
}

test "numbers are spelled as they're said" {
  expect ["1st", "2nd", "3rd", "4th", "5th", "8th", "9th", "12th"].map(spell_out).join(" ")
    == "first second third fourth fifth eighth ninth twelfth"
  expect ["20th", "21st", "66", "100th", "125th", "9a", "0"].map(spell_out).join(" ")
    == "twentieth twentyfirst sixtysix onehundredth onehundredtwentyfifth ninea zero"
}

test "each word that a number can end with has its ordinal" {
  numbers = List.filled_by(20, n => Int(n)) + List.filled_by(8, n => 20 + 10 * n)
  expect numbers.map(n => spell_out("{n}th")).join(" ")
    == """
      zeroth first second third fourth fifth sixth seventh eighth ninth tenth eleventh twelfth
      thirteenth fourteenth fifteenth sixteenth seventeenth eighteenth nineteenth twentieth thirtieth
      fortieth fiftieth sixtieth seventieth eightieth ninetieth
      """.replace("\n", " ")
  expect spell_out("999") == "ninehundredninetynine" and spell_out("1000") == "1000"
}

test "other words are left alone" {
  word = each("oak", "a1", "1776", "99999999999999999999", "")
  expect spell_out(word) == word
}
