// American Soundex, as the US National Archives defines it: a word's first letter, and a digit for
// each of its next three consonant sounds.

const code_size = 4

table digit_for(letter: u8) -> Char? {
  'b' or 'f' or 'p' or 'v' => '1'
  'c' or 'g' or 'j' or 'k' or 'q' or 's' or 'x' or 'z' => '2'
  'd' or 't'               => '3'
  'l'                      => '4'
  'm' or 'n'               => '5'
  'r'                      => '6'
  _                        => none
}

// The Archives' table, from a to z. A 0 is a letter that has no digit.
spec fn listed_digit(letter: u8) -> u8 {
  if letter is 'a'..='z' { "01230120022455012623010202"[letter - 'a'] } else { '0' }
}

// The digit that a word ends with, looking past any H or W.
spec fn last_digit(word: [u8]) -> u8 {
  last = word.last() else return '0'
  if last is 'h' | 'w' { last_digit(word[..word.size - 1]) } else { listed_digit(last) }
}

// The first letter, and then each later one's digit, unless that repeats the one before.
spec fn sounds(word: [u8]) -> [u8] {
  if word.size <= 1 { return word }
  (start, digit) = (word[..word.size - 1], listed_digit(word[word.size - 1]))
  if digit == '0' or digit == last_digit(start) { sounds(start) } else { sounds(start) + [digit] }
}

// `word` is in lower-case ASCII.
pub fn code(word: Str) -> Text {
  claim if word.is_ascii() {
    result == (sounds(word) + "000").upper_ascii()[..min(4, word.size + 3)]
  }

  var output = ""
  var previous: Char? = none
  for at, letter in word.bytes {
    invariant output.is_empty() == (at == 0)
    invariant if word.is_ascii() { output.is_ascii() and output == sounds(word.bytes[..at]) }
    invariant if previous is some(sound) {
      sound != '0' and sound == Char(last_digit(word.bytes[..at]))
    } else {
      last_digit(word.bytes[..at]) == '0'
    }

    digit = digit_for(letter)
    if output.is_empty() {
      output.push_char(Char(letter))
    } else if letter is 'h' | 'w' {
      continue  // A vowel separates two consonants that share a digit, but these don't.
    } else if digit != previous and digit is some(sound) {
      output.push_char(sound)
    }

    previous = digit
  }

  "{output}000".first_bytes(code_size).upper_ascii()
}

test "the National Archives' examples" {
  expect code("washington") == "W252"
  expect code("lee") == "L000"
  expect code("gutierrez") == "G362"
  expect code("pfister") == "P236"
  expect code("jackson") == "J250"
  expect code("tymczak") == "T522"
  expect code("ashcraft") == "A261"
  expect code("vandeusen") == "V532"
}

test "every letter has its digit" {
  letter = each(0..26)
  word = "a" + "abcdefghijklmnopqrstuvwxyz"[letter..letter + 1]
  expect code(word) == "A{"01230120022455012623010202"[letter..letter + 1]}00"
}
