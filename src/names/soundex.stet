// American Soundex, as the US National Archives defines it: a word's first letter, and a digit for
// each of its next three consonant sounds.

const code_size = 4

table digit_for(letter: u8) -> Char? {
  'b' or 'f' or 'p' or 'v' => '1'
  'c' or 'g' or 'j' or 'k' or 'q' or 's' or 'x' or 'z' => '2'
  'd' or 't'               => '3'
  'l'                      => '4'
  'm' or 'n'               => '5'
  'r'                      => '6'
  _                        => none
}

// `word` is in lower-case ASCII.
pub fn code(word: Str) -> Text {
  var output = ""
  var previous: Char? = none
  for letter in word.bytes {
    digit = digit_for(letter)
    if output.is_empty() {
      output.push_char(Char(letter))
    } else if letter is 'h' | 'w' {
      continue  // A vowel separates two consonants that share a digit, but these don't.
    } else if digit != previous and digit is some(sound) {
      output.push_char(sound)
    }

    previous = digit
  }

  "{output}000".first_bytes(code_size).upper_ascii()
}

test "the National Archives' examples" {
  expect code("washington") == "W252"
  expect code("lee") == "L000"
  expect code("gutierrez") == "G362"
  expect code("pfister") == "P236"
  expect code("jackson") == "J250"
  expect code("tymczak") == "T522"
  expect code("ashcraft") == "A261"
  expect code("vandeusen") == "V532"
}

test "every letter has its digit" {
  letter = each(0..26)
  word = "a" + "abcdefghijklmnopqrstuvwxyz"[letter..letter + 1]
  expect code(word) == "A{"01230120022455012623010202"[letter..letter + 1]}00"
}
