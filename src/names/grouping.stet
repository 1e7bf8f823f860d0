// People write initials and route numbers with gaps or without, as in U.S. 1, US-1 and US1.

// Most names have nothing to regroup, and this saves reading those twice.
pub fn may_regroup(words: [Text]) -> Bool {
  has_initials = any at in 1..words.size { is_initial(words[at - 1]) and is_initial(words[at]) }
  has_initials or words.any(word => any at in 1..word.size { starts_number(word, at) })
}

// W.E.B. Du Bois gives WEB Du Bois.
pub fn undot_initials(text: Str) -> Text {
  words = text.words().list()
  words.map(word => if is_initials(word) { word.replace(".", "") } else { Text(word) }).join(" ")
}

fn is_initials(word: Str) -> Bool {
  word.split('.').list().all(part => part.is_empty() or is_initial(part))
}

fn is_initial(word: Str) -> Bool { word.size == 1 and is_letter(word[0]) }
fn is_letter(c: u8) -> Bool { c is 'a'..='z' | 'A'..='Z' }

// Makes one word of each run of single letters.
pub fn join_initials(words: [Text]) -> List<Text> {
  var joined = List<Text>()
  for at, word in words {
    if at > 0 and is_initial(words[at - 1]) and is_initial(word) {
      joined[joined.size - 1] += word
    } else {
      joined.push(word)
    }
  }

  joined
}

// Puts a space before each number that follows a letter.
pub fn part_numbers(text: Str) -> Text {
  var parted = "", start = 0
  for at in 1..text.size {
    if starts_number(text, at) {
      parted += "{text[start..at]} "
      start = at
    }
  }

  parted + text[start..]
}

fn starts_number(text: Str, at: Int) -> Bool { is_letter(text[at - 1]) and text[at].is_digit() }

expect undot_initials("W.E.B. Du Bois St. 1.5 N.Oak") == "WEB Du Bois St. 1.5 N.Oak"
expect join_initials(["j", "r", "r", "tolkien", "a", "1", "2"]).join(" ") == "jrr tolkien a 1 2"
expect part_numbers("route66 5th a1a") == "route 66 5th a 1a"
