// Finds a name's parts. In NW Oak Hill Road, the *lead* is North West, the *name proper* is Oak,
// and the *endings* are Hill Road.
import /share/sign_text
import ./grouping
import ./vocabulary

// A name's words, in lower case and without punctuation.
pub type NameParts {
  pub readonly written: List<Text>,
  pub readonly lead: Int,  // how many of them come before the name proper

  // The words with their endings, titles and directions written out. These two seldom differ, but
  // N E Street is Northeast Street as a whole, and North E Street piece by piece.
  pub readonly as_whole: List<Text>,
  pub readonly in_pieces: List<Text>,
}
  claim 0 <= @lead <= @written.size and is_lead(@written, @lead)
  claim keeps_name_proper(@written, @as_whole)

pub fn NameParts.new(take written: List<Text>) -> NameParts {
  claim result.written == old written

  NameParts {
    lead: lead_size(written),
    as_whole: write_out(written),
    in_pieces: write_out_in_pieces(written),
    written,
  }
}

// ## Kinds of word

// A word that isn't an ending, a direction, a title or The.
fn is_ordinary(word: Text) -> Bool {
  vocabulary.ending(word) is none and not is_lead_word(word) and vocabulary.title(word) is none
}

pub fn is_lead_word(word: Text) -> Bool { word == "the" or vocabulary.direction(word) is not none }

fn is_tail_word(word: Text) -> Bool {
  vocabulary.ending(word) is not none or vocabulary.direction(word) is not none
}

// Whether the word at `at` ends a two-part direction, as the West of North West does.
pub fn is_second_half(words: [Text], at: Int) -> Bool {
  at > 0 and vocabulary.halves(words[at - 1] + words[at]) is not none
}

// Whether the words from `start` to `end` are ordinary, with only directions or The before them,
// and only endings after.
pub fn is_name_proper(words: [Text], start: Int, end: Int) -> Bool {
  0 <= start < end <= words.size
    and every at in 0..start { is_lead_word(words[at]) }
    and every at in start..end { is_ordinary(words[at]) }
    and every at in end..words.size { vocabulary.ending(words[at]) is not none }
}

// Whether they're what's left once all the directions and The are taken from the front, and all the
// directions and endings from the back. Any name with an ordinary word has such a core.
pub fn is_core(words: [Text], start: Int, end: Int) -> Bool {
  0 <= start < end <= words.size
    and every at in 0..start { is_lead_word(words[at]) }
    and not is_lead_word(words[start])
    and not is_tail_word(words[end - 1])
    and every at in end..words.size { is_tail_word(words[at]) }
}

// ## Splitting a name into words

// Before the name proper, NW and Northwest become two words, as N.W. and North-West already are.
pub fn split_words(plain: Str) -> List<Text> {
  var words = plain.words().list().map(word => Text(word))
  for at in reverse 0..lead_size(words) {
    (first, second) = vocabulary.halves(vocabulary.in_full(words[at])) else continue
    words[at] = first
    words.insert(at + 1, second)
  }

  words
}

// The words as someone else might write them, so U.S. Route66 gives US Route 66. Letters that stand
// apart before the name proper are directions, and stay as they are.
pub fn regrouped_words(text: Str) -> List<Text> {
  words = split_words(grouping.part_numbers(sign_text.plain_form(grouping.undot_initials(text))))
  lead = lead_size(words)
  words[..lead] + grouping.join_initials(words[lead..])
}

// ## Where the parts meet

pub spec fn is_lead(words: [Text], size: Int) -> Bool {
  every start in 0..words.size {
    every end in 0..=words.size {
      if is_core(words, start, end) { size == start }
    }
  }
}

// Returns how many words come before the name proper.
fn lead_size(words: [Text]) -> Int {
  claim 0 <= result <= words.size and is_lead(words, result)

  var size = 0
  while has_lead_word(words[size..]) {
    invariant 0 <= size <= words.size
    invariant every start in 0..size {
      every end in 0..=words.size { not is_core(words, start, end) }
    }

    size += 1
  }

  // Had it stopped short of the core, the rest would still begin with a lead word.
  prove every start in size..words.size {
    every end in 0..=words.size {
      if is_core(words, start, end) { is_core(words[size..], start - size, end - size) }
    }
  }

  size
}

// Whether a caller might leave out the first word, as in The Willows or North Main Street. In North
// Road or North Road East, that would leave no name.
fn has_lead_word(words: [Text]) -> Bool {
  [first, _, ..] = words else return false
  if vocabulary.direction(first) is none { return first == "the" }
  ending_bounds(words) != (1, 2) or is_lettered_avenue(words[1..])
}

// North Highway E is a street called North, and only a later reading tries it as Highway E. But
// North Avenue E is Avenue E from the start. So it has that one's code, and N Ave E duplicates it.
fn is_lettered_avenue(words: [Text]) -> Bool {
  words is [road, letter] and letter.size == 1 and vocabulary.ending(road) == "avenue"
}

// Returns where a name's endings start and stop. Oak Hill Road has two, and a direction may follow
// them. The first word is never an ending, so Park Lane keeps its Park.
pub fn ending_bounds(words: [Text]) -> (Int, Int) {
  claim 0 <= result.0 <= result.1 <= words.size
  claim every at in result.0..words.size { is_tail_word(words[at]) }
  claim every first in 0..words.size {
    every last in 0..=words.size {
      if is_name_proper(words, first, last) { result == (last, words.size) }
    }
  }

  var end = words.size
  while end > 1 and vocabulary.direction(words[end - 1]) is not none { end -= 1 }

  prove every first in 0..words.size {
    every last in 0..=words.size {
      if is_name_proper(words, first, last) { end == words.size }
    }
  }

  var start = end
  while start > 1 and vocabulary.ending(words[start - 1]) is not none {
    invariant every at in start..end { vocabulary.ending(words[at]) is not none }

    start -= 1
  }

  (start, end)
}

// Returns where the words stop without the endings and directions at their back, in whatever order
// those come. The word at `start` is always kept.
pub fn core_end(words: [Text], start: Int) -> Int {
  claim every end in 0..=words.size {
    if is_core(words, start, end) { result == end }
  }

  var end = words.size
  while end > start + 1 and is_tail_word(words[end - 1]) { end -= 1 }

  end
}

// ## Writing words out

pub spec fn keeps_name_proper(before: [Text], after: [Text]) -> Bool {
  after.size == before.size and every start in 0..before.size {
    every end in 0..=before.size {
      if is_name_proper(before, start, end) {
        is_name_proper(after, start, end) and after[start..end] == before[start..end]
      }
    }
  }
}

// Writes out a name's endings, titles and directions.
pub fn write_out(take words: List<Text>) -> List<Text> {
  claim keeps_name_proper(old words, result)

  (ending_start, ending_end) = ending_bounds(words)

  // The E in E Street stays a letter, or the name would duplicate East Street.
  is_one_word = (ending_start, ending_end) == (1, 2)
  for at, edit word in words {
    full = if ending_start <= at < ending_end {
      vocabulary.ending(word)
    } else if at == 0 and is_one_word {
      vocabulary.title(word)
    } else {
      vocabulary.title(word) else vocabulary.direction(word)
    }

    if full is some(replacement) { word = Text(replacement) }
  }

  words
}

// Writes out the name proper as it would be with nothing before it.
pub fn write_out_in_pieces(written: [Text]) -> List<Text> {
  lead = lead_size(written)
  written[..lead].map(word => Text(vocabulary.direction(word) else word))
    + write_out(written[lead..])
}
