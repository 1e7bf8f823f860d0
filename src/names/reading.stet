// Reads a street's name into the forms in which it's compared.
import /share/sign_text
import ./grouping
import ./numbers
import ./soundex
import ./vocabulary

// How much a stem has of the direction that stands before the name proper. The West of North West
// Park Road is a `lone_half`.
pub type DirectionPart = absent | leading | lone_half

// A part of a name that a caller might give for the whole, in lower case and without spaces.
pub data Stem {
  written: Text,  // with its abbreviations written out
  spoken: Text,   // and its numbers too
  key: Text,      // as it's spoken, but the same for both meanings of St or Dr
  literal: Text,  // as it's spoken if the JR in JR Smith Road is just letters
  code: Text?,    // none if it includes the name's ending, which mustn't count toward its sound
  direction: DirectionPart = :absent,
}

// Two names are exact duplicates if they have a key in common. The likeliest stem comes first.
pub data Name { keys: List<Text>, has_direction: Bool, stems: List<Stem> }

pub fn Name.new(text: Str) -> Name {
  plain = sign_text.plain_form(text)
  var name = Name { keys: [], has_direction: false, stems: [] }
  (written, regrouped) = (split_words(plain), regrouped_words(text))
  name.add_reading(written)
  if regrouped != written { name.add_reading(regrouped) }

  // The bare letters are a key too, so that no reading of the gaps can hide a duplicate.
  add_new(edit name.keys, [plain.replace(" ", "")])
  name
}

fn Name.add_reading(edit self, written: [Text]) {
  lead = lead_size(written)

  // These seldom differ, but N E Street may be Northeast Street or North E Street.
  (as_whole, in_parts) = (read_words(written), read_in_parts(written))
  stems = stems_of(as_whole, lead)
  if stems.any(stem => stem.direction is not :absent) { @has_direction = true }
  add_new(edit @stems, stems)
  if in_parts != as_whole { add_new(edit @stems, stems_of(in_parts, lead)) }

  full_key = Stem(read_in_parts(written.map(word => vocabulary.either_meaning(word)))).key
  add_new(edit @keys, [full_key, said(as_whole)])
}

fn add_new<T: Equal>(edit known: List<T>, take items: List<T>) {
  for item in take items {
    if not known.has(item) { known.push(item) }
  }
}

// The Soundex code that's shown for the name.
pub fn Name.code(self) -> Text { @stems.first()?.code else "" }

fn Stem.new(words: [Text], has_ending: Bool = false) -> Stem {
  full_words = words.map(word => vocabulary.in_full(word))
  spoken = said(full_words)
  code: Text? = if has_ending { none } else { soundex.code(spoken) }
  key = said(full_words.map(word => vocabulary.either_meaning(word)))
  literal = if words == full_words { spoken } else { said(words) }
  Stem { written: full_words.join(""), spoken, key, literal, code }
}

fn said(words: [Text]) -> Text { words.map(word => numbers.spell_out(word)).join("") }

// Before the name proper, NW and Northwest become two words, as N.W. and North-West already are.
fn split_words(plain: Str) -> List<Text> {
  var words = plain.words().list().map(word => Text(word))
  for at in reverse 0..lead_size(words) {
    (first, second) = vocabulary.halves(vocabulary.in_full(words[at])) else continue
    words[at] = first
    words.insert(at + 1, second)
  }

  words
}

// The words as someone else might write them, so U.S. Route66 gives US Route 66. Letters that stand
// apart before the name proper are directions, and stay as they are.
fn regrouped_words(text: Str) -> List<Text> {
  words = split_words(grouping.part_numbers(sign_text.plain_form(grouping.undot_initials(text))))
  lead = lead_size(words)
  words[..lead] + grouping.join_initials(words[lead..])
}

// Reads the name proper as it would be read with nothing before it.
fn read_in_parts(written: [Text]) -> List<Text> {
  lead = lead_size(written)
  written[..lead].map(word => Text(vocabulary.direction(word) else word))
    + read_words(written[lead..])
}

// Writes out a name's endings, titles and directions.
fn read_words(take words: List<Text>) -> List<Text> {
  (ending_start, ending_end) = ending_bounds(words)

  // The E in E Street is a name, and not a direction.
  is_one_word = (ending_start, ending_end) == (1, 2)
  for at, edit word in words {
    full = if ending_start <= at < ending_end {
      vocabulary.ending(word)
    } else if at == 0 and is_one_word {
      vocabulary.title(word)
    } else {
      vocabulary.title(word) else vocabulary.direction(word)
    }

    if full is some(replacement) { word = Text(replacement) }
  }

  words
}

// Returns where a name's endings start and stop. Oak Hill Road has two, and a direction may follow
// them. The first word is never an ending, so Park Lane keeps its Park.
fn ending_bounds(words: [Text]) -> (Int, Int) {
  var end = words.size
  while end > 1 and vocabulary.direction(words[end - 1]) is not none { end -= 1 }

  var start = end
  while start > 1 and vocabulary.ending(words[start - 1]) is not none { start -= 1 }

  (start, end)
}

// Whether a caller might leave out the first word, as in The Willows or North Main Street. North
// Road would have nothing left but its ending, though North Avenue E would have Avenue E.
fn has_lead_word(words: [Text]) -> Bool {
  [first, second, ..] = words else return false
  if vocabulary.direction(first) is none { return first == "the" }
  is_lettered =
    words is [_, _, letter] and letter.size == 1 and vocabulary.ending(second) == "avenue"
  is_lettered or ending_bounds(words) != (1, 2)
}

// Returns how many words come before the name proper.
fn lead_size(words: [Text]) -> Int {
  var size = 0
  while has_lead_word(words[size..]) { size += 1 }

  size
}

// Begins with the name proper, and puts the `lead` words before it back one at a time. So North
// West Gate Road gives Gate, West Gate and North West Gate.
fn stems_of(words: [Text], lead: Int) -> List<Stem> {
  // In North West Road, both words may be the name proper.
  proper_start = if is_second_half(words, lead) { lead - 1 } else { lead }
  last_direction = words[..proper_start].find_last_where(word => word != "the")

  var stems = List<Stem>()
  for start in reverse 0..=lead {
    var found = stems_by_endings(words[start..])
    if last_direction is some(last) and start <= last {
      for edit stem in found {
        is_lone_half = is_second_half(words, start) and stem.written == words[start]
        stem.direction = if is_lone_half { :lone_half } else { :leading }
      }
    }

    // A name that begins with The keeps it only as a whole.
    stems.extend(
      if start == 0 and words.first() == "the" { found[found.size - 1..] } else { found[..] }
    )
  }

  stems
}

fn is_second_half(words: [Text], at: Int) -> Bool {
  at > 0 and vocabulary.halves(words[at - 1] + words[at]) is not none
}

// Drops the endings one at a time, so Oak Hill Road gives Oak Hill and then Oak. All the words
// together come last.
fn stems_by_endings(words: [Text]) -> List<Stem> {
  (start, end) = ending_bounds(words)
  var stems = List<Stem>()
  for size in reverse start..end { stems.push(Stem(words[..size])) }

  if start == end and end < words.size { stems.push(Stem(words[..end])) }
  stems.push(Stem(words, has_ending: start < end))
  stems
}
