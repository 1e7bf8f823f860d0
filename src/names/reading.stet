// Reads a street's name into the forms in which it's compared.
import /share/sign_text
import ./grouping
import ./numbers
import ./soundex
import ./vocabulary

// How many of a name's directions, and of its endings, are put back one at a time. Trying every mix
// of more would let a name such as NW NW NW ... Rd Rd Rd stall the server.
const max_kept = 3

// How much a stem has of the direction that stands before the name proper. The West of North West
// Park Road is a `lone_half`.
pub type DirectionPart = absent | leading | lone_half

// A part of a name that a caller might give for the whole, in lower case and without spaces.
pub data Stem {
  written: Text,  // with its abbreviations written out, unless it's `as_typed`
  spoken: Text,  // with its abbreviations and its numbers written out
  key: Text,  // as it's spoken, but the same for both meanings of St or Dr
  literal: Text,  // as it's spoken if the JR in JR Smith Road is just letters
  plain_keys: List<Text>,  // its key with no number ordinal, if it has a number
  code: Text?,  // none if it includes the name's ending, which mustn't count toward its sound
  direction: DirectionPart = :absent,
}

// Two names are exact duplicates if they have a key in common. The likeliest stem comes first.
pub data Name {
  keys: List<Text>,          // each has a space only where there's a gap between two digits
  gapless_keys: List<Text>,  // without those spaces, which tell names apart but hide no clash
  has_direction: Bool,
  stems: List<Stem>,
}

// A word that isn't an ending, a direction, a title or The.
fn is_ordinary(word: Text) -> Bool {
  vocabulary.ending(word) is none and not is_lead_word(word) and vocabulary.title(word) is none
}

fn is_lead_word(word: Text) -> Bool { word == "the" or vocabulary.direction(word) is not none }

// Whether the words from `start` to `end` are ordinary, with only directions or The before them,
// and only endings after.
pub fn is_name_proper(words: [Text], start: Int, end: Int) -> Bool {
  0 <= start < end <= words.size
    and every at in 0..start { is_lead_word(words[at]) }
    and every at in start..end { is_ordinary(words[at]) }
    and every at in end..words.size { vocabulary.ending(words[at]) is not none }
}

// Whether they're what's left once all the directions and The are taken from the front, and all the
// directions and endings from the back. Any name with an ordinary word has such a core.
pub fn is_core(words: [Text], start: Int, end: Int) -> Bool {
  0 <= start < end <= words.size
    and every at in 0..start { is_lead_word(words[at]) }
    and not is_lead_word(words[start])
    and not is_tail_word(words[end - 1])
    and every at in end..words.size { is_tail_word(words[at]) }
}

fn is_tail_word(word: Text) -> Bool {
  vocabulary.ending(word) is not none or vocabulary.direction(word) is not none
}

spec fn has_name_proper(stems: [Stem], words: [Text]) -> Bool {
  every start in 0..words.size {
    every end in 0..=words.size {
      if is_name_proper(words, start, end) { stems.has(Stem(words[start..end])) }
    }
  }
}

spec fn has_core(stems: [Stem], words: [Text]) -> Bool {
  every start in 0..words.size {
    every end in 0..=words.size {
      if is_core(words, start, end) { stems.has(Stem.as_typed(words[start..end])) }
    }
  }
}

pub fn Name.new(text: Str) -> Name {
  claim result.keys.has(sign_text.close_gaps(sign_text.plain_form(text), ' '))
  claim result.gapless_keys == result.keys.map(key => key.replace(" ", ""))
  claim has_name_proper(result.stems, split_words(sign_text.plain_form(text)))
  claim has_core(result.stems, split_words(sign_text.plain_form(text)))

  // Every stem is compared with every one of another name's, and anyone can type a name.
  claim result.stems.size <= 73

  plain = sign_text.plain_form(text)
  var name = Name { keys: [], gapless_keys: [], has_direction: false, stems: [] }
  written = split_words(plain)
  name.add_reading(written)
  if grouping.may_regroup(written) { name.add_reading(regrouped_words(text)) }
  add_new(edit name.stems, typed_stems(written))
  add_new(edit name.stems, lone_letter_stems(written))
  add_new(edit name.stems, lettered_road_stems(written))

  // The bare letters are a key too, as typed and with abbreviations written out, so that no reading
  // of the gaps can hide a duplicate. Only a gap between two digits stays.
  in_full = written.map(word => vocabulary.in_full(word)).join(" ")
  add_new(edit name.keys, [sign_text.close_gaps(plain, ' '), sign_text.close_gaps(in_full, ' ')])
  name.gapless_keys = name.keys.map(key => key.replace(" ", ""))
  name
}

fn Name.add_reading(edit self, written: [Text]) {
  claim has_name_proper(@stems, written)
  claim every stem in old @stems { @stems.has(stem) }
  claim @stems.size <= old @stems.size + 32

  lead = lead_size(written)

  // These seldom differ, but N E Street may be Northeast Street or North E Street.
  (as_whole, in_parts) = (read_words(written), read_in_parts(written))
  stems = stems_of(as_whole, lead)
  if stems.any(stem => stem.direction is not :absent) { @has_direction = true }
  add_new(edit @stems, stems)
  if in_parts != as_whole { add_new(edit @stems, stems_of(in_parts, lead)) }

  in_full = read_in_parts(written.map(word => vocabulary.either_meaning(word)))
    .map(word => vocabulary.either_meaning(vocabulary.in_full(word)))
  add_new(edit @keys, [numbers.spell_apart(in_full), numbers.spell_apart(as_whole)])
}

fn add_new<T: Equal>(edit known: List<T>, take items: List<T>) {
  claim every item in old known { known.has(item) }
  claim every item in old items { known.has(item) }
  claim known.size <= old known.size + old items.size

  for item in take items {
    if not known.has(item) { known.push(item) }
  }
}

// The Soundex code that's shown for the name.
pub fn Name.code(self) -> Text { @stems.first()?.code else "" }

pub fn Stem.new(words: [Text], has_ending: Bool = false) -> Stem {
  claim result.direction is :absent
  claim result.written == words.map(word => vocabulary.in_full(word)).join("")
  claim result.spoken == said(words.map(word => vocabulary.in_full(word)))
  claim has_ending or result.code == soundex.code(result.spoken)

  full_words = words.map(word => vocabulary.in_full(word))
  spoken = said(full_words)
  code: Text? = if has_ending { none } else { soundex.code(spoken) }
  key = said(full_words.map(word => vocabulary.either_meaning(word)))
  literal = if words == full_words { spoken } else { said(words) }
  Stem { written: full_words.join(""), spoken, key, literal, plain_keys: plain_keys(words), code }
}

// The W in George W Bush is said as a letter, and the Ave in Ave Maria is spelled as it stands.
pub fn Stem.as_typed(words: [Text]) -> Stem {
  Stem {
    ..Stem(words.map(word => Text(vocabulary.title(word) else word))),
    written: words.join(""),
    plain_keys: plain_keys(words),
  }
}

fn plain_keys(words: [Text]) -> List<Text> {
  numbers.plain_readings(words).map(reading => {
    reading
      .map(word => vocabulary.either_meaning(vocabulary.in_full(vocabulary.title(word) else word)))
      .join("")
  })
}

fn said(words: [Text]) -> Text { words.map(word => numbers.spell_out(word)).join("") }

// Before the name proper, NW and Northwest become two words, as N.W. and North-West already are.
pub fn split_words(plain: Str) -> List<Text> {
  var words = plain.words().list().map(word => Text(word))
  for at in reverse 0..lead_size(words) {
    (first, second) = vocabulary.halves(vocabulary.in_full(words[at])) else continue
    words[at] = first
    words.insert(at + 1, second)
  }

  words
}

// The words as someone else might write them, so U.S. Route66 gives US Route 66. Letters that stand
// apart before the name proper are directions, and stay as they are.
fn regrouped_words(text: Str) -> List<Text> {
  words = split_words(grouping.part_numbers(sign_text.plain_form(grouping.undot_initials(text))))
  lead = lead_size(words)
  words[..lead] + grouping.join_initials(words[lead..])
}

// Reads the name proper as it would be read with nothing before it.
fn read_in_parts(written: [Text]) -> List<Text> {
  lead = lead_size(written)
  written[..lead].map(word => Text(vocabulary.direction(word) else word))
    + read_words(written[lead..])
}

// Writes out a name's endings, titles and directions.
fn read_words(take words: List<Text>) -> List<Text> {
  claim result.size == old words.size
  claim every start in 0..result.size {
    every end in 0..=result.size {
      if is_name_proper(old words, start, end) {
        is_name_proper(result, start, end) and result[start..end] == (old words)[start..end]
      }
    }
  }

  (ending_start, ending_end) = ending_bounds(words)

  // The E in E Street stays a letter, or the name would duplicate East Street.
  is_one_word = (ending_start, ending_end) == (1, 2)
  for at, edit word in words {
    full = if ending_start <= at < ending_end {
      vocabulary.ending(word)
    } else if at == 0 and is_one_word {
      vocabulary.title(word)
    } else {
      vocabulary.title(word) else vocabulary.direction(word)
    }

    if full is some(replacement) { word = Text(replacement) }
  }

  words
}

// Returns where a name's endings start and stop. Oak Hill Road has two, and a direction may follow
// them. The first word is never an ending, so Park Lane keeps its Park.
fn ending_bounds(words: [Text]) -> (Int, Int) {
  claim 0 <= result.0 <= result.1 <= words.size
  claim every at in result.0..words.size { is_tail_word(words[at]) }
  claim every first in 0..words.size {
    every last in 0..=words.size {
      if is_name_proper(words, first, last) { result == (last, words.size) }
    }
  }

  var end = words.size
  while end > 1 and vocabulary.direction(words[end - 1]) is not none { end -= 1 }

  prove every first in 0..words.size {
    every last in 0..=words.size {
      if is_name_proper(words, first, last) { end == words.size }
    }
  }

  var start = end
  while start > 1 and vocabulary.ending(words[start - 1]) is not none {
    invariant every at in start..end { vocabulary.ending(words[at]) is not none }

    start -= 1
  }

  (start, end)
}

// Whether a caller might leave out the first word, as in The Willows or North Main Street. North
// Road would have nothing left but its ending, though North Avenue E would have Avenue E.
fn has_lead_word(words: [Text]) -> Bool {
  [first, second, ..] = words else return false
  if vocabulary.direction(first) is none { return first == "the" }
  is_lettered =
    words is [_, _, letter] and letter.size == 1 and vocabulary.ending(second) == "avenue"
  is_lettered or ending_bounds(words) != (1, 2)
}

// Returns how many words come before the name proper.
fn lead_size(words: [Text]) -> Int {
  claim 0 <= result <= words.size
  claim every start in 0..words.size {
    every end in 0..=words.size {
      if is_core(words, start, end) { result == start }
    }
  }

  var size = 0
  while has_lead_word(words[size..]) {
    invariant 0 <= size <= words.size
    invariant every start in 0..size {
      every end in 0..=words.size { not is_core(words, start, end) }
    }

    size += 1
  }

  // Had it stopped short of the core, the rest would still begin with a lead word.
  prove every start in size..words.size {
    every end in 0..=words.size {
      if is_core(words, start, end) { is_core(words[size..], start - size, end - size) }
    }
  }

  size
}

// Begins with the name proper, and puts the `lead` words before it back one at a time. So North
// West Gate Road gives Gate, West Gate and North West Gate.
fn stems_of(words: [Text], lead: Int) -> List<Stem> {
  claim every end in 0..=words.size {
    if is_name_proper(words, lead, end) { result.has(Stem(words[lead..end])) }
  }

  claim result.size <= 16

  // In North West Road, both words may be the name proper.
  proper_start = if is_second_half(words, lead) { lead - 1 } else { lead }
  last_direction = words[..proper_start].find_last_where(word => word != "the")

  var stems = List<Stem>()
  for start in reverse max(0, lead - max_kept)..=lead {
    invariant stems.size <= 4 * (lead - start)
    invariant every end in 0..=words.size {
      if start < lead and is_name_proper(words, lead, end) { stems.has(Stem(words[lead..end])) }
    }

    var found = stems_by_endings(words[start..])
    prove every end in 0..=words.size {
      if is_name_proper(words, start, end) { found.has(Stem(words[start..end])) }
    } by {
      prove is_name_proper(words[start..], 0, end - start)
    }

    if last_direction is some(last) and start <= last {
      for edit stem in found {
        is_lone_half = is_second_half(words, start) and stem.written == words[start]
        stem.direction = if is_lone_half { :lone_half } else { :leading }
      }
    }

    // A name that begins with The keeps it only as a whole.
    stems.extend(
      if start == 0 and words.first() == "the" { found[found.size - 1..] } else { found[..] }
    )
  }

  stems
}

fn is_second_half(words: [Text], at: Int) -> Bool {
  at > 0 and vocabulary.halves(words[at - 1] + words[at]) is not none
}

// Drops the endings one at a time, so Oak Hill Road gives Oak Hill and then Oak. All the words
// together come last.
fn stems_by_endings(words: [Text]) -> List<Stem> {
  claim every last in 0..=words.size {
    if is_name_proper(words, 0, last) { result.has(Stem(words[..last])) }
  }

  claim result.size <= 4

  (start, end) = ending_bounds(words)
  var stems = List<Stem>()
  for size in reverse start..min(end, start + max_kept) { stems.push(Stem(words[..size])) }

  if start == end and end < words.size { stems.push(Stem(words[..end])) }
  stems.push(Stem(words, has_ending: start < end))
  stems
}

// What was read as a direction or an abbreviation may be just letters.
fn typed_stems(words: [Text]) -> List<Stem> {
  claim has_core(result, words) and result.size <= 5

  lead = lead_size(words)
  end = core_end(words, lead)

  // The E in Oak E Street may be a direction, or the name's last letter.
  ending_start = lead + ending_bounds(words[lead..]).0
  var stems: List<Stem> = [Stem.as_typed(words[lead..end])]
  if ending_start > end { stems.push(Stem.as_typed(words[lead..ending_start])) }

  // W. E. B. Du Bois may begin with initials, though N A Street doesn't. They're only spelled,
  // since a direction mustn't count toward sound.
  first = max(0, lead - max_kept)
  for start in first..lead {
    invariant has_core(stems, words) and stems.size <= 2 + start - first

    joined = grouping.join_initials(words[start..end])
    if joined.size == 1 or is_lead_word(joined[0]) { continue }
    stems.push(Stem { ..Stem.as_typed(joined), code: none })
  }

  stems
}

// A lone N, S, E or W that has just one ending after it may be the letter or the direction. E
// Street has been read as a letter, so this tries it the other way. It also tries North Avenue E as
// North Avenue East, which is a street called North. The N in N Park Road is only a direction.
fn lone_letter_stems(words: [Text]) -> List<Stem> {
  claim result.size <= 2

  (start, end) = ending_bounds(words)
  at = start - 1
  if end != start + 1 or at > lead_size(words) or is_second_half(read_words(words), at) {
    return []
  }

  direction = vocabulary.direction(words[at]) else return []

  var other_way = read_words(words[at..])
  other_way[0] = if other_way[0] == direction { words[at] } else { Text(direction) }
  [Stem(other_way[..1]), Stem(other_way, has_ending: true)]
}

// North Highway W has been read as North Highway West, a street called North. This tries it as
// Highway W. The N of a last N.W. is only half a direction.
fn lettered_road_stems(words: [Text]) -> List<Stem> {
  claim result.size <= 2

  rest = words[lead_size(words)..]
  [first, _, letter, ..] = rest else return []
  road = read_words(rest[1..])
  is_half = rest.get(3)?.size == 1 and is_second_half(road, 2)
  if vocabulary.direction(first) is none or is_half { return [] }
  if letter.size == 1 { return [Stem(road[..1]), Stem(road)] }

  // North Highway West duplicates North Highway W, so it's spelled against Highway W as well. As
  // with half a direction, that doesn't make it resemble South Highway West.
  if vocabulary.halves(road[1]) is not none { return [] }
  [Stem { ..Stem(road), code: none, direction: :lone_half }]
}

// Returns where the words stop without the endings and directions at their back, in whatever order
// those come. The word at `start` is always kept.
fn core_end(words: [Text], start: Int) -> Int {
  claim every end in 0..=words.size {
    if is_core(words, start, end) { result == end }
  }

  var end = words.size
  while end > start + 1 and is_tail_word(words[end - 1]) { end -= 1 }

  end
}
