// Builds a name's stems from its parts, for each of the readings in reading.stet.
import ./grouping
import ./name_parts { NameParts, ending_bounds, is_core, is_name_proper, is_second_half }
import ./numbers
import ./soundex
import ./vocabulary

// How many of a name's directions, and of its endings, are put back one at a time. Trying every mix
// of more would let a name such as NW NW NW ... Rd Rd Rd stall the server.
const max_kept = 3

// The part that a direction plays in a stem. A `leading` one stands before the name proper. A
// `leftover` only tells the street apart once the direction before it is dropped, as West does in
// North West Park Road and in North Highway West.
pub type DirectionPart = absent | leading | leftover

// A part of a name that a caller might give for the whole, in lower case and without spaces.
pub data Stem {
  written: Text,  // with its abbreviations written out, unless it's `as_typed`
  spoken: Text,  // with its abbreviations and its numbers written out
  either_meaning: Text,  // as it's spoken, but the same for both meanings of St or Dr
  literal: Text,  // as it's spoken if the JR in JR Smith Road is just letters
  cardinal_forms: List<Text>,  // `either_meaning` with 5th as 5, if it has a number
  code: Text?,  // none if it includes the name's ending, which mustn't count toward its sound
  direction: DirectionPart = :absent,
}

pub spec fn has_name_proper(stems: [Stem], words: [Text]) -> Bool {
  every start in 0..words.size {
    every end in 0..=words.size {
      if is_name_proper(words, start, end) { stems.has(Stem(words[start..end])) }
    }
  }
}

pub spec fn has_core(stems: [Stem], words: [Text]) -> Bool {
  every start in 0..words.size {
    every end in 0..=words.size {
      if is_core(words, start, end) { stems.has(Stem.as_typed(words[start..end])) }
    }
  }
}

pub fn Stem.new(words: [Text], has_ending: Bool = false) -> Stem {
  claim result.direction is :absent
  claim result.written == words.map(word => vocabulary.in_full(word)).join("")
  claim result.spoken == said(words.map(word => vocabulary.in_full(word)))
  claim has_ending or result.code == soundex.code(result.spoken)

  full_words = words.map(word => vocabulary.in_full(word))
  spoken = said(full_words)
  code: Text? = if has_ending { none } else { soundex.code(spoken) }
  either_meaning = said(full_words.map(word => vocabulary.either_meaning(word)))
  literal = if words == full_words { spoken } else { said(words) }
  Stem {
    written: full_words.join(""),
    spoken,
    either_meaning,
    literal,
    cardinal_forms: cardinal_forms(words),
    code,
  }
}

// The W in George W Bush is said as a letter, and the Ave in Ave Maria is spelled as it stands.
pub fn Stem.as_typed(words: [Text]) -> Stem {
  Stem {
    ..Stem(words.map(word => Text(vocabulary.title(word) else word))),
    written: words.join(""),
    cardinal_forms: cardinal_forms(words),
  }
}

fn cardinal_forms(words: [Text]) -> List<Text> {
  numbers.without_ordinals(words).map(form => {
    form
      .map(word => vocabulary.either_meaning(vocabulary.in_full(vocabulary.title(word) else word)))
      .join("")
  })
}

fn said(words: [Text]) -> Text { words.map(word => numbers.spell_out(word)).join("") }

// ## The usual reading

// There's a stem for each of 4 ways to keep the lead, with each of 4 ways to keep the endings. A
// name that's written out differently in pieces has as many again.
pub fn usual_stems(name: NameParts) -> List<Stem> {
  claim has_name_proper(result, name.written) and result.size <= 32

  var stems = stems_by_lead(name.as_whole, name.lead)
  if name.in_pieces != name.as_whole { stems.append(stems_by_lead(name.in_pieces, name.lead)) }
  stems
}

// Whether a direction before the name proper gets into any stem of the name as a whole.
pub fn has_direction(name: NameParts) -> Bool {
  last_direction(name.as_whole, name.lead) is some(at) and at >= name.lead - max_kept
}

// Returns where the last direction before the name proper is.
fn last_direction(words: [Text], lead: Int) -> Size? {
  // In North West Road, both words may be the name proper.
  proper_start = if is_second_half(words, lead) { lead - 1 } else { lead }
  words[..proper_start].find_last_where(word => word != "the")
}

// Begins with the name proper, and puts the `lead` words before it back one at a time. So North
// West Gate Road gives Gate, West Gate and North West Gate.
fn stems_by_lead(words: [Text], lead: Int) -> List<Stem> {
  claim every end in 0..=words.size {
    if is_name_proper(words, lead, end) { result.has(Stem(words[lead..end])) }
  }

  claim result.size <= 16

  direction_at = last_direction(words, lead)
  var stems = List<Stem>()
  for start in reverse max(0, lead - max_kept)..=lead {
    invariant stems.size <= 4 * (lead - start)
    invariant every end in 0..=words.size {
      if start < lead and is_name_proper(words, lead, end) { stems.has(Stem(words[lead..end])) }
    }

    var found = stems_by_endings(words[start..])
    prove every end in 0..=words.size {
      if is_name_proper(words, start, end) { found.has(Stem(words[start..end])) }
    } by {
      prove is_name_proper(words[start..], 0, end - start)
    }

    if direction_at is some(last) and start <= last {
      for edit stem in found {
        is_leftover = is_second_half(words, start) and stem.written == words[start]
        stem.direction = if is_leftover { :leftover } else { :leading }
      }
    }

    // A name that begins with The keeps it only as a whole.
    stems.extend(
      if start == 0 and words.first() == "the" { found[found.size - 1..] } else { found[..] }
    )
  }

  stems
}

// Drops the endings one at a time, so Oak Hill Road gives Oak Hill and then Oak. All the words
// together come last.
fn stems_by_endings(words: [Text]) -> List<Stem> {
  claim every last in 0..=words.size {
    if is_name_proper(words, 0, last) { result.has(Stem(words[..last])) }
  }

  claim result.size <= 4

  (start, end) = ending_bounds(words)
  var stems = List<Stem>()
  for size in reverse start..min(end, start + max_kept) { stems.push(Stem(words[..size])) }

  if start == end and end < words.size { stems.push(Stem(words[..end])) }
  stems.push(Stem(words, has_ending: start < end))
  stems
}

// ## The other readings

// What was read as a direction or an abbreviation may be just letters. This gives up to two stems
// without the lead, and one for each word of it that's put back.
pub fn typed_stems(name: NameParts) -> List<Stem> {
  claim has_core(result, name.written) and result.size <= 5

  (words, lead) = (name.written[..], name.lead)
  end = name_parts.core_end(words, lead)

  // The E in Oak E Street may be a direction, or the name's last letter.
  ending_start = lead + ending_bounds(words[lead..]).0
  var stems: List<Stem> = [Stem.as_typed(words[lead..end])]
  if ending_start > end { stems.push(Stem.as_typed(words[lead..ending_start])) }

  // W. E. B. Du Bois may begin with initials, though N A Street doesn't. They're only spelled,
  // since a direction mustn't count toward sound.
  first = max(0, lead - max_kept)
  for start in first..lead {
    invariant has_core(stems, words) and stems.size <= 2 + start - first

    joined = grouping.join_initials(words[start..end])
    if joined.size == 1 or name_parts.is_lead_word(joined[0]) { continue }
    stems.push(Stem { ..Stem.as_typed(joined), code: none })
  }

  stems
}

// A lone N, S, E or W that has just one ending after it may be the letter or the direction. E
// Street has been read as a letter, so this tries it the other way. It also tries North Avenue E as
// North Avenue East, which is a street called North. The N in N Park Road is only a direction.
pub fn lone_letter_stems(name: NameParts) -> List<Stem> {
  claim result.size <= 2

  words = name.written[..]
  (start, end) = ending_bounds(words)
  at = start - 1
  if end != start + 1 or at > name.lead or is_second_half(name.as_whole, at) { return [] }

  direction = vocabulary.direction(words[at]) else return []

  var other_way = name_parts.write_out(words[at..])
  other_way[0] = if other_way[0] == direction { words[at] } else { Text(direction) }
  [Stem(other_way[..1]), Stem(other_way, has_ending: true)]
}

// North Highway W has been read as North Highway West, a street called North. This tries it as
// Highway W. The N of a last N.W. is only half a direction.
pub fn lettered_road_stems(name: NameParts) -> List<Stem> {
  claim result.size <= 2

  rest = name.written[name.lead..]
  [first, _, letter, ..] = rest else return []
  road = name_parts.write_out(rest[1..])
  is_half = rest.get(3)?.size == 1 and is_second_half(road, 2)
  if vocabulary.direction(first) is none or is_half { return [] }
  if letter.size == 1 { return [Stem(road[..1]), Stem(road)] }

  // North Highway West duplicates North Highway W, so it's spelled against Highway W as well.
  if vocabulary.halves(road[1]) is not none { return [] }
  [Stem { ..Stem(road), code: none, direction: :leftover }]
}
