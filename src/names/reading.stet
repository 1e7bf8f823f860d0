// Reads a street's name into the forms in which it's compared.
import /share/sign_text
import ./numbers
import ./soundex
import ./vocabulary

// A part of a name that a caller might give for the whole, in lower case and without spaces.
pub data Stem {
  written: Text,  // with its abbreviations written out
  spoken: Text,   // and its numbers too
  literal: Text,  // as it's spoken if the JR in JR Smith Road is just letters
  code: Text?,    // none if it includes the name's ending, which mustn't count toward its sound
}

// Two names are exact duplicates if they have a key in common. The likeliest stem comes first.
pub data Name { key: Text, literal_key: Text, stems: List<Stem> }

pub fn Name.new(text: Str) -> Name {
  words = read_words(text)
  (ending_start, ending_end) = ending_bounds(words)
  whole = Stem(words, has_ending: ending_start < ending_end)

  var stems = List<Stem>()
  if has_lead_word(words) { stems.append(stems_before_endings(words[1..])) }
  if words.first() != "the" { stems.append(stems_before_endings(words)) }
  if not stems.has(whole) { stems.push(whole) }

  key = said(words.map(word => vocabulary.either_meaning(vocabulary.in_full(word))))
  Name { key, literal_key: whole.literal, stems }
}

pub fn Name.has_key(self, key: Str) -> Bool { key == @key or key == @literal_key }

// The Soundex code that's shown for the name.
pub fn Name.code(self) -> Text { @stems.first()?.code else "" }

fn Stem.new(words: [Text], has_ending: Bool = false) -> Stem {
  full_words = words.map(word => vocabulary.in_full(word))
  spoken = said(full_words)
  code: Text? = if has_ending { none } else { soundex.code(spoken) }
  Stem { written: full_words.join(""), spoken, literal: said(words), code }
}

fn said(words: [Text]) -> Text { words.map(word => numbers.spell_out(word)).join("") }

// Splits a name into words, and writes out its endings, titles and directions.
fn read_words(text: Str) -> List<Text> {
  var words = sign_text.plain_form(text).words().list().map(word => Text(word))
  (ending_start, ending_end) = ending_bounds(words)

  // The E in E Street is a name, and not a direction.
  is_one_word = (ending_start, ending_end) == (1, 2)
  for at, edit word in words {
    full = if ending_start <= at < ending_end {
      vocabulary.ending(word)
    } else if at == 0 and is_one_word {
      vocabulary.title(word)
    } else {
      vocabulary.title(word) else vocabulary.direction(word)
    }

    if full is some(replacement) { word = Text(replacement) }
  }

  words
}

// Returns where a name's endings start and stop. Oak Hill Road has two, and a direction may follow
// them. The first word is never an ending, so Park Lane keeps its Park.
fn ending_bounds(words: [Text]) -> (Int, Int) {
  var end = words.size
  while end > 1 and vocabulary.direction(words[end - 1]) is not none { end -= 1 }

  var start = end
  while start > 1 and vocabulary.ending(words[start - 1]) is not none { start -= 1 }

  (start, end)
}

// Whether a caller might leave out the first word, as in The Willows or North Main Street. North
// Road would have nothing left but its ending.
fn has_lead_word(words: [Text]) -> Bool {
  [first, _, ..] = words else return false
  first == "the" or (vocabulary.direction(first) is not none and ending_bounds(words) != (1, 2))
}

// Drops the endings one at a time, so Oak Hill Road gives Oak Hill and then Oak.
fn stems_before_endings(words: [Text]) -> List<Stem> {
  (start, end) = ending_bounds(words)
  if start == end { return [Stem(words[..end])] }

  var stems = List<Stem>()
  for size in reverse start..end { stems.push(Stem(words[..size])) }

  stems
}
