// What the rest of the app takes "duplicate" and "resemble" to mean, stated apart from the code
// that decides. Nothing calls these, but `stet prove` proves them for all names.
import /share/letters { are_one_apart }
import /share/sign_text { close_gaps, has_digit_gap, plain_form }
import ./likeness { explain, is_duplicate, resembles }
import ./name_parts { is_core, is_name_proper, split_words }
import ./numbers
import ./reading { Name }
import ./soundex
import ./stemming { Stem }
import ./vocabulary

// It makes no difference which of two names is the street, and which is the proposal.
pub proof fn order_is_ignored(a: Name, b: Name) {
  claim is_duplicate(a, b) == is_duplicate(b, a)
  claim resembles(a, b) == resembles(b, a)
}

pub proof fn duplicates_resemble(a: Name, b: Name) {
  claim if is_duplicate(a, b) { resembles(a, b) }
}

spec fn share_code(a: Stem, b: Stem) -> Bool { a.code is some(code) and b.code == code }

spec fn are_spelled_alike(a: Stem, b: Stem) -> Bool {
  is_same = a.written == b.written
    or a.spoken == b.spoken
    or a.either_meaning == b.either_meaning
    or a.literal == b.literal
  is_same_number = any form in a.cardinal_forms { b.cardinal_forms.has(form) }
  is_same
    or is_same_number
    or are_one_apart(a.written, b.written)
    or are_one_apart(a.spoken, b.spoken)
}

// A shared Soundex code is a clash if it includes no direction, or if one of the names has none.
pub proof fn same_sound_clashes(a: Name, b: Name, ours: Stem, theirs: Stem) {
  require a.stems.has(ours) and b.stems.has(theirs) and share_code(ours, theirs)

  claim if ours.direction is :absent and theirs.direction is :absent { resembles(a, b) }
  claim if ours.direction is :absent and not a.has_direction { resembles(a, b) }
}

// A spelling that's the same or one letter off is a clash, unless that sets a leftover direction
// beside another direction.
pub proof fn close_spelling_clashes(a: Name, b: Name, ours: Stem, theirs: Stem) {
  require a.stems.has(ours) and b.stems.has(theirs) and are_spelled_alike(ours, theirs)

  claim if ours.direction is :absent { resembles(a, b) }
  claim if ours.direction is :leading and theirs.direction is :leading { resembles(a, b) }
}

// Dispatchers who get false alarms stop reading them. So there's no other kind of clash, apart from
// Road 1.5's with Road 15, and two names that each have a direction never clash by its sound.
pub proof fn nothing_else_clashes(a: Name, b: Name) {
  require resembles(a, b) and not is_duplicate(a, b) and not likeness.match_without_gaps(a, b)

  claim any ours in a.stems {
    any theirs in b.stems {
      is_bare = ours.direction is :absent and theirs.direction is :absent
      sound_counts = is_bare or not a.has_direction or not b.has_direction
      are_spelled_alike(ours, theirs) or (share_code(ours, theirs) and sound_counts)
    }
  }
}

// ## From the text that was typed
// The claims above would hold if names had no keys or stems at all, and these wouldn't.

// A name duplicates itself, and any other with the same letters and the same gaps between digits.
pub fn same_letters_duplicate(a: Str, b: Str) -> Bool {
  claim result

  if close_gaps(plain_form(a), ' ') != close_gaps(plain_form(b), ' ') { return true }
  is_duplicate(Name(a), Name(b))
}

// No other gap ever tells two names apart.
pub fn other_gaps_hide_no_duplicate(a: Str, b: Str) -> Bool {
  claim result or has_digit_gap(plain_form(a)) or has_digit_gap(plain_form(b))

  if plain_form(a).replace(" ", "") != plain_form(b).replace(" ", "") { return true }
  proof sign_text.replacing_unspaces(plain_form(a))
  proof sign_text.replacing_unspaces(plain_form(b))
  is_duplicate(Name(a), Name(b))
}

// Wherever their gaps are, such names at least go to a dispatcher.
pub fn same_letters_clash(a: Str, b: Str) -> Bool {
  claim result

  (ours, theirs) = (plain_form(a), plain_form(b))
  if ours.replace(" ", "") != theirs.replace(" ", "") { return true }

  (our_key, their_key) = (close_gaps(ours, ' '), close_gaps(theirs, ' '))
  proof sign_text.replacing_unspaces(ours)
  proof sign_text.replacing_unspaces(theirs)
  proof sign_text.replacing_unspaces(our_key)
  proof sign_text.replacing_unspaces(their_key)
  prove our_key.replace(" ", "") == their_key.replace(" ", "")
  resembles(Name(a), Name(b))
}

// A name, and which of its words are left without its leading directions and its endings.
pub data Marked { text: Text, start: Size, end: Size }

// The brief's rule. No direction or ending hides that two names sound alike, or are a letter apart.
pub fn directions_and_endings_hide_nothing(a: Marked, b: Marked) -> Bool {
  claim result

  ours = proper_stem(a) else return true
  theirs = proper_stem(b) else return true
  are_alike = soundex.code(ours.spoken) == soundex.code(theirs.spoken)
    or are_one_apart(ours.written, theirs.written)
    or are_one_apart(ours.spoken, theirs.spoken)
  (our_name, their_name) = (Name(a.text), Name(b.text))
  prove our_name.stems.has(ours) and their_name.stems.has(theirs)
  resembles(our_name, their_name) or not are_alike
}

// Returns none if the name is marked wrongly.
fn proper_stem(name: Marked) -> Stem? {
  words = split_words(plain_form(name.text))
  if not is_name_proper(words, name.start, name.end) { return none }
  Stem(words[name.start..name.end])
}

// That proof is about real names.
expect proper_stem(Marked { text: "NW King Jr. Pkwy Ext", start: 2, end: 4 })?.spoken
  == "kingjunior"

expect proper_stem(Marked { text: "The 5th", start: 1, end: 2 })?.spoken == "fifth"

// The same rule, by the letters as they were typed. It holds whatever else the name's own words
// might stand for, as the W in George W Bush Road might for West, and whatever directions and
// endings follow them.
pub fn no_reading_hides_the_letters(a: Marked, b: Marked) -> Bool {
  claim result

  ours = core_words(a) else return true
  theirs = core_words(b) else return true
  (our_letters, their_letters) = (ours.join(""), theirs.join(""))
  (our_code, their_code) = (code_aloud(ours), code_aloud(theirs))
  are_alike = our_letters == their_letters
    or are_one_apart(our_letters, their_letters)
    or our_code == their_code
  (our_name, their_name) = (Name(a.text), Name(b.text))
  (our_stem, their_stem) = (Stem.as_typed(ours), Stem.as_typed(theirs))
  prove our_name.stems.has(our_stem) and their_name.stems.has(their_stem)
  prove our_stem.code == our_code and their_stem.code == their_code
  resembles(our_name, their_name) or not are_alike
}

fn core_words(name: Marked) -> List<Text>? {
  words = split_words(plain_form(name.text))
  if not is_core(words, name.start, name.end) { return none }
  words[name.start..name.end]
}

// A number or an abbreviation is said in full, and a single letter is just a letter.
fn code_aloud(words: [Text]) -> Text {
  titled = words.map(word => Text(vocabulary.title(word) else word))
  in_full = titled.map(word => vocabulary.in_full(word))
  soundex.code(in_full.map(word => numbers.spell_out(word)).join(""))
}

expect core_words(Marked { text: "N George W. Bush Pkwy", start: 1, end: 4 })?.join(" ")
  == "george w bush"

expect core_words(Marked { text: "St John Road N Ext", start: 0, end: 2 })?.join(" ") == "st john"
expect code_aloud(["st", "john"]) == "S532" and code_aloud(["jo", "e", "9"]) == "J550"
