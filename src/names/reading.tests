// These draw names, and check that how one is written makes no difference to what it clashes with.
import ./likeness

// Each line is a word and its abbreviations. This is kept apart from the vocabulary, to check that.
const abbreviations: [Str] = [
  "alley aly", "avenue ave av", "bend bnd", "boulevard blvd", "bypass byp", "causeway cswy",
  "circle cir", "close cl", "court ct crt", "cove cv", "crescent cres", "crossing xing", "drive dr",
  "estates ests", "expressway expy", "extension ext", "freeway fwy", "gardens gdns", "grove grv",
  "heights hts", "highway hwy", "hill hl", "hills hls", "landing lndg", "lane ln", "manor mnr",
  "meadows mdws", "parkway pkwy", "place pl", "plaza plz", "point pt", "ridge rdg", "road rd",
  "square sq", "street st str", "terrace ter terr", "trail trl", "turnpike tpke", "way wy",
  "saint st", "doctor dr", "mount mt", "fort ft", "route rte", "mountain mtn", "center ctr",
  "creek crk", "junior jr", "northeast ne", "northwest nw", "southeast se", "southwest sw",
]

const other_words: [Str] = ["oak", "old", "park", "the", "north", "west", "a", "e", "9", "14th"]

fn pick(choices: [Str], seed: u8) -> Text { choices[Int(seed) % choices.size] }

// A word, and which of its spellings to use.
data WordSeed { word: u8, spelling: u8 }
type NameSeed = List<WordSeed> where it.size <= 3

fn spellings(seed: WordSeed) -> List<Text> {
  line = pick(if seed.word % 2 == 0 { other_words } else { abbreviations }, seed.word / 2)
  line.words().list().map(word => Text(word))
}

fn in_full(seeds: NameSeed) -> Text { seeds.map(seed => spellings(seed)[0]).join(" ") }

fn as_drawn(seeds: NameSeed) -> Text {
  seeds.map(seed => spellings(seed)[Int(seed.spelling) % spellings(seed).size]).join(" ")
}

test "a name duplicates itself, whichever of its words are abbreviated" (
  before: NameSeed,
  after: NameSeed,
) {
  for line in abbreviations {
    forms = line.words().list()
    full = Name("{in_full(before)} {forms[0]} {in_full(after)}")
    for form in forms {
      short = Name("{as_drawn(before)} {form}. {as_drawn(after)}")
      expect likeness.explain(full, short)?.reason == :duplicate
    }
  }
}

test "a name duplicates itself, wherever its spaces and punctuation are" (
  seed: ProperSeed,
  gaps: List<u8>,
) {
  letters = seed.text().replace(" ", "")
  var respaced = ""
  for at in 0..letters.size {
    respaced += letters[at..at + 1] + pick(["", "", " ", ".", ". ", "-", "'"], gaps.get(at) else 0)
  }

  // Only a gap between two digits counts.
  is_same = digit_gaps(respaced) == digit_gaps(seed.text())
  expect likeness.explain(Name(seed.text()), Name(respaced))?.reason
    == if is_same { :duplicate } else { :same_stem }
}

// Returns how many letters and digits come before each gap that's between two digits.
fn digit_gaps(text: [u8]) -> List<Int> {
  var places = List<Int>(), letters = List<u8>()
  for at, c in text {
    if c is ' ' | '.' | '-' | '\'' { continue }
    if c.is_digit() and letters.last()?.is_digit() == true and not text[at - 1].is_digit() {
      places.push(letters.size)
    }

    letters.push(c)
  }

  places
}

// Each digit, and whether there's a gap before it.
type DigitSeed = List<(u8, Bool)> where 1 <= it.size <= 5

// Zeros and small digits are the likeliest to run together, as 20 1 might into 21.
fn with_gaps(seed: DigitSeed, gap: Str) -> Text {
  var text = "{1 + seed[0].0 % 3}"
  for (digit, has_gap) in seed[1..] { text += "{if has_gap { gap } else { "" }}{digit % 3}" }

  text
}

test "the same digits are a duplicate just when their gaps are in the same places" (
  seed: DigitSeed,
  other_gaps: List<Bool>,
  marks: (u8, u8),
) {
  gaps: [Str] = [" ", ".", "-", "'", "’", "ʼ", "–", ". ", " - ", "''", "'."]
  other: DigitSeed = List.filled_by(seed.size, at => (seed[at].0, other_gaps.get(at) == true))
  is_same = with_gaps(seed, " ") == with_gaps(other, " ")
  forms: [(Str, Str)] = [
    ("Road _", "Rd _"), ("Route_", "Route _"), ("_ Oak Rd", "_ OakRd"),
    ("N _th St", "North _th Street"), ("US Hwy _W", "U.S. Highway _-W"), ("S Park _", "Spark _"),
  ]
  for (ours, theirs) in forms {
    a = Name(ours.replace("_", with_gaps(seed, pick(gaps, marks.0))))
    b = Name(theirs.replace("_", with_gaps(other, pick(gaps, marks.1))))
    expect likeness.is_duplicate(a, b) == is_same and likeness.resembles(a, b)
  }
}

test "no two of these numbered roads are duplicates, even as they're said" {
  parts = List.filled_by(32, n => Int(n)) + [90, 99, 100, 101, 120, 200, 900, 999, 1000, 2000]
  whole = List.filled_by(2100, n => "{n}")
  parted = parts.flat_map(first => parts.map(second => "{first}.{second}"))
  var owners = Map<Text, Text>()
  for number in whole + parted + ["100.20.1", "120.1.1", "100.21.1", "10002000"] {
    for key in Name("Road {number}").keys {
      expect (owners.get(key) else number) == number
      owners[key] = number
    }
  }
}

test "any two initials make the same name, with their dots or without" {
  letters = List.filled_by(26, n => Char('A' + u8(n)))
  form = each("_ Oak", "Oak _ Gate", "North _ Oak")
  for first in letters {
    for second in letters {
      dotted = Name(form.replace("_", "{first}.{second}.") + " Road")
      undotted = form.replace("_", "{first}{second}")
      expect likeness.explain(dotted, Name("{undotted} Rd"))?.reason == :duplicate
      expect likeness.explain(dotted, Name("{undotted} Lane"))?.reason == :same_stem
    }
  }
}

test "a slip of one letter is a clash, whatever the words might stand for" (
  middle: NameSeed,
  letter: u8,
) {
  name = "Jo {as_drawn(middle)} Lee"
  slip = "{Char('a' + letter % 26)}"
  for at in 0..name.size {
    if name[at] == ' ' { continue }
    (before, after) = (name[..at], name[at + 1..])
    for other in [before + slip + after, before + after, before + slip + name[at..]] {
      expect clash("{name} Road", "{other} Lane")
    }
  }
}

test "any three initials make the same name, with their spaces or without" {
  letters: [Str] = ["N", "S", "E", "W", "B", "T"]
  lead = each("", "North ", "S ")
  for first in letters {
    for second in letters {
      for third in letters {
        spaced = "{lead}{first}. {second}. {third}. Du Bois Road"
        expect clash(spaced, "{first}{second}{third} Du Bois Lane")
        expect clash(spaced, "{first}{second}{third} Du Boys Lane")
      }
    }
  }
}

// The proofs take the vocabulary's word for what an ending is, so this list is kept apart from it.
const endings = """
  alley avenue bend boulevard bypass causeway circle close commons court cove crescent crossing
  drive estates expressway extension freeway gardens green grove heights highway hill hills hollow
  landing lane loop manor meadows mews parade park parkway pass path pike place plaza point quay
  ridge rise road row run spur square street terrace trace trail turnpike view walk way
  """

test "every ending is ignored, with a direction after it or without" {
  for ending in endings.words() {
    for direction in ["", "N", "South", "N.W."] {
      expect Name("Lee {ending} {direction}").code() == "L000"
      expect clash("Lee {ending} {direction}", "Lea Road")
    }
  }
}

test "so is each abbreviation of one, and no two endings make the same name" {
  for ending in endings.words() {
    line = abbreviations.first_where(it => it.starts_with("{ending} ")) else ending
    for form in line.words() {
      name = Name("Lee {form}")
      for other in endings.words() {
        expect likeness.explain(name, Name("Lee {other}"))?.reason
          == if other == ending { :duplicate } else { :same_stem }
      }
    }
  }
}

type TailSeed = List<u8> where it.size <= 5

test "endings and directions are ignored after a name, in any order" (
  ours: TailSeed,
  theirs: TailSeed,
) {
  words: [Str] = ["Road", "St", "Ext", "Hill", "North", "S", "N.W.", "SE"]
  (our_tail, their_tail) = (ours.map(n => pick(words, n)), theirs.map(n => pick(words, n)))
  for other in ["Leigh", "Sleigh", "Lucy"] {
    expect clash("Leigh {our_tail.join(" ")}", "{other} {their_tail.join(" ")}")
  }
}

test "a letter before the ending may still be part of the name" {
  expect clash("Oak E Street", "Oak F Street")
  expect clash("Lot E Road", "Lot E2 Lane") and clash("Avenue E", "Avenue E2")
}

test "a name has few stems, however many directions and endings it has" (leads: u8, ends: u8) {
  text = "NW ".repeat(Int(leads) % 12) + "N q z9" + " Rd".repeat(Int(ends) % 12)
  expect Name(text).stems.size <= 70
  expect clash(text, "QZ9 Lane")
}

// ## Directions

// Each line has the ways to write one direction.
const directions: [Str] = [
  "North,N,N.",
  "South,S,S.",
  "East,E,E.",
  "West,W,W.",
  "Northwest,NW,N.W.,N W,North West,North-West,N. West",
  "Northeast,NE,N.E.,N E,North East,North-East,N. East",
  "Southwest,SW,S.W.,S W,South West,South-West,South W",
  "Southeast,SE,S.E.,S E,South East,South-East,South E",
]

// Some of these are alike, and some sound like a direction and another of them.
const proper_words: [Str] = [
  "oak", "oaks", "gate", "gait", "main", "northgate", "westgate", "weston", "a", "9",
]

// A name that has at least one word which isn't an ending or a direction.
data ProperSeed { before: WordSeed?, word: u8, after: NameSeed }

fn ProperSeed.text(self) -> Text {
  first = if @before is some(seed) { as_drawn([seed]) } else { "" }
  "{first} {pick(proper_words, @word)} {as_drawn(@after)}"
}

// Names whose own words could be taken for endings or directions.
const awkward_names: [Str] = [
  "E Street", "West Street", "Avenue E", "Park Road", "The Crescent", "St Hill Road", "Oak Hill",
  "Oak Mill",
]

fn clash(a: Str, b: Str) -> Bool { likeness.resembles(Name(a), Name(b)) }

// Whether a name only sounds like the other with its direction, as Northgate does North Oak. That
// stops counting once the name has a direction too.
fn sounds_like_direction(name: Name, other: Name) -> Bool {
  found = likeness.explain(name, other) else return false
  stem = other.stems.first_where(it => it.spoken == found.theirs.letters) else return false
  found.reason is :same_sound and stem.direction is not :absent
}

// Tries two drawn names, and one of them against each awkward name.
fn for_pairs(a: ProperSeed, b: ProperSeed, check: fn(Str, Str)) {
  check(a.text(), b.text())
  for name in awkward_names {
    check(name, b.text())
    check(a.text(), name)
  }
}

test "a direction hides none of a name's clashes" (a: ProperSeed, b: ProperSeed, direction: u8) {
  for_pairs(a, b, (name, other) => {
    for written in pick(directions, direction).split(',') {
      expect clash("{written} {name}", name)
      if clash(name, other) and not sounds_like_direction(Name(name), Name(other)) {
        expect clash("{written} {name}", other)
      }
    }
  })
}

// S. A Oak may be SA Oak, so it has that spelling's clashes as well.
fn may_be_initials(direction: Str, name: Str) -> Bool {
  (before, words) = (sign_text.plain_form(direction).words().list(), name.words().list())
  before.last()?.size == 1 and words[0].size == 1 and words.size > 1 and name != "E Street"
}

test "every way to write a direction gives the same clashes" (
  a: ProperSeed,
  b: ProperSeed,
  direction: u8,
) {
  ways = pick(directions, direction).split(',').list().map(way => Text(way))
  for_pairs(a, b, (name, other) => {
    usual = Name("{ways[0]} {name}")
    for way in ways {
      written = Name("{way} {name}")
      expect likeness.is_duplicate(written, usual)
      for listed in [Name(other), Name("South {other}")] {
        if name == "Avenue E" and way.replace(".", "").size == 1 {
          // N Avenue E may also be N Avenue East, so it has the letter's clashes as well.
          expect likeness.resembles(written, listed) or not likeness.resembles(usual, listed)
        } else if may_be_initials(way, name) {
          found = likeness.explain(written, listed)
          expect found == likeness.explain(usual, listed)
            or found?.reason is some(:same_stem | :one_letter)
        } else {
          expect likeness.explain(written, listed) == likeness.explain(usual, listed)
        }
      }
    }
  })
}

test "names that sound alike with some directions clash with any" (a: ProperSeed, b: ProperSeed) {
  leads = directions.map(ways => Text(ways.cut(',').0))
  (ours, theirs) =
    (leads.map(it => Name("{it} {a.text()}")), leads.map(it => Name("{it} {b.text()}")))
  reasons = ours.flat_map(name => theirs.map(other => likeness.explain(name, other)?.reason))
  if reasons.any(it => it == :same_sound) { expect reasons.all(it => it is not none) }
}

// ## Directions that are written as letters

const compass: [(Str, Str)] = [("N", "North"), ("S", "South"), ("E", "East"), ("W", "West")]

// In each of these, the _ is followed only by one ending, and perhaps a last direction.
const lone_places: [Str] = [
  "_ Park", "_ Ave", "_ St", "_ Street NW", "_ Ave East", "_ Loop S.W.", "The _ Park",
]

const before_several_endings: [Str] = [
  "_ Park Road", "_ St Hill Rd Ext", "_ Hill Road South", "The _ Park Road",
]

const other_places: [Str] = [
  "_", "_ Oak Road", "_ Avenue A", "South _ Park", "Old _ Road", "Oak Road _", "Park _",
  "North Park _", "North Avenue _", "N Ave _",
]

// Each of those with each direction, and with words that sound or are spelled like one.
fn neighbors() -> List<Name> {
  near: [Str] = ["Forth", "Norwood", "Soot", "Easy", "Vest", "F", "Oak", "Northpark", "Westloop"]
  words = compass.flat_map(pair => [pair.0, pair.1]) + near
  places = lone_places + before_several_endings + other_places + ["West _ Lane"]
  places.flat_map(place => words.map(word => Name(place.replace("_", word))))
}

test "writing a direction as a letter loses no clash, wherever it stands" {
  others = neighbors()
  for place in lone_places + before_several_endings + other_places {
    for (letter, direction) in compass {
      (short, full) = (Name(place.replace("_", letter)), Name(place.replace("_", direction)))
      for other in others {
        if likeness.resembles(full, other) { expect likeness.resembles(short, other) }
      }
    }
  }
}

test "a lone letter is still a letter, so it clashes with any other" {
  for place in lone_places {
    for (letter, _) in compass { expect clash(place.replace("_", letter), "F Quay") }
  }
}

test "before several endings, a letter has just the clashes that its direction has" {
  letters = List.filled_by(26, n => Name("{Char('A' + u8(n))} Street"))
  others = neighbors() + letters
  for place in before_several_endings {
    for (letter, direction) in compass {
      (short, full) = (Name(place.replace("_", letter)), Name(place.replace("_", direction)))
      for other in others {
        expect likeness.resembles(short, other) == likeness.resembles(full, other)
      }
    }
  }
}

test "before any one ending, a letter clashes with its direction and doesn't duplicate it" {
  last = each("", "South", "NW", "S.E.")
  for ending in endings.words() {
    for (letter, direction) in compass {
      name = Name("{letter} {ending} {last}")
      for other in ["{direction} {ending} {last}", "{direction} Lane"] {
        expect likeness.explain(name, Name(other))?.reason == :same_stem
      }
    }
  }
}

// ## Lettered roads

test "a lettered road clashes with itself after any direction, whatever its letter and ending" {
  set_time_limit(2m)
  letter = each("N", "S", "E", "W", "D")
  ways = directions.flat_map(line => line.split(',').list().map(way => Text(way)))
  for ending in endings.words() {
    forms =
      (abbreviations.first_where(it => it.starts_with("{ending} ")) else ending).words().list()
    road = Name("{ending} {letter}")
    for at, way in ways {
      expect likeness.resembles(Name("{way} {forms[at % forms.size]} {letter}"), road)
    }
  }
}

test "and a direction hides none of its clashes with other roads" {
  roads: [Str] = ["Highway W", "Hwy E", "Highway D", "Road N", "Rd S", "St E", "Avenue E South"]
  others = (roads + ["Highway 9", "Reed Lane", "Street of Dreams"]).map(it => Name(it))
  for road in roads {
    for way in directions.flat_map(line => line.split(',').list().map(way => Text(way))) {
      (bare, directed) = (Name(road), Name("{way} {road}"))
      expect others.all(it => likeness.resembles(directed, it) or not likeness.resembles(bare, it))
      expect clash("{way} {road}", "South {road}")
    }
  }
}

test "nor does writing its letter out as a direction hide the bare road" {
  for (letter, direction) in compass {
    for ending in endings.words() {
      expect clash("North {ending} {direction}", "{ending} {letter}")
    }
  }
}

test "with no letter after it, an ending still isn't the name" {
  after = each("", "East", "NW", "N.W.")
  for ending in endings.words() {
    expect not clash("North {ending} {after}", "South {ending} {after}")
  }
}

test "a letter after the ending makes no duplicate of one before it" {
  expect not likeness.is_duplicate(Name("E Street N"), Name("East Street N"))
  expect Name("North Street E").code() == "N630"
}
