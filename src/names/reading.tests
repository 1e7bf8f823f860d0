// These draw names, and check that how one is written makes no difference to what it clashes with.
import ./likeness

// Each line is a word and its abbreviations. This is kept apart from the vocabulary, to check that.
const abbreviations: [Str] = [
  "alley aly", "avenue ave av", "bend bnd", "boulevard blvd", "bypass byp", "causeway cswy",
  "circle cir", "close cl", "court ct", "cove cv", "crescent cres", "crossing xing", "drive dr",
  "expressway expy", "extension ext", "freeway fwy", "gardens gdns", "grove grv", "heights hts",
  "highway hwy", "hill hl", "landing lndg", "lane ln", "parkway pkwy", "place pl", "plaza plz",
  "point pt", "ridge rdg", "road rd", "square sq", "street st str", "terrace ter terr", "trail trl",
  "turnpike tpke", "way wy", "saint st", "doctor dr", "mount mt", "fort ft", "route rte",
  "mountain mtn", "center ctr", "creek crk", "junior jr", "northeast ne", "northwest nw",
  "southeast se", "southwest sw",
]

const other_words: [Str] = ["oak", "old", "park", "the", "north", "west", "a", "e", "9", "14th"]

fn pick(choices: [Str], seed: u8) -> Text { choices[Int(seed) % choices.size] }

// A word, and which of its spellings to use.
data WordSeed { word: u8, spelling: u8 }
type NameSeed = List<WordSeed> where it.size <= 3

fn spellings(seed: WordSeed) -> List<Text> {
  line = pick(if seed.word % 2 == 0 { other_words } else { abbreviations }, seed.word / 2)
  line.words().list().map(word => Text(word))
}

fn in_full(seeds: NameSeed) -> Text { seeds.map(seed => spellings(seed)[0]).join(" ") }

fn as_drawn(seeds: NameSeed) -> Text {
  seeds.map(seed => spellings(seed)[Int(seed.spelling) % spellings(seed).size]).join(" ")
}

test "a name duplicates itself, whichever of its words are abbreviated" (
  before: NameSeed,
  after: NameSeed,
) {
  for line in abbreviations {
    forms = line.words().list()
    full = Name("{in_full(before)} {forms[0]} {in_full(after)}")
    for form in forms {
      short = Name("{as_drawn(before)} {form}. {as_drawn(after)}")
      expect likeness.explain(full, short)?.reason == :duplicate
    }
  }
}
