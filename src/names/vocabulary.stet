// The words that say what kind of street it is or where it runs, and their usual abbreviations.
// Each table gives a word's full form.

pub table ending(word: Str) -> Str? {
  "alley" or "aly"             => "alley"
  "avenue" or "ave" or "av"    => "avenue"
  "bend" or "bnd"              => "bend"
  "boulevard" or "blvd"        => "boulevard"
  "bypass" or "byp"            => "bypass"
  "causeway" or "cswy"         => "causeway"
  "circle" or "cir"            => "circle"
  "close" or "cl"              => "close"
  "court" or "ct" or "crt"     => "court"
  "cove" or "cv"               => "cove"
  "crescent" or "cres"         => "crescent"
  "crossing" or "xing"         => "crossing"
  "drive" or "dr"              => "drive"
  "estates" or "ests"          => "estates"
  "expressway" or "expy"       => "expressway"
  "extension" or "ext"         => "extension"
  "freeway" or "fwy"           => "freeway"
  "gardens" or "gdns"          => "gardens"
  "grove" or "grv"             => "grove"
  "heights" or "hts"           => "heights"
  "highway" or "hwy"           => "highway"
  "hill" or "hl"               => "hill"
  "hills" or "hls"             => "hills"
  "landing" or "lndg"          => "landing"
  "lane" or "ln"               => "lane"
  "manor" or "mnr"             => "manor"
  "meadows" or "mdws"          => "meadows"
  "parkway" or "pkwy"          => "parkway"
  "place" or "pl"              => "place"
  "plaza" or "plz"             => "plaza"
  "point" or "pt"              => "point"
  "ridge" or "rdg"             => "ridge"
  "road" or "rd"               => "road"
  "square" or "sq"             => "square"
  "street" or "st" or "str"    => "street"
  "terrace" or "ter" or "terr" => "terrace"
  "trail" or "trl"             => "trail"
  "turnpike" or "tpke"         => "turnpike"
  "way" or "wy"                => "way"
  _                            => unabbreviated_endings.first_where(it => it == word)
}

const unabbreviated_endings: [Str] = [
  "commons", "green", "hollow", "loop", "mews", "parade", "park", "pass", "path", "pike", "quay",
  "rise", "row", "run", "spur", "trace", "view", "walk",
]

pub table direction(word: Str) -> Str? {
  "north" or "n"      => "north"
  "south" or "s"      => "south"
  "east" or "e"       => "east"
  "west" or "w"       => "west"
  "northeast" or "ne" => "northeast"
  "northwest" or "nw" => "northwest"
  "southeast" or "se" => "southeast"
  "southwest" or "sw" => "southwest"
  _                   => none
}

pub table halves(word: Str) -> (Literal, Literal)? {
  "northeast" => ("north", "east")
  "northwest" => ("north", "west")
  "southeast" => ("south", "east")
  "southwest" => ("south", "west")
  _           => none
}

// St and Dr are said like this unless they're among the name's endings.
pub table title(word: Str) -> Str? {
  "st" => "saint"
  "dr" => "doctor"
  "mt" => "mount"
  "ft" => "fort"
  _    => none
}

table other_word(word: Str) -> Str? {
  "crk" => "creek"
  "ctr" => "center"
  "jr"  => "junior"
  "mtn" => "mountain"
  "rte" => "route"
  _     => none
}

// Writes out an abbreviation, wherever it stands. A single letter may be a name, as in E Street.
pub fn in_full(word: Str) -> Text {
  if word.size == 1 { return word }
  ending(word) else other_word(word) else direction(word) else word
}

// Gives one word for both meanings of St, and one for both meanings of Dr.
pub fn either_meaning(word: Str) -> Text {
  match word {
    "saint" => "street"
    "doctor" => "drive"
    else => word
  }
}
