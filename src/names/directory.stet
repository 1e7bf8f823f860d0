// Tries one name at a time against a list, without comparing it with each. To compare a whole list
// with itself, see look_alikes.stet. Both are only for what's shown. At approval, a proposal is
// still compared with each street.
part directory_proof

import /share/letters { are_one_apart }
import ./likeness
import ./reading { Name }
import ./stemming { Stem }

// A list of names, filed so that many others can be tried against it.
pub type Directory {
  pub readonly names: List<Name>,
  by_clue: Map<Clue, List<Int>>,
  by_code: Map<Text, List<Int>>,  // with the codes that include a direction
}
  claim files_clues(@by_clue, @names) and files_codes(@by_code, @names)

pub fn Directory.new(take names: List<Name>) -> Directory {
  claim result.names == old names

  Directory { by_clue: holders_by_clue(names), by_code: holders_by_code(names), names }
}

// Returns the positions of the names that this one resembles.
pub fn Directory.resembling(self, name: Name) -> List<Int> {
  // It finds just what comparing it with each would.
  claim every at: Int {
    result.has(at) == (0 <= at < @names.size and likeness.resembles(name, @names[at]))
  }

  var positions = suspects(@by_clue, name)
  if not name.has_direction { add_same_sounds(edit positions, @by_code, name) }

  prove every at in 0..@names.size {
    if likeness.resembles(name, @names[at]) { positions.has(at) }
  } by {
    look_alike_is_found(name, @names[at])
  }

  positions.keys().filter(at => likeness.resembles(name, @names[at]))
}

fn holders_by_code(names: [Name]) -> Map<Text, List<Int>> {
  claim files_codes(result, names)

  var holders = Map<Text, List<Int>>()
  for at, name in names {
    invariant files_codes(holders, names[..at])

    for done, stem in name.stems {
      invariant files_codes(holders, names[..at])
      invariant every i in 0..done { files_code(holders, name.stems[i], at) }

      if stem.code is some(code) { holders.get_or_insert(code, []).push(at) }
    }
  }

  holders
}

fn add_same_sounds(edit positions: Set<Int>, by_code: Map<Text, List<Int>>, name: Name) {
  claim every at in old positions { positions.has(at) }
  claim every stem in name.stems {
    every at: Int {
      if stem.code is not none and files_code(by_code, stem, at) { positions.has(at) }
    }
  }

  for stem in name.stems {
    code = stem.code else continue
    for at in by_code.get(code) else [] { positions.add(at) }
  }
}

// ## Clues
// Two names can only resemble each other if they share one of these: a key with its gaps or
// without, a Soundex code, a spelling, or a spelling with one letter left out.

type Clue = List<u8>

fn holders_by_clue(names: [Name]) -> Map<Clue, List<Int>> {
  claim files_clues(result, names)

  var holders = Map<Clue, List<Int>>()
  for at, name in names {
    invariant every i in 0..at {
      every clue: Clue {
        if is_filed_under(names[i], clue) { holds(holders, clue, i) }
      }
    }

    // A name isn't filed under its direction's sound, or every North street would try the rest.
    all = clues(name, with_every_code: not name.has_direction)
    for clue in all {
      invariant every i in 0..at {
        every c: Clue {
          if is_filed_under(names[i], c) { holds(holders, c, i) }
        }
      }

      invariant every c in all { _rest.has(c) or holds(holders, c, at) }

      holders.get_or_insert(clue, []).push(at)
    }
  }

  holders
}

// The positions of the names that are filed under any of this one's clues.
fn suspects(holders: Map<Clue, List<Int>>, name: Name) -> Set<Int> {
  claim every clue: Clue {
    every at: Int {
      if is_clue(clue, name, true) and holds(holders, clue, at) { result.has(at) }
    }
  }

  var positions = Set<Int>()
  for clue in clues(name, with_every_code: true) {
    for at in holders.get(clue) else [] { positions.add(at) }
  }

  positions
}

fn clues(name: Name, with_every_code: Bool) -> Set<Clue> {
  claim every clue: Clue {
    if is_clue(clue, name, with_every_code) { result.has(clue) }
  }

  var all = Set<Clue>()
  add_texts(edit all, name.keys)
  add_texts(edit all, name.gapless_keys)
  for stem in name.stems { add_stem(edit all, stem, with_every_code) }

  all
}

fn add_stem(edit all: Set<Clue>, stem: Stem, with_every_code: Bool) {
  claim every clue: Clue {
    if (old all).has(clue) or is_stem_clue(clue, stem, with_every_code) { all.has(clue) }
  }

  add_texts(edit all, stem.cardinal_forms)
  all.add(stem.either_meaning.bytes)
  all.add(stem.literal.bytes)
  if stem.code is some(code) and (with_every_code or stem.direction is :absent) {
    all.add(code.bytes)
  }

  add_spellings(edit all, stem.written)
  if stem.spoken != stem.written { add_spellings(edit all, stem.spoken) }
}

fn add_texts(edit all: Set<Clue>, texts: [Text]) {
  claim every clue in old all { all.has(clue) }
  claim every text in texts { all.has(text.bytes) }

  for text in texts { all.add(text.bytes) }
}

fn add_spellings(edit all: Set<Clue>, word: [u8]) {
  claim every clue: Clue {
    if (old all).has(clue) or is_spelling(clue, word) { all.has(clue) }
  }

  all.add(word)
  for at in 0..word.size { all.add(word[..at] + word[at + 1..]) }
}
