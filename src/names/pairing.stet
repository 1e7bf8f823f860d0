// Finds the look-alikes within a whole list, without comparing every pair. This only marks the list
// that's shown. A proposal is always compared with each street.
import ./likeness
import ./reading { Name }

// Returns, for each name, the positions of the others that it resembles, in order.
pub fn look_alikes(names: [Name]) -> List<List<Int>> {
  var holders = Map<Text, List<Int>>()
  for at, name in names {
    // A name isn't filed under its direction's sound, or every North street would try the rest.
    for clue in clues(name, with_every_code: not name.has_direction) {
      holders.get_or_insert(clue, []).push(at)
    }
  }

  var found = List.filled(names.size, Set<Int>())
  for at, name in names {
    var tried = Set.of([at])
    for clue in clues(name, with_every_code: true) {
      for other in holders.get(clue) else [] {
        if not tried.add(other) or found[at].has(other) { continue }
        if likeness.resembles(name, names[other]) {
          found[at].add(other)
          found[other].add(at)
        }
      }
    }
  }

  found.map(alike => alike.keys().sorted())
}

// Two names can only resemble each other if they share one of these: a key, a Soundex code, a
// spelling, or a spelling with one letter left out.
fn clues(name: Name, with_every_code: Bool) -> Set<Text> {
  var all = Set.of(name.keys)
  for stem in name.stems {
    all.add(stem.key)
    all.add(stem.literal)
    if stem.code is some(code) and (with_every_code or stem.direction is :absent) { all.add(code) }
    add_spellings(edit all, stem.written)
    if stem.spoken != stem.written { add_spellings(edit all, stem.spoken) }
  }

  all
}

fn add_spellings(edit all: Set<Text>, word: Str) {
  all.add(word)
  for at in 0..word.size { all.add(word[..at] + word[at + 1..]) }
}

test "it finds just what comparing every pair would" {
  words = [
    "Northgate", "Easton", "Oak", "Oaks", "Soak", "Pine", "Vine", "Penny", "1st", "Fist", "14th",
    "15th", "A", "B", "Ave A", "Avenue A", "St A", "Street A", "JR Oak", "J.R. Oak",
  ]
  var names = List<Name>()
  for word in words {
    for form in ["_ Road", "_ Hill", "_ Mill", "North _ Lane", "S.E. _ Way", "_"] {
      names.push(Name(form.replace("_", word)))
    }
  }

  everyone = List.filled_by(names.size, at => Int(at))
  for at, found in look_alikes(names) {
    expect found
      == everyone.filter(other => other != at and likeness.resembles(names[at], names[other]))
  }
}
