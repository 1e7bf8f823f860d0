// Lists of names that are alike in every way, on which both quick searches are tested.
import ./likeness
import ./reading { Name }

const words: [Str] = [
  "North", "South", "Northgate", "Easton", "Oak", "Oaks", "Soak", "Pine", "Vine", "Penny", "1st",
  "Fist", "14th", "15th", "A", "B", "Ave A", "Avenue A", "St A", "Street A", "JR Oak", "J.R. Oak",
  "1.5", "15", "5", "Fifth", "2 d", "Second",
]

// Each of those words in each of several forms.
pub fn varied_list() -> List<Name> {
  forms = [
    "_ Road", "_ Hill", "_ Mill", "North _ Lane", "S.E. _ Way", "_", "_ Road E", "_ Road West",
  ]
  words.flat_map(word => forms.map(form => Name(form.replace("_", word))))
}

const small_words: [Str] = ["The", "N", "West", "NW", "S.E.", "E", "St", "Park", "Rd", "U.S.", "US"]

pub type NameSeed = List<u8> where 1 <= it.size <= 4

pub fn drawn_list(seeds: [NameSeed]) -> List<Name> {
  choices = words + small_words
  spaced = seeds.map(seed => seed.map(n => choices[Int(n) % choices.size]).join(" "))

  // A name without its spaces may share nothing with the original but a key.
  (spaced + spaced.map(text => text.replace(" ", ""))).map(text => Name(text))
}

// Finds the positions of the names that this one resembles, by comparing it with each.
pub fn slow_search(names: [Name], name: Name) -> List<Int> {
  List.filled_by(names.size, at => Int(at)).filter(at => likeness.resembles(name, names[at]))
}
