import ./look_alikes

fn check_against_every_pair(texts: [Text]) {
  names = texts.map(text => Name(text))
  everyone = List.filled_by(names.size, at => Int(at))
  expect look_alikes.find(names).map(alike => alike.list().map(at => Int(at)))
    == everyone.map(at => {
      everyone.filter(other => other != at and likeness.resembles(names[at], names[other]))
    })

  directory = Directory(names)
  for name in names {
    expect directory.resembling(name).sorted()
      == everyone.filter(other => likeness.resembles(name, names[other]))
  }
}

const words: [Str] = [
  "North", "South", "Northgate", "Easton", "Oak", "Oaks", "Soak", "Pine", "Vine", "Penny", "1st",
  "Fist", "14th", "15th", "A", "B", "Ave A", "Avenue A", "St A", "Street A", "JR Oak", "J.R. Oak",
  "1.5", "15", "5", "Fifth", "2 d", "Second",
]

test "it finds just what comparing every pair would" {
  forms = [
    "_ Road", "_ Hill", "_ Mill", "North _ Lane", "S.E. _ Way", "_", "_ Road E", "_ Road West",
  ]
  check_against_every_pair(words.flat_map(word => forms.map(form => form.replace("_", word))))
}

const small_words: [Str] = ["The", "N", "West", "NW", "S.E.", "E", "St", "Park", "Rd", "U.S.", "US"]

type NameSeed = List<u8> where 1 <= it.size <= 4

test "and so it does on any list" (seeds: List<NameSeed>) {
  choices = words + small_words
  spaced = seeds.map(seed => seed.map(n => choices[Int(n) % choices.size]).join(" "))

  // A name without its spaces may share nothing with the original but a key.
  check_against_every_pair(spaced + spaced.map(text => text.replace(" ", "")))
}
