// These try every number, and check that it makes no difference whether it's cardinal or ordinal.
import /share/letters { are_one_apart }
import ./likeness { is_duplicate, resembles }
import ./reading { Name }
import ./soundex

// This is kept apart from numbers.stet, to check that.
const number_words: [(Str, Str)] = [
  ("zero", "zeroth"), ("one", "first"), ("two", "second"), ("three", "third"), ("four", "fourth"),
  ("five", "fifth"), ("six", "sixth"), ("seven", "seventh"), ("eight", "eighth"), ("nine", "ninth"),
  ("ten", "tenth"), ("eleven", "eleventh"), ("twelve", "twelfth"), ("thirteen", "thirteenth"),
  ("fourteen", "fourteenth"), ("fifteen", "fifteenth"), ("sixteen", "sixteenth"),
  ("seventeen", "seventeenth"), ("eighteen", "eighteenth"), ("nineteen", "nineteenth"),
  ("twenty", "twentieth"), ("thirty", "thirtieth"), ("forty", "fortieth"), ("fifty", "fiftieth"),
  ("sixty", "sixtieth"), ("seventy", "seventieth"), ("eighty", "eightieth"),
  ("ninety", "ninetieth"),
]

// Returns a number under 1,000 in words, cardinal and ordinal.
fn in_words(n: Int) -> (Text, Text) {
  if n < 20 { return number_words[n] }
  if n < 100 and n % 10 == 0 { return number_words[18 + n / 10] }
  (start, rest) = if n < 100 {
    (in_words(n - n % 10).0, n % 10)
  } else {
    ("{in_words(n / 100).0} hundred", n % 100)
  }

  if rest == 0 { return (start, "{start}th") }
  ("{start} {in_words(rest).0}", "{start} {in_words(rest).1}")
}

fn suffixes(digits: Str) -> List<Text> {
  if digits.size > 1 and digits[digits.size - 2] == '1' { return ["th"] }
  match digits[digits.size - 1] {
    '1' => ["st"]
    '2' => ["nd", "d"]
    '3' => ["rd", "d"]
    else => ["th"]
  }
}

// Returns the ways to write a number as a cardinal, and the ways to write its ordinal.
fn spellings(digits: Str) -> (List<Text>, List<Text>) {
  var cardinal: List<Text> = [digits]
  var ordinal = suffixes(digits).flat_map(suffix => ["{digits}{suffix}", "{digits}-{suffix}"])
  if digits.to_int() is some(n) and n <= 999 {
    (cardinal_words, ordinal_words) = in_words(n)
    cardinal.extend([cardinal_words, cardinal_words.replace(" ", "")])
    ordinal.extend([ordinal_words, ordinal_words.replace(" ", "")])
  }

  (cardinal, ordinal)
}

// In each pair, the names are the same without their endings and directions.
const places: [(Str, Str)] = [
  ("_ Street", "_ Ave"),
  ("NW _ St", "South _ Hill Road East"),
  ("Ox _", "Ox _ North Lane"),
  ("_ Oak Road", "The _ Oak"),
  ("Mt _ D Way", "Mount _ D North Rd"),
  ("_ St Ivo Way", "_ Saint Ivo"),
]

fn check_is_one_number(digits: Str, place: (Str, Str)) {
  (cardinal, ordinal) = spellings(digits)
  theirs = (cardinal + ordinal).map(it => Name(place.1.replace("_", it)))
  for spelling in cardinal + ordinal {
    ours = Name(place.0.replace("_", spelling))
    expect theirs.all(other => resembles(ours, other))
  }
}

test "every way to write a number up to 999 clashes with every other" {
  set_time_limit(2m)
  for n in 0..=999 { check_is_one_number("{n}", places[n % places.size]) }
}

test "wherever it stands in the name" {
  set_time_limit(2m)
  place = each(places)
  for n in 0..=100 { check_is_one_number("{n}", place) }
}

test "and so does any longer number in digits" (start: u32, rest: u64, place: u8) {
  for digits in ["{1000 + Int(start)}", "1{start}{rest}"] {
    check_is_one_number(digits, places[Int(place) % places.size])
  }
}

test "each number in a name may be cardinal or ordinal" {
  names = ["1 & 2", "1st & 2", "One and 2d", "First & Second"].map(it => Name("{it} Road"))
  expect names.all(a => names.all(b => resembles(a, b)))
}

test "a cardinal never duplicates its ordinal, and 2d doesn't duplicate 2nd" {
  for n in 0..=1100 {
    ordinals = spellings("{n}").1.map(it => Name("{it} Street"))
    expect not ordinals.any(it => is_duplicate(Name("{n} Street"), it))
    expect not is_duplicate(Name("{n}d Street"), Name("{n}nd Street"))
  }
}

// A word that's the whole name, as it's written and as it's said.
data Word { written: Text, spoken: Text, number: Int? = none }

test "any other number or word clashes only if it's one letter off, or shares a code" {
  set_time_limit(2m)
  near: [Str] = ["pine", "fire", "fine", "tent", "tree", "oneida", "firstida", "sex", "fort"]
  var words = near.map(it => Word { written: it, spoken: it })
  for n in 0..=60 {
    (cardinal, ordinal) = (in_words(n).0.replace(" ", ""), in_words(n).1.replace(" ", ""))
    words.push(Word { written: "{n}", spoken: cardinal, number: n })
    words.push(Word { written: "{n}{suffixes("{n}")[0]}", spoken: ordinal, number: n })
    words.push(Word { written: ordinal, spoken: ordinal, number: n })
  }

  (roads, terraces) =
    (words.map(it => Name("{it.written} Road")), words.map(it => Name("{it.written} Terrace")))
  for i, a in words {
    for j, b in words {
      is_alike = (a.number is not none and a.number == b.number)
        or are_one_apart(a.written, b.written)
        or are_one_apart(a.spoken, b.spoken)
        or soundex.code(a.spoken) == soundex.code(b.spoken)
      expect resembles(roads[i], terraces[j]) == is_alike
    }
  }
}

test "a word that only begins like a number isn't one, and nor is a letter after a number" {
  (a, b) = each(("First Ida Road", "Oneida Lane"), ("1d St", "First Ave"))
  expect not resembles(Name(a), Name(b))
}
