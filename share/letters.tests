// Levenshtein's distance, straight from its definition.
fn distance(a: [u8], b: [u8]) -> Int {
  if a.is_empty() or b.is_empty() { return a.size + b.size }
  changed = distance(a[1..], b[1..]) + (if a[0] == b[0] { 0 } else { 1 })
  min(changed, 1 + min(distance(a[1..], b), distance(a, b[1..])))
}

// Counting up from 0 gives every word that's made of a, b and c, shortest first.
fn nth_word(number: Int) -> List<u8> {
  if number == 0 { return [] }
  var word = nth_word((number - 1) / 3)
  word.push("abc"[(number - 1) % 3])
  word
}

test "it agrees with the edit distance on every pair of words of up to four letters" {
  words = List.filled_by(121, i => nth_word(i))
  for a in words {
    for b in words { expect are_one_apart(a, b) == (distance(a, b) == 1) }
  }
}
