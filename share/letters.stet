// One-letter differences in spelling.

// Whether changing, adding or dropping a single letter turns `a` into `b`.
pub fn are_one_apart(a: [u8], b: [u8]) -> Bool {
  if a.size > b.size + 1 or b.size > a.size + 1 { return false }

  at = first_difference(a, b)
  if a.size < b.size { return a[at..] == b[at + 1..] }
  if a.size > b.size { return a[at + 1..] == b[at..] }
  at < a.size and a[at + 1..] == b[at + 1..]
}

// Returns how many letters the two have in common at their start.
pub fn first_difference(a: [u8], b: [u8]) -> Int {
  var at = 0
  while at < a.size and at < b.size and a[at] == b[at] { at += 1 }

  at
}
