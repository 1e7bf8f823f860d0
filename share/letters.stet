// One-letter differences in spelling.

// Whether changing, adding or dropping a single letter turns `a` into `b`.
pub fn are_one_apart(a: [u8], b: [u8]) -> Bool {
  claim result == (has_one_changed(a, b) or has_one_added(a, b) or has_one_added(b, a))

  if a.size > b.size + 1 or b.size > a.size + 1 { return false }

  at = first_difference(a, b)
  if a.size < b.size { return a[at..] == b[at + 1..] }
  if a.size > b.size { return a[at + 1..] == b[at..] }
  at < a.size and a[at + 1..] == b[at + 1..]
}

// Returns how many letters the two have in common at their start.
pub fn first_difference(a: [u8], b: [u8]) -> Int {
  claim 0 <= result <= min(a.size, b.size) and a[..result] == b[..result]
  claim result == min(a.size, b.size) or a[result] != b[result]

  var at = 0
  while at < a.size and at < b.size and a[at] == b[at] { at += 1 }

  at
}

spec fn has_one_changed(a: [u8], b: [u8]) -> Bool {
  a.size == b.size and any i in 0..a.size {
    a[i] != b[i] and a[..i] == b[..i] and a[i + 1..] == b[i + 1..]
  }
}

spec fn has_one_added(short: [u8], long: [u8]) -> Bool {
  long.size == short.size + 1
    and any i in 0..long.size { short[..i] == long[..i] and short[i..] == long[i + 1..] }
}
