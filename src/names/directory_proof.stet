// Why a directory misses none of a name's look-alikes. Each is filed under one of the name's clues,
// or else under a code that the name shares with its direction.
part of directory

spec fn is_filed_under(name: Name, clue: Clue) -> Bool {
  is_clue(clue, name, not name.has_direction)
}

spec fn leads_to(name: Name, other: Name) -> Bool {
  opaque

  any clue: Clue { is_clue(clue, name, true) and is_filed_under(other, clue) }
}

spec fn holds(holders: Map<Clue, List<Int>>, clue: Clue, at: Int) -> Bool {
  holders.get(clue) is some(positions) and positions.has(at)
}

spec fn files_clues(holders: Map<Clue, List<Int>>, names: [Name]) -> Bool {
  every at, name in names {
    every clue: Clue {
      if is_filed_under(name, clue) { holds(holders, clue, at) }
    }
  }
}

spec fn files_codes(holders: Map<Text, List<Int>>, names: [Name]) -> Bool {
  every at, name in names {
    every stem in name.stems { files_code(holders, stem, at) }
  }
}

spec fn files_code(holders: Map<Text, List<Int>>, stem: Stem, at: Int) -> Bool {
  code = stem.code else return true
  holders.get(code) is some(positions) and positions.has(at)
}

spec fn is_clue(clue: Clue, name: Name, with_every_code: Bool) -> Bool {
  opaque

  (any key in name.keys { clue == key.bytes })
    or (any key in name.gapless_keys { clue == key.bytes })
    or any stem in name.stems { is_stem_clue(clue, stem, with_every_code) }
}

spec fn is_stem_clue(clue: Clue, stem: Stem, with_every_code: Bool) -> Bool {
  is_code = stem.code is some(code)
    and clue == code.bytes
    and (with_every_code or stem.direction is :absent)
  is_code
    or clue == stem.either_meaning.bytes
    or clue == stem.literal.bytes
    or (any form in stem.cardinal_forms { clue == form.bytes })
    or is_spelling(clue, stem.written)
    or is_spelling(clue, stem.spoken)
}

spec fn is_spelling(clue: Clue, word: [u8]) -> Bool {
  clue == word or any at in 0..word.size { clue == word[..at] + word[at + 1..] }
}

// A name's own clues lead to each look-alike, unless it only sounds like that one's direction.
proof fn look_alike_is_found(a: Name, b: Name) {
  claim if likeness.resembles(a, b) { leads_to(a, b) or may_sound_like_direction(a, b) }

  gapless_match_leads(a, b)
  prove every ours in a.stems {
    every theirs in b.stems {
      if likeness.reason_for(ours, theirs, a.has_direction and b.has_direction) is not none {
        leads_to(a, b) or may_sound_like_direction(a, b)
      }
    }
  } by {
    stems_lead(a, b, ours, theirs)
  }
}

spec fn may_sound_like_direction(a: Name, b: Name) -> Bool {
  not a.has_direction and any ours in a.stems {
    any theirs in b.stems { ours.code is not none and ours.code == theirs.code }
  }
}

proof fn gapless_match_leads(a: Name, b: Name) {
  claim if likeness.match_without_gaps(a, b) { leads_to(a, b) }

  if a.gapless_keys.first_where(key => b.gapless_keys.has(key)) is some(key) {
    clue_leads(a, b, key.bytes)
  }
}

proof fn stems_lead(a: Name, b: Name, ours: Stem, theirs: Stem) {
  require a.stems.has(ours) and b.stems.has(theirs)
  require likeness.reason_for(ours, theirs, a.has_direction and b.has_direction) is not none
  claim leads_to(a, b) or may_sound_like_direction(a, b)

  clue = shared_clue(ours, theirs)
  prove is_stem_clue(clue, ours, true) and is_stem_clue(clue, theirs, true)
  if is_stem_clue(clue, theirs, not b.has_direction) { clue_leads(a, b, clue) }
}

spec fn shared_clue(a: Stem, b: Stem) -> Clue {
  if a.either_meaning == b.either_meaning { return a.either_meaning.bytes }
  if a.literal == b.literal { return a.literal.bytes }
  if a.cardinal_forms.first_where(form => b.cardinal_forms.has(form)) is some(form) {
    return form.bytes
  }

  shared_spelling(a.written, b.written)
    else shared_spelling(a.spoken, b.spoken)
    else (a.code else "").bytes
}

spec fn shared_spelling(a: [u8], b: [u8]) -> Clue? {
  claim if result is some(clue) { is_spelling(clue, a) and is_spelling(clue, b) }

  if a == b { return a }
  if not are_one_apart(a, b) { return none }
  if a.size != b.size {
    return if a.size < b.size { a } else { b }
  }

  at = letters.first_difference(a, b)
  a[..at] + a[at + 1..]
}

proof fn clue_leads(a: Name, b: Name, clue: Clue) {
  require is_clue(clue, a, true) and is_filed_under(b, clue)
  claim leads_to(a, b)
}
