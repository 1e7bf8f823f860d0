// Why look_alikes.stet finds just the pairs that resemble each other. Two names do so just when
// they match in some field, and the excerpts from that field show whether they do.
part of look_alikes

pub spec fn are_alike(names: [Name], i: Int, j: Int) -> Bool {
  opaque

  0 <= i < names.size and 0 <= j < names.size and i != j and likeness.resembles(names[i], names[j])
}

spec fn are_close(a: [u8], b: [u8]) -> Bool {
  opaque

  a == b or are_one_apart(a, b)
}

// ## Fields

spec fn is_part(name: Name, field: Field, letters: [u8], part: DirectionPart) -> Bool {
  match field {
    :keys => part is :absent and any key in name.keys { letters == key.bytes }
    :gapless_keys => part is :absent and any key in name.gapless_keys { letters == key.bytes }
    else => any stem in name.stems {
      part == stem.direction and is_stem_part(stem, field, letters)
    }
  }
}

spec fn is_stem_part(stem: Stem, field: Field, letters: [u8]) -> Bool {
  match field {
    :keys | :gapless_keys => false
    :either_meaning => letters == stem.either_meaning.bytes
    :literal => letters == stem.literal.bytes
    :cardinal_forms => any form in stem.cardinal_forms { letters == form.bytes }
    :code => stem.code is some(code) and letters == code.bytes
    :written => letters == stem.written.bytes
    :spoken => letters == stem.spoken.bytes
  }
}

spec fn is_excerpt(names: [Name], field: Field, excerpt: Excerpt) -> Bool {
  opaque

  excerpt.at < names.size
    and excerpt.bearing.has_direction == names[excerpt.at].has_direction
    and is_part(names[excerpt.at], field, excerpt.letters, excerpt.bearing.part)
}

spec fn are_matching(x: Excerpt, y: Excerpt, field: Field) -> Bool {
  if field is :written | :spoken { are_close(x.letters, y.letters) } else { x.letters == y.letters }
}

spec fn match_in(names: [Name], field: Field, i: Int, j: Int) -> Bool {
  opaque

  any x: Excerpt {
    any y: Excerpt {
      is_excerpt(names, field, x)
        and is_excerpt(names, field, y)
        and is_link(x, y, field, i, j)
        and are_matching(x, y, field)
    }
  }
}

proof fn fields_decide(names: [Name]) {
  claim every i in 0..names.size {
    every j: Int {
      are_alike(names, i, j) == (i != j and any field in Field.all { match_in(names, field, i, j) })
    }
  } by {
    if 0 <= j < names.size and likeness.resembles(names[i], names[j]) {
      look_alikes_match(names, i, j)
    }
  }
}

proof fn look_alikes_match(names: [Name], i: Size, j: Size) {
  require i < names.size and j < names.size and likeness.resembles(names[i], names[j])
  claim any field in Field.all { match_in(names, field, i, j) }

  (a, b) = (names[i], names[j])
  if a.keys.first_where(key => b.keys.has(key)) is some(key) {
    parts_match(names, :keys, i, j, (key.bytes, :absent), (key.bytes, :absent))
  } else if a.gapless_keys.first_where(key => b.gapless_keys.has(key)) is some(key) {
    parts_match(names, :gapless_keys, i, j, (key.bytes, :absent), (key.bytes, :absent))
  } else {
    prove every ours in a.stems {
      every theirs in b.stems {
        if likeness.reason_for(ours, theirs, a.has_direction and b.has_direction) is not none {
          any field in Field.all { match_in(names, field, i, j) }
        }
      }
    } by {
      stems_match(names, i, j, ours, theirs)
    }
  }
}

proof fn stems_match(names: [Name], i: Size, j: Size, a: Stem, b: Stem) {
  require i < names.size and j < names.size and names[i].stems.has(a) and names[j].stems.has(b)
  require likeness.reason_for(a, b, names[i].has_direction and names[j].has_direction) is not none
  claim any field in Field.all { match_in(names, field, i, j) }

  (field, ours, theirs) = matching_parts(a, b)
  parts_match(names, field, i, j, (ours, a.direction), (theirs, b.direction))
}

spec fn matching_parts(a: Stem, b: Stem) -> (Field, [u8], [u8]) {
  if a.either_meaning == b.either_meaning {
    return (:either_meaning, a.either_meaning.bytes, b.either_meaning.bytes)
  }

  if a.literal == b.literal { return (:literal, a.literal.bytes, b.literal.bytes) }
  if a.cardinal_forms.first_where(form => b.cardinal_forms.has(form)) is some(form) {
    return (:cardinal_forms, form.bytes, form.bytes)
  }

  if are_close(a.written, b.written) { return (:written, a.written.bytes, b.written.bytes) }
  if are_close(a.spoken, b.spoken) { return (:spoken, a.spoken.bytes, b.spoken.bytes) }
  (:code, (a.code else "").bytes, (b.code else "").bytes)
}

proof fn parts_match(
  names: [Name],
  field: Field,
  i: Size,
  j: Size,
  ours: ([u8], DirectionPart),
  theirs: ([u8], DirectionPart),
) {
  require i < names.size and j < names.size

  spec x = Excerpt {
    letters: ours.0,
    at: i,
    bearing: Bearing { part: ours.1, has_direction: names[i].has_direction },
  }

  spec y = Excerpt {
    letters: theirs.0,
    at: j,
    bearing: Bearing { part: theirs.1, has_direction: names[j].has_direction },
  }

  require is_excerpt(names, field, x) and is_excerpt(names, field, y)
  require counts(field, x.bearing, y.bearing) and are_matching(x, y, field)

  claim Field.all.has(field) and match_in(names, field, i, j)
}

// ## Excerpts

spec fn is_link(x: Excerpt, y: Excerpt, field: Field, i: Int, j: Int) -> Bool {
  x.at == i and y.at == j and counts(field, x.bearing, y.bearing)
}

spec fn has_link(all: [Excerpt], field: Field, i: Int, j: Int) -> Bool {
  any x in all {
    any y in all { is_link(x, y, field, i, j) }
  }
}

spec fn has_equal(all: [Excerpt], field: Field, i: Int, j: Int) -> Bool {
  opaque

  any x in all {
    any y in all { is_link(x, y, field, i, j) and x.letters == y.letters }
  }
}

spec fn is_partner(same: [Excerpt], field: Field, bearing: Bearing, j: Int) -> Bool {
  any y in same { y.at == j and counts(field, bearing, y.bearing) }
}

spec fn close_from(x: Excerpt, y: Excerpt, start: Int) -> Bool {
  are_close(tail(x.letters, start), tail(y.letters, start))
}

spec fn share_letter(x: Excerpt, y: Excerpt, start: Int) -> Bool {
  x.letters.get(start) is not none and x.letters.get(start) == y.letters.get(start)
}

spec fn has_close(all: [Excerpt], field: Field, start: Int, i: Int, j: Int) -> Bool {
  opaque

  any x in all {
    any y in all { is_link(x, y, field, i, j) and close_from(x, y, start) }
  }
}

// The close excerpts that part at this letter, or end there.
spec fn has_parting(all: [Excerpt], field: Field, start: Int, i: Int, j: Int) -> Bool {
  opaque

  any x in all {
    any y in all {
      is_link(x, y, field, i, j) and close_from(x, y, start) and not share_letter(x, y, start)
    }
  }
}

spec fn are_groups(groups: [List<Excerpt>], all: [Excerpt], start: Int) -> Bool {
  (every group in groups {
    every x in group {
      all.has(x) and every y in group { share_letter(x, y, start) }
    }
  })
    and every x in all {
      every y in all {
        if share_letter(x, y, start) {
          any group in groups { group.has(x) and group.has(y) }
        }
      }
    }
}

spec fn tails_meet(x: Excerpt, y: Excerpt, start: Int) -> Bool {
  (a, b) = (tail(x.letters, start), tail(y.letters, start))
  (a_rest, b_rest) = (tail(x.letters, start + 1), tail(y.letters, start + 1))
  a == b or a == b_rest or a_rest == b or a_rest == b_rest
}

proof fn groups_decide(all: [Excerpt], groups: [List<Excerpt>], field: Field, start: Size) {
  require are_groups(groups, all, start)
  claim every i: Int {
    every j: Int {
      is_in_group = any at in 0..groups.size { has_close(groups[at], field, start + 1, i, j) }
      has_close(all, field, start, i, j) == (has_parting(all, field, start, i, j) or is_in_group)
    }
  }

  prove every x in all {
    every y in all {
      if share_letter(x, y, start) { close_from(x, y, start) == close_from(x, y, start + 1) }
    }
  }
}

proof fn tails_decide(all: [Excerpt], tails: [Excerpt], field: Field, start: Size) {
  require every it in tails {
    any x in all { it == x.from(start) or it == x.from(start + 1) }
  }

  require every x in all { tails.has(x.from(start)) and tails.has(x.from(start + 1)) }
  claim every i: Int {
    every j: Int {
      if has_equal(tails, field, i, j) {
        has_close(all, field, start, i, j)
      } else {
        not has_parting(all, field, start, i, j)
      }
    }
  }

  prove every x in all {
    every y in all {
      if tails_meet(x, y, start) {
        close_from(x, y, start)
      } else {
        share_letter(x, y, start) or not close_from(x, y, start)
      }
    }
  }
}
