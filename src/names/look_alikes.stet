// Compares a whole list with itself, for the Streets page. To try one name against a list, see
// directory.stet. Thousands of streets may all resemble each other, so this never takes them a pair
// at a time. It gathers the names that share an excerpt, and marks them all at once, with a bit for
// each pair.
part look_alikes_proof

import bitset { BitSet }
import /share/letters { are_one_apart }
import ./likeness
import ./reading { Name }
import ./stemming { DirectionPart, Stem }

// The parts of a name that are compared, each with the same part of another.
type Field =
  | keys
  | gapless_keys
  | either_meaning
  | literal
  | cardinal_forms
  | code
  | written
  | spoken

// How a name's direction bears on one of its excerpts.
data Bearing { part: DirectionPart, has_direction: Bool }

// Some letters from the name that's at this position in the list.
data Excerpt { letters: [u8], at: Size, bearing: Bearing }

// Returns, for each name, the positions of the others that it resembles.
pub fn find(names: [Name]) -> List<BitSet> {
  // It finds just what comparing every pair would.
  claim result.size == names.size
  claim every at, alike in result {
    every other: Int { alike.has(other) == are_alike(names, at, other) }
  }

  var found = List.filled(names.size, BitSet())
  for done, field in Field.all {
    invariant every i in 0..names.size {
      every j: Int {
        i == j
          or found[i].has(j) == any earlier in Field.all[..done] { match_in(names, earlier, i, j) }
      }
    }

    mark_by(edit found, names, field)
  }

  proof fields_decide(names)
  for at, edit alike in found { alike.remove(at) }

  found
}

fn mark_by(edit found: List<BitSet>, names: [Name], field: Field) {
  claim found.size == old found.size
  claim every i in 0..found.size {
    every j: Int {
      i == j or found[i].has(j) == ((old found)[i].has(j) or match_in(names, field, i, j))
    }
  }

  all = excerpts(names, field)
  if field is :written | :spoken {
    mark_close(edit found, all, field, 0)
  } else {
    mark_equal(edit found, all, field)
  }
}

fn excerpts(names: [Name], field: Field) -> List<Excerpt> {
  claim every excerpt: Excerpt { result.has(excerpt) == is_excerpt(names, field, excerpt) }

  var all = List<Excerpt>()
  for at, name in names {
    all.append(parts_of(name, field).map(((letters, part)) => {
      Excerpt { letters, at, bearing: Bearing { part, has_direction: name.has_direction } }
    }))
  }

  all
}

fn parts_of(name: Name, field: Field) -> List<([u8], DirectionPart)> {
  claim every it: ([u8], DirectionPart) { result.has(it) == is_part(name, field, it.0, it.1) }

  var parts = List<([u8], DirectionPart)>()
  if field is :keys | :gapless_keys {
    for key in if field is :keys { name.keys[..] } else { name.gapless_keys[..] } {
      parts.push((key.bytes, :absent))
    }

    return parts
  }

  for stem in name.stems {
    match field {
      :keys | :gapless_keys => {}
      :either_meaning => parts.push((stem.either_meaning.bytes, stem.direction))
      :literal => parts.push((stem.literal.bytes, stem.direction))
      :cardinal_forms => for form in stem.cardinal_forms {
        parts.push((form.bytes, stem.direction))
      }
      :code => if stem.code is some(code) { parts.push((code.bytes, stem.direction)) }
      :written => parts.push((stem.written.bytes, stem.direction))
      :spoken => parts.push((stem.spoken.bytes, stem.direction))
    }
  }

  parts
}

// Marks the names whose excerpts are the same or one letter apart, from the letter at `start` on.
// Two such excerpts either share that letter and go on alike, or match once it's dropped from one
// or both.
// allow(may-not-terminate): each call starts a letter further on, and a name has few.
fn mark_close(edit found: List<BitSet>, take all: List<Excerpt>, field: Field, start: Size) {
  claim found.size == old found.size
  claim every i in 0..found.size {
    every j: Int {
      i == j or found[i].has(j) == ((old found)[i].has(j) or has_close(old all, field, start, i, j))
    }
  }

  if all.size < 2 { return }

  mark_if_parting(edit found, all, field, start)
  spec whole = all
  groups = by_letter(all, start)
  proof groups_decide(whole, groups, field, start)
  for group in take groups { mark_close(edit found, group, field, start + 1) }
}

// Most of the time all the excerpts share the letter, and then there's nothing to do for it.
fn mark_if_parting(edit found: List<BitSet>, all: [Excerpt], field: Field, start: Size) {
  claim found.size == old found.size
  claim every i in 0..found.size {
    every j: Int {
      was = (old found)[i].has(j)
      i == j
        or if found[i].has(j) {
          was or has_close(all, field, start, i, j)
        } else {
          not was and not has_parting(all, field, start, i, j)
        }
    }
  }

  first = all[0].letters.get(start)
  if first is not none and all.all(excerpt => excerpt.letters.get(start) == first) { return }

  tails = all.map(excerpt => excerpt.from(start)) + all.map(excerpt => excerpt.from(start + 1))
  proof tails_decide(all, tails, field, start)
  mark_equal(edit found, tails, field)
}

fn Excerpt.from(self, start: Int) -> Excerpt { Excerpt { ..self, letters: tail(@letters, start) } }

fn tail(word: [u8], start: Int) -> [u8] {
  if 0 <= start <= word.size { word[start..] } else { [] }
}

// Leaves out the excerpts that end before `start`.
fn by_letter(take all: List<Excerpt>, start: Size) -> List<List<Excerpt>> {
  claim are_groups(result, old all, start)

  all
    .filter(excerpt => start < excerpt.letters.size)
    .group_by(excerpt => excerpt.letters.get(start))
    .values()
}

fn mark_equal(edit found: List<BitSet>, all: [Excerpt], field: Field) {
  claim found.size == old found.size
  claim every i in 0..found.size {
    every j: Int {
      i == j or found[i].has(j) == ((old found)[i].has(j) or has_equal(all, field, i, j))
    }
  }

  groups = all.group_by(excerpt => excerpt.letters)
  for _, same in groups {
    invariant every i in 0..found.size {
      every j: Int {
        is_new = any letters, group in groups {
          not _rest.has(letters) and has_link(group, field, i, j)
        }

        i == j or found[i].has(j) == ((old found)[i].has(j) or is_new)
      }
    }

    mark_all(edit found, same, field)
  }
}

fn mark_all(edit found: List<BitSet>, same: [Excerpt], field: Field) {
  claim found.size == old found.size
  claim every i in 0..found.size {
    every j: Int {
      i == j or found[i].has(j) == ((old found)[i].has(j) or has_link(same, field, i, j))
    }
  }

  if same.size < 2 { return }

  var alike = Map<Bearing, BitSet>()
  for done, excerpt in same {
    invariant every bearing, positions in alike {
      every j: Int { positions.has(j) == is_partner(same, field, bearing, j) }
    }

    invariant every i in 0..found.size {
      every j: Int {
        is_new = any x in same[..done] { x.at == i and is_partner(same, field, x.bearing, j) }
        found[i].has(j) == ((old found)[i].has(j) or is_new)
      }
    }

    if not alike.has(excerpt.bearing) {
      alike[excerpt.bearing] = partners(same, field, excerpt.bearing)
    }

    found[excerpt.at].add_all(alike[excerpt.bearing])
  }
}

fn partners(same: [Excerpt], field: Field, bearing: Bearing) -> BitSet {
  claim every j: Int { result.has(j) == is_partner(same, field, bearing, j) }

  BitSet.of(same.filter(other => counts(field, bearing, other.bearing)).map(other => other.at))
}

// Whether a shared excerpt makes a clash, as `likeness.reason_for` has it.
fn counts(field: Field, a: Bearing, b: Bearing) -> Bool {
  parts = [a.part, b.part]
  if parts.has(:leftover) and not parts.has(:absent) { return false }
  field is not :code or parts == [:absent, :absent] or not (a.has_direction and b.has_direction)
}
