// What it means for the Streets page to name a street's first three look-alikes.
part of streets

spec fn names_first_look_alikes(listed: [ListedStreet]) -> Bool {
  names = listed.map(street => Name(street.name))
  every at, street in listed { are_first_look_alikes(street.look_alikes, names, at) }
}

spec fn are_first_look_alikes(shown: [Text], names: [Name], at: Int) -> Bool {
  opaque

  any positions: [Size] {
    are_first_three(positions, names, at) and shown == positions.map(other => names[other].text)
  }
}

// Each is a look-alike of the name at `at`. They come in the list's order, each once, and one is
// left out only if three come before it.
spec fn are_first_three(positions: [Size], names: [Name], at: Int) -> Bool {
  positions.size <= 3
    and is_ascending(positions)
    and (every other in positions { are_alike(names, at, other) })
    and every other in 0..names.size {
      if are_alike(names, at, other) and not positions.has(other) {
        positions.size == 3 and every shown in positions { shown < other }
      }
    }
}

spec fn is_ascending(positions: [Size]) -> Bool {
  every i in 1..positions.size { positions[i - 1] < positions[i] }
}
