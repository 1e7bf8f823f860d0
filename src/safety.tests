// Plays random histories against the server, and compares each approval with a plain model.
import random
import server/scenarios
import ./main { play }
import ./town { Town }

// The first is a street, and the rest are proposed.
const names: [Str] = ["Pine Road", "Vine Street", "Penny Lane", "Wine Court", "Pine Way", "Elm Way"]

// These were worked out by hand.
const alike: [(Int, Int)] = [(0, 1), (0, 2), (0, 3), (0, 4), (1, 3), (1, 4), (2, 4), (3, 4)]

test "a name is approved just when it has consent beside each listed look-alike" with scenarios {
  set_time_limit(2m)
  seed = each(1, 2, 3, 4)
  play(() => {
    town = Town([Text(names[0])])
    ids = names[1..].map(name => town.propose(name))
    var rng = random.new(seed), listed: List<Int> = [0], has_consent = Map<(Int, Int), Bool>()
    for _ in 0..80 {
      name = 1 + rng.below(ids.size)
      if listed.has(name) { continue }

      clashes = listed.filter(other => alike.has((min(name, other), max(name, other))))
      if clashes.is_empty() or rng.below(3) == 0 {
        may_pass = clashes.all(other => has_consent.get((name, other)) == true)
        expect may_pass != (town.approve(ids[name - 1]) fails _)
        if may_pass { listed.push(name) }
      } else {
        (other, consents) = (clashes[rng.below(clashes.size)], rng.below(4) > 0)
        if consents {
          town.consent(ids[name - 1], names[other])
        } else {
          town.object(ids[name - 1], names[other])
        }

        has_consent[(name, other)] = consents
      }
    }

    expect listed.size > 3
    expect town.street_names() == listed.map(name => Text(names[name])).sorted()
  })
}
