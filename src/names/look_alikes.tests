import ./sample_lists { NameSeed, drawn_list, slow_search, varied_list }

fn check_against_every_pair(names: [Name]) {
  found = find(names)
  expect found.size == names.size
  for at, name in names {
    expect found[at].list().map(other => Int(other))
      == slow_search(names, name).filter(other => other != at)
  }
}

test "it finds just what comparing every pair would" { check_against_every_pair(varied_list()) }

test "and so it does on any list" (seeds: List<NameSeed>) {
  check_against_every_pair(drawn_list(seeds))
}
