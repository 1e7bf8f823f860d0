import ./sample_lists { NameSeed, drawn_list, slow_search, varied_list }

fn check_against_every_pair(names: [Name]) {
  filed = Directory(names)
  for name in names {
    expect filed.resembling(name).sorted() == slow_search(names, name)
  }
}

test "it finds just what comparing every pair would" { check_against_every_pair(varied_list()) }

test "and so it does on any list" (seeds: List<NameSeed>) {
  check_against_every_pair(drawn_list(seeds))
}
