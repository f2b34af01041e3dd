test "a link leads one way unless it's on a circle" {
  links = ["AB", "BC", "CA", "CD", "AE", "ED", "DF", "FD"].map(pair => {
    Equivalence { course: pair[..1], counts_as: pair[1..], taken_from: none, taken_until: none }
  })

  expect are_one_way(links) == [false, false, false, true, true, true, false, false]
  expect are_one_way([]) == []
}

test "the courses of any links can be ranked" (pairs: List<(u8, u8)>) {
  links = pairs.map(((from, to)) => {
    Equivalence { course: "{from % 9}", counts_as: "{to % 9}", taken_from: none, taken_until: none }
  })

  chains = Chains(links)
  expect are_one_way(links)
    == links.map(link => chains.reach_of(link.course).one_way.has(link.counts_as))
}
