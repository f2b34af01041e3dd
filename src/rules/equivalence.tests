fn names(course: Str, on: Day, links: [Equivalence]) -> Text {
  names_of(course, on, links.group_by(link => copy link.course)).join(" ")
}

test "an equivalence goes one way, and covers both of its days" {
  links = [Equivalence { course: "A", counts_as: "B", taken_from: 100, taken_until: 200 }]
  expect names("A", each(Day(100), Day(200)), links) == "A B"
  expect names("A", each(Day(99), Day(201)), links) == "A"
  expect names("B", 150, links) == "B"
}

test "a course that's renumbered twice counts under each of its numbers" {
  links = renumbering("A", "B", 100) + renumbering("B", "C", 200)
  expect names("A", 99, links) == "A B C"
  expect names("B", 100, links) == "B A C"
  expect names("C", 200, links) == "C B A"
  expect names("A", 100, links) == "A"
}

test "two courses that are merged into one don't count as each other" {
  links = renumbering("A", "C", 100) + renumbering("B", "C", 100)
  expect names("A", 50, links) == "A C"
}

test "a course leads one way to those that no chain comes back from, whatever the dates" {
  dated = Equivalence { course: "B", counts_as: "C", taken_from: 500, taken_until: 500 }
  links = renumbering("A", "B", 100) + [dated] + renumbering("C", "D", 200)
  chains = Chains(links)
  expect chains.reach_of("A").one_way.keys().join(" ") == "C D"
  expect chains.reach_of("C").one_way.is_empty()
}

test "a link leads one way unless it's on a circle" {
  links = ["AB", "BC", "CA", "CD", "AE", "ED", "DF", "FD"].map(pair => {
    Equivalence { course: pair[..1], counts_as: pair[1..], taken_from: none, taken_until: none }
  })

  expect are_one_way(links) == [false, false, false, true, true, true, false, false]
  expect are_one_way([]) == []
}

test "the courses of any links can be ranked" (pairs: List<(u8, u8)>) {
  links = pairs.map(((from, to)) => {
    Equivalence { course: "{from % 9}", counts_as: "{to % 9}", taken_from: none, taken_until: none }
  })

  chains = Chains(links)
  expect are_one_way(links)
    == links.map(link => chains.reach_of(link.course).one_way.has(link.counts_as))
}

test "a circle of equivalences ends" {
  links = [("A", "B"), ("B", "A")].map(((course, counts_as)) => {
    Equivalence { course, counts_as, taken_from: none, taken_until: none }
  })

  expect names("A", 0, links) == "A B"
}
