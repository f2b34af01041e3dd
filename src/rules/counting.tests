fn names(course: Str, on: Day, links: [Equivalence]) -> Text {
  names_of(course, on, index_of(links)).join(" ")
}

test "an equivalence goes one way, and covers both of its days" {
  links = [Equivalence { course: "A", counts_as: "B", taken_from: 100, taken_until: 200 }]
  expect names("A", each(Day(100), Day(200)), links) == "A B"
  expect names("A", each(Day(99), Day(201)), links) == "A"
  expect names("B", 150, links) == "B"
}

test "a course that's renumbered twice counts under each of its numbers" {
  links = renumbering.links_for("A", "B", 100) + renumbering.links_for("B", "C", 200)
  expect names("A", 99, links) == "A B C"
  expect names("B", 100, links) == "B A C"
  expect names("C", 200, links) == "C B A"
  expect names("A", 100, links) == "A B C"
}

test "two courses that are merged into one don't count as each other" {
  links = renumbering.links_for("A", "C", 100) + renumbering.links_for("B", "C", 100)
  expect names("A", 50, links) == "A C"
}

test "a circle of equivalences ends" {
  links = [("A", "B"), ("B", "A")].map(((course, counts_as)) => {
    Equivalence { course, counts_as, taken_from: none, taken_until: none }
  })

  expect names("A", 0, links) == "A B"
}

test "a chain keeps its heading through a plain renumbering" {
  links = [("A", "C"), ("B", "C"), ("C", "D"), ("D", "E"), ("D", "F")].flat_map(
    ((was, now)) => renumbering.links_for(was, now, 100)
  )

  expect names("A", 0, links) == "A C D E F"
  expect names("E", 0, links) == "E D C A B"
}

test "a course that's reached with two headings is named once, and followed with each" {
  links = [("A", "C"), ("B", "C"), ("A", "D"), ("C", "D"), ("C", "E")].flat_map(
    ((was, now)) => renumbering.links_for(was, now, 100)
  )
  direct = Equivalence { course: "A", counts_as: "C", taken_from: none, taken_until: none }

  expect names("A", 0, links) == "A C D E"
  expect names("A", 0, links + [direct]) == "A C D E B"
}
