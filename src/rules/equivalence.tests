import ./renumbering

test "a course leads one way to those that no chain comes back from, whatever the dates" {
  dated = Equivalence { course: "B", counts_as: "C", taken_from: 500, taken_until: 500 }
  links = renumbering.links_for("A", "B", 100) + [dated] + renumbering.links_for("C", "D", 200)
  chains = Chains(links)
  expect chains.reach_of("A").one_way.keys().join(" ") == "C D"
  expect chains.reach_of("C").one_way.is_empty()
}
