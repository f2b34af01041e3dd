// Lemmas for the proofs in counting.stet. Each goes through the first `count` stops in order.
part of counting

proof fn stops_are_on_chains(
  stops: [Stop],
  course: Text,
  term_starts_on: Day,
  links: [Equivalence],
  count: Int,
) {
  require are_stops_of(stops, course, term_starts_on, links), 0 <= count <= stops.size
  decreases count
  claim every at in 0..count { equivalence.has_chain(course, stops[at].course, links) }

  if count == 0 { return }
  stops_are_on_chains(stops, course, term_starts_on, links, count - 1)
  last = stops[count - 1]
  prove every earlier in 0..count - 1 {
    if leads(stops[earlier], last, term_starts_on, links) {
      equivalence.has_chain(course, last.course, links)
    }
  } by {
    equivalence.link_is_a_chain(stops[earlier].course, last.course, links)
    equivalence.chains_join(course, stops[earlier].course, last.course, links)
  }
}
