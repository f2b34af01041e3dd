// Lemmas for the proofs in counting.stet. One that takes a `count` goes through that many stops,
// in the order that they were found.
part of counting

// A chain that holds in one term is a chain whatever the dates.
pub proof fn names_are_on_chains(
  names: [Text],
  course: Text,
  term_starts_on: Day,
  links: [Equivalence],
) {
  require are_names_of(names, course, term_starts_on, links)
  claim names.has(course) and every name in names { equivalence.has_chain(course, name, links) }

  prove every stops: [Stop] {
    if are_stops_of(stops, course, term_starts_on, links) {
      every stop in stops { equivalence.has_chain(course, stop.course, links) }
    }
  } by {
    stops_are_on_chains(stops, course, term_starts_on, links, stops.size)
  }
}

proof fn stops_are_on_chains(
  stops: [Stop],
  course: Text,
  term_starts_on: Day,
  links: [Equivalence],
  count: Int,
) {
  require are_stops_of(stops, course, term_starts_on, links), 0 <= count <= stops.size
  decreases count
  claim every at in 0..count { equivalence.has_chain(course, stops[at].course, links) }

  if count == 0 { return }
  stops_are_on_chains(stops, course, term_starts_on, links, count - 1)
  last = stops[count - 1]
  prove every earlier in 0..count - 1 {
    if leads(stops[earlier], last, term_starts_on, links) {
      equivalence.has_chain(course, last.course, links)
    }
  } by {
    equivalence.link_is_a_chain(stops[earlier].course, last.course, links)
    equivalence.chains_join(course, stops[earlier].course, last.course, links)
  }
}

proof fn stops_include(
  many: [Stop],
  course: Text,
  few: [Stop],
  reached: Text,
  term_starts_on: Day,
  links: [Equivalence],
  count: Int,
) {
  require are_stops_of(many, course, term_starts_on, links),
    are_stops_of(few, reached, term_starts_on, links)
  require many.has(Stop { course: reached, heading: :either }), 0 <= count <= few.size
  decreases count
  claim every at in 0..count { many.has(few[at]) }

  if count > 0 {
    stops_include(many, course, few, reached, term_starts_on, links, count - 1)
  }
}

proof fn renumbering_adds_all_names(
  link: Equivalence,
  own_names: [Text],
  other_names: [Text],
  term_starts_on: Day,
  links: [Equivalence],
) {
  require links.has(link), renumbering.kind_of(link, links) is :renumbered
  require are_names_of(own_names, link.course, term_starts_on, links)
  require are_names_of(other_names, link.counts_as, term_starts_on, links)
  claim every name in other_names { own_names.has(name) }

  prove every many: [Stop] {
    every few: [Stop] {
      if are_stops_of(many, link.course, term_starts_on, links)
          and are_stops_of(few, link.counts_as, term_starts_on, links) {
        every stop in few { many.has(stop) }
      }
    }
  } by {
    stops_include(many, link.course, few, link.counts_as, term_starts_on, links, few.size)
  }
}

// The stop is at the part. Or it's at the whole, with a heading that bars the way to other parts.
spec fn is_in_part(
  stop: Stop,
  part_code: Text,
  whole: Text,
  is_merge: Bool,
  links: [Equivalence],
) -> Bool {
  inward = if is_merge { Heading.forward } else { Heading.back }
  has_one_part = every link in links {
    if link.course == whole { link.counts_as == part_code }
  }

  has_part = any link in links { link.course == part_code and link.counts_as == whole }
  stop.course == part_code
    or (stop.course == whole and has_part and (stop.heading == inward or has_one_part))
}

proof fn stops_stay_in_part(
  stops: [Stop],
  part_code: Text,
  whole: Text,
  is_merge: Bool,
  term_starts_on: Day,
  links: [Equivalence],
  count: Int,
) {
  require are_one_merge_or_split(links, whole, is_merge), part_code != whole
  require are_stops_of(stops, part_code, term_starts_on, links), 0 <= count <= stops.size
  decreases count
  claim every at in 0..count { is_in_part(stops[at], part_code, whole, is_merge, links) }

  if count == 0 { return }
  stops_stay_in_part(stops, part_code, whole, is_merge, term_starts_on, links, count - 1)
}
