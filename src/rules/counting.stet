// Which other courses a completed course counts as, in the term when it was taken.
part proofs/counting

import graph
import ./days { Day }
import ./equivalence { Equivalence }
import ./renumbering { Kind }

// Which way a chain may still follow merges and splits. One that could turn round would go from a
// part, through the whole, to another part.
type Heading = either | forward | back

// Where a chain has got to.
data Stop { course: Text, heading: Heading }

// The rule, for claims. The link takes a chain from one stop to the other, in that term.
spec fn crosses(link: Equivalence, from: Stop, to: Stop, term_starts_on: Day, kind: Kind) -> Bool {
  is_in_force = (if link.taken_from is some(first) { first <= term_starts_on })
    and (if link.taken_until is some(last) { term_starts_on <= last })

  link.course == from.course and link.counts_as == to.course and match kind {
    :renumbered => to.heading == from.heading
    :forward => from.heading is not :back and to.heading is :forward
    :back => from.heading is not :forward and to.heading is :back
    :one_way => is_in_force and to.heading is :either
    :two_way => is_in_force and to.heading == from.heading
  }
}

spec fn leads(from: Stop, to: Stop, term_starts_on: Day, links: [Equivalence]) -> Bool {
  opaque

  any link in links {
    crosses(link, from, to, term_starts_on, renumbering.kind_of(link, links))
  }
}

// For claims. These are all the stops of the chains from the course, and no others.
spec fn are_stops_of(
  stops: [Stop],
  course: Text,
  term_starts_on: Day,
  links: [Equivalence],
) -> Bool {
  opaque

  start = Stop { course, heading: :either }
  leaves_none_out = every from in stops {
    every to: Stop {
      if leads(from, to, term_starts_on, links) { stops.has(to) }
    }
  }

  adds_none = every at, stop in stops {
    stop == start or any earlier in 0..at { leads(stops[earlier], stop, term_starts_on, links) }
  }

  stops.has(start) and leaves_none_out and adds_none
}

spec fn are_courses_of(names: [Text], stops: [Stop]) -> Bool {
  (every stop in stops { names.has(stop.course) }) and every name in names {
    any stop in stops { stop.course == name }
  }
}

// The rule, for claims. The names are the course and all that a chain of these links leads to from
// it in that term.
pub spec fn are_names_of(
  names: [Text],
  course: Text,
  term_starts_on: Day,
  links: [Equivalence],
) -> Bool {
  opaque

  any stops: [Stop] {
    are_stops_of(stops, course, term_starts_on, links) and are_courses_of(names, stops)
  }
}

pub data Step { link: Equivalence, kind: Kind }

// The steps that start at each course.
pub type Index = Map<Text, List<Step>>

// For claims. It has each of the links under its own course, with its kind, and no others.
pub spec fn is_index_of(index: Index, links: [Equivalence]) -> Bool {
  leaves_none_out = every link in links {
    index.get(link.course) is some(own) and any step in own { step.link == link }
  }

  leaves_none_out and every course, own in index {
    every step in own {
      step.link.course == course
        and links.has(step.link)
        and step.kind == renumbering.kind_of(step.link, links)
    }
  }
}

pub fn index_of(links: [Equivalence]) -> Index {
  claim is_index_of(result, links)

  kinds = renumbering.kinds_of(links)
  steps = List.filled_by(links.size, at => Step { link: links[at], kind: kinds[at] })
  prove every at, link in links { steps[at].link == link and steps.has(steps[at]) }
  steps.group_by(step => copy step.link.course)
}

// The course itself, and then each that it counts as, nearest first.
pub fn names_of(course: Text, term_starts_on: Day, index: Index) -> List<Text> {
  claim result.has(course)
  claim every links: List<Equivalence> {
    if is_index_of(index, links) { are_names_of(result, course, term_starts_on, links) }
  }

  start = Stop { course, heading: :either }
  stops = graph.reachable([start], stop => next_stops(stop, term_starts_on, index))
  prove every stop in stops.keys() {
    every next in next_stops(stop, term_starts_on, index) { stops.keys().has(next) }
  }

  prove every links: List<Equivalence> {
    if is_index_of(index, links) { are_stops_of(stops.keys(), course, term_starts_on, links) }
  }

  courses_of(stops)
}

fn courses_of(stops: Set<Stop>) -> List<Text> {
  claim are_courses_of(result, stops.keys())

  var courses = Set<Text>()
  for stop in stops { courses.add(stop.course) }
  courses.keys()
}

fn next_stops(from: Stop, term_starts_on: Day, index: Index) -> List<Stop> {
  claim every links: List<Equivalence> {
    every to: Stop {
      if is_index_of(index, links) { result.has(to) == leads(from, to, term_starts_on, links) }
    }
  }

  steps = index.get(from.course) else return []
  steps.filter_map(step => step.follow(from.heading, term_starts_on))
}

// Returns none if a chain with that heading can't take this step in that term.
fn Step.follow(self, heading: Heading, term_starts_on: Day) -> Stop? {
  claim every to: Stop {
    (result == some(to))
      == crosses(@link, Stop { course: @link.course, heading }, to, term_starts_on, @kind)
  }

  if @kind is :one_way | :two_way and not @link.covers(term_starts_on) { return none }
  Stop { course: @link.counts_as, heading: try heading_after(@kind, heading) }
}

table heading_after(kind: Kind, heading: Heading) -> Heading? {
  :renumbered or :two_way | _        => heading
  :one_way                | _        => :either
  :forward                | :back    => none
  :forward                | _        => :forward
  :back                   | :forward => none
  :back                   | _        => :back
}

// The rest of this file proves rules that README.md gives. The lemmas are in proofs/.

// Each of a renumbering's codes counts as the other in every term, whatever else is recorded.
pub proof fn renumbering_always_holds(
  names: [Text],
  course: Text,
  term_starts_on: Day,
  links: [Equivalence],
) {
  require are_names_of(names, course, term_starts_on, links)
  claim every other: Text {
    if renumbering.joins(course, other, links) { names.has(other) }
  }

  spec start = Stop { course, heading: :either }
  prove every link in links {
    if link.course == course
        and (renumbering.goes_to_new(link, links) or renumbering.goes_to_old(link, links)) {
      names.has(link.counts_as)
    }
  } by {
    prove leads(start, Stop { course: link.counts_as, heading: :either }, term_starts_on, links)
      or leads(start, Stop { course: link.counts_as, heading: :forward }, term_starts_on, links)
      or leads(start, Stop { course: link.counts_as, heading: :back }, term_starts_on, links)
  }
}

// Outside merges and splits, a course's old and new numbers count as the same courses in any term.
pub proof fn both_numbers_count_alike(
  to_new: Equivalence,
  to_old: Equivalence,
  old_names: [Text],
  new_names: [Text],
  term_starts_on: Day,
  links: [Equivalence],
) {
  require links.has(to_new), links.has(to_old), renumbering.is_pair(to_new, to_old)
  require not renumbering.is_merge_or_split(to_new.course, to_new.counts_as, links)
  require are_names_of(old_names, to_new.course, term_starts_on, links)
  require are_names_of(new_names, to_new.counts_as, term_starts_on, links)
  claim every name: Text { old_names.has(name) == new_names.has(name) }

  renumbering_adds_all_names(to_new, old_names, new_names, term_starts_on, links)
  renumbering_adds_all_names(to_old, new_names, old_names, term_starts_on, links)
}

// Where the links are one merge or one split, on any days, a part counts as no other part.
pub proof fn parts_stay_apart(
  part_code: Text,
  whole: Text,
  is_merge: Bool,
  names: [Text],
  term_starts_on: Day,
  links: [Equivalence],
) {
  require are_one_merge_or_split(links, whole, is_merge), part_code != whole
  require are_names_of(names, part_code, term_starts_on, links)
  claim every name in names { name == part_code or name == whole }

  prove every stops: [Stop] {
    if are_stops_of(stops, part_code, term_starts_on, links) {
      every stop in stops { stop.course == part_code or stop.course == whole }
    }
  } by {
    stops_stay_in_part(stops, part_code, whole, is_merge, term_starts_on, links, stops.size)
  }
}

// For claims. Each link is half of a renumbering to the whole, or else each is half of one from it.
pub spec fn are_one_merge_or_split(links: [Equivalence], whole: Text, is_merge: Bool) -> Bool {
  every link in links {
    (inward, outward) = (link.counts_as == whole, link.course == whole)
    inward != outward
      and if inward == is_merge {
        renumbering.goes_to_new(link, links)
      } else {
        renumbering.goes_to_old(link, links)
      }
  }
}
