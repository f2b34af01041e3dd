// Equivalences, and where they lead whatever their dates. counting.stet has where they lead in one
// term.
part proofs/equivalence

import graph
import sql { Row }
import ./days { Day }

// `course` counts as `counts_as` if it was taken in a term that started between the two days. Both
// are included, and none means no limit. It says nothing of the other direction.
pub data Equivalence is Row { course: Text, counts_as: Text, taken_from: Day?, taken_until: Day? }

pub fn Equivalence.covers(self, term_starts_on: Day) -> Bool {
  (@taken_from else term_starts_on) <= term_starts_on <= (@taken_until else term_starts_on)
}

// The rule, for claims. A chain of links goes from one course to the other and none goes back,
// whatever their dates.
pub spec fn leads_one_way(from: Text, to: Text, links: [Equivalence]) -> Bool {
  has_chain(from, to, links) and not has_chain(to, from, links)
}

pub spec fn has_chain(from: Text, to: Text, links: [Equivalence]) -> Bool {
  opaque

  any steps: Steps { is_within(from, to, steps.count, links) }
}

// A proof's own count, which has no limit.
pub spec data Steps { count: Int }

pub spec fn is_within(from: Text, to: Text, steps: Int, links: [Equivalence]) -> Bool {
  decreases steps

  from == to
    or (steps > 0 and any link in links {
      link.course == from and is_within(link.counts_as, to, steps - 1, links)
    })
}

// The links, ready to be followed in either direction, whatever their dates.
pub type Chains {
  pub readonly links: [Equivalence],
  forward: Map<Text, List<Text>>,
  backward: Map<Text, List<Text>>,
}
  claim has_steps_of(@forward, true, @links) and has_steps_of(@backward, false, @links)

pub fn Chains.new(links: [Equivalence]) -> Chains {
  claim result.links == links

  Chains { links, forward: steps_along(links, true), backward: steps_along(links, false) }
}

// The courses that one leads to, including itself, and those of them that it leads to one way.
pub data Reach { all: Set<Text>, one_way: Set<Text> }

pub fn Chains.reach_of(self, course: Text) -> Reach {
  claim every other: Text { result.all.has(other) == has_chain(course, other, @links) }
  claim every other: Text {
    result.one_way.has(other) == leads_one_way(course, other, @links)
  }

  (ahead, behind) = (reached_by(course, @forward), reached_by(course, @backward))
  proof search_is_exact(ahead, course, @forward, true, @links)
  proof search_is_exact(behind, course, @backward, false, @links)

  Reach { one_way: ahead.difference(behind), all: ahead }
}

// The courses that are one link away from each, either the way that the links go or against it.
fn steps_along(links: [Equivalence], is_forward: Bool) -> Map<Text, List<Text>> {
  claim has_steps_of(result, is_forward, links)

  var steps = Map<Text, List<Text>>()
  for link in links {
    (from, to) = if is_forward {
      (link.course, link.counts_as)
    } else {
      (link.counts_as, link.course)
    }

    steps.get_or_insert(from, []).push(to)
  }

  steps
}

fn reached_by(course: Text, steps: Map<Text, List<Text>>) -> Set<Text> {
  claim is_search_of(result, course, steps)

  graph.reachable([course], name => copy steps.get(name) else [])
}
