// Finds all the links that lead one way, in one pass. Asking Chains about each would take too long
// on a long chain, so the library ranks the courses, and its answer is checked.
part proofs/ranking

import graph
import ./equivalence { Chains, Equivalence, Steps, has_chain, is_within, leads_one_way }

// For each link, whether it leads one way.
pub fn are_one_way(links: [Equivalence]) -> List<Bool> {
  claim result.size == links.size
  claim every at, link in links {
    result[at] == leads_one_way(link.course, link.counts_as, links)
  }

  ranks = rank_courses(links)
  if not links.all(link => never_rises(link, ranks)) { panic("no link leads to a higher rank") }
  level = links.filter(link => is_level(link, ranks))
  if not all_lead_back(level) { panic("courses of one rank lead to each other") }

  proof ranks_are_exact(ranks, level, links)
  links.map(link => not is_level(link, ranks))
}

// Courses that lead to each other share a rank, which is above that of any other that they lead to.
fn rank_courses(links: [Equivalence]) -> Map<Text, Int> {
  courses = Set.of(links.flat_map(link => [copy link.course, copy link.counts_as]))
  edges = links.map(link => (copy link.course, copy link.counts_as))

  var ranks = Map<Text, Int>()
  for rank, group in graph.strongly_connected_components(courses.keys(), edges) {
    for course in group { ranks[course] = rank }
  }

  ranks
}

fn never_rises(link: Equivalence, ranks: Map<Text, Int>) -> Bool {
  ranks.get(link.course) is some(from) and ranks.get(link.counts_as) is some(to) and to <= from
}

fn is_level(link: Equivalence, ranks: Map<Text, Int>) -> Bool {
  ranks.get(link.course) == ranks.get(link.counts_as)
}

fn all_lead_back(links: [Equivalence]) -> Bool {
  claim if result {
    every link in links { not leads_one_way(link.course, link.counts_as, links) }
  }

  chains = Chains(links)
  var checked = Set<Text>()
  for at, link in links {
    invariant every earlier in links[..at] { checked.has(earlier.course) }
    invariant every course in checked {
      every other: Text { not leads_one_way(course, other, links) }
    }

    if checked.has(link.course) { continue }
    reach = chains.reach_of(link.course)
    if not reach.one_way.is_empty() { return false }

    prove every course in reach.all {
      every other: Text { not leads_one_way(course, other, links) }
    } by {
      equivalence.one_way_is_inherited(course, links)
    }

    checked.add_all(reach.all)
  }

  true
}
