// Terms and lemmas for the proofs about chains in equivalence.stet.
part of equivalence

proof fn within_is_a_chain(from: Text, to: Text, steps: Steps, links: [Equivalence]) {
  claim if is_within(from, to, steps.count, links) { has_chain(from, to, links) }
}

proof fn link_starts_a_chain(link: Equivalence, to: Text, links: [Equivalence]) {
  require links.has(link), has_chain(link.counts_as, to, links)
  claim has_chain(link.course, to, links)

  prove every steps: Steps {
    if is_within(link.counts_as, to, steps.count, links) { has_chain(link.course, to, links) }
  } by {
    within_is_a_chain(link.course, to, Steps { count: max(steps.count, 0) + 1 }, links)
  }
}

proof fn within_joins(from: Text, via: Text, to: Text, steps: Int, links: [Equivalence]) {
  require is_within(from, via, steps, links), has_chain(via, to, links)
  decreases steps
  claim has_chain(from, to, links)

  if from == via { return }
  prove every link in links {
    if link.course == from and is_within(link.counts_as, via, steps - 1, links) {
      has_chain(from, to, links)
    }
  } by {
    within_joins(link.counts_as, via, to, steps - 1, links)
    link_starts_a_chain(link, to, links)
  }
}

pub proof fn chains_join(from: Text, via: Text, to: Text, links: [Equivalence]) {
  claim if has_chain(from, via, links) and has_chain(via, to, links) { has_chain(from, to, links) }

  prove every steps: Steps {
    if is_within(from, via, steps.count, links) and has_chain(via, to, links) {
      has_chain(from, to, links)
    }
  } by {
    within_joins(from, via, to, steps.count, links)
  }
}

// What a course leads to one way, so does each that leads to it.
pub proof fn one_way_is_inherited(via: Text, links: [Equivalence]) {
  claim every from: Text {
    every to: Text {
      if has_chain(from, via, links) and leads_one_way(via, to, links) {
        leads_one_way(from, to, links)
      }
    }
  } by {
    chains_join(from, via, to, links)

    // A chain back to `from` would give one back to `via`.
    chains_join(to, from, via, links)
  }
}

pub proof fn link_is_a_chain(from: Text, to: Text, links: [Equivalence]) {
  claim if has_link(from, to, links) { has_chain(from, to, links) }

  prove every link in links {
    if link.course == from and link.counts_as == to { has_chain(from, to, links) }
  } by {
    link_starts_a_chain(link, to, links)
  }
}

pub spec fn has_link(from: Text, to: Text, links: [Equivalence]) -> Bool {
  any link in links { link.course == from and link.counts_as == to }
}

// A search may follow links as they go, or against them.
spec fn is_step(from: Text, to: Text, is_forward: Bool, links: [Equivalence]) -> Bool {
  opaque

  if is_forward { has_link(from, to, links) } else { has_link(to, from, links) }
}

spec fn is_reached(start: Text, name: Text, is_forward: Bool, links: [Equivalence]) -> Bool {
  if is_forward { has_chain(start, name, links) } else { has_chain(name, start, links) }
}

// What's found a step at a time is on a chain.
proof fn search_adds_none(
  found: [Text],
  start: Text,
  is_forward: Bool,
  links: [Equivalence],
  count: Int,
) {
  require 0 <= count <= found.size
  require every at, name in found {
    name == start or any earlier in 0..at { is_step(found[earlier], name, is_forward, links) }
  }

  decreases count
  claim every at in 0..count { is_reached(start, found[at], is_forward, links) }

  if count == 0 { return }
  search_adds_none(found, start, is_forward, links, count - 1)
  name = found[count - 1]
  prove every earlier in 0..count - 1 {
    if is_step(found[earlier], name, is_forward, links) {
      is_reached(start, name, is_forward, links)
    }
  } by {
    // Going forward, the link ends the chain.
    link_is_a_chain(found[earlier], name, links)
    chains_join(start, found[earlier], name, links)

    // Going backward, it starts the chain.
    link_is_a_chain(name, found[earlier], links)
    chains_join(name, found[earlier], start, links)  // The rest of it was found earlier.
  }
}

spec fn stays_in(found: Set<Text>, from: Text, to: Text, is_forward: Bool) -> Bool {
  if is_forward {
    not found.has(from) or found.has(to)
  } else {
    not found.has(to) or found.has(from)
  }
}

// If no link leads out of what's found, then no chain does.
proof fn search_misses_none(
  found: Set<Text>,
  from: Text,
  to: Text,
  is_forward: Bool,
  links: [Equivalence],
  steps: Int,
) {
  require every link in links { stays_in(found, link.course, link.counts_as, is_forward) }
  require is_within(from, to, steps, links)
  decreases steps
  claim stays_in(found, from, to, is_forward)

  if from == to { return }
  prove every link in links {
    if link.course == from and is_within(link.counts_as, to, steps - 1, links) {
      stays_in(found, from, to, is_forward)
    }
  } by {
    search_misses_none(found, link.counts_as, to, is_forward, links, steps - 1)
  }
}

spec fn has_step(steps: Map<Text, List<Text>>, from: Text, to: Text) -> Bool {
  steps.get(from) is some(next) and next.has(to)
}

spec fn has_steps_of(steps: Map<Text, List<Text>>, is_forward: Bool, links: [Equivalence]) -> Bool {
  adds_none = every from, next in steps {
    every to in next { is_step(from, to, is_forward, links) }
  }

  adds_none and every link in links {
    if is_forward {
      has_step(steps, link.course, link.counts_as)
    } else {
      has_step(steps, link.counts_as, link.course)
    }
  }
}

spec fn is_search_of(found: Set<Text>, start: Text, steps: Map<Text, List<Text>>) -> Bool {
  names = found.keys()
  adds_none = every at, name in names {
    name == start or any earlier in 0..at { has_step(steps, names[earlier], name) }
  }

  found.has(start) and adds_none and every name in names {
    if steps.get(name) is some(next) {
      every to in next { found.has(to) }
    }
  }
}

proof fn search_is_exact(
  found: Set<Text>,
  start: Text,
  next: Map<Text, List<Text>>,
  is_forward: Bool,
  links: [Equivalence],
) {
  require is_search_of(found, start, next), has_steps_of(next, is_forward, links)
  claim every name: Text {
    found.has(name) == is_reached(start, name, is_forward, links)
  }

  search_adds_none(found.keys(), start, is_forward, links, found.size)
  prove every name: Text {
    every steps: Steps {
      if is_forward and is_within(start, name, steps.count, links) { found.has(name) }
    }
  } by {
    if is_forward and is_within(start, name, steps.count, links) {
      search_misses_none(found, start, name, is_forward, links, steps.count)
    }
  }

  prove every name: Text {
    every steps: Steps {
      if not is_forward and is_within(name, start, steps.count, links) { found.has(name) }
    }
  } by {
    if not is_forward and is_within(name, start, steps.count, links) {
      search_misses_none(found, name, start, is_forward, links, steps.count)
    }
  }
}
