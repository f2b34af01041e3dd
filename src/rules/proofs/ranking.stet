// Lemmas for the proofs in ranking.stet.
part of ranking

proof fn chain_never_rises(
  from: Text,
  to: Text,
  steps: Int,
  ranks: Map<Text, Int>,
  links: [Equivalence],
) {
  require every link in links { never_rises(link, ranks) }
  require is_within(from, to, steps, links), ranks.has(from)
  decreases steps
  claim ranks.has(to) and ranks[to] <= ranks[from]

  if from == to { return }
  prove every link in links {
    if link.course == from and is_within(link.counts_as, to, steps - 1, links) {
      ranks.has(to) and ranks[to] <= ranks[from]
    }
  } by {
    chain_never_rises(link.counts_as, to, steps - 1, ranks, links)
  }
}

proof fn more_links_keep_a_chain(
  from: Text,
  to: Text,
  steps: Int,
  few: [Equivalence],
  links: [Equivalence],
) {
  require is_within(from, to, steps, few), every link in few { links.has(link) }
  decreases steps
  claim is_within(from, to, steps, links)

  if from == to { return }
  prove every link in few {
    if link.course == from and is_within(link.counts_as, to, steps - 1, few) {
      is_within(from, to, steps, links)
    }
  } by {
    more_links_keep_a_chain(link.counts_as, to, steps - 1, few, links)
  }
}

proof fn ranks_are_exact(ranks: Map<Text, Int>, level: [Equivalence], links: [Equivalence]) {
  require every link in links { never_rises(link, ranks) }
  require level == links.filter(link => is_level(link, ranks))
  require every link in level { not leads_one_way(link.course, link.counts_as, level) }
  claim every link in links {
    is_level(link, ranks) != leads_one_way(link.course, link.counts_as, links)
  }

  prove every link in level { has_chain(link.counts_as, link.course, level) } by {
    equivalence.link_is_a_chain(link.course, link.counts_as, level)
  }

  prove every link in level {
    every steps: Steps {
      if is_within(link.counts_as, link.course, steps.count, level) {
        has_chain(link.counts_as, link.course, links)
      }
    }
  } by {
    more_links_keep_a_chain(link.counts_as, link.course, steps.count, level, links)
  }

  prove every link in links {
    every steps: Steps {
      if is_within(link.counts_as, link.course, steps.count, links) { is_level(link, ranks) }
    }
  } by {
    chain_never_rises(link.counts_as, link.course, steps.count, ranks, links)
  }
}
