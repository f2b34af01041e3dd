// Lemmas about renumbering.stet, for the proofs in other modules.
part of renumbering

pub proof fn joins_both_ways(links: [Equivalence]) {
  claim every one: Text {
    every other: Text {
      if joins(one, other, links) { joins(other, one, links) }
    }
  }
}
