// Renumberings, and what each equivalence means to a chain. A renumbering is saved as two plain
// equivalences, so it's known only by their dates, and ends when either is deleted.
part proofs/renumbering

import ./days { Day }
import ./equivalence { Equivalence }
import ./ranking

// When a number changes, the old course counts as the new, and the new as the old. These dates are
// what mark the two as a renumbering, and they limit neither while both are there.
pub fn links_for(old_code: Str, new_code: Str, effective_on: Day) -> List<Equivalence> {
  last_day = effective_on - 1
  to_new = Equivalence {
    course: old_code,
    counts_as: new_code,
    taken_from: none,
    taken_until: last_day,
  }

  [to_new, link_back(to_new, last_day)]
}

// The link back that would make this one a renumbering of its course.
fn other_half(link: Equivalence) -> Equivalence? {
  claim every other: Equivalence { (result == some(other)) == is_pair(link, other) }

  if link.taken_from is not none { return none }
  link_back(link, try link.taken_until)
}

// `last_day` is that of the old code.
fn link_back(to_new: Equivalence, last_day: Day) -> Equivalence {
  Equivalence {
    course: to_new.counts_as,
    counts_as: to_new.course,
    taken_from: last_day + 1,
    taken_until: none,
  }
}

pub type Kind =
  | renumbered  // Half of a renumbering that's in no merge or split.
  | forward     // From old to new, in a merge or a split.
  | back        // From new to old, in a merge or a split.
  | one_way     // It's in no renumbering, and no chain leads back.
  | two_way     // It's in no renumbering, and a chain of any dates leads back.

// The rule, for claims. These are a renumbering's link to its new code, and its link to the old.
pub spec fn is_pair(to_new: Equivalence, to_old: Equivalence) -> Bool {
  to_new.course == to_old.counts_as
    and to_new.counts_as == to_old.course
    and to_new.taken_from is none
    and to_old.taken_until is none
    and to_new.taken_until is some(last)
    and to_old.taken_from is some(first)
    and first == last + 1
}

pub spec fn goes_to_new(link: Equivalence, links: [Equivalence]) -> Bool {
  any other in links { is_pair(link, other) }
}

pub spec fn goes_to_old(link: Equivalence, links: [Equivalence]) -> Bool {
  any other in links { is_pair(other, link) }
}

// For claims. One of the two codes was renumbered to the other.
pub spec fn joins(one: Text, other: Text, links: [Equivalence]) -> Bool {
  opaque

  any link in links {
    link.course == one
      and link.counts_as == other
      and (goes_to_new(link, links) or goes_to_old(link, links))
  }
}

// The rule, for claims. Another renumbering has just one of this one's old and new codes.
pub spec fn is_merge_or_split(old_code: Text, new_code: Text, links: [Equivalence]) -> Bool {
  any other in links {
    goes_to_new(other, links) and (other.course == old_code) != (other.counts_as == new_code)
  }
}

pub spec fn kind_of(link: Equivalence, links: [Equivalence]) -> Kind {
  opaque

  if goes_to_new(link, links) {
    if is_merge_or_split(link.course, link.counts_as, links) { :forward } else { :renumbered }
  } else if goes_to_old(link, links) {
    if is_merge_or_split(link.counts_as, link.course, links) { :back } else { :renumbered }
  } else {
    if equivalence.leads_one_way(link.course, link.counts_as, links) { :one_way } else { :two_way }
  }
}

pub fn kinds_of(links: [Equivalence]) -> List<Kind> {
  claim result.size == links.size
  claim every at, link in links { result[at] == kind_of(link, links) }

  (to_new, to_old) = find_pairs(links)
  with_parts = merges_and_splits(to_new.keys())
  prove every link in to_new {
    with_parts.has((link.course, link.counts_as))
      == is_merge_or_split(link.course, link.counts_as, links)
  }

  prove every link in links {
    if to_old.has(link) {
      with_parts.has((link.counts_as, link.course))
        == is_merge_or_split(link.counts_as, link.course, links)
    }
  }

  is_one_way = ranking.are_one_way(links)
  List.filled_by(links.size, at => {
    link = links[at]
    if to_new.has(link) {
      if with_parts.has((link.course, link.counts_as)) { Kind.forward } else { Kind.renumbered }
    } else if to_old.has(link) {
      if with_parts.has((link.counts_as, link.course)) { Kind.back } else { Kind.renumbered }
    } else {
      if is_one_way[at] { Kind.one_way } else { Kind.two_way }
    }
  })
}

// Each renumbering's link to its new code, and each one's link to its old code.
fn find_pairs(links: [Equivalence]) -> (Set<Equivalence>, Set<Equivalence>) {
  claim every link: Equivalence {
    result.0.has(link) == (links.has(link) and goes_to_new(link, links))
  }

  claim every link in links { result.1.has(link) == goes_to_old(link, links) }

  dated = Set.of(links.filter(link => link.taken_from is not none))
  var to_new = Set<Equivalence>(), to_old = Set<Equivalence>()
  for at, link in links {
    invariant every each: Equivalence {
      to_new.has(each) == (links[..at].has(each) and goes_to_new(each, links))
    }

    invariant every each in links { to_old.has(each) == goes_to_old(each, links[..at]) }

    if other_half(link) is some(back) and dated.has(back) {
      to_new.add(link)
      to_old.add(back)
    }
  }

  (to_new, to_old)
}

// The old and new codes of each renumbering that shares just one of them with another.
fn merges_and_splits(to_new: [Equivalence]) -> Set<(Text, Text)> {
  claim every link in to_new {
    result.has((link.course, link.counts_as)) == any other in to_new {
      (other.course == link.course) != (other.counts_as == link.counts_as)
    }
  }

  by_old = to_new.group_by(link => copy link.course)
  by_new = to_new.group_by(link => copy link.counts_as)
  found = to_new.filter(link => {
    by_old[link.course].any(other => other.counts_as != link.counts_as)
      or by_new[link.counts_as].any(other => other.course != link.course)
  })

  Set.of(found.map(link => (copy link.course, copy link.counts_as)))
}

// The rest of this file proves rules that README.md gives. The lemmas are in proofs/.

// The two links that POST /renumberings saves are taken for a renumbering.
pub proof fn posted_links_are_a_pair(old_code: Str, new_code: Str, effective_on: Day) {
  claim if links_for(old_code, new_code, effective_on) returns links {
    links.size == 2
      and links[0].course == old_code
      and links[0].counts_as == new_code
      and is_pair(links[0], links[1])
  }
}
