// In an audit, a course that's taken again, under the same number or an equivalent one, counts only
// once. This rule goes by what the program lists, so the total has its own, in earned.stet.
part proofs/retakes

import ./requirement { Completion, Requirement }

// Each group has the positions of the completions that are attempts at one course.
pub type Grouping = List<List<Int>>

// A course that stands for two different ones is an attempt at both, and yet they stay different.
// So it either counts or makes way for them, and each of those is a grouping. Most records have
// just one. `is_all` is false if there are more than these.
pub data Groupings { ways: List<Grouping>, is_all: Bool }

// That's enough for any four such courses.
const most_ways = 16

// The rule, for claims. Both count as a course that isn't repeatable, and that's one of the two or
// one that the program lists. Two that are both repeatable are never attempts at one.
pub spec fn are_one_course(
  one: Completion,
  other: Completion,
  requirements: [Requirement],
  repeatable: Set<Text>,
) -> Bool {
  opaque

  if repeatable.has(one.course) and repeatable.has(other.course) { return false }
  any name in one.names {
    other.names.has(name)
      and not repeatable.has(name)
      and (name == one.course or name == other.course or is_listed(name, requirements))
  }
}

spec fn is_listed(name: Str, requirements: [Requirement]) -> Bool {
  opaque

  any wanted in requirements { wanted.courses is some(listed) and listed.has(name) }
}

// For claims. Taking one completion from each group never counts a course twice.
pub spec fn keeps_retakes_together(
  groups: [List<Int>],
  completions: [Completion],
  requirements: [Requirement],
  repeatable: Set<Text>,
) -> Bool {
  are_below(groups, completions.size) and every i in 0..groups.size {
    every j in 0..groups.size {
      every one in groups[i] {
        every other in groups[j] {
          i == j
            or (one != other
              and not are_one_course(
                completions[one],
                completions[other],
                requirements,
                repeatable,
              ))
        }
      }
    }
  }
}

// For claims. No two of the completions at these positions are attempts at one course.
spec fn can_all_count(
  chosen: Set<Int>,
  completions: [Completion],
  requirements: [Requirement],
  repeatable: Set<Text>,
) -> Bool {
  (every at in chosen { 0 <= at < completions.size }) and every one in chosen {
    every other in chosen {
      one == other
        or not are_one_course(completions[one], completions[other], requirements, repeatable)
    }
  }
}

// For claims. Each of the chosen is in a group of its own, so they can all count.
spec fn allows(groups: [List<Int>], chosen: Set<Int>) -> Bool {
  opaque

  (every at in chosen {
    any group in groups { group.has(at) }
  })
    and every group in groups {
      every one in group {
        every other in group { one == other or not chosen.has(one) or not chosen.has(other) }
      }
    }
}

spec fn are_below(groups: [List<Int>], size: Int) -> Bool {
  every group in groups {
    every at in group { 0 <= at < size }
  }
}

pub fn group_attempts(
  completions: [Completion],
  requirements: [Requirement],
  repeatable: Set<Text>,
) -> Groupings {
  claim every groups in result.ways {
    keeps_retakes_together(groups, completions, requirements, repeatable)
  }

  // Courses that differ are never kept from counting together.
  claim every chosen: Set<Int> {
    if result.is_all and can_all_count(chosen, completions, requirements, repeatable) {
      any groups in result.ways { allows(groups, chosen) }
    }
  }

  are_same = compare_for_audit(completions, requirements, repeatable)
  all = List.filled_by(completions.size, at => at)
  prove every at in 0..completions.size { all[at] == at and all.has(at) }

  var ways = List<Grouping>(), waiting: List<List<Int>> = [all]
  prove every chosen: Set<Int> {
    if can_all_count(chosen, completions, requirements, repeatable) { includes(waiting[0], chosen) }
  }

  while ways.size < most_ways {
    invariant every groups in ways {
      keeps_retakes_together(groups, completions, requirements, repeatable)
    }

    invariant every kept in waiting { are_positions(kept, completions.size) }

    invariant every chosen: Set<Int> {
      if can_all_count(chosen, completions, requirements, repeatable) {
        (any groups in ways { allows(groups, chosen) })
          or any kept in waiting { includes(kept, chosen) }
      }
    }

    kept = waiting.pop() else break
    groups = group(kept, are_same) catch Bridge { at } {
      with_it = kept.filter(other => other == at or not are_same[at][other])
      without_it = kept.filter(other => other != at)
      prove every chosen: Set<Int> {
        if can_all_count(chosen, completions, requirements, repeatable) and includes(kept, chosen) {
          if chosen.has(at) { includes(with_it, chosen) } else { includes(without_it, chosen) }
        }
      }

      waiting.push(with_it)
      waiting.push(without_it)
      continue
    }

    prove every chosen: Set<Int> {
      if can_all_count(chosen, completions, requirements, repeatable) and includes(kept, chosen) {
        allows(groups, chosen)
      }
    }

    ways.push(groups)
  }

  Groupings { ways, is_all: waiting.is_empty() }
}

// For each two completions, whether they're attempts at one course. They are if both count as a
// course that's one of the two, or that the program lists. Sharing any other name means nothing:
// two courses stay apart in the catalogs from before they were merged.
fn compare_for_audit(
  completions: [Completion],
  requirements: [Requirement],
  repeatable: Set<Text>,
) -> List<List<Bool>> {
  claim is_symmetric(result) and result.size == completions.size
  claim every one in 0..completions.size {
    every other in 0..completions.size {
      result[one][other]
        == are_one_course(completions[one], completions[other], requirements, repeatable)
    }
  }

  names = completions.map(taken => Set.of(taken.names))
  counted_once = completions.map(taken => names_that_count_once(taken, requirements, repeatable))
  is_repeatable = completions.map(taken => repeatable.has(taken.course))

  prove every one in 0..completions.size {
    every other in 0..completions.size {
      (not (is_repeatable[one] and is_repeatable[other])
          and (overlap(counted_once[one], names[other])
            or overlap(counted_once[other], names[one])))
        == are_one_course(completions[one], completions[other], requirements, repeatable)
    }
  }

  List.filled_by(completions.size, one => List.filled_by(completions.size, other => {
    if is_repeatable[one] and is_repeatable[other] { return false }
    overlap(counted_once[one], names[other]) or overlap(counted_once[other], names[one])
  }))
}

fn overlap(few: [Text], many: Set<Text>) -> Bool { few.any(name => many.has(name)) }

fn names_that_count_once(
  taken: Completion,
  requirements: [Requirement],
  repeatable: Set<Text>,
) -> List<Text> {
  claim every name in result {
    taken.names.has(name)
      and not repeatable.has(name)
      and (name == taken.course or is_listed(name, requirements))
  }

  claim every name in taken.names {
    if not repeatable.has(name) and (name == taken.course or is_listed(name, requirements)) {
      result.has(name)
    }
  }

  taken.names.filter(name => {
    not repeatable.has(name)
      and (name == taken.course or requirements.any(wanted => wanted.lists(name)))
  })
}

// The completion at this position is an attempt at two courses that differ.
type Bridge { at: Int }

fn group(kept: [Int], are_same: [List<Bool>]) -> Grouping {
  proved require is_symmetric(are_same) and are_positions(kept, are_same.size)
  claim if succeeds {
    are_below(result, are_same.size) and are_apart(result, are_same)
  }

  claim if succeeds { are_cliques(result, are_same) }
  claim if succeeds {
    every at in kept {
      any group in result { group.has(at) }
    }
  }

  var groups = Grouping()
  for done, at in kept {
    invariant every group in groups {
      every member in group { kept[..done].has(member) }
    }

    invariant are_below(groups, are_same.size)
    invariant are_apart(groups, are_same)
    invariant are_cliques(groups, are_same)
    invariant every earlier in kept[..done] {
      any group in groups { group.has(earlier) }
    }

    same = are_same[at]
    first = groups.find_where(group => group.any(other => same[other])) else {
      groups.push([at])
      continue
    }

    if groups[first + 1..].any(group => group.any(other => same[other])) { fail Bridge { at } }
    if groups[first].any(other => not same[other]) {
      link = groups[first].first_where(other => same[other]) else panic("that's how it was found")
      fail Bridge { at: link }
    }

    groups[first].push(at)
  }

  groups
}
