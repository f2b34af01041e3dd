// A student's total of credits. It's given no program, catalog or exception, so two courses are
// attempts at one only if the audit of every program would say so. That's why its rule is
// narrower than the one in retakes.stet, and has to stay so.
part proofs/earned

import ./credit { Credits }
import ./days { Day }
import ./equivalence { Chains, Equivalence }
import ./history { History }
import ./origin { CompletionId }
import ./placement { Completions }
import ./renumbering
import ./requirement { Completion }
import ./total_search { Attempts }

// The rule, for claims. The course isn't repeatable, the other counts as it, and links of any dates
// lead back. One that only leads to it one way is another course, since a program may require both.
spec fn is_retaken_by(
  taken: Completion,
  other: Completion,
  repeatable: Set<Text>,
  links: [Equivalence],
) -> Bool {
  not repeatable.has(taken.course)
    and other.names.has(taken.course)
    and equivalence.has_chain(taken.course, other.course, links)
}

// For claims. No two of the counted are attempts at one course.
spec fn can_all_earn(
  counted: [CompletionId],
  completions: [Completion],
  repeatable: Set<Text>,
  links: [Equivalence],
) -> Bool {
  every one in completions {
    every other in completions {
      if one.id != other.id and counted.has(one.id) and counted.has(other.id) {
        not is_retaken_by(one, other, repeatable, links)
      }
    }
  }
}

// For claims. Their credits, in hundredths.
spec fn units_of(counted: [CompletionId], completions: [Completion]) -> Int {
  completions.sum(taken => if counted.has(taken.id) { taken.credits.units } else { 0 })
}

// The rule, for claims. Some of the completions add up to the total with no retake, and no others
// add up to more.
pub spec fn is_total(
  total: Credits,
  completions: [Completion],
  repeatable: Set<Text>,
  links: [Equivalence],
) -> Bool {
  opaque

  is_reached = any counted: [CompletionId] {
    can_all_earn(counted, completions, repeatable, links)
      and (every id in counted {
        any taken in completions { taken.id == id }
      })
      and units_of(counted, completions) == total.units
  }

  is_reached and every counted: [CompletionId] {
    if can_all_earn(counted, completions, repeatable, links) {
      units_of(counted, completions) <= total.units
    }
  }
}

pub fn credits_earned(
  completions: Completions,
  repeatable: Set<Text>,
  links: [Equivalence],
) -> Credits {
  claim is_total(result, completions, repeatable, links)

  attempts = Attempts {
    credits: completions.map(taken => taken.credits),
    are_same: compare_for_total(completions, repeatable, links),
  }

  best = attempts.best_choice()
  total = attempts.earned_by(best, List.filled_by(completions.size, at => at))
  proof best_choice_is_the_total(attempts, best, total, completions, repeatable, links)
  total
}

// For each two completions, whether they're attempts at one course.
fn compare_for_total(
  completions: [Completion],
  repeatable: Set<Text>,
  links: [Equivalence],
) -> List<List<Bool>> {
  claim compares(result, completions, repeatable, links)

  // A course may count as thousands of others, and only those that were passed matter here.
  passed = Set.of(completions.map(taken => copy taken.course))
  names = completions.map(taken => Set.of(taken.names.filter(name => passed.has(name))))

  chains = Chains(links)
  retakes = completions.map(taken => {
    reach = chains.reach_of(taken.course)
    List.filled_by(completions.size, other => {
      not repeatable.has(taken.course)
        and names[other].has(taken.course)
        and reach.all.has(completions[other].course)
    })
  })

  prove every one, taken in completions {
    retakes[one].size == completions.size and every at, other in completions {
      retakes[one][at] == is_retaken_by(taken, other, repeatable, links)
    }
  }

  List.filled_by(completions.size, one => List.filled_by(completions.size, other => {
    retakes[one][other] or retakes[other][one]
  }))
}

// The rest of this file proves rules that README.md gives. The lemmas are in proofs/.

// As the records stand, the total on a later day is never less.
pub proof fn total_never_falls(
  saved: History,
  earlier: Day,
  later: Day,
  few: Completions,
  many: Completions,
  before: Credits,
  after: Credits,
  repeatable: Set<Text>,
  links: [Equivalence],
) {
  require earlier <= later
  require saved.completions_on(earlier, links) == few, saved.completions_on(later, links) == many
  require is_total(before, few, repeatable, links), is_total(after, many, repeatable, links)
  claim before <= after

  history.completions_only_grow(saved, earlier, later, few, many, links)
  more_earn_no_less(before, after, earlier, many, repeatable, links)
}

// Whoever took no course twice, and no two that links lead between both ways, loses no credit.
pub proof fn only_retakes_are_left_out(
  saved: History,
  on: Day,
  total: Credits,
  completions: [Completion],
  repeatable: Set<Text>,
  links: [Equivalence],
) {
  require saved.gives(completions, links, on), is_total(total, completions, repeatable, links)
  require every one in completions {
    every other in completions {
      one.id == other.id
        or repeatable.has(one.course)
        or not equivalence.has_chain(one.course, other.course, links)
        or not equivalence.has_chain(other.course, one.course, links)
    }
  }

  claim total.units >= completions.sum(taken => taken.credits.units)

  history.names_come_from_chains(saved, completions, links, on)
  spec all = completions.map(taken => taken.id)
  prove can_all_earn(all, completions, repeatable, links)
}

// Two attempts under one code never both count, whatever the links, unless it's repeatable.
pub proof fn one_code_earns_once(
  saved: History,
  on: Day,
  completions: [Completion],
  repeatable: Set<Text>,
  links: [Equivalence],
) {
  require saved.gives(completions, links, on)
  claim every one in completions {
    every other in completions {
      if one.course == other.course and not repeatable.has(one.course) {
        is_retaken_by(one, other, repeatable, links)
      }
    }
  }

  history.names_come_from_chains(saved, completions, links, on)
}

// Nor do two under a renumbering's old and new codes, whichever terms they were taken in.
pub proof fn renumbered_course_earns_once(
  saved: History,
  on: Day,
  completions: [Completion],
  repeatable: Set<Text>,
  links: [Equivalence],
) {
  require saved.gives(completions, links, on)
  claim every one in completions {
    every other in completions {
      if renumbering.joins(other.course, one.course, links) and not repeatable.has(one.course) {
        is_retaken_by(one, other, repeatable, links)
      }
    }
  }

  history.names_come_from_chains(saved, completions, links, on)
  history.names_include_other_numbers(saved, completions, links, on)
}
