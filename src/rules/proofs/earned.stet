// Terms and lemmas for the proofs in earned.stet. The search knows a completion by its position,
// and the rule knows it by its id, which is the same on every day.
part of earned

spec fn compares(
  are_same: [List<Bool>],
  completions: [Completion],
  repeatable: Set<Text>,
  links: [Equivalence],
) -> Bool {
  are_same.size == completions.size
    and (every row in are_same { row.size == completions.size })
    and every i, one in completions {
      every j, other in completions {
        are_same[i][j]
          == (is_retaken_by(one, other, repeatable, links)
            or is_retaken_by(other, one, repeatable, links))
      }
    }
}

spec fn describes(
  attempts: Attempts,
  completions: [Completion],
  repeatable: Set<Text>,
  links: [Equivalence],
) -> Bool {
  attempts.credits == completions.map(taken => taken.credits)
    and compares(attempts.are_same, completions, repeatable, links)
}

proof fn is_one_choice(
  attempts: Attempts,
  chosen: [Int],
  counted: [CompletionId],
  completions: Completions,
  repeatable: Set<Text>,
  links: [Equivalence],
) {
  require describes(attempts, completions, repeatable, links)
  require every at, taken in completions { chosen.has(at) == counted.has(taken.id) }
  claim attempts.allows(chosen) == can_all_earn(counted, completions, repeatable, links)
  claim attempts.worth(chosen, range_list(0, completions.size)) == units_of(counted, completions)
}

proof fn best_choice_is_the_total(
  attempts: Attempts,
  best: [Int],
  total: Credits,
  completions: Completions,
  repeatable: Set<Text>,
  links: [Equivalence],
) {
  spec all = range_list(0, completions.size)

  require describes(attempts, completions, repeatable, links)
  require attempts.is_best(best, all), total.units == attempts.worth(best, all)

  claim is_total(total, completions, repeatable, links)

  spec reached = all.filter(at => best.has(at)).map(at => completions[at].id)
  is_one_choice(attempts, best, reached, completions, repeatable, links)
  prove every id in reached {
    any taken in completions { taken.id == id }
  }

  prove every counted: [CompletionId] {
    if can_all_earn(counted, completions, repeatable, links) {
      units_of(counted, completions) <= total.units
    }
  } by {
    spec chosen = all.filter(at => counted.has(completions[at].id))
    is_one_choice(attempts, chosen, counted, completions, repeatable, links)
  }
}

proof fn more_earn_no_less(
  before: Credits,
  after: Credits,
  day: Day,
  many: Completions,
  repeatable: Set<Text>,
  links: [Equivalence],
) {
  spec few = many.filter(taken => taken.term_ends_on <= day)

  require is_total(before, few, repeatable, links), is_total(after, many, repeatable, links)

  claim before <= after

  prove every counted: [CompletionId] {
    if can_all_earn(counted, few, repeatable, links) and every id in counted {
      any taken in few { taken.id == id }
    } {
      units_of(counted, few) <= after.units
    }
  } by {
    prove every taken in many {
      if counted.has(taken.id) { taken.term_ends_on <= day }
    }
  }
}
