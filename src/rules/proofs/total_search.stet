// Why each step of total_search.stet keeps the best choice.
part of total_search

pub spec fn Attempts.units(self, at: Int) -> Int {
  if 0 <= at < @credits.size { @credits[at].units } else { 0 }
}

pub spec fn Attempts.clash(self, one: Int, other: Int) -> Bool {
  0 <= one < @are_same.size and 0 <= other < @are_same[one].size and @are_same[one][other]
}

pub spec fn Attempts.is_square(self) -> Bool {
  @are_same.size == @credits.size
    and (every row in @are_same { row.size == @credits.size })
    and every one in 0..@credits.size {
      every other in 0..@credits.size { @are_same[one][other] == @are_same[other][one] }
    }
}

spec fn Attempts.all_earn(self, left: [Int]) -> Bool {
  left.all_distinct(at => at) and every at in left { @units(at) > 0 }
}

spec fn Attempts.are_right(self, solved: Solved) -> Bool {
  every among, best in solved { @is_best(best, among) }
}

// Those that can count beside this attempt.
spec fn Attempts.beside(self, counted: Int, left: [Int]) -> [Int] {
  left.filter(at => at != counted and not @clash(counted, at))
}

// It's allowed, and earns as much as this attempt does with any choice of those beside it.
spec fn Attempts.is_best_with(self, best: [Int], counted: Int, left: [Int]) -> Bool {
  opaque

  (every at in best { left.has(at) }) and @allows(best) and every other: [Int] {
    if @allows(other) {
      @units(counted) + @worth(other, @beside(counted, left)) <= @worth(best, left)
    }
  }
}

spec fn Attempts.against(self, counted: Int, left: [Int]) -> [Int] {
  left.filter(at => at != counted and @clash(counted, at))
}

proof fn same_worth(attempts: Attempts, one: [Int], other: [Int], among: [Int]) {
  require every at in among { one.has(at) == other.has(at) }
  claim attempts.worth(one, among) == attempts.worth(other, among)
}

proof fn worth_in_parts(attempts: Attempts, chosen: [Int], left: [Int], joined: Set<Int>) {
  claim attempts.worth(chosen, left)
    == attempts.worth(chosen, left.filter(at => joined.has(at)))
      + attempts.worth(chosen, left.filter(at => not joined.has(at)))
}

proof fn worth_without(attempts: Attempts, chosen: [Int], one: Int, left: [Int]) {
  require left.all_distinct(at => at)
  claim attempts.worth(chosen, left)
    == attempts.worth(chosen, left.filter(at => at != one))
      + if left.has(one) and chosen.has(one) { attempts.units(one) } else { 0 }

  if left.size > 0 { worth_without(attempts, chosen, one, left[..left.size - 1]) }
}

proof fn worth_around(attempts: Attempts, chosen: [Int], one: Int, left: [Int]) {
  claim attempts.worth(chosen, left.filter(at => at != one))
    == attempts.worth(chosen, attempts.beside(one, left))
      + attempts.worth(chosen, attempts.against(one, left))
}

proof fn worth_with(attempts: Attempts, chosen: [Int], counted: Int, left: [Int]) {
  require attempts.all_earn(left), left.has(counted), attempts.allows(chosen), chosen.has(counted)
  claim attempts.worth(chosen, left)
    == attempts.units(counted) + attempts.worth(chosen, attempts.beside(counted, left))
}

proof fn worthless_add_nothing(attempts: Attempts, all: [Int], left: [Int], best: [Int]) {
  require left == all.filter(at => attempts.units(at) > 0), attempts.is_best(best, left)
  claim attempts.is_best(best, all)

  prove attempts.worth(best, all) == attempts.worth(best, left)
}

proof fn parts_add_up(
  attempts: Attempts,
  left: [Int],
  joined: Set<Int>,
  own: [Int],
  others: [Int],
) {
  spec both = own + others

  require attempts.is_square()
  require attempts.is_best(own, left.filter(at => joined.has(at)))
  require attempts.is_best(others, left.filter(at => not joined.has(at)))
  require every one in joined {
    every other in attempts.against(one, left) { joined.has(other) }
  }

  claim attempts.is_best(both, left)

  spec inside = left.filter(at => joined.has(at))
  spec outside = left.filter(at => not joined.has(at))
  prove every at in own { left.has(at) and joined.has(at) }
  prove every at in others { left.has(at) and not joined.has(at) }
  prove every one in own {
    every other in others { not attempts.against(one, left).has(other) }
  }

  prove attempts.allows(both)

  same_worth(attempts, both, own, inside)
  same_worth(attempts, both, others, outside)
  worth_in_parts(attempts, both, left, joined)
  prove every other: [Int] {
    if attempts.allows(other) { attempts.worth(other, left) <= attempts.worth(both, left) }
  } by {
    worth_in_parts(attempts, other, left, joined)
  }
}

proof fn adds_one(attempts: Attempts, counted: Int, left: [Int], before: [Int]) {
  spec after = before + [counted]

  require attempts.is_square(), attempts.all_earn(left), left.has(counted)
  require attempts.is_best(before, attempts.beside(counted, left))

  claim attempts.is_best_with(after, counted, left)

  // The new choice is worth this attempt, plus what the old one was.
  worth_with(attempts, after, counted, left)
  same_worth(attempts, before, after, attempts.beside(counted, left))
}

proof fn outweighs_its_rivals(attempts: Attempts, sure: Int, left: [Int], best: [Int]) {
  require attempts.all_earn(left), left.has(sure), attempts.is_best_with(best, sure, left)
  require attempts.units(sure) >= attempts.against(sure, left).sum(at => attempts.units(at))
  claim attempts.is_best(best, left)

  prove every other: [Int] {
    if attempts.allows(other) { attempts.worth(other, left) <= attempts.worth(best, left) }
  } by {
    if other.has(sure) {
      worth_with(attempts, other, sure, left)
    } else {
      // A choice without it gains at most its rivals, which it outweighs.
      worth_around(attempts, other, sure, left)
    }
  }
}

proof fn one_branch_is_best(
  attempts: Attempts,
  pivot: Int,
  left: [Int],
  with_it: [Int],
  without_it: [Int],
) {
  require attempts.all_earn(left), left.has(pivot), attempts.is_best_with(with_it, pivot, left)
  require attempts.is_best(without_it, left.filter(at => at != pivot))
  claim if attempts.worth(with_it, left) >= attempts.worth(without_it, left) {
    attempts.is_best(with_it, left)
  } else {
    attempts.is_best(without_it, left)
  }

  worth_without(attempts, without_it, pivot, left)
  prove every other: [Int] {
    if attempts.allows(other) {
      attempts.worth(other, left)
        <= max(attempts.worth(with_it, left), attempts.worth(without_it, left))
    }
  } by {
    if other.has(pivot) { worth_with(attempts, other, pivot, left) }
  }
}
