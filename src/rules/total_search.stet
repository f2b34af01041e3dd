// For the total of credits, chooses the attempts that earn the most, where no two at one course may
// both count. A course that stands for two others makes that a search. Unlike an audit's, it never
// stops early, since a total that's only near the best could be less on a later day.
part proofs/total_search

import graph
import ./credit { Credits }

// Attempts are known by their positions. `are_same` says of each two whether they're at one course.
pub data Attempts { credits: List<Credits>, are_same: List<List<Bool>> }

// For claims. No two of the chosen are attempts at one course.
pub spec fn Attempts.allows(self, chosen: [Int]) -> Bool {
  every one in chosen {
    every other in chosen { one == other or not @clash(one, other) }
  }
}

// For claims. What the chosen ones among these attempts earn, in hundredths.
pub spec fn Attempts.worth(self, chosen: [Int], among: [Int]) -> Int {
  among.sum(at => if chosen.has(at) { @units(at) } else { 0 })
}

// The rule, for claims. It's a choice among these that's allowed, and no other earns more.
pub spec fn Attempts.is_best(self, best: [Int], among: [Int]) -> Bool {
  opaque

  (every at in best { among.has(at) }) and @allows(best) and every other: [Int] {
    if @allows(other) { @worth(other, among) <= @worth(best, among) }
  }
}

// The best choice among each of these lists of attempts.
type Solved = Map<List<Int>, List<Int>>

pub fn Attempts.best_choice(self) -> List<Int> {
  proved require @is_square()
  claim @is_best(result, range_list(0, @credits.size))

  all = List.filled_by(@credits.size, at => at)

  var solved = Solved()
  left = all.filter(at => @credits[at] > 0)
  best = @best_among(left, edit solved)
  proof worthless_add_nothing(self, all, left, best)
  best
}

fn Attempts.best_among(self, left: [Int], edit solved: Solved) -> List<Int> {
  proved require @is_square() and @all_earn(left) and @are_right(solved)
  claim @is_best(result, left) and @are_right(solved)

  first = left.first() else return []
  if solved.get(left) is some(known) { return known }

  // Attempts that no retakes join are chosen separately, so a search only covers a few at a time.
  joined = graph.reachable([first], at => @rivals(at, left))
  prove every one in joined { left.has(one) }
  prove every one in joined {
    0 <= one < @are_same.size and @are_same[one].size == @credits.size
  }

  prove every at in left { 0 <= at < @credits.size }
  prove every one in joined { @rivals(one, left) == @against(one, left) }
  prove every one in joined {
    every other in @against(one, left) { joined.has(other) }
  }

  rest = left.filter(at => not joined.has(at))
  best = if rest.is_empty() {
    // allow(may-not-terminate): each round drops an attempt, and a forecast has 400 at most.
    @best_of_joined(left, edit solved)
  } else {
    own = @best_among(left.filter(at => joined.has(at)), edit solved)
    others = @best_among(rest, edit solved)
    proof parts_add_up(self, left, joined, own, others)
    own + others
  }

  solved[left] = best
  best
}

fn Attempts.best_of_joined(self, left: [Int], edit solved: Solved) -> List<Int> {
  proved require @is_square() and @all_earn(left) and @are_right(solved)
  claim @is_best(result, left) and @are_right(solved)

  // Nothing is lost by counting an attempt that's worth as much as all of its rivals together.
  if left.first_where(at => @credits[at] >= @total(@rivals(at, left))) is some(sure) {
    best = @best_with(sure, left, edit solved)
    proof outweighs_its_rivals(self, sure, left, best)
    return best
  }

  pivot = left.max_by(at => @rivals(at, left).size) else panic("some attempts are left")
  with_it = @best_with(pivot, left, edit solved)
  without_it = @best_among(left.filter(at => at != pivot), edit solved)
  proof one_branch_is_best(self, pivot, left, with_it, without_it)
  if @earned_by(with_it, left) >= @earned_by(without_it, left) { with_it } else { without_it }
}

fn Attempts.best_with(self, counted: Int, left: [Int], edit solved: Solved) -> List<Int> {
  proved require @is_square() and @all_earn(left) and @are_right(solved) and left.has(counted)
  claim @is_best_with(result, counted, left) and @are_right(solved)

  others = left.filter(at => at != counted and not @are_same[counted][at])
  best = @best_among(others, edit solved)
  proof adds_one(self, counted, left, best)
  best + [counted]
}

// Those that can't count beside this attempt.
fn Attempts.rivals(self, attempt: Int, left: [Int]) -> List<Int> {
  require 0 <= attempt < @are_same.size and every at in left { 0 <= at < @are_same[attempt].size }
  claim never panics
  claim result == @against(attempt, left)

  left.filter(at => at != attempt and @are_same[attempt][at])
}

fn Attempts.total(self, attempts: [Int]) -> Credits { attempts.sum(at => @credits[at]) }

pub fn Attempts.earned_by(self, chosen: [Int], among: [Int]) -> Credits {
  claim result.units == @worth(chosen, among)

  @total(among.filter(at => chosen.has(at)))
}
