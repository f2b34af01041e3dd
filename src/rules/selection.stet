// Chooses the attempts that earn the most, where no two that are attempts at one course may both
// count. A course that stands for two others makes that a search. Unlike an audit's, it never stops
// early, since a total that's only near the best could be less on a later day.
import graph
import ./credit { Credits }

// Attempts are known by their positions. `are_same` says of each two whether they're at one course.
pub data Attempts { credits: List<Credits>, are_same: List<List<Bool>> }

// The best choice among each of these lists of attempts.
type Solved = Map<List<Int>, Set<Int>>

pub fn Attempts.best_choice(self) -> Set<Int> {
  all = List.filled_by(@credits.size, at => at)
  var solved = Solved()
  @best_among(all.filter(at => @credits[at] > 0), edit solved)
}

fn Attempts.best_among(self, left: [Int], edit solved: Solved) -> Set<Int> {
  first = left.first() else return Set()
  if solved.get(left) is some(known) { return known }

  // Attempts that no retakes join are chosen separately, so a search only covers a few at a time.
  joined = graph.reachable([first], at => @rivals(at, left))
  rest = left.filter(at => not joined.has(at))
  best = if rest.is_empty() {
    @best_of_joined(left, edit solved)
  } else {
    own = @best_among(left.filter(at => joined.has(at)), edit solved)
    own.union(@best_among(rest, edit solved))
  }

  solved[left] = best
  best
}

fn Attempts.best_of_joined(self, left: [Int], edit solved: Solved) -> Set<Int> {
  // Nothing is lost by counting an attempt that's worth as much as all of its rivals together.
  if left.first_where(at => @credits[at] >= @total(@rivals(at, left))) is some(sure) {
    return @best_with(sure, left, edit solved)
  }

  pivot = left.max_by(at => @rivals(at, left).size) else panic("some attempts are left")
  with_it = @best_with(pivot, left, edit solved)
  without_it = @best_among(left.filter(at => at != pivot), edit solved)
  if @total(with_it.keys()) >= @total(without_it.keys()) { with_it } else { without_it }
}

fn Attempts.best_with(self, counted: Int, left: [Int], edit solved: Solved) -> Set<Int> {
  others = left.filter(at => at != counted and not @are_same[counted][at])
  var best = @best_among(others, edit solved)
  best.add(counted)
  best
}

// Those that can't count beside this attempt.
fn Attempts.rivals(self, attempt: Int, left: [Int]) -> List<Int> {
  left.filter(at => at != attempt and @are_same[attempt][at])
}

fn Attempts.total(self, chosen: [Int]) -> Credits { chosen.sum(at => @credits[at]) }
