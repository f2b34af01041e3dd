import random

// Tries every way to share out the courses from `course` on, and returns the best progress.
fn best_by_trying_all(problem: Problem, course: Int, gained: List<Int>) -> List<Int> {
  if course == problem.gains.size { return gained }

  var best = best_by_trying_all(problem, course + 1, gained)
  for requirement, gain in problem.gains[course] {
    if gain == 0 { continue }
    var next = gained
    next[requirement] = min(gained[requirement] + gain, problem.needs[requirement])
    found = best_by_trying_all(problem, course + 1, next)
    if found > best { best = found }
  }

  best
}

pub fn best_progress(problem: Problem) -> List<Int> {
  best_by_trying_all(problem, 0, List.filled(problem.needs.size, 0))
}

// Up to seven courses, which each count for about half of up to four requirements.
pub fn small_problem(edit rng: random.Rng, largest_gain: Int) -> Problem {
  needs = List.filled_by(1 + rng.below(4), _ => rng.below(2 * largest_gain + 2))
  gains = List.filled_by(rng.below(8), _ => {
    credits = 1 + rng.below(largest_gain)
    needs.map(_ => if rng.below(2) == 0 { 0 } else { credits })
  })

  Problem { needs, gains }
}

test "a course moves aside for a later requirement, along a chain" {
  problem = Problem { needs: [1, 1, 1], gains: [[1, 0, 1], [1, 1, 0], [0, 1, 0]] }
  expect problem.match_by_swaps() == [some(2), some(0), some(1)]
}

test "a course that two requirements want goes to the earlier" {
  expect Problem { needs: [1, 1], gains: [[1, 1]] }.match_by_swaps() == [some(0)]
}

test "swaps find the best answer when courses are only counted" (seed: u32) {
  var rng = random.new(seed)
  for _ in 0..20 {
    problem = small_problem(edit rng, largest_gain: 1)
    expect problem.progress(problem.match_by_swaps()) == best_progress(problem)
  }
}
