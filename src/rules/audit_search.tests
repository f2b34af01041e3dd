import random
import ./audit_matching { best_progress, small_problem }

const six_and_seven = Problem { needs: [6, 7], gains: [[4, 4], [3, 3], [3, 3], [3, 3]] }

test "the search finds what swaps miss" {
  var budget = Budget(1000)
  found = best_matching(six_and_seven, edit budget)
  expect six_and_seven.progress(six_and_seven.match_by_swaps()) == [6, 6]
  expect found.is_best and six_and_seven.progress(found.fills) == [6, 7]
}

test "a course that's larger than a whole need can be swapped for one that just meets it" {
  var problem = Problem { needs: [1, 1], gains: [[4, 1], [1, 0]] }, budget = Budget(0)
  expect best_matching(problem, edit budget)
    == Matching { fills: [some(1), some(0)], is_best: true }
}

test "a search that runs out of steps says so, and gives what swaps found" {
  var budget = Budget(10)
  expect best_matching(six_and_seven, edit budget)
    == Matching { fills: six_and_seven.match_by_swaps(), is_best: false }
}

test "the matching is the best of all, and uses a course only where it counts" (seed: u32) {
  var rng = random.new(seed)
  for _ in 0..20 {
    var problem = small_problem(edit rng, largest_gain: 4), budget = Budget(1_000_000)

    // One requirement counts courses, and the others credits.
    counted = rng.below(problem.needs.size)
    problem.needs[counted] = rng.below(3)
    for edit gains in problem.gains { gains[counted] = min(gains[counted], 1) }

    found = best_matching(problem, edit budget)
    expect found.is_best and problem.progress(found.fills) == best_progress(problem)
    for course, fill in found.fills {
      if fill is some(requirement) { expect problem.gains[course][requirement] > 0 }
    }
  }
}

// The needs of a whole degree: twelve core courses, three lists of the major's electives, eight
// general areas that overlap, upper-level credits and free electives.
const degree_needs: List<Int> = List.filled(12, 1) + [2, 9, 12] + [3, 3, 4, 6, 6, 6, 7, 9] + [9, 15]

fn degree_gains(edit rng: random.Rng, course: Int) -> List<Int> {
  credits = [1, 2, 3, 3, 3, 3, 3, 4, 4, 5][rng.below(10)]
  var gains = List.filled(degree_needs.size, 0)
  if course < 12 {
    gains[course] = 1
  } else if course < 24 {
    for list in 12..15 {
      if rng.below(3) > 0 {
        gains[list] = if list == 12 { 1 } else { credits }
      }
    }
  } else {
    for _ in 0..2 { gains[15 + rng.below(8)] = credits }
  }

  if rng.below(3) == 0 { gains[23] = credits }
  gains[24] = credits
  gains
}

test "a whole degree is searched to the end, well within an audit's budget" {
  var rng = random.new(1)
  for _ in 0..100 {
    gains = List.filled_by(25 + rng.below(25), course => degree_gains(edit rng, course))
    var budget = Budget(steps_for_an_audit / 5)
    expect best_matching(Problem { needs: degree_needs, gains }, edit budget).is_best
  }
}
