import random

// Each pair is two attempts at one course.
fn attempts_with(credits: [Int], pairs: [(Int, Int)]) -> Attempts {
  var are_same = List.filled(credits.size, List.filled(credits.size, false))
  for (one, other) in pairs {
    are_same[one][other] = true
    are_same[other][one] = true
  }

  Attempts { credits: credits.map(each => Credits(each)), are_same }
}

fn chosen(credits: [Int], pairs: [(Int, Int)]) -> List<Int> {
  attempts_with(credits, pairs).best_choice().sorted()
}

test "of several attempts at one course, the one with the most credits counts" {
  expect chosen([], []) == []
  expect chosen([4, 5, 3, 1], [(0, 1), (0, 2), (1, 2)]) == [1, 3]
  expect chosen([3, 3], [(0, 1)]).size == 1
}

test "a course that stands for two others counts, or else they do" {
  expect chosen([3, 5, 3], [(0, 1), (1, 2)]) == [0, 2]
  expect chosen([3, 7, 3], [(0, 1), (1, 2)]) == [1]
}

test "a long chain or ring of such courses is searched in full" {
  ring = List.filled_by(400, at => (at, (at + 1) % 400))
  credits = List.filled_by(400, at => 3 + at % 2)
  expect chosen(credits, each(ring[1..], ring[..])) == List.filled_by(200, at => 2 * at + 1)
}

test "no choice without a retake earns more, of all that there are" (seed: u32) {
  var rng = random.new(seed)
  size = 1 + rng.below(10)
  credits = List.filled_by(size, _ => rng.below(6))
  pairs = List.filled_by(rng.below(3 * size), _ => (rng.below(size), rng.below(size)))

  var most = 0
  for mask in 0..(1 << size) {
    counts = List.filled_by(size, at => ((mask >> at) & 1) == 1)
    if pairs.any(((one, other)) => one != other and counts[one] and counts[other]) { continue }
    most = max(most, List.filled_by(size, at => if counts[at] { credits[at] } else { 0 }).sum())
  }

  best = chosen(credits, pairs)
  expect not pairs.any(((one, other)) => one != other and best.has(one) and best.has(other))
  expect best.sum(at => credits[at]) == most
}
