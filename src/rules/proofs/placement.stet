// Terms for the proofs in placement.stet.
part of placement

// It has each requirement's position once.
spec fn is_order_of(positions: [Int], requirements: [Requirement]) -> Bool {
  positions.size == requirements.size
    and (every position in positions { 0 <= position < requirements.size })
}

spec fn is_attempt(
  found: Attempt?,
  completion: Int,
  turn: Int,
  wanted: Requirement,
  transcript: Transcript,
) -> Bool {
  opaque

  taken = transcript.completions.get(completion) else return false
  every day: Day {
    requirement.may_count(taken, wanted, transcript.exceptions, day)
      == (found is some(attempt) and day <= (attempt.counts_until else day))
  }
    and if found is some(attempt) {
      attempt.completion == completion and attempt.requirement == turn
    }
}

spec fn has_attempts_of(
  choices: Choices,
  requirements: [Requirement],
  transcript: Transcript,
) -> Bool {
  is_order_of(choices.positions, requirements)
    and choices.attempts.size == transcript.completions.size
    and (every row in choices.attempts { row.size == requirements.size })
    and every completion in 0..choices.attempts.size {
      every turn in 0..requirements.size {
        is_attempt(
          choices.attempts[completion][turn],
          completion,
          turn,
          requirements[choices.positions[turn]],
          transcript,
        )
      }
    }
}

spec fn is_among(attempt: Attempt, course: [Int], requirement: Int, choices: Choices) -> Bool {
  any completion in course {
    0 <= completion < choices.attempts.size
      and 0 <= requirement < choices.attempts[completion].size
      and choices.attempts[completion][requirement] == some(attempt)
  }
}

// Each course's pick is one of its own attempts, and counts on that day.
spec fn are_valid(picks: [Attempt?], courses: [List<Int>], choices: Choices, on: Day) -> Bool {
  picks.size == courses.size and every course, pick in picks {
    if pick is some(attempt) {
      is_among(attempt, courses[course], attempt.requirement, choices)
        and on <= (attempt.counts_until else on)
    }
  }
}

spec fn are_distinct(picks: [Attempt?], requirements: Int, completions: Int) -> Bool {
  (every pick in picks {
    if pick is some(attempt) {
      0 <= attempt.completion < completions and 0 <= attempt.requirement < requirements
    }
  })
    and every i in 0..picks.size {
      every j in 0..i {
        if picks[i] is some(one) and picks[j] is some(other) { one.completion != other.completion }
      }
    }
}

// The map has the picks, and nothing else.
spec fn is_map_of(
  requirement_of: Map<Int, Int>,
  picks: [Attempt?],
  positions: [Int],
  completions: [Completion],
) -> Bool {
  every at, taken in completions {
    if requirement_of.get(taken.id) is some(position) {
      any pick in picks {
        pick is some(attempt)
          and attempt.completion == at
          and positions.get(attempt.requirement) == some(position)
      }
    }
  }
}

// Each attempt knows its place in the table.
spec fn is_labeled(choices: Choices) -> Bool {
  every completion, row in choices.attempts {
    every turn, found in row {
      if found is some(attempt) {
        attempt.completion == completion and attempt.requirement == turn
      }
    }
  }
}
