// Terms and lemmas for the proofs in placement.stet.
part of placement

// It has each requirement's position once, and those with less choice come first.
spec fn is_order_of(positions: [Int], requirements: [Requirement]) -> Bool {
  positions.size == requirements.size
    and (every position in positions { 0 <= position < requirements.size })
    and (every position in 0..requirements.size { positions.has(position) })
    and positions.all_distinct(position => position)
    and every j in 0..positions.size {
      every i in 0..j {
        requirement.degree_of_choice(requirements[positions[i]])
          <= requirement.degree_of_choice(requirements[positions[j]])
      }
    }
}

spec fn has_needs_of(
  choices: Choices,
  requirements: [Requirement],
  transcript: Transcript,
) -> Bool {
  choices.needs.size == choices.positions.size and every turn, position in choices.positions {
    requirements.get(position) is some(wanted)
      and (wanted.is_waived(transcript.exceptions) or choices.needs[turn] == wanted.need.units())
  }
}

spec fn is_candidate(
  found: Candidate?,
  completion: Int,
  turn: Int,
  wanted: Requirement,
  transcript: Transcript,
) -> Bool {
  opaque

  taken = transcript.completions.get(completion) else return false
  has_exact_last_day = every day: Day {
    requirement.may_count(taken, wanted, transcript.exceptions, day)
      == (found is some(candidate) and day <= (candidate.counts_until else day))
  }

  has_exact_last_day
    and if found is some(candidate) {
      candidate.completion == completion
        and candidate.requirement == turn
        and candidate.gain == requirement.worth(taken, wanted.need)
    }
}

spec fn has_candidates_of(
  choices: Choices,
  requirements: [Requirement],
  transcript: Transcript,
) -> Bool {
  is_order_of(choices.positions, requirements)
    and choices.candidates.size == transcript.completions.size
    and (every row in choices.candidates { row.size == requirements.size })
    and every completion in 0..choices.candidates.size {
      every turn in 0..requirements.size {
        is_candidate(
          choices.candidates[completion][turn],
          completion,
          turn,
          requirements[choices.positions[turn]],
          transcript,
        )
      }
    }
}

spec fn is_among(candidate: Candidate, members: [Int], requirement: Int, choices: Choices) -> Bool {
  any completion in members {
    0 <= completion < choices.candidates.size
      and 0 <= requirement < choices.candidates[completion].size
      and choices.candidates[completion][requirement] == some(candidate)
  }
}

// Each group's pick is one of its own candidates, and counts on that day.
spec fn are_valid(picks: [Candidate?], groups: [List<Int>], choices: Choices, on: Day) -> Bool {
  picks.size == groups.size and every group, pick in picks {
    if pick is some(candidate) {
      is_among(candidate, groups[group], candidate.requirement, choices)
        and on <= (candidate.counts_until else on)
    }
  }
}

spec fn are_distinct(picks: [Candidate?], requirements: Int, completions: Int) -> Bool {
  (every pick in picks {
    if pick is some(candidate) {
      0 <= candidate.completion < completions and 0 <= candidate.requirement < requirements
    }
  })
    and every i in 0..picks.size {
      every j in 0..i {
        if picks[i] is some(one) and picks[j] is some(other) { one.completion != other.completion }
      }
    }
}

// The map has the picks, and nothing else.
spec fn is_map_of(
  requirement_of: Map<CompletionId, Int>,
  picks: [Candidate?],
  positions: [Int],
  completions: [Completion],
) -> Bool {
  every at, taken in completions {
    if requirement_of.get(taken.id) is some(position) {
      any pick in picks {
        pick is some(candidate)
          and candidate.completion == at
          and positions.get(candidate.requirement) == some(position)
      }
    }
  }
}

// Each candidate knows its place in the table.
spec fn is_labeled(choices: Choices) -> Bool {
  every completion, row in choices.candidates {
    every turn, found in row {
      if found is some(candidate) {
        candidate.completion == completion and candidate.requirement == turn
      }
    }
  }
}

spec fn total_of(picks: [Candidate?], turn: Int) -> Int {
  picks.sum(pick => if pick is some(held) and held.requirement == turn { held.gain } else { 0 })
}

spec fn are_worth(picks: [Candidate?], turn: Int, need: Amount, completions: [Completion]) -> Bool {
  every pick in picks {
    if pick is some(held) and held.requirement == turn {
      completions.get(held.completion) is some(taken)
        and held.gain == requirement.worth(taken, need)
    }
  }
}

// The course fills this requirement or an earlier one.
spec fn is_taken_by(pick: Candidate?, turn: Int) -> Bool {
  pick is some(held) and held.requirement <= turn
}

spec fn helps(members: [Int], turn: Int, choices: Choices, on: Day) -> Bool {
  any completion in members {
    0 <= completion < choices.candidates.size
      and 0 <= turn < choices.candidates[completion].size
      and choices.candidates[completion][turn] is some(candidate)
      and on <= (candidate.counts_until else on)
      and candidate.gain > 0
  }
}

spec fn has_all_that_helps(
  turn: Int,
  picks: [Candidate?],
  groups: [List<Int>],
  choices: Choices,
  on: Day,
) -> Bool {
  picks.size == groups.size and every group, pick in picks {
    is_taken_by(pick, turn) or not helps(groups[group], turn, choices, on)
  }
}

// Placing one more completion adds its worth at its own position, and nothing at any other.
proof fn one_more_placed(
  position: Int,
  need: Amount,
  before: Map<CompletionId, Int>,
  after: Map<CompletionId, Int>,
  completions: [Completion],
  at: Int,
) {
  require 0 <= at < completions.size and not before.has(completions[at].id)
  require every i, taken in completions { i == at or after.get(taken.id) == before.get(taken.id) }
  claim total_at(position, need, after, completions)
    == total_at(position, need, before, completions)
      + if after.get(completions[at].id) == some(position) {
        requirement.worth(completions[at], need)
      } else {
        0
      }
}
