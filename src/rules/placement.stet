// Chooses which requirement each completed course fills, in one catalog's program. Attempts at one
// course form a group, of which at most one is placed. A group's members are its completions'
// positions in the transcript.
part proofs/placement

import ./audit_matching { Fills, Problem }
import ./audit_search { Budget, Matching }
import ./days { Day }
import ./origin { CompletionId }
import ./requirement { Amount, Completion, Exception, Requirement }
import ./retakes { Groupings }

// An id is the table's key, so only a mistake in loading the rows could give one twice.
pub type Completions = List<Completion>
  where every j in 0..it.size {
    every i in 0..j { it[i].id != it[j].id }
  }

// All that an audit needs to know of a student's courses.
pub data Transcript { completions: Completions, exceptions: List<Exception>, repeatable: Set<Text> }

pub data Placement {
  requirement_of: Map<CompletionId, Int>,  // From a completion's id to its requirement's position.
  is_best: Bool,
}

// For claims. A course is only put where it may count on that day.
pub spec fn puts_what_counts(
  requirement_of: Map<CompletionId, Int>,
  requirements: [Requirement],
  student: Transcript,
  on: Day,
) -> Bool {
  every taken in student.completions {
    if requirement_of.get(taken.id) is some(position) {
      0 <= position < requirements.size
        and requirement.may_count(taken, requirements[position], student.exceptions, on)
    }
  }
}

// For claims. No two attempts at one course are both placed.
pub spec fn puts_no_retake(
  requirement_of: Map<CompletionId, Int>,
  requirements: [Requirement],
  student: Transcript,
) -> Bool {
  every one in student.completions {
    every other in student.completions {
      if one.id != other.id and requirement_of.has(one.id) and requirement_of.has(other.id) {
        not retakes.are_one_course(one, other, requirements, student.repeatable)
      }
    }
  }
}

// For claims. What the courses that are put at this position add up to.
pub spec fn total_at(
  position: Int,
  need: Amount,
  requirement_of: Map<CompletionId, Int>,
  completions: [Completion],
) -> Int {
  completions.sum(taken => if requirement_of.get(taken.id) == some(position) {
    requirement.worth(taken, need)
  } else {
    0
  })
}

// For claims. A course that would help this requirement isn't put where there's more choice.
pub spec fn loses_no_course(
  wanted: Requirement,
  requirement_of: Map<CompletionId, Int>,
  requirements: [Requirement],
  student: Transcript,
  on: Day,
) -> Bool {
  every taken in student.completions {
    if requirement.would_help(taken, wanted, student.exceptions, on)
        and requirement_of.get(taken.id) is some(position)
        and requirements.get(position) is some(holder) {
      requirement.degree_of_choice(holder) <= requirement.degree_of_choice(wanted)
    }
  }
}

// Of the placements that get furthest, this is one that lasts longest before its credit expires.
pub fn place(
  requirements: [Requirement],
  transcript: Transcript,
  on: Day,
  steps: Int = audit_search.steps_for_an_audit,
) -> Placement {
  claim puts_what_counts(result.requirement_of, requirements, transcript, on)
  claim puts_no_retake(result.requirement_of, requirements, transcript)
  claim every position, wanted in requirements {
    wanted.is_waived(transcript.exceptions)
      or total_at(position, wanted.need, result.requirement_of, transcript.completions)
        >= wanted.need.units()
      or loses_no_course(wanted, result.requirement_of, requirements, transcript, on)
  }

  choices = Choices.new(requirements, transcript)
  prove is_labeled(choices)

  best = choices.longest_lasting(on, steps)
  groups = choices.groupings.ways[best.way]
  var picks = choices.picks_of(groups, best.fills, best.on)
  prove are_valid(picks, groups, choices, on)

  choices.top_up(edit picks, groups, on)
  requirement_of = by_id(picks, choices.positions, transcript.completions)

  prove every turn, position in choices.positions {
    total_at(position, requirements[position].need, requirement_of, transcript.completions)
      == total_of(picks, turn)
  }

  prove every turn, position in choices.positions {
    if has_all_that_helps(turn, picks, groups, choices, on) {
      loses_no_course(requirements[position], requirement_of, requirements, transcript, on)
    }
  }

  Placement { requirement_of, is_best: best.is_best }
}

fn by_id(
  picks: [Candidate?],
  positions: [Int],
  completions: Completions,
) -> Map<CompletionId, Int> {
  proved require are_distinct(picks, positions.size, completions.size)
  proved require positions.all_distinct(position => position)
  claim is_map_of(result, picks, positions, completions)
  claim every turn, position in positions {
    every need: Amount {
      if are_worth(picks, turn, need, completions) {
        total_at(position, need, result, completions) == total_of(picks, turn)
      }
    }
  }

  var requirement_of = Map<CompletionId, Int>()
  for group, pick in picks {
    invariant is_map_of(requirement_of, picks[..group], positions, completions)

    candidate = pick else continue
    spec before = requirement_of
    requirement_of[completions[candidate.completion].id] = positions[candidate.requirement]
    prove every position in positions {
      every need: Amount {
        total_at(position, need, requirement_of, completions)
          == total_at(position, need, before, completions)
            + if position == positions[candidate.requirement] {
              requirement.worth(completions[candidate.completion], need)
            } else {
              0
            }
      }
    } by {
      one_more_placed(position, need, before, requirement_of, completions, candidate.completion)
    }
  }

  requirement_of
}

// One completion, as it would count for one requirement.
data Candidate { completion: Int, requirement: Int, gain: Int, counts_until: Day? }

// Here the requirements are in the order that they're filled, and `positions` has where each is
// listed. `candidates[completion][requirement]` is none if that completion doesn't fit there.
type Choices {
  positions: List<Int>,
  needs: List<Int>,
  candidates: List<List<Candidate?>>,
  groupings: Groupings,
}

fn Choices.new(as_listed: [Requirement], transcript: Transcript) -> Choices {
  claim has_candidates_of(result, as_listed, transcript)
  claim has_needs_of(result, as_listed, transcript)
  claim every groups in result.groupings.ways {
    retakes.keeps_retakes_together(groups, transcript.completions, as_listed, transcript.repeatable)
  }

  positions = filling_order(as_listed)
  requirements = positions.map(position => as_listed[position])

  needs = requirements.map(requirement => {
    if requirement.is_waived(transcript.exceptions) { 0 } else { requirement.need.units() }
  })

  candidates = List.filled_by(transcript.completions.size, completion => {
    List.filled_by(positions.size, turn => {
      candidate_at(completion, turn, as_listed[positions[turn]], transcript)
    })
  })

  groupings = retakes.group_attempts(transcript.completions, as_listed, transcript.repeatable)
  Choices { positions, needs, candidates, groupings }
}

// Those with less choice go first, or another could take the only course that they can use.
fn filling_order(requirements: [Requirement]) -> List<Int> {
  claim is_order_of(result, requirements)

  var positions = List.filled_by(requirements.size, position => position)
  positions.sort_by(position => Int(requirements[position].freedom()))
  positions
}

fn candidate_at(
  completion: Int,
  turn: Int,
  wanted: Requirement,
  transcript: Transcript,
) -> Candidate? {
  claim is_candidate(result, completion, turn, wanted, transcript)

  fit = try wanted.fit(transcript.completions[completion], transcript.exceptions)
  Candidate {
    completion,
    requirement: turn,
    gain: wanted.need.units_from(fit),
    counts_until: fit.counts_until,
  }
}

fn Choices.longest_lasting(self, on: Day, steps: Int) -> Arrangement {
  claim result.on >= on

  var budget = Budget(steps)
  var best = @arrange_on(on, List.filled_by(@groupings.ways.size, way => way), edit budget)

  // Progress can only fall as credit expires, so look by halves for the last of these days on which
  // it hasn't. What counts on a later day counts today too, and a grouping that's behind stays so.
  days = @days_when_credit_is_lost(after: on)
  leaders = copy best.ties
  var low = 0, high = days.size, is_best = best.is_best
  while low < high {
    middle = (low + high) / 2
    later = @arrange_on(days[middle], leaders, edit budget)
    if later.progress >= best.progress {
      best = later
      low = middle + 1
    } else {
      is_best = is_best and later.is_best
      high = middle
    }
  }

  Arrangement { ..best, is_best }
}

// For each group, the candidate that's put where the fills say.
fn Choices.picks_of(self, groups: [List<Int>], fills: Fills, on: Day) -> List<Candidate?> {
  proved require is_labeled(self)
  claim are_valid(result, groups, self, on)

  List.filled_by(groups.size, group => {
    requirement = try fills[group]
    some(
      @best_candidate(groups[group], requirement, on)
        else panic("a group is only put where it adds")
    )
  })
}

fn Choices.days_when_credit_is_lost(self, after: Day) -> List<Day> {
  claim every day in result { day > after }

  var days = Set<Day>()
  for candidates in @candidates {
    for candidate in candidates {
      if candidate?.counts_until is some(last_day) and last_day >= after { days.add(last_day + 1) }
    }
  }

  days.keys().sorted()
}

// Of one group's candidates, the one that adds most to the requirement on that day.
fn Choices.best_candidate(self, members: [Int], requirement: Int, on: Day) -> Candidate? {
  claim if result is some(candidate) {
    is_among(candidate, members, requirement, self) and on <= (candidate.counts_until else on)
  }

  claim if helps(members, requirement, self, on) {
    result is some(candidate) and candidate.gain > 0
  }

  members
    .filter_map(completion => {
      candidate = try @candidates[completion][requirement]
      if on <= (candidate.counts_until else on) { candidate } else { none }
    })
    .max_by(candidate => candidate.gain)
}

// How the courses of one of the groupings are shared out on one day. `ties` has each grouping that
// gets as far, including this one.
data Arrangement {
  way: Int,
  on: Day,
  fills: Fills,
  progress: List<Int>,
  is_best: Bool,
  ties: List<Int> = [],
}

fn Choices.arrange_on(self, on: Day, ways: [Int], edit budget: Budget) -> Arrangement {
  claim result.on == on

  var each_way = List<Arrangement>()
  for way in ways {
    gains = @groupings.ways[way].map(members => List.filled_by(@needs.size, requirement => {
      @best_candidate(members, requirement, on)?.gain else 0
    }))

    problem = Problem { needs: copy @needs, gains }
    Matching { fills, is_best } = audit_search.best_matching(problem, edit budget)
    each_way.push(Arrangement { way, on, fills, progress: problem.progress(fills), is_best })
  }

  best = each_way.max_by(one => one.progress[..]) else panic("there's always a grouping")
  Arrangement {
    ..best,
    on,
    is_best: @groupings.is_all and each_way.all(one => one.is_best),
    ties: each_way.filter(one => one.progress == best.progress).map(one => one.way),
  }
}

// Gives each requirement that's short the courses that would help it, if they're unused or fill a
// later one. That only changes anything if today's search stopped early. A later day's arrangement
// may then have got further, and yet have left out a course because it has expired by that day.
fn Choices.top_up(self, edit picks: List<Candidate?>, groups: [List<Int>], on: Day) {
  proved require is_labeled(self) and are_valid(picks, groups, self, on)
  claim are_valid(picks, groups, self, on)
  claim every turn, need in @needs {
    total_of(picks, turn) >= need or has_all_that_helps(turn, picks, groups, self, on)
  }

  for requirement, need in @needs {
    // One pass is enough, because a requirement never takes from an earlier one.
    invariant every turn in 0..requirement {
      total_of(picks, turn) >= @needs[turn] or has_all_that_helps(turn, picks, groups, self, on)
    }

    @top_up_one(edit picks, groups, requirement, need, on)
  }
}

fn Choices.top_up_one(
  self,
  edit picks: List<Candidate?>,
  groups: [List<Int>],
  requirement: Int,
  need: Int,
  on: Day,
) {
  proved require is_labeled(self) and are_valid(picks, groups, self, on)
  claim are_valid(picks, groups, self, on)
  claim total_of(picks, requirement) >= need
    or has_all_that_helps(requirement, picks, groups, self, on)
  claim every group, pick in old picks {
    if is_taken_by(pick, requirement) { picks[group] == pick }
  }

  claim every turn in 0..requirement { total_of(picks, turn) == total_of(old picks, turn) }

  var total = picks.sum(pick => if pick is some(held) and held.requirement == requirement {
    held.gain
  } else {
    0
  })

  for group, members in groups {
    invariant every done in 0..group {
      is_taken_by(picks[done], requirement) or not helps(groups[done], requirement, self, on)
    }

    if total >= need { return }
    if picks[group] is some(held) and held.requirement <= requirement { continue }
    if @best_candidate(members, requirement, on) is some(candidate) and candidate.gain > 0 {
      picks[group] = candidate
      total += candidate.gain
    }
  }
}
