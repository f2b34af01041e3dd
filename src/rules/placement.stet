// Chooses which requirement each completed course fills, in one catalog's program.
import ./days { Day }
import ./matching { Fills, Problem }
import ./repeats
import ./requirement { Completion, Exception, Requirement }
import ./search { Budget }

// All that an audit needs to know of a student's courses.
pub data Transcript {
  completions: List<Completion>,
  exceptions: List<Exception>,
  repeatable: Set<Text>,
}

pub data Placement {
  requirement_of: Map<Int, Int>,  // From a completion's id to its requirement's position.
  is_best: Bool,

  // These two number the requirements in the order that they're filled.
  fills: Fills,
  progress: List<Int>,
}

// Of the placements that get furthest, this is one that lasts longest before its credit expires.
pub fn place(
  requirements: [Requirement],
  transcript: Transcript,
  on: Day,
  steps: Int = search.steps_for_an_audit,
) -> Placement {
  choices = Choices.new(requirements, transcript)
  var budget = Budget(steps)
  var best = choices.place_on(on, edit budget)

  // Progress can only fall as credit expires, so look by halves for the last of these days on which
  // it hasn't. What counts on a later day counts today too.
  days = choices.days_when_credit_is_lost(after: on)
  var low = 0, high = days.size, is_best = best.is_best
  while low < high {
    middle = (low + high) / 2
    later = choices.place_on(days[middle], edit budget)
    if later.progress >= best.progress and not choices.passes_over_a_course(later, on) {
      best = later
      low = middle + 1
    } else {
      is_best = is_best and later.is_best
      high = middle
    }
  }

  Placement { ..best, is_best }
}

data Attempt { id: Int, gain: Int, counts_until: Day? }

// Here the requirements are in the order that they're filled, and `positions` has where each is
// listed. `attempts[course][requirement]` has the attempts at that course which fit there.
type Choices { positions: List<Int>, needs: List<Int>, attempts: List<List<List<Attempt>>> }

fn Choices.new(as_listed: [Requirement], transcript: Transcript) -> Choices {
  // Those with less choice go first, or another could take the only course that they can use.
  var positions = List.filled_by(as_listed.size, position => position)
  positions.sort_by(position => Int(as_listed[position].freedom()))
  requirements = positions.map(position => as_listed[position])

  var listed = Set<Text>()
  for requirement in requirements {
    if requirement.courses is some(courses) { listed.add_all(courses) }
  }

  needs = requirements.map(requirement => {
    if requirement.is_waived(transcript.exceptions) { 0 } else { requirement.need.units() }
  })

  courses = repeats.group_attempts(transcript.completions, listed, transcript.repeatable)
  attempts = courses.map(group => requirements.map(requirement => {
    fits =
      group.filter_map(at => requirement.fit(transcript.completions[at], transcript.exceptions))
    fits.map(fit => Attempt {
      id: fit.id,
      gain: requirement.need.units_from(fit),
      counts_until: fit.counts_until,
    })
  }))

  Choices { positions, needs, attempts }
}

fn Choices.days_when_credit_is_lost(self, after: Day) -> List<Day> {
  var days = Set<Day>()
  for course in @attempts {
    for attempts in course {
      for attempt in attempts {
        if attempt.counts_until is some(last_day) and last_day >= after { days.add(last_day + 1) }
      }
    }
  }

  days.keys().sorted()
}

fn best_attempt(attempts: [Attempt], on: Day) -> Attempt? {
  attempts.filter(attempt => on <= (attempt.counts_until else on)).max_by(attempt => attempt.gain)
}

fn Choices.place_on(self, on: Day, edit budget: Budget) -> Placement {
  gains = @attempts.map(course => course.map(attempts => best_attempt(attempts, on)?.gain else 0))
  problem = Problem { needs: @needs, gains }
  found = search.best_matching(problem, edit budget)

  var requirement_of = Map<Int, Int>()
  for course, fill in found.fills {
    requirement = fill else continue
    attempts = @attempts[course][requirement]
    attempt = best_attempt(attempts, on) else panic("a course is only put where it adds")
    requirement_of[attempt.id] = @positions[requirement]
  }

  Placement {
    requirement_of,
    is_best: found.is_best,
    fills: found.fills,
    progress: problem.progress(found.fills),
  }
}

// Whether a requirement goes short, though a course that would help it on this day is unused or
// fills a later one. A later day's placement can do that with a course that has expired by then,
// and yet get further than today's, if today's search stopped early.
fn Choices.passes_over_a_course(self, placement: Placement, on: Day) -> Bool {
  for requirement, need in @needs {
    if placement.progress[requirement] == need { continue }
    for course, fill in placement.fills {
      if fill is some(holder) and holder <= requirement { continue }
      if best_attempt(@attempts[course][requirement], on) is some(attempt) and attempt.gain > 0 {
        return true
      }
    }
  }

  false
}
