// Chooses which requirement each completed course fills, in one catalog's program.
import ./days { Day }
import ./matching { Fills, Problem }
import ./repeats { Groupings }
import ./requirement { Completion, Exception, Requirement }
import ./search { Budget, Matching }

// An id is the table's key, so only a mistake in loading the rows could give one twice.
pub type Completions = List<Completion>
  where every j in 0..it.size {
    every i in 0..j { it[i].id != it[j].id }
  }

// All that an audit needs to know of a student's courses.
pub data Transcript { completions: Completions, exceptions: List<Exception>, repeatable: Set<Text> }

pub data Placement {
  requirement_of: Map<Int, Int>,  // From a completion's id to its requirement's position.
  is_best: Bool,
}

// Of the placements that get furthest, this is one that lasts longest before its credit expires.
pub fn place(
  requirements: [Requirement],
  transcript: Transcript,
  on: Day,
  steps: Int = search.steps_for_an_audit,
) -> Placement {
  choices = Choices.new(requirements, transcript)
  var budget = Budget(steps)
  var best = choices.arrange_on(on, edit budget)

  // Progress can only fall as credit expires, so look by halves for the last of these days on which
  // it hasn't. What counts on a later day counts today too.
  days = choices.days_when_credit_is_lost(after: on)
  var low = 0, high = days.size, is_best = best.is_best
  while low < high {
    middle = (low + high) / 2
    later = choices.arrange_on(days[middle], edit budget)
    if later.progress >= best.progress and not choices.passes_over_a_course(later, on) {
      best = later
      low = middle + 1
    } else {
      is_best = is_best and later.is_best
      high = middle
    }
  }

  var requirement_of = Map<Int, Int>()
  for course, fill in best.fills {
    requirement = fill else continue
    attempt = choices.best_attempt(choices.groupings.ways[best.way][course], requirement, best.on)
      else panic("a course is only put where it adds")
    requirement_of[attempt.id] = choices.positions[requirement]
  }

  Placement { requirement_of, is_best }
}

data Attempt { id: Int, gain: Int, counts_until: Day? }

// Here the requirements are in the order that they're filled, and `positions` has where each is
// listed. `attempts[completion][requirement]` is none if that completion doesn't fit there.
type Choices {
  positions: List<Int>,
  needs: List<Int>,
  attempts: List<List<Attempt?>>,
  groupings: Groupings,
}

fn Choices.new(as_listed: [Requirement], transcript: Transcript) -> Choices {
  // Those with less choice go first, or another could take the only course that they can use.
  var positions = List.filled_by(as_listed.size, position => position)
  positions.sort_by(position => Int(as_listed[position].freedom()))
  requirements = positions.map(position => as_listed[position])

  needs = requirements.map(requirement => {
    if requirement.is_waived(transcript.exceptions) { 0 } else { requirement.need.units() }
  })

  attempts = transcript.completions.map(taken => requirements.map(requirement => {
    requirement.fit(taken, transcript.exceptions).map(fit => Attempt {
      id: fit.id,
      gain: requirement.need.units_from(fit),
      counts_until: fit.counts_until,
    })
  }))

  groupings = repeats.group_attempts(transcript.completions, as_listed, transcript.repeatable)
  Choices { positions, needs, attempts, groupings }
}

fn Choices.days_when_credit_is_lost(self, after: Day) -> List<Day> {
  var days = Set<Day>()
  for attempts in @attempts {
    for attempt in attempts {
      if attempt?.counts_until is some(last_day) and last_day >= after { days.add(last_day + 1) }
    }
  }

  days.keys().sorted()
}

// Of one course's attempts, the one that adds most to the requirement on that day.
fn Choices.best_attempt(self, course: [Int], requirement: Int, on: Day) -> Attempt? {
  course
    .filter_map(completion => @attempts[completion][requirement])
    .filter(attempt => on <= (attempt.counts_until else on))
    .max_by(attempt => attempt.gain)
}

// How the courses of one of the groupings are shared out on one day.
data Arrangement { way: Int, on: Day, fills: Fills, progress: List<Int>, is_best: Bool }

fn Choices.arrange_on(self, on: Day, edit budget: Budget) -> Arrangement {
  var each_way = List<Arrangement>()
  for way, courses in @groupings.ways {
    gains = courses.map(course => List.filled_by(@needs.size, requirement => {
      @best_attempt(course, requirement, on)?.gain else 0
    }))

    problem = Problem { needs: copy @needs, gains }
    Matching { fills, is_best } = search.best_matching(problem, edit budget)
    each_way.push(Arrangement { way, on, fills, progress: problem.progress(fills), is_best })
  }

  best = each_way.max_by(one => one.progress[..]) else panic("there's always a grouping")
  Arrangement { ..best, is_best: @groupings.is_all and each_way.all(one => one.is_best) }
}

// Whether a requirement goes short, though a course that would help it on this day is unused or
// fills a later one. A later day's arrangement can do that with a course that has expired by then,
// and yet get further than today's, if today's search stopped early.
fn Choices.passes_over_a_course(self, arrangement: Arrangement, on: Day) -> Bool {
  courses = @groupings.ways[arrangement.way]
  for requirement, need in @needs {
    if arrangement.progress[requirement] == need { continue }
    for course, fill in arrangement.fills {
      if fill is some(holder) and holder <= requirement { continue }
      if @best_attempt(courses[course], requirement, on) is some(attempt) and attempt.gain > 0 {
        return true
      }
    }
  }

  false
}
