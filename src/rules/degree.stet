// The audit of one program in one catalog. The placement only proposes: what a requirement is shown
// to have, and to lack, is worked out here from the courses that may count for it.
import json { Json }
import ./credit { Credits }
import ./days { Day }
import ./placement { Transcript }
import ./repeats
import ./requirement { Amount, Completion, Fit, Requirement }

// How one requirement stands.
pub data Line is Json {
  code: Text,
  title: Text,
  need: Amount,
  remaining: Amount,
  is_waived: Bool,
  courses: List<Fit>,
  expired: List<Fit>,    // These would count, but are too old.
  options: List<Text>?,  // Listed courses that are left to take. It's none if any course will do.
}

pub data Unused is Json { id: Int, course: Text, term: Text, credits: Credits }

pub data Audit is Json {
  is_complete: Bool,
  progress_holds_until: Day?,  // After this day, more remains, because credit expires.
  is_best_match: Bool,
  requirements: List<Line>,
  unused: List<Unused>,
}

// For claims. The line counts only courses of the student's that may count for the requirement on
// that day, each once and as it's recorded. What remains is the requirement's need less those.
pub spec fn is_fair(line: Line, wanted: Requirement, student: Transcript, on: Day) -> Bool {
  has_only_what_counts = every fit in line.courses {
    any taken in student.completions {
      requirement.shows(fit, taken, wanted, student.exceptions)
        and requirement.may_count(taken, wanted, student.exceptions, on)
    }
  }

  is_waived = any exception in student.exceptions {
    exception.kind is :waiver
      and exception.catalog == wanted.catalog
      and exception.requirement == wanted.code
  }

  short = match wanted.need {
    :courses(count) => count - line.courses.size
    :credits(credits) => credits.units - line.courses.sum(fit => fit.credits.units)
  }

  line.code == wanted.code
    and line.title == wanted.title
    and line.need == wanted.need
    and line.is_waived == is_waived
    and has_only_what_counts
    and line.courses.all_distinct(fit => fit.id)
    and (line.remaining is :courses(_)) == (wanted.need is :courses(_))
    and line.remaining.units() == if is_waived { 0 } else { max(short, 0) }
}

// For claims. The line shows as expired just the courses that it would take, but for their age.
spec fn shows_expired(line: Line, wanted: Requirement, student: Transcript, on: Day) -> Bool {
  has_only_those = every fit in line.expired {
    any taken in student.completions {
      requirement.shows(fit, taken, wanted, student.exceptions)
        and has_expired(taken, wanted, student, on)
    }
  }

  has_only_those and every taken in student.completions {
    if has_expired(taken, wanted, student, on) {
      any fit in line.expired { fit.id == taken.id }
    }
  }
}

spec fn has_expired(taken: Completion, wanted: Requirement, student: Transcript, on: Day) -> Bool {
  requirement.belongs(taken, wanted, student.exceptions)
    and not requirement.may_count(taken, wanted, student.exceptions, on)
}

// For claims. While something remains, the options are the listed courses that could still be
// added: those that are repeatable, or that no course which may count here stands for.
spec fn shows_options(line: Line, wanted: Requirement, student: Transcript, on: Day) -> Bool {
  if line.remaining.units() == 0 { return line.options is some(options) and options.is_empty() }
  are_left_to_take(line.options, wanted, student, on)
}

spec fn are_left_to_take(
  found: List<Text>?,
  wanted: Requirement,
  student: Transcript,
  on: Day,
) -> Bool {
  opaque

  listed = wanted.courses else return found is none
  options = found else return false
  (every course in options { listed.has(course) }) and every course in listed {
    is_held = any taken in student.completions {
      taken.names.has(course) and requirement.may_count(taken, wanted, student.exceptions, on)
    }

    options.has(course) == (student.repeatable.has(course) or not is_held)
  }
}

// For claims. It's the first of the last days of the courses that are counted, if any has one.
spec fn is_first_expiry(until: Day?, lines: [Line]) -> Bool {
  opaque

  none_ends_sooner = every line in lines {
    every fit in line.courses {
      if fit.counts_until is some(last_day) { until is some(day) and day <= last_day }
    }
  }

  none_ends_sooner
    and (until is none or any line in lines {
      any fit in line.courses { fit.counts_until == until }
    })
}

// For claims. No completed course is in two lines.
pub spec fn share_no_course(lines: [Line]) -> Bool {
  every i in 0..lines.size {
    every j in 0..i {
      every one in lines[i].courses {
        every other in lines[j].courses { one.id != other.id }
      }
    }
  }
}

spec fn is_counted(lines: [Line], id: Int) -> Bool {
  any line in lines {
    any fit in line.courses { fit.id == id }
  }
}

// For claims. Of two attempts at one course, at most one is counted, in any line.
pub spec fn counts_no_retake(
  lines: [Line],
  requirements: [Requirement],
  student: Transcript,
) -> Bool {
  every one in student.completions {
    every other in student.completions {
      if one.id != other.id and is_counted(lines, one.id) and is_counted(lines, other.id) {
        not repeats.are_one_course(one, other, requirements, student.repeatable)
      }
    }
  }
}

// For claims. While something remains of a requirement, no course that would help it is counted in
// one that leaves more choice.
spec fn misspends_no_course(
  lines: [Line],
  requirements: [Requirement],
  student: Transcript,
  on: Day,
) -> Bool {
  lines.size == requirements.size and every short, wanted in requirements {
    every other, holder in requirements {
      has_more_choice = requirement.degree_of_choice(holder) > requirement.degree_of_choice(wanted)
      if lines[short].remaining.units() > 0 and has_more_choice {
        every taken in student.completions {
          if requirement.would_help(taken, wanted, student.exceptions, on) {
            every fit in lines[other].courses { fit.id != taken.id }
          }
        }
      }
    }
  }
}

// For claims. Each completed course is either counted or shown as unused, as it's recorded.
spec fn shows_unused(audit: Audit, student: Transcript) -> Bool {
  is_as_recorded = every unused in audit.unused {
    any taken in student.completions {
      unused.id == taken.id
        and unused.course == taken.course
        and unused.term == taken.term
        and unused.credits == taken.credits
    }
  }

  is_as_recorded and every taken in student.completions {
    is_counted(audit.requirements, taken.id) != any unused in audit.unused { unused.id == taken.id }
  }
}

// For claims. Each course that's counted is one of these, as it's recorded.
pub spec fn counts_only(audit: Audit, completions: [Completion]) -> Bool {
  opaque

  every line in audit.requirements {
    every fit in line.courses {
      any taken in completions {
        taken.id == fit.id
          and taken.course == fit.course
          and taken.term == fit.term
          and taken.credits == fit.credits
      }
    }
  }
}

// For claims. The audit has these requirements, all of them and no others. It's complete just when
// nothing remains of any.
pub spec fn is_sound(
  audit: Audit,
  requirements: [Requirement],
  student: Transcript,
  on: Day,
) -> Bool {
  opaque

  lines = audit.requirements
  lines.size == requirements.size
    and (every at, line in lines { is_fair(line, requirements[at], student, on) })
    and (every at, line in lines { shows_expired(line, requirements[at], student, on) })
    and (every at, line in lines { shows_options(line, requirements[at], student, on) })
    and share_no_course(lines)
    and audit.is_complete == (every line in lines { line.remaining.units() == 0 })
    and is_first_expiry(audit.progress_holds_until, lines)
    and counts_no_retake(lines, requirements, student)
    and misspends_no_course(lines, requirements, student, on)
    and shows_unused(audit, student)
    and counts_only(audit, student.completions)
}

pub fn audit(requirements: [Requirement], student: Transcript, on: Day) -> Audit {
  claim share_no_course(result.requirements)
  claim result.requirements.size == requirements.size
  claim every at, line in result.requirements { is_fair(line, requirements[at], student, on) }
  claim every at, line in result.requirements { shows_expired(line, requirements[at], student, on) }
  claim every at, line in result.requirements { shows_options(line, requirements[at], student, on) }
  claim result.is_complete == every line in result.requirements { line.remaining.units() == 0 }
  claim is_first_expiry(result.progress_holds_until, result.requirements)
  claim counts_no_retake(result.requirements, requirements, student)
  claim misspends_no_course(result.requirements, requirements, student, on)
  claim shows_unused(result, student)
  claim counts_only(result, student.completions)

  // That's all of the above, under one name for callers' claims.
  claim is_sound(result, requirements, student, on)

  placed = placement.place(requirements, student, on)
  var lines = List<Line>()
  for position, wanted in requirements {
    lines.push(line_for(wanted, position, placed.requirement_of, student, on))
  }

  prove every taken in student.completions {
    is_counted(lines, taken.id) == placed.requirement_of.has(taken.id)
  }

  unused = student.completions.filter(taken => not placed.requirement_of.has(taken.id))
  Audit {
    is_complete: lines.all(line => line.remaining.units() == 0),
    progress_holds_until: first_expiry(lines),
    is_best_match: placed.is_best,
    requirements: lines,
    unused: unused.map(taken => Unused {
      id: taken.id,
      course: taken.course,
      term: taken.term,
      credits: taken.credits,
    }),
  }
}

fn first_expiry(lines: [Line]) -> Day? {
  claim is_first_expiry(result, lines)

  lines.flat_map(line => line.courses.filter_map(fit => fit.counts_until)).min()
}

spec fn takes_only_what_counts(
  wanted: Requirement,
  position: Int,
  requirement_of: Map<Int, Int>,
  student: Transcript,
  on: Day,
) -> Bool {
  every taken in student.completions {
    if requirement_of.get(taken.id) == some(position) {
      requirement.may_count(taken, wanted, student.exceptions, on)
    }
  }
}

fn line_for(
  wanted: Requirement,
  position: Int,
  requirement_of: Map<Int, Int>,
  student: Transcript,
  on: Day,
) -> Line {
  claim is_fair(result, wanted, student, on)
  claim shows_expired(result, wanted, student, on)
  claim shows_options(result, wanted, student, on)
  claim every fit in result.courses { requirement_of.get(fit.id) == some(position) }
  claim every taken in student.completions {
    if requirement_of.get(taken.id) == some(position)
        and requirement.may_count(taken, wanted, student.exceptions, on) {
      any fit in result.courses { fit.id == taken.id }
    }
  }

  claim if result.remaining.units() > 0
      and takes_only_what_counts(wanted, position, requirement_of, student, on) {
    not wanted.is_waived(student.exceptions)
      and placement.total_at(position, wanted.need, requirement_of, student.completions)
        < wanted.need.units()
  }

  fits = student.completions.filter_map(taken => wanted.fit(taken, student.exceptions))
  courses = counted_at(position, wanted, requirement_of, student, on)
  is_waived = wanted.is_waived(student.exceptions)
  remaining = if is_waived { wanted.need.zero() } else { wanted.need.less(courses) }

  Line {
    code: wanted.code,
    title: wanted.title,
    need: wanted.need,
    remaining,
    is_waived,
    courses,
    expired: fits.filter(fit => not fit.counts_on(on)),
    options: if remaining.units() == 0 { some([]) } else { left_to_take(wanted, student, on) },
  }
}

// The courses that are put at this position, and may count there.
fn counted_at(
  position: Int,
  wanted: Requirement,
  requirement_of: Map<Int, Int>,
  student: Transcript,
  on: Day,
) -> List<Fit> {
  claim result.all_distinct(fit => fit.id)
  claim every fit in result {
    requirement_of.get(fit.id) == some(position) and any taken in student.completions {
      requirement.shows(fit, taken, wanted, student.exceptions)
        and requirement.may_count(taken, wanted, student.exceptions, on)
    }
  }

  claim every taken in student.completions {
    if requirement_of.get(taken.id) == some(position)
        and requirement.may_count(taken, wanted, student.exceptions, on) {
      any fit in result { fit.id == taken.id }
    }
  }

  claim if takes_only_what_counts(wanted, position, requirement_of, student, on) {
    units_of(result, wanted.need)
      == placement.total_at(position, wanted.need, requirement_of, student.completions)
  }

  var courses = List<Fit>()
  for at, taken in student.completions {
    invariant every fit in courses {
      any earlier in 0..at { student.completions[earlier].id == fit.id }
    }

    invariant if takes_only_what_counts(wanted, position, requirement_of, student, on) {
      units_of(courses, wanted.need)
        == placement.total_at(position, wanted.need, requirement_of, student.completions[..at])
    }

    if requirement_of.get(taken.id) != some(position) { continue }
    if wanted.fit(taken, student.exceptions) is some(fit) and fit.counts_on(on) {
      courses.push(fit)
    }
  }

  courses
}

spec fn units_of(fits: [Fit], need: Amount) -> Int {
  if need is :courses(_) { fits.size } else { fits.sum(fit => fit.credits.units) }
}

// Taking a course again only helps if it's repeatable, or has expired here.
fn left_to_take(wanted: Requirement, student: Transcript, on: Day) -> List<Text>? {
  claim are_left_to_take(result, wanted, student, on)

  listed = try wanted.courses
  var held = Set<Text>()
  for at, taken in student.completions {
    invariant every course: Text {
      held.has(course) == any earlier in student.completions[..at] {
        earlier.names.has(course) and requirement.may_count(earlier, wanted, student.exceptions, on)
      }
    }

    if wanted.fit(taken, student.exceptions) is some(fit) and fit.counts_on(on) {
      held.extend(taken.names)
    }
  }

  listed.keys().filter(course => student.repeatable.has(course) or not held.has(course))
}
