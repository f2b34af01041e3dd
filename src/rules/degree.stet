// The audit of one program in one catalog. The placement only proposes: what a requirement is shown
// to have, and to lack, is worked out here from the courses that may count for it.
part specs/degree, proofs/degree

import json { Json }
import ./credit { Credits }
import ./days { Day }
import ./origin { CompletionId }
import ./placement { Transcript }
import ./requirement { Amount, Completion, Fit, Requirement }
import ./retakes

// How one requirement stands.
pub data Line is Json {
  code: Text,
  title: Text,
  need: Amount,
  remaining: Amount,
  is_waived: Bool,
  courses: List<Fit>,
  expired: List<Fit>,    // These would count, but are too old.
  options: List<Text>?,  // Listed courses that are left to take. It's none if any course will do.
}

pub data Unused is Json { id: CompletionId, course: Text, term: Text, credits: Credits }

pub data Audit is Json {
  is_complete: Bool,
  progress_holds_until: Day?,  // After this day, more remains, because credit expires.
  is_best_match: Bool,
  requirements: List<Line>,
  unused: List<Unused>,
}

pub fn audit(requirements: [Requirement], student: Transcript, on: Day) -> Audit {
  claim share_no_course(result.requirements)
  claim result.requirements.size == requirements.size
  claim every at, line in result.requirements { is_fair(line, requirements[at], student, on) }
  claim every at, line in result.requirements { shows_expired(line, requirements[at], student, on) }
  claim every at, line in result.requirements { shows_options(line, requirements[at], student, on) }
  claim result.is_complete == every line in result.requirements { line.remaining.units() == 0 }
  claim is_first_expiry(result.progress_holds_until, result.requirements)
  claim counts_no_retake(result.requirements, requirements, student)
  claim misspends_no_course(result.requirements, requirements, student, on)
  claim shows_unused(result, student)
  claim counts_only(result, student.completions)

  // That's all of the above, under one name for callers' claims.
  claim is_sound(result, requirements, student, on)

  placed = placement.place(requirements, student, on)
  var lines = List<Line>()
  for position, wanted in requirements {
    lines.push(line_for(wanted, position, placed.requirement_of, student, on))
  }

  prove every taken in student.completions {
    is_counted(lines, taken.id) == placed.requirement_of.has(taken.id)
  }

  unused = student.completions.filter(taken => not placed.requirement_of.has(taken.id))
  Audit {
    is_complete: lines.all(line => line.remaining.units() == 0),
    progress_holds_until: first_expiry(lines),
    is_best_match: placed.is_best,
    requirements: lines,
    unused: unused.map(taken => Unused {
      id: taken.id,
      course: taken.course,
      term: taken.term,
      credits: taken.credits,
    }),
  }
}

fn first_expiry(lines: [Line]) -> Day? {
  claim is_first_expiry(result, lines)

  lines.flat_map(line => line.courses.filter_map(fit => fit.counts_until)).min()
}

fn line_for(
  wanted: Requirement,
  position: Int,
  requirement_of: Map<CompletionId, Int>,
  student: Transcript,
  on: Day,
) -> Line {
  claim is_fair(result, wanted, student, on)
  claim shows_expired(result, wanted, student, on)
  claim shows_options(result, wanted, student, on)
  claim every fit in result.courses { requirement_of.get(fit.id) == some(position) }
  claim every taken in student.completions {
    if requirement_of.get(taken.id) == some(position)
        and requirement.may_count(taken, wanted, student.exceptions, on) {
      any fit in result.courses { fit.id == taken.id }
    }
  }

  claim if result.remaining.units() > 0
      and takes_only_what_counts(wanted, position, requirement_of, student, on) {
    not wanted.is_waived(student.exceptions)
      and placement.total_at(position, wanted.need, requirement_of, student.completions)
        < wanted.need.units()
  }

  fits = student.completions.filter_map(taken => wanted.fit(taken, student.exceptions))
  courses = counted_at(position, wanted, requirement_of, student, on)
  is_waived = wanted.is_waived(student.exceptions)
  remaining = if is_waived { wanted.need.zero() } else { wanted.need.less(courses) }

  Line {
    code: wanted.code,
    title: wanted.title,
    need: wanted.need,
    remaining,
    is_waived,
    courses,
    expired: fits.filter(fit => not fit.counts_on(on)),
    options: if remaining.units() == 0 { some([]) } else { left_to_take(wanted, student, on) },
  }
}

// The courses that are put at this position, and may count there.
fn counted_at(
  position: Int,
  wanted: Requirement,
  requirement_of: Map<CompletionId, Int>,
  student: Transcript,
  on: Day,
) -> List<Fit> {
  claim result.all_distinct(fit => fit.id)
  claim every fit in result {
    requirement_of.get(fit.id) == some(position) and any taken in student.completions {
      requirement.shows(fit, taken, wanted, student.exceptions)
        and requirement.may_count(taken, wanted, student.exceptions, on)
    }
  }

  claim every taken in student.completions {
    if requirement_of.get(taken.id) == some(position)
        and requirement.may_count(taken, wanted, student.exceptions, on) {
      any fit in result { fit.id == taken.id }
    }
  }

  claim if takes_only_what_counts(wanted, position, requirement_of, student, on) {
    units_of(result, wanted.need)
      == placement.total_at(position, wanted.need, requirement_of, student.completions)
  }

  var courses = List<Fit>()
  for at, taken in student.completions {
    invariant every fit in courses {
      any earlier in 0..at { student.completions[earlier].id == fit.id }
    }

    invariant if takes_only_what_counts(wanted, position, requirement_of, student, on) {
      units_of(courses, wanted.need)
        == placement.total_at(position, wanted.need, requirement_of, student.completions[..at])
    }

    if requirement_of.get(taken.id) != some(position) { continue }
    if wanted.fit(taken, student.exceptions) is some(fit) and fit.counts_on(on) {
      courses.push(fit)
    }
  }

  courses
}

// Taking a course again only helps if it's repeatable, or has expired here.
fn left_to_take(wanted: Requirement, student: Transcript, on: Day) -> List<Text>? {
  claim are_left_to_take(result, wanted, student, on)

  listed = try wanted.courses
  var held = Set<Text>()
  for at, taken in student.completions {
    invariant every course: Text {
      held.has(course) == any earlier in student.completions[..at] {
        earlier.names.has(course) and requirement.may_count(earlier, wanted, student.exceptions, on)
      }
    }

    if wanted.fit(taken, student.exceptions) is some(fit) and fit.counts_on(on) {
      held.extend(taken.names)
    }
  }

  listed.keys().filter(course => student.repeatable.has(course) or not held.has(course))
}
