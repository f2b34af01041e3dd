// The audit of one program in one catalog. The placement only proposes: what a requirement is shown
// to have, and to lack, is worked out here from the courses that may count for it.
import json { Json }
import ./credit { Credits }
import ./days { Day }
import ./placement { Transcript }
import ./requirement { Amount, Fit, Requirement }

// How one requirement stands.
pub data Line is Json {
  code: Text,
  title: Text,
  need: Amount,
  remaining: Amount,
  is_waived: Bool,
  courses: List<Fit>,
  expired: List<Fit>,    // These would count, but are too old.
  options: List<Text>?,  // Listed courses that are left to take. It's none if any course will do.
}

pub data Unused is Json { id: Int, course: Text, term: Text, credits: Credits }

pub data Audit is Json {
  is_complete: Bool,
  progress_holds_until: Day?,  // After this day, more remains, because credit expires.
  is_best_match: Bool,
  requirements: List<Line>,
  unused: List<Unused>,
}

// For claims. The line counts only courses of the student's that may count for the requirement on
// that day, at the transcript's credits, and what remains is the need less those.
pub spec fn is_fair(line: Line, wanted: Requirement, student: Transcript, on: Day) -> Bool {
  has_only_what_counts = every fit in line.courses {
    any taken in student.completions {
      taken.id == fit.id
        and taken.credits == fit.credits
        and requirement.may_count(taken, wanted, student.exceptions, on)
    }
  }

  is_waived = any exception in student.exceptions {
    exception.kind is :waiver
      and exception.catalog == wanted.catalog
      and exception.requirement == wanted.code
  }

  short = match wanted.need {
    :courses(count) => count - line.courses.size
    :credits(credits) => credits.units - line.courses.sum(fit => fit.credits.units)
  }

  line.code == wanted.code
    and has_only_what_counts
    and line.remaining.units() == if is_waived { 0 } else { max(short, 0) }
}

// For claims. No completed course is in two lines.
pub spec fn share_no_course(lines: [Line]) -> Bool {
  every i in 0..lines.size {
    every j in 0..i {
      every one in lines[i].courses {
        every other in lines[j].courses { one.id != other.id }
      }
    }
  }
}

pub fn audit(requirements: [Requirement], student: Transcript, on: Day) -> Audit {
  claim share_no_course(result.requirements)
  claim every line in result.requirements { line.courses.all_distinct(fit => fit.id) }
  claim result.requirements.size == requirements.size
  claim every at, line in result.requirements { is_fair(line, requirements[at], student, on) }
  claim result.is_complete == every line in result.requirements { line.remaining.units() == 0 }

  placed = placement.place(requirements, student, on)
  var lines = List<Line>()
  for position, wanted in requirements {
    lines.push(line_for(wanted, position, placed.requirement_of, student, on))
  }

  unused = student.completions.filter(taken => not placed.requirement_of.has(taken.id))
  Audit {
    is_complete: lines.all(line => line.remaining.units() == 0),
    progress_holds_until: lines
      .flat_map(line => line.courses.filter_map(fit => fit.counts_until))
      .min(),
    is_best_match: placed.is_best,
    requirements: lines,
    unused: unused.map(taken => Unused {
      id: taken.id,
      course: taken.course,
      term: taken.term,
      credits: taken.credits,
    }),
  }
}

fn line_for(
  wanted: Requirement,
  position: Int,
  requirement_of: Map<Int, Int>,
  student: Transcript,
  on: Day,
) -> Line {
  claim is_fair(result, wanted, student, on)
  claim result.courses.all_distinct(fit => fit.id)
  claim every fit in result.courses { requirement_of.get(fit.id) == some(position) }

  fits = fits_of(wanted, student)
  courses = fits.filter(fit => fit.counts_on(on) and requirement_of.get(fit.id) == some(position))
  is_waived = wanted.is_waived(student.exceptions)
  remaining = if is_waived { wanted.need.zero() } else { wanted.need.less(courses) }

  Line {
    code: wanted.code,
    title: wanted.title,
    need: wanted.need,
    remaining,
    is_waived,
    courses,
    expired: fits.filter(fit => not fit.counts_on(on)),
    options: if remaining.units() == 0 { some([]) } else { left_to_take(wanted, student, on) },
  }
}

fn fits_of(wanted: Requirement, student: Transcript) -> List<Fit> {
  claim result.all_distinct(fit => fit.id)

  student.completions.filter_map(taken => wanted.fit(taken, student.exceptions))
}

// Taking a course again only helps if it's repeatable, or has expired here.
fn left_to_take(wanted: Requirement, student: Transcript, on: Day) -> List<Text>? {
  listed = try wanted.courses
  var held = Set<Text>()
  for taken in student.completions {
    if wanted.fit(taken, student.exceptions) is some(fit) and fit.counts_on(on) {
      held.extend(taken.names)
    }
  }

  listed.keys().filter(course => student.repeatable.has(course) or not held.has(course))
}
