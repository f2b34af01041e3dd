// What has to be true of an audit. Only claims use these.
part of degree

// The line counts only courses of the student's that may count for the requirement on
// that day, each once and as it's recorded. What remains is the requirement's need less those.
pub spec fn is_fair(line: Line, wanted: Requirement, student: Transcript, on: Day) -> Bool {
  has_only_what_counts = every fit in line.courses {
    any taken in student.completions {
      requirement.shows(fit, taken, wanted, student.exceptions)
        and requirement.may_count(taken, wanted, student.exceptions, on)
    }
  }

  is_waived = any exception in student.exceptions {
    exception.kind is :waiver
      and exception.catalog == wanted.catalog
      and exception.requirement == wanted.code
  }

  short = match wanted.need {
    :courses(count) => count - line.courses.size
    :credits(credits) => credits.units - line.courses.sum(fit => fit.credits.units)
  }

  line.code == wanted.code
    and line.title == wanted.title
    and line.need == wanted.need
    and line.is_waived == is_waived
    and has_only_what_counts
    and line.courses.all_distinct(fit => fit.id)
    and (line.remaining is :courses(_)) == (wanted.need is :courses(_))
    and line.remaining.units() == if is_waived { 0 } else { max(short, 0) }
}

// The line shows as expired just the courses that it would take, but for their age.
spec fn shows_expired(line: Line, wanted: Requirement, student: Transcript, on: Day) -> Bool {
  has_only_those = every fit in line.expired {
    any taken in student.completions {
      requirement.shows(fit, taken, wanted, student.exceptions)
        and has_expired(taken, wanted, student, on)
    }
  }

  has_only_those and every taken in student.completions {
    if has_expired(taken, wanted, student, on) {
      any fit in line.expired { fit.id == taken.id }
    }
  }
}

spec fn has_expired(taken: Completion, wanted: Requirement, student: Transcript, on: Day) -> Bool {
  requirement.belongs(taken, wanted, student.exceptions)
    and not requirement.may_count(taken, wanted, student.exceptions, on)
}

// While something remains, the options are the listed courses that could still be
// added: those that are repeatable, or that no course which may count here stands for.
spec fn shows_options(line: Line, wanted: Requirement, student: Transcript, on: Day) -> Bool {
  if line.remaining.units() == 0 { return line.options is some(options) and options.is_empty() }
  are_left_to_take(line.options, wanted, student, on)
}

spec fn are_left_to_take(
  found: List<Text>?,
  wanted: Requirement,
  student: Transcript,
  on: Day,
) -> Bool {
  opaque

  listed = wanted.courses else return found is none
  options = found else return false
  (every course in options { listed.has(course) }) and every course in listed {
    is_held = any taken in student.completions {
      taken.names.has(course) and requirement.may_count(taken, wanted, student.exceptions, on)
    }

    options.has(course) == (student.repeatable.has(course) or not is_held)
  }
}

// It's the first of the last days of the courses that are counted, if any has one.
spec fn is_first_expiry(until: Day?, lines: [Line]) -> Bool {
  opaque

  none_ends_sooner = every line in lines {
    every fit in line.courses {
      if fit.counts_until is some(last_day) { until is some(day) and day <= last_day }
    }
  }

  none_ends_sooner
    and (until is none or any line in lines {
      any fit in line.courses { fit.counts_until == until }
    })
}

// No completed course is in two lines.
pub spec fn share_no_course(lines: [Line]) -> Bool {
  every i in 0..lines.size {
    every j in 0..i {
      every one in lines[i].courses {
        every other in lines[j].courses { one.id != other.id }
      }
    }
  }
}

spec fn is_counted(lines: [Line], id: CompletionId) -> Bool {
  any line in lines {
    any fit in line.courses { fit.id == id }
  }
}

// Of two attempts at one course, at most one is counted, in any line.
pub spec fn counts_no_retake(
  lines: [Line],
  requirements: [Requirement],
  student: Transcript,
) -> Bool {
  every one in student.completions {
    every other in student.completions {
      if one.id != other.id and is_counted(lines, one.id) and is_counted(lines, other.id) {
        not retakes.are_one_course(one, other, requirements, student.repeatable)
      }
    }
  }
}

// While something remains of a requirement, no course that would help it is counted in
// one that leaves more choice.
spec fn misspends_no_course(
  lines: [Line],
  requirements: [Requirement],
  student: Transcript,
  on: Day,
) -> Bool {
  lines.size == requirements.size and every short, wanted in requirements {
    every other, holder in requirements {
      has_more_choice = requirement.degree_of_choice(holder) > requirement.degree_of_choice(wanted)
      if lines[short].remaining.units() > 0 and has_more_choice {
        every taken in student.completions {
          if requirement.would_help(taken, wanted, student.exceptions, on) {
            every fit in lines[other].courses { fit.id != taken.id }
          }
        }
      }
    }
  }
}

// Each completed course is either counted or shown as unused, as it's recorded.
spec fn shows_unused(audit: Audit, student: Transcript) -> Bool {
  is_as_recorded = every unused in audit.unused {
    any taken in student.completions {
      unused.id == taken.id
        and unused.course == taken.course
        and unused.term == taken.term
        and unused.credits == taken.credits
    }
  }

  is_as_recorded and every taken in student.completions {
    is_counted(audit.requirements, taken.id) != any unused in audit.unused { unused.id == taken.id }
  }
}

// Each course that's counted is one of these, as it's recorded.
pub spec fn counts_only(audit: Audit, completions: [Completion]) -> Bool {
  opaque

  every line in audit.requirements {
    every fit in line.courses {
      any taken in completions {
        taken.id == fit.id
          and taken.course == fit.course
          and taken.term == fit.term
          and taken.credits == fit.credits
      }
    }
  }
}

// The audit has these requirements, all of them and no others. It's complete just when
// nothing remains of any.
pub spec fn is_sound(
  audit: Audit,
  requirements: [Requirement],
  student: Transcript,
  on: Day,
) -> Bool {
  opaque

  lines = audit.requirements
  lines.size == requirements.size
    and (every at, line in lines { is_fair(line, requirements[at], student, on) })
    and (every at, line in lines { shows_expired(line, requirements[at], student, on) })
    and (every at, line in lines { shows_options(line, requirements[at], student, on) })
    and share_no_course(lines)
    and audit.is_complete == (every line in lines { line.remaining.units() == 0 })
    and is_first_expiry(audit.progress_holds_until, lines)
    and counts_no_retake(lines, requirements, student)
    and misspends_no_course(lines, requirements, student, on)
    and shows_unused(audit, student)
    and counts_only(audit, student.completions)
}
