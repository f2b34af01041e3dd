// The terms and courses that a student means to take, and their records once they have.
import json { Json }
import sql { Row }
import ./days { Day }
import ./history { History, Stored }
import ./origin
import ./rights { Enrollment, Term }

// A term of a student's plan, with its first and last days. Its courses are as they were put.
pub data PlannedTerm is Row { code: Text, starts_on: Day, ends_on: Day, courses: List<Text> }

pub type Reason = already_completed | term_ended | not_enrolled | no_credits

pub data Ignored is Json { term: Text, course: Text, reason: Reason }

// The student's calendar and courses as they'll be, and the planned courses that were left out.
pub data CarriedOut { terms: List<Term>, history: History, ignored: List<Ignored> }

// The rule, for claims. A planned term that starts after `on` is enrolled, unless leave is recorded
// for it. Every other goes by the record.
pub spec fn enrolls_as_planned(
  terms: [Term],
  plan: [PlannedTerm],
  calendar: [Term],
  on: Day,
) -> Bool {
  terms.size == calendar.size and every at, real in calendar {
    is_ahead = on < real.starts_on and any planned in plan { planned.code == real.code }
    is_on_leave = real.status == some(Enrollment.approved_leave)
    terms[at].code == real.code
      and terms[at].starts_on == real.starts_on
      and terms[at].is_required == real.is_required
      and terms[at].status
        == if is_ahead and not is_on_leave { some(Enrollment.enrolled) } else { real.status }
  }
}

// The rule, for claims: the first reason to ignore this course of this term, if there's any.
spec fn first_reason(
  course: Text,
  planned: PlannedTerm,
  terms: [Term],
  saved: History,
  on: Day,
) -> Reason? {
  is_recorded = any row in saved.rows { row.course == course and row.term == planned.code }
  is_enrolled = any term in terms {
    term.code == planned.code and term.status == some(Enrollment.enrolled)
  }

  has_credits = any of in saved.changes {
    of.course == course and of.change.effective_on <= planned.starts_on
  }

  if is_recorded { return :already_completed }
  if planned.ends_on < on { return :term_ended }
  if not is_enrolled { return :not_enrolled }
  if has_credits { none } else { :no_credits }
}

spec fn is_row_of(row: Stored, course: Text, planned: PlannedTerm) -> Bool {
  row.id.value.is_planned == some(true)
    and row.id.value.id is none
    and row.course == course
    and row.term == planned.code
    and row.starts_on == planned.starts_on
    and row.ends_on == planned.ends_on
}

// `saved` has to have the changes of the planned courses' credits too.
pub fn carry_out(plan: [PlannedTerm], calendar: [Term], saved: History, on: Day) -> CarriedOut {
  claim enrolls_as_planned(result.terms, plan, calendar, on)

  // A plan never stands in for leave, or for enrollment in a term that has begun.
  claim every at, real in calendar {
    status = result.terms[at].status
    (status is some(:approved_leave)) == (real.status is some(:approved_leave))
      and (if real.starts_on <= on { status == real.status })
  }

  // Nothing that's recorded is lost, and nothing is added but planned courses that aren't ignored.
  claim result.history.changes == saved.changes
  claim every row in saved.rows { result.history.rows.has(row) }
  claim every row in result.history.rows {
    saved.rows.has(row) or any term in plan {
      term.courses.has(row.course)
        and is_row_of(row, row.course, term)
        and first_reason(row.course, term, result.terms, saved, on) is none
    }
  }

  // Each planned course either counts, or is listed with its first reason. No other is listed.
  claim every term in plan {
    every course in term.courses {
      match first_reason(course, term, result.terms, saved, on) {
        none => any row in result.history.rows { is_row_of(row, course, term) }
        some(reason) => any left in result.ignored {
          left.term == term.code and left.course == course and left.reason == reason
        }
      }
    }
  }

  claim every left in result.ignored {
    any term in plan {
      term.code == left.term
        and term.courses.has(left.course)
        and first_reason(left.course, term, result.terms, saved, on) == some(left.reason)
    }
  }

  terms = calendar_with(plan, calendar, on)
  planned = rows_of(plan)
  counted = planned.filter(row => reason_to_ignore(row, terms, saved, on) is none)
  ignored = planned.filter_map(row => Ignored {
    term: row.term,
    course: row.course,
    reason: try reason_to_ignore(row, terms, saved, on),
  })

  // A real audit reads them in this order, which decides between arrangements that are as good.
  rows = (saved.rows + counted).sorted_by(row => (row.starts_on, row.course[..]))
  CarriedOut { terms, history: History { rows, changes: saved.changes }, ignored }
}

fn calendar_with(plan: [PlannedTerm], calendar: [Term], on: Day) -> List<Term> {
  claim enrolls_as_planned(result, plan, calendar, on)

  calendar.map(term => {
    is_planned = plan.any(planned => planned.code == term.code)
    enrolls = is_planned and on < term.starts_on and term.status is none
    Term { ..term, status: if enrolls { some(:enrolled) } else { term.status } }
  })
}

// A row for each planned course, in the plan's order.
fn rows_of(plan: [PlannedTerm]) -> List<Stored> {
  claim every row in result {
    any term in plan {
      term.courses.has(row.course) and is_row_of(row, row.course, term)
    }
  }

  claim every term in plan {
    every course in term.courses {
      any row in result { is_row_of(row, course, term) }
    }
  }

  var rows = List<Stored>()
  for term in plan {
    for course in term.courses {
      rows.push(Stored {
        id: origin.planned(rows.size),
        course,
        term: term.code,
        starts_on: term.starts_on,
        ends_on: term.ends_on,
      })
    }
  }

  rows
}

fn reason_to_ignore(planned: Stored, terms: [Term], saved: History, on: Day) -> Reason? {
  claim every term: PlannedTerm {
    if is_row_of(planned, planned.course, term) {
      result == first_reason(planned.course, term, terms, saved, on)
    }
  }

  if saved.rows.any(row => row.term == planned.term and row.course == planned.course) {
    return :already_completed
  }

  if planned.ends_on < on { return :term_ended }

  if not terms.any(term => term.code == planned.term and term.status is some(:enrolled)) {
    return :not_enrolled
  }

  if saved.credits_if_any(planned) is none { :no_credits } else { none }
}

// `on`, and each later last day of a planned term, in order.
pub fn days_tried(plan: [PlannedTerm], on: Day) -> List<Day> {
  claim result.size > 0 and result[0] == on and result.is_sorted()
  claim every day: Day {
    result.has(day) == (day == on or (on < day and any term in plan { term.ends_on == day }))
  }

  [on] + plan.map(term => term.ends_on).filter(day => on < day).sorted()
}
