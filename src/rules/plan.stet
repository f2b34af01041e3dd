// The terms and courses that a student means to take, and their records once they have.
import json { Json }
import sql { Row }
import ./days { Day }
import ./history { History, Stored }
import ./origin
import ./rights { Term }

// A term of a student's plan, with its first and last days. Its courses are as they were put.
pub data PlannedTerm is Row { code: Text, starts_on: Day, ends_on: Day, courses: List<Text> }

pub type Reason = already_completed | term_ended | not_enrolled | no_credits

pub data Ignored is Json { term: Text, course: Text, reason: Reason }

// The student's calendar and courses as they'll be, and the planned courses that were left out.
pub data CarriedOut { terms: List<Term>, history: History, ignored: List<Ignored> }

// `saved` has to have the changes of the planned courses' credits too.
pub fn carry_out(plan: [PlannedTerm], calendar: [Term], saved: History, on: Day) -> CarriedOut {
  terms = calendar_with(plan, calendar, on)
  planned = rows_of(plan)
  counted = planned.filter(row => reason_to_ignore(row, terms, saved, on) is none)
  ignored = planned.filter_map(row => Ignored {
    term: row.term,
    course: row.course,
    reason: try reason_to_ignore(row, terms, saved, on),
  })

  // A real audit reads them in this order, which decides between arrangements that are as good.
  rows = (saved.rows + counted).sorted_by(row => (row.starts_on, row.course[..]))
  CarriedOut { terms, history: History { rows, changes: saved.changes }, ignored }
}

fn calendar_with(plan: [PlannedTerm], calendar: [Term], on: Day) -> List<Term> {
  calendar.map(term => {
    is_planned = plan.any(planned => planned.code == term.code)
    enrolls = is_planned and on < term.starts_on and term.status is none
    Term { ..term, status: if enrolls { some(:enrolled) } else { term.status } }
  })
}

// A row for each planned course, in the plan's order.
fn rows_of(plan: [PlannedTerm]) -> List<Stored> {
  var rows = List<Stored>()
  for term in plan {
    for course in term.courses {
      rows.push(Stored {
        id: origin.planned(rows.size),
        course,
        term: term.code,
        starts_on: term.starts_on,
        ends_on: term.ends_on,
      })
    }
  }

  rows
}

fn reason_to_ignore(planned: Stored, terms: [Term], saved: History, on: Day) -> Reason? {
  if saved.rows.any(row => row.term == planned.term and row.course == planned.course) {
    return :already_completed
  }

  if planned.ends_on < on { return :term_ended }

  if not terms.any(term => term.code == planned.term and term.status is some(:enrolled)) {
    return :not_enrolled
  }

  if saved.credits_if_any(planned) is none { :no_credits } else { none }
}

// `on`, and each later last day of a planned term, in order.
pub fn days_tried(plan: [PlannedTerm], on: Day) -> List<Day> {
  [on] + plan.map(term => term.ends_on).filter(day => on < day).sorted()
}
