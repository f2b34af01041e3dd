import ./credit { CreditChange }
import ./history { ChangeOf }

// Term n runs from day 100n to day 100n + 50.
fn planning(number: Int, courses: [Str] = []) -> PlannedTerm {
  PlannedTerm {
    code: "T{number}",
    starts_on: Day(100 * number),
    ends_on: Day(100 * number + 50),
    courses: courses.map(course => Text(course)),
  }
}

fn calendar_of(statuses: [Enrollment?]) -> List<Term> {
  List.filled_by(statuses.size, number => Term {
    code: "T{number}",
    starts_on: Day(100 * number),
    is_required: true,
    status: statuses[number],
  })
}

// B was passed in T0. A and B always had credits, and Z has them from the day after T2 starts.
fn passed_b() -> History {
  History {
    rows: [Stored { id: origin.recorded(0), course: "B", term: "T0", starts_on: 0, ends_on: 50 }],
    changes: [("A", 0), ("B", 0), ("Z", 201)].map(((course, from)) => {
      ChangeOf { course, change: CreditChange { effective_on: Day(from), credits: 3 } }
    }),
  }
}

test "a planned term is enrolled only if it's still to start, and has no leave" {
  calendar = calendar_of([none, none, :approved_leave, :enrolled, none, none])
  plan = [0, 1, 2, 3, 5].map(number => planning(number))
  (on, second): (Day, Enrollment?) = each((Day(99), some(Enrollment.enrolled)), (Day(100), none))
  expect carry_out(plan, calendar, passed_b(), on).terms
    == calendar_of([none, second, :approved_leave, :enrolled, none, :enrolled])
}

test "a planned course is ignored for the first reason that applies" {
  calendar = calendar_of([:enrolled, :approved_leave, none, none])
  plan = [
    planning(0, ["Z", "B"]),
    planning(1, ["Z"]),
    planning(2, ["Z", "B", "A"]),
    planning(3, ["Z"]),
  ]

  (on, in_leave) = each((Day(150), Reason.not_enrolled), (Day(151), Reason.term_ended))
  done = carry_out(plan, calendar, passed_b(), on)
  expect done.ignored.map(left => "{left.term} {left.course} {left.reason.name}")
    == ["T0 Z term_ended", "T0 B already_completed", "T1 Z {in_leave.name}", "T2 Z no_credits"]
  expect done.history.rows.map(row => "{row.term} {row.course}") == ["T0 B", "T2 A", "T2 B", "T3 Z"]
  expect Set.of(done.history.rows.map(row => row.id)).size == 4
}

test "the days tried are in order, and a term that ends on the first adds none" {
  expect days_tried([], 150) == [150]
  expect days_tried([3, 0, 1, 2].map(number => planning(number)), 150) == [150, 250, 350]
}
