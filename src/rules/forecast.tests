import ./credit { CreditChange, Credits }
import ./history { ChangeOf, History, Stored }
import ./requirement { Requirement, needing }
import ./rights { Enrollment, Term }
import ./origin

// Term n runs from day 100n to day 100n + 50, and each of `passed` is a term and a course. The
// catalog of 2024 is in force in the first three terms.
fn records_with(
  statuses: [Enrollment?],
  passed: [(Int, Str)],
  take requirements: List<Requirement>,
) -> Records {
  Records {
    terms: List.filled_by(statuses.size, at => {
      Term { code: "T{at}", starts_on: Day(100 * at), is_required: true, status: statuses[at] }
    }),
    catalogs: [Catalog { year: 2024, starts_on: 0, ends_on: 299, usable_until: 900 }],
    requirements,
    history: History {
      rows: List.filled_by(passed.size, at => {
        (term, course) = passed[at]
        (starts_on, ends_on) = (Day(100 * term), Day(100 * term + 50))
        Stored { id: origin.planned(at), course, term: "T{term}", starts_on, ends_on }
      }),
      changes: passed.map(((_, course)) => {
        ChangeOf { course, change: CreditChange { effective_on: 0, credits: 3 } }
      }),
    },
    exceptions: [],
    repeatable: Set(),
    links: [],
  }
}

fn needing_a() -> List<Requirement> { [needing("a", :courses(1), ["A"])] }

test "a catalog that's lost and earned again is audited again" {
  records = records_with([:enrolled, none, :enrolled, none], [(2, "A")], needing_a())
  lost = outlooks(records, [50, 150])[0]
  expect lost.reason is some(:break_in_enrollment) and lost.missed_term == "T1"
  expect lost.audited_on == Day(50) and lost.usable_until == Day(99)

  regained = outlooks(records, [50, 150, 250, 350])[0]
  expect regained.graduates_on == Day(250) and regained.reason is none
  expect regained.missed_term == "T3" and regained.usable_until == Day(299)
}

test "a catalog without the program has no audit and no last day, until it's lost" {
  records = records_with([:enrolled, none], [], [])
  expect outlooks(records, [50]) == [Outlook { catalog: 2024, reason: :program_not_offered }]
  expect outlooks(records, [50, 150]) == [
    Outlook { catalog: 2024, reason: :break_in_enrollment, usable_until: 99, missed_term: "T1" },
  ]
}

test "the soonest come first, those with no day last, and ties go by year" {
  var records = records_with([:enrolled; 6], [(3, "A"), (4, "B")], [])
  records.catalogs.clear()
  for at, (year, course) in [(9, "Z"), (8, "B"), (7, "Z"), (6, "A"), (5, "B"), (4, "A")] {
    starts_on = Day(100 * at)
    records.catalogs.push(Catalog { year, starts_on, ends_on: starts_on, usable_until: 900 })
    records.requirements.push(Requirement { ..needing("x", :courses(1), [course]), catalog: year })
  }

  expect outlooks(records, [350, 450]).map(each => each.catalog) == [6, 5, 8, 7, 9]
}

// The credits are even and add up to the needs, two of which are odd. The search can't tell that
// they won't fit, until they've expired and there's nothing to search.
test "a search that stopped early on an earlier day is still reported" {
  codes = List.filled_by(30, at => "C{at}")
  needs = [311, 311, 308].map(need => needing("r{need}", :credits(Credits(need)), years: 1))
  var records = records_with([:enrolled], codes.map(code => (0, code[..])), needs)
  for at, edit of in records.history.changes { of.change.credits = Credits(2 * at + 2) }

  expect outlooks(records, [500])[0].is_best_match
  both = outlooks(records, [50, 500])[0]
  expect not both.is_best_match and both.audited_on == Day(500)
  expect both.audit?.is_best_match == true
}
