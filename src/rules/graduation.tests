import ./placement { transcript }
import ./requirement { completed, needing }

// Three catalogs of 100 days each, and a student who enrolled under each and then stopped.
fn three_years() -> Records {
  Records {
    terms: [
      Term { code: "A", starts_on: 100, is_required: true, status: :enrolled },
      Term { code: "B", starts_on: 200, is_required: true, status: :enrolled },
      Term { code: "C", starts_on: 300, is_required: true, status: :enrolled },
      Term { code: "D", starts_on: 400, is_required: true, status: none },
    ],
    catalogs: [
      Catalog { year: 2024, starts_on: 100, ends_on: 199, usable_until: 350 },
      Catalog { year: 2025, starts_on: 200, ends_on: 299, usable_until: 900 },
      Catalog { year: 2026, starts_on: 300, ends_on: 399, usable_until: 900 },
    ],
    requirements: [
      needing("x", :courses(1), ["A"]),
      needing("y", :courses(1), ["B"]),
      Requirement { ..needing("x", :courses(1), ["C"]), catalog: 2025 },
      Requirement { ..needing("y", :courses(1), ["B"]), catalog: 2025 },
    ],
    student: transcript([completed(1, ["B"]), completed(2, ["C"])]),
  }
}

test "each open catalog gets an audit of its own, and its own last day" {
  [first, second] = options(three_years(), 300).available else panic("two have the program")
  expect not first.audit.is_complete and first.usable_until == 350 and first.missed_term is none
  expect second.audit.is_complete and second.usable_until == 399 and second.missed_term == "D"
}

test "a catalog that was earned and can't be used comes with the reason" {
  reasons = options(three_years(), 351).unavailable.map(lost => (lost.catalog, lost.reason))
  expect reasons == [(2024, :time_limit), (2026, :program_not_offered)]

  after_the_break = options(three_years(), 400)
  expect after_the_break.available.is_empty()
  expect after_the_break.unavailable[1].reason == :break_in_enrollment
}
