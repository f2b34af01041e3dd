fn change(course: Str, effective_on: Day, credits: Credits) -> ChangeOf {
  ChangeOf { course, change: CreditChange { effective_on, credits } }
}

test "a completion has its own course's credits and equivalences, as of its term's first day" {
  history = History {
    rows: [
      Stored { id: origin.recorded(7), course: "A", term: "T1", starts_on: 100, ends_on: 150 },
      Stored { id: origin.recorded(3), course: "A", term: "T2", starts_on: 200, ends_on: 250 },
    ],
    changes: [change("A", 101, 4), change("B", 100, 9), change("A", 0, 3)],
  }

  links = [Equivalence { course: "A", counts_as: "B", taken_from: none, taken_until: 100 }]
  [first, second] = history.completions_on(250, links) else panic("both terms have ended")
  expect first.credits == 3 and first.names.join(" ") == "A B"
  expect second.credits == 4 and second.names.join(" ") == "A"
  expect history.completions_on(249, links).size == 1
}
