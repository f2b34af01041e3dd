import ./days { day }

test "a term gets the credits that were in force on its first day" {
  history = [
    CreditChange { effective_on: 200, credits: 4 },
    CreditChange { effective_on: 100, credits: 3 },
    CreditChange { effective_on: 300, credits: 1.5 },
  ]

  expect credits_in_term(history, 99) is none
  expect credits_in_term(history, each(Day(100), Day(199))) == Credits(3)
  expect credits_in_term(history, 200) == Credits(4)
  expect credits_in_term(history, 9000) == Credits.units(150)
}

test "credit lasts until the anniversary of its term's last day" {
  expect last_day_of_credit(day("2020-12-15"), 7) == day("2027-12-15")
  expect last_day_of_credit(day("2024-02-29"), 1) == day("2025-02-28")
  expect "{last_day_of_credit(day("2999-12-31"), 100)}" == "3099-12-31"
}
