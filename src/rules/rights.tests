// In force from day 100 to day 199.
const catalog = Catalog { year: 2024, starts_on: 100, ends_on: 199, usable_until: 700 }

fn term(starts_on: Day, status: Enrollment?, is_required: Bool = true) -> Term {
  Term { code: "T{Int(starts_on)}", starts_on, is_required, status }
}

const whole_right = Right { last_day: 700, missed_term: none }

test "a catalog is earned on the first day of a term that starts while it's in force" {
  expect right_to(catalog, [], 150) is none
  expect right_to(catalog, [term(100, :enrolled)], 99) is none
  expect right_to(catalog, [term(100, :enrolled)], 100) == whole_right
  expect right_to(catalog, [term(199, :enrolled)], 300) == whole_right
  expect right_to(catalog, [term(99, :enrolled), term(200, :enrolled)], 300) is none
}

test "leave and a skipped summer keep a catalog, but leave doesn't earn one" {
  terms = [term(100, :enrolled), term(150, :approved_leave), term(190, none, is_required: false)]
  expect right_to(catalog, terms, 300) == whole_right
  expect right_to(catalog, [term(50, :enrolled), term(100, :approved_leave)], 300) is none
}

test "a break ends a right for good, whatever order the terms are in" {
  terms = [term(300, :enrolled), term(250, :approved_leave), term(200, none), term(100, :enrolled)]
  today = each(Day(150), Day(200), Day(400))
  expect right_to(catalog, terms, today) == Right { last_day: 199, missed_term: "T200" }
}

test "a student who returns while the catalog is in force earns it again" {
  terms = [term(100, :enrolled), term(130, none), term(160, :enrolled)]
  expect right_to(catalog, terms, 140) == Right { last_day: 129, missed_term: "T130" }
  expect right_to(catalog, terms, 160) == whole_right
}

test "the earlier of the time limit and a break ends the right" {
  expect right_to(catalog, [term(100, :enrolled), term(701, none)], 150) == whole_right
  expect right_to(catalog, [term(100, :enrolled), term(700, none)], 150)?.last_day == Day(699)
}
