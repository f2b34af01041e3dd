fn pair(old_code: Str, new_code: Str, effective_on: Day = 100) -> List<Equivalence> {
  links_for(old_code, new_code, effective_on)
}

test "a renumbering is two links with just its dates, in either order" {
  [there, back] = pair("A", "B") else panic("it has two")
  expect kinds_of(each([there, back], [back, there])) == [:renumbered, :renumbered]
  expect kinds_of([each(there, back)]) == [:one_way]

  expect kinds_of([Equivalence { ..there, taken_from: 0 }, back]) == [:two_way, :two_way]
  for other in [
    Equivalence { ..back, taken_from: 99 },
    Equivalence { ..back, taken_from: 101 },
    Equivalence { ..back, taken_until: 900 },
  ] {
    expect kinds_of([there, other]) == [:two_way, :two_way]
  }
}

test "a merge or a split has several codes on one side, whatever their days" {
  second = each(pair("C", "B", 200), pair("A", "C", 200))
  expect kinds_of(pair("A", "B") + second) == [:forward, :back, :forward, :back]
}

test "a renumbering that's entered twice, followed by another or undone is no merge" {
  second = each(pair("A", "B"), pair("A", "B", 200), pair("B", "C", 200), pair("B", "A", 200))
  expect kinds_of(pair("A", "B") + second) == List.filled(4, Kind.renumbered)
}
