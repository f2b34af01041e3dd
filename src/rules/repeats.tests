import ./requirement { completed }

fn groups(taken: [List<Str>], listed: List<Text> = [], repeatable: List<Text> = []) -> Text {
  "{group_attempts(taken.map(names => completed(0, names)), Set.of(listed), Set.of(repeatable))}"
}

test "a retake is the same course, under either number" {
  expect groups([["A"], ["B"], ["A"]]) == "[[0, 2], [1]]"
  expect groups([["OLD", "NEW"], ["NEW"]]) == "[[0, 1]]"
}

test "a repeatable course counts each time" {
  expect groups([["BAND"], ["BAND"]], repeatable: ["BAND"]) == "[[0], [1]]"
}

test "two courses that stand for a third are one only in a program that lists the third" {
  expect groups([["A", "C"], ["B", "C"]], listed: ["A", "B"]) == "[[0], [1]]"
  expect groups([["A", "C"], ["B", "C"]], listed: ["C"]) == "[[0, 1]]"
}
