import ./requirement { completed, needing }

fn grouped(taken: [List<Str>], listed: [Str] = [], repeatable: List<Text> = []) -> Groupings {
  completions = taken.map(names => completed(0, names))
  group_attempts(completions, [needing("x", :courses(1), listed)], Set.of(repeatable))
}

fn groups(taken: [List<Str>], listed: [Str] = [], repeatable: List<Text> = []) -> Text {
  grouped(taken, listed, repeatable).ways.map(way => "{way}").join(" or ")
}

test "a retake is the same course, under either number" {
  expect groups([["A"], ["B"], ["A"]]) == "[[0, 2], [1]]"
  expect groups([["OLD", "NEW"], ["NEW"]]) == "[[0, 1]]"
}

test "a repeatable course counts each time" {
  expect groups([["BAND"], ["BAND"]], repeatable: ["BAND"]) == "[[0], [1]]"
}

test "two courses that stand for a third are one only in a program that lists the third" {
  expect groups([["A", "C"], ["B", "C"]], listed: ["A", "B"]) == "[[0], [1]]"
  expect groups([["A", "C"], ["B", "C"]], listed: ["C"]) == "[[0, 1]]"
}

test "a course that stands for two others counts, or else they do" {
  expect groups([["A", "C"], ["B", "C"], ["C", "A", "B"]]) == "[[0], [1]] or [[2]]"
  expect groups([["C", "A", "B"], ["A"], ["B"], ["D"]]) == "[[1], [2], [3]] or [[0], [3]]"
}

// The names of `count` courses that each stand for two others, and of those others.
pub fn standing_for_two(count: Int) -> List<List<Str>> {
  all: List<List<Str>> = [
    ["Aa", "A", "a"],
    ["Bb", "B", "b"],
    ["Cc", "C", "c"],
    ["Dd", "D", "d"],
    ["Ee", "E", "e"],
  ]
  all[..count].flat_map(names => [copy names, [names[1]], [names[2]]])
}

test "every way is tried for four such courses, and it's said if some are left out" {
  expect grouped(standing_for_two(4)).is_all and grouped(standing_for_two(4)).ways.size == 16
  expect not grouped(standing_for_two(5)).is_all
}
