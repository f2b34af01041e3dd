import ./credit { CreditChange }
import ./days { Day }
import ./history { ChangeOf, History, Stored }
import ./origin

// Each is a course and its credits, in a term of its own. Term n runs from day 100n to 100n + 50.
// Returns the total at the end of each term.
fn totals(passed: [(Str, Int)], links: [Equivalence] = [], repeatable: List<Text> = []) -> Text {
  var saved = History { rows: [], changes: [] }
  for at, (course, credits) in passed {
    (starts_on, ends_on) = (Day(100 * at), Day(100 * at + 50))
    saved.rows.push(Stored { id: origin.recorded(at), course, term: "T{at}", starts_on, ends_on })
    change = CreditChange { effective_on: starts_on, credits: Credits(credits) }
    saved.changes.push(ChangeOf { course, change })
  }

  saved.rows
    .map(row => credits_earned(saved.completions_on(row.ends_on, links), Set.of(repeatable), links))
    .map(total => total.text().without_trailing_zeros())
    .join(" ")
}

fn one_way(course: Str, counts_as: Str) -> Equivalence {
  Equivalence { course, counts_as, taken_from: none, taken_until: none }
}

expect credits_earned([], Set(), []) == 0

test "a retake earns once, at the most credits that an attempt had, unless it's repeatable" {
  expect totals([("A", 4), ("A", 5), ("A", 3), ("B", 1)]) == "4 5 5 6"
  expect totals([("A", 4), ("A", 5), ("A", 3), ("B", 1)], repeatable: ["A"]) == "4 9 12 13"
}

test "a course earns once under all of its numbers, even if one of them is repeatable" {
  links = renumbering.links_for("A", "B", 100) + renumbering.links_for("B", "C", 101)
  expect totals([("A", 3), ("B", 4), ("C", 2)], links) == "3 4 4"
  expect totals([("A", 3), ("X", 0), ("C", 2), ("C", 2)], links, ["C"]) == "3 3 3 4"
  expect totals([("A", 3), ("B", 4), ("C", 2)], links, ["A", "B", "C"]) == "3 7 9"
}

test "a course that counts as another one way earns beside it, as do two that count as a third" {
  expect totals([("INTRO", 3), ("ADV", 4)], [one_way("ADV", "INTRO")]) == "3 7"
  expect totals([("A", 3), ("B", 4)], [one_way("A", "C"), one_way("B", "C")]) == "3 7"
}

test "a chain back may have any dates, but one of the two has to count as the other in its term" {
  (there, back) = (one_way("A", "B"), Equivalence { ..one_way("B", "A"), taken_until: -1 })
  expect totals([("A", 3), ("B", 4)], [there, back]) == "3 4"
  expect totals([("A", 3), ("B", 4)], [Equivalence { ..there, taken_from: 1 }, back]) == "3 7"
}

test "a course that was merged from two others, or split into them, earns or else they do" {
  merged = renumbering.links_for("A", "C", 200) + renumbering.links_for("B", "C", 200)
  expect totals([("A", 3), ("B", 3), ("C", 5)], merged) == "3 6 6"
  expect totals([("A", 3), ("B", 3), ("C", 7)], merged) == "3 6 7"

  split = renumbering.links_for("C", "A", 100) + renumbering.links_for("C", "B", 100)
  expect totals([("C", 6), ("A", 4), ("B", 4)], split) == "6 6 8"
}

test "the total is exact for a hundred merged courses, where an audit tries only four" {
  codes = List.filled_by(300, at => "C{at}")
  links = List
    .filled_by(200, half => renumbering.links_for(codes[half], codes[200 + half / 2], 20_000))
    .flat_map(pair => copy pair)

  // Every second merged course is worth more than its halves.
  passed = List.filled_by(300, at => (codes[at][..], if at < 200 { 3 } else { 5 + at % 2 * 2 }))
  expect totals(passed, links).ends_with(" 650")
}
