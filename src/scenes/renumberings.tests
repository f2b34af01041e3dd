// What a course counts as once it's renumbered, merged or split.
import keys { KeyChecks }
import server/scenarios
import ../equivalences
import ../main { registrar, test_keys, with_server }
import ../programs { electives, only }
import ./replies { ask_forecast }
import ./university { make_plan, outcome_of, renumber, set_program, student_who_passed }

with scenarios, Keys, KeyChecks = test_keys()

test "what counts as a renumbered course counts under both of its numbers, in every term" {
  with_server(() => {
    university.set_up("H T P Q")
    equivalences.add("H", counts_as: "P")
    equivalences.add("T", counts_as: "Q")
    renumber("P", "Q", from: "2026-08-01")

    set_program([only("Q")])
    for passed in ["/ / H", "/ H", "/ / P"] { expect outcome_of(passed) == "earns 3.00, done" }

    (planner, _) = student_who_passed("")
    make_plan(planner, ["2027SP H"])
    expect ask_forecast(planner).text_at("catalogs.0.graduates_on") == "2027-05-15"

    set_program([only("P")])
    expect outcome_of("/ T") == "earns 3.00, done"
  })
}

test "any other equivalence keeps its dates, as does one that's left from a renumbering" {
  with_server(() => {
    university.set_up("H P Q")
    back = equivalences.renumber("P", "Q", "2026-08-01").int_at("ids.1")
    dated = `{"course":"H","counts_as":"P","taken_until":"2026-07-31"}`
    expect registrar().post("/equivalences", dated).status() == 201

    set_program([only("Q")])
    expect outcome_of("/ H") == "earns 3.00, done"
    expect outcome_of("/ / H") == "earns 3.00, q lacks 1"

    expect registrar().delete("/equivalences/{back}").status() == 204
    expect outcome_of("/ P") == "earns 3.00, done"
    expect outcome_of("/ / P") == "earns 3.00, q lacks 1"
  })
}

test "a renumbered course earns once, even if its new number was passed before its old one" {
  with_server(() => {
    university.set_up("P Q")
    renumber("P", "Q", from: "2025-09-01")
    set_program([electives(6)])
    expect outcome_of("Q / P") == "earns 3.00, free lacks 3.00"
  })
}

test "a cross-listed course earns once after both of its numbers have changed" {
  with_server(() => {
    university.set_up("A B A2 B2")
    for (one, other) in [("A", "B"), ("B", "A")] {
      equivalences.add(one, counts_as: other)
      renumber(one, "{one}2", from: "2025-08-01")
    }

    set_program([electives(6)])
    expect outcome_of("A2 / B2") == "earns 3.00, free lacks 3.00"
    set_program([only("A2")])
    expect outcome_of("/ B2") == "earns 3.00, done"
  })
}

test "both parts of a merge or a split count, though they changed on different days" {
  with_server(() => {
    university.set_up("P Q S X")
    if each("merge", "split") == "merge" {
      renumber("P", "S", from: "2026-01-01")
      renumber("Q", "S", from: "2026-08-01")
    } else {
      renumber("S", "P", from: "2025-08-01")
      renumber("S", "Q", from: "2026-01-01")
    }

    if each(false, true) {
      equivalences.add("S", counts_as: "X")
      equivalences.add("X", counts_as: "S")
    }

    set_program([only("P"), only("Q")])
    for passed in ["P / Q", "P / Q / S"] { expect outcome_of(passed) == "earns 6.00, done" }
    expect outcome_of("/ Q") == "earns 3.00, p lacks 1"
  })
}

test "a chain turns between two merges only across an equivalence that leads one way" {
  with_server(() => {
    university.set_up("H P Q S R U Z")
    renumber("P", "S", from: "2026-01-01")
    renumber("Q", "S", from: "2026-08-01")
    equivalences.add("H", counts_as: "P")
    set_program([only("S")])
    expect outcome_of("/ / H") == "earns 3.00, done"

    for part in ["R", "U"] { renumber(part, "Z", from: "2026-08-01") }
    equivalences.add("P", counts_as: "R")
    set_program([only("Z")])
    expect outcome_of("/ / S") == "earns 6.00, done"

    equivalences.add("R", counts_as: "P")
    expect outcome_of("/ / S") == "earns 6.00, z lacks 1"
  })
}
