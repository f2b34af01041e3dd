// A student's total of credits, in an audit and in a forecast.
import keys { KeyChecks }
import server/scenarios
import ../courses
import ../enrollment
import ../main { Person, registrar, test_keys, with_server }
import ../programs { listing, only }
import ../students
import ./replies { ask_audit, ask_forecast, audit_of, ignored, report_of, total_of }
import ./university {
  complete, enroll, make_plan, renumber, set_program, student_who_passed, waive,
}

with scenarios, Keys, KeyChecks = test_keys()

// Ann passed A in 2025FA, B in 2026SP, when it had 4 credits, and C, D and Z in 2026FA.
fn student_with_mixed_credits() -> (Person, Person) {
  university.set_up("A B D E")
  enrollment.add_academic_year(2027)
  for (code, credits) in [("C", "1.5"), ("F", "4"), ("Z", "0")] { courses.add(code, credits) }
  for (from, credits) in [("2020-08-01", "4"), ("2026-08-01", "5")] {
    expect courses.set_credits("B", from, credits).status() == 204
  }

  set_program([listing("a", :courses(1), ["A"], years: 1), listing("bc", :credits(3), ["B", "C"])])
  student_who_passed("A / B / C D Z")
}

test "a course earns the credits of its term, from that term's last day" {
  with_server(() => {
    (ann, _) = student_with_mixed_credits()
    expect ["2025-12-14", "2025-12-15", "2026-05-15", "2026-12-15"].map(on => total_of(ann, on))
      == ["0.00", "3.00", "7.00", "11.50"]

    expect ask_audit(ann).body.starts_with(
      `{"student_id":2,"program":"BS-CS","on":"2027-01-07","credits_earned":11.50,"available":[`
    )
  })
}

test "a total has expired and unused credit, whatever the program and its waivers" {
  with_server(() => {
    (ann, ada) = student_with_mixed_credits()
    audit = audit_of(ann)
    expect audit.requirements[0].expired[0].course == "A" and audit.unused_codes().has('D')
    expect total_of(ann) == "11.50"

    set_program([only("F")], program: "BA-F")
    expect total_of(ann, program: "BA-F") == "11.50"

    waive(ada, ann, "a")
    expect total_of(ann) == "11.50"
  })
}

test "a total outlasts a break that leaves no catalog" {
  with_server(() => {
    (ann, _) = student_with_mixed_credits()
    expect report_of(ann, on: "2027-01-12").available.is_empty()
    expect total_of(ann, on: "2027-01-12") == "11.50"
  })
}

test "a total follows a correction of credits, and a completion that's deleted" {
  with_server(() => {
    (ann, _) = student_with_mixed_credits()
    correction = `{"credits":3.25,"is_correction":true}`
    expect registrar().put("/courses/B/credits/2020-08-01", correction).status() == 204
    expect total_of(ann) == "10.75"

    expect registrar().delete("/students/{ann.id}/completions/2026FA/D").status() == 204
    expect total_of(ann) == "7.75"
  })
}

test "a total of the most courses is exact, for a student who has earned no catalog" {
  set_time_limit(120s)
  with_server(() => {
    _ = student_with_mixed_credits()
    (bo, _) = students.add("bo")
    enroll(bo, "2026FA")
    for number in 0..300 {
      courses.add("N{number}", "99.99")
      complete(bo, "2026FA", "N{number}")
    }

    expect ask_audit(bo).body
      .ends_with(`"credits_earned":29997.00,"available":[],"unavailable":[]}`)
  })
}

test "a retake adds only what it's worth beyond the first attempt, unless it's repeatable" {
  with_server(() => {
    (ann, _) = student_with_mixed_credits()
    renumber("A", "E")
    complete(ann, "2026FA", "B E")
    expect total_of(ann, on: "2026-12-14") == "7.00" and total_of(ann) == "12.50"

    university.make_repeatable("B")
    expect total_of(ann) == "16.50"
  })
}

test "two courses that an audit takes for one both earn, since a program may require both" {
  with_server(() => {
    university.set_up_levels()
    set_program([programs.free])
    (ann, _) = student_who_passed("INTRO ADV")
    expect audit_of(ann).unused.size == 1
    expect total_of(ann) == "6.00"

    set_program([only("INTRO"), only("ADV")])
    expect audit_of(ann).is_complete and total_of(ann) == "6.00"
  })
}

test "a forecast's total has the planned courses that aren't ignored, and the audit's has none" {
  with_server(() => {
    (ann, _) = student_with_mixed_credits()
    expect ask_forecast(ann).json_at("credits_earned") == "11.50"

    make_plan(ann, ["2027SP E", "2027FA F"])
    expect ask_forecast(ann).json_at("credits_earned") == "18.50" and total_of(ann) == "11.50"

    enroll(ann, "2027SP", "approved_leave")
    expect ignored(ask_forecast(ann)) == ["2027SP E not_enrolled"]
    expect ask_forecast(ann).json_at("credits_earned") == "15.50"
  })
}

test "a forecast's total is that of its last day tried, and has a planned retake once" {
  with_server(() => {
    (ann, _) = student_with_mixed_credits()
    expect ask_forecast(ann, on: "2026-01-01").json_at("credits_earned") == "3.00"

    make_plan(ann, ["2026SP E"])
    expect ask_forecast(ann, on: "2026-01-01").json_at("credits_earned") == "10.00"

    // B has gained a credit since she passed it.
    make_plan(ann, ["2027SP A B E", "2027FA E"])
    expect ask_forecast(ann).json_at("credits_earned") == "15.50"
  })
}
