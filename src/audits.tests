// A student who holds several catalogs. The files in scenes/ test what happens within one.
import keys { KeyChecks }
import server/scenarios
import ./courses
import ./exceptions
import ./main { Person, registrar, test_keys, with_server }
import ./programs { listing }
import ./scenes/replies { ask_audit, report_of, today }
import ./scenes/university { approve, complete, enroll, renumber, set_program, waive }
import ./students

with scenarios, Keys, KeyChecks = test_keys()

const lab: Text = listing("lab", :courses(1), ["BIO1"], years: 3)

// CS101 became CS110 in the catalog of 2025, and the catalog of 2026 added a lab whose credit
// expires. Ann began in 2023, and took the year after that as approved leave.
fn student_who_took_leave() -> (Person, Person) {
  for code in ["CS101", "CS110", "BIO1", "ART1"] { courses.add(code) }
  renumber("CS101", "CS110", from: "2025-08-01")
  for year in 2022..=2027 {
    university.add_year(year)
    intro = listing("intro", :courses(1), [if year < 2025 { "CS101" } else { "CS110" }])
    set_program([intro, if year < 2026 { programs.free } else { lab }], year)
  }

  (ann, ada) = students.add("ann")
  for term in ["2023FA", "2024SP", "2025FA", "2026SP", "2026FA", "2027SP"] { enroll(ann, term) }
  for term in ["2024FA", "2025SP"] { enroll(ann, term, "approved_leave") }
  complete(ann, "2023FA", "CS101 BIO1")
  complete(ann, "2026FA", "ART1")
  (ann, ada)
}

test "a student is audited through leave, a renumbering and expired credit" {
  with_server(() => {
    (ann, _) = student_who_took_leave()
    report = report_of(ann, on: today)
    expect ann.client.get("/students/{ann.id}/audit").body == ask_audit(ann, on: today).body
    expect report.on == "2027-03-01"
    expect report.summary() == "2023 done, 2025 done, 2026 open"
    expect report.available[1].audit.requirements[0].courses[0].counts_as == "CS110"

    with_lab = report.available[2].audit
    expect with_lab.lines()[1] == `lab has [], lacks {"courses":1} of ["BIO1"]`
    expect with_lab.requirements[1].expired[0].counts_until == "2026-12-15"

    last_good_day = report_of(ann, on: "2026-12-15")
    expect last_good_day.summary() == "2023 done, 2025 done, 2026 done"
    expect last_good_day.available[2].audit.progress_holds_until == "2026-12-15"
    expect report_of(ann, on: "2026-12-14").summary() == "2023 open, 2025 open, 2026 done"
  })
}

test "a break without leave loses the catalogs before it, and no exception brings one back" {
  with_server(() => {
    (ann, ada) = student_who_took_leave()
    waive(ada, ann, "free", year: 2023)
    expect registrar().delete("/students/{ann.id}/enrollment/2025SP").status() == 204

    report = report_of(ann, on: today)
    expect report.summary() == "2025 done, 2026 open"
    expect report.unavailable.text()
      == `[{"catalog":2023,"reason":"break_in_enrollment","usable_until":"2025-01-11","missed_term":"2025SP"}]`
  })
}

test "a catalog lasts until the next term without enrollment or leave, or its time limit" {
  with_server(() => {
    (ann, _) = student_who_took_leave()
    expect report_of(ann, on: today).available[0].usable_until == "2027-08-24"
    expect report_of(ann, on: today).available[0].missed_term == "2027FA"
    expect report_of(ann, on: "2027-08-24").available.size == 3
    expect report_of(ann, on: "2027-08-25").available.size == 0

    for term in ["2027FA", "2028SP"] { enroll(ann, term, "approved_leave") }

    expect report_of(ann, on: today).available[0].usable_until == "2029-07-31"
    expect ask_audit(ann, on: "2029-08-01").text_at("unavailable.0.reason") == "time_limit"
  })
}

test "an exception counts only in its own catalog and program, and for its own student" {
  with_server(() => {
    (ann, ada) = student_who_took_leave()
    (bo, bea) = students.add("bo")
    set_program([lab], year: 2026, program: "BS-BIO")
    waive(bea, bo, "lab", year: 2026)
    waive(ada, ann, "lab", year: 2027)
    expect report_of(ann, on: today).summary() == "2023 done, 2025 done, 2026 open"

    details = each(
      exceptions.waiver,
      `"kind":"substitution","course":"ART1"`,
      `"kind":"extension","course":"BIO1","counts_until":"2027-03-01"`,
    )

    approve(ada, ann, "lab", details, year: 2026)
    expect report_of(ann, on: today).summary() == "2023 done, 2025 done, 2026 done"
    expect report_of(ann, on: today, program: "BS-BIO").summary() == "2026 open"
    expect ask_audit(ann, program: "BA-ART").status() == 400
    expect bea.client.get("/students/{ann.id}/audit").status() == 404
  })
}

test "an audit follows a chain of numbers, and counts a retake once at its own credits" {
  with_server(() => {
    (ann, _) = student_who_took_leave()
    courses.add("CS120", "4")
    renumber("CS110", "CS120", from: "2026-08-01")
    expect courses.set_credits("BIO1", "2026-08-01", "9").status() == 204
    complete(ann, "2026FA", "CS120")
    expect registrar().delete("/students/{ann.id}/completions/2026FA/ART1").status() == 204

    // CS120 is CS101 again, so the electives have only BIO1, at the 3 credits that it had.
    report = report_of(ann, on: today)
    expect report.available[0].audit.requirements[1].remaining.text() == `{"credits":1.00}`
    expect report.available[0].audit.unused.size == 1

    university.make_repeatable("BIO1")
    complete(ann, "2026SP", "BIO1")
    expect registrar().delete("/students/{ann.id}/completions/2023FA/CS101").status() == 204
    expect report_of(ann, on: today).summary() == "2023 done, 2025 done, 2026 done"
  })
}
