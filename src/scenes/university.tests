// The university in which audits and forecasts are tested. Each step here has to succeed.
import ../catalogs
import ../completions
import ../courses
import ../enrollment
import ../equivalences
import ../exceptions
import ../main { Person, registrar }
import ../plans
import ../programs
import ../students
import ./replies { report_of }

// Adds the terms from 2025FA to 2027SP, the catalog of 2025 and these courses. S has 6 credits,
// and every other course 3.
pub fn set_up(codes: Str) {
  add_year(2025)
  enrollment.add_academic_year(2026)
  for code in codes.words() {
    courses.add(code, if code == "S" { "6" } else { "3" })
  }
}

// PHYS and CHEM each count as SCI.
pub fn set_up_sciences() {
  set_up("PHYS CHEM SCI BIO GEO")
  for code in ["PHYS", "CHEM"] { equivalences.add(code, counts_as: "SCI") }
}

// HON counts as ADV, which counts as INTRO.
pub fn set_up_levels() {
  set_up("HON ADV ADV2 INTRO LOGIC")
  equivalences.add("ADV", counts_as: "INTRO")
  equivalences.add("HON", counts_as: "ADV")
}

// Adds a year's catalog, and the fall and the spring in which it's in force.
pub fn add_year(year: Int) {
  catalogs.add(year)
  enrollment.add_academic_year(year)
}

pub fn set_program(requirements: [Str], year: Int = 2025, program: Str = "BS-CS") {
  expect programs.put(year, requirements, program).status() == 204
}

pub fn make_repeatable(code: Str) {
  body = `{"title":"A course","is_repeatable":true}`
  expect registrar().put("/courses/{code}", body).status() == 204
}

pub fn renumber(old_code: Str, new_code: Str, from: Str = "2026-08-01") {
  expect equivalences.renumber(old_code, new_code, from).status() == 201
}

// Returns a new student and their adviser. The student was enrolled in 2025FA, 2026SP and 2026FA.
// `passed` has their courses with a slash between terms, so "A B / / C" has none in the spring.
pub fn student_who_passed(passed: Str) -> (Person, Person) {
  (student, adviser) = students.add("ann")
  attended: List<Str> = ["2025FA", "2026SP", "2026FA"]
  for term in attended { enroll(student, term) }
  for at, codes in passed.split('/').list() { complete(student, attended[at], codes) }

  (student, adviser)
}

// What a new student who passed these has earned, and what they lack.
pub fn outcome_of(passed: Str) -> Text { report_of(student_who_passed(passed).0).outcome() }

pub fn enroll(student: Person, term: Str, status: Str = "enrolled") {
  expect enrollment.put(student.id, term, status).status() == 204
}

pub fn complete(student: Person, term: Str, codes: Str) {
  for code in codes.words() {
    expect completions.put(student.id, term, code).status() == 204
  }
}

// `details` are the fields that say what kind of exception it is.
pub fn approve(adviser: Person, student: Person, requirement: Str, details: Str, year: Int = 2025) {
  expect exceptions.send(adviser.client, student.id, year, requirement, details).status() == 201
}

pub fn waive(adviser: Person, student: Person, requirement: Str, year: Int = 2025) {
  approve(adviser, student, requirement, exceptions.waiver, year)
}

// Each line is a term and then its courses, such as "2027SP B C".
pub fn make_plan(student: Person, lines: [Str]) { expect plans.put(student, lines).status() == 204 }
