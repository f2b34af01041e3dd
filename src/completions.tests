import keys { KeyChecks }
import tasks
import server/scenarios { Reply, kill, start, wait }
import ./main { registrar, test_keys, with_server }
import ./students

with scenarios, Keys, KeyChecks = test_keys()

pub fn put(id: Int, term: Str, course: Str) -> Reply {
  registrar().put("/students/{id}/completions/{term}/{course}", "")
}

// Returns a student who was enrolled in 2024FA and 2025SP. CS101 is worth 3 credits.
pub fn enrolled_student() -> Int {
  students.add_simple_program()
  enrollment.add_academic_year(2024)
  courses.add("CS101")
  id = students.add("ann").0.id
  for term in ["2024FA", "2025SP"] { expect enrollment.put(id, term).status() == 204 }

  id
}

pub fn credits_of(id: Int, position: Int) -> Text {
  registrar().get("/students/{id}/completions").json_at("items.{position}.credits")
}

test "a completed course has the credits of its term, whenever it's recorded" {
  with_server(() => {
    id = enrolled_student()
    expect courses.set_credits("CS101", "2024-10-01", "4").status() == 204
    for term in ["2025SP", "2024FA", "2024FA"] { expect put(id, term, "CS101").status() == 204 }

    expect courses.set_credits("CS101", "2026-08-01", "5").status() == 204
    expect credits_of(id, 0) == "3.00" and credits_of(id, 1) == "4.00"

    expect registrar().delete("/students/{id}/completions/2024FA/CS101").status() == 204
    expect registrar().get("/students/{id}/completions").int_at("items.size") == 1
  })
}

test "only a correction changes the credits that a student has earned" {
  with_server(() => {
    id = enrolled_student()
    expect put(id, "2024FA", "CS101").status() == 204
    expect courses.set_credits("CS101", "2024-08-25", "4").text_at("code") == "changes_history"
    expect courses.set_credits("CS101", "2024-08-26", "4").status() == 204
    expect terms.put("2024FA", "2024-08-26", "2024-12-15").status() == 409
    expect credits_of(id, 0) == "3.00"

    correction = `{"credits":2,"is_correction":true}`
    expect registrar().put("/courses/CS101/credits/2000-01-01", correction).status() == 204
    expect credits_of(id, 0) == "2.00"
  })
}

test "a course can only be completed in a term of enrollment in which it had credits" {
  with_server(() => {
    id = enrolled_student()
    expect put(id, "2024FA", "CS999").status() == 404
    expect registrar().put("/courses/NEW", `{"title":"New"}`).status() == 204
    expect put(id, "2024FA", "NEW").text_at("code") == "no_credits"
    expect enrollment.put(id, "2025SP", "approved_leave").status() == 204
    expect put(id, "2025SP", "CS101").text_at("code") == "not_enrolled"

    expect put(id, "2024FA", "CS101").status() == 204
    expect enrollment.put(id, "2024FA", "approved_leave").status() == 409
    expect registrar().delete("/students/{id}/enrollment/2024FA").status() == 409
  })
}

test "a completion that's put with a grade is refused, and changes nothing" {
  with_server(() => {
    id = enrolled_student()
    (list, failed) = ("/students/{id}/completions", `{"grade":"F"}`)
    path = "{list}/2024FA/CS101"
    expect registrar().put(path, failed).status() == 400
    expect registrar().get(list).int_at("items.size") == 0

    expect registrar().put(path, `{}`).status() == 204
    recorded = registrar().get(list)
    expect recorded.text_at("items.0.course") == "CS101"
    expect registrar().put(path, "").status() == 204
    expect registrar().put(path, failed).status() == 400
    expect registrar().get(list).body == recorded.body
  })
}

// The clock starts at 09:00 UTC on 2027-03-01, when it's still February 28 in Honolulu.
test "a course can be completed from its term's last day, in the university's time zone" {
  with_server(() => {
    id = enrolled_student()
    expect terms.put("2027WI", "2027-01-05", "2027-03-01").status() == 204
    expect enrollment.put(id, "2027WI").status() == 204
    expect put(id, "2027WI", "CS101").status() == 204

    kill()
    start(["TIME_ZONE=Pacific/Honolulu"])
    expect put(id, "2027WI", "CS101").text_at("code") == "term_not_over"
    wait(1h)
    expect put(id, "2027WI", "CS101").status() == 204
  })
}

test "when a course and a leave are recorded for one term at once, only one is kept" {
  with_server(() => {
    id = enrolled_student()
    statuses = simulate(only: [], () => tasks.map_index(2, caller => {
      reply = if caller == 0 {
        put(id, "2024FA", "CS101")
      } else {
        enrollment.put(id, "2024FA", "approved_leave")
      }

      reply.status()
    }))

    expect statuses.sorted() == [204, 409]
  })
}
