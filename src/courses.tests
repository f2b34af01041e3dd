import keys
import server/scenarios { Reply }
import ./main { registrar, test_keys, with_server }

with scenarios, Keys, KeyChecks = test_keys()

pub fn set_credits(code: Str, effective_on: Str, credits: Str) -> Reply {
  registrar().put("/courses/{code}/credits/{effective_on}", "\{\"credits\":{credits}}")
}

pub fn add(code: Str, credits: Str = "3") {
  expect registrar().put("/courses/{code}", `{"title":"A course"}`).status() == 204
  expect set_credits(code, "2000-01-01", credits).status() == 204
}

test "a course keeps each of its credit values, in order of date" {
  with_server(() => {
    add("CS101")
    expect set_credits("CS101", "2026-08-01", "4.5").status() == 204
    expect set_credits("CS101", "2010-08-01", "0").status() == 204

    course = registrar().get("/courses/CS101")
    expect course.int_at("credits.size") == 3
    expect course.json_at("credits.2") == `{"effective_on":"2026-08-01","credits":4.50}`
    expect registrar().get("/courses").text_at("items.0.code") == "CS101"
  })
}

test "credits need a course, a date and a sensible value" {
  with_server(() => {
    add("CS101")
    expect set_credits("CS999", "2026-08-01", "4").status() == 404
    expect set_credits("CS101", "0000-01-01", "4").status() == 404
    for bad in ["-1", "101", "3.125"] {
      expect set_credits("CS101", "2026-08-01", bad).status() == 400
    }
  })
}
