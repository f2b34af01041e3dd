import keys { KeyChecks }
import server/scenarios { Reply }
import ./catalogs
import ./courses
import ./main { registrar, test_keys, with_server }
import ./rules/requirement { Amount }

with scenarios, Keys, KeyChecks = test_keys()

pub fn put(year: Int, requirements: [Str], program: Str = "BS-CS") -> Reply {
  registrar()
    .put("/catalogs/{year}/programs/{program}", "\{\"requirements\":[{requirements.join(",")}]}")
}

pub const intro: Str = `{"code":"intro","title":"Intro","need":{"courses":1},"courses":["CS101"]}`
pub const free: Text = electives(4)

// The requirement "free", which needs that many credits of any course.
pub fn electives(credits: Int) -> Text {
  need = json.object().put("credits", credits)
  json.object().put("code", "free").put("title", "Electives").object("need", need).finish()
}

pub fn listing(code: Str, need: Amount, listed: [Str], years: Int? = none) -> Text {
  var body = json.object().put("code", code).put("title", code).put("need", need)
  if years is some(limit) { body = body.put("max_age_years", limit) }
  body.put("courses", listed.map(course => Text(course))).finish()
}

// A requirement that's named for a course, and needs just that course.
pub fn only(course: Str) -> Text { listing(course.lower_ascii(), :courses(1), [course]) }

test "a program is replaced whole, and keeps requirements that take any course last" {
  with_server(() => {
    catalogs.add(2024)
    courses.add("CS101")
    path = "/catalogs/2024/programs/BS-CS"
    expect put(2024, [free, intro]).status() == 204
    expect registrar().get(path).json_at("requirements.0") == intro
    expect registrar().get(path).json_at("requirements.1.need") == `{"credits":4.00}`
    expect registrar().get("/catalogs/2024/programs").json_at("items") == `[{"program":"BS-CS"}]`

    expect put(2024, [free]).status() == 204
    expect registrar().get(path).int_at("requirements.size") == 1

    expect registrar().delete("/catalogs/2024").status() == 409
    expect registrar().delete(path).status() == 204
    expect registrar().get(path).status() == 404
  })
}

test "a program that makes no sense is refused" {
  with_server(() => {
    catalogs.add(2024)
    expect put(2024, [free, intro]).text_at("field") == "requirements[1].courses[0]"

    courses.add("CS101")
    expect put(2025, [intro]).status() == 404
    expect put(2024, []).status() == 400
    expect put(2024, [intro, intro]).status() == 400
    expect put(2024, [intro.replace(`["CS101"]`, "[]")]).status() == 400
    expect put(2024, [intro.replace(`["CS101"]`, "null")]).status() == 400
    expect put(2024, [electives(0)]).status() == 400
    two_needs = `{"code":"free","title":"Electives","need":{"credits":4,"courses":1}}`
    expect put(2024, [two_needs]).status() == 400
  })
}
