import keys { KeyChecks }
import server/scenarios { Reply }
import ./catalogs
import ./courses
import ./main { registrar, test_keys, with_server }

with scenarios, Keys, KeyChecks = test_keys()

pub fn put(year: Int, requirements: [Str], program: Str = "BS-CS") -> Reply {
  registrar()
    .put("/catalogs/{year}/programs/{program}", "\{\"requirements\":[{requirements.join(",")}]}")
}

pub const intro: Str = `{"code":"intro","title":"Intro","need":{"courses":1},"courses":["CS101"]}`
pub const free: Str = `{"code":"free","title":"Electives","need":{"credits":4}}`

test "a program is replaced whole, and keeps requirements that take any course last" {
  with_server(() => {
    catalogs.add(2024)
    courses.add("CS101")
    path = "/catalogs/2024/programs/BS-CS"
    expect put(2024, [free, intro]).status() == 204
    expect registrar().get(path).json_at("requirements.0") == intro
    expect registrar().get(path).json_at("requirements.1.need") == `{"credits":4.00}`
    expect registrar().get("/catalogs/2024/programs").json_at("items") == `[{"program":"BS-CS"}]`

    expect put(2024, [free]).status() == 204
    expect registrar().get(path).int_at("requirements.size") == 1

    expect registrar().delete("/catalogs/2024").status() == 409
    expect registrar().delete(path).status() == 204
    expect registrar().get(path).status() == 404
  })
}

test "a program that makes no sense is refused" {
  with_server(() => {
    catalogs.add(2024)
    expect put(2024, [free, intro]).text_at("field") == "requirements[1].courses[0]"

    courses.add("CS101")
    expect put(2025, [intro]).status() == 404
    expect put(2024, []).status() == 400
    expect put(2024, [intro, intro]).status() == 400
    expect put(2024, [intro.replace(`["CS101"]`, "[]")]).status() == 400
    expect put(2024, [intro.replace(`["CS101"]`, "null")]).status() == 400
    expect put(2024, [free.replace("4", "0")]).status() == 400
    expect put(2024, [free.replace("4", `4,"courses":1`)]).status() == 400
  })
}
