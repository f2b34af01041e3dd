// These tests run the real server beside an empty database, on a simulated network and clock.
import json
import keys { FakeKeys }
import random
import sql
import server/access_test { Customer }
import server/db { Schema }
import server/scenarios { TestClient, anonymous, as_user }
import server/test_db

with scenarios

const admin_token: Str = "the admin's token for tests"

// The test database accepts any client, so its password is empty.
pub fn test_keys() -> FakeKeys {
  FakeKeys.with_keys([("DATABASE_URL", "".bytes), ("ADMIN_TOKEN", admin_token.bytes)])
}

with Keys, KeyChecks = test_keys()

pub fn with_server(scene: fn()) { test_db.run(main, database.Migrations.steps, scene) }

fn with_token(name: Str, token: Str) -> TestClient {
  as_user(name).with_header("authorization", "Bearer {token}")
}

pub fn registrar() -> TestClient { with_token("registrar", admin_token) }

pub data Person { id: Int, client: TestClient }

pub fn add_person(name: Str, role: Str) -> Person {
  body = json.object().text("name", name).text("role", role).finish()
  id = registrar().post("/accounts", body).int_at("id")
  token = registrar().post("/accounts/{id}/token", "").text_at("token")
  Person { id, client: with_token(name, token) }
}

test "the registrar adds accounts, and a stranger can't" {
  with_server(() => {
    body = `{"name":"Ann","role":"student"}`
    expect registrar().post("/accounts", body).int_at("id") == 2
    expect registrar().post("/accounts", `{"name":"Ann","role":"dean"}`).status() == 400
    expect anonymous().post("/accounts", body).status() == 401
    expect registrar().get("/accounts").json_at("items.1")
      == `{"id":2,"name":"Ann","role":"student"}`
  })
}

test "only a registrar hands out tokens, and one that's replaced or revoked stops working" {
  with_server(() => {
    (clerk, adviser) = (add_person("clerk", "registrar"), add_person("ada", "adviser"))
    path = "/accounts/{adviser.id}/token"
    expect adviser.client.post(path, "").status() == 403
    expect clerk.client.post(path, "").status() == 201
    expect adviser.client.post(path, "").status() == 401

    expect registrar().delete("/accounts/{clerk.id}/token").status() == 204
    expect clerk.client.post(path, "").status() == 401
    expect registrar().post("/accounts/99/token", "").status() == 404
  })
}

test "the first registrar's token is a setting, so it isn't said to be replaced or revoked" {
  with_server(() => {
    expect registrar().post("/accounts/1/token", "").status() == 409
    expect registrar().delete("/accounts/1/token").text_at("code") == "token_is_a_setting"
    expect registrar().get("/accounts").status() == 200
  })
}

test "a token works just until a reply says that its account's was replaced or revoked" (
  seed: u32,
) {
  with_server(() => {
    clerk = add_person("clerk", "registrar").client
    first = Person { id: 1, client: registrar() }
    people = [first] + Role.all.map(role => add_person(role.name, role.name))
    var working = copy people, ended = List<Person>(), rng = random.new(seed)
    for _ in 0..8 {
      id = people[rng.below(people.size)].id
      path = "/accounts/{id}/token"
      reply = if rng.below(2) == 0 { clerk.post(path, "") } else { clerk.delete(path) }
      is_done = reply.status() is 201 | 204
      expect is_done or id == first.id
      if is_done {
        ended.append(working.filter(holder => holder.id == id))
        working.retain(holder => holder.id != id)
      }

      if reply.status() == 201 {
        working.push(Person { id, client: with_token("holder", reply.text_at("token")) })
      }

      for holder in working { expect holder.client.get("/terms").status() == 200 }
      for holder in ended { expect holder.client.get("/terms").status() == 401 }
    }
  })
}

test "an upgrade ends a token that was stored for the first registrar, and no other" {
  steps = database.Migrations.steps
  old_rows: List<Sql> = [
    "update account set token_hash = sha256('a token from an older build') where id = 1",
    "insert into account (name, role, token_hash) values ('clerk', 'registrar', sha256('a token that is kept'))",
  ]

  test_db.run(main, steps[..14], inserts: old_rows, scene: () => {
    expect with_token("holder", "a token from an older build").get("/accounts").status() == 401
    expect with_token("clerk", "a token that is kept").get("/accounts").status() == 200
    expect registrar().get("/accounts").status() == 200
  })
}

test "an upgrade keeps each plan, and a term that's then deleted leaves it for good" {
  old_rows: List<Sql> = [
    "insert into term values ('A', '2027-01-12', '2027-05-15', true), ('B', '2027-08-25', '2027-12-15', true)",
    "insert into course values ('CS101', 'Programming', false)",
    "insert into account (name, role) values ('ann', 'student')",
    "insert into student (id, program) values (2, 'BS-CS')",
    "insert into planned_term select 2, code, array['CS101'] from term",
  ]

  test_db.run(main, database.Migrations.steps[..16], inserts: old_rows, scene: () => {
    expect terms.put("A", "2027-01-11", "2027-05-15").status() == 204
    expect registrar().get("/students/2/plan").body == plans.body_of(["A CS101", "B CS101"])

    expect registrar().delete("/terms/B").status() == 204
    expect terms.put("B", "2027-08-25", "2027-12-15").status() == 204
    expect registrar().get("/students/2/plan").body == plans.body_of(["A CS101"])
  })
}

fn with_university(scene: fn()) {
  with_server(() => {
    catalogs.add(2024)
    electives = `{"code":"free","title":"Electives","need":{"credits":4},"max_age_years":5}`
    for program in ["BS-CS", "BA-ART"] {
      expect programs.put(2024, [electives], program).status() == 204
    }

    enrollment.add_academic_year(2024)
    for code in ["CS101", "CS110"] { courses.add(code) }
    scene()
  })
}

const whole_tables: List<Sql> = [
  "select saved::text from account saved",
  "select saved::text from term saved",
  "select saved::text from course saved",
  "select saved::text from credit_change saved",
  "select saved::text from equivalence saved",
  "select saved::text from catalog saved",
  "select saved::text from requirement saved",
  "select saved::text from student saved",
  "select saved::text from enrollment saved",
  "select saved::text from completion saved",
  "select saved::text from exception saved",
  "select saved::text from planned_term saved",
]

// Each way to save a record, with a body that it accepts. Ann is student 2, and is enrolled in
// 2024FA.
const saves: List<(Str, Str, Str)> = [
  ("POST", "/accounts", `{"name":"Bo","role":"student"}`),
  ("PUT", "/terms/T", `{"starts_on":"2030-08-25","ends_on":"2030-12-15","is_required":true}`),
  ("PUT", "/courses/ART1", `{"title":"Drawing"}`),
  ("PUT", "/courses/CS110/credits/2030-01-01", `{"credits":4}`),
  ("POST", "/equivalences", `{"course":"CS101","counts_as":"CS110"}`),
  ("POST", "/renumberings", `{"old_code":"CS101","new_code":"CS110","effective_on":"2030-01-01"}`),
  (
    "PUT",
    "/catalogs/2030",
    `{"starts_on":"2030-08-01","ends_on":"2031-07-31","usable_until":"2036-07-31"}`,
  ),
  (
    "PUT",
    "/catalogs/2024/programs/BS-BIO",
    `{"requirements":[{"code":"x","title":"X","need":{"courses":1}}]}`,
  ),
  ("PUT", "/students/2/enrollment/2025SP", `{"status":"enrolled"}`),
  ("PUT", "/students/2/completions/2024FA/CS101", `{}`),
  (
    "POST",
    "/students/2/exceptions",
    `{"catalog":2024,"requirement":"free","kind":"waiver","reason":"Agreed"}`,
  ),
  ("PUT", "/students/2/plan", `{"terms":[{"term":"2025SP","courses":["CS110"]}]}`),
  ("PUT", "/students/2", `{"program":"BA-ART"}`),
]

test "no record is saved from a body that says anything which the service doesn't know" {
  with_university(() => {
    (ann, ada) = students.add("ann")
    expect enrollment.put(ann.id, "2024FA").status() == 204
    for (method, path, good) in saves {
      is_advisers = path.ends_with("/exceptions") or path.ends_with("/plan")
      client = if is_advisers { ada.client } else { registrar() }
      fields = good[1..good.size - 1]
      var bodies: List<Text> = ["[]", "[{good}]", "{good}{good}", "null", `""`, " ", "grade=F"]
      for unknown in [`"grade":"F"`, `"grade":null`, `"":{}`] {
        bodies.push(if fields.is_empty() { "\{{unknown}}" } else { "\{{fields},{unknown}}" })
      }

      before = whole_tables.map(query => test_db.rows(query))
      for body in bodies { expect client.call(method, path, body).status() == 400 }
      expect whole_tables.map(query => test_db.rows(query)) == before

      expect client.call(method, path, good).status() is 201 | 204
      expect whole_tables.map(query => test_db.rows(query)) != before
    }
  })
}

// Each other route that takes no body, in an order that lets each succeed.
const without_body: List<(Str, Str)> = [
  ("POST", "/accounts/2/token"),
  ("DELETE", "/accounts/2/token"),
  ("DELETE", "/students/2/exceptions/:exception"),
  ("DELETE", "/students/2/completions/2024FA/CS101"),
  ("DELETE", "/students/2/enrollment/2024FA"),
  ("DELETE", "/terms/2024FA"),
  ("DELETE", "/equivalences/1"),
  ("DELETE", "/catalogs/2024/programs/BA-ART"),
  ("DELETE", "/catalogs/2030"),
]

test "a token's POST and each DELETE take no body or an empty one, and refuse any other" {
  with_university(() => {
    (ann, ada) = students.add("ann")
    expect enrollment.put(ann.id, "2024FA").status() == 204
    expect completions.put(ann.id, "2024FA", "CS101").status() == 204
    waiver = exceptions.send(ada.client, ann.id, 2024, "free", exceptions.waiver).int_at("id")
    equivalences.add("CS101", counts_as: "CS110")
    catalogs.add(2030)

    good = each("", `{}`)
    for (method, route) in without_body {
      client = if route.ends_with(":exception") { ada.client } else { registrar() }
      path = route.replace(":exception", "{waiver}")
      before = whole_tables.map(query => test_db.rows(query))
      for body in [`{"term":"2024FA"}`, `{"term":null}`, "[]", "null", " ", "term=2024FA"] {
        expect client.call(method, path, body).status() == 400
      }

      expect whole_tables.map(query => test_db.rows(query)) == before
      expect client.call(method, path, good).status() is 201 | 204
      expect whole_tables.map(query => test_db.rows(query)) != before
    }
  })
}

// A change that reads or writes a plan's rows can deadlock or conflict with each save of that plan.
test "none of the registrar's changes touches a plan, even through a foreign key" {
  with_university(() => {
    (ann, _) = students.add("ann")
    expect enrollment.put(ann.id, "2024FA").status() == 204
    expect plans.put(ann, ["2024FA CS101 CS110", "2025SP CS101 CS110"]).status() == 204

    // From here on, a statement fails if it names the table, or leads to any write to it.
    expect database.is_committed("alter table planned_term rename to out_of_reach")
    expect database.is_committed(
      "create function refuse() returns trigger language plpgsql as 'begin raise division_by_zero; end'"
    )
    expect database.is_committed(
      "create trigger refuse before insert or update or delete on out_of_reach execute function refuse()"
    )

    expect terms.put("2025SP", "2025-01-11", "2025-05-16").status() == 204
    for (method, path, body) in saves + without_body.map(((verb, route)) => (verb, route, "")) {
      if path.contains("/exceptions") or path.ends_with("/plan") { continue }
      expect registrar().call(method, path, body).status()
        == if method == "POST" { 201 } else { 204 }
    }
  })
}

test "a token that's asked for with an expiry is refused, and the old one still works" {
  with_server(() => {
    ann = add_person("ann", "student")
    reply = registrar().post("/accounts/{ann.id}/token", `{"expires_on":"2027-02-01"}`)
    expect reply.status() == 400 and ann.client.get("/terms").status() == 200
  })
}

const registrar_routes: List<Text> = [
  "/accounts/*",
  "PUT DELETE /terms/*",
  "PUT /courses/*",
  "POST DELETE /equivalences/*",
  "POST /renumberings",
  "PUT DELETE /catalogs/*",
  "PUT /students/:id",
  "PUT DELETE /students/:id/enrollment/*",
  "PUT DELETE /students/:id/completions/*",
]

// A student and their adviser are kept apart from every other such pair.
fn set_up_pair(name: Str) -> Customer {
  (student, adviser) = students.add(name)
  expect enrollment.put(student.id, "2024FA").status() == 204
  expect enrollment.put(student.id, "2025SP", "approved_leave").status() == 204
  expect completions.put(student.id, "2024FA", "CS101").status() == 204
  for details in [
    `"kind":"extension","course":"CS110","counts_until":"2030-01-01"`,
    `"kind":"substitution","course":"CS110"`,
  ] {
    expect exceptions.send(adviser.client, student.id, 2024, "free", details).status() == 201
  }

  expect plans.put(student, ["2025SP CS110"]).status() == 204

  // The test copies these requests, which it can't make up by itself.
  expect equivalences.renumber("CS101", "CS110", "2025-08-01").status() == 201
  expect courses.set_credits("CS110", "2025-08-01", "4").status() == 204
  catalogs.add(2030)
  expect programs.put(2030, [programs.free]).status() == 204
  expect registrar().get("/catalogs/2024/programs/BS-CS").status() == 200
  expect registrar().delete("/catalogs/2030/programs/BS-CS").status() == 204
  expect registrar().delete("/catalogs/2030").status() == 204
  next = registrar().get("/catalogs/2024/programs?limit=1").text_at("next")
  expect registrar().get("/catalogs/2024/programs?after={next}").status() == 200
  expect terms.put("2030FA", "2030-08-25", "2030-12-15").status() == 204
  expect registrar().delete("/terms/2030FA").status() == 204

  Customer {
    people: [adviser.client, student.client],
    staff: [registrar()],
    staff_only: registrar_routes,
    never_changes: [
      ([student.client], "select * from exception"),
      ([adviser.client, student.client], "select * from enrollment"),
      ([adviser.client, student.client], "select * from completion"),
    ],
  }
}

// This finds each route by itself, including any that's added later.
test "each route keeps students apart, and the registrar's routes to the registrar" {
  set_time_limit(5m)
  access_test.run(
    with_university,
    set_up_pair,
    [
      :shared_reply("GET /terms"),
      :shared("GET /courses/*"),
      :shared("GET /catalogs/*"),
      :shared("GET /equivalences"),
    ],
    read_rows: test_db.rows,
  )
}
