import keys { KeyChecks }
import tasks
import server/scenarios { Reply, TestClient, wait }
import ./main { registrar, test_keys, with_server }
import ./students

with scenarios, Keys, KeyChecks = test_keys()

// `details` are the fields that say what kind of exception it is.
pub fn send(adviser: TestClient, id: Int, catalog: Int, requirement: Str, details: Str) -> Reply {
  target = "\"catalog\":{catalog},\"requirement\":\"{requirement}\""
  adviser.post("/students/{id}/exceptions", "\{{target},{details},\"reason\":\"Agreed\"}")
}

pub const waiver: Str = `"kind":"waiver"`

test "only a student's own adviser approves or withdraws an exception" {
  with_server(() => {
    students.add_simple_program()
    ((ann, ada), (bo, bea)) = (students.add("ann"), students.add("bo"))
    id = send(ada.client, ann.id, 2024, "free", waiver).int_at("id")
    path = "/students/{ann.id}/exceptions"
    for (client, status) in [(ann.client, 403), (registrar(), 403), (bea.client, 404)] {
      expect send(client, ann.id, 2024, "free", waiver).status() == status
      expect client.delete("{path}/{id}").status() == status
    }

    expect bea.client.delete("/students/{bo.id}/exceptions/{id}").status() == 404
    expect ann.client.get(path).int_at("items.0.approved_by") == ada.id
    expect ada.client.delete("{path}/{id}").status() == 204
    expect ann.client.get(path).int_at("items.size") == 0
  })
}

test "an exception has to fit its kind and name a real requirement" {
  with_server(() => {
    students.add_simple_program()
    courses.add("CS101")
    (ann, ada) = students.add("ann")
    expect send(ada.client, ann.id, 2025, "free", waiver).text_at("field") == "requirement"
    for details in [
      `"kind":"waiver","course":"CS101"`,
      `"kind":"substitution"`,
      `"kind":"substitution","course":"CS999"`,
      `"kind":"extension","course":"CS101"`,
      `"kind":"extension","course":"CS101","counts_until":"2030-01-01"`,
    ] {
      expect send(ada.client, ann.id, 2024, "free", details).status() == 400
    }
  })
}

test "a program can be corrected, but can't lose a requirement that has an exception" {
  with_server(() => {
    students.add_simple_program()
    courses.add("CS101")
    (ann, ada) = students.add("ann")
    expect send(ada.client, ann.id, 2024, "free", waiver).status() == 201
    expect programs.put(2024, [programs.intro, programs.free]).status() == 204
    expect programs.put(2024, [programs.intro]).status() == 409
    expect registrar().delete("/catalogs/2024/programs/BS-CS").status() == 409
    expect registrar().get("/catalogs/2024/programs/BS-CS").int_at("requirements.size") == 2
  })
}

test "an exception that's sent twice at once is kept once" {
  with_server(() => {
    students.add_simple_program()
    (ann, ada) = students.add("ann")
    statuses = simulate(only: [], () => {
      tasks.map_index(2, _ => send(ada.client, ann.id, 2024, "free", waiver).status())
    })

    expect statuses.sorted() == [201, 409]
  })
}

test "exceptions are listed in the order that they were approved" {
  with_server(() => {
    students.add_simple_program()
    (ann, ada) = students.add("ann")
    ids = List.filled_by(6, at => {
      courses.add("C{at}")
      wait(1s)
      send(ada.client, ann.id, 2024, "free", "\"kind\":\"substitution\",\"course\":\"C{at}\"")
        .int_at("id")
    })

    listed = ann.client.get("/students/{ann.id}/exceptions")
    expect List.filled_by(ids.size, at => listed.int_at("items.{at}.id")) == ids
  })
}
