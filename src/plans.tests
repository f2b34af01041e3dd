import keys { KeyChecks }
import tasks
import server/scenarios { Reply, TestClient }
import ./enrollment
import ./main { Person, registrar, test_keys, with_server }
import ./students

with scenarios, Keys, KeyChecks = test_keys()

// Each line is a term and then its courses, such as "2027SP B C".
pub fn body_of(lines: [Str]) -> Text {
  terms = lines.map(line => {
    words = line.words().map(word => Text(word))
    TermView { term: words[0], courses: words[1..] }
  })

  json.encode(PlanView { terms })
}

pub fn put(student: Person, lines: [Str]) -> Reply {
  student.client.put("/students/{student.id}/plan", body_of(lines))
}

fn saved(student: Person) -> Text { student.client.get("/students/{student.id}/plan").body }

fn set_up_ann() -> (Person, Person) {
  students.add_simple_program()
  for year in 2026..=2027 { enrollment.add_academic_year(year) }
  for code in ["A", "B", "C"] { courses.add(code) }
  students.add("ann")
}

test "a plan is replaced whole, and read in calendar order with its courses as they were put" {
  with_server(() => {
    (ann, _) = set_up_ann()
    (bo, _) = students.add("bo")
    expect saved(ann) == `{"terms":[]}`
    expect put(bo, ["2027SP A"]).status() == 204

    expect put(ann, ["2027FA", "2027SP C A B", "2026FA C"]).status() == 204
    expect saved(ann) == body_of(["2026FA C", "2027SP C A B", "2027FA"])
    expect put(ann, ["2028SP B"]).status() == 204
    expect saved(ann) == `{"terms":[{"term":"2028SP","courses":["B"]}]}`

    for _ in 0..2 {
      expect ann.client.delete("/students/{ann.id}/plan").status() == 204
    }

    expect saved(ann) == `{"terms":[]}` and saved(bo) == body_of(["2027SP A"])
  })
}

test "the student and their adviser change a plan, and the registrar only reads it" {
  with_server(() => {
    ((ann, ada), (bo, bea)) = (set_up_ann(), students.add("bo"))
    (path, planned) = ("/students/{ann.id}/plan", body_of(["2027SP B", "2027FA C"]))
    expect ada.client.put(path, body_of(["2027FA C", "2027SP B"])).status() == 204
    for client in [ann.client, ada.client, registrar()] { expect client.get(path).body == planned }

    for (client, status) in [(registrar(), 403), (bo.client, 404), (bea.client, 404)] {
      for body in [body_of([]), body_of(["2027SP NOPE"]), "nonsense", ""] {
        expect client.put(path, body).status() == status
        expect client.call("DELETE", path, body).status() == status
      }
    }

    for other in [bo, bea] { expect other.client.get(path).status() == 404 }
    expect ann.client.call("DELETE", path, `{"term":"2027FA"}`).status() == 400
    expect saved(ann) == planned

    expect students.put(ann.id, bea.id).status() == 204
    expect ada.client.delete(path).status() == 404
    expect bea.client.call("DELETE", path, `{}`).status() == 204
    expect saved(ann) == body_of([])
  })
}

test "a plan that makes no sense is refused, and the old one stays" {
  with_server(() => {
    (ann, _) = set_up_ann()
    expect put(ann, ["2027SP B"]).status() == 204
    expect put(ann, ["2027SP A", "2027FA B NOPE"]).text_at("field") == "terms[1].courses[1]"
    expect put(ann, ["2027SP A", "1999FA"]).text_at("field") == "terms[1].term"
    for body in [
      body_of(["2027SP NOPE"]),
      body_of(["1999FA"]),
      body_of(["2027SP A", "2027FA", "2027SP"]),
      body_of(["2027SP A B A"]),
      `{}`,
      `{"terms":null}`,
      `{"terms":[{"term":"2027SP"}]}`,
      `{"terms":[{"term":"2027SP","courses":[],"status":"approved_leave"}]}`,
    ] {
      expect ann.client.put("/students/{ann.id}/plan", body).status() == 400
    }

    expect saved(ann) == body_of(["2027SP B"])
  })
}

test "a plan holds 20 terms and 100 courses, counting a course in each term that has it" {
  with_server(() => {
    (ann, _) = set_up_ann()
    for code in ["D", "E", "F"] { courses.add(code) }
    for year in 2030..=2050 {
      expect terms.put("{year}", "{year}-01-01", "{year}-06-01").status() == 204
    }

    full = List.filled_by(20, at => "{2030 + at} A B C D E")
    lines = full.map(line => line[..])
    expect put(ann, lines).status() == 204
    expect put(ann, lines + ["2050"]).status() == 400
    expect put(ann, lines[1..] + ["2030 A B C D E F"]).status() == 400
    expect saved(ann) == body_of(lines)
  })
}

test "a term that's planned can be moved, or deleted from every plan" {
  with_server(() => {
    people = [set_up_ann().0, students.add("bo").0]
    for student in people {
      expect put(student, ["2027SP B", "2027FA C"]).status() == 204
    }

    expect terms.put("2027FA", "2025-08-25", "2025-12-15").status() == 204
    expect saved(people[0]) == body_of(["2027FA C", "2027SP B"])

    expect registrar().delete("/terms/2027FA").status() == 204
    expect terms.put("2027FA", "2027-08-25", "2027-12-15").status() == 204
    for student in people { expect saved(student) == body_of(["2027SP B"]) }

    expect put(people[0], ["2027FA A"]).status() == 204
    expect saved(people[0]) == body_of(["2027FA A"]) and saved(people[1]) == body_of(["2027SP B"])
  })
}

test "when two plans are put at once, one of them is kept whole" {
  with_server(() => {
    (ann, ada) = set_up_ann()
    if each(false, true) { expect put(ann, ["2026FA A"]).status() == 204 }
    clients = [ann.client, ada.client]
    bodies = [body_of(["2027SP A", "2027FA B"]), body_of([each("2027SP C", "2026FA C"), "2028SP"])]
    statuses = simulate(only: [], () => tasks.map_index(2, caller => {
      clients[caller].put("/students/{ann.id}/plan", bodies[caller]).status()
    }))

    expect statuses == [204, 204] and bodies.has(saved(ann))
  })
}

test "a term is deleted even while it's being planned, and is left in no plan" {
  with_server(() => {
    (ann, _) = set_up_ann()
    statuses = simulate(only: [], () => tasks.map_index(2, caller => {
      reply = if caller == 0 {
        registrar().delete("/terms/2027FA")
      } else {
        put(ann, ["2027SP B", "2027FA C"])
      }

      reply.status()
    }))

    expect terms.put("2027FA", "2027-08-25", "2027-12-15").status() == 204
    outcome = (statuses[1], saved(ann))
    expect statuses[0] == 204
    expect outcome == (204, body_of(["2027SP B"])) or outcome == (400, body_of([]))
  })
}
