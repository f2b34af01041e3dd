import keys { KeyChecks }
import server/scenarios { Reply }
import ./catalogs
import ./main { Person, add_person, registrar, test_keys, with_server }

with scenarios, Keys, KeyChecks = test_keys()

pub fn put(id: Int, adviser_id: Int, program: Str = "BS-CS") -> Reply {
  registrar().put(
    "/students/{id}",
    json.object().put("program", program).put("adviser_id", adviser_id).finish(),
  )
}

// Returns a new student of BS-CS, and their new adviser.
pub fn add(name: Str) -> (Person, Person) {
  (student, adviser) = (add_person(name, "student"), add_person("{name}'s adviser", "adviser"))
  expect put(student.id, adviser.id).status() == 204
  (student, adviser)
}

pub fn add_simple_program() {
  catalogs.add(2024)
  expect programs.put(2024, [programs.free]).status() == 204
}

test "a student is seen by themselves, their adviser of the moment and the registrar" {
  with_server(() => {
    add_simple_program()
    ((ann, ada), (bo, bea)) = (add("ann"), add("bo"))
    for client in [ann.client, ada.client, registrar()] {
      expect client.get("/students/{ann.id}").text_at("name") == "ann"
    }

    for other in [bo, bea] {
      expect other.client.get("/students/{ann.id}").status() == 404
      expect other.client.get("/students").int_at("items.size") == 1
    }

    expect put(ann.id, bea.id).status() == 204
    expect ada.client.get("/students/{ann.id}").status() == 404
    expect bea.client.get("/students").int_at("items.size") == 2
  })
}

test "a student needs a student's account, a real adviser and a real program" {
  with_server(() => {
    add_simple_program()
    (ann, ada) = add("ann")
    expect put(ada.id, ada.id).status() == 404
    expect put(ann.id, ann.id).text_at("field") == "adviser_id"
    expect put(ann.id, ada.id, "BA-ART").text_at("field") == "program"
  })
}
