import keys { KeyChecks }
import server/scenarios { Reply }
import ./main { registrar, test_keys, with_server }

with scenarios, Keys, KeyChecks = test_keys()

pub fn renumber(old_code: Str, new_code: Str, effective_on: Str) -> Reply {
  body = json.object().put("old_code", old_code).put("new_code", new_code)
  registrar().post("/renumberings", body.put("effective_on", effective_on).finish())
}

pub fn add(course: Str, counts_as: Str) {
  body = json.object().put("course", course).put("counts_as", counts_as)
  expect registrar().post("/equivalences", body.finish()).status() == 201
}

test "a renumbering is an equivalence each way, and either can be deleted" {
  with_server(() => {
    for code in ["A", "B", "C"] { courses.add(code) }
    id = renumber("A", "B", "2025-08-01").int_at("ids.0")
    expect registrar().post("/equivalences", `{"course":"C","counts_as":"A"}`).status() == 201

    listed = registrar().get("/equivalences?course=B")
    expect listed.int_at("items.size") == 2
    expect listed.text_at("items.0.taken_until") == "2025-07-31"
    expect listed.text_at("items.1.taken_from") == "2025-08-01"

    expect registrar().delete("/equivalences/{id}").status() == 204
    expect registrar().get("/equivalences").int_at("items.size") == 2
  })
}

test "an equivalence needs two known courses and dates in order" {
  with_server(() => {
    for code in ["A", "B"] { courses.add(code) }
    expect renumber("A", "X", "2025-08-01").text_at("field") == "new_code"
    expect renumber("A", "A", "2025-08-01").status() == 400
    expect renumber("A", "B", "1900-01-01").status() == 400

    backward = `{"course":"A","counts_as":"B","taken_from":"2025-01-02","taken_until":"2025-01-01"}`
    expect registrar().post("/equivalences", backward).status() == 400
  })
}

// This runs many times, and loses a different reply each time.
test "a retry under the same key doesn't add an equivalence twice" {
  with_server(() => {
    for code in ["A", "B"] { courses.add(code) }
    (client, body) =
      (registrar().with_header("idempotency-key", "k"), `{"course":"A","counts_as":"B"}`)
    _ = simulate(only: [:lost_reply], () => client.post("/equivalences", body))
    expect client.post("/equivalences", body).status() == 201
    expect registrar().get("/equivalences").int_at("items.size") == 1
  })
}
