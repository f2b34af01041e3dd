import keys { KeyChecks }
import server/scenarios { Reply }
import ./main { registrar, test_keys, with_server }
import ./students

with scenarios, Keys, KeyChecks = test_keys()

pub fn put(id: Int, term: Str, status: Str = "enrolled") -> Reply {
  registrar().put("/students/{id}/enrollment/{term}", json.object().put("status", status).finish())
}

// Adds the fall of `year`, such as 2024FA, and the spring after it.
pub fn add_academic_year(year: Int) {
  expect terms.put("{year}FA", "{year}-08-25", "{year}-12-15").status() == 204
  expect terms.put("{year + 1}SP", "{year + 1}-01-12", "{year + 1}-05-15").status() == 204
}

test "the registrar records enrollment and leave, and a student can only read them" {
  with_server(() => {
    students.add_simple_program()
    add_academic_year(2024)
    (ann, ada) = students.add("ann")
    path = "/students/{ann.id}/enrollment"
    expect put(ann.id, "2025SP").status() == 204 and put(ann.id, "2024FA").status() == 204
    expect put(ann.id, "2025SP", "approved_leave").status() == 204
    expect ann.client.get(path).json_at("items")
      == `[{"term":"2024FA","status":"enrolled"},{"term":"2025SP","status":"approved_leave"}]`

    expect put(ann.id, "1999FA").status() == 404 and put(ada.id, "2024FA").status() == 404
    expect ann.client.put("{path}/2025SP", `{"status":"enrolled"}`).status() == 403
    expect registrar().delete("/terms/2025SP").status() == 409
    expect registrar().delete("{path}/2025SP").status() == 204
    expect ada.client.get(path).int_at("items.size") == 1
  })
}
