import keys
import server/scenarios { Reply }
import ./main { add_person, registrar, test_keys, with_server }

with scenarios, Keys, keys.KeyChecks = test_keys()

pub fn put(code: Str, starts_on: Str, ends_on: Str, is_required: Bool = true) -> Reply {
  body = json.object().put("starts_on", starts_on).put("ends_on", ends_on)
  registrar().put("/terms/{code}", body.put("is_required", is_required).finish())
}

test "the registrar keeps a calendar of terms that don't overlap" {
  with_server(() => {
    expect put("2027SP", "2027-01-10", "2027-05-15").status() == 204
    expect put("2026FA", "2026-08-25", "2026-12-15").status() == 204
    expect put("2027SU", "2027-05-01", "2027-08-01").status() == 409
    expect put("2027SU", "2027-05-15", "2027-08-01").text_at("code") == "overlap"
    expect put("2027SU", "2027-08-01", "2027-06-01").status() == 400
    expect put("2026FA", "2026-08-20", "2026-12-15").status() == 204

    ann = add_person("ann", "student").client
    expect ann.get("/terms").text_at("items.0.starts_on") == "2026-08-20"
    expect ann.delete("/terms/2026FA").status() == 403
    expect registrar().delete("/terms/2026FA").status() == 204
    expect ann.get("/terms").int_at("items.size") == 1
  })
}
