import keys { KeyChecks }
import server/scenarios { Reply }
import ./main { registrar, test_keys, with_server }

with scenarios, Keys, KeyChecks = test_keys()

pub fn put(year: Int, starts_on: Str, ends_on: Str, usable_until: Str) -> Reply {
  body = json.object().put("starts_on", starts_on).put("ends_on", ends_on)
  registrar().put("/catalogs/{year}", body.put("usable_until", usable_until).finish())
}

// It's in force from August to July, and may be used for six years.
pub fn add(year: Int) {
  expect put(year, "{year}-08-01", "{year + 1}-07-31", "{year + 6}-07-31").status() == 204
}

test "one catalog is in force at a time" {
  with_server(() => {
    add(2025)
    add(2024)
    expect put(2026, "2026-07-31", "2027-07-31", "2030-01-01").text_at("code") == "overlap"
    expect put(2026, "2026-08-01", "2027-07-31", "2027-07-30").status() == 400
    expect put(2024, "2024-08-01", "2025-07-31", "2032-01-01").status() == 204
    expect registrar().get("/catalogs").text_at("items.0.usable_until") == "2032-01-01"

    expect registrar().delete("/catalogs/2024").status() == 204
    expect registrar().get("/catalogs").int_at("items.size") == 1
  })
}
