// The routes refuse these writes first, so only a plain statement shows that the database would
// too.
import keys { KeyChecks }
import sql
import server/scenarios
import server/test_db
import ./completions
import ./courses
import ./main { registrar, test_keys, with_server }
import ./enrollment

with scenarios, Keys, KeyChecks = test_keys()

// Whether the database commits this statement, which no route has checked.
pub fn is_committed(statement: sql.Statement) -> Bool {
  with db.Pool = db.new_pool(), db.Db = test_db.of_scene() {
    db.transaction(tx => tx.execute(statement)) catch _ { return false }
    true
  }
}

test "the database itself keeps each completed course's credits" {
  with_server(() => {
    id = completions.enrolled_student()
    expect registrar().put("/courses/NEW", `{"title":"New"}`).status() == 204
    expect courses.set_credits("NEW", "2024-08-26", "4").status() == 204
    expect completions.put(id, "2024FA", "NEW").text_at("code") == "no_credits"

    expect not is_committed(
      "insert into completion (student_id, term, course) values ({id}, '2024FA', 'NEW')"
    )
    expect is_committed(
      "insert into completion (student_id, term, course) values ({id}, '2025SP', 'NEW')"
    )
    expect not is_committed("update completion set term = '2024FA'")
    expect not is_committed("delete from credit_change where course = 'NEW'")
    expect not is_committed(
      "update credit_change set effective_on = '2025-01-13' where course = 'NEW'"
    )
    expect is_committed("update credit_change set effective_on = '2025-01-12' where course = 'NEW'")
    expect completions.credits_of(id, 0) == "4.00"
  })
}

test "the database itself keeps terms and catalogs apart, and courses in terms of enrollment" {
  with_server(() => {
    id = completions.enrolled_student()
    expect not is_committed("insert into term values ('WI', '2024-12-15', '2025-01-09', false)")
    expect is_committed("insert into term values ('WI', '2024-12-16', '2025-01-09', false)")
    expect not is_committed(
      "insert into catalog values (2025, '2025-07-31', '2026-07-31', '2030-01-01')"
    )
    expect is_committed(
      "insert into catalog values (2025, '2025-08-01', '2026-07-31', '2030-01-01')"
    )

    for status in ["approved_leave", "enrolled"] {
      expect enrollment.put(id, "WI", status).status() == 204
      expect is_committed(
        "insert into completion (student_id, term, course) values ({id}, 'WI', 'CS101')"
      ) == (status == "enrolled")
    }
  })
}
