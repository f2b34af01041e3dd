// Each student's program and adviser.
import error
import json { Json }
import server/db { Page, Tx }
import server/http { SignedIn }
import server/verbs { Verbs }
import ./access { Registrar, Role, Student }
import ./inputs { Code, Paging }
import ./programs

pub fn add_routes(edit router: http.Router<Text>) {
  router.read("GET /students", list_students)
  router.query("GET /students/:id", show_student)
  router.change("PUT /students/:id", put_student)
}

fn list_students(caller: SignedIn<Text>, paging: Paging) -> Page<Student> {
  db.page<Student>(access.students(caller), "id", paging.page())
}

fn show_student(caller: SignedIn<Text>, edit tx: Tx, id: Int) -> Student {
  access.open_record(edit tx, caller, id).student
}

data StudentBody is Json { program: Code, adviser_id: Int? }

fn put_student(registrar: Registrar, edit tx: Tx, id: Int, student: StudentBody) {
  if role_of(registrar, edit tx, id) is not some(:student) {
    fail error.not_found("no student has that account")
  }

  if student.adviser_id is some(adviser)
      and role_of(registrar, edit tx, adviser) is not some(:adviser) {
    fail error.with_field(error.bad_request("it isn't an adviser's account"), "adviser_id")
  }

  programs.check_exists(edit tx, student.program)
  tx.execute("""
    insert into {access.editable_students(registrar)} (id, program, adviser_id)
    values ({id}, {student.program}, {student.adviser_id})
    on conflict (id) do update set program = excluded.program, adviser_id = excluded.adviser_id
    """)
}

fn role_of(registrar: Registrar, edit tx: Tx, id: Int) -> Role? {
  tx.one<Role>("select role from {access.accounts(registrar)} where id = {id}")
}
