// A student's adviser approves exceptions, each to one requirement of one catalog.
import error
import json { Json }
import sql { Row }
import server/db { Tx }
import server/http { Created, SignedIn }
import server/row
import server/verbs { Verbs }
import ./access { Record }
import ./courses
import ./inputs { Code, NoBody, Year }
import ./programs
import ./rules/days { Day }
import ./rules/requirement { Exception, ExceptionKind }

pub fn add_routes(edit router: http.Router<Text>) {
  router.query("GET /students/:id/exceptions", list_exceptions)
  router.change("POST /students/:id/exceptions", approve)
  router.change("DELETE /students/:id/exceptions/:exception", withdraw)
}

pub fn exceptions_in(edit tx: Tx, record: Record, program: Str) -> List<Exception> {
  tx.all<Exception>("select * from {access.exceptions(record)} where program = {program}")
}

data Approval is Json, Row {
  id: Int,
  catalog: Int,
  program: Text,
  requirement: Text,
  kind: ExceptionKind,
  course: Text?,
  counts_until: Day?,
  reason: Text,
  approved_by: Int,
  approved_at: Moment,
}

data Approvals is Json { items: List<Approval> }

fn list_exceptions(caller: SignedIn<Text>, edit tx: Tx, id: Int) -> Approvals {
  record = access.open_record(edit tx, caller, id)
  Approvals {
    items: tx.all<Approval>("select * from {access.exceptions(record)} order by approved_at, id"),
  }
}

type Reason = Text where 1 <= it.char_count() <= 2000

data NewException is Json {
  catalog: Year,
  requirement: Code,
  kind: ExceptionKind,
  course: Code?,
  counts_until: Day?,
  reason: Reason,
}

data Added is Json, Row { id: Int }

const most_exceptions = 200

fn approve(caller: SignedIn<Text>, edit tx: Tx, id: Int, new: NewException) -> Created<Added> {
  record = access.open_record(edit tx, caller, id)
  table = access.editable_exceptions(caller, record)
  check_makes_sense(edit tx, record.student.program, new)
  if row.required(tx.one<Int>("select count(*) from {access.exceptions(record)}"))
      >= most_exceptions {
    fail error.conflict("a student can have {most_exceptions} exceptions", code: "too_many")
  }

  added = tx.execute_one<Added>("""
    insert into {table}
      (id, student_id, catalog, program, requirement, kind, course, counts_until, reason, approved_by)
    values ({access.new_row_id()}, {id}, {new.catalog}, {record.student.program}, {new.requirement},
      {new.kind}, {new.course}, {new.counts_until}, {new.reason}, {record.student.adviser_id})
    on conflict (student_id, catalog, program, requirement, kind, coalesce(course, '')) do nothing
    returning id
    """)

  Created(added else fail error.conflict("the student has that exception", code: "duplicate"))
}

fn check_makes_sense(edit tx: Tx, program: Str, new: NewException) {
  requirements = programs.requirements_in(edit tx, program, new.catalog)
  found = requirements.find_where(each => each.code == new.requirement)
  at = error.check_field("requirement", found, "isn't in the student's program in that catalog")

  (has_course, has_day) = (new.course is not none, new.counts_until is not none)
  match new.kind {
    :waiver => error.check(not has_course and not has_day, "a waiver has no course or counts_until")
    :substitution =>
      error.check(has_course and not has_day, "a substitution has a course, and no counts_until")
    :extension => {
      error.check(has_course and has_day, "an extension has a course and counts_until")
      can_expire = requirements[at].max_age_years is not none
      error.check(can_expire, "credit doesn't expire in that requirement")
    }
  }

  if new.course is some(course) { courses.check_exists(edit tx, "course", course) }
}

fn withdraw(caller: SignedIn<Text>, edit tx: Tx, id: Int, exception: Int, _: NoBody) {
  record = access.open_record(edit tx, caller, id)
  tx.must_change("delete from {access.editable_exceptions(caller, record)} where id = {exception}")
}
