// The courses that each student has completed.
import error
import json { Json }
import sql { Row }
import server/db { Tx }
import server/http { SignedIn }
import server/row
import server/verbs { Verbs }
import ./access { Record, Registrar }
import ./clock
import ./courses
import ./enrollment
import ./inputs { Code, NoBody }
import ./rules/credit
import ./rules/days { Day }
import ./rules/history { ChangeOf, Completed, History, Stored }
import ./rules/origin
import ./terms { Term }

pub fn add_routes(edit router: http.Router<Text>) {
  router.query("GET /students/:id/completions", show_completions)
  router.change("PUT /students/:id/completions/:term/:course", put_completion)
  router.change("DELETE /students/:id/completions/:term/:course", delete_completion)
}

const most_completions = 300

data Saved is Row { id: Int, course: Text, term: Text, starts_on: Day, ends_on: Day }

// Its rows are oldest first. It has the changes of their credits, and of the `planned` courses'.
pub fn history_of(edit tx: Tx, record: Record, planned: [Text] = []) -> History {
  saved = tx.all<Saved>("""
    select completion.id, completion.course, completion.term, term.starts_on, term.ends_on
    from {access.completions(record)} join {access.terms()} on term.code = completion.term
    order by term.starts_on, completion.course
    """)

  rows = saved.map(each => Stored {
    id: origin.recorded(each.id),
    course: each.course,
    term: each.term,
    starts_on: each.starts_on,
    ends_on: each.ends_on,
  })

  codes = rows.map(each => copy each.course) + planned
  changes = tx.all<ChangeOf>("select * from {access.credit_changes()} where course = any({codes})")
  History { rows, changes }
}

data Completions is Json { items: List<Completed> }

fn show_completions(caller: SignedIn<Text>, edit tx: Tx, id: Int) -> Completions {
  Completions { items: history_of(edit tx, access.open_record(edit tx, caller, id)).completed() }
}

fn put_completion(registrar: Registrar, edit tx: Tx, id: Int, term: Code, course: Code, _: NoBody) {
  record = access.open_record(edit tx, http.caller_of_staff(registrar), id)
  taken_in = error.found(tx.find<Term>(access.terms(), term))
  courses.check_found(edit tx, course)

  if not enrollment.is_enrolled(edit tx, record, term) {
    fail error.conflict("the student wasn't enrolled in that term", code: "not_enrolled")
  }

  if clock.today(edit tx) < taken_in.ends_on {
    fail error.conflict("the term hasn't reached its last day", code: "term_not_over")
  }

  if credit.credits_in_term(courses.credit_history(edit tx, course), taken_in.starts_on) is none {
    fail error.conflict("the course had no credits when that term started", code: "no_credits")
  }

  tx.execute("""
    insert into {access.editable_completions(registrar)} (id, student_id, term, course)
    values ({access.new_row_id()}, {id}, {term}, {course})
    on conflict (student_id, term, course) do nothing
    """)

  if row.required(tx.one<Int>("select count(*) from {access.completions(record)}"))
      > most_completions {
    fail error.conflict("a student can have {most_completions} completed courses", code: "too_many")
  }
}

fn delete_completion(
  registrar: Registrar,
  edit tx: Tx,
  id: Int,
  term: Code,
  course: Code,
  _: NoBody,
) {
  tx.must_change("""
    delete from {access.editable_completions(registrar)}
    where student_id = {id} and term = {term} and course = {course}
    """)
}
