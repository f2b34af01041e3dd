// The terms in which each student was enrolled or on approved leave.
import error
import json { Json }
import server/db { Tx }
import server/http { SignedIn }
import server/verbs { Verbs }
import ./access { Record, Registrar }
import ./inputs { Code, NoBody }
import ./rules/rights { Enrollment }
import ./terms

pub fn add_routes(edit router: http.Router<Text>) {
  router.query("GET /students/:id/enrollment", show_enrollment)
  router.change("PUT /students/:id/enrollment/:term", put_enrollment)
  router.change("DELETE /students/:id/enrollment/:term", delete_enrollment)
}

// Every term of the calendar, in order, with the student's status if they have one.
pub fn calendar_of(edit tx: Tx, record: Record) -> List<rights.Term> {
  tx.all<rights.Term>("""
    select term.code, term.starts_on, term.is_required, enrollment.status
    from {access.terms()} left join {access.enrollments(record)} on enrollment.term = term.code
    order by term.starts_on
    """)
}

pub fn is_enrolled(edit tx: Tx, record: Record, term: Str) -> Bool {
  status = tx.one<Enrollment>("select status from {access.enrollments(record)} where term = {term}")
  status is some(:enrolled)
}

data Period is Json { term: Text, status: Enrollment }
data Periods is Json { items: List<Period> }

fn show_enrollment(caller: SignedIn<Text>, edit tx: Tx, id: Int) -> Periods {
  calendar = calendar_of(edit tx, access.open_record(edit tx, caller, id))
  Periods {
    items: calendar.filter_map(term => Period { term: term.code, status: try term.status }),
  }
}

data EnrollmentBody is Json { status: Enrollment }

fn put_enrollment(registrar: Registrar, edit tx: Tx, id: Int, term: Code, body: EnrollmentBody) {
  _ = access.open_record(edit tx, http.caller_of_staff(registrar), id)
  _ = error.found(tx.find<terms.Term>(access.terms(), term))
  tx.execute("""
    insert into {access.editable_enrollments(registrar)} (student_id, term, status)
    values ({id}, {term}, {body.status})
    on conflict (student_id, term) do update set status = excluded.status
    """)
}

fn delete_enrollment(registrar: Registrar, edit tx: Tx, id: Int, term: Code, _: NoBody) {
  table = access.editable_enrollments(registrar)
  tx.must_change("delete from {table} where student_id = {id} and term = {term}")
}
