// Each student's plan. It's saved whole, and only a forecast goes by it.
import error
import json { Json }
import server/db { Tx }
import server/http { SignedIn }
import server/verbs { Verbs }
import ./access { Record }
import ./courses
import ./inputs { Code, NoBody }
import ./rules/plan { PlannedTerm }
import ./terms { Term }

pub fn add_routes(edit router: http.Router<Text>) {
  router.query("GET /students/:id/plan", show_plan)
  router.change("PUT /students/:id/plan", put_plan)
  router.change("DELETE /students/:id/plan", delete_plan)
}

// Its terms are in calendar order. The row of a term that was deleted stays until the plan is next
// saved or deleted, and the join leaves it out, even if its code has been entered again.
pub fn plan_of(edit tx: Tx, record: Record) -> List<PlannedTerm> {
  tx.all<PlannedTerm>("""
    select term.code, term.starts_on, term.ends_on, planned_term.courses
    from {access.planned_terms(record)} join {access.terms()}
      on term.code = planned_term.term and term.entry = planned_term.term_entry
    order by term.starts_on
    """)
}

data TermView is Json { term: Text, courses: List<Text> }
data PlanView is Json { terms: List<TermView> }

fn show_plan(caller: SignedIn<Text>, edit tx: Tx, id: Int) -> PlanView {
  planned = plan_of(edit tx, access.open_record(edit tx, caller, id))
  PlanView { terms: planned.map(term => TermView { term: term.code, courses: term.courses }) }
}

const most_terms = 20
const most_courses = 100

data NewTerm is Json { term: Code, courses: List<Code> }
data NewPlan is Json { terms: List<NewTerm> }

// The body is read late, so that whoever may not change the plan is told that, whatever they sent.
fn put_plan(caller: SignedIn<Text>, edit tx: Tx, id: Int, body: http.Later<NewPlan>) {
  table = access.editable_planned_terms(caller, access.open_record(edit tx, caller, id))
  new = body.read()
  check_makes_sense(edit tx, new)

  tx.execute("delete from {table}")
  for planned in new.terms {
    codes = planned.courses.map(code => Text(code))
    tx.execute("""
      insert into {table} (student_id, term, term_entry, courses) values (
        {id}, {planned.term}, (select entry from {access.terms()} where code = {planned.term}),
        {codes}::text[])
      """)
  }
}

fn check_makes_sense(edit tx: Tx, new: NewPlan) {
  error.check(new.terms.size <= most_terms, "a plan can have {most_terms} terms")
  error.check(
    new.terms.sum(planned => planned.courses.size) <= most_courses,
    "a plan can have {most_courses} courses",
  )

  error.check(are_distinct(new.terms.map(planned => copy planned.term)), "a term is given twice")
  for at, planned in new.terms {
    error.check(are_distinct(planned.courses), "a course is given twice in one term")
    found = tx.find<Term>(access.terms(), planned.term)
    _ = error.check_field("terms[{at}].term", found, "isn't a known term")
    for position, code in planned.courses {
      courses.check_exists(edit tx, "terms[{at}].courses[{position}]", code)
    }
  }
}

fn are_distinct(codes: [Code]) -> Bool { Set.of(codes).size == codes.size }

// Having no plan is the same as having an empty one, so there's always one to delete.
fn delete_plan(caller: SignedIn<Text>, edit tx: Tx, id: Int, body: http.Later<NoBody>) {
  table = access.editable_planned_terms(caller, access.open_record(edit tx, caller, id))
  _ = body.read()
  tx.execute("delete from {table}")
}
