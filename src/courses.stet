// Courses, and the credits that each has had over time.
import error
import json { Json }
import sql { Row }
import server/db { Page, Tx }
import server/http { SignedIn }
import server/verbs { Verbs }
import ./access { Registrar }
import ./inputs { Code, Paging, Title }
import ./rules/credit { CreditChange, Credits }
import ./rules/days { Day }

pub fn add_routes(edit router: http.Router<Text>) {
  router.read("GET /courses", list_courses)
  router.query("GET /courses/:code", show_course)
  router.change("PUT /courses/:code", put_course)
  router.change("PUT /courses/:code/credits/:effective_on", put_credits)
}

data Course is Json { code: Text, title: Text, is_repeatable: Bool }
Course is Row { keyed_by = ["code"] }

fn list_courses(_: SignedIn<Text>, paging: Paging) -> Page<Course> {
  db.page<Course>(access.courses(), "code", paging.page())
}

data CourseView is Json {
  code: Text,
  title: Text,
  is_repeatable: Bool,
  credits: List<CreditChange>,
}

fn show_course(_: SignedIn<Text>, edit tx: Tx, code: Code) -> CourseView {
  course = error.found(tx.find<Course>(access.courses(), code))
  CourseView {
    code,
    title: course.title,
    is_repeatable: course.is_repeatable,
    credits: credit_history(edit tx, code),
  }
}

pub fn credit_history(edit tx: Tx, course: Str) -> List<CreditChange> {
  tx.all<CreditChange>(
    "select * from {access.credit_changes()} where course = {course} order by effective_on"
  )
}

pub fn repeatable(edit tx: Tx) -> Set<Text> {
  Set.of(tx.all<Text>("select code from {access.courses()} where is_repeatable"))
}

data CourseBody is Json { title: Title, is_repeatable: Bool = false }

fn put_course(registrar: Registrar, edit tx: Tx, code: Code, course: CourseBody) {
  tx.execute("""
    insert into {access.editable_courses(registrar)} (code, title, is_repeatable)
    values ({code}, {course.title}, {course.is_repeatable})
    on conflict (code) do update set title = excluded.title, is_repeatable = excluded.is_repeatable
    """)
}

type CourseCredits = Credits where 0 <= it <= 100

data CreditsBody is Json { credits: CourseCredits, is_correction: Bool = false }

fn put_credits(
  registrar: Registrar,
  edit tx: Tx,
  code: Code,
  effective_on: Day,
  body: CreditsBody,
) {
  check_found(edit tx, code)
  before = credit_history(edit tx, code)
  tx.execute("""
    insert into {access.editable_credit_changes(registrar)} (course, effective_on, credits)
    values ({code}, {effective_on}, {body.credits})
    on conflict (course, effective_on) do update set credits = excluded.credits
    """)

  // A slip in the date would otherwise quietly change what students have already earned.
  if body.is_correction { return }
  after = credit_history(edit tx, code)
  completed_in = tx.all<Day>("""
    select starts_on from {access.terms()}
    where code in (select term from {access.editable_completions(registrar)} where course = {code})
    """)

  if completed_in.any(
    day => credit.credits_in_term(before, day) != credit.credits_in_term(after, day)
  ) {
    fail error.conflict(
      "that changes completed courses' credits, so it needs is_correction",
      code: "changes_history",
    )
  }
}

// Fails with 404 if there's no such course.
pub fn check_found(edit tx: Tx, code: Str) {
  _ = error.found(tx.find<Course>(access.courses(), code))
}

// Fails with 400, naming the request's field, if there's no such course.
pub fn check_exists(edit tx: Tx, field: Str, code: Str) {
  _ = error.check_field(field, tx.find<Course>(access.courses(), code), "isn't a known course")
}
