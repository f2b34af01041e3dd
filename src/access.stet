// Who is calling, and which rows they may reach. A statement takes each table from one of these
// functions, so a handler can't forget whose rows they are.

import clock
import error
import json { Json }
import keys
import sql { Row }
import server/auth
import server/db { Tx }
import server/http { SignedIn, Staff }
import server/tables

// ## Callers

// In order of rank, since the library knows a role by its number.
pub type Role = student | adviser | registrar
pub Role is Json
pub Role is Row

pub type Registrar = Staff<Text>

fn account_id(caller: SignedIn<Text>) -> Int {
  caller.id.to_int() else panic("sign_in gives a number")
}

// The first migration adds this account, which is a registrar's.
pub const admin_id = 1

data TokenOwner is Row { id: Int, role: Role }

// The admin's token is a setting. Every other is stored, as its hash.
pub fn sign_in(request: http.SignInRequest, admin_token: keys.Key) -> auth.SignIn<Text> {
  proof = auth.verify_key("ADMIN_TOKEN", request.bearer(), admin_token) catch e {
    return auth.key_unavailable(e)
  }

  if proof is not none {
    return auth.by_proof_lookup(proof, _ => :found("{admin_id}", Int(Role.registrar)))
  }

  auth.by_hash(request.bearer(), hash => {
    owner = Accounts.whole().find_by_token<TokenOwner>("token_hash", hash) else return :unknown
    :found("{owner.id}", Int(owner.role))
  })
}

// ## Accounts

pub type Accounts {}
Accounts is tables.Shared { name = "account" }

pub fn accounts(_: Registrar) -> sql.Writable<Accounts, sql.Everyone> { Accounts.rows() }

// ## The university's records
// Anyone who's signed in may read these, and only the registrar changes them.

pub type Terms {}
Terms is tables.Shared { name = "term" }

pub fn terms() -> sql.Rows<Terms> { Terms.rows().read_only() }

pub fn editable_terms(_: Registrar) -> sql.Writable<Terms, sql.Everyone> { Terms.rows() }

pub type Courses {}
Courses is tables.Shared { name = "course" }

pub fn courses() -> sql.Rows<Courses> { Courses.rows().read_only() }

pub fn editable_courses(_: Registrar) -> sql.Writable<Courses, sql.Everyone> { Courses.rows() }

pub type CreditChanges {}
CreditChanges is tables.Shared { name = "credit_change" }

pub fn credit_changes() -> sql.Rows<CreditChanges> { CreditChanges.rows().read_only() }

pub fn editable_credit_changes(_: Registrar) -> sql.Writable<CreditChanges, sql.Everyone> {
  CreditChanges.rows()
}

pub type Equivalences {}
Equivalences is tables.Shared { name = "equivalence" }

pub fn equivalences() -> sql.Rows<Equivalences> { Equivalences.rows().read_only() }

pub fn editable_equivalences(_: Registrar) -> sql.Writable<Equivalences, sql.Everyone> {
  Equivalences.rows()
}

pub type Catalogs {}
Catalogs is tables.Shared { name = "catalog" }

pub fn catalogs() -> sql.Rows<Catalogs> { Catalogs.rows().read_only() }

pub fn editable_catalogs(_: Registrar) -> sql.Writable<Catalogs, sql.Everyone> { Catalogs.rows() }

pub type Requirements {}
Requirements is tables.Shared { name = "requirement" }

pub fn requirements() -> sql.Rows<Requirements> { Requirements.rows().read_only() }

pub fn editable_requirements(_: Registrar) -> sql.Writable<Requirements, sql.Everyone> {
  Requirements.rows()
}

// ## Students' records
// A student, their adviser and the registrar may read these.

pub type Students {}
Students is tables.Shared { name = "student" }

pub data Student is Json, Row { id: Int, name: Text, program: Text, adviser_id: Int? }

fn with_names(rows: sql.Writable<Students, sql.Everyone>) -> sql.Rows<Student> {
  "select student.*, account.name from {rows} join {Accounts.rows()} on account.id = student.id"
}

// Those whose records the caller may open.
pub fn students(caller: SignedIn<Text>) -> sql.Rows<Student> {
  me = account_id(caller)
  var seen = Students.rows()
  if caller.role != Int(Role.registrar) {
    seen = seen.where_any(["id = {me}", "adviser_id = {me}"])
  }

  with_names(seen)
}

pub fn editable_students(_: Registrar) -> sql.Writable<Students, sql.Everyone> { Students.rows() }

// Shows that the viewer may read this student's record. Apart from the registrar's own functions,
// nothing gives a student's enrollment, completions, exceptions or plan without one.
pub check Record { pub readonly student: Student, viewer_id: Int, is_registrar: Bool }
  where is_registrar or viewer_id == student.id or student.adviser_id == viewer_id

// The rule, for claims.
spec fn may_see(caller: SignedIn<Text>, student: Student) -> Bool {
  caller.role == Int(Role.registrar)
    or caller.id.to_int() == some(student.id)
    or is_adviser(caller, student)
}

spec fn is_adviser(caller: SignedIn<Text>, student: Student) -> Bool {
  student.adviser_id is some(adviser) and caller.id.to_int() == some(adviser)
}

pub fn open_record(edit tx: Tx, caller: SignedIn<Text>, id: Int) -> Record {
  claim if succeeds { may_see(caller, result.student) }

  // Keep this to one line. What's found may be private, and only `admit` is proved to hide it.
  admit(caller, tx.find<Student>(with_names(Students.rows()), id))
}

// Anyone else gets 404, as if there were no such student.
fn admit(caller: SignedIn<Text>, found: Student?) -> Record {
  claim succeeds == (found is some(student) and may_see(caller, student))
  claim if succeeds { found == some(result.student) }

  (viewer_id, is_registrar) = (account_id(caller), caller.role == Int(Role.registrar))
  student = found else fail error.not_found()
  if not (is_registrar or viewer_id == student.id or student.adviser_id == viewer_id) {
    fail error.not_found()
  }

  Record { student, viewer_id, is_registrar }
}

// Nothing calls this. It proves that an outsider is refused in just the same way whatever the
// student's row holds, and whether or not there is one.
pub fn refusal_tells_nothing(caller: SignedIn<Text>, student: Student) -> ProofOnly<Bool>
    fails nothing {
  claim result

  (with_row, without) = (refusal(caller, student), refusal(caller, none))
  proof_only(may_see(caller, student) or (with_row is not none and identical(with_row, without)))
}

fn refusal(caller: SignedIn<Text>, found: Student?) -> error.Error? {
  _ = admit(caller, found) catch refused { return refused }
  none
}

// An id for a row of a student's record. One from a counter would tell them how many rows others
// have. It has at most 15 digits, which any reader of JSON keeps exactly.
pub fn new_row_id() -> Int { 1 + clock.random_id(999_999_999_999_999) }

pub type Enrollments {}
Enrollments is tables.Shared { name = "enrollment" }

pub fn enrollments(record: Record) -> sql.Rows<Enrollments> {
  Enrollments.rows().where("student_id = {record.student.id}").read_only()
}

pub fn editable_enrollments(_: Registrar) -> sql.Writable<Enrollments, sql.Everyone> {
  Enrollments.rows()
}

pub type Completions {}
Completions is tables.Shared { name = "completion" }

pub fn completions(record: Record) -> sql.Rows<Completions> {
  Completions.rows().where("student_id = {record.student.id}").read_only()
}

pub fn editable_completions(_: Registrar) -> sql.Writable<Completions, sql.Everyone> {
  Completions.rows()
}

pub type Exceptions {}
Exceptions is tables.Shared { name = "exception" }

pub fn exceptions(record: Record) -> sql.Rows<Exceptions> {
  Exceptions.rows().where("student_id = {record.student.id}").read_only()
}

// Only the student's own adviser changes these. Not even the registrar does.
pub fn editable_exceptions(
  caller: SignedIn<Text>,
  record: Record,
) -> sql.Writable<Exceptions, sql.Everyone> {
  claim succeeds == is_adviser(caller, record.student)

  if record.student.adviser_id != account_id(caller) {
    fail error.forbidden("only the student's adviser may do that")
  }

  Exceptions.rows().restrict_to("student_id = {record.student.id}")
}

pub type PlannedTerms {}
PlannedTerms is tables.Shared { name = "planned_term" }

pub fn planned_terms(record: Record) -> sql.Rows<PlannedTerms> {
  PlannedTerms.rows().where("student_id = {record.student.id}").read_only()
}

// The student and their adviser change these. The registrar may only read them.
pub fn editable_planned_terms(
  caller: SignedIn<Text>,
  record: Record,
) -> sql.Writable<PlannedTerms, sql.Everyone> {
  claim succeeds
    == (caller.id.to_int() == some(record.student.id) or is_adviser(caller, record.student))

  me = account_id(caller)
  if record.student.id != me and record.student.adviser_id != me {
    fail error.forbidden("only the student and their adviser may do that")
  }

  PlannedTerms.rows().restrict_to("student_id = {record.student.id}")
}
