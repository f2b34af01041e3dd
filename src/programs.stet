// What each degree program requires in each catalog. A program is saved whole, so an audit never
// sees half of one.
import error
import json { Json }
import sql { Row }
import server/db { Page, Tx }
import server/http { SignedIn }
import server/verbs { Verbs }
import ./access { Registrar }
import ./inputs { Code, NoBody, Paging, Title, Year }
import ./rules/credit { Credits, Years }
import ./rules/requirement { Amount, Requirement }
import ./rules/rights { Catalog }

pub fn add_routes(edit router: http.Router<Text>) {
  router.query("GET /catalogs/:year/programs", list_programs)
  router.query("GET /catalogs/:year/programs/:program", show_program)
  router.change("DELETE /catalogs/:year/programs/:program", delete_program)
  router.with(http.Options { max_body: 1 << 20 }, large => {
    large.change("PUT /catalogs/:year/programs/:program", put_program)
  })
}

data Listed is Json, Row { program: Text }

fn list_programs(_: SignedIn<Text>, edit tx: Tx, year: Year, paging: Paging) -> Page<Listed> {
  _ = error.found(tx.find<Catalog>(access.catalogs(), year))
  rows: sql.Rows<Listed> =
    "select distinct program from {access.requirements()} where catalog = {year}"
  tx.page<Listed>(rows, "program", paging.page())
}

data Stored is Row {
  catalog: Int,
  program: Text,
  code: Text,
  position: Int,
  title: Text,
  courses_needed: Int?,
  credits_needed: Credits?,
  courses: Set<Text>?,
  max_age_years: Years?,
}

// A program's requirements in each of these catalogs. Each has a statement of its own, because a
// request is stopped if it works for long without a wait, as it would on several large programs.
pub fn requirements_of(edit tx: Tx, program: Str, years: [Int]) -> List<Requirement> {
  years.flat_map(year => requirements_in(edit tx, program, year))
}

// They're in the order that they're shown.
pub fn requirements_in(edit tx: Tx, program: Str, year: Int) -> List<Requirement> {
  rows = tx.all<Stored>("""
    select * from {access.requirements()} where program = {program} and catalog = {year}
    order by position
    """)

  rows.map(row => Requirement {
    catalog: row.catalog,
    code: row.code,
    title: row.title,
    need: match row.courses_needed {
      some(count) => :courses(count)
      none => :credits(row.credits_needed else panic("the table has one of the two needs"))
    },
    courses: row.courses,
    max_age_years: row.max_age_years,
  })
}

// This has the shape that's put, so a client can copy a program into the next catalog.
data ProgramView is Json { requirements: List<RequirementView> }

data RequirementView is Json {
  code: Text,
  title: Text,
  need: Amount,
  courses: Set<Text>?,
  max_age_years: Years?,
}

fn show_program(_: SignedIn<Text>, edit tx: Tx, year: Year, program: Code) -> ProgramView {
  requirements = requirements_in(edit tx, program, year)
  if requirements.is_empty() { fail error.not_found() }
  ProgramView {
    requirements: requirements.map(each => RequirementView {
      code: each.code,
      title: each.title,
      need: each.need,
      courses: each.courses,
      max_age_years: each.max_age_years,
    }),
  }
}

type Need = Amount
  where is_sensible(it), "must be 1 to 100 courses, or over 0 and up to 999 credits"

fn is_sensible(need: Amount) -> Bool {
  match need {
    :courses(count) => 1 <= count <= 100
    :credits(credits) => 0 < credits <= 999
  }
}

type CourseList = List<Code> where 1 <= it.size <= 5000

// A null list is refused, since leaving it out lets any course count.
data NewRequirement {
  code: Code,
  title: Title,
  need: Need,
  courses: CourseList?,
  max_age_years: Years?,
}

NewRequirement is Json { null_is_none = false }

type NewRequirements = List<NewRequirement> where 1 <= it.size <= 100

data ProgramBody is Json { requirements: NewRequirements }

fn put_program(registrar: Registrar, edit tx: Tx, year: Year, program: Code, body: ProgramBody) {
  _ = error.found(tx.find<Catalog>(access.catalogs(), year))
  codes = body.requirements.map(requirement => Text(requirement.code))
  error.check(Set.of(codes).size == codes.size, "each requirement needs a code of its own")
  check_courses_exist(edit tx, body.requirements)

  // Those that take any course are shown last.
  var rows = List<Stored>()
  for position, new in body.requirements.sorted_by(requirement => requirement.courses is none) {
    rows.push(Stored {
      catalog: year,
      program,
      code: new.code,
      position,
      title: new.title,
      courses_needed: if new.need is :courses(count) { count } else { none },
      credits_needed: if new.need is :credits(credits) { credits } else { none },
      courses: new.courses.map(listed => Set.of(listed.map(code => Text(code)))),
      max_age_years: new.max_age_years,
    })
  }

  table = access.editable_requirements(registrar)
  tx.execute("delete from {table} where catalog = {year} and program = {program}")
  for row in rows { tx.insert(table, row) }
}

fn check_courses_exist(edit tx: Tx, requirements: [NewRequirement]) {
  var listed = Set<Text>()
  for requirement in requirements {
    for code in requirement.courses else continue { listed.add(code) }
  }

  known =
    Set.of(tx.all<Text>("select code from {access.courses()} where code = any({listed.keys()})"))
  for at, requirement in requirements {
    courses = requirement.courses else continue
    unknown = courses.find_where(code => not known.has(code)) else continue
    fail error.with_field(
      error.bad_request("it isn't a known course"),
      "requirements[{at}].courses[{unknown}]",
    )
  }
}

fn delete_program(registrar: Registrar, edit tx: Tx, year: Year, program: Code, _: NoBody) {
  table = access.editable_requirements(registrar)
  tx.must_change("delete from {table} where catalog = {year} and program = {program}")
}

// Fails with 400 unless some catalog has the program.
pub fn check_exists(edit tx: Tx, program: Str) {
  year =
    tx.one<Int>("select catalog from {access.requirements()} where program = {program} limit 1")
  _ = error.check_field("program", year, "isn't in any catalog")
}
