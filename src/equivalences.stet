// The registrar records which courses count as which, and when.
import error
import json { Json }
import sql { Row }
import server/db { Page, Tx }
import server/http { Created, SignedIn }
import server/row
import server/verbs { Verbs }
import ./access { Registrar }
import ./courses
import ./inputs { Code, NoBody, Paging }
import ./rules/days { Day }
import ./rules/equivalence { Equivalence }
import ./rules/renumbering

pub fn add_routes(edit router: http.Router<Text>) {
  router.read("GET /equivalences", list_equivalences)
  router.change("POST /equivalences", add_equivalence)
  router.change("POST /renumberings", add_renumbering)
  router.change("DELETE /equivalences/:id", delete_equivalence)
}

data Listed is Json, Row {
  id: Int,
  course: Text,
  counts_as: Text,
  taken_from: Day?,
  taken_until: Day?,
}

data Filter is http.Query { course: Code? = none }

fn list_equivalences(_: SignedIn<Text>, filter: Filter, paging: Paging) -> Page<Listed> {
  var rows = access.equivalences()
  if filter.course is some(code) { rows = rows.where("(course = {code} or counts_as = {code})") }
  db.page<Listed>(rows, "id", paging.page())
}

// Every equivalence that a chain from these courses could pass through, whatever its dates.
pub fn reached_from(edit tx: Tx, codes: [Text]) -> List<Equivalence> {
  tx.all<Equivalence>("""
    with recursive reached (code) as (
      select unnest({codes}::text[])
      union
      select counts_as from {access.equivalences()} join reached on course = reached.code)
    select equivalence.* from {access.equivalences()} join reached on course = reached.code
    order by id
    """)
}

data NewEquivalence is Json { course: Code, counts_as: Code, taken_from: Day?, taken_until: Day? }
data Added is Json { id: Int }

fn add_equivalence(registrar: Registrar, edit tx: Tx, new: NewEquivalence) -> Created<Added> {
  courses.check_exists(edit tx, "course", new.course)
  courses.check_exists(edit tx, "counts_as", new.counts_as)
  if new.taken_from is some(first) and new.taken_until is some(last) {
    error.check(first <= last, "taken_until can't be before taken_from")
  }

  link = Equivalence {
    course: new.course,
    counts_as: new.counts_as,
    taken_from: new.taken_from,
    taken_until: new.taken_until,
  }

  Created(Added { id: insert(registrar, edit tx, link) })
}

data Renumbering is Json { old_code: Code, new_code: Code, effective_on: Day }
data AddedBoth is Json { ids: List<Int> }

fn add_renumbering(registrar: Registrar, edit tx: Tx, new: Renumbering) -> Created<AddedBoth> {
  courses.check_exists(edit tx, "old_code", new.old_code)
  courses.check_exists(edit tx, "new_code", new.new_code)
  _ = error.check_field("effective_on", Day.read("{new.effective_on - 1}"), "is too early")

  links = renumbering.links_for(new.old_code, new.new_code, new.effective_on)
  Created(AddedBoth { ids: links.map(link => insert(registrar, edit tx, link)) })
}

fn insert(registrar: Registrar, edit tx: Tx, link: Equivalence) -> Int {
  error.check(link.course != link.counts_as, "the two courses have to differ")
  row.required(tx.execute_one<Int>("""
    insert into {access.editable_equivalences(registrar)} (course, counts_as, taken_from, taken_until)
    values ({link.course}, {link.counts_as}, {link.taken_from}, {link.taken_until})
    returning id
    """))
}

fn delete_equivalence(registrar: Registrar, edit tx: Tx, id: Int, _: NoBody) {
  tx.must_change("delete from {access.editable_equivalences(registrar)} where id = {id}")
}
