import keys { KeyChecks }
import server/scenarios { Reply }
import server/two_worlds
import ./completions
import ./courses
import ./enrollment
import ./exceptions
import ./main { Person, add_person, registrar, test_keys, with_server }
import ./plans
import ./programs
import ./students

with scenarios, Keys, KeyChecks = test_keys()

// Makes Ann a student of a program of her own, with a row of each kind.
fn give_record(ann: Person, ada: Person) -> Reply {
  expect students.put(ann.id, ada.id, "BA-ART").status() == 204
  expect enrollment.put(ann.id, "2024FA").status() == 204
  expect enrollment.put(ann.id, "2025SP", "approved_leave").status() == 204
  expect completions.put(ann.id, "2024FA", "CS101").status() == 204
  expect plans.put(ann, ["2025SP CS101"]).status() == 204
  approved = exceptions.send(ada.client, ann.id, 2024, "free", exceptions.waiver)
  expect approved.status() == 201
  approved
}

// Each write is tried in two worlds of its own, which is more than one test can hold. These turn an
// outsider away by their role before any record is read, and main.tests tries them.
const registrar_writes: List<Str> = [
  "POST /accounts",
  "PUT /students/:id",
  "PUT /students/:id/enrollment/:term",
  "DELETE /students/:id/enrollment/:term",
  "PUT /students/:id/completions/:term/:course",
  "DELETE /students/:id/completions/:term/:course",
  "POST /accounts/:id/token",
  "DELETE /accounts/:id/token",
  "PUT /terms/:code",
  "DELETE /terms/:code",
  "PUT /courses/:code",
  "PUT /courses/:code/credits/:effective_on",
  "POST /equivalences",
  "POST /renumberings",
  "DELETE /equivalences/:id",
  "PUT /catalogs/:year",
  "DELETE /catalogs/:year",
  "PUT /catalogs/:year/programs/:program",
  "DELETE /catalogs/:year/programs/:program",
]

// This plays the scene with Ann's record and without it. Another student and their adviser then try
// the routes, and have to be sent the same bytes both times.
test "no reply to an outsider depends on a student's record" {
  set_time_limit(5m)
  two_worlds.run(with_server, except: registrar_writes, worlds => {
    students.add_simple_program()
    expect programs.put(2024, [programs.free], "BA-ART").status() == 204
    enrollment.add_academic_year(2024)
    courses.add("CS101")

    (ann, ada) = (add_person("ann", "student"), add_person("ada", "adviser"))
    (bo, bea) = students.add("bo")
    _ = worlds.secretly(
      owner: ann.client,
      outsiders: [bo.client, bea.client],
      () => give_record(ann, ada),
    )

    // Bo's rows come after Ann's, so an id from a counter would tell of hers.
    expect enrollment.put(bo.id, "2024FA").status() == 204
    expect completions.put(bo.id, "2024FA", "CS101").status() == 204
    expect exceptions.send(bea.client, bo.id, 2024, "free", exceptions.waiver).status() == 201
    worlds.also_get([
      "/students?limit=1",
      "/students/{ann.id}/audit?program=BA-ART",
      "/students/{ann.id}/audit?program=NONE",
      "/students/{ann.id}/forecast?program=BA-ART",
      "/students/{ann.id}/forecast?program=NONE",
    ])
  })
}
