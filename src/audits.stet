// The audit. Nothing of it is stored: it's worked out from the records each time it's asked for.
import json { Json }
import server/db { Tx }
import server/http { SignedIn }
import server/verbs { Verbs }
import ./access { Record }
import ./clock
import ./completions
import ./courses
import ./enrollment
import ./equivalences
import ./exceptions
import ./inputs { Code }
import ./programs
import ./rules/days { Day }
import ./rules/equivalence
import ./rules/graduation { Available, Records, Unavailable }
import ./rules/placement { Transcript }
import ./rules/requirement { Completion }
import ./rules/rights { Catalog }

pub fn add_routes(edit router: http.Router<Text>) {
  router.with(http.Options { slow: :finish }, slow => {
    slow.read("GET /students/:id/audit", show_audit)
  })
}

// Another day than today, or another program than the student's own.
data WhatIf is http.Query { on: Day? = none, program: Code? = none }

data Report is Json {
  student_id: Int,
  program: Text,
  on: Day,
  available: List<Available>,
  unavailable: List<Unavailable>,
}

fn show_audit(caller: SignedIn<Text>, request: http.Request, id: Int, what_if: WhatIf) -> Report {
  (program, on, records) = db.snapshot(tx => {
    record = access.open_record(edit tx, caller, id)
    if what_if.program is some(other) { programs.check_exists(edit tx, other) }
    program = Text(what_if.program else record.student.program)
    on = what_if.on else clock.today(edit tx)
    (program, on, load(edit tx, record, program, on))
  })

  // The search may be long, so it runs after the database's connection has been given back.
  options = request.compute(() => graduation.options(records, on))
  Report {
    student_id: id,
    program,
    on,
    available: options.available,
    unavailable: options.unavailable,
  }
}

fn load(edit tx: Tx, record: Record, program: Str, on: Day) -> Records {
  catalogs = tx.all<Catalog>("select * from {access.catalogs()} order by starts_on")
  current = catalogs.filter(catalog => catalog.starts_on <= on <= catalog.usable_until)
  Records {
    terms: enrollment.calendar_of(edit tx, record),
    catalogs,
    requirements: programs.requirements_of(edit tx, program, current.map(catalog => catalog.year)),
    student: Transcript {
      completions: load_completions(edit tx, record, on),
      exceptions: exceptions.exceptions_in(edit tx, record, program),
      repeatable: courses.repeatable(edit tx),
    },
  }
}

fn load_completions(edit tx: Tx, record: Record, on: Day) -> List<Completion> {
  completed = completions.completed_by(edit tx, record).filter(each => each.ends_on <= on)
  links = equivalences.reached_from(edit tx, completed.map(each => copy each.course))
  by_course = links.group_by(link => copy link.course)
  completed.map(each => Completion {
    id: each.id,
    course: each.course,
    term: each.term,
    term_ends_on: each.ends_on,
    credits: each.credits,
    names: equivalence.names_of(each.course, each.starts_on, by_course),
  })
}
