// The audit. Nothing of it is stored: it's worked out from the records each time it's asked for.
import json { Json, RawJson }
import server/db { Tx }
import server/http { SignedIn }
import server/verbs { Verbs }
import ./access { Record }
import ./clock
import ./completions
import ./courses
import ./enrollment
import ./equivalences
import ./exceptions
import ./inputs { Code }
import ./programs
import ./rules/credit { Credits }
import ./rules/days { Day }
import ./rules/degree
import ./rules/earned
import ./rules/equivalence { Equivalence }
import ./rules/graduation { Available, Options, Records, Unavailable }
import ./rules/history { History }
import ./rules/placement { Transcript }
import ./rules/requirement { Exception, Requirement }
import ./rules/rights { Catalog, Term }

pub fn add_routes(edit router: http.Router<Text>) {
  // With a time limit of its own, an audit isn't stopped for the CPU time that it has used in all.
  router.with(http.Options { time_limit: 30s }, slow => {
    slow.read("GET /students/:id/audit", show_audit)
  })
}

// Another day than today, or another program than the student's own.
pub data WhatIf is http.Query { on: Day? = none, program: Code? = none }

pub fn WhatIf.program_and_day(self, edit tx: Tx, record: Record) -> (Text, Day) {
  if @program is some(other) { programs.check_exists(edit tx, other) }
  (Text(@program else record.student.program), @on else clock.today(edit tx))
}

// What an audit reads from the database.
data Loaded {
  terms: List<Term>,
  catalogs: List<Catalog>,
  requirements: List<Requirement>,
  history: History,
  exceptions: List<Exception>,
  repeatable: Set<Text>,
  links: List<Equivalence>,
}

// Chains may be long, so they're followed where they hold up no other request.
fn Loaded.into_records(take self, request: http.Request, on: Day) -> Records {
  spec loaded = (old self)

  claim if succeeds {
    loaded.history.gives(result.student.completions, loaded.links, on)
      and result.student.completions == loaded.history.completions_on(on, loaded.links)
  }

  claim if succeeds {
    result.terms == loaded.terms
      and result.catalogs == loaded.catalogs
      and identical(result.requirements, loaded.requirements)
      and result.student.exceptions == loaded.exceptions
      and identical(result.student.repeatable, loaded.repeatable)
      and result.links == loaded.links
  }

  completed = request.compute(() => @history.completions_on(on, @links))
  Records {
    terms: @terms,
    catalogs: @catalogs,
    requirements: @requirements,
    student: Transcript {
      completions: completed,
      exceptions: @exceptions,
      repeatable: @repeatable,
    },
    links: @links,
  }
}

data Report is Json {
  student_id: Int,
  program: Text,
  on: Day,
  credits_earned: Credits,
  available: List<Available>,
  unavailable: List<Unavailable>,
}

fn Report.new(student_id: Int, program: Str, on: Day, records: Records) -> Report {
  claim result.student_id == student_id and result.program == program and result.on == on
  claim identical(
    Options { available: result.available, unavailable: result.unavailable },
    graduation.options(records, on),
  )

  claim every option in result.available {
    degree.counts_only(option.audit, records.student.completions)
  }

  // The total goes by no program, catalog or exception.
  claim earned.is_total(
    result.credits_earned, records.student.completions, records.student.repeatable, records.links,
  )

  Options { available, unavailable } = graduation.options(records, on)
  credits_earned =
    earned.credits_earned(records.student.completions, records.student.repeatable, records.links)
  Report { student_id, program, on, credits_earned, available, unavailable }
}

fn show_audit(caller: SignedIn<Text>, request: http.Request, id: Int, what_if: WhatIf) -> RawJson {
  claim before access.open_record(_, _, opened) { opened == id }

  // A plan never changes a real audit.
  claim access.planned_terms never called
  claim access.editable_planned_terms never called

  // The reply is the report on the records, under the program and on the day that were asked for.
  claim if succeeds {
    any load(_, _, program, on) returned loaded {
      any Loaded.into_records(given, _, made_on) returned records {
        identical(given, loaded)
          and made_on == on
          and identical(result, json.encode_raw(Report(id, program, on, records)))
          and (if what_if.on is some(day) { on == day })
          and (if what_if.program is some(other) { program == other })
      }
    }
  }

  // Each course that it counts has the credits of its term, by the rows that were read.
  claim if succeeds {
    any load(_, _, program, on) returned _ {
      any Loaded.into_records(_, _, _) returned records {
        if Report(id, program, on, records) returns report {
          identical(result, json.encode_raw(report))
            and any completions.history_of(_, _) returned saved {
              every option in report.available { saved.has_credits_of(option.audit, on) }
            }
        }
      }
    }
  }

  (program, on, loaded) = db.snapshot(tx => {
    record = access.open_record(edit tx, caller, id)
    (program, on) = what_if.program_and_day(edit tx, record)
    (program, on, load(edit tx, record, program, on))
  })

  records = loaded.into_records(request, on)

  // The search may be long and the report large, so both are done where they hold up no other
  // request, and after the database's connection has been given back.
  reply = request.compute(() => json.encode_raw(Report(id, program, on, records)))
  prove identical(reply, json.encode_raw(Report(id, program, on, records)))

  reply
}

fn load(edit tx: Tx, record: Record, program: Str, on: Day) -> Loaded {
  claim if succeeds {
    (any completions.history_of(_, _) returned saved { saved == result.history })
      and any equivalences.reached_from(_, _) returned links { links == result.links }
  }

  claim if succeeds {
    (any enrollment.calendar_of(_, _) returned terms { terms == result.terms })
      and (any courses.repeatable(_) returned codes { identical(codes, result.repeatable) })
      and any exceptions.exceptions_in(_, _, asked) returned found {
        asked == program and found == result.exceptions
      }
  }

  // It loads the requirements of each catalog that the student may use.
  claim if succeeds {
    any programs.requirements_of(_, asked, years) returned found {
      asked == program
        and identical(found, result.requirements)
        and every catalog in result.catalogs {
          if rights.may_use(catalog, result.terms, on) { years.has(catalog.year) }
        }
    }
  }

  // It loads no others, which could use up the request's time and memory.
  claim if succeeds {
    any programs.requirements_of(_, _, years) returned found {
      identical(found, result.requirements) and every year in years {
        any catalog in result.catalogs {
          catalog.year == year and rights.may_use(catalog, result.terms, on)
        }
      }
    }
  }

  catalogs = tx.all<Catalog>("select * from {access.catalogs()} order by starts_on")
  terms = enrollment.calendar_of(edit tx, record)
  usable = catalogs.filter(catalog => rights.is_usable(catalog, terms, on))

  history = completions.history_of(edit tx, record)
  links = equivalences.reached_from(edit tx, history.rows.map(row => copy row.course))
  Loaded {
    terms,
    catalogs,
    requirements: programs.requirements_of(edit tx, program, usable.map(catalog => catalog.year)),
    history,
    exceptions: exceptions.exceptions_in(edit tx, record, program),
    repeatable: courses.repeatable(edit tx),
    links,
  }
}
