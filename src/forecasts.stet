// The forecast. Like an audit, it's worked out each time it's asked for, and saves nothing.
import json { Json, RawJson }
import server/db { Tx }
import server/http { SignedIn }
import server/verbs { Verbs }
import ./access { Record }
import ./audits { WhatIf }
import ./completions
import ./courses
import ./enrollment
import ./equivalences
import ./exceptions
import ./plans
import ./programs
import ./rules/credit { Credits }
import ./rules/days { Day }
import ./rules/forecast { Future, Outlook }
import ./rules/plan { CarriedOut, Ignored }
import ./rules/rights { Catalog }

pub fn add_routes(edit router: http.Router<Text>) {
  // It's as much work as an audit on each of 21 days, under up to 20 more catalogs.
  router.with(http.Options { time_limit: 10m, memory: 1 << 30 }, slow => {
    slow.read("GET /students/:id/forecast", show_forecast)
  })
}

data Loaded { future: Future, days: List<Day>, ignored: List<Ignored> }

data Report is Json {
  student_id: Int,
  program: Text,
  on: Day,
  credits_earned: Credits,
  ignored: List<Ignored>,
  catalogs: List<Outlook>,
}

fn Report.new(student_id: Int, program: Str, on: Day, loaded: Loaded) -> Report {
  claim result.student_id == student_id and result.program == program and result.on == on
  claim result.ignored == loaded.ignored
  claim identical(result.catalogs, loaded.future.outlooks(loaded.days))
  claim result.credits_earned == loaded.future.credits_earned(loaded.days[loaded.days.size - 1])

  outlooks = loaded.future.outlooks(loaded.days)
  credits_earned = loaded.future.credits_earned(loaded.days[loaded.days.size - 1])
  Report { student_id, program, on, credits_earned, ignored: loaded.ignored, catalogs: outlooks }
}

fn show_forecast(
  caller: SignedIn<Text>,
  request: http.Request,
  id: Int,
  what_if: WhatIf,
) -> RawJson {
  claim before access.open_record(_, _, opened) { opened == id }

  // The reply is the report on what was loaded, under the program and from the day that were asked
  // for.
  claim if succeeds {
    any load(_, _, program, on) returned loaded {
      identical(result, json.encode_raw(Report(id, program, on, loaded)))
        and (if what_if.on is some(day) { on == day })
        and (if what_if.program is some(other) { program == other })
    }
  }

  (program, on, loaded) = db.snapshot(tx => {
    record = access.open_record(edit tx, caller, id)
    (program, on) = what_if.program_and_day(edit tx, record)
    (program, on, load(edit tx, record, program, on))
  })

  reply = request.compute(() => json.encode_raw(Report(id, program, on, loaded)))
  prove identical(reply, json.encode_raw(Report(id, program, on, loaded)))

  reply
}

fn load(edit tx: Tx, record: Record, program: Str, on: Day) -> Loaded {
  // The records are those that were read, once the plan that was read is carried out.
  claim if succeeds {
    any plan.carry_out(planned, calendar, saved, day) returned done {
      day == on
        and (any plans.plan_of(_, _) returned found { found == planned })
        and (any enrollment.calendar_of(_, _) returned found { found == calendar })
        and (any completions.history_of(_, _, _) returned found { found == saved })
        and result.future.terms == done.terms
        and result.future.history == done.history
        and result.ignored == done.ignored
        and result.days == plan.days_tried(planned, on)
    }
  }

  // It loads the requirements of each catalog that the student may use on any day tried.
  claim if succeeds {
    any programs.requirements_of(_, asked, years) returned found {
      asked == program
        and identical(found, result.future.requirements)
        and every catalog in result.future.catalogs {
          every day in result.days {
            if rights.may_use(catalog, result.future.terms, day) { years.has(catalog.year) }
          }
        }
    }
  }

  planned = plans.plan_of(edit tx, record)
  saved = completions.history_of(edit tx, record, planned.flat_map(term => copy term.courses))
  CarriedOut { terms, history, ignored } =
    plan.carry_out(planned, enrollment.calendar_of(edit tx, record), saved, on)

  days = plan.days_tried(planned, on)
  catalogs = tx.all<Catalog>("select * from {access.catalogs()}")
  usable = catalogs.filter(catalog => days.any(day => rights.is_usable(catalog, terms, day)))
  links = equivalences.reached_from(edit tx, history.rows.map(row => copy row.course))
  future = Future {
    terms,
    catalogs,
    requirements: programs.requirements_of(edit tx, program, usable.map(catalog => catalog.year)),
    history,
    exceptions: exceptions.exceptions_in(edit tx, record, program),
    repeatable: courses.repeatable(edit tx),
    links,
  }

  Loaded { future, days, ignored }
}
