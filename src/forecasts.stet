// The forecast. Like an audit, it's worked out each time it's asked for, and saves nothing.
import json { Json, RawJson }
import server/db { Tx }
import server/http { SignedIn }
import server/verbs { Verbs }
import ./access { Record }
import ./audits { WhatIf }
import ./completions
import ./courses
import ./enrollment
import ./equivalences
import ./exceptions
import ./plans
import ./programs
import ./rules/days { Day }
import ./rules/forecast { Future, Outlook }
import ./rules/plan { CarriedOut, Ignored }
import ./rules/rights { Catalog }

pub fn add_routes(edit router: http.Router<Text>) {
  // It's as much work as an audit on each of 21 days, under up to 20 more catalogs.
  router.with(http.Options { time_limit: 10m, memory: 1 << 30 }, slow => {
    slow.read("GET /students/:id/forecast", show_forecast)
  })
}

data Loaded { future: Future, days: List<Day>, ignored: List<Ignored> }

data Report is Json {
  student_id: Int,
  program: Text,
  on: Day,
  ignored: List<Ignored>,
  catalogs: List<Outlook>,
}

fn Report.new(student_id: Int, program: Str, on: Day, loaded: Loaded) -> Report {
  outlooks = loaded.future.outlooks(loaded.days)
  Report { student_id, program, on, ignored: loaded.ignored, catalogs: outlooks }
}

fn show_forecast(
  caller: SignedIn<Text>,
  request: http.Request,
  id: Int,
  what_if: WhatIf,
) -> RawJson {
  (program, on, loaded) = db.snapshot(tx => {
    record = access.open_record(edit tx, caller, id)
    (program, on) = what_if.program_and_day(edit tx, record)
    (program, on, load(edit tx, record, program, on))
  })

  request.compute(() => json.encode_raw(Report(id, program, on, loaded)))
}

fn load(edit tx: Tx, record: Record, program: Str, on: Day) -> Loaded {
  planned = plans.plan_of(edit tx, record)
  saved = completions.history_of(edit tx, record, planned.flat_map(term => copy term.courses))
  CarriedOut { terms, history, ignored } =
    plan.carry_out(planned, enrollment.calendar_of(edit tx, record), saved, on)

  days = plan.days_tried(planned, on)
  catalogs = tx.all<Catalog>("select * from {access.catalogs()}")
  usable = catalogs.filter(catalog => days.any(day => rights.is_usable(catalog, terms, day)))
  links = equivalences.reached_from(edit tx, history.rows.map(row => copy row.course))
  future = Future {
    terms,
    catalogs,
    requirements: programs.requirements_of(edit tx, program, usable.map(catalog => catalog.year)),
    history,
    exceptions: exceptions.exceptions_in(edit tx, record, program),
    repeatable: courses.repeatable(edit tx),
    links,
  }

  Loaded { future, days, ignored }
}
