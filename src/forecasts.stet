// The forecast. Like an audit, it's worked out each time it's asked for, and saves nothing.
import json { Json, RawJson }
import server/db { Tx }
import server/http { SignedIn }
import server/verbs { Verbs }
import ./access { Record }
import ./audits { WhatIf }
import ./completions
import ./enrollment
import ./loader
import ./plans
import ./rules/credit { Credits }
import ./rules/days { Day }
import ./rules/forecast { Outlook }
import ./rules/plan { CarriedOut, Ignored }
import ./rules/records { Records }

pub fn add_routes(edit router: http.Router<Text>) {
  // It's as much work as an audit on each of 21 days, under up to 20 more catalogs.
  router.with(http.Options { time_limit: 10m, memory: 1 << 30 }, slow => {
    slow.read("GET /students/:id/forecast", show_forecast)
  })
}

// The records once the plan is carried out, the days to try, and the planned courses left out.
data AsPlanned { records: Records, days: List<Day>, ignored: List<Ignored> }

data Report is Json {
  student_id: Int,
  program: Text,
  on: Day,
  credits_earned: Credits,
  ignored: List<Ignored>,
  catalogs: List<Outlook>,
}

fn Report.new(student_id: Int, program: Str, on: Day, planned: AsPlanned) -> Report {
  claim result.student_id == student_id and result.program == program and result.on == on
  claim result.ignored == planned.ignored
  claim identical(result.catalogs, forecast.outlooks(planned.records, planned.days))
  claim result.credits_earned
    == forecast.credits_earned(planned.records, planned.days[planned.days.size - 1])

  outlooks = forecast.outlooks(planned.records, planned.days)
  credits_earned = forecast.credits_earned(planned.records, planned.days[planned.days.size - 1])
  Report { student_id, program, on, credits_earned, ignored: planned.ignored, catalogs: outlooks }
}

fn show_forecast(
  caller: SignedIn<Text>,
  request: http.Request,
  id: Int,
  what_if: WhatIf,
) -> RawJson {
  claim before access.open_record(_, _, opened) { opened == id }

  // The reply is the report on what was loaded, under the program and from the day that were asked
  // for.
  claim if succeeds {
    any records_as_planned(_, _, program, on) returned planned {
      identical(result, json.encode_raw(Report(id, program, on, planned)))
        and (if what_if.on is some(day) { on == day })
        and (if what_if.program is some(other) { program == other })
    }
  }

  (program, on, planned) = db.snapshot(tx => {
    record = access.open_record(edit tx, caller, id)
    (program, on) = what_if.program_and_day(edit tx, record)
    (program, on, records_as_planned(edit tx, record, program, on))
  })

  reply = request.compute(() => json.encode_raw(Report(id, program, on, planned)))
  prove identical(reply, json.encode_raw(Report(id, program, on, planned)))

  reply
}

fn records_as_planned(edit tx: Tx, record: Record, program: Str, on: Day) -> AsPlanned {
  // The records are those that were read, once the plan that was read is carried out.
  claim if succeeds {
    any plan.carry_out(planned, calendar, saved, day) returned done {
      day == on
        and (any plans.plan_of(_, _) returned found { found == planned })
        and (any enrollment.calendar_of(_, _) returned found { found == calendar })
        and (any completions.history_of(_, _, _) returned found { found == saved })
        and result.records.terms == done.terms
        and result.records.history == done.history
        and result.ignored == done.ignored
        and result.days == plan.days_tried(planned, on)
    }
  }

  // The rest is loaded for that program, and for each day tried.
  claim if succeeds {
    any loader.load(_, _, asked, _, _, days) returned records {
      asked == program and days == result.days and identical(records, result.records)
    }
  }

  planned = plans.plan_of(edit tx, record)
  saved = completions.history_of(edit tx, record, planned.flat_map(term => copy term.courses))
  CarriedOut { terms, history, ignored } =
    plan.carry_out(planned, enrollment.calendar_of(edit tx, record), saved, on)

  days = plan.days_tried(planned, on)
  AsPlanned { records: loader.load(edit tx, record, program, terms, history, days), days, ignored }
}
