// The audit. Nothing of it is stored: it's worked out from the records each time it's asked for.
import json { Json, RawJson }
import server/db { Tx }
import server/http { SignedIn }
import server/verbs { Verbs }
import ./access { Record }
import ./clock
import ./completions
import ./enrollment
import ./inputs { Code }
import ./loader
import ./programs
import ./rules/credit { Credits }
import ./rules/days { Day }
import ./rules/degree
import ./rules/earned
import ./rules/graduation { Available, Options, Unavailable }
import ./rules/records { Records }

pub fn add_routes(edit router: http.Router<Text>) {
  // With a time limit of its own, an audit isn't stopped for the CPU time that it has used in all.
  router.with(http.Options { time_limit: 30s }, slow => {
    slow.read("GET /students/:id/audit", show_audit)
  })
}

// Another day than today, or another program than the student's own.
pub data WhatIf is http.Query { on: Day? = none, program: Code? = none }

pub fn WhatIf.program_and_day(self, edit tx: Tx, record: Record) -> (Text, Day) {
  if @program is some(other) { programs.check_exists(edit tx, other) }
  (Text(@program else record.student.program), @on else clock.today(edit tx))
}

data Report is Json {
  student_id: Int,
  program: Text,
  on: Day,
  credits_earned: Credits,
  available: List<Available>,
  unavailable: List<Unavailable>,
}

fn Report.new(student_id: Int, program: Str, on: Day, records: Records) -> Report {
  claim result.student_id == student_id and result.program == program and result.on == on
  claim identical(
    Options { available: result.available, unavailable: result.unavailable },
    graduation.options(records, records.transcript_on(on), on),
  )

  claim every option in result.available {
    degree.counts_only(option.audit, records.transcript_on(on).completions)
  }

  claim every option in result.available { records.history.has_credits_of(option.audit, on) }

  // The total goes by no program, catalog or exception.
  claim earned.is_total(
    result.credits_earned,
    records.transcript_on(on).completions,
    records.repeatable,
    records.links,
  )

  student = records.transcript_on(on)
  Options { available, unavailable } = graduation.options(records, student, on)
  credits_earned = earned.credits_earned(student.completions, records.repeatable, records.links)
  Report { student_id, program, on, credits_earned, available, unavailable }
}

fn show_audit(caller: SignedIn<Text>, request: http.Request, id: Int, what_if: WhatIf) -> RawJson {
  claim before access.open_record(_, _, opened) { opened == id }

  // A plan never changes a real audit.
  claim access.planned_terms never called
  claim access.editable_planned_terms never called

  // The reply is the report on the saved records, under the program and on the day that were asked
  // for.
  claim if succeeds {
    any saved_records(_, _, program, on) returned records {
      identical(result, json.encode_raw(Report(id, program, on, records)))
        and (if what_if.on is some(day) { on == day })
        and (if what_if.program is some(other) { program == other })
    }
  }

  // Each course that it counts has the credits of its term, by the rows that were read.
  claim if succeeds {
    any saved_records(_, _, program, on) returned records {
      if Report(id, program, on, records) returns report {
        identical(result, json.encode_raw(report))
          and any completions.history_of(_, _) returned saved {
            every option in report.available { saved.has_credits_of(option.audit, on) }
          }
      }
    }
  }

  (program, on, records) = db.snapshot(tx => {
    record = access.open_record(edit tx, caller, id)
    (program, on) = what_if.program_and_day(edit tx, record)
    (program, on, saved_records(edit tx, record, program, on))
  })

  // Chains and searches may be long, and the report large. So they're done where they hold up no
  // other request, and after the database's connection has been given back.
  reply = request.compute(() => json.encode_raw(Report(id, program, on, records)))
  prove identical(reply, json.encode_raw(Report(id, program, on, records)))

  reply
}

fn saved_records(edit tx: Tx, record: Record, program: Str, on: Day) -> Records {
  claim if succeeds {
    (any enrollment.calendar_of(_, _) returned terms { terms == result.terms })
      and (any completions.history_of(_, _) returned saved { saved == result.history })
      and any loader.load(_, _, asked, _, _, days) returned records {
        asked == program and days == [on] and identical(records, result)
      }
  }

  terms = enrollment.calendar_of(edit tx, record)
  history = completions.history_of(edit tx, record)
  loader.load(edit tx, record, program, terms, history, [on])
}
