// Audits and forecasts, as a client reads them. These types are kept apart from the server's own,
// so that a test fails if a field's name or format changes.
import json { Json, RawJson }
import server/scenarios { Reply }
import ../main { Person }
import ../rules/requirement { Amount }

pub data Report {
  on: Text,
  credits_earned: RawJson,
  available: List<Available>,
  unavailable: RawJson,
}

pub Report is Json

pub data Available { catalog: Int, usable_until: Text, missed_term: Text?, audit: Audit }

pub data Audit is Json {
  is_complete: Bool,
  progress_holds_until: Text?,
  requirements: List<Line>,
  unused: List<Course>,
}

pub data Line {
  code: Text,
  remaining: RawJson,
  courses: List<Course>,
  expired: List<Course>,
  options: RawJson?,
}

pub data Course {
  course: Text,
  term: Text,
  credits: RawJson,
  counts_as: Text?,
  is_substitute: Bool?,
  counts_until: Text?,
}

// It falls between 2026FA and 2027SP.
pub const usual_day: Str = "2027-01-07"

// An empty `on` asks about today, which is 2027-03-01 in every scene.
pub const today: Str = ""

pub fn ask_audit(student: Person, on: Str = usual_day, program: Str = "") -> Reply {
  student.client.get("/students/{student.id}/audit?on={on}&program={program}")
}

pub fn ask_forecast(student: Person, on: Str = usual_day, program: Str = "") -> Reply {
  student.client.get("/students/{student.id}/forecast?on={on}&program={program}")
}

pub fn report_of(student: Person, on: Str = usual_day, program: Str = "") -> Report {
  json.decode<Report>(ask_audit(student, on, program).body)
}

// The audit of a student who holds just the catalog of 2025.
pub fn audit_of(student: Person, on: Str = usual_day, program: Str = "") -> Audit {
  report = report_of(student, on, program)
  expect report.available.map(option => option.catalog) == [2025]
  report.available[0].audit
}

pub fn total_of(student: Person, on: Str = usual_day, program: Str = "") -> Text {
  report_of(student, on, program).credits_earned.json()
}

// Each available catalog, and whether it's complete.
pub fn Report.summary(self) -> Text {
  @available
    .map(option => "{option.catalog} {if option.audit.is_complete { "done" } else { "open" }}")
    .join(", ")
}

// What the student has earned, and what they lack under the catalog of 2025.
pub fn Report.outcome(self) -> Text {
  var words: List<Text> = ["earns {@credits_earned.text()}"]
  words.append(@available[0].audit.lacking())
  if @summary() == "2025 done" { words.push("done") }
  words.join(", ")
}

// Each requirement, with its courses, what remains and its options.
pub fn Audit.lines(self) -> List<Text> {
  @requirements.map(line => {
    options = line.options.map(listed => listed.json()) else "any course"
    "{line.code} has [{codes_of(line.courses)}], lacks {line.remaining.text()} of {options}"
  })
}

// Each requirement of which something remains, and how much.
pub fn Audit.lacking(self) -> List<Text> {
  var found = List<Text>()
  for line in @requirements {
    match line.remaining.decode<Amount>() {
      :courses(count) => if count != 0 { found.push("{line.code} lacks {count}") }
      :credits(credits) => if credits != 0 { found.push("{line.code} lacks {credits}") }
    }
  }

  found
}

pub fn Audit.unused_codes(self) -> Text { codes_of(@unused) }

fn codes_of(courses: [Course]) -> Text { courses.map(each => copy each.course).join(",") }

// Each planned course that a forecast left out, with its term and the reason.
pub fn ignored(forecast: Reply) -> List<Text> {
  List.filled_by(forecast.int_at("ignored.size"), at => {
    ["term", "course", "reason"].map(name => forecast.text_at("ignored.{at}.{name}")).join(" ")
  })
}
