import keys { KeyChecks }
import random
import server/scenarios { Reply }
import ./catalogs
import ./courses
import ./equivalences
import ./exceptions
import ./main { Person, registrar, test_keys, with_server }
import ./programs { electives, listing, only }
import ./scenes/replies { Audit, ask_forecast, ignored }
import ./scenes/university { enroll, make_plan, renumber, set_program, student_who_passed }
import ./students
import ./terms

with scenarios, Keys, KeyChecks = test_keys()

// The program needs A and B in 2025, A, B and C in 2026, and A and C in 2027. The first of those
// catalogs runs out in July 2027. Ann passed A in 2025FA.
fn student_with_three_catalogs() -> (Person, Person) {
  university.set_up("A B C")
  expect catalogs.put(2025, "2025-08-01", "2026-07-31", "2027-07-31").status() == 204
  expect catalogs.put(2026, "2026-08-01", "2027-07-31", "2033-07-31").status() == 204
  expect terms.put("2027SU", "2027-06-01", "2027-07-25", is_required: false).status() == 204
  university.add_year(2027)

  set_program([only("A"), only("B")], year: 2025)
  set_program([only("A"), only("B"), only("C")], year: 2026)
  set_program([only("A"), only("C")], year: 2027)
  student_who_passed("A")
}

// Each catalog's fields in the order written, without its audit.
fn outcomes(report: Reply) -> List<Text> {
  List.filled_by(report.int_at("catalogs.size"), at => {
    path = "catalogs.{at}"
    (fields, audit) = report.json_at(path).cut_text(`"audit":`)
    expect (audit is not none) == fields.contains("audited_on")
    expect report.json_at("{path}.is_best_match") == "true"

    var words: List<Text> = [report.json_at("{path}.catalog")]
    for (name, label) in [
      ("graduates_on", "graduates "),
      ("reason", ""),
      ("usable_until", "until "),
      ("missed_term", "misses "),
      ("audited_on", "audited "),
    ] {
      if fields.contains("\"{name}\"") { words.push(label + report.text_at("{path}.{name}")) }
    }

    words.join(" ")
  })
}

// The audit of the catalog at this position.
fn audit_at(report: Reply, at: Int) -> Audit {
  json.decode<Audit>(report.json_at("catalogs.{at}.audit"))
}

test "a plan finishes each catalog on its own day, earns a new one, and changes no real record" {
  with_server(() => {
    (ann, _) = student_with_three_catalogs()
    paths = ["audit?on=2027-01-07", "audit?on=2027-12-15", "enrollment", "completions"]
    before = paths.map(path => ann.client.get("/students/{ann.id}/{path}").body)
    expect outcomes(ask_forecast(ann)) == [
      "2025 requirements_remain until 2027-01-11 misses 2027SP audited 2027-01-07",
      "2026 requirements_remain until 2027-01-11 misses 2027SP audited 2027-01-07",
    ]

    make_plan(ann, ["2027SP B", "2027FA C"])
    report = ask_forecast(ann)
    expect report.body.starts_with(
      `{"student_id":2,"program":"BS-CS","on":"2027-01-07","credits_earned":9.00,"ignored":[],"catalogs":[`
    )

    expect outcomes(report) == [
      "2025 graduates 2027-05-15 until 2027-07-31 audited 2027-05-15",
      "2026 graduates 2027-12-15 until 2028-01-11 misses 2028SP audited 2027-12-15",
      "2027 graduates 2027-12-15 until 2028-01-11 misses 2028SP audited 2027-12-15",
    ]

    expect report.json_at("catalogs.2.audit.unused")
      == `[{"is_planned":true,"course":"B","term":"2027SP","credits":3.00}]`
    expect report.json_at("catalogs.2.audit.requirements.1.courses")
      == `[{"is_planned":true,"course":"C","term":"2027FA","credits":3.00,"is_substitute":false}]`
    expect report.json_at("catalogs.2.audit.requirements.0.courses")
      == ann.client.get("/students/{ann.id}/audit?on=2027-01-07")
        .json_at("available.0.audit.requirements.0.courses")

    expect paths.map(path => ann.client.get("/students/{ann.id}/{path}").body) == before
  })
}

test "a catalog that runs out before the plan does is audited on its last day tried" {
  with_server(() => {
    (ann, _) = student_with_three_catalogs()
    make_plan(ann, ["2027SP C", "2027FA B"])
    expect outcomes(ask_forecast(ann)) == [
      "2026 graduates 2027-12-15 until 2028-01-11 misses 2028SP audited 2027-12-15",
      "2027 graduates 2027-12-15 until 2028-01-11 misses 2028SP audited 2027-12-15",
      "2025 time_limit until 2027-07-31 audited 2027-05-15",
    ]

    expect audit_at(ask_forecast(ann), 2).lacking() == ["b lacks 1"]

    make_plan(ann, ["2027SP C", "2027SU B"])
    expect outcomes(ask_forecast(ann)) == [
      "2025 graduates 2027-07-25 until 2027-07-31 audited 2027-07-25",
      "2026 graduates 2027-07-25 until 2027-08-24 misses 2027FA audited 2027-07-25",
    ]
  })
}

test "a plan that skips a required term makes a break, unless leave is recorded for it" {
  with_server(() => {
    (ann, _) = student_with_three_catalogs()
    make_plan(ann, ["2027FA B C"])
    expect outcomes(ask_forecast(ann)) == [
      "2027 graduates 2027-12-15 until 2028-01-11 misses 2028SP audited 2027-12-15",
      "2025 break_in_enrollment until 2027-01-11 misses 2027SP audited 2027-01-07",
      "2026 break_in_enrollment until 2027-01-11 misses 2027SP audited 2027-01-07",
    ]

    enroll(ann, "2027SP", "approved_leave")
    expect outcomes(ask_forecast(ann)) == [
      "2026 graduates 2027-12-15 until 2028-01-11 misses 2028SP audited 2027-12-15",
      "2027 graduates 2027-12-15 until 2028-01-11 misses 2028SP audited 2027-12-15",
      "2025 time_limit until 2027-07-31 audited 2027-01-07",
    ]
  })
}

test "a plan doesn't enroll a student in a term of leave, or in one that has begun" {
  with_server(() => {
    (ann, _) = student_with_three_catalogs()
    make_plan(ann, ["2027SP B", "2027FA C"])
    begun = ask_forecast(ann, on: "2027-01-12")
    expect ignored(begun) == ["2027SP B not_enrolled"]
    expect outcomes(begun) == [
      "2027 graduates 2027-12-15 until 2028-01-11 misses 2028SP audited 2027-12-15",
      "2025 break_in_enrollment until 2027-01-11 misses 2027SP",
      "2026 break_in_enrollment until 2027-01-11 misses 2027SP",
    ]

    enroll(ann, "2027SP", "approved_leave")
    on_leave = ask_forecast(ann)
    expect ignored(on_leave) == ["2027SP B not_enrolled"]
      and audit_at(on_leave, 2).lacking() == ["b lacks 1"]
    expect outcomes(on_leave) == [
      "2027 graduates 2027-12-15 until 2028-01-11 misses 2028SP audited 2027-12-15",
      "2025 time_limit until 2027-07-31 audited 2027-05-15",
      "2026 requirements_remain until 2028-01-11 misses 2028SP audited 2027-12-15",
    ]
  })
}

test "credit can expire before the plan ends, and a planned retake replaces it" {
  with_server(() => {
    (ann, _) = student_with_three_catalogs()
    recent = listing("a", :courses(1), ["A"], years: 2)
    set_program([recent, only("B"), only("C")], year: 2026)
    make_plan(ann, ["2027SP B", "2027FA C"])
    expect outcomes(ask_forecast(ann))[1].starts_with("2026 graduates 2027-12-15")

    make_plan(ann, ["2027SP B", "2027FA", "2028SP C"])
    late = ask_forecast(ann)
    expect outcomes(late)[2] == "2026 requirements_remain until 2033-07-31 audited 2028-05-15"
    expect audit_at(late, 2).lacking() == ["a lacks 1"]
    expect late.text_at("catalogs.2.audit.requirements.0.expired.0.course") == "A"

    make_plan(ann, ["2027SP B", "2027FA", "2028SP C A"])
    expect outcomes(ask_forecast(ann))[1]
      == "2026 graduates 2028-05-15 until 2033-07-31 audited 2028-05-15"
  })
}

test "a planned course has its term's credits and equivalences, and a retake counts once" {
  with_server(() => {
    (ann, _) = student_with_three_catalogs()
    for (code, from) in [("B2", "2027-01-01"), ("Z", "2028-01-01")] {
      expect registrar().put("/courses/{code}", `{"title":"New"}`).status() == 204
      expect courses.set_credits(code, from, "4").status() == 204
    }

    renumber("B", "B2", "2027-01-01")
    make_plan(ann, ["2027SP B2 Z A"])
    report = ask_forecast(ann)
    expect ignored(report) == ["2027SP Z no_credits"]
    expect outcomes(report)[0] == "2025 graduates 2027-05-15 until 2027-07-31 audited 2027-05-15"
    expect report.text_at("catalogs.0.audit.requirements.1.courses.0.course") == "B2"
    expect report.text_at("catalogs.0.audit.requirements.1.courses.0.counts_as") == "B"

    set_program([electives(8)], year: 2026, program: "BA-ANY")
    other = ask_forecast(ann, program: "BA-ANY")
    expect other.text_at("program") == "BA-ANY"
    expect other.json_at("catalogs.1.audit.requirements.0.remaining") == `{"credits":1.00}`
    expect outcomes(other) == [
      "2025 program_not_offered",
      "2026 requirements_remain until 2027-08-24 misses 2027FA audited 2027-05-15",
    ]
  })
}

test "a planned course counts on its term's last day, and not once the term has ended" {
  with_server(() => {
    (ann, _) = student_with_three_catalogs()
    enroll(ann, "2027SP")
    make_plan(ann, ["2025FA A", "2027SP B"])
    last_day = ask_forecast(ann, on: "2027-05-15")
    expect ignored(last_day) == ["2025FA A already_completed"]
    expect outcomes(last_day)[0] == "2025 graduates 2027-05-15 until 2027-07-31 audited 2027-05-15"

    next_day = ask_forecast(ann, on: "2027-05-16")
    expect ignored(next_day) == ["2025FA A already_completed", "2027SP B term_ended"]
    expect outcomes(next_day)[0] == "2025 requirements_remain until 2027-07-31 audited 2027-05-16"
  })
}

test "a forecast is for today unless it's asked otherwise, and for those who see the record" {
  with_server(() => {
    ((ann, ada), (bo, bea)) = (student_with_three_catalogs(), students.add("bo"))
    make_plan(ann, ["2027FA B C"])
    path = "/students/{ann.id}/forecast"
    for client in [ann.client, ada.client, registrar()] {
      expect client.get(path).body == ask_forecast(ann, on: "2027-03-01").body
    }

    for other in [bo, bea] { expect other.client.get(path).status() == 404 }
    expect ask_forecast(bo).json_at("catalogs") == "[]"
    expect ask_forecast(ann, on: "soon").status() == 400
      and ask_forecast(ann, program: "NONE").status() == 400
  })
}

// What follows is a plain model. It has the registrar record all that was planned, and reads the
// answer from real audits. So its terms are all over: three a year, from 2020 to 2022.
// Terms are known by their positions.
const term_count = 9
const drawn_courses: List<Str> = ["A", "B", "C", "D"]

const drawn_exceptions: List<Str> = [
  exceptions.waiver,
  `"kind":"substitution","course":"C"`,
  `"kind":"extension","course":"A","counts_until":"2022-08-20"`,
]

fn first_day(term: Int) -> Text { "{2020 + term / 3}-{(1 + term % 3 * 4).zero_pad(2)}-10" }

fn last_day(term: Int) -> Text { "{2020 + term / 3}-{(4 + term % 3 * 4).zero_pad(2)}-20" }

fn draw_courses(edit rng: random.Rng, one_in: Int) -> List<Str> {
  var drawn = drawn_courses.filter(_ => rng.below(one_in) == 0)
  rng.shuffle(edit drawn)
  drawn
}

// Returns a student with no record yet, apart from exceptions.
fn draw_university(edit rng: random.Rng) -> Person {
  for term in 0..term_count {
    expect terms.put("T{term}", first_day(term), last_day(term), rng.below(3) > 0).status() == 204
  }

  for code in drawn_courses {
    body = json.object().put("title", code).put("is_repeatable", rng.below(4) == 0).finish()
    expect registrar().put("/courses/{code}", body).status() == 204
    for from in [first_day(rng.below(2) * rng.below(5)), last_day(rng.below(term_count))] {
      expect courses.set_credits(code, from, "{1 + rng.below(4)}").status() == 204
    }
  }

  renumber("A", "B", first_day(rng.below(term_count)))
  if rng.below(2) == 0 { equivalences.add("C", counts_as: "D") }
  for year in 2020..=2022 {
    limit = "{year + rng.below(3)}-12-31"
    expect catalogs.put(year, "{year}-01-01", "{year}-12-31", limit).status() == 204
    listed = [drawn_courses[rng.below(4)]] + draw_courses(edit rng, one_in: 4)
    core = listing("core", :courses(1), listed, years: 1 + rng.below(2))
    free = electives(1 + rng.below(6))
    if year == 2021 or rng.below(5) > 0 { set_program([core, free], year) }
  }

  (ann, ada) = students.add("ann")
  details = drawn_exceptions[rng.below(drawn_exceptions.size)]
  expect exceptions.send(ada.client, ann.id, 2021, "core", details).status() == 201
  ann
}

// A catalog as an audit or a forecast lists it.
data Listed is Json {
  catalog: Int,
  graduates_on: Text? = none,
  reason: Text? = none,
  usable_until: Text? = none,
  missed_term: Text? = none,
  audited_on: Text? = none,
  audit: RawJson? = none,
}

data RealAudit is Json {
  on: Text,
  credits_earned: RawJson,
  available: List<Listed>,
  unavailable: List<Listed>,
}

fn expected_outlooks(real: [RealAudit]) -> List<Listed> {
  last = real[real.size - 1]
  outlooks = (last.available + last.unavailable).map(at_end => {
    audited = real.filter_map(report => {
      option = try report.available.first_where(each => each.catalog == at_end.catalog)
      some(Listed { ..option, audited_on: report.on })
    })

    if audited.first_where(each => json.encode(each).contains(`"is_complete":true`)) is some(done) {
      return Listed { ..done, graduates_on: done.audited_on }
    }

    Listed {
      ..at_end,
      reason: at_end.reason else "requirements_remain",
      audited_on: audited.last()?.audited_on,
      audit: audited.last()?.audit,
    }
  })

  outlooks.sorted_by(each => (Text(each.graduates_on else "never"), each.catalog))
}

fn completion_ids(student: Person) -> List<Int> {
  saved = student.client.get("/students/{student.id}/completions")
  List.filled_by(saved.int_at("items.size"), at => saved.int_at("items.{at}.id"))
}

test "a forecast is what real audits say once the student has done just as planned" (seed: u32) {
  set_time_limit(120s)
  with_server(() => {
    var rng = random.new(seed)
    ann = draw_university(edit rng)
    now = 1 + rng.below(5)
    on = [last_day(now - 1), last_day(now - 1).replace("-20", "-21"), first_day(now)][rng.below(3)]

    // The record thins out after `on`, and the plan before it.
    var has_status = Set<Int>(), recorded = Set<(Int, Str)>(), planned = Map<Int, List<Str>>()
    for term in 0..term_count {
      (record_chance, plan_chance) = if term < now { (7, 2) } else { (2, 6) }
      if rng.below(8) < plan_chance { planned[term] = draw_courses(edit rng, one_in: 3) }
      if rng.below(8) >= record_chance { continue }
      status = if rng.below(4) == 0 { "approved_leave" } else { "enrolled" }
      enroll(ann, "T{term}", status)
      has_status.add(term)
      for code in draw_courses(edit rng, one_in: 4) {
        if completions.put(ann.id, "T{term}", code).status() == 204 { recorded.add((term, code)) }
      }
    }

    paths = ["audit?on={on}", "audit?on=2023-01-01", "enrollment", "completions"]
    before = paths.map(path => ann.client.get("/students/{ann.id}/{path}").body)
    lines = planned.map((term, codes) => "T{term} {codes.join(" ")}")
    make_plan(ann, lines.reversed().map(line => line[..]))
    (forecast, old_ids) = (ask_forecast(ann, on), completion_ids(ann))
    expect paths.map(path => ann.client.get("/students/{ann.id}/{path}").body) == before

    var days: List<Text> = [on], left_out = List<Text>()
    for term, codes in planned {
      if last_day(term) > on { days.push(last_day(term)) }
      if first_day(term) > on and not has_status.has(term) { enroll(ann, "T{term}") }

      for code in codes {
        if recorded.has((term, code)) {
          left_out.push("T{term} {code} already_completed")
        } else if last_day(term) < on {
          left_out.push("T{term} {code} term_ended")
        } else {
          reply = completions.put(ann.id, "T{term}", code)
          if reply.status() != 204 { left_out.push("T{term} {code} {reply.text_at("code")}") }
        }
      }
    }

    new_ids = completion_ids(ann).filter(id => not old_ids.has(id))
    real = days.map(day => {
      var body = ann.client.get("/students/{ann.id}/audit?on={day}").body
      for id in new_ids { body = body.replace("\"id\":{id},", `"is_planned":true,`) }
      json.decode<RealAudit>(body)
    })

    expect ignored(forecast) == left_out
    expect forecast.json_at("credits_earned") == json.encode(real[real.size - 1].credits_earned)
    expect json.encode(json.decode<List<Listed>>(forecast.json_at("catalogs")))
      == json.encode(expected_outlooks(real))
  })
}
