import keys { KeyChecks }
import random
import server/scenarios { Reply }
import ./main { Person, registrar, test_keys, with_server }
import ./students
import ./catalogs
import ./programs { electives, listing, only }
import ./courses
import ./equivalences
import ./exceptions

with scenarios, Keys, KeyChecks = test_keys()

const lab: Str =
  `{"code":"lab","title":"Lab","need":{"courses":1},"courses":["BIO1"],"max_age_years":3}`

// Today is 2027-03-01. CS101 became CS110 in the catalog of 2025, and the catalog of 2026 added a
// lab whose credit expires. Ann began in 2023, and took the year after that as approved leave.
pub fn set_up_ann() -> (Person, Person) {
  for code in ["CS101", "CS110", "BIO1", "ART1"] { courses.add(code) }
  expect equivalences.renumber("CS101", "CS110", "2025-08-01").status() == 201
  for year in 2022..=2027 {
    catalogs.add(year)
    enrollment.add_academic_year(year)
    intro = programs.intro.replace("CS101", if year < 2025 { "CS101" } else { "CS110" })
    requirements: List<Str> = if year < 2026 { [intro, programs.free] } else { [intro, lab] }
    expect programs.put(year, requirements).status() == 204
  }

  (ann, ada) = students.add("ann")
  for term in ["2023FA", "2024SP", "2025FA", "2026SP", "2026FA", "2027SP"] {
    expect enrollment.put(ann.id, term).status() == 204
  }

  for term in ["2024FA", "2025SP"] {
    expect enrollment.put(ann.id, term, "approved_leave").status() == 204
  }

  for (term, course) in [("2023FA", "CS101"), ("2023FA", "BIO1"), ("2026FA", "ART1")] {
    expect completions.put(ann.id, term, course).status() == 204
  }

  (ann, ada)
}

fn audit(student: Person, query: Str = "") -> Reply {
  student.client.get("/students/{student.id}/audit{query}")
}

// Each available catalog, and whether it's complete.
fn summary(report: Reply) -> Text {
  List
    .filled_by(report.int_at("available.size"), at => {
      is_complete = report.json_at("available.{at}.audit.is_complete") == "true"
      "{report.int_at("available.{at}.catalog")} {if is_complete { "done" } else { "open" }}"
    })
    .join(", ")
}

test "a student is audited through leave, a renumbering and expired credit" {
  with_server(() => {
    (ann, _) = set_up_ann()
    report = audit(ann)
    expect report.text_at("on") == "2027-03-01"
    expect summary(report) == "2023 done, 2025 done, 2026 open"
    expect report.text_at("available.1.audit.requirements.0.courses.0.counts_as") == "CS110"

    remaining_lab = "available.2.audit.requirements.1"
    expect report.json_at("{remaining_lab}.remaining") == `{"courses":1}`
    expect report.text_at("{remaining_lab}.expired.0.counts_until") == "2026-12-15"
    expect report.json_at("{remaining_lab}.options") == `["BIO1"]`

    last_good_day = audit(ann, "?on=2026-12-15")
    expect summary(last_good_day) == "2023 done, 2025 done, 2026 done"
    expect last_good_day.text_at("available.2.audit.progress_holds_until") == "2026-12-15"
    expect summary(audit(ann, "?on=2026-12-14")) == "2023 open, 2025 open, 2026 done"
  })
}

test "a break without leave loses the catalogs before it, and no exception brings one back" {
  with_server(() => {
    (ann, ada) = set_up_ann()
    expect exceptions.send(ada.client, ann.id, 2023, "free", exceptions.waiver).status() == 201
    expect registrar().delete("/students/{ann.id}/enrollment/2025SP").status() == 204

    report = audit(ann)
    expect summary(report) == "2025 done, 2026 open"
    expect report.json_at("unavailable")
      == `[{"catalog":2023,"reason":"break_in_enrollment","usable_until":"2025-01-11","missed_term":"2025SP"}]`
  })
}

test "a catalog lasts until the next term without enrollment or leave, or its time limit" {
  with_server(() => {
    (ann, _) = set_up_ann()
    expect audit(ann).text_at("available.0.usable_until") == "2027-08-24"
    expect audit(ann).text_at("available.0.missed_term") == "2027FA"
    expect audit(ann, "?on=2027-08-24").int_at("available.size") == 3
    expect audit(ann, "?on=2027-08-25").int_at("available.size") == 0

    for term in ["2027FA", "2028SP"] {
      expect enrollment.put(ann.id, term, "approved_leave").status() == 204
    }

    expect audit(ann).text_at("available.0.usable_until") == "2029-07-31"
    expect audit(ann, "?on=2029-08-01").text_at("unavailable.0.reason") == "time_limit"
  })
}

test "an exception counts only in its own catalog and program, and for its own student" {
  with_server(() => {
    (ann, ada) = set_up_ann()
    (bo, bea) = students.add("bo")
    expect programs.put(2026, [lab], "BS-BIO").status() == 204
    expect exceptions.send(bea.client, bo.id, 2026, "lab", exceptions.waiver).status() == 201
    expect exceptions.send(ada.client, ann.id, 2027, "lab", exceptions.waiver).status() == 201
    expect summary(audit(ann)) == "2023 done, 2025 done, 2026 open"

    details = each(
      exceptions.waiver,
      `"kind":"substitution","course":"ART1"`,
      `"kind":"extension","course":"BIO1","counts_until":"2027-03-01"`,
    )

    expect exceptions.send(ada.client, ann.id, 2026, "lab", details).status() == 201
    expect summary(audit(ann)) == "2023 done, 2025 done, 2026 done"
    expect summary(audit(ann, "?program=BS-BIO")) == "2026 open"
    expect audit(ann, "?program=BA-ART").status() == 400
    expect bea.client.get("/students/{ann.id}/audit").status() == 404
  })
}

test "an audit follows a chain of numbers, and counts a retake once at its own credits" {
  with_server(() => {
    (ann, _) = set_up_ann()
    courses.add("CS120", "4")
    expect equivalences.renumber("CS110", "CS120", "2026-08-01").status() == 201
    expect courses.set_credits("BIO1", "2026-08-01", "9").status() == 204
    expect completions.put(ann.id, "2026FA", "CS120").status() == 204
    expect registrar().delete("/students/{ann.id}/completions/2026FA/ART1").status() == 204

    // CS120 is CS101 again, so the electives have only BIO1, at the 3 credits that it had.
    report = audit(ann)
    expect report.json_at("available.0.audit.requirements.1.remaining") == `{"credits":1.00}`
    expect report.int_at("available.0.audit.unused.size") == 1

    expect registrar().put("/courses/BIO1", `{"title":"Lab","is_repeatable":true}`).status() == 204
    expect completions.put(ann.id, "2026SP", "BIO1").status() == 204
    expect registrar().delete("/students/{ann.id}/completions/2023FA/CS101").status() == 204
    expect summary(audit(ann)) == "2023 done, 2025 done, 2026 done"
  })
}

// A plain model of the saved records, for what no proof sees: which rows the statements save and
// load. Students, terms and courses are known by their positions.
data Taken { student: Int, term: Int, course: Int }
data Link { course: Int, counts_as: Int, first_term: Int, last_term: Int }

data Model {
  is_on_leave: Map<(Int, Int), Bool> = Map(),  // By student and term. It's false if they enrolled.
  credits: Map<(Int, Int), Int> = Map(),       // By course, and the term from whose first day.
  taken: Set<Taken> = Set(),
  links: List<Link> = [],
}

const term_codes: List<Str> = ["2024FA", "2025SP", "2025FA", "2026SP"]
const term_starts: List<Str> = ["2024-08-25", "2025-01-12", "2025-08-25", "2026-01-12"]

fn Model.credits_in(self, course: Int, term: Int) -> Int? {
  for earlier in reverse 0..=term {
    if @credits.get((course, earlier)) is some(credits) { return credits }
  }

  none
}

fn Model.credits_earned(self, student: Int) -> Int {
  @taken.keys()
    .filter(each => each.student == student)
    .map(each => {
      @credits_in(each.course, each.term) else panic("it had some when it was recorded")
    })
    .sum()
}

fn Model.counts_as_c0(self, taken: Taken) -> Bool {
  var reached = Set.of([taken.course])
  for _ in @links {
    for link in @links {
      if reached.has(link.course) and link.first_term <= taken.term <= link.last_term {
        reached.add(link.counts_as)
      }
    }
  }

  reached.has(0)
}

// The catalogs that a student has once the last term is over.
fn Model.catalogs_of(self, student: Int) -> List<Int> {
  var held = List<Int>()
  for term in 0..term_codes.size {
    match @is_on_leave.get((student, term)) {
      none => held.clear()
      some(false) => _ = held.push_unique(2024 + term / 2)
      some(true) => {}
    }
  }

  held
}

// Makes one drawn change on both the server and the model, which have to agree on refusing it.
fn Model.change(edit self, edit rng: random.Rng, ids: [Int]) {
  (student, term, course) = (rng.below(2), rng.below(4), rng.below(3))
  (id, code, taken) = (ids[student], term_codes[term], Taken { student, term, course })
  is_enrolled = @is_on_leave.get((student, term)) == some(false)
  match rng.below(8) {
    0 => {
      is_graded = @taken.any(each => each.student == student and each.term == term)
      if rng.below(2) == 0 {
        expect (enrollment.put(id, code, "approved_leave").status() == 409) == is_graded
        if not is_graded { @is_on_leave[(student, term)] = true }
      } else {
        status = registrar().delete("/students/{id}/enrollment/{code}").status()
        expect (status == 409) == is_graded
        if not is_graded { _ = @is_on_leave.swap_remove((student, term)) }
      }
    }
    1 => {
      link = Link { course, counts_as: (course + 2) % 3, first_term: term / 2, last_term: term }
      body = json.object()
        .put("course", "C{link.course}")
        .put("counts_as", "C{link.counts_as}")
        .put("taken_from", term_starts[link.first_term])
        .put("taken_until", term_starts[term])
      expect registrar().post("/equivalences", body.finish()).status() == 201
      @links.push(link)
    }
    2 | 3 => {
      (credits, is_correction) = (1 + rng.below(4), rng.below(3) == 0)
      var changed = copy self
      changed.credits[(course, term)] = credits
      is_refused = not is_correction and @taken.any(each => {
        changed.credits_in(each.course, each.term) != @credits_in(each.course, each.term)
      })

      body = json.object().put("credits", credits).put("is_correction", is_correction).finish()
      reply = registrar().put("/courses/C{course}/credits/{term_starts[term]}", body)
      expect reply.status() == if is_refused { 409 } else { 204 }
      if not is_refused { @credits = changed.credits }
    }
    else => {
      is_allowed = is_enrolled and @credits_in(course, term) is not none
      expect completions.put(id, code, "C{course}").status() == if is_allowed { 204 } else { 409 }
      if is_allowed { @taken.add(taken) }
    }
  }
}

// Each course that the audit at this path counts, with its line, its term and its credits.
fn counted(report: Reply, path: Str) -> List<Text> {
  var found = List<Text>()
  for line in ["{path}.requirements.0", "{path}.requirements.1"] {
    for at in 0..report.int_at("{line}.courses.size") {
      fit = "{line}.courses.{at}"
      course = "{report.text_at("{fit}.course")} {report.text_at("{fit}.term")}"
      found.push("{report.text_at("{line}.code")} {course} {report.json_at("{fit}.credits")}")
    }
  }

  found.sorted()
}

test "each audit agrees with a plain model of the records, after any changes" (seed: u32) {
  set_time_limit(120s)
  with_server(() => {
    // Every course is repeatable and neither need can be met, so each completion counts somewhere.
    for course in 0..3 {
      body = `{"title":"A course","is_repeatable":true}`
      expect registrar().put("/courses/C{course}", body).status() == 204
    }

    for year in 2024..=2025 {
      catalogs.add(year)
      enrollment.add_academic_year(year)
      requirements: List<Text> = [listing("c0", :courses(99), ["C0"]), electives(999)]
      expect programs.put(year, requirements.map(each => each[..])).status() == 204
    }

    people = [students.add("ann").0, students.add("bo").0]
    var model = Model {}, rng = random.new(seed)
    for student, person in people {
      for term, code in term_codes {
        expect enrollment.put(person.id, code).status() == 204
        model.is_on_leave[(student, term)] = false
      }
    }

    for _ in 0..40 { model.change(edit rng, people.map(person => person.id)) }

    for student, person in people {
      expected = model.taken.filter_map(each => {
        if each.student != student { return none }
        line = if model.counts_as_c0(each) { "c0" } else { "free" }
        credits =
          model.credits_in(each.course, each.term) else panic("it had some when it was recorded")
        some("{line} C{each.course} {term_codes[each.term]} {credits}.00")
      })

      report = audit(person)
      shown = List.filled_by(
        report.int_at("available.size"),
        at => report.int_at("available.{at}.catalog"),
      )
      expect shown == model.catalogs_of(student)
      expect report.json_at("credits_earned") == "{model.credits_earned(student)}.00"
      for at in 0..shown.size {
        expect counted(report, "available.{at}.audit") == expected.sorted()
      }
    }
  })
}
