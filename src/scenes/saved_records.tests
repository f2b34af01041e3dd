// A plain model of the saved records, for what no proof sees: which rows the statements save and
// load. Students, terms and courses are known by their positions.
import json
import keys { KeyChecks }
import random
import server/scenarios
import ../completions
import ../enrollment
import ../main { registrar, test_keys, with_server }
import ../programs { electives, listing }
import ../students
import ./replies { Audit, report_of, today }
import ./university { enroll, set_program }

with scenarios, Keys, KeyChecks = test_keys()

data Taken { student: Int, term: Int, course: Int }
data Link { course: Int, counts_as: Int, first_term: Int, last_term: Int }

data Model {
  is_on_leave: Map<(Int, Int), Bool> = Map(),  // By student and term. It's false if they enrolled.
  credits: Map<(Int, Int), Int> = Map(),       // By course, and the term from whose first day.
  taken: Set<Taken> = Set(),
  links: List<Link> = [],
}

const term_codes: List<Str> = ["2024FA", "2025SP", "2025FA", "2026SP"]
const term_starts: List<Str> = ["2024-08-25", "2025-01-12", "2025-08-25", "2026-01-12"]

fn Model.credits_in(self, course: Int, term: Int) -> Int? {
  for earlier in reverse 0..=term {
    if @credits.get((course, earlier)) is some(credits) { return credits }
  }

  none
}

fn Model.credits_earned(self, student: Int) -> Int {
  @taken.keys()
    .filter(each => each.student == student)
    .map(each => {
      @credits_in(each.course, each.term) else panic("it had some when it was recorded")
    })
    .sum()
}

fn Model.counts_as_c0(self, taken: Taken) -> Bool {
  var reached = Set.of([taken.course])
  for _ in @links {
    for link in @links {
      if reached.has(link.course) and link.first_term <= taken.term <= link.last_term {
        reached.add(link.counts_as)
      }
    }
  }

  reached.has(0)
}

// The catalogs that a student has once the last term is over.
fn Model.catalogs_of(self, student: Int) -> List<Int> {
  var held = List<Int>()
  for term in 0..term_codes.size {
    match @is_on_leave.get((student, term)) {
      none => held.clear()
      some(false) => _ = held.push_unique(2024 + term / 2)
      some(true) => {}
    }
  }

  held
}

// Makes one drawn change on both the server and the model, which have to agree on refusing it.
fn Model.change(edit self, edit rng: random.Rng, ids: [Int]) {
  (student, term, course) = (rng.below(2), rng.below(4), rng.below(3))
  (id, code, taken) = (ids[student], term_codes[term], Taken { student, term, course })
  is_enrolled = @is_on_leave.get((student, term)) == some(false)
  match rng.below(8) {
    0 => {
      is_graded = @taken.any(each => each.student == student and each.term == term)
      if rng.below(2) == 0 {
        expect (enrollment.put(id, code, "approved_leave").status() == 409) == is_graded
        if not is_graded { @is_on_leave[(student, term)] = true }
      } else {
        status = registrar().delete("/students/{id}/enrollment/{code}").status()
        expect (status == 409) == is_graded
        if not is_graded { _ = @is_on_leave.swap_remove((student, term)) }
      }
    }
    1 => {
      link = Link { course, counts_as: (course + 2) % 3, first_term: term / 2, last_term: term }
      body = json.object()
        .put("course", "C{link.course}")
        .put("counts_as", "C{link.counts_as}")
        .put("taken_from", term_starts[link.first_term])
        .put("taken_until", term_starts[term])
      expect registrar().post("/equivalences", body.finish()).status() == 201
      @links.push(link)
    }
    2 | 3 => {
      (credits, is_correction) = (1 + rng.below(4), rng.below(3) == 0)
      var changed = copy self
      changed.credits[(course, term)] = credits
      is_refused = not is_correction and @taken.any(each => {
        changed.credits_in(each.course, each.term) != @credits_in(each.course, each.term)
      })

      body = json.object().put("credits", credits).put("is_correction", is_correction).finish()
      reply = registrar().put("/courses/C{course}/credits/{term_starts[term]}", body)
      expect reply.status() == if is_refused { 409 } else { 204 }
      if not is_refused { @credits = changed.credits }
    }
    else => {
      is_allowed = is_enrolled and @credits_in(course, term) is not none
      expect completions.put(id, code, "C{course}").status() == if is_allowed { 204 } else { 409 }
      if is_allowed { @taken.add(taken) }
    }
  }
}

// Each course that the audit counts, with its line, its term and its credits.
fn counted(audit: Audit) -> List<Text> {
  found = audit.requirements.flat_map(line => {
    line.courses.map(each => "{line.code} {each.course} {each.term} {each.credits.text()}")
  })

  found.sorted()
}

test "each audit agrees with a plain model of the records, after any changes" (seed: u32) {
  set_time_limit(120s)
  with_server(() => {
    // Every course is repeatable and neither need can be met, so each completion counts somewhere.
    for course in 0..3 { university.make_repeatable("C{course}") }
    for year in 2024..=2025 {
      university.add_year(year)
      set_program([listing("c0", :courses(99), ["C0"]), electives(999)], year)
    }

    people = [students.add("ann").0, students.add("bo").0]
    var model = Model {}, rng = random.new(seed)
    for student, person in people {
      for term, code in term_codes {
        enroll(person, code)
        model.is_on_leave[(student, term)] = false
      }
    }

    for _ in 0..40 { model.change(edit rng, people.map(person => person.id)) }

    for student, person in people {
      expected = model.taken.filter_map(each => {
        if each.student != student { return none }
        line = if model.counts_as_c0(each) { "c0" } else { "free" }
        credits =
          model.credits_in(each.course, each.term) else panic("it had some when it was recorded")
        some("{line} C{each.course} {term_codes[each.term]} {credits}.00")
      })

      report = report_of(person, on: today)
      expect report.available.map(option => option.catalog) == model.catalogs_of(student)
      expect report.credits_earned.text() == "{model.credits_earned(student)}.00"
      for option in report.available { expect counted(option.audit) == expected.sorted() }
    }
  })
}
