import random
import ./credit { Years }
import ./days { day }
import ./placement { transcript }
import ./requirement { Completion, Exception, approved, completed, needing }

const today = day("2027-03-01")

test "an audit shows what's filled, what remains and what's left to take" {
  requirements = [needing("core", :courses(2), ["A", "B", "C"]), needing("free", :credits(4))]
  student = transcript([completed(1, ["A"]), completed(2, ["X"]), completed(3, ["A"], credits: 2)])
  result = audit(requirements, student, today)

  [core, free] = result.requirements else panic("there's a line for each")
  expect core.remaining == :courses(1) and "{core.options else []}" == `["B", "C"]`
  expect free.remaining == :credits(1) and free.options is none
  expect result.unused.size == 1 and not result.is_complete
}

test "an expired course is shown, and may be taken again" {
  lab = needing("lab", :courses(1), ["A"], years: 1)
  line = audit([lab], transcript([completed(1, ["A"])]), today).requirements[0]
  expect line.courses.is_empty() and line.expired[0].counts_until == day("2025-12-15")
  expect line.options?.size == 1
}

test "a waiver completes a requirement" {
  result = audit([needing("x", :credits(3))], transcript([], [approved(:waiver, "x")]), today)
  expect result.is_complete and result.requirements[0].remaining == :credits(0)
}

// A plain model, written from README.md. Each course is one letter, and may be taken several times.
// A need with no letters takes any course.
pub data ModelNeed {
  letters: List<Str>,
  in_credits: Bool,
  amount: Int,
  years: Years?,
  is_waived: Bool = false,
  substitute: Str? = none,
  extension: (Str, Int)? = none,  // A letter, and the year until which it counts.
}

pub data ModelCourse { letter: Str, credits: Int, year: Int, equivalents: List<Str> = [] }

fn ModelCourse.counts_as(self, letter: Str) -> Bool {
  letter == @letter or @equivalents.has(letter)
}

pub fn ModelNeed.leaves_no_choice(self) -> Bool {
  @letters.size == 1 or (not @letters.is_empty() and not @in_credits and @amount >= @letters.size)
}

fn ModelNeed.accepts(self, course: ModelCourse, year: Int) -> Bool {
  is_listed = @letters.is_empty() or @letters.any(letter => course.counts_as(letter))
  is_recent = year <= course.year + (@years else 100)
  is_extended = @extension is some((letter, until)) and course.counts_as(letter) and year <= until
  is_substitute = @substitute is some(named) and course.counts_as(named)
  (is_listed or is_substitute) and (is_recent or is_extended)
}

// Whether only one of the two may count, as README.md has it.
fn is_retake(one: ModelCourse, other: ModelCourse, needs: [ModelNeed], repeatable: [Str]) -> Bool {
  if repeatable.has(one.letter) and repeatable.has(other.letter) { return false }
  candidates: List<Str> = [one.letter, other.letter] + needs.flat_map(need => copy need.letters)
  candidates.any(letter => {
    one.counts_as(letter) and other.counts_as(letter) and not repeatable.has(letter)
  })
}

// The positions of the needs, in the order that they're filled.
fn model_order(needs: [ModelNeed]) -> List<Int> {
  var no_choice = List<Int>(), other_lists = List<Int>(), any_course = List<Int>()
  for at, need in needs {
    if need.letters.is_empty() {
      any_course.push(at)
    } else if need.leaves_no_choice() {
      no_choice.push(at)
    } else {
      other_lists.push(at)
    }
  }

  no_choice + other_lists + any_course
}

// The least that can remain of each requirement, earliest first, on March 1 of `year`.
fn least_remaining(
  needs: [ModelNeed],
  courses: [ModelCourse],
  repeatable: [Str],
  year: Int,
) -> List<Int> {
  first =
    courses.first() else return needs.map(need => if need.is_waived { 0 } else { need.amount })
  others = courses[1..].filter(other => not is_retake(first, other, needs, repeatable))
  var best = least_remaining(needs, courses[1..], repeatable, year)
  for at, need in needs {
    if not need.accepts(first, year) { continue }
    var rest = copy needs
    rest[at].amount = max(need.amount - if need.in_credits { first.credits } else { 1 }, 0)
    found = least_remaining(rest, others, repeatable, year)
    if found < best { best = found }
  }

  best
}

pub const letters: List<Str> = ["A", "B", "C", "D", "E"]

// Half have a long list, and the others have up to two letters. Nobody takes Z.
fn draw_need(edit rng: random.Rng) -> ModelNeed {
  var listed: List<Str> = ["Z"] + letters.filter(_ => rng.below(3) > 0)
  if rng.below(2) == 0 {
    rng.shuffle(edit listed)
    listed.truncate(rng.below(3))
  }

  in_credits = rng.below(2) == 0
  amount = 1 + rng.below(if in_credits { 7 } else { 3 })
  ModelNeed { letters: listed, in_credits, amount, years: Years.of(rng.below(5)) }
}

pub fn draw_course(edit rng: random.Rng) -> ModelCourse {
  ModelCourse { letter: letters[rng.below(5)], credits: rng.below(5), year: 2023 + rng.below(5) }
}

pub fn draw_need_with_exceptions(edit rng: random.Rng) -> ModelNeed {
  var need = draw_need(edit rng)
  need.is_waived = rng.below(8) == 0
  if rng.below(3) == 0 { need.substitute = letters[rng.below(5)] }
  if rng.below(3) == 0 {
    need.extension = (letters[rng.below(5)], 2026 + rng.below(6))
  }

  need
}

pub fn real_requirements(needs: [ModelNeed]) -> List<Requirement> {
  List.filled_by(needs.size, at => {
    need = needs[at]
    amount: Amount = if need.in_credits {
      :credits(Credits(need.amount))
    } else {
      :courses(need.amount)
    }

    needing("r{at}", amount, need.letters, need.years)
  })
}

pub fn real_exceptions(needs: [ModelNeed]) -> List<Exception> {
  var exceptions = List<Exception>()
  for at, need in needs {
    code = "r{at}"
    if need.is_waived { exceptions.push(approved(:waiver, code)) }
    if need.substitute is some(letter) {
      exceptions.push(approved(:substitution, code, Text(letter)))
    }

    if need.extension is some((letter, until)) {
      exceptions.push(approved(:extension, code, Text(letter), day("{until}-03-01")))
    }
  }

  exceptions
}

fn real_audit(needs: [ModelNeed], courses: [ModelCourse], repeatable: [Str]) -> Audit {
  var student = transcript([], real_exceptions(needs))
  student.repeatable.extend(repeatable.map(letter => Text(letter)))
  student.completions = List.filled_by(courses.size, id => {
    course = courses[id]
    names: List<Str> = [course.letter] + course.equivalents
    completed(id, names, "{course.year}-03-01", Credits(course.credits))
  })

  audit(real_requirements(needs), student, today)
}

pub fn expect_as_model(
  result: Audit,
  needs: [ModelNeed],
  courses: [ModelCourse],
  repeatable: [Str],
) {
  order = model_order(needs)
  in_order = order.map(at => needs[at])
  least = least_remaining(in_order, courses, repeatable, 2027)
  expect result.is_best_match and result.is_complete == (least.sum() == 0)
  for turn, at in order {
    expect result.requirements[at].remaining.units()
      == least[turn] * if needs[at].in_credits { 100 } else { 1 }
  }

  last_year = [2027, 2028, 2029, 2030, 2031].first_where(
    year => least_remaining(in_order, courses, repeatable, year + 1) != least
  )
  expect result.progress_holds_until == last_year.map(year => day("{year}-03-01"))
}

test "an audit leaves as little as any arrangement, and says when more will remain" (seed: u32) {
  var rng = random.new(seed)
  for _ in 0..10 {
    needs = List.filled_by(3, _ => draw_need(edit rng))
    courses = List.filled_by(rng.below(7), _ => draw_course(edit rng))
    expect_as_model(real_audit(needs, courses, []), needs, courses, [])
  }
}

test "so it does with equivalences, exceptions and repeatable courses" (seed: u32) {
  var rng = random.new(seed)
  for _ in 0..10 {
    needs = List.filled_by(3, _ => draw_need_with_exceptions(edit rng))

    // Equivalences are dated, so two attempts under one letter may count as different courses.
    courses = List.filled_by(rng.below(7), _ => {
      ModelCourse { ..draw_course(edit rng), equivalents: letters.filter(_ => rng.below(6) == 0) }
    })

    repeatable = letters.filter(_ => rng.below(4) == 0)
    expect_as_model(real_audit(needs, courses, repeatable), needs, courses, repeatable)
  }
}
