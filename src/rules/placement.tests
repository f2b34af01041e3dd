import random
import ./credit { Credits, Years }
import ./days { day }
import ./requirement { Amount, approved, completed, needing }

const today = day("2027-03-01")

pub fn transcript(
  take completions: List<Completion>,
  take exceptions: List<Exception> = [],
) -> Transcript {
  Transcript { completions, exceptions, repeatable: Set() }
}

fn placed(requirements: [Requirement], student: Transcript) -> List<Int?> {
  placement = place(requirements, student, today)
  student.completions.map(completion => placement.requirement_of.get(completion.id))
}

test "a retaken course is placed once, by its attempt with the most credits" {
  student = transcript([completed(1, ["A"], credits: 3), completed(2, ["A"], credits: 4)])
  expect placed([needing("x", :credits(8)), needing("y", :courses(1))], student) == [none, some(0)]
}

test "a waived requirement leaves its course for another" {
  requirements = [needing("x", :courses(1), ["A"]), needing("y", :credits(3))]
  expect placed(requirements, transcript([completed(1, ["A"])], [approved(:waiver, "x")]))
    == [some(1)]
}

test "expired credit goes where age doesn't matter" {
  requirements = [needing("x", :courses(1), ["A"], years: 1), needing("y", :credits(3))]
  expect placed(requirements, transcript([completed(1, ["A"], "2026-03-01")])) == [some(0)]
  expect placed(requirements, transcript([completed(1, ["A"], "2026-02-28")])) == [some(1)]
}

test "the newest course goes where age matters" {
  requirements = [needing("x", :courses(1), years: 5), needing("y", :courses(2))]
  student = transcript([
    completed(1, ["A"], "2023-05-15"),
    completed(2, ["B"], "2026-05-15"),
    completed(3, ["C"], "2024-05-15"),
  ])

  expect placed(requirements, student) == [some(1), some(0), some(1)]
}

test "a search that stops early doesn't spend a required course to make progress last longer" {
  requirements = [
    needing("lessons", :credits(3), ["A"], years: 2),
    needing("recital", :courses(1), ["A"], years: 2),
    needing("free", :credits(3)),
  ]

  completions = [completed(1, ["A"], "2025-05-15", credits: 1), completed(2, ["A"], "2026-05-15")]
  student = Transcript { ..transcript(completions), repeatable: Set.of([Text("A")]) }
  placement = place(requirements, student, today, steps: 0)
  expect not placement.is_best and misspent(requirements, student, placement) == []
}

test "a record with too many groupings to try isn't said to be placed at its best" {
  (count, is_best) = each((4, true), (5, false))
  names = retakes.standing_for_two(count)
  student = transcript(List.filled_by(names.size, id => completed(id, names[id])))
  placement = place([needing("free", :courses(100))], student, today)
  expect placement.is_best == is_best and placement.requirement_of.size == 2 * count
}

const codes: List<Str> = ["A", "B", "C", "D"]

fn draw_code(edit rng: random.Rng) -> Str { codes[rng.below(codes.size)] }

fn draw_amount(edit rng: random.Rng) -> Amount {
  if rng.below(2) == 0 { :credits(Credits(1 + rng.below(7))) } else { :courses(1 + rng.below(3)) }
}

fn draw_program(edit rng: random.Rng) -> List<Requirement> {
  List.filled_by(2 + rng.below(4), at => {
    need = draw_amount(edit rng)
    listed = List.filled_by(rng.below(4), _ => draw_code(edit rng))
    needing("r{at}", need, listed, Years.of(rng.below(5)))
  })
}

// It has retakes, repeatable courses, equivalences, old credit and each kind of exception.
fn draw_transcript(edit rng: random.Rng) -> Transcript {
  completions = List.filled_by(rng.below(9), id => {
    names = List.filled_by(if rng.below(6) == 0 { 2 } else { 1 }, _ => draw_code(edit rng))
    completed(id, names, "{2023 + rng.below(5)}-03-01", Credits(rng.below(5)))
  })

  exceptions = List.filled_by(rng.below(3), _ => {
    (requirement, course) = ("r{rng.below(5)}", Text(draw_code(edit rng)))
    match rng.below(3) {
      0 => approved(:waiver, requirement)
      1 => approved(:substitution, requirement, course)
      else => approved(:extension, requirement, course, day("2029-01-01"))
    }
  })

  repeatable = Set.of(codes.filter(_ => rng.below(2) == 0).map(code => Text(code)))
  Transcript { completions, exceptions, repeatable }
}

// Whether a student could meet it and leave out a course that it accepts, as README.md counts that.
fn offers_a_choice(wanted: Requirement) -> Bool {
  listed = wanted.courses else return true
  match wanted.need {
    :courses(count) => count < listed.size
    :credits(_) => listed.size > 1
  }
}

// The ids of the courses that fill a choice, though a requirement that leaves none lacks them.
fn misspent(
  requirements: [Requirement],
  student: Transcript,
  placement: Placement,
) -> List<CompletionId> {
  var ids = List<CompletionId>()
  for position, wanted in requirements {
    if offers_a_choice(wanted) or wanted.is_waived(student.exceptions) { continue }
    fits = student.completions.filter_map(taken => wanted.fit(taken, student.exceptions))
    remaining =
      wanted.need.less(fits.filter(fit => placement.requirement_of.get(fit.id) == position))
    for fit in fits {
      holder = placement.requirement_of.get(fit.id) else continue
      would_help = fit.counts_on(today) and remaining.less([fit]) != remaining
      if would_help and offers_a_choice(requirements[holder]) { ids.push(fit.id) }
    }
  }

  ids
}

test "no course fills a choice while a requirement that leaves none lacks it" (seed: u32) {
  var rng = random.new(seed)
  for _ in 0..20 {
    (requirements, student) = (draw_program(edit rng), draw_transcript(edit rng))
    expect misspent(requirements, student, place(requirements, student, today)) == []
  }
}

// Swaps only miss the best use of required courses when those differ in credits. So here several
// requirements want one repeatable course, which was taken for different credits in different
// years.
test "no required course fills a choice, wherever the search stops" (seed: u32) {
  var rng = random.new(seed)
  for _ in 0..100 {
    var requirements = [needing("free", :credits(9))] + List.filled_by(2 + rng.below(2), at => {
      needing("r{at}", draw_amount(edit rng), ["A"], years: 4)
    })

    rng.shuffle(edit requirements)
    completions = List.filled_by(2 + rng.below(5), id => {
      completed(id, ["A"], "{2023 + rng.below(5)}-03-01", Credits(1 + rng.below(4)))
    })

    student = Transcript { ..transcript(completions), repeatable: Set.of([Text("A")]) }
    placement = place(requirements, student, today, steps: rng.below(50))
    expect misspent(requirements, student, placement) == []
  }
}
