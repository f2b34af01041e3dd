import random
import ./credit { CreditChange, Credits }
import ./days { day }
import ./degree { ModelCourse, ModelNeed, letters }
import ./earned
import ./equivalence { Equivalence }
import ./history { ChangeOf, History, Stored }
import ./placement { transcript }
import ./requirement { Exception, Requirement, completed, needing }
import ./rights { Term }
import ./origin

// Three catalogs of 100 days each, and a student who enrolled under each and then stopped.
fn three_years() -> Records {
  Records {
    terms: [
      Term { code: "A", starts_on: 100, is_required: true, status: :enrolled },
      Term { code: "B", starts_on: 200, is_required: true, status: :enrolled },
      Term { code: "C", starts_on: 300, is_required: true, status: :enrolled },
      Term { code: "D", starts_on: 400, is_required: true, status: none },
    ],
    catalogs: [
      Catalog { year: 2024, starts_on: 100, ends_on: 199, usable_until: 350 },
      Catalog { year: 2025, starts_on: 200, ends_on: 299, usable_until: 900 },
      Catalog { year: 2026, starts_on: 300, ends_on: 399, usable_until: 900 },
    ],
    requirements: [
      needing("x", :courses(1), ["A"]),
      needing("y", :courses(1), ["B"]),
      Requirement { ..needing("x", :courses(1), ["C"]), catalog: 2025 },
      Requirement { ..needing("y", :courses(1), ["B"]), catalog: 2025 },
    ],
    history: History { rows: [], changes: [] },
    exceptions: [],
    repeatable: Set(),
    links: [],
  }
}

// That student's options, if they passed B and C.
fn options_on(on: Day) -> Options {
  options(three_years(), transcript([completed(1, ["B"]), completed(2, ["C"])]), on)
}

test "each open catalog gets an audit of its own, and its own last day" {
  [first, second] = options_on(300).available else panic("two have the program")
  expect not first.audit.is_complete and first.usable_until == 350 and first.missed_term is none
  expect second.audit.is_complete and second.usable_until == 399 and second.missed_term == "D"
}

test "a catalog that was earned and can't be used comes with the reason" {
  reasons = options_on(351).unavailable.map(lost => (lost.catalog, lost.reason))
  expect reasons == [(2024, :time_limit), (2026, :program_not_offered)]

  after_the_break = options_on(400)
  expect after_the_break.available.is_empty()
  expect after_the_break.unavailable[1].reason == :break_in_enrollment
}

// This takes the model in degree.tests back to the saved records, where what a course counts as is
// still to be worked out. A link covers the courses of these years.
data ModelLink { from: Str, to: Str, first_year: Int? = none, last_year: Int? = none }

data ModelRecord { courses: List<ModelCourse>, links: List<ModelLink>, repeatable: List<Str> }

// A course's term starts on January 10 of its year, and each is taken once in a year at most.
fn draw_record(edit rng: random.Rng) -> ModelRecord {
  var links = List<ModelLink>()
  for _ in 0..rng.below(6) {
    at = rng.below(5)
    link = ModelLink { from: letters[at], to: letters[(at + 1 + rng.below(4)) % 5] }
    year = 2023 + rng.below(5)
    match rng.below(5) {
      0 => links.append(renumbered(link.from, link.to, year))
      1 => links.push(ModelLink { ..link, first_year: year, last_year: year + rng.below(3) })
      else => links.push(link)
    }
  }

  var record = ModelRecord {
    courses: [],
    links,
    repeatable: letters.filter(_ => rng.below(5) == 0),
  }

  for _ in 0..rng.below(7) { record.pass(degree.draw_course(edit rng)) }
  record
}

fn renumbered(from: Str, to: Str, year: Int) -> List<ModelLink> {
  [ModelLink { from, to, last_year: year - 1 }, ModelLink { from: to, to: from, first_year: year }]
}

fn ModelRecord.pass(edit self, take course: ModelCourse) {
  @courses.retain(other => other.letter != course.letter or other.year != course.year)
  @courses.push(course)
}

fn has_chain(from: Str, to: Str, links: [ModelLink]) -> Bool {
  from == to or links.any(first => {
    first.from == from and has_chain(first.to, to, links.filter(link => link.from != from))
  })
}

// Each old code and its new one, where two links have the dates of a renumbering.
fn renumberings_in(links: [ModelLink]) -> List<(Str, Str)> {
  links
    .filter(
      link => link.last_year is some(last) and is_half(link, link.from, link.to, last + 1, links)
    )
    .map(link => (link.from, link.to))
}

// Every chain from the letter that visits none twice, whatever its dates.
fn chains_from(from: Str, links: [ModelLink]) -> List<List<ModelLink>> {
  var chains: List<List<ModelLink>> = [[]]
  onward = links.filter(link => link.to != from)
  for first in links.filter(link => link.from == from) {
    for rest in chains_from(first.to, onward) { chains.push([first] + rest) }
  }

  chains
}

// Whether a course that was taken in this year may follow the chain, in README.md's words.
fn may_follow(chain: [ModelLink], year: Int, links: [ModelLink]) -> Bool {
  all = renumberings_in(links)
  var has_gone_forward = false, has_gone_back = false
  for link in chain {
    is_forward = link.last_year is some(last) and is_half(link, link.from, link.to, last + 1, links)
    is_back = link.first_year is some(first) and is_half(link, link.to, link.from, first, links)
    if is_forward or is_back {
      (was, now) = if is_forward { (link.from, link.to) } else { (link.to, link.from) }
      if all.any(other => (other.0 == was) != (other.1 == now)) {
        if is_forward { has_gone_forward = true } else { has_gone_back = true }
      }
    } else if year < (link.first_year else year) or year > (link.last_year else year) {
      return false
    } else if not has_chain(link.to, link.from, links) {
      (has_gone_forward, has_gone_back) = (false, false)
    }

    if has_gone_forward and has_gone_back { return false }
  }

  true
}

fn is_half(link: ModelLink, was: Str, now: Str, year: Int, links: [ModelLink]) -> Bool {
  pair = renumbered(was, now, year)
  pair.has(link) and pair.all(half => links.has(half))
}

fn model_names(course: ModelCourse, links: [ModelLink]) -> List<Str> {
  var names: List<Str> = [course.letter]
  for chain in chains_from(course.letter, links) {
    last = chain.last() else continue
    if not names.has(last.to) and may_follow(chain, course.year, links) { names.push(last.to) }
  }

  names
}

// The courses, with what each counts as in an audit of these needs.
fn ModelRecord.courses_under(self, needs: [ModelNeed]) -> List<ModelCourse> {
  required = letters.filter(letter => {
    needs.any(need => need.letters.has(letter) and need.leaves_no_choice() and not need.is_waived)
  })

  @courses.map(course => {
    reached = model_names(course, @links)
    equivalents = reached.filter(letter => not required.any(own => {
      reached.has(own) and has_chain(own, letter, @links) and not has_chain(letter, own, @links)
    }))

    ModelCourse { ..course, equivalents }
  })
}

fn ModelRecord.as_saved(self) -> (History, List<Equivalence>) {
  var saved = History { rows: [], changes: [] }
  for id, course in @courses {
    (starts_on, ends_on) = (day("{course.year}-01-10"), day("{course.year}-03-01"))
    saved.rows.push(Stored {
      id: origin.recorded(id),
      course: course.letter,
      term: "{course.year}",
      starts_on,
      ends_on,
    })

    change = CreditChange { effective_on: starts_on, credits: Credits(course.credits) }
    saved.changes.push(ChangeOf { course: course.letter, change })
  }

  links = @links.map(link => Equivalence {
    course: link.from,
    counts_as: link.to,
    taken_from: link.first_year.map(year => day("{year}-01-01")),
    taken_until: link.last_year.map(year => day("{year}-12-31")),
  })

  (saved, links)
}

// The real audits on 2027-03-01, where each program is in a catalog of its own.
fn ModelRecord.audits(self, programs: [List<ModelNeed>]) -> List<Audit> {
  (saved, links) = @as_saved()
  today = day("2027-03-01")
  var records = Records {
    terms: [],
    catalogs: [],
    requirements: [],
    history: saved,
    exceptions: [],
    repeatable: Set.of(@repeatable.map(letter => Text(letter))),
    links,
  }

  for catalog, needs in programs {
    starts_on = Day(catalog)
    records.terms.push(Term { code: "{catalog}", starts_on, is_required: true, status: :enrolled })
    records.catalogs.push(Catalog {
      year: catalog,
      starts_on,
      ends_on: starts_on,
      usable_until: today,
    })

    for wanted in degree.real_requirements(needs) {
      records.requirements.push(Requirement { ..wanted, catalog })
    }

    for exception in degree.real_exceptions(needs) {
      records.exceptions.push(Exception { ..exception, catalog })
    }
  }

  options(records, records.transcript_on(today), today).available.map(option => copy option.audit)
}

test "each catalog's audit agrees with the model, on any equivalences" (seed: u32) {
  var rng = random.new(seed)
  for _ in 0..5 {
    record = draw_record(edit rng)
    programs = List.filled_by(2, _ => {
      List.filled_by(3, _ => degree.draw_need_with_exceptions(edit rng))
    })

    audits = record.audits(programs)
    for at, needs in programs {
      degree.expect_as_model(audits[at], needs, record.courses_under(needs), record.repeatable)
    }
  }
}

// A chain needs six courses to turn between two merges, which is more than an audit's model has.
test "a course counts as what the model says, in a tangle of merges and splits" (seed: u32) {
  var rng = random.new(seed)
  codes: List<Str> = letters + ["F", "G", "H"]
  for _ in 0..10 {
    var record = ModelRecord { courses: [], links: [], repeatable: [] }
    for _ in 0..4 + rng.below(8) {
      (at, year) = (rng.below(8), 2024 + rng.below(3))
      from = codes[at]

      // Most links stay within a group of four, so that those between groups often lead one way.
      near = codes[at / 4 * 4 + (at + 1 + rng.below(3)) % 4]
      match rng.below(10) {
        0 | 1 => record.links.push(ModelLink { from, to: codes[(at + 1 + rng.below(7)) % 8] })
        2 => record.links.push(renumbered(from, near, year)[rng.below(2)])
        3 => record.links.append(nearly_renumbered(from, near, year, edit rng))
        else => record.links.append(renumbered(from, near, year))
      }
    }

    rng.shuffle(edit record.links)
    for letter in codes {
      record.pass(ModelCourse { ..degree.draw_course(edit rng), letter })
    }

    (saved, links) = record.as_saved()
    for at, taken in saved.completions_on(day("2027-03-01"), links) {
      expect taken.names.sorted().join(" ")
        == model_names(record.courses[at], record.links).sorted().join(" ")
    }
  }
}

// One of the four dates isn't a renumbering's.
fn nearly_renumbered(from: Str, to: Str, year: Int, edit rng: random.Rng) -> List<ModelLink> {
  var pair = renumbered(from, to, year)
  edit half = pair[rng.below(2)]
  if rng.below(2) == 0 { half.first_year = year - 1 } else { half.last_year = year }
  pair
}

fn one_of(take listed: List<Str>) -> ModelNeed {
  ModelNeed { letters: listed, in_credits: false, amount: 1, years: none }
}

test "whoever passed the required courses lacks none, unless two lead to each other" (seed: u32) {
  var rng = random.new(seed)
  for _ in 0..10 {
    var record = draw_record(edit rng), required = List<Str>()
    for letter in letters {
      is_another_number = required.any(other => {
        has_chain(letter, other, record.links) and has_chain(other, letter, record.links)
      })

      if is_another_number or rng.below(2) == 0 { continue }
      required.push(letter)
      record.pass(ModelCourse { ..degree.draw_course(edit rng), letter })
    }

    needs = [one_of(letters)] + required.map(letter => one_of([letter]))
    for line in record.audits([needs])[0].requirements[1..] { expect line.remaining == :courses(0) }
  }
}

test "a course earns credit once, under one number or both, whatever is required" (seed: u32) {
  var rng = random.new(seed)
  for _ in 0..10 {
    var record = ModelRecord { ..draw_record(edit rng), repeatable: [] }
    record.links.append(renumbered("A", "B", 2025))
    for letter in ["A", "B"] {
      record.pass(ModelCourse { letter, credits: 3, year: 2023 + rng.below(5) })
    }

    required = letters.filter(_ => rng.below(2) == 0).map(letter => one_of([letter]))
    needs = required + [ModelNeed { ..one_of([]), amount: 9 }]
    counted = record.audits([needs])[0].requirements
      .flat_map(line => { line.courses.map(fit => fit.course.replace("A", "B")) })

    expect Set.of(counted).size == counted.size
  }
}

// The real total at the end of that year.
fn ModelRecord.credits_earned(self, year: Int) -> Credits {
  (saved, links) = @as_saved()
  repeatable = Set.of(@repeatable.map(letter => Text(letter)))
  earned.credits_earned(saved.completions_on(day("{year}-12-31"), links), repeatable, links)
}

fn credits_counted(audit: Audit) -> Credits {
  audit.requirements.sum(line => line.courses.sum(fit => fit.credits))
}

test "a total never falls, and no audit's lines add up to more" (seed: u32) {
  var rng = random.new(seed)
  for _ in 0..5 {
    record = draw_record(edit rng)
    totals = List.filled_by(9, at => record.credits_earned(2019 + at))
    expect totals[0] == 0 and totals.is_sorted()

    drawn = List.filled_by(2, _ => degree.draw_need_with_exceptions(edit rng))
    electives = ModelNeed { ..one_of([]), in_credits: true, amount: 99 }
    for audit in record.audits([drawn + [electives], [electives]]) {
      expect credits_counted(audit) <= totals[8]
    }
  }
}

test "with no courses that lead one way, a total is all that could count as electives" (seed: u32) {
  var rng = random.new(seed)
  for _ in 0..10 {
    var record = draw_record(edit rng)
    record.links =
      record.links.flat_map(link => renumbered(link.from, link.to, 2023 + rng.below(5)))
    electives = ModelNeed { ..one_of([]), in_credits: true, amount: 99 }
    expect record.credits_earned(2027) == credits_counted(record.audits([[electives]])[0])
  }
}

// Either of A's two numbers, in place of A.
fn either_number(letter: Str, edit rng: random.Rng) -> Str {
  if letter == "A" and rng.below(2) == 0 { "A2" } else { letter }
}

test "a renumbering changes no audit or total, whichever number each record uses" (seed: u32) {
  var rng = random.new(seed)
  for _ in 0..10 {
    var record = draw_record(edit rng)

    // Another renumbering of A could make this one a part of a merge or a split.
    for (was, now) in renumberings_in(copy record.links) {
      if was == "A" or now == "A" {
        record.links.retain(link => link.from != now or link.to != was)
      }
    }

    needs = List.filled_by(3, _ => degree.draw_need_with_exceptions(edit rng))
    var changed = copy record, changed_needs = copy needs
    for edit course in changed.courses { course.letter = either_number(course.letter, edit rng) }
    for edit link in changed.links {
      link.from = either_number(link.from, edit rng)
      link.to = either_number(link.to, edit rng)
    }

    for edit need in changed_needs {
      need.letters = need.letters.map(letter => either_number(letter, edit rng))
      need.substitute = need.substitute.map(letter => either_number(letter, edit rng))
      need.extension = need.extension.map(named => (either_number(named.0, edit rng), named.1))
    }

    changed.links.append(renumbered("A", "A2", 2023 + rng.below(6)))
    if record.repeatable.has("A") { changed.repeatable.push("A2") }

    expect changed.credits_earned(2027) == record.credits_earned(2027)
    expect changed.audits([changed_needs])[0].requirements.map(line => line.remaining)
      == record.audits([needs])[0].requirements.map(line => line.remaining)
  }
}

test "each part of a merge or a split earns, and fills no other's requirement" (seed: u32) {
  var rng = random.new(seed)
  for _ in 0..10 {
    var record = ModelRecord { courses: [], links: [], repeatable: [] }

    // A, B and C are each a part of D or of E, and D is a part of E or another number for it.
    (parts, is_merge) = (letters[..3], rng.below(2) == 0)
    for part in letters[..4] {
      whole: Str = if part == "D" or rng.below(2) == 0 { "E" } else { "D" }
      (was, now) = if is_merge { (part, whole) } else { (whole, part) }
      record.links.append(renumbered(was, now, 2023 + rng.below(6)))
    }

    passed = parts.filter(_ => rng.below(3) > 0)
    for letter in passed {
      record.pass(ModelCourse { ..degree.draw_course(edit rng), letter })
    }

    lines = record.audits([parts.map(part => one_of([part]))])[0].requirements
    for at, part in parts {
      expect (lines[at].remaining == :courses(0)) == passed.has(part)
    }

    expect record.credits_earned(2027) == Credits(record.courses.sum(course => course.credits))
  }
}

test "each repeatable course counts wherever it would alone, on any equivalences" (seed: u32) {
  var rng = random.new(seed)
  for _ in 0..10 {
    var record = draw_record(edit rng)
    record.repeatable = record.courses.map(course => course.letter)

    // The need can't be met, so no course is left over.
    needs = [
      ModelNeed { ..degree.draw_need_with_exceptions(edit rng), in_credits: true, amount: 99 },
    ]
    alone = record.courses.map(course => {
      credits_counted(ModelRecord { ..record, courses: [course] }.audits([needs])[0])
    })

    expect credits_counted(record.audits([needs])[0]) == alone.sum()
    expect record.credits_earned(2027) == Credits(record.courses.sum(course => course.credits))
  }
}
