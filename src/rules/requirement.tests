import ./days { day }

pub fn completed(
  id: Int,
  names: [Str],
  ended: Str = "2024-12-15",
  credits: Credits = 3,
) -> Completion {
  Completion {
    id: origin.recorded(id),
    course: names[0],
    term: ended,
    term_ends_on: day(ended),
    credits,
    names: names.map(name => Text(name)),
  }
}

// A requirement of the catalog of 2024. With no list, it takes any course.
pub fn needing(code: Str, need: Amount, listed: [Str] = [], years: Years? = none) -> Requirement {
  courses: Set<Text>? = if listed.is_empty() {
    none
  } else {
    Set.of(listed.map(name => Text(name)))
  }

  Requirement { catalog: 2024, code, title: code, need, courses, max_age_years: years }
}

pub fn approved(
  kind: ExceptionKind,
  requirement: Str,
  course: Text? = none,
  until: Day? = none,
) -> Exception {
  Exception { catalog: 2024, requirement, kind, course, counts_until: until }
}

test "a course fits under its own number or an equivalent one" {
  intro = needing("intro", :courses(1), ["CS110"])
  expect intro.fit(completed(1, ["CS110", "CS101"]), []) is some(fit) and fit.counts_as is none
  expect intro.fit(completed(1, ["CS101", "CS110"]), []) is some(old_fit)
    and old_fit.counts_as == "CS110"
  expect intro.fit(completed(1, ["ART1"]), []) is none
  expect needing("free", :credits(9)).fit(completed(1, ["ART1"]), []) is not none
}

test "an exception is for one requirement of one catalog" {
  (intro, art) = (needing("intro", :courses(1), ["CS110"]), completed(1, ["ART1"]))
  swap = approved(:substitution, "intro", "ART1")
  expect intro.fit(art, [swap]) is some(fit) and fit.is_substitute
  expect intro.fit(art, [Exception { ..swap, catalog: 2025 }]) is none
  expect intro.fit(art, [approved(:substitution, "other", "ART1")]) is none
  expect intro.is_waived([approved(:waiver, "intro")]) and not intro.is_waived([swap])
}

test "credit counts through its last day, which an extension can only put off" {
  (lab, taken) = (needing("lab", :courses(1), ["BIO1"], years: 2), completed(1, ["BIO1"]))
  fit = lab.fit(taken, []) else panic("it's listed")
  expect fit.counts_on(day("2026-12-15")) and not fit.counts_on(day("2026-12-16"))

  (asked, given) = each(("2028-01-01", "2028-01-01"), ("2025-01-01", "2026-12-15"))
  extended = lab.fit(taken, [approved(:extension, "lab", "BIO1", day(asked))])
  expect extended?.counts_until == day(given)
}

test "what remains is never negative" {
  fit = needing("free", :credits(4)).fit(completed(1, ["ART1"]), []) else panic("any course fits")
  expect Amount.credits(4).less([fit]) == :credits(1)
  expect Amount.credits(4).less([fit, fit]) == :credits(0)
  expect Amount.courses(3).less([fit]) == :courses(2)
}

expect json.encode(Amount.credits(4.5)) == `{"credits":4.50}`
