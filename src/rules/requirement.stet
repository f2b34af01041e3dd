// One requirement of one catalog: which completed courses can count for it, and what remains.
import json { Json }
import sql { Row }
import ./credit { Credits, Years }
import ./days { Day }
import ./origin { CompletionId }

pub type Amount = courses(Int) | credits(Credits)
pub Amount is Json

pub data Requirement {
  catalog: Int,
  code: Text,
  title: Text,
  need: Amount,
  courses: Set<Text>?,  // None takes any course.
  max_age_years: Years?,
}

pub fn Requirement.lists(self, course: Str) -> Bool {
  @courses is some(listed) and listed.has(course)
}

// How much choice a requirement leaves, from least to most.
pub type Freedom = no_choice | from_a_list | any_course

// The rule, for claims: 0 if it leaves no choice, 1 for any other list and 2 if it takes any
// course.
pub spec fn degree_of_choice(requirement: Requirement) -> Int {
  opaque

  listed = requirement.courses else return 2
  match requirement.need {
    :courses(count) => if listed.size != 1 and count < listed.size { 1 } else { 0 }
    :credits(_) => if listed.size != 1 { 1 } else { 0 }
  }
}

// A longer list whose need is in credits is always a choice, even if it takes all of its courses.
pub fn Requirement.freedom(self) -> Freedom {
  claim Int(result) == degree_of_choice(self)

  listed = @courses else return :any_course
  needs_them_all = @need is :courses(count) and count >= listed.size
  if listed.size == 1 or needs_them_all { :no_choice } else { :from_a_list }
}

pub data Completion {
  id: CompletionId,
  course: Text,
  term: Text,
  term_ends_on: Day,
  credits: Credits,
  names: List<Text>,  // The course, and each that it counts as.
}

// A waiver drops the requirement. A substitution lets `course` count for it, and an extension lets
// `course` count until `counts_until`, however old it is. Both cover any course that counts as it.
pub type ExceptionKind = waiver | substitution | extension
pub ExceptionKind is Json
pub ExceptionKind is Row

pub data Exception is Row {
  catalog: Int,
  requirement: Text,
  kind: ExceptionKind,
  course: Text?,
  counts_until: Day?,
}

fn Exception.is_for(self, requirement: Requirement) -> Bool {
  claim if result { @catalog == requirement.catalog }

  @catalog == requirement.catalog and @requirement == requirement.code
}

// A completed course, as it counts for one requirement.
pub data Fit is Json {
  id: CompletionId,
  course: Text,
  term: Text,
  credits: Credits,
  counts_as: Text?,  // The listed course that it stands for, if it isn't listed itself.
  is_substitute: Bool,
  counts_until: Day?,
}

pub fn Fit.counts_on(self, on: Day) -> Bool { on <= (@counts_until else on) }

// For claims. Whether the requirement takes this course, however old it is.
pub spec fn belongs(taken: Completion, requirement: Requirement, exceptions: [Exception]) -> Bool {
  is_listed(taken, requirement)
    or any exception in exceptions { grants(exception, :substitution, taken, requirement) }
}

spec fn is_listed(taken: Completion, requirement: Requirement) -> Bool {
  match requirement.courses {
    none => true
    some(listed) => any name in taken.names { listed.has(name) }
  }
}

// The rule, for claims: whether this course may count for the requirement on that day.
pub spec fn may_count(
  taken: Completion,
  requirement: Requirement,
  exceptions: [Exception],
  on: Day,
) -> Bool {
  is_recent = match requirement.max_age_years {
    none => true
    some(years) => Int(on) <= credit.anniversary(taken.term_ends_on, years)
  }

  is_extended = any exception in exceptions {
    grants(exception, :extension, taken, requirement)
      and exception.counts_until is some(until)
      and on <= until
  }

  belongs(taken, requirement, exceptions) and (is_recent or is_extended)
}

// An exception that names a course covers whatever counts as that course, and nothing else.
spec fn grants(
  exception: Exception,
  kind: ExceptionKind,
  taken: Completion,
  requirement: Requirement,
) -> Bool {
  exception.kind == kind
    and exception.catalog == requirement.catalog
    and exception.requirement == requirement.code
    and exception.course is some(named)
    and taken.names.has(named)
}

// For claims. The fit shows this completion as it's recorded, and its last day is exact.
pub spec fn shows(
  fit: Fit,
  taken: Completion,
  requirement: Requirement,
  exceptions: [Exception],
) -> Bool {
  has_exact_last_day = every day: Day {
    may_count(taken, requirement, exceptions, day) == (day <= (fit.counts_until else day))
  }

  fit.id == taken.id
    and fit.course == taken.course
    and fit.term == taken.term
    and fit.credits == taken.credits
    and (if fit.counts_as is some(name) {
      taken.names.has(name) and requirement.courses is some(listed) and listed.has(name)
    })
    and fit.is_substitute == not is_listed(taken, requirement)
    and (fit.counts_until is none) == (requirement.max_age_years is none)
    and has_exact_last_day
}

// Returns none if the course doesn't belong here. One that has expired still gets a Fit.
pub fn Requirement.fit(self, taken: Completion, exceptions: [Exception]) -> Fit? {
  claim every on: Day {
    (result is some(fit) and fit.counts_on(on)) == may_count(taken, self, exceptions, on)
  }

  claim (result is not none) == belongs(taken, self, exceptions)
  claim if result is some(fit) { shows(fit, taken, self, exceptions) }

  granted = exceptions.filter(exception => {
    exception.is_for(self) and exception.course is some(named) and taken.names.has(named)
  })

  var counts_as: Text? = none, is_substitute = false
  if @courses is some(listed) {
    if taken.names.first_where(name => listed.has(name)) is some(name) {
      if name != taken.course { counts_as = name }
    } else {
      if not granted.any(exception => exception.kind is :substitution) { return none }
      is_substitute = true
    }
  }

  var counts_until: Day? = none
  if @max_age_years is some(years) {
    usual = credit.last_day_of_credit(taken.term_ends_on, years)
    extensions = granted.filter(exception => exception.kind is :extension)
    counts_until =
      max(usual, extensions.filter_map(extension => extension.counts_until).max() else usual)
  }

  Fit {
    id: taken.id,
    course: taken.course,
    term: taken.term,
    credits: taken.credits,
    counts_as,
    is_substitute,
    counts_until,
  }
}

pub fn Requirement.is_waived(self, exceptions: [Exception]) -> Bool {
  claim result == any exception in exceptions {
    exception.kind is :waiver and exception.catalog == @catalog and exception.requirement == @code
  }

  exceptions.any(exception => exception.kind is :waiver and exception.is_for(self))
}

// What's still needed once these courses have counted. A surplus isn't carried anywhere.
pub fn Amount.less(self, filled_by: [Fit]) -> Amount {
  match self {
    :courses(count) => :courses(max(count - filled_by.size, 0))
    :credits(credits) => :credits(max(credits - filled_by.sum(fit => fit.credits), 0))
  }
}

// Nothing, in the same unit.
pub fn Amount.zero(self) -> Amount {
  match self {
    :courses(_) => :courses(0)
    :credits(_) => :credits(0)
  }
}

// Courses, or hundredths of a credit.
pub fn Amount.units(self) -> Int {
  match self {
    :courses(count) => count
    :credits(credits) => credits.units
  }
}

// For claims. What a completed course is worth toward this need, in those units.
pub spec fn worth(taken: Completion, need: Amount) -> Int {
  if need is :courses(_) { 1 } else { taken.credits.units }
}

// For claims. The course may count for the requirement, and would lessen what remains of it.
pub spec fn would_help(
  taken: Completion,
  wanted: Requirement,
  exceptions: [Exception],
  on: Day,
) -> Bool {
  may_count(taken, wanted, exceptions, on) and worth(taken, wanted.need) > 0
}

// What one course adds, in those units.
pub fn Amount.units_from(self, fit: Fit) -> Int {
  match self {
    :courses(_) => 1
    :credits(_) => fit.credits.units
  }
}
