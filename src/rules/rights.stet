// Which catalogs a student may use, and until when.
import json { Json }
import sql { Row }
import ./days { Day }

pub type Enrollment = enrolled | approved_leave
pub Enrollment is Json
pub Enrollment is Row

// A term of the university's calendar, with what the registrar has recorded for one student.
pub data Term is Row { code: Text, starts_on: Day, is_required: Bool, status: Enrollment? }

// A catalog is in force from `starts_on` to `ends_on`. Students who earned it in that time may use
// it until `usable_until`. All three days are included.
pub data Catalog is Json { year: Int, starts_on: Day, ends_on: Day, usable_until: Day }
pub Catalog is Row { keyed_by = ["year"] }

// A student's right to one catalog, which may already have ended.
pub data Right {
  last_day: Day,
  missed_term: Text?,  // The term whose start ends it, or none if the catalog's own limit does.
}

// The rule, for claims. The student was enrolled while the catalog was in force, has missed no
// required term since then without leave, and is within the catalog's time limit.
pub spec fn may_use(catalog: Catalog, terms: [Term], on: Day) -> Bool {
  on <= catalog.usable_until and any attended in terms {
    attended.status == some(Enrollment.enrolled)
      and catalog.starts_on <= attended.starts_on <= catalog.ends_on
      and attended.starts_on <= on
      and every later in terms {
        if later.is_required and attended.starts_on <= later.starts_on <= on {
          later.status is not none
        }
      }
  }
}

// For claims. The student had been enrolled under the catalog by that day.
pub spec fn has_earned(catalog: Catalog, terms: [Term], on: Day) -> Bool {
  any attended in terms { earned_in(attended, catalog, on) }
}

spec fn earned_in(attended: Term, catalog: Catalog, on: Day) -> Bool {
  attended.status == some(Enrollment.enrolled)
    and catalog.starts_on <= attended.starts_on <= catalog.ends_on
    and attended.starts_on <= on
}

// For claims. Counting from the latest term that earned the catalog, the student's right runs to
// the eve of the first required term that they missed, which is the one named. If there's none
// within the time limit, it runs to that.
pub spec fn right_ends(
  catalog: Catalog,
  terms: [Term],
  on: Day,
  last_day: Day,
  missed_term: Text?,
) -> Bool {
  opaque

  any latest in terms {
    is_latest = every other in terms {
      if earned_in(other, catalog, on) { other.starts_on <= latest.starts_on }
    }

    is_unbroken = every term in terms {
      if term.is_required and latest.starts_on <= term.starts_on <= last_day {
        term.status is not none
      }
    }

    has_cause = match missed_term {
      none => last_day == catalog.usable_until
      some(code) => any missed in terms {
        missed.code == code
          and missed.is_required
          and missed.status is none
          and Int(missed.starts_on) == Int(last_day) + 1
          and latest.starts_on <= missed.starts_on <= catalog.usable_until
      }
    }

    earned_in(latest, catalog, on) and is_latest and is_unbroken and has_cause
  }
}

fn Term.earns(self, catalog: Catalog) -> Bool {
  @status is some(:enrolled) and catalog.starts_on <= @starts_on <= catalog.ends_on
}

fn Term.is_break(self) -> Bool { @is_required and @status is none }

// Returns none if the student hadn't earned the catalog by `today`. Terms may be in any order.
pub fn right_to(catalog: Catalog, terms: [Term], today: Day) -> Right? {
  claim (result is some(right) and today <= right.last_day) == may_use(catalog, terms, today)

  claim (result is not none) == has_earned(catalog, terms, today)
  claim if result is some(right) {
    right_ends(catalog, terms, today, right.last_day, right.missed_term)
  }

  // The last day is exact.
  claim if result is some(right) and today <= right.last_day {
    every on: Day {
      if today <= on <= right.last_day + 1 { may_use(catalog, terms, on) == (on <= right.last_day) }
    }
  }

  // Nobody gets back across a break to a catalog that ended before it.
  claim every missed in terms {
    if missed.is_required and missed.status is none and catalog.ends_on < missed.starts_on {
      if result is some(right) { right.last_day < missed.starts_on }
    }
  }

  // Only a required term with neither enrollment nor leave cuts a right short.
  claim if result is some(right) and right.last_day != catalog.usable_until {
    any missed in terms {
      missed.is_required and missed.status is none and missed.starts_on == right.last_day + 1
    }
  }

  // A student who comes back while a catalog is still in force earns it again, so only the latest
  // term counts.
  earning = terms.filter(term => term.earns(catalog) and term.starts_on <= today)
  earned = try earning.max_by(term => term.starts_on)

  breaks = terms.filter(term => term.is_break() and term.starts_on >= earned.starts_on)
  if breaks.min_by(term => term.starts_on) is some(missed)
      and missed.starts_on <= catalog.usable_until {
    return Right { last_day: missed.starts_on - 1, missed_term: missed.code }
  }

  Right { last_day: catalog.usable_until, missed_term: none }
}

pub fn is_usable(catalog: Catalog, terms: [Term], on: Day) -> Bool {
  claim result == may_use(catalog, terms, on)

  right_to(catalog, terms, on) is some(right) and on <= right.last_day
}
