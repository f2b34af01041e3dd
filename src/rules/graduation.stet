// The answer to "which catalog can I graduate under?": an audit for each one that's still open.
import json { Json }
import ./days { Day }
import ./degree { Audit }
import ./placement { Transcript }
import ./records { Records }
import ./required
import ./rights { Catalog }

pub data Available is Json {
  catalog: Int,
  usable_until: Day,
  missed_term: Text?,  // If it's given, enrollment or leave in this term would put that day off.
  time_limit: Day,
  audit: Audit,
}

pub type Reason = break_in_enrollment | time_limit | program_not_offered

// A catalog that the student earned, but can't use.
pub data Unavailable is Json {
  catalog: Int,
  reason: Reason,
  usable_until: Day?,
  missed_term: Text?,
}

pub data Options { available: List<Available>, unavailable: List<Unavailable> }

// For claims. The student may use the catalog on each day until the one shown, and not on the next,
// and the audit has that catalog's requirements, all of them and no others. It goes by what
// each course counts as under those.
spec fn is_under(
  option: Available,
  catalog: Catalog,
  records: Records,
  student: Transcript,
  on: Day,
) -> Bool {
  opaque

  own = records.requirements.filter(requirement => requirement.catalog == catalog.year)
  has_exact_last_day = every day: Day {
    if on <= day <= option.usable_until + 1 {
      rights.may_use(catalog, records.terms, day) == (day <= option.usable_until)
    }
  }

  option.catalog == catalog.year
    and on <= option.usable_until
    and has_exact_last_day
    and option.time_limit == catalog.usable_until
    and rights.right_ends(catalog, records.terms, on, option.usable_until, option.missed_term)
    and any seen: Transcript {
      required.is_view_of(seen, own, student, records.links)
        and degree.is_sound(option.audit, own, seen, on)
    }
}

// For claims. The student earned the catalog, and the reason why they can't use it is the true one.
spec fn explains(lost: Unavailable, catalog: Catalog, records: Records, on: Day) -> Bool {
  opaque

  may_use = rights.may_use(catalog, records.terms, on)
  has_ended = lost.usable_until is some(last_day)
    and last_day < on
    and rights.right_ends(catalog, records.terms, on, last_day, lost.missed_term)

  lost.catalog == catalog.year and match lost.reason {
    :break_in_enrollment => not may_use and has_ended and lost.missed_term is not none
    :time_limit => not may_use and has_ended and lost.missed_term is none
    :program_not_offered => may_use
      and not has_program(catalog, records)
      and lost.usable_until is none
      and lost.missed_term is none
  }
}

spec fn has_program(catalog: Catalog, records: Records) -> Bool {
  any requirement in records.requirements { requirement.catalog == catalog.year }
}

// `student` is the records' transcript on that day. It's slow to make, so the caller makes it once.
pub fn options(records: Records, student: Transcript, on: Day) -> Options {
  claim every option in result.available {
    any catalog in records.catalogs { is_under(option, catalog, records, student, on) }
  }

  claim every option in result.available { degree.counts_only(option.audit, student.completions) }

  // No catalog that the student may use is left out, if it has their program.
  claim every catalog in records.catalogs {
    if has_program(catalog, records) and rights.may_use(catalog, records.terms, on) {
      any option in result.available { option.catalog == catalog.year }
    }
  }

  claim every lost in result.unavailable {
    any catalog in records.catalogs { explains(lost, catalog, records, on) }
  }

  // No catalog that the student earned goes without a word.
  claim every catalog in records.catalogs {
    if rights.has_earned(catalog, records.terms, on) {
      (any option in result.available { option.catalog == catalog.year })
        or any lost in result.unavailable { lost.catalog == catalog.year }
    }
  }

  Options {
    available: records.catalogs.filter_map(catalog => if_available(catalog, records, student, on)),
    unavailable: records.catalogs.filter_map(catalog => if_unavailable(catalog, records, on)),
  }
}

pub fn if_available(
  catalog: Catalog,
  records: Records,
  student: Transcript,
  on: Day,
) -> Available? {
  claim if result is some(option) {
    option.catalog == catalog.year and is_under(option, catalog, records, student, on)
  }

  claim if result is some(option) { degree.counts_only(option.audit, student.completions) }

  claim (result is not none)
    == (has_program(catalog, records) and rights.may_use(catalog, records.terms, on))

  right = try rights.right_to(catalog, records.terms, on)
  own = records.requirements.filter(requirement => requirement.catalog == catalog.year)
  if right.last_day < on or own.is_empty() { return none }

  Available {
    catalog: catalog.year,
    usable_until: right.last_day,
    missed_term: right.missed_term,
    time_limit: catalog.usable_until,
    audit: degree.audit(own, required.transcript_under(own, student, records.links), on),
  }
}

pub fn if_unavailable(catalog: Catalog, records: Records, on: Day) -> Unavailable? {
  claim if result is some(lost) {
    lost.catalog == catalog.year and explains(lost, catalog, records, on)
  }

  claim (result is none)
    == (not rights.has_earned(catalog, records.terms, on)
      or (has_program(catalog, records) and rights.may_use(catalog, records.terms, on)))

  right = try rights.right_to(catalog, records.terms, on)
  if right.last_day < on {
    return Unavailable {
      catalog: catalog.year,
      reason: if right.missed_term is none { :time_limit } else { :break_in_enrollment },
      usable_until: right.last_day,
      missed_term: right.missed_term,
    }
  }

  if records.requirements.any(requirement => requirement.catalog == catalog.year) { return none }
  Unavailable {
    catalog: catalog.year,
    reason: :program_not_offered,
    usable_until: none,
    missed_term: none,
  }
}
