// The answer to "which catalog can I graduate under?": an audit for each one that's still open.
import json { Json }
import ./days { Day }
import ./degree { Audit }
import ./placement { Transcript }
import ./requirement { Requirement }
import ./rights { Catalog, Term }

pub data Records {
  terms: List<Term>,
  catalogs: List<Catalog>,
  requirements: List<Requirement>,  // One program's, in all catalogs.
  student: Transcript,
}

pub data Available is Json {
  catalog: Int,
  usable_until: Day,
  missed_term: Text?,  // If it's given, enrollment or leave in this term would put that day off.
  time_limit: Day,
  audit: Audit,
}

pub type Reason = break_in_enrollment | time_limit | program_not_offered

// A catalog that the student earned, but can't use.
pub data Unavailable is Json {
  catalog: Int,
  reason: Reason,
  usable_until: Day?,
  missed_term: Text?,
}

pub data Options { available: List<Available>, unavailable: List<Unavailable> }

// For claims. The student may use the catalog on each day until the one shown, and not on the next,
// and the audit has that catalog's requirements, all of them and no others. It's complete just
// when nothing remains of any.
spec fn is_under(option: Available, catalog: Catalog, records: Records, on: Day) -> Bool {
  own = records.requirements.filter(requirement => requirement.catalog == catalog.year)
  lines = option.audit.requirements
  has_exact_last_day = every day: Day {
    if on <= day <= option.usable_until + 1 {
      rights.may_use(catalog, records.terms, day) == (day <= option.usable_until)
    }
  }

  option.catalog == catalog.year
    and on <= option.usable_until
    and has_exact_last_day
    and degree.share_no_course(lines)
    and lines.all(line => line.courses.all_distinct(fit => fit.id))
    and option.audit.is_complete == lines.all(line => line.remaining.units() == 0)
    and lines.size == own.size
    and every at, line in lines { degree.is_fair(line, own[at], records.student, on) }
}

pub fn options(records: Records, on: Day) -> Options {
  claim every option in result.available {
    any catalog in records.catalogs { is_under(option, catalog, records, on) }
  }

  // No catalog that the student may use is left out, if it has their program.
  claim every catalog in records.catalogs {
    has_program = any requirement in records.requirements { requirement.catalog == catalog.year }
    if has_program and rights.may_use(catalog, records.terms, on) {
      any option in result.available { option.catalog == catalog.year }
    }
  }

  var available = List<Available>(), unavailable = List<Unavailable>()
  for catalog in records.catalogs {
    right = rights.right_to(catalog, records.terms, on) else continue
    own = records.requirements.filter(requirement => requirement.catalog == catalog.year)
    if right.last_day < on {
      unavailable.push(Unavailable {
        catalog: catalog.year,
        reason: if right.missed_term is none { :time_limit } else { :break_in_enrollment },
        usable_until: right.last_day,
        missed_term: right.missed_term,
      })
    } else if own.is_empty() {
      unavailable.push(Unavailable {
        catalog: catalog.year,
        reason: :program_not_offered,
        usable_until: none,
        missed_term: none,
      })
    } else {
      available.push(Available {
        catalog: catalog.year,
        usable_until: right.last_day,
        missed_term: right.missed_term,
        time_limit: catalog.usable_until,
        audit: degree.audit(own, records.student, on),
      })
    }
  }

  Options { available, unavailable }
}
