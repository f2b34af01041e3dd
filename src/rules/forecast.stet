// The answer to "will I graduate if I take these courses?": each catalog is audited on one day
// after another, until its audit is complete.
import json { Json }
import ./credit { Credits }
import ./days { Day }
import ./degree { Audit }
import ./earned
import ./graduation { Available }
import ./records { Records }
import ./rights { Catalog }

pub fn credits_earned(records: Records, day: Day) -> Credits {
  claim earned.is_total(
    result,
    records.history.completions_on(day, records.links),
    records.repeatable,
    records.links,
  )

  completions = records.history.completions_on(day, records.links)
  earned.credits_earned(completions, records.repeatable, records.links)
}

// What a real audit on that day has for the catalog, or none if it isn't available.
fn option_on(records: Records, catalog: Catalog, day: Day) -> Available? {
  claim if records.transcript_on(day) returns student {
    if graduation.if_available(catalog, records, student, day) returns real {
      identical(result, real)
    }
  }

  // This only saves making the transcript, which takes time.
  if not rights.is_usable(catalog, records.terms, day) { return none }
  graduation.if_available(catalog, records, records.transcript_on(day), day)
}

pub type Reason = break_in_enrollment | time_limit | program_not_offered | requirements_remain

table reason_for(unavailable: graduation.Reason) -> Reason {
  :break_in_enrollment => :break_in_enrollment
  :time_limit          => :time_limit
  :program_not_offered => :program_not_offered
}

// How the plan turns out under one catalog. It has either `graduates_on` or a `reason`.
pub data Outlook is Json {
  catalog: Int,
  graduates_on: Day? = none,
  reason: Reason? = none,
  usable_until: Day? = none,
  missed_term: Text? = none,
  is_best_match: Bool = true,  // No search stopped early, on any day up to `audited_on`.
  audited_on: Day? = none,
  audit: Audit? = none,
}

// The rule, for claims. The soonest comes first, those with no day come last, and ties go by year.
spec fn may_precede(one: Outlook, other: Outlook) -> Bool {
  if one.graduates_on == other.graduates_on { return one.catalog <= other.catalog }
  one.graduates_on is some(day) and (if other.graduates_on is some(later) { day < later })
}

pub fn outlooks(records: Records, days: [Day]) -> List<Outlook> {
  require days.size > 0 and days.is_sorted()

  // It has just the catalogs that are earned by the last day.
  claim every each in result {
    any catalog in records.catalogs {
      rights.has_earned(catalog, records.terms, days[days.size - 1])
        and identical(each, outlook(records, catalog, days))
    }
  }

  claim every catalog in records.catalogs {
    if rights.has_earned(catalog, records.terms, days[days.size - 1]) {
      any each in result { each.catalog == catalog.year }
    }
  }

  claim every at in 1..result.size { may_precede(result[at - 1], result[at]) }

  last_day = days[days.size - 1]
  held = records.catalogs.filter(
    catalog => rights.right_to(catalog, records.terms, last_day) is not none
  )
  var found = held.map(catalog => outlook(records, catalog, days))
  found.sort_by(each => (each.graduates_on is none, each.graduates_on else last_day, each.catalog))
  found
}

fn outlook(records: Records, catalog: Catalog, days: [Day]) -> Outlook {
  require days.size > 0 and days.is_sorted()
  claim result.catalog == catalog.year

  // The student graduates on the first day on which the catalog is available and complete.
  claim if result.graduates_on is some(day) {
    result.audited_on == some(day)
      and result.reason is none
      and option_on(records, catalog, day) is some(option)
      and option.audit.is_complete
      and result.usable_until == some(option.usable_until)
      and result.missed_term == option.missed_term
  }

  claim every day in days {
    is_earlier = if result.graduates_on is some(first) { day < first }
    if is_earlier and option_on(records, catalog, day) is some(option) {
      not option.audit.is_complete
    }
  }

  // The audit is that of its day. If they don't graduate, that's the last on which there's one.
  claim match result.audited_on {
    none => result.audit is none
    some(day) => days.has(day)
      and option_on(records, catalog, day) is some(option)
      and identical(result.audit, some(option.audit))
  }

  claim every day in days {
    if result.graduates_on is none and option_on(records, catalog, day) is not none {
      result.audited_on is some(last) and day <= last
    }
  }

  claim result.is_best_match == every day in days {
    if result.audited_on is some(last)
        and day <= last
        and option_on(records, catalog, day) is some(option) {
      option.audit.is_best_match
    }
  }

  // If they don't graduate, the rest is as an audit has it on the last day.
  spec last = days[days.size - 1]
  claim if result.graduates_on is none and option_on(records, catalog, last) is some(option) {
    result.reason == some(Reason.requirements_remain)
      and result.usable_until == some(option.usable_until)
      and result.missed_term == option.missed_term
  }

  claim if result.graduates_on is none
      and graduation.if_unavailable(catalog, records, last) is some(lost) {
    result.reason is some(reason)
      and reason.name == lost.reason.name
      and result.usable_until == lost.usable_until
      and result.missed_term == lost.missed_term
  }

  // Nobody is told that they'll graduate under a catalog that they'll have lost, or with anything
  // remaining.
  claim if result.graduates_on is some(day) {
    rights.may_use(catalog, records.terms, day)
      and result.audit is some(audit)
      and every line in audit.requirements { line.remaining.units() == 0 }
  }

  var found = Outlook { catalog: catalog.year }

  // A catalog that's lost can be earned again, so no day is passed over.
  for at, day in days {
    invariant every earlier in days[..at] {
      if option_on(records, catalog, earlier) is some(option) {
        not option.audit.is_complete and found.audited_on is some(latest) and earlier <= latest
      }
    }

    invariant found.is_best_match == every earlier in days[..at] {
      if option_on(records, catalog, earlier) is some(option) { option.audit.is_best_match }
    }

    // What's found so far comes from the latest day that had an audit.
    invariant match found.audited_on {
      none => found.audit is none
      some(latest) => days[..at].has(latest)
        and option_on(records, catalog, latest) is some(option)
        and identical(found.audit, some(option.audit))
        and found.reason == some(Reason.requirements_remain)
        and found.usable_until == some(option.usable_until)
        and found.missed_term == option.missed_term
    }

    prove every other in days {
      if other < day { days[..at].has(other) }
    }

    option = option_on(records, catalog, day) else continue
    is_complete = option.audit.is_complete
    found = Outlook {
      catalog: catalog.year,
      graduates_on: if is_complete { day } else { none },
      reason: if is_complete { none } else { :requirements_remain },
      usable_until: option.usable_until,
      missed_term: option.missed_term,
      is_best_match: found.is_best_match and option.audit.is_best_match,
      audited_on: day,
      audit: option.audit,
    }

    if is_complete { return found }
  }

  last_day = days[days.size - 1]
  if graduation.if_unavailable(catalog, records, last_day) is some(lost) {
    found.reason = reason_for(lost.reason)
    found.usable_until = lost.usable_until
    found.missed_term = lost.missed_term
  }

  found
}
