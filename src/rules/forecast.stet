// The answer to "will I graduate if I take these courses?": each catalog is audited on one day
// after another, until its audit is complete.
import json { Json }
import ./days { Day }
import ./degree { Audit }
import ./equivalence { Equivalence }
import ./graduation { Available, Records }
import ./history { History }
import ./placement { Transcript }
import ./requirement { Exception, Requirement }
import ./rights { Catalog, Term }

// The records as they'll be once a plan is carried out.
pub data Future {
  terms: List<Term>,
  catalogs: List<Catalog>,
  requirements: List<Requirement>,  // One program's, in all catalogs.
  history: History,
  exceptions: List<Exception>,
  repeatable: Set<Text>,
  links: List<Equivalence>,
}

// What a real audit on that day would go by, as far as this catalog is concerned.
fn Future.records_on(self, catalog: Catalog, day: Day) -> Records {
  Records {
    terms: @terms,
    catalogs: [catalog],
    requirements: @requirements.filter(requirement => requirement.catalog == catalog.year),
    student: Transcript {
      completions: @history.completions_on(day, @links),
      exceptions: @exceptions,
      repeatable: @repeatable,
    },
    links: @links,
  }
}

// Returns none if the catalog isn't available on that day.
fn Future.option_on(self, catalog: Catalog, day: Day) -> Available? {
  // This only saves gathering the records, which takes time.
  if not rights.is_usable(catalog, @terms, day) { return none }
  graduation.if_available(catalog, @records_on(catalog, day), day)
}

pub type Reason = break_in_enrollment | time_limit | program_not_offered | requirements_remain

table reason_for(unavailable: graduation.Reason) -> Reason {
  :break_in_enrollment => :break_in_enrollment
  :time_limit          => :time_limit
  :program_not_offered => :program_not_offered
}

// How the plan turns out under one catalog. It has either `graduates_on` or a `reason`.
pub data Outlook is Json {
  catalog: Int,
  graduates_on: Day? = none,
  reason: Reason? = none,
  usable_until: Day? = none,
  missed_term: Text? = none,
  is_best_match: Bool = true,  // No search stopped early, on any day up to `audited_on`.
  audited_on: Day? = none,
  audit: Audit? = none,
}

// The days have to be in order, and there has to be one.
pub fn Future.outlooks(self, days: [Day]) -> List<Outlook> {
  last_day = days[days.size - 1]
  earned = @catalogs.filter(catalog => rights.right_to(catalog, @terms, last_day) is not none)
  var found = earned.map(catalog => @outlook(catalog, days))
  found.sort_by(each => (each.graduates_on is none, each.graduates_on else last_day, each.catalog))
  found
}

fn Future.outlook(self, catalog: Catalog, days: [Day]) -> Outlook {
  var found = Outlook { catalog: catalog.year }

  // A catalog that's lost can be earned again, so no day is passed over.
  for day in days {
    option = @option_on(catalog, day) else continue
    is_complete = option.audit.is_complete
    found = Outlook {
      catalog: catalog.year,
      graduates_on: if is_complete { day } else { none },
      reason: if is_complete { none } else { :requirements_remain },
      usable_until: option.usable_until,
      missed_term: option.missed_term,
      is_best_match: found.is_best_match and option.audit.is_best_match,
      audited_on: day,
      audit: option.audit,
    }

    if is_complete { return found }
  }

  last_day = days[days.size - 1]
  if graduation.if_unavailable(catalog, @records_on(catalog, last_day), last_day) is some(lost) {
    found.reason = reason_for(lost.reason)
    found.usable_until = lost.usable_until
    found.missed_term = lost.missed_term
  }

  found
}
