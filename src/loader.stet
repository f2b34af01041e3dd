// Reads a student's records, for both the audit and the forecast.
import server/db { Tx }
import ./access { Record }
import ./courses
import ./equivalences
import ./exceptions
import ./programs
import ./rules/days { Day }
import ./rules/history { History }
import ./rules/records { Records }
import ./rules/rights { Catalog, Term }

// Loads all else that it takes to audit these terms and courses on each of the days. The caller
// gives those two, since a forecast adds the plan to them.
pub fn load(
  edit tx: Tx,
  record: Record,
  program: Str,
  take terms: List<Term>,
  take history: History,
  days: [Day],
) -> Records {
  claim if succeeds { result.terms == old terms and result.history == old history }
  claim if succeeds {
    (any equivalences.reached_from(_, _) returned links { links == result.links })
      and (any courses.repeatable(_) returned codes { identical(codes, result.repeatable) })
      and any exceptions.exceptions_in(_, _, asked) returned found {
        asked == program and found == result.exceptions
      }
  }

  // It loads the requirements of each catalog that the student may use on any of the days.
  claim if succeeds {
    any programs.requirements_of(_, asked, years) returned found {
      asked == program
        and identical(found, result.requirements)
        and every catalog in result.catalogs {
          every day in days {
            if rights.may_use(catalog, result.terms, day) { years.has(catalog.year) }
          }
        }
    }
  }

  // It loads no others, which could use up the request's time and memory.
  claim if succeeds {
    any programs.requirements_of(_, _, years) returned found {
      identical(found, result.requirements) and every year in years {
        any catalog in result.catalogs {
          catalog.year == year and any day in days { rights.may_use(catalog, result.terms, day) }
        }
      }
    }
  }

  catalogs = tx.all<Catalog>("select * from {access.catalogs()} order by starts_on")
  usable = catalogs.filter(catalog => days.any(day => rights.is_usable(catalog, terms, day)))
  links = equivalences.reached_from(edit tx, history.rows.map(row => copy row.course))
  Records {
    terms,
    catalogs,
    requirements: programs.requirements_of(edit tx, program, usable.map(catalog => catalog.year)),
    history,
    exceptions: exceptions.exceptions_in(edit tx, record, program),
    repeatable: courses.repeatable(edit tx),
    links,
  }
}
