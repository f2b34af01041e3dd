// All that an audit or a forecast goes by, for one student in one program.
import ./days { Day }
import ./equivalence { Equivalence }
import ./history { History }
import ./placement { Transcript }
import ./requirement { Exception, Requirement }
import ./rights { Catalog, Term }

// An audit has these as they're saved. A forecast has `terms` and `history` as they'll be once the
// plan is carried out.
pub data Records {
  terms: List<Term>,
  catalogs: List<Catalog>,
  requirements: List<Requirement>,  // The program's, in each catalog that the student may use.
  history: History,
  exceptions: List<Exception>,
  repeatable: Set<Text>,
  links: List<Equivalence>,  // Each that a chain from the student's courses could pass through.
}

pub fn Records.transcript_on(self, day: Day) -> Transcript {
  claim result.completions == @history.completions_on(day, @links)
  claim @history.gives(result.completions, @links, day)
  claim result.exceptions == @exceptions and identical(result.repeatable, @repeatable)

  Transcript {
    completions: @history.completions_on(day, @links),
    exceptions: @exceptions,
    repeatable: @repeatable,
  }
}
