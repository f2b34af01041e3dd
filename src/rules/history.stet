// From a student's saved rows to their completed courses. A row doesn't store its credits, which
// are always looked up by its term, so a correction to a course's credits reaches everyone who took
// it.
part proofs/history

import json { Json }
import sql { Row }
import ./counting { index_of }
import ./credit { CreditChange, Credits }
import ./days { Day }
import ./degree { Audit }
import ./equivalence { Equivalence }
import ./origin { CompletionId }
import ./placement { Completions }
import ./renumbering
import ./requirement { Completion }

// A completion, with the first and last days of its term.
pub data Stored { id: CompletionId, course: Text, term: Text, starts_on: Day, ends_on: Day }
pub data ChangeOf is Row { course: Text, change: CreditChange }

// One student's completions, and every change of those courses' credits.
pub data History { rows: List<Stored>, changes: List<ChangeOf> }

pub data Completed is Json {
  id: CompletionId,
  course: Text,
  term: Text,
  starts_on: Day,
  ends_on: Day,
  credits: Credits,
}

// The rule, for claims. These are the credits of the course's own latest change on or before the
// first day of the row's term.
pub spec fn History.was_worth(self, row: Stored, credits: Credits) -> Bool {
  opaque

  any latest in @changes {
    latest.course == row.course
      and latest.change.credits == credits
      and latest.change.effective_on <= row.starts_on
      and every other in @changes {
        if other.course == row.course and other.change.effective_on <= row.starts_on {
          other.change.effective_on <= latest.change.effective_on
        }
      }
  }
}

// Returns none if the row's course had no credits when its term started.
pub fn History.credits_if_any(self, row: Stored) -> Credits? {
  claim (result is not none) == any of in @changes {
    of.course == row.course and of.change.effective_on <= row.starts_on
  }

  claim if result is some(credits) { @was_worth(row, credits) }

  own = @changes.filter(of => of.course == row.course).map(of => of.change)
  credit.credits_in_term(own, row.starts_on)
}

fn History.credits_of(self, row: Stored) -> Credits {
  claim @was_worth(row, result)

  @credits_if_any(row) else panic("a completed course had credits in its term")
}

pub fn History.completed(self) -> List<Completed> {
  claim result.size == @rows.size
  claim every at, row in @rows {
    shown = result[at]
    shown.id == row.id
      and shown.course == row.course
      and shown.term == row.term
      and @was_worth(row, shown.credits)
  }

  @rows.map(row => Completed {
    id: row.id,
    course: row.course,
    term: row.term,
    starts_on: row.starts_on,
    ends_on: row.ends_on,
    credits: @credits_of(row),
  })
}

// For claims. There's a completion for each row whose term has reached its last day, and no other.
// It has that term's credits, and the names that the links give it in that term.
pub spec fn History.gives(self, completions: [Completion], links: [Equivalence], on: Day) -> Bool {
  opaque

  adds_none = every taken in completions {
    any row in @rows { row.ends_on <= on and @is_made_from(taken, row, links) }
  }

  adds_none and every row in @rows {
    if row.ends_on <= on {
      any taken in completions { @is_made_from(taken, row, links) }
    }
  }
}

spec fn History.is_made_from(self, taken: Completion, row: Stored, links: [Equivalence]) -> Bool {
  taken.id == row.id
    and taken.course == row.course
    and taken.term == row.term
    and taken.term_ends_on == row.ends_on
    and @was_worth(row, taken.credits)
    and counting.are_names_of(taken.names, row.course, row.starts_on, links)
}

pub fn History.completions_on(self, on: Day, links: [Equivalence]) -> Completions {
  claim @gives(result, links, on)
  claim every row in @rows {
    if row.ends_on <= on { @completion_of(row, index_of(links)) returns _ }
  }

  claim result
    == @rows.filter(row => row.ends_on <= on).map(row => @completion_of(row, index_of(links)))

  index = index_of(links)

  // allow(slow-guard): a student has at most 300 completions, so comparing their ids is quick.
  @rows.filter(row => row.ends_on <= on).map(row => @completion_of(row, index))
}

fn History.completion_of(self, row: Stored, index: counting.Index) -> Completion {
  claim result.term_ends_on == row.ends_on

  Completion {
    id: row.id,
    course: row.course,
    term: row.term,
    term_ends_on: row.ends_on,
    credits: @credits_of(row),
    names: counting.names_of(row.course, row.starts_on, index),
  }
}

// For claims. Each course that the audit counts is a saved row of a term that has reached its last
// day, at the credits that the course had in that term.
pub spec fn History.has_credits_of(self, audit: Audit, on: Day) -> Bool {
  opaque

  every line in audit.requirements {
    every fit in line.courses {
      any row in @rows {
        row.id == fit.id
          and row.course == fit.course
          and row.term == fit.term
          and row.ends_on <= on
          and @was_worth(row, fit.credits)
      }
    }
  }
}
