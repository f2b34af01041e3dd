// Lemmas about the completions that history.stet gives, for the proofs in other modules.
part of history

// A later day adds completions, and changes none.
pub proof fn completions_only_grow(
  saved: History,
  earlier: Day,
  later: Day,
  few: Completions,
  many: Completions,
  links: [Equivalence],
) {
  require earlier <= later
  require saved.completions_on(earlier, links) == few, saved.completions_on(later, links) == many
  claim few == many.filter(taken => taken.term_ends_on <= earlier)

  spec ended = saved.rows.filter(row => row.ends_on <= later)
  ended_rows_stay_ended(saved.rows, earlier, later)
  ended_rows_give_ended_completions(saved, ended, earlier, links)
}

proof fn ended_rows_stay_ended(rows: [Stored], earlier: Day, later: Day) {
  require earlier <= later
  claim rows.filter(row => row.ends_on <= earlier)
    == rows.filter(row => row.ends_on <= later).filter(row => row.ends_on <= earlier)

  if rows.size > 0 { ended_rows_stay_ended(rows[..rows.size - 1], earlier, later) }
}

proof fn ended_rows_give_ended_completions(
  saved: History,
  rows: [Stored],
  on: Day,
  links: [Equivalence],
) {
  require every row in rows { saved.completion_of(row, index_of(links)) returns _ }
  claim rows.filter(row => row.ends_on <= on).map(row => saved.completion_of(row, index_of(links)))
    == rows
      .map(row => saved.completion_of(row, index_of(links)))
      .filter(taken => taken.term_ends_on <= on)

  if rows.size > 0 {
    ended_rows_give_ended_completions(saved, rows[..rows.size - 1], on, links)
  }
}

// Nothing calls this. The prover applies it wherever it meets the terms after `about`.
pub proof fn credits_reach_the_audit(
  history: History,
  completions: [Completion],
  links: [Equivalence],
  on: Day,
  audit: Audit,
) {
  about history.gives(completions, links, on), history.has_credits_of(audit, on)
  claim if history.gives(completions, links, on) and degree.counts_only(audit, completions) {
    history.has_credits_of(audit, on)
  }
}

pub proof fn names_come_from_chains(
  history: History,
  completions: [Completion],
  links: [Equivalence],
  on: Day,
) {
  require history.gives(completions, links, on)
  claim every taken in completions {
    taken.names.has(taken.course)
      and every name in taken.names { equivalence.has_chain(taken.course, name, links) }
  }

  prove every taken in completions {
    every row in history.rows {
      if history.is_made_from(taken, row, links) {
        taken.names.has(taken.course)
          and every name in taken.names { equivalence.has_chain(taken.course, name, links) }
      }
    }
  } by {
    counting.names_are_on_chains(taken.names, row.course, row.starts_on, links)
  }
}

pub proof fn names_include_other_numbers(
  history: History,
  completions: [Completion],
  links: [Equivalence],
  on: Day,
) {
  require history.gives(completions, links, on)
  claim every taken in completions {
    every other: Text {
      if renumbering.joins(taken.course, other, links) { taken.names.has(other) }
    }
  }

  prove every taken in completions {
    every row in history.rows {
      if history.is_made_from(taken, row, links) {
        every other: Text {
          if renumbering.joins(taken.course, other, links) { taken.names.has(other) }
        }
      }
    }
  } by {
    counting.renumbering_always_holds(taken.names, row.course, row.starts_on, links)
  }
}
