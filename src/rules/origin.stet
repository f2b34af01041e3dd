// What tells one of a student's courses from the others in an audit.
import format { Flat }
import json { Json }

// A recorded course has its row's id. A planned one has no row, and goes by its place in the plan.
pub type Origin {
  pub readonly id: Int? = none,
  pub readonly is_planned: Bool? = none,
  position: Int? = none,
}

pub Origin is Json { skip position }

// A record that has one of these shows either `id` or `is_planned` among its own fields.
pub type CompletionId = Flat<Origin>

pub fn recorded(id: Int) -> CompletionId { Flat(Origin { id }) }

pub fn planned(position: Int) -> CompletionId { Flat(Origin { is_planned: true, position }) }
