// Which other courses a completed course stands for.
import graph
import sql { Row }
import ./days { Day }

// `course` counts as `counts_as` if it was taken in a term that started between the two days. Both
// are included, and none means no limit. It says nothing of the other direction.
pub data Equivalence is Row { course: Text, counts_as: Text, taken_from: Day?, taken_until: Day? }

fn Equivalence.covers(self, term_starts_on: Day) -> Bool {
  (@taken_from else term_starts_on) <= term_starts_on <= (@taken_until else term_starts_on)
}

// The course itself, and then each that it counts as, nearest first. A chain holds if every link
// covers the term.
pub fn names_of(
  course: Str,
  term_starts_on: Day,
  by_course: Map<Text, List<Equivalence>>,
) -> List<Text> {
  reached = graph.reachable([Text(course)], name => {
    links = by_course.get(name) else return []
    links.filter(link => link.covers(term_starts_on)).map(link => copy link.counts_as)
  })

  reached.keys()
}

// When a number changes, the old course counts as the new, and the new as the old.
pub fn renumbering(old_code: Str, new_code: Str, effective_on: Day) -> List<Equivalence> {
  [
    Equivalence {
      course: old_code,
      counts_as: new_code,
      taken_from: none,
      taken_until: effective_on - 1,
    },
    Equivalence {
      course: new_code,
      counts_as: old_code,
      taken_from: effective_on,
      taken_until: none,
    },
  ]
}
