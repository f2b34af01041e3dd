// A course that a program requires is kept for itself. It doesn't count as a course that it only
// leads to one way, or two required courses that lead to the same one would be taken for retakes.
import ./equivalence { Equivalence }
import ./placement { Transcript }
import ./requirement { Completion, Exception, Requirement }

// The student's transcript as the audit of these requirements sees it.
pub fn transcript_under(
  requirements: [Requirement],
  student: Transcript,
  links: [Equivalence],
) -> Transcript {
  one_way = equivalence.one_way_from(required_courses(requirements, student.exceptions), links)
  Transcript {
    ..student,
    // allow(slow-guard): a student has at most 300 completions, so comparing their ids is quick.
    completions: student.completions.map(taken => Completion {
      ..taken,
      names: names_kept(taken.names, one_way),
    }),
  }
}

fn required_courses(requirements: [Requirement], exceptions: [Exception]) -> Set<Text> {
  var required = Set<Text>()
  for wanted in requirements {
    if wanted.freedom() is :no_choice and not wanted.is_waived(exceptions) {
      required.add_all(wanted.courses else continue)
    }
  }

  required
}

// `one_way` has each required course, with those that it leads to one way.
fn names_kept(names: [Text], one_way: Map<Text, Set<Text>>) -> List<Text> {
  var dropped = Set<Text>()
  for name in names {
    // All that a dropped course leads to has been dropped with it, so a long chain is added once.
    if not dropped.has(name) and one_way.get(name) is some(courses) { dropped.add_all(courses) }
  }

  names.filter(name => not dropped.has(name))
}
