// A course that a program requires is kept for itself. It doesn't count as a course that it only
// leads to one way, or two required courses that lead to the same one would be taken for retakes.
part proofs/required

import ./equivalence { Equivalence }
import ./placement { Transcript }
import ./requirement { Completion, Exception, Requirement }

// The rule, for claims. A requirement lists the course that leaves no choice and isn't waived.
pub spec fn is_required(
  course: Text,
  requirements: [Requirement],
  exceptions: [Exception],
) -> Bool {
  opaque

  any wanted in requirements {
    wanted.courses is some(listed)
      and listed.has(course)
      and requirement.degree_of_choice(wanted) == 0
      and not wanted.is_waived(exceptions)
  }
}

// The rule, for claims. These are the names, less those that a required one of them leads to one
// way.
pub spec fn are_kept(
  kept: [Text],
  names: [Text],
  requirements: [Requirement],
  exceptions: [Exception],
  links: [Equivalence],
) -> Bool {
  opaque

  (every name in kept { names.has(name) }) and every name in names {
    kept.has(name) != any own in names {
      is_required(own, requirements, exceptions) and equivalence.leads_one_way(own, name, links)
    }
  }
}

// For claims. `seen` is the student's transcript, with just the names that the rule keeps.
pub spec fn is_view_of(
  seen: Transcript,
  requirements: [Requirement],
  student: Transcript,
  links: [Equivalence],
) -> Bool {
  seen.exceptions == student.exceptions
    and identical(seen.repeatable, student.repeatable)
    and seen.completions.size == student.completions.size
    and every at, taken in student.completions {
      shown = seen.completions[at]
      shown.id == taken.id
        and shown.course == taken.course
        and shown.term == taken.term
        and shown.term_ends_on == taken.term_ends_on
        and shown.credits == taken.credits
        and are_kept(shown.names, taken.names, requirements, student.exceptions, links)
    }
}

// The student's transcript as the audit of these requirements sees it.
pub fn transcript_under(
  requirements: [Requirement],
  student: Transcript,
  links: [Equivalence],
) -> Transcript {
  claim is_view_of(result, requirements, student, links)

  one_way = equivalence.one_way_from(required_courses(requirements, student.exceptions), links)
  proof one_way_is_transitive(one_way, links)

  Transcript {
    ..student,
    // allow(slow-guard): a student has at most 300 completions, so comparing their ids is quick.
    completions: student.completions.map(taken => Completion {
      ..taken,
      names: names_kept(taken.names, one_way),
    }),
  }
}

fn required_courses(requirements: [Requirement], exceptions: [Exception]) -> Set<Text> {
  claim every course: Text {
    result.has(course) == is_required(course, requirements, exceptions)
  }

  var required = Set<Text>()
  for at, wanted in requirements {
    invariant every course: Text {
      required.has(course) == is_required(course, requirements[..at], exceptions)
    }

    if wanted.freedom() is :no_choice and not wanted.is_waived(exceptions) {
      required.add_all(wanted.courses else continue)
    }
  }

  required
}

// `one_way` has each required course, with those that it leads to one way.
fn names_kept(names: [Text], one_way: Map<Text, Set<Text>>) -> List<Text> {
  proved require is_transitive(one_way)
  claim every name in result { names.has(name) }
  claim every name in names {
    result.has(name) != any own in names { drops(own, name, one_way) }
  }

  var dropped = Set<Text>()
  for at, name in names {
    invariant every other: Text {
      dropped.has(other) == any own in names[..at] { drops(own, other, one_way) }
    }

    // All that a dropped course leads to has been dropped with it, so a long chain is added once.
    if not dropped.has(name) and one_way.get(name) is some(courses) { dropped.add_all(courses) }
  }

  names.filter(name => not dropped.has(name))
}
