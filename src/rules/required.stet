// A course that a program requires is kept for itself. It doesn't count as a course that it only
// leads to one way, or two required courses that lead to the same one would be taken for retakes.
import ./days { Day }
import ./equivalence { Chains, Equivalence }
import ./history { History }
import ./placement { Transcript }
import ./renumbering
import ./requirement { Completion, Exception, Requirement }
import ./retakes

// The rule, for claims. A requirement lists the course that leaves no choice and isn't waived.
pub spec fn is_required(
  course: Text,
  requirements: [Requirement],
  exceptions: [Exception],
) -> Bool {
  opaque

  any wanted in requirements {
    wanted.courses is some(listed)
      and listed.has(course)
      and requirement.degree_of_choice(wanted) == 0
      and not wanted.is_waived(exceptions)
  }
}

// The rule, for claims. These are the names, less those that a required one of them leads to one
// way.
pub spec fn are_kept(
  kept: [Text],
  names: [Text],
  requirements: [Requirement],
  exceptions: [Exception],
  links: [Equivalence],
) -> Bool {
  opaque

  (every name in kept { names.has(name) }) and every name in names {
    kept.has(name) != any own in names {
      is_required(own, requirements, exceptions) and equivalence.leads_one_way(own, name, links)
    }
  }
}

// For claims. `seen` is the student's transcript, with just the names that the rule keeps.
pub spec fn is_view_of(
  seen: Transcript,
  requirements: [Requirement],
  student: Transcript,
  links: [Equivalence],
) -> Bool {
  seen.exceptions == student.exceptions
    and identical(seen.repeatable, student.repeatable)
    and seen.completions.size == student.completions.size
    and every at, taken in student.completions {
      shown = seen.completions[at]
      shown.id == taken.id
        and shown.course == taken.course
        and shown.term == taken.term
        and shown.term_ends_on == taken.term_ends_on
        and shown.credits == taken.credits
        and are_kept(shown.names, taken.names, requirements, student.exceptions, links)
    }
}

// The student's transcript as the audit of these requirements sees it.
pub fn transcript_under(
  requirements: [Requirement],
  student: Transcript,
  links: [Equivalence],
) -> Transcript {
  claim is_view_of(result, requirements, student, links)

  (required, chains) = (required_courses(requirements, student.exceptions), Chains(links))
  Transcript {
    ..student,
    // allow(slow-guard): a student has at most 300 completions, so comparing their ids is quick.
    completions: student.completions.map(taken => Completion {
      ..taken,
      names: names_kept(taken.names, required, chains),
    }),
  }
}

fn required_courses(requirements: [Requirement], exceptions: [Exception]) -> Set<Text> {
  claim every course: Text {
    result.has(course) == is_required(course, requirements, exceptions)
  }

  var required = Set<Text>()
  for at, wanted in requirements {
    invariant every course: Text {
      required.has(course) == is_required(course, requirements[..at], exceptions)
    }

    if wanted.freedom() is :no_choice and not wanted.is_waived(exceptions) {
      required.add_all(wanted.courses else continue)
    }
  }

  required
}

fn names_kept(names: [Text], required: Set<Text>, chains: Chains) -> List<Text> {
  claim every name in result { names.has(name) }
  claim every name in names {
    result.has(name) != any own in names {
      required.has(own) and equivalence.leads_one_way(own, name, chains.links)
    }
  }

  var reached = Set<Text>(), dropped = Set<Text>()
  for at, name in names {
    invariant every other: Text {
      dropped.has(other) == any own in names[..at] {
        required.has(own) and equivalence.leads_one_way(own, other, chains.links)
      }
    }

    invariant every other in reached {
      any own in names[..at] {
        required.has(own) and equivalence.has_chain(own, other, chains.links)
      }
    }

    // A course drops nothing more than one that leads to it, so a long chain is followed once.
    proof equivalence.one_way_is_inherited(name, chains.links)
    if not required.has(name) or reached.has(name) { continue }
    reach = chains.reach_of(name)
    reached.add_all(reach.all)
    dropped.add_all(reach.one_way)
  }

  names.filter(name => not dropped.has(name))
}

// The rest of this file proves rules that README.md gives. The lemmas are in proofs/.

// Of two required courses, neither is a retake of the other, unless links lead from each to the
// other.
pub proof fn required_courses_are_not_retakes(
  saved: History,
  on: Day,
  seen: Transcript,
  requirements: [Requirement],
  student: Transcript,
  links: [Equivalence],
) {
  require saved.gives(student.completions, links, on),
    is_view_of(seen, requirements, student, links)
  claim every one in seen.completions {
    every other in seen.completions {
      if is_required(one.course, requirements, student.exceptions)
          and is_required(other.course, requirements, student.exceptions)
          and retakes.are_one_course(one, other, requirements, seen.repeatable) {
        equivalence.has_chain(one.course, other.course, links)
          and equivalence.has_chain(other.course, one.course, links)
      }
    }
  }

  history.names_come_from_chains(saved, student.completions, links, on)
  prove every i, one in seen.completions {
    every j, other in seen.completions {
      every name in one.names {
        if other.names.has(name) and is_required(other.course, requirements, student.exceptions) {
          equivalence.has_chain(one.course, other.course, links)
        }
      }
    }
  } by {
    prove student.completions[i].names.has(name) and student.completions[j].names.has(name)
    equivalence.chains_join(one.course, name, other.course, links)
  }
}

// Whatever is required, a course that isn't repeatable is still one course with another attempt
// under its own code, under the other code of a renumbering, or under any code that counts as it
// and that it leads back to.
pub proof fn retakes_are_still_retakes(
  saved: History,
  on: Day,
  seen: Transcript,
  requirements: [Requirement],
  student: Transcript,
  links: [Equivalence],
) {
  require saved.gives(student.completions, links, on),
    is_view_of(seen, requirements, student, links)
  claim every i, one in student.completions {
    every j, other in student.completions {
      is_renumbered = renumbering.joins(other.course, one.course, links)
      leads_back =
        other.names.has(one.course) and equivalence.has_chain(one.course, other.course, links)
      if (one.course == other.course or is_renumbered or leads_back)
          and not student.repeatable.has(one.course) {
        retakes.are_one_course(
          seen.completions[i],
          seen.completions[j],
          requirements,
          seen.repeatable,
        )
      }
    }
  }

  history.names_come_from_chains(saved, student.completions, links, on)
  history.names_include_other_numbers(saved, student.completions, links, on)
  renumbering.joins_both_ways(links)
  prove every at, taken in student.completions {
    every name in taken.names {
      if equivalence.has_chain(name, taken.course, links) { seen.completions[at].names.has(name) }
    }
  } by {
    prove every own in taken.names { equivalence.has_chain(name, own, links) } by {
      equivalence.chains_join(name, taken.course, own, links)
    }
  }
}
