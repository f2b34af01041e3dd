// A course that's taken again, under the same number or an equivalent one, still counts only once.
import ./requirement { Completion, Requirement }

// Each group has the positions of the completions that are attempts at one course.
pub type Grouping = List<List<Int>>

// A course that stands for two different ones is an attempt at both, and yet they stay different.
// So it either counts or makes way for them, and each of those is a grouping. Most records have
// just one. `is_all` is false if there are more than these.
pub data Groupings { ways: List<Grouping>, is_all: Bool }

// That's enough for any four such courses.
const most_ways = 16

pub fn group_attempts(
  completions: [Completion],
  requirements: [Requirement],
  repeatable: Set<Text>,
) -> Groupings {
  are_same = compare_all(completions, requirements, repeatable)
  var ways = List<Grouping>(), waiting = List<List<Int>>()
  waiting.push(List.filled_by(completions.size, at => at))
  while ways.size < most_ways {
    kept = waiting.pop() else break
    groups = group(kept, are_same) catch Bridge { at } {
      waiting.push(kept.filter(other => other == at or not are_same[at][other]))
      waiting.push(kept.filter(other => other != at))
      continue
    }

    ways.push(groups)
  }

  Groupings { ways, is_all: waiting.is_empty() }
}

// For each two completions, whether they're attempts at one course. They are if both count as a
// course that's one of the two, or that the program lists. Sharing any other name means nothing:
// two courses stay apart in the catalogs from before they were merged.
fn compare_all(
  completions: [Completion],
  requirements: [Requirement],
  repeatable: Set<Text>,
) -> List<List<Bool>> {
  names = completions.map(taken => Set.of(taken.names))
  counted_once = completions.map(taken => taken.names.filter(name => {
    not repeatable.has(name)
      and (name == taken.course or requirements.any(wanted => wanted.lists(name)))
  }))

  List.filled_by(completions.size, one => List.filled_by(completions.size, other => {
    counted_once[one].any(name => names[other].has(name))
      or counted_once[other].any(name => names[one].has(name))
  }))
}

// The completion at this position is an attempt at two courses that differ.
type Bridge { at: Int }

fn group(kept: [Int], are_same: [List<Bool>]) -> Grouping {
  var groups = Grouping()
  for at in kept {
    same = are_same[at]
    first = groups.find_where(group => group.any(other => same[other])) else {
      groups.push([at])
      continue
    }

    if groups[first + 1..].any(group => group.any(other => same[other])) { fail Bridge { at } }
    if groups[first].any(other => not same[other]) {
      link = groups[first].first_where(other => same[other]) else panic("that's how it was found")
      fail Bridge { at: link }
    }

    groups[first].push(at)
  }

  groups
}
