// Shares courses out among an audit's requirements, each course to at most one. Requirements are
// served in order: an earlier one never goes short for a later one, but gives up a course if
// another will do. Here both are only numbers, and each requirement has its own unit.

// `gains[course][requirement]` is what the course would add, or 0 if it doesn't count there.
pub data Problem { needs: List<Int>, gains: List<List<Int>> }

// What a course adds to a requirement, leaving out what's beyond the whole need.
pub fn Problem.gain(self, course: Int, requirement: Int) -> Int {
  min(@gains[course][requirement], @needs[requirement])
}

// For each course, the requirement that it fills.
pub type Fills = List<Int?>

// How much of each requirement is met. Of two such lists, the greater is the better.
pub fn Problem.progress(self, fills: Fills) -> List<Int> {
  var gained = List.filled(@needs.size, 0)
  for course, fill in fills {
    requirement = fill else continue
    gained[requirement] += @gains[course][requirement]
  }

  List.filled_by(@needs.size, requirement => min(gained[requirement], @needs[requirement]))
}

// Fills each requirement in turn, moving earlier choices aside by chains of swaps. That's the best
// answer if the courses that count for a requirement all add the same to it.
pub fn Problem.match_by_swaps(self) -> Fills {
  var fills: Fills = List.filled(@gains.size, none)
  for requirement, need in @needs {
    while @gained(fills, requirement) < need {
      var least_tried = List.filled(@needs.size, Int.max_value())
      if not @add_course(edit fills, requirement, 1, edit least_tried) { break }
    }
  }

  fills
}

fn Problem.gained(self, fills: Fills, requirement: Int) -> Int {
  var total = 0
  for course, fill in fills {
    if fill == some(requirement) { total += @gains[course][requirement] }
  }

  total
}

// Gives the requirement one more course that adds at least `least`. It may take one from another
// requirement, if that can get one as large in its place. `least_tried` has the least that each
// requirement has looked for, which stops the chain from going in a circle.
// allow(may-not-terminate): each call lowers an item of `least_tried`, and none goes below 1.
fn Problem.add_course(
  self,
  edit fills: Fills,
  requirement: Int,
  least: Int,
  edit least_tried: List<Int>,
) -> Bool {
  if least_tried[requirement] <= least { return false }
  least_tried[requirement] = least

  for course in 0..fills.size {
    if @gain(course, requirement) >= least and fills[course] is none {
      fills[course] = requirement
      return true
    }
  }

  for course in 0..fills.size {
    holder = fills[course] else continue
    if @gain(course, requirement) < least or holder == requirement { continue }
    if @add_course(edit fills, holder, @gain(course, holder), edit least_tried) {
      fills[course] = requirement
      return true
    }
  }

  false
}
