// Finds an audit's best matching when courses differ in credits. Swaps can then miss it: needs of 6
// and 7 are met by 3 + 3 and 4 + 3, but not once the first has taken the 4. No fast way is known
// for every such problem, so the search has a budget, and says if it ran out.
import ./audit_matching { Fills, Problem }

// A step is about one look at a gain. A typical degree takes some 30,000.
pub const steps_for_an_audit = 20_000_000

pub type Budget { steps: Int }

pub fn Budget.new(steps: Int) -> Budget { Budget { steps } }

type OutOfSteps {}

fn Budget.spend(edit self, steps: Int) {
  if steps > @steps { fail OutOfSteps {} }
  @steps -= steps
}

// If `is_best` is false, the fills are valid but there may be better ones.
pub data Matching { fills: Fills, is_best: Bool }

pub fn best_matching(problem: Problem, edit budget: Budget) -> Matching {
  by_swaps = problem.match_by_swaps()
  if has_even_gains(problem) { return Matching { fills: by_swaps, is_best: true } }

  columns = List.filled_by(problem.needs.size, requirement => Column.new(problem, requirement))
  var search = Search.new(problem, by_swaps)
  search.serve(columns, 0, edit budget) catch _ {
    return Matching { fills: search.best_fills, is_best: false }
  }

  Matching { fills: search.best_fills, is_best: true }
}

fn has_even_gains(problem: Problem) -> Bool {
  for requirement in 0..problem.needs.size {
    gains = List.filled_by(problem.gains.size, course => problem.gain(course, requirement))
    useful = gains.filter(gain => gain > 0)
    if useful.min() != useful.max() { return false }
  }

  true
}

// One requirement's view of the courses.
type Column {
  order: List<Int>,  // Those that count here, by largest gain, and then by least later use.
  kinds: List<Int>,  // Courses are of one kind if no requirement from here on can tell them apart.
  kind_count: Int,
}

fn Column.new(problem: Problem, requirement: Int) -> Column {
  var numbers = Map<List<Int>, Int>(), kinds = List<Int>(), order = List<Int>()
  for course, gains in problem.gains {
    next_number = numbers.size
    kinds.push(numbers.get_or_insert(gains[requirement..], next_number))
    if problem.gain(course, requirement) > 0 { order.push(course) }
  }

  later_use = problem.gains.map(gains => gains[requirement + 1..].sum())
  order.sort_by(course => (-problem.gain(course, requirement), later_use[course]))
  Column { order, kinds, kind_count: numbers.size }
}

type Search {
  problem: read Problem,
  best_fills: Fills,
  best_progress: List<Int>,
  fills: Fills,

  // For each requirement, the sum of its gains from the courses that no earlier one has taken.
  offers: List<Int>,

  // Each is the progress of the first few requirements, and how many of each kind they left.
  explored: Set<(List<Int>, List<Int>)> = Set(),
}

fn Search.new(problem: Problem, start: Fills) -> Search {
  Search {
    problem,
    best_fills: start,
    best_progress: problem.progress(start),
    fills: List.filled(start.size, none),
    offers: List.filled_by(problem.needs.size, at => problem.gains.sum(gains => gains[at])),
  }
}

// Tries the ways to serve this requirement and those after it.
// allow(may-not-terminate): each call takes a course or moves on to the next requirement.
fn Search.serve(edit self, columns: [Column], requirement: Int, edit budget: Budget) {
  // This is exact up to and including this requirement, and hopeful after it.
  hope = List.filled_by(@offers.size, at => min(@offers[at], @problem.needs[at]))
  if hope <= @best_progress { return }

  column = columns.get(requirement) else {
    @best_fills = @fills
    @best_progress = hope
    return
  }

  budget.spend(@fills.size + hope.size)
  var left = List.filled(column.kind_count, 0)
  for course, fill in @fills {
    if fill is none { left[column.kinds[course]] += 1 }
  }

  if not @explored.add((copy hope[..requirement], left)) { return }
  free = column.order.filter(course => @fills[course] is none)
  @choose(columns, requirement, free, hope[requirement], edit budget)
}

// Tries each worthwhile way to add `short` more from the candidates, in their column's order.
fn Search.choose(
  edit self,
  columns: [Column],
  requirement: Int,
  candidates: [Int],
  short: Int,
  edit budget: Budget,
) {
  if short <= 0 { return @serve(columns, requirement + 1, edit budget) }

  var rest = copy candidates
  while rest.sum(course => @problem.gain(course, requirement)) >= short {
    budget.spend(rest.size * (columns.size - requirement) + columns.size)
    first = rest.remove(0)
    @set_taken(first, requirement, true)
    @choose(columns, requirement, rest, short - @problem.gain(first, requirement), edit budget)
    @set_taken(first, requirement, false)

    // From here on `first` is left out. The rest add no more than it does, so there's no point in
    // spending one that later requirements could use in all the same ways.
    rest.retain(course => not @is_as_useful(course, first, from: requirement + 1))
  }
}

fn Search.set_taken(edit self, course: Int, requirement: Int, is_taken: Bool) {
  @fills[course] = if is_taken { requirement } else { none }
  for later in requirement + 1..@offers.size {
    gain = @problem.gains[course][later]
    @offers[later] += if is_taken { -gain } else { gain }
  }
}

fn Search.is_as_useful(self, course: Int, other: Int, from: Int) -> Bool {
  for later in from..@offers.size {
    if @problem.gain(course, later) < @problem.gain(other, later) { return false }
  }

  true
}
