// A partly made arrangement, and a lower bound on the score of every way to finish it.
//
// A score orders arrangements by their worst load, and then by their number of moves. It's the
// greatest of one sum for each wind, so a weighted average of those sums is never more than it.
// The least such average, if spacing is ignored, is an assignment problem.
import ./assignment { Assignment, Cell }
import ./rules { Spacing }
import ./site { Arrangement }
import ./stacks { Stack }
import ./study { Study }

// What stays the same throughout a search.
pub type Problem {
  pub readonly study: read Study,
  spacings: List<List<Spacing>>,
  stacks: List<Stack>,
}
  claim every stack in @stacks { stacks.is_stack(stack, @spacings) }

pub fn Problem.new(study: Study) -> Problem {
  count = study.site.antennas.size
  spacings = List.filled_by(count, a => List.filled_by(count, b => rules.spacing(study.site, a, b)))
  Problem { study, stacks: stacks.find_stacks(spacings), spacings }
}

// One newton metre counts for more than moving every antenna.
pub fn Problem.least_score(self, load: Int) -> Int { load * (@study.site.antennas.size + 1) }

fn Problem.add_scores(self, edit totals: [Int], antenna: Size, mount: Size) {
  is_move = @study.site.antennas[antenna].mount_today() is some(today) and today != mount
  for wind, leverage in @study.leverages[antenna][mount] {
    totals[wind] += @least_score(leverage) + if is_move { 1 } else { 0 }
  }
}

pub type Partial {
  pub readonly arrangement: Arrangement,
  totals: List<Int>,       // the placed antennas' score in each wind
  weights: List<Int>,      // each wind's weight in the average
  waiting: List<Size>,     // the antennas that have no mount yet
  rows: List<List<Cell>>,  // the mounts that each of those may still have, with its average score
}

// Returns a mast with nothing placed.
pub fn Partial.new(problem: Problem) -> Partial {
  site = problem.study.site
  var partial = Partial {
    arrangement: List.filled(site.antennas.size, none),
    totals: List.filled(site.winds.size, 0),
    weights: [],
    waiting: List.filled_by(site.antennas.size, antenna => antenna),
    rows: site.antennas.map(antenna => {
      List
        .filled_by(site.mounts.size, mount => Cell { column: mount, cost: 0 })
        .filter(cell => rules.is_suitable(site, antenna, cell.column))
    }),
  }

  partial.set_weights(problem, List.filled(site.winds.size, 1))
  partial
}

// Returns the score, once every antenna is placed.
pub fn Partial.final_score(self) -> Int? {
  if @waiting.is_empty() { @totals.max() } else { none }
}

// Places a waiting antenna, and takes away from the others the mounts that would clash with it.
pub fn Partial.place(edit self, problem: Problem, antenna: Size, mount: Size) {
  index = @waiting.find(antenna) else panic("an antenna is placed only once")
  _ = @waiting.remove(index)
  _ = @rows.remove(index)
  @arrangement[antenna] = mount
  problem.add_scores(edit @totals, antenna, mount)
  for row, other in @waiting {
    spacing = problem.spacings[antenna][other]
    @rows[row].retain(cell => spacing.allows(problem.study.site.mounts, mount, cell.column))
  }
}

// Rounding down keeps a sum of averages a lower bound.
fn average(scores: [Int], weights: [Int]) -> Int {
  var total = 0
  for wind, score in scores { total += score * weights[wind] }
  total / weights.sum()
}

fn Partial.set_weights(edit self, problem: Problem, take weights: List<Int>) {
  var scores = List.filled(weights.size, 0)
  for row, antenna in @waiting {
    for edit cell in @rows[row] {
      scores.fill(0)
      problem.add_scores(edit scores, antenna, cell.column)
      cell.cost = average(scores, weights)
    }
  }

  @weights = weights
}

fn Partial.relax(self, problem: Problem) -> Assignment? {
  assignment.cheapest(@rows, problem.study.site.mounts.size)
}

// Raises the bound, by adding weight in each round to the wind that's worst for the assignment
// that the last round chose. It keeps the best weights that it saw.
pub fn Partial.tune(edit self, problem: Problem, rounds: Size) {
  var counts = List.filled(@weights.size, 0), best_weights = copy @weights, best_bound = 0
  for _ in 0..rounds {
    relaxed = @relax(problem) else return
    bound = average(@totals, @weights) + relaxed.cost
    if bound > best_bound {
      best_bound = bound
      best_weights = @weights
    }

    var totals = copy @totals
    for row, antenna in @waiting {
      problem.add_scores(edit totals, antenna, relaxed.columns[row])
    }

    worst = totals.find_max_by(total => total) else panic("a site has a wind")
    if totals[worst] == best_bound { break }  // No weights could give more.
    counts[worst] += 1
    @set_weights(problem, counts)
  }

  @set_weights(problem, best_weights)
}

// One way to go on, and a score that every arrangement that follows from it has to reach.
pub data Branch { antenna: Size, mount: Size, bound: Int }

// Drops the mounts that can't lead to a score below `cutoff`. Then it chooses a waiting antenna,
// and returns all that it has left, with the most promising first.
pub fn Partial.branches(edit self, problem: Problem, cutoff: Int) -> List<Branch> {
  relaxed = @relax(problem) else return []
  bounds = @cell_bounds(problem, relaxed) else return []
  for row, edit cells in @rows {
    var kept = List<Cell>()
    for index, cell in cells {
      if bounds[row][index] < cutoff { kept.push(cell) }
    }

    cells = kept
  }

  row = @most_urgent_row(problem, relaxed)
  kept_bounds = bounds[row].filter(bound => bound < cutoff)
  List
    .filled_by(kept_bounds.size, index => {
      Branch { antenna: @waiting[row], mount: @rows[row][index].column, bound: kept_bounds[index] }
    })
    .sorted_by(branch => branch.bound)
}

// Returns, for each cell of each row, a score that every arrangement that uses it has to reach.
// Returns none if a stack no longer fits.
fn Partial.cell_bounds(self, problem: Problem, relaxed: Assignment) -> List<List<Int>>? {
  placed = average(@totals, @weights)
  var bounds = List.filled_by(@rows.size, row => {
    @rows[row].map(cell => placed + relaxed.least_cost_with(row, cell))
  })

  if problem.stacks.is_empty() { return bounds }

  banded = stacks.in_bands(problem.stacks, problem.study.site.mounts, @waiting, @rows)
  stacked = try assignment.cheapest(banded.rows, banded.column_count)
  for row, cells in banded.rows {
    for index, cell in cells {
      bounds[row][index] = max(bounds[row][index], placed + stacked.least_cost_with(row, cell))
    }
  }

  bounds
}

// Settling the clashes in the relaxed assignment is what raises the bound. So after any antenna
// that has no choice, this takes one that clashes there, and then the one with the fewest mounts.
fn Partial.most_urgent_row(self, problem: Problem, relaxed: Assignment) -> Size {
  urgencies = List.filled_by(@waiting.size, row => {
    choices = @rows[row].size
    (choices <= 1, @has_clash(problem, relaxed, row), -choices)
  })

  urgencies.find_max_by(urgency => urgency) else panic("an antenna is waiting")
}

fn Partial.has_clash(self, problem: Problem, relaxed: Assignment, row: Size) -> Bool {
  mounts = problem.study.site.mounts
  for other_row, other in @waiting {
    spacing = problem.spacings[@waiting[row]][other]
    is_allowed = spacing.allows(mounts, relaxed.columns[row], relaxed.columns[other_row])
    if other_row != row and not is_allowed { return true }
  }

  false
}

// Roughly how many operations `branches`, or a round of `tune`, takes.
pub fn Partial.work(self, problem: Problem) -> Int {
  (@waiting.size + 1) * (@waiting.size + @weights.size) * problem.study.site.mounts.size + 500
}
