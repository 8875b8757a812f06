// A partly made arrangement, and a lower bound on the score of every way to finish it.
//
// A score orders arrangements by their worst load, and then by their number of moves. It's the
// greatest of one sum for each wind, so a weighted average of those sums is never more than it.
// The least such average, if spacing is ignored, is an assignment problem.
part partial_costs, proofs/partial, proofs/partial_costs

import ./assignment { Assignment, Cell, is_assignment, total_cost }
import ./costs { cost_of, covers, marked_sum, moves_in, moving_cost }
import ./rules { Spacing }
import ./score { antenna_scores, are_weights, is_sum, score_of, weighted, wind_scores }
import ./site { Antenna, Arrangement, Mount, Site }
import ./slots { Slots }
import ./stacks { Stack }
import ./study { Study }
import ./tolls { CostShares, Tolls, are_amounts }

// What stays the same throughout a search.
pub type Problem {
  pub readonly study: read Study,
  pub readonly overload: Int,  // the least score of an arrangement that's over the load limit
  spacings: List<List<Spacing>>,
  stacks: List<Stack>,
  slots: Slots?,
}
  claim @overload == score.score_for(@study.site, @study.site.load_limit + 1, 0)
  claim every stack in @stacks { stacks.is_stack(stack, @spacings) }
  claim @spacings.size == @study.site.antennas.size and every a, row in @spacings {
    row.size == @spacings.size
      and every b, needed in row { rules.is_spacing(@study.site, a, b, needed) }
  }

pub fn Problem.new(study: Study) -> Problem {
  claim result.study == study

  count = study.site.antennas.size
  spacings = List.filled_by(count, a => List.filled_by(count, b => rules.spacing(study.site, a, b)))
  overload = least_score(study.site, study.site.load_limit + 1)
  Problem {
    study,
    overload,
    spacings,
    stacks: stacks.find_stacks(spacings),
    slots: slots.find_slots(study.site),
  }
}

// One newton metre counts for more than moving every antenna.
pub fn least_score(site: Site, load: Int) -> Int { load * (site.antennas.size + 1) }

fn Problem.add_scores(self, edit totals: [Int], antenna: Size, mount: Size) {
  proved require totals.size == @study.site.winds.size
  claim is_sum(totals, old totals, antenna_scores(@study, antenna, mount))

  is_move = @study.site.antennas[antenna].mount_today() is some(today) and today != mount
  for wind, leverage in @study.leverages[antenna][mount] {
    totals[wind] += least_score(@study.site, leverage) + if is_move { 1 } else { 0 }
  }
}

pub fn Problem.score(self, arrangement: Arrangement) -> Int {
  require @study.site.can_hold(arrangement)
  claim result == score_of(@study, arrangement)

  moves = costs.count_moves(@study.site, arrangement)
  least_score(@study.site, @study.worst_load(arrangement)) + moves
}

pub type Partial {
  pub readonly arrangement: Arrangement,
  totals: List<Int>,       // the placed antennas' score in each wind
  weights: List<Int>,      // each wind's weight in the average
  waiting: List<Size>,     // the antennas that have no mount yet
  rows: List<List<Cell>>,  // the mounts that each of those may still have, with its average score
}

// Returns a mast with nothing placed.
pub fn Partial.new(problem: Problem) -> Partial {
  claim result.is_sound(problem.study) and result.can_become_any(problem.study.site)

  site = problem.study.site
  var partial = Partial {
    arrangement: List.filled(site.antennas.size, none),
    totals: List.filled(site.winds.size, 0),
    weights: [],
    waiting: List.filled_by(site.antennas.size, antenna => antenna),
    rows: site.antennas.map(antenna => suitable_cells(site, antenna)),
  }

  partial.set_weights(problem, List.filled(site.winds.size, 1))
  partial
}

fn suitable_cells(site: Site, antenna: Antenna) -> List<Cell> {
  claim every cell in result {
    cell.column < site.mounts.size and rules.suits(antenna, cell.column, site.mounts[cell.column])
  }

  claim every index, mount in site.mounts {
    if rules.suits(antenna, index, mount) { has_column(result, index) }
  }

  var cells = List<Cell>()
  for mount in 0..site.mounts.size {
    if rules.is_suitable(site, antenna, mount) { cells.push(Cell { column: mount, cost: 0 }) }
  }

  cells
}

// Returns the score, once every antenna is placed.
pub fn Partial.final_score(self) -> Int? {
  claim every study: Study {
    if result is some(found) and @is_sound(study) {
      rules.keeps_rules(study.site, @arrangement)
        and found == score_of(study, @arrangement)
        and every rival: Arrangement {
          if @can_become(study.site, rival) { rival == @arrangement }
        }
    }
  }

  if @waiting.is_empty() { @totals.max() } else { none }
}

// Says whether the antenna is waiting, and still has this mount to choose from.
pub fn Partial.may_place(self, antenna: Size, mount: Size) -> Bool {
  claim result == @has_choice(antenna, mount)

  for row, waiting in @waiting {
    if waiting == antenna and @rows[row].any(cell => cell.column == mount) { return true }
  }

  false
}

// Places a waiting antenna, and takes away from the others the mounts that would clash with it.
pub fn Partial.place(edit self, problem: Problem, antenna: Size, mount: Size) {
  proved require @is_sound(problem.study) and @has_choice(antenna, mount)
  claim @is_sound(problem.study)
  claim @arrangement == (old @arrangement).with_item_at(antenna, some(mount))

  // No arrangement that has the antenna on that mount is lost.
  claim every rival: Arrangement {
    if (old self).can_become(problem.study.site, rival) and rival[antenna] == some(mount) {
      @can_become(problem.study.site, rival)
    }
  }

  index = @waiting.find(antenna) else panic("an antenna is placed only once")
  _ = @waiting.remove(index)
  _ = @rows.remove(index)
  proof score.placing_adds(problem.study, @arrangement, antenna, mount)
  @arrangement[antenna] = mount
  problem.add_scores(edit @totals, antenna, mount)
  for row, other in @waiting { problem.drop_clashes(antenna, mount, other, edit @rows[row]) }
}

// Takes away from another antenna's cells those that would clash with this antenna's mount.
inline fn Problem.drop_clashes(
  self,
  antenna: Size,
  mount: Size,
  other: Size,
  edit cells: List<Cell>,
) {
  proved require mount < @study.site.mounts.size
  proved require every cell in cells { cell.column < @study.site.mounts.size }
  claim are_clear_of(@study.site, antenna, mount, other, old cells, cells)

  spacing = @spacings[antenna][other]
  cells.retain(cell => spacing.allows(@study.site.mounts, mount, cell.column))
}

// Rounding down keeps a sum of averages a lower bound.
fn average(scores: [Int], weights: [Int]) -> Int {
  proved require are_weights(weights) and every score in scores { score >= 0 }
  claim result * weights.sum() <= weighted(scores, weights)

  var total: i128 = 0  // The average fits in an Int, but the sum may not.
  for wind, score in scores {
    invariant total >= 0 and total == weighted(scores[..wind], weights)

    total += i128(score) * weights[wind]
  }

  Int(total / weights.sum())
}

fn Partial.set_weights(edit self, problem: Problem, take weights: List<Int>) {
  proved require weights.size == problem.study.site.winds.size and are_weights(weights)
  proved require @rows.size == @waiting.size
  claim @has_same_choices(old self) and @is_weighted(problem.study)

  var scores = List.filled(weights.size, 0)
  for row, antenna in @waiting {
    for edit cell in @rows[row] {
      scores.fill(0)
      problem.add_scores(edit scores, antenna, cell.column)
      cell.cost = average(scores, weights)
    }
  }

  @weights = weights
}

fn Partial.relax(self, problem: Problem) -> Assignment? {
  claim assignment.is_fair(result, @rows)

  assignment.cheapest(@rows, problem.study.site.mounts.size)
}

// Returns the score in each wind, if the waiting antennas go where the relaxed assignment says.
pub fn Partial.relaxed_totals(self, problem: Problem, relaxed: Assignment) -> List<Int> {
  proved require @is_sound(problem.study)

  var totals = copy @totals
  for row, antenna in @waiting {
    problem.add_scores(edit totals, antenna, relaxed.columns[row])
  }

  totals
}

fn worst_wind(totals: [Int]) -> Size {
  totals.find_max_by(total => total) else panic("a site has a wind")
}

// Raises the bound, by adding weight in each round to the wind that's worst for the assignment
// that the last round chose. It keeps the best weights that it saw.
pub fn Partial.tune(edit self, problem: Problem, rounds: Size) {
  proved require @is_sound(problem.study)
  claim @is_sound(problem.study) and @has_same_choices(old self)

  var counts = List.filled(@weights.size, 0), best_weights = copy @weights, best_bound = 0
  for _ in 0..rounds {
    relaxed = @relax(problem) else return
    bound = average(@totals, @weights) + relaxed.cost
    if bound > best_bound {
      best_bound = bound
      best_weights = @weights
    }

    totals = @relaxed_totals(problem, relaxed)
    worst = worst_wind(totals)
    if totals[worst] == best_bound { break }  // No weights could give more.
    counts[worst] += 1
    @set_weights(problem, counts)
  }

  @set_weights(problem, best_weights)
}

// One way to go on, and a score that every arrangement that follows from it has to reach.
pub data Branch { antenna: Size, mount: Size, bound: Int }

// Drops the mounts that can't lead to a score below `cutoff`. Then it chooses a waiting antenna,
// and returns all that it has left, with the most promising first.
pub fn Partial.branches(edit self, problem: Problem, cutoff: Int) -> List<Branch> {
  proved require @is_sound(problem.study)
  claim @is_sound(problem.study)
  claim every branch in result { @has_choice(branch.antenna, branch.mount) }
  claim every later, branch in result {
    every earlier in 0..later { result[earlier].bound <= branch.bound }
  }

  // Whatever scores below the cutoff is still down one of the branches, whose bound it reaches.
  claim every rival: Arrangement {
    if (old self).can_become(problem.study.site, rival)
        and score_of(problem.study, rival) < cutoff {
      @can_become(problem.study.site, rival)
        and any branch in result { branch.leads_to(problem.study, rival) }
    }
  }

  prove every rival: Arrangement {
    if @can_become(problem.study.site, rival) { is_assignment(@rows, @picks(rival, @rows)) }
  } by {
    picks_are_an_assignment(self, problem.study, rival)
  }

  relaxed = @relax(problem) else return []
  if @has_inseparable_pair(problem, relaxed) or @is_out_of_slots(problem) { return [] }
  bounds = @cell_bounds(problem, relaxed) else return []
  @drop_cells(problem, bounds, cutoff)

  row = @most_urgent_row(problem, relaxed)
  kept_bounds = bounds[row].filter(bound => bound < cutoff)
  unsorted = List.filled_by(kept_bounds.size, index => {
    Branch { antenna: @waiting[row], mount: @rows[row][index].column, bound: kept_bounds[index] }
  })

  prove every rival: Arrangement {
    if (old self).can_become(problem.study.site, rival)
        and score_of(problem.study, rival) < cutoff {
      @can_become(problem.study.site, rival)
        and any branch in unsorted { branch.leads_to(problem.study, rival) }
    }
  } by {
    prove (old self).are_fair(bounds, problem.study, rival)
    prove every each in 0..@rows.size {
      @rows[each].has((old @rows)[each][(old self).pick(rival, each)])
    }

    at = (old self).pick(rival, row)
    prove any index in 0..kept_bounds.size {
      @rows[row][index] == (old @rows)[row][at] and kept_bounds[index] == bounds[row][at]
    }
  }

  unsorted.sorted_by(branch => branch.bound)
}

// Says whether two waiting antennas clash on all the mounts that they have left. Only a pair that
// clashes in the relaxed assignment can.
fn Partial.has_inseparable_pair(self, problem: Problem, relaxed: Assignment) -> Bool {
  proved require @is_sound(problem.study)
  claim if result {
    every rival: Arrangement { not @can_become(problem.study.site, rival) }
  }

  mounts = problem.study.site.mounts
  for row, antenna in @waiting {
    for other_row in 0..row {
      spacing = problem.spacings[antenna][@waiting[other_row]]
      if spacing.allows(mounts, relaxed.columns[row], relaxed.columns[other_row]) { continue }
      if not can_be_apart(spacing, mounts, @rows[row], @rows[other_row]) { return true }
    }
  }

  false
}

fn can_be_apart(spacing: Spacing, mounts: [Mount], cells: [Cell], other_cells: [Cell]) -> Bool {
  cells.any(here => other_cells.any(there => spacing.allows(mounts, here.column, there.column)))
}

// Says whether the waiting antennas are too long to all fit on the mounts that they have left.
fn Partial.is_out_of_slots(self, problem: Problem) -> Bool {
  proved require @is_sound(problem.study)
  claim if result {
    every rival: Arrangement { not @can_become(problem.study.site, rival) }
  }

  site = problem.study.site
  face_slots = problem.slots else return false
  slotted = face_slots.in_slots(site, @waiting, @rows)
  prove every rival: Arrangement {
    if @can_become(site, rival) { is_assignment(slotted, @picks(rival, slotted)) }
  } by {
    slotted_picks_are_an_assignment(self, problem.study, slotted, rival)
  }

  assignment.cheapest(slotted, 2 * site.mounts.size) is none
}

// Takes away each mount whose bound has reached the cutoff.
inline fn Partial.drop_cells(edit self, problem: Problem, bounds: [List<Int>], cutoff: Int) {
  proved require @is_sound(problem.study)
  proved require bounds.size == @rows.size
    and every row, cells in @rows { bounds[row].size == cells.size }
  claim @is_sound(problem.study)
  claim every rival: Arrangement {
    if (old self).can_become(problem.study.site, rival)
        and (old self).are_fair(bounds, problem.study, rival)
        and score_of(problem.study, rival) < cutoff {
      @can_become(problem.study.site, rival)
    }
  }

  for row, edit cells in @rows { cells = cells_below(cells, bounds[row], cutoff) }
}

// Returns the cells whose bounds are below the cutoff.
inline fn cells_below(cells: [Cell], bounds: [Int], cutoff: Int) -> List<Cell> {
  proved require bounds.size == cells.size
  claim are_kept(result, bounds.filter(bound => bound < cutoff), cells, bounds, cutoff)

  var kept = List<Cell>()
  for index, cell in cells {
    if bounds[index] < cutoff { kept.push(cell) }
  }

  kept
}

// Returns, for each cell of each row, a score that every arrangement that uses it has to reach.
// Returns none if a stack no longer fits.
fn Partial.cell_bounds(self, problem: Problem, relaxed: Assignment) -> List<List<Int>>? {
  proved require @is_sound(problem.study) and assignment.is_fair(relaxed, @rows)
  claim if result is some(bounds) {
    bounds.size == @rows.size and every row, cells in @rows { bounds[row].size == cells.size }
  }

  claim every rival: Arrangement {
    if @can_become(problem.study.site, rival) {
      result is some(bounds) and @are_fair(bounds, problem.study, rival)
    }
  }

  placed = average(@totals, @weights)
  var bounds = List.filled_by(@rows.size, row => {
    @rows[row].map(cell => placed + relaxed.least_cost_with(row, cell))
  })

  prove every rival: Arrangement {
    if @can_become(problem.study.site, rival) { @are_fair(bounds, problem.study, rival) }
  } by {
    picks_are_an_assignment(self, problem.study, rival)
    picks_cost_no_more(self, problem.study, rival, placed)
  }

  if problem.stacks.is_empty() { return bounds }

  banded = stacks.in_bands(problem.stacks, problem.study.site.mounts, @waiting, @rows)
  prove stacks.are_columns_below(@rows, problem.study.site.mounts.size)
  prove every rival: Arrangement {
    if @can_become(problem.study.site, rival) {
      is_assignment(banded.rows, @picks(rival, banded.rows))
        and placed + total_cost(@picks(rival, banded.rows)) <= score_of(problem.study, rival)
    }
  } by {
    banded_picks_are_an_assignment(self, problem, banded.rows, rival)
  }

  stacked = try assignment.cheapest(banded.rows, banded.column_count)
  prove every rival: Arrangement {
    if @can_become(problem.study.site, rival) {
      every row, cells in banded.rows {
        placed + stacked.bound(row, cells[@pick(rival, row)]) <= score_of(problem.study, rival)
      }
    }
  }

  for row, cells in banded.rows {
    for index, cell in cells {
      bounds[row][index] = max(bounds[row][index], placed + stacked.least_cost_with(row, cell))
    }
  }

  bounds
}

// Settling the clashes in the relaxed assignment is what raises the bound. So after any antenna
// that has no choice, this takes one that clashes there, and then the one with the fewest mounts.
fn Partial.most_urgent_row(self, problem: Problem, relaxed: Assignment) -> Size {
  urgencies = List.filled_by(@waiting.size, row => {
    choices = @rows[row].size
    (choices <= 1, @has_clash(problem, relaxed, row), -choices)
  })

  urgencies.find_max_by(urgency => urgency) else panic("an antenna is waiting")
}

fn Partial.has_clash(self, problem: Problem, relaxed: Assignment, row: Size) -> Bool {
  mounts = problem.study.site.mounts
  for other_row, other in @waiting {
    spacing = problem.spacings[@waiting[row]][other]
    is_allowed = spacing.allows(mounts, relaxed.columns[row], relaxed.columns[other_row])
    if other_row != row and not is_allowed { return true }
  }

  false
}

// Work is an estimate, and not a measurement. But it decides where a search stops, so a change to
// any number in `work` or `narrowing_work` changes the answers of searches that stop early.
//
// This much is charged for any step, for making its lists, so that small steps aren't nearly free.
const step_overhead = 500

// Roughly how many operations `branches`, or a round of `tune`, takes. The relaxed assignment may
// scan the mounts once for each pair of waiting antennas, and new weights take a sum over the winds
// for each of their mounts. One more antenna is counted, for the work that's left when none waits.
pub fn Partial.work(self, problem: Problem) -> Int {
  (@waiting.size + 1) * (@waiting.size + @weights.size) * problem.study.site.mounts.size
    + step_overhead
}

// The rest is for the claims.

pub spec fn Partial.is_sound(self, study: Study) -> Bool {
  @is_lawful(study.site) and @totals == wind_scores(study, @arrangement) and @is_weighted(study)
}

spec fn Partial.is_weighted(self, study: Study) -> Bool {
  @weights.size == study.site.winds.size
    and are_weights(@weights)
    and @rows.size == @waiting.size
    and every row, antenna in @waiting {
      every cell in @rows[row] { is_a_share(study, @weights, antenna, cell) }
    }
}

// The cell costs no more than the weighted average of what its antenna would score there.
spec fn is_a_share(study: Study, weights: [Int], antenna: Size, cell: Cell) -> Bool {
  opaque
  cell.cost * weights.sum() <= weighted(antenna_scores(study, antenna, cell.column), weights)
}

// The placed antennas keep the rules, and so would a waiting one on any mount that it has left.
pub spec fn Partial.is_lawful(self, site: Site) -> Bool {
  @arrangement.size == site.antennas.size
    and @rows.size == @waiting.size
    and @waiting.all_distinct(antenna => antenna)
    and (every antenna, place in @arrangement {
      if place is some(mount) {
        may_have(site, @arrangement, antenna, mount)
      } else {
        @waiting.has(antenna)
      }
    })
    and every row, antenna in @waiting {
      antenna < @arrangement.size
        and @arrangement[antenna] is none
        and every cell in @rows[row] { may_have(site, @arrangement, antenna, cell.column) }
    }
}

spec fn may_have(site: Site, arrangement: [Size?], antenna: Size, mount: Size) -> Bool {
  antenna < site.antennas.size
    and mount < site.mounts.size
    and rules.suits(site.antennas[antenna], mount, site.mounts[mount])
    and every other in 0..min(arrangement.size, site.antennas.size) {
      if other != antenna and arrangement[other] is some(there) {
        rules.are_apart(site, other, there, antenna, mount)
      }
    }
}

pub spec fn Partial.has_choice(self, antenna: Size, mount: Size) -> Bool {
  any row in 0..min(@waiting.size, @rows.size) {
    @waiting[row] == antenna and has_column(@rows[row], mount)
  }
}

spec fn has_column(cells: [Cell], column: Size) -> Bool {
  any cell in cells { cell.column == column }
}

// The rival keeps the rules, and placing the waiting antennas on mounts that they have left gives
// it.
pub spec fn Partial.can_become(self, site: Site, rival: [Size?]) -> Bool {
  rules.keeps_rules(site, rival)
    and rival.size == @arrangement.size
    and @rows.size == @waiting.size
    and (every antenna, place in @arrangement { place is none or rival[antenna] == place })
    and every row, antenna in @waiting {
      antenna < rival.size and rival[antenna] is some(mount) and has_column(@rows[row], mount)
    }
}

pub spec fn Partial.is_placed(self) -> Bool {
  every place in @arrangement { place is not none }
}

// Nothing has been placed or ruled out yet.
pub spec fn Partial.can_become_any(self, site: Site) -> Bool {
  (every place in @arrangement { place is none }) and every rival: Arrangement {
    if rules.keeps_rules(site, rival) { @can_become(site, rival) }
  }
}

// Only the weights and the costs differ.
pub spec fn Partial.has_same_choices(self, other: Partial) -> Bool {
  @arrangement == other.arrangement
    and @totals == other.totals
    and @waiting == other.waiting
    and @rows.size == other.rows.size
    and every row, cells in @rows {
      cells.size == other.rows[row].size
        and every index, cell in cells { cell.column == other.rows[row][index].column }
    }
}

// `kept` has just those of the other antenna's cells that are far enough from this antenna's mount.
spec fn are_clear_of(
  site: Site,
  antenna: Size,
  mount: Size,
  other: Size,
  cells: [Cell],
  kept: [Cell],
) -> Bool {
  (every cell in kept {
    cells.has(cell) and rules.are_apart(site, antenna, mount, other, cell.column)
  })
    and every cell in cells {
      if rules.are_apart(site, antenna, mount, other, cell.column) { kept.has(cell) }
    }
}

// Each cell that's below the cutoff is kept, at the same position as its bound.
spec fn are_kept(
  kept: [Cell],
  kept_bounds: [Int],
  cells: [Cell],
  bounds: [Int],
  cutoff: Int,
) -> Bool {
  kept.size == kept_bounds.size
    and cells.size == bounds.size
    and (every cell in kept { cells.has(cell) })
    and every index, cell in cells {
      if bounds[index] < cutoff {
        any at in 0..kept.size { kept[at] == cell and kept_bounds[at] == bounds[index] }
      }
    }
}

pub spec fn Branch.leads_to(self, study: Study, rival: [Size?]) -> Bool {
  @antenna < rival.size and rival[@antenna] == some(@mount) and @bound <= score_of(study, rival)
}
