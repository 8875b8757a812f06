// What a partly made arrangement is bound to cost, and what that leaves of a budget.
//
// The cost depends only on which antennas move. An antenna is undecided while it's waiting, and may
// still have the mount that it has today.
part of partial

// Marks the antennas that move, however the arrangement is finished.
fn Partial.leaving(self, site: Site) -> List<Bool> {
  var is_leaving = List.filled_by(site.antennas.size, antenna => {
    site.antennas[antenna].mount_today() is some(home) and @arrangement[antenna] != some(home)
  })

  for row, antenna in @waiting {
    if site.antennas[antenna].mount_today() is some(home)
        and @rows[row].any(cell => cell.column == home) {
      is_leaving[antenna] = false
    }
  }

  is_leaving
}

// Returns a cost that every way to finish the arrangement has to reach.
pub fn Partial.least_cost(self, site: Site) -> Int { costs.of_moving(site, @leaving(site)) }

// Returns the cost if every undecided antenna moves.
pub fn Partial.greatest_cost(self, site: Site) -> Int {
  var is_moved = @leaving(site)
  for antenna in @waiting {
    is_moved[antenna] = site.antennas[antenna].standing is :movable(_)
  }

  costs.of_moving(site, is_moved)
}

// Leaves where they are the antennas that have nowhere else to go, or would cost too much to move.
// Returns false if there's no way to stay within the budget.
pub fn Partial.keep_within(edit self, problem: Problem, budget: Int) -> Bool {
  site = problem.study.site
  loop {
    is_leaving = @leaving(site)
    if costs.of_moving(site, is_leaving) > budget { return false }

    var staying = List<Size>()
    for row, antenna in @waiting {
      home = site.antennas[antenna].mount_today() else continue
      if @rows[row].all(cell => cell.column == home)
          or costs.of_also_moving(site, is_leaving, antenna) > budget {
        staying.push(antenna)
      }
    }

    if staying.is_empty() { return true }
    for antenna in staying {
      home = site.antennas[antenna].mount_today() else panic("a new antenna costs nothing")
      if not @may_place(antenna, home) { return false }
      @place(problem, antenna, home)
    }
  }
}

// Takes one mount away from a waiting antenna.
pub fn Partial.forbid(edit self, antenna: Size, mount: Size) {
  row = @waiting.find(antenna) else panic("the antenna is waiting")
  @rows[row].retain(cell => cell.column != mount)
}

// Returns what each undecided antenna's move takes out of what's left of the budget.
pub fn Partial.prices(self, site: Site, budget: Int) -> Prices {
  var is_undecided = List.filled(site.antennas.size, false)
  is_leaving = @leaving(site)
  for antenna in @waiting {
    is_undecided[antenna] =
      site.antennas[antenna].standing is :movable(_) and not is_leaving[antenna]
  }

  Prices {
    moves: costs.split(site, is_leaving, is_undecided),
    allowance: budget - costs.of_moving(site, is_leaving),
  }
}

// Drops the mounts that can't lead to a score below `cutoff` without exceeding the tolls'
// allowance. Returns the relaxed assignment, in which each move pays its toll, or none if nothing
// is left.
pub fn Partial.narrow(edit self, problem: Problem, cutoff: Int, tolls: Prices) -> Assignment? {
  site = problem.study.site
  tolled = List.filled_by(@rows.size, row => {
    with_toll(@rows[row], site.antennas[@waiting[row]].mount_today(), tolls.moves[@waiting[row]])
  })

  relaxed = try assignment.cheapest(tolled, site.mounts.size)
  base = average(@totals, @weights) - tolls.allowance
  bounds = List.filled_by(tolled.size, row => {
    tolled[row].map(cell => base + relaxed.least_cost_with(row, cell))
  })

  for row, edit cells in @rows { cells = cells_below(cells, bounds[row], cutoff) }
  if @rows.any(cells => cells.is_empty()) { none } else { relaxed }
}

fn with_toll(cells: [Cell], home: Size?, toll: Int) -> List<Cell> {
  cells.map(cell => {
    Cell {
      ..cell,
      cost: cell.cost + if home is some(mount) and mount != cell.column { toll } else { 0 },
    }
  })
}

// Roughly how many operations a round of `keep_within`, `narrow` and `shift_weight` takes.
pub fn Partial.narrowing_work(self, site: Site) -> Int {
  @rows.sum(cells => Int(cells.size)) * (@weights.size + 10)
    + 4 * (@waiting.size + 1) * (site.mounts.size + site.antennas.size)
    + 500
}

// The rest only steers the search.

pub fn Partial.overspends(self, site: Site, relaxed: Assignment, prices: Prices) -> Bool {
  var spent = 0
  for row, antenna in @waiting {
    if site.antennas[antenna].mount_today() != relaxed.columns[row] {
      spent += prices.moves[antenna]
    }
  }

  spent > prices.allowance
}

pub fn Partial.relaxed_totals(self, problem: Problem, relaxed: Assignment) -> List<Int> {
  var totals = copy @totals
  for row, antenna in @waiting {
    problem.add_scores(edit totals, antenna, relaxed.columns[row])
  }

  totals
}

const whole_weight = 256

// Gives one part in `parts` of the weight to the wind that's worst for the relaxed assignment. The
// others' weights are rounded down, since any that's left on a harmless wind lowers the bound a
// lot.
pub fn Partial.shift_weight(edit self, problem: Problem, relaxed: Assignment, parts: Int) {
  totals = @relaxed_totals(problem, relaxed)
  worst = totals.find_max_by(total => total) else panic("a site has a wind")

  shifted = whole_weight / parts
  sum = @weights.sum()
  var weights = @weights.map(weight => weight * (whole_weight - shifted) / sum)
  weights[worst] += shifted
  @set_weights(problem, weights)
}

// An undecided antenna, and whether the relaxed assignment moves it.
pub data Choice { antenna: Size, home: Size, is_moved: Bool }

// Of the antennas whose move would add to the cost, this takes one that clashes in the relaxed
// assignment, and then one that moves there, since settling those is what raises the bound.
pub fn Partial.most_urgent_choice(self, problem: Problem, relaxed: Assignment) -> Choice? {
  site = problem.study.site
  is_leaving = @leaving(site)
  spent = costs.of_moving(site, is_leaving)
  var chosen: Choice? = none, greatest = (false, false, 0)
  for row, antenna in @waiting {
    :movable(home) = site.antennas[antenna].standing else continue
    if costs.of_also_moving(site, is_leaving, antenna) == spent { continue }
    is_moved = relaxed.columns[row] != home
    urgency = (@has_clash(problem, relaxed, row), is_moved, Int(@rows[row].size))
    if urgency > greatest {
      chosen = Choice { antenna, home, is_moved }
      greatest = urgency
    }
  }

  chosen
}
