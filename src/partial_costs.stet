// What a partly made arrangement is bound to cost, and what that leaves of a budget.
//
// The cost depends only on which antennas move. An antenna is undecided while it's waiting, and may
// still have the mount that it has today.
part of partial

// Marks the antennas that move, however the arrangement is finished.
fn Partial.leaving(self, site: Site) -> List<Bool> {
  proved require @is_lawful(site)
  claim result.size == site.antennas.size
  claim every rival: Arrangement {
    if @can_become(site, rival) { covers(moves_in(site, rival), result) }
  }

  var is_leaving = List.filled_by(site.antennas.size, antenna => {
    site.antennas[antenna].mount_today() is some(home) and @arrangement[antenna] != some(home)
  })

  for row, antenna in @waiting {
    invariant is_leaving.size == site.antennas.size and every other, is_marked in is_leaving {
      if is_marked {
        site.antennas[other].mount_today() is some(home)
          and @arrangement[other] != some(home)
          and every done in 0..row { @waiting[done] != other or not has_column(@rows[done], home) }
      }
    }

    if site.antennas[antenna].mount_today() is some(home)
        and @rows[row].any(cell => cell.column == home) {
      is_leaving[antenna] = false
    }
  }

  is_leaving
}

// Returns a cost that every way to finish the arrangement has to reach.
pub fn Partial.least_cost(self, site: Site) -> Int {
  proved require @is_lawful(site)
  claim every rival: Arrangement {
    if @can_become(site, rival) { result <= cost_of(site, rival) }
  }

  is_leaving = @leaving(site)
  prove every rival: Arrangement {
    if @can_become(site, rival) { moving_cost(site, is_leaving) <= cost_of(site, rival) }
  } by {
    costs.more_moves_cost_more(site, moves_in(site, rival), is_leaving)
  }

  costs.of_moving(site, is_leaving)
}

// Returns the cost if every undecided antenna moves.
pub fn Partial.greatest_cost(self, site: Site) -> Int {
  proved require @is_lawful(site)

  var is_moved = @leaving(site)
  for antenna in @waiting {
    is_moved[antenna] = site.antennas[antenna].standing is :movable(_)
  }

  costs.of_moving(site, is_moved)
}

// Leaves where they are the antennas that have nowhere else to go, or would cost too much to move.
// Returns false if there's no way to stay within the budget.
pub fn Partial.keep_within(edit self, problem: Problem, budget: Int) -> Bool {
  proved require @is_sound(problem.study)
  claim @is_sound(problem.study)
  claim every rival: Arrangement {
    if (old self).can_afford(problem.study.site, budget, rival) {
      result and @can_become(problem.study.site, rival)
    }
  }

  site = problem.study.site
  loop {
    invariant every rival: Arrangement {
      if (old self).can_afford(site, budget, rival) { @can_become(site, rival) }
    }

    if @least_cost(site) > budget { return false }
    staying = @bound_to_stay(site, budget)
    if staying.is_empty() { return true }
    for (antenna, home) in staying {
      if @arrangement[antenna] is not none { panic("an antenna is listed only once") }
      if not @may_place(antenna, home) { return false }
      @place(problem, antenna, home)
    }
  }
}

// Returns those waiting antennas, each with the mount that it has today.
fn Partial.bound_to_stay(self, site: Site, budget: Int) -> List<(Size, Size)> {
  proved require @is_lawful(site)
  claim every rival: Arrangement {
    if @can_afford(site, budget, rival) {
      every pair in result { rival.get(pair.0) == some(some(pair.1)) }
    }
  }

  is_leaving = @leaving(site)
  var staying = List<(Size, Size)>()
  for row, antenna in @waiting {
    home = site.antennas[antenna].mount_today() else continue
    if @rows[row].all(cell => cell.column == home)
        or costs.of_also_moving(site, is_leaving, antenna) > budget {
      prove every rival: Arrangement {
        if @can_afford(site, budget, rival) { rival[antenna] == some(home) }
      } by {
        if costs.is_move(site, rival, antenna) {
          costs.more_moves_cost_more(
            site,
            moves_in(site, rival),
            is_leaving.with_item_at(antenna, true),
          )
        }
      }

      staying.push((antenna, home))
    }
  }

  staying
}

// Takes one mount away from a waiting antenna.
pub fn Partial.forbid(edit self, antenna: Size, mount: Size) {
  claim every study: Study {
    if (old self).is_sound(study) {
      @is_sound(study) and every rival: Arrangement {
        if (old self).can_become(study.site, rival) and rival[antenna] != some(mount) {
          @can_become(study.site, rival)
        }
      }
    }
  }

  row = @waiting.find(antenna) else panic("the antenna is waiting")
  @rows[row].retain(cell => cell.column != mount)
}

// Returns what each undecided antenna's move takes out of what's left of the budget.
pub fn Partial.cost_shares(self, site: Site, budget: Int) -> CostShares {
  proved require @is_lawful(site)
  claim are_amounts(result.moves, site.antennas.size)
  claim every rival: Arrangement {
    if @can_afford(site, budget, rival) { result.allow(moves_in(site, rival)) }
  }

  var is_undecided = List.filled(site.antennas.size, false)
  is_leaving = @leaving(site)
  for antenna in @waiting {
    is_undecided[antenna] =
      site.antennas[antenna].standing is :movable(_) and not is_leaving[antenna]
  }

  CostShares {
    moves: costs.split(site, is_leaving, is_undecided),
    budget_left: budget - costs.of_moving(site, is_leaving),
  }
}

// Drops the mounts that can't lead to a score below `cutoff` without exceeding the tolls'
// allowance. Returns the relaxed assignment, in which each move pays its toll, or none if nothing
// is left.
pub fn Partial.narrow(edit self, problem: Problem, cutoff: Int, tolls: Tolls) -> Assignment? {
  proved require @is_sound(problem.study)
    and are_amounts(tolls.moves, problem.study.site.antennas.size)
  claim @is_sound(problem.study)
  claim every rival: Arrangement {
    if (old self).can_become(problem.study.site, rival)
        and tolls.allow(moves_in(problem.study.site, rival))
        and score_of(problem.study, rival) < cutoff {
      result is not none and @can_become(problem.study.site, rival)
    }
  }

  site = problem.study.site
  tolled = List.filled_by(@rows.size, row => {
    with_toll(@rows[row], site.antennas[@waiting[row]].mount_today(), tolls.moves[@waiting[row]])
  })

  placed = average(@totals, @weights)
  prove every rival: Arrangement {
    if @can_become(site, rival) and tolls.allow(moves_in(site, rival)) {
      @has_picks(rival)
        and is_assignment(tolled, @picks(rival, tolled))
        and placed + total_cost(@picks(rival, tolled)) - tolls.allowance
          <= score_of(problem.study, rival)
    }
  } by {
    tolled_picks_are_an_assignment(self, problem.study, tolled, tolls, rival)
    picks_cost_no_more(self, problem.study, rival, placed)
  }

  relaxed = try assignment.cheapest(tolled, site.mounts.size)
  bounds = List.filled_by(tolled.size, row => {
    tolled[row].map(cell => placed + relaxed.least_cost_with(row, cell) - tolls.allowance)
  })

  prove every rival: Arrangement {
    if @can_become(site, rival) and tolls.allow(moves_in(site, rival)) {
      @are_fair(bounds, problem.study, rival)
    }
  }

  @drop_cells(problem, bounds, cutoff)
  if @rows.any(cells => cells.is_empty()) { none } else { relaxed }
}

fn with_toll(cells: [Cell], home: Size?, toll: Int) -> List<Cell> {
  cells.map(cell => {
    Cell {
      ..cell,
      cost: cell.cost + if home is some(mount) and mount != cell.column { toll } else { 0 },
    }
  })
}

// About how often a round visits a cell other than to weigh it: to look for its antenna's home, add
// its toll, try it in the assignment, bound it and keep or drop it.
const visits_per_cell = 10

// About how often a round scans the mounts for each waiting antenna, to assign it one, and the
// antennas, to cost its move.
const scans_per_antenna = 4

// Roughly how many operations a round of `keep_within`, `narrow` and `shift_weight` takes. Unlike
// `work`, it counts just the cells that are left, since narrowing drops so many.
pub fn Partial.narrowing_work(self, site: Site) -> Int {
  @rows.sum(cells => Int(cells.size)) * (@weights.size + visits_per_cell)
    + scans_per_antenna * (@waiting.size + 1) * (site.mounts.size + site.antennas.size)
    + step_overhead
}

// The rest only steers the search.

pub fn Partial.overspends(self, site: Site, relaxed: Assignment, shares: CostShares) -> Bool {
  var spent = 0
  for row, antenna in @waiting {
    if site.antennas[antenna].mount_today() != relaxed.columns[row] {
      spent += shares.moves[antenna]
    }
  }

  spent > shares.budget_left
}

const whole_weight = 256  // The weights are whole numbers, which add up to about this.

// Gives one part in `parts` of the weight to the wind that's worst for the relaxed assignment. The
// others' weights are rounded down, since any that's left on a harmless wind lowers the bound a
// lot.
pub fn Partial.shift_weight(edit self, problem: Problem, relaxed: Assignment, parts: Int) {
  proved require @is_sound(problem.study) and 1 <= parts <= whole_weight
  claim @is_sound(problem.study) and @has_same_choices(old self)

  worst = worst_wind(@relaxed_totals(problem, relaxed))
  shifted = whole_weight / parts
  sum = @weights.sum()
  var weights = @weights.map(weight => weight * (whole_weight - shifted) / sum)
  weights[worst] += shifted
  @set_weights(problem, weights)
}

// An undecided antenna, and whether the relaxed assignment moves it.
pub data Choice { antenna: Size, home: Size, is_moved: Bool }

// Of the antennas whose move would add to the cost, this takes one that clashes in the relaxed
// assignment, and then one that moves there, since settling those is what raises the bound.
pub fn Partial.most_urgent_choice(self, problem: Problem, relaxed: Assignment) -> Choice? {
  proved require @is_sound(problem.study)
  claim if result is some(choice) { @has_choice(choice.antenna, choice.home) }

  site = problem.study.site
  is_leaving = @leaving(site)
  spent = costs.of_moving(site, is_leaving)
  var chosen: Choice? = none, greatest = (false, false, 0)
  for row, antenna in @waiting {
    :movable(home) = site.antennas[antenna].standing else continue
    if not @rows[row].any(cell => cell.column == home) { continue }
    if costs.of_also_moving(site, is_leaving, antenna) == spent { continue }
    is_moved = relaxed.columns[row] != home
    urgency = (@has_clash(problem, relaxed, row), is_moved, Int(@rows[row].size))
    if urgency > greatest {
      chosen = Choice { antenna, home, is_moved }
      greatest = urgency
    }
  }

  chosen
}

pub spec fn Partial.can_afford(self, site: Site, budget: Int, rival: [Size?]) -> Bool {
  @can_become(site, rival) and cost_of(site, rival) <= budget
}
