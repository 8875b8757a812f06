// Why no way to finish a Partial scores less than its bounds say.
part of partial

// Where, in one row, the rival's mount for that antenna is.
spec fn Partial.pick(self, rival: [Size?], row: Int) -> Int {
  cells = @rows.get(row) else return 0
  antenna = @waiting.get(row) else return 0
  cells.find_where(cell => rival.get(antenna) == some(some(cell.column))) else 0
}

// The rival's cell from each row of a table that's laid out as the Partial's own rows are.
spec fn Partial.picks(self, rival: [Size?], rows: [List<Cell>]) -> [Cell] {
  range_list(0, @waiting.size)
    .map(row => rows.get(row)?.get(@pick(rival, row)) else Cell { column: 0, cost: 0 })
}

spec fn Partial.has_picks(self, rival: [Size?]) -> Bool {
  @rows.size == @waiting.size and every row, antenna in @waiting {
    0 <= @pick(rival, row) < @rows[row].size
      and antenna < rival.size
      and rival[antenna] == some(@rows[row][@pick(rival, row)].column)
  }
}

// In each row, the bound on the rival's own cell is no more than its score.
spec fn Partial.are_fair(self, bounds: [List<Int>], study: Study, rival: [Size?]) -> Bool {
  @has_picks(rival) and bounds.size == @rows.size and every row, cells in @rows {
    bounds[row].size == cells.size and bounds[row][@pick(rival, row)] <= score_of(study, rival)
  }
}

// No two of the rival's antennas share a mount.
proof fn picks_are_an_assignment(partial: Partial, study: Study, rival: [Size?]) {
  require partial.is_sound(study) and partial.can_become(study.site, rival)
  claim partial.has_picks(rival)
  claim is_assignment(partial.rows, partial.picks(rival, partial.rows))
}

// Nor do two of them share a band, and bands don't change the cost.
proof fn banded_picks_are_an_assignment(
  partial: Partial,
  problem: Problem,
  banded: [List<Cell>],
  rival: [Size?],
) {
  require partial.is_sound(problem.study) and partial.can_become(problem.study.site, rival)
  require stacks.shares_only_clashes(
    banded, problem.stacks, problem.study.site.mounts, partial.waiting, partial.rows,
  )
  claim is_assignment(banded, partial.picks(rival, banded))
  claim total_cost(partial.picks(rival, banded)) == total_cost(partial.picks(rival, partial.rows))

  picks_are_an_assignment(partial, problem.study, rival)
  own = partial.picks(rival, partial.rows)
  picks = partial.picks(rival, banded)
  prove every row, cell in picks { cell == banded[row][partial.pick(rival, row)] }
  prove every row, cell in own { cell == partial.rows[row][partial.pick(rival, row)] }
  prove every a in 0..picks.size {
    every b in 0..a { picks[a].column != picks[b].column }
  } by {
    keeps_stacks_apart(problem, rival, partial.waiting[a], own[a], partial.waiting[b], own[b])
  }
}

proof fn keeps_stacks_apart(
  problem: Problem,
  rival: [Size?],
  a: Size,
  here: Cell,
  b: Size,
  there: Cell,
) {
  require rules.keeps_rules(problem.study.site, rival)
    and a != b
    and a < rival.size
    and b < rival.size
  require rival[a] == some(here.column) and rival[b] == some(there.column)
  claim here.column != there.column
  claim every stack in problem.stacks {
    if stack.members.has(a) and stack.members.has(b) {
      stacks.rise(problem.study.site.mounts, here, there) >= stack.separation.units
    }
  }
}

// Nor do two of them share a slot.
proof fn slotted_picks_are_an_assignment(
  partial: Partial,
  study: Study,
  slotted: [List<Cell>],
  rival: [Size?],
) {
  require partial.is_sound(study) and partial.can_become(study.site, rival)
  require slots.shares_only_clashes(slotted, study.site, partial.waiting, partial.rows)
  claim is_assignment(slotted, partial.picks(rival, slotted))

  picks_are_an_assignment(partial, study, rival)
  own = partial.picks(rival, partial.rows)
  picks = partial.picks(rival, slotted)
  prove every row, cell in own { cell == partial.rows[row][partial.pick(rival, row)] }
  prove every a in 0..picks.size {
    every b in 0..a {
      rules.are_apart(
        study.site,
        partial.waiting[a],
        own[a].column,
        partial.waiting[b],
        own[b].column,
      )
    }
  }
}

// The rival's score is at least the average over the winds, of which each cell's cost is a share.
proof fn picks_cost_no_more(partial: Partial, study: Study, rival: [Size?], placed: Int) {
  require partial.is_sound(study) and partial.can_become(study.site, rival)
  require placed * partial.weights.sum() <= weighted(partial.totals, partial.weights)
  claim placed + total_cost(partial.picks(rival, partial.rows)) <= score_of(study, rival)

  picks = partial.picks(rival, partial.rows)
  costs_add_up(study, partial.weights, partial.arrangement, partial.waiting, picks, rival)
  score.average_is_at_most(wind_scores(study, rival), partial.weights, score_of(study, rival))
}

proof fn costs_add_up(
  study: Study,
  weights: [Int],
  arrangement: [Size?],
  waiting: [Size],
  picks: [Cell],
  rival: [Size?],
) {
  require arrangement.size == study.site.antennas.size and rival.size == arrangement.size
  require picks.size == waiting.size and waiting.all_distinct(antenna => antenna)
  require every antenna, place in arrangement { waiting.has(antenna) or rival[antenna] == place }
  require every row, antenna in waiting {
    antenna < arrangement.size
      and arrangement[antenna] is none
      and rival[antenna] == some(picks[row].column)
      and is_a_share(study, weights, antenna, picks[row])
  }

  decreases waiting.size
  claim weighted(wind_scores(study, arrangement), weights) + total_cost(picks) * weights.sum()
    <= weighted(wind_scores(study, rival), weights)

  if waiting.is_empty() {
    prove rival == arrangement
  } else {
    last = waiting.size - 1
    placed = arrangement.with_item_at(waiting[last], some(picks[last].column))
    score.placing_adds(study, arrangement, waiting[last], picks[last].column)
    score.weighted_adds(
      wind_scores(study, placed),
      wind_scores(study, arrangement),
      antenna_scores(study, waiting[last], picks[last].column),
      weights,
    )
    costs_add_up(study, weights, placed, waiting[..last], picks[..last], rival)
  }
}
