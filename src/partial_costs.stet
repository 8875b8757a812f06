// What a partly made arrangement is bound to cost, and what that leaves of a budget.
//
// The cost depends only on which antennas move. An antenna is undecided while it's waiting, and may
// still have the mount that it has today.
part of partial

// Marks the antennas that move, however the arrangement is finished.
fn Partial.leaving(self, site: Site) -> List<Bool> {
  var is_leaving = List.filled_by(site.antennas.size, antenna => {
    site.antennas[antenna].mount_today() is some(home) and @arrangement[antenna] != some(home)
  })

  for row, antenna in @waiting {
    if site.antennas[antenna].mount_today() is some(home)
        and @rows[row].any(cell => cell.column == home) {
      is_leaving[antenna] = false
    }
  }

  is_leaving
}

// Returns a cost that every way to finish the arrangement has to reach.
pub fn Partial.least_cost(self, site: Site) -> Int { costs.of_moving(site, @leaving(site)) }

// Returns the cost if every undecided antenna moves.
pub fn Partial.greatest_cost(self, site: Site) -> Int {
  var is_moved = @leaving(site)
  for antenna in @waiting {
    is_moved[antenna] = site.antennas[antenna].standing is :movable(_)
  }

  costs.of_moving(site, is_moved)
}

// Leaves where they are the antennas that it would cost too much to move. Returns false if there's
// no way to stay within the budget.
pub fn Partial.keep_within(edit self, problem: Problem, budget: Int) -> Bool {
  site = problem.study.site
  loop {
    is_leaving = @leaving(site)
    if costs.of_moving(site, is_leaving) > budget { return false }

    staying = @waiting.filter(antenna => {
      site.antennas[antenna].standing is :fixed(_)
        or site.antennas[antenna].standing is :movable(_)
          and costs.of_also_moving(site, is_leaving, antenna) > budget
    })

    if staying.is_empty() { return true }
    for antenna in staying {
      home = site.antennas[antenna].mount_today() else panic("a new antenna costs nothing")
      if not @may_place(antenna, home) { return false }
      @place(problem, antenna, home)
    }
  }
}

// Returns an undecided antenna whose move would add to the cost.
pub fn Partial.next_undecided(self, site: Site) -> Size? {
  is_leaving = @leaving(site)
  spent = costs.of_moving(site, is_leaving)
  @waiting.first_where(antenna => {
    site.antennas[antenna].standing is :movable(_)
      and costs.of_also_moving(site, is_leaving, antenna) > spent
  })
}

// Takes one mount away from a waiting antenna.
pub fn Partial.forbid(edit self, antenna: Size, mount: Size) {
  row = @waiting.find(antenna) else panic("the antenna is waiting")
  @rows[row].retain(cell => cell.column != mount)
}
