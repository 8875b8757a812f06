// What an arrangement's moves cost. The spec functions at the end state that a second time, for the
// claims, and are kept apart from the code on purpose.
import ./site { Arrangement, Site }

// Returns the cost of moving the marked antennas, wherever they go.
pub fn of_moving(site: Site, is_moved: [Bool]) -> Int {
  require is_moved.size == site.antennas.size
  claim result == moving_cost(site, is_moved)

  var total = 0
  for index, antenna in site.antennas {
    if is_moved[index] { total += antenna.move_cost }
  }

  for outage in site.outages {
    if outage.antennas.any(antenna => is_moved[antenna]) { total += outage.cost }
  }

  total
}

pub fn of_also_moving(site: Site, is_moved: [Bool], antenna: Size) -> Int {
  var with_it = copy is_moved
  with_it[antenna] = true
  of_moving(site, with_it)
}

// Splits the cost of any further moves among the undecided antennas. Whichever of them move, their
// prices come to no more than they add.
pub fn split(site: Site, is_moved: [Bool], is_undecided: [Bool]) -> List<Int> {
  var found: List<Int> = List.filled_by(site.antennas.size, antenna => {
    if is_undecided[antenna] { site.antennas[antenna].move_cost } else { 0 }
  })

  for outage in site.outages {
    if outage.antennas.any(antenna => is_moved[antenna]) { continue }
    sharers = outage.antennas.filter(antenna => is_undecided[antenna])
    for antenna in sharers { found[antenna] += outage.cost / sharers.size }
  }

  found
}

pub fn of(site: Site, arrangement: Arrangement) -> Int {
  require arrangement.size == site.antennas.size
  claim result == cost_of(site, arrangement)

  of_moving(site, site.moved_in(arrangement))
}

pub spec fn cost_of(site: Site, arrangement: [Size?]) -> Int {
  moving_cost(
    site,
    range_list(0, site.antennas.size).map(antenna => is_move(site, arrangement, antenna)),
  )
}

// The antenna leaves the mount that it has today for another. Installing a new one isn't a move.
pub spec fn is_move(site: Site, arrangement: [Size?], antenna: Int) -> Bool {
  site.antennas.get(antenna)?.standing is some(:movable(home) | :fixed(home))
    and arrangement.get(antenna) is some(some(mount))
    and mount != home
}

// Each marked antenna is paid for, and so is each tenant that has any of them, once.
pub spec fn moving_cost(site: Site, is_moved: [Bool]) -> Int {
  range_list(0, site.antennas.size).sum(antenna => {
    if is_moved.get(antenna) == true { site.antennas.get(antenna)?.move_cost else 0 } else { 0 }
  })
    + site.outages.sum(outage => {
      if outage.antennas.any(antenna => is_moved.get(antenna) == true) { outage.cost } else { 0 }
    })
}
