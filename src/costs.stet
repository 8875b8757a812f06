// What an arrangement's moves cost. The spec functions at the end state that a second time, for the
// claims, and are kept apart from the code on purpose.
part proofs/costs

import ./score { move_count }
import ./site { Arrangement, Cost, Outage, Site }

// Returns the cost of moving the marked antennas, wherever they go.
pub fn of_moving(site: Site, is_moved: [Bool]) -> Int {
  require is_moved.size == site.antennas.size
  claim result == moving_cost(site, is_moved)

  var total = 0
  for index, antenna in site.antennas {
    if is_moved[index] { total += antenna.move_cost }
  }

  for outage in site.outages {
    if outage.antennas.any(antenna => is_moved[antenna]) { total += outage.cost }
  }

  prove total == moving_cost(site, is_moved) by { unfold moving_cost(site, is_moved) }
  total
}

pub fn of_also_moving(site: Site, is_moved: [Bool], antenna: Size) -> Int {
  claim result == moving_cost(site, is_moved.with_item_at(antenna, true))

  var with_it = copy is_moved
  with_it[antenna] = true
  of_moving(site, with_it)
}

// Splits the cost of any further moves among the undecided antennas. Whichever of them move, their
// shares come to no more than they add.
pub fn split(site: Site, is_moved: [Bool], is_undecided: [Bool]) -> List<Int> {
  proved require is_moved.size == site.antennas.size and is_undecided.size == is_moved.size
  proved require every antenna, is_open in is_undecided { not (is_open and is_moved[antenna]) }
  claim result.size == site.antennas.size and every share in result { share >= 0 }
  claim every more: List<Bool> {
    if covers(more, is_moved) {
      moving_cost(site, is_moved) + marked_sum(result, more) <= moving_cost(site, more)
    }
  }

  var found: List<Int> = List.filled_by(site.antennas.size, antenna => {
    if is_undecided[antenna] { site.antennas[antenna].move_cost } else { 0 }
  })

  prove every more: List<Bool> {
    if covers(more, is_moved) { is_split(site, [], is_moved, found, more) }
  } by {
    marked_sums_add(found, move_costs(site), is_moved, more)
  }

  for done, outage in site.outages {
    invariant every more: List<Bool> {
      if covers(more, is_moved) { is_split(site, site.outages[..done], is_moved, found, more) }
    }

    if outage.antennas.any(antenna => is_moved[antenna]) { continue }
    share_out(outage.cost, outage.antennas.filter(antenna => is_undecided[antenna]), edit found)
  }

  found
}

fn share_out(cost: Cost, sharers: [Size], edit shares: [Int]) {
  claim shares.size == old shares.size and every at, share in shares { share >= (old shares)[at] }
  claim every more: List<Bool> {
    marked_sum(shares, more)
      <= marked_sum(old shares, more) + if has_any(sharers, more) { cost } else { 0 }
  }

  if sharers.is_empty() { return }
  portion = cost / sharers.size
  for done, antenna in sharers {
    invariant every more: List<Bool> {
      marked_sum(shares, more)
        <= marked_sum(old shares, more) + if has_any(sharers, more) { done * portion } else { 0 }
    }

    spec before = shares
    shares[antenna] += portion
    prove every more: List<Bool> {
      marked_sum(shares, more)
        == marked_sum(before, more) + if more.get(antenna) == true { portion } else { 0 }
    } by {
      changing_one_amount(before, antenna, shares[antenna], more)
    }
  }
}

pub fn of(site: Site, arrangement: Arrangement) -> Int {
  require arrangement.size == site.antennas.size
  claim result == cost_of(site, arrangement)

  of_moving(site, site.moved_in(arrangement))
}

pub fn count_moves(site: Site, arrangement: Arrangement) -> Int {
  require arrangement.size == site.antennas.size
  claim result == move_count(site, arrangement)

  site.moved_in(arrangement).count(is_moved => is_moved)
}

pub spec fn cost_of(site: Site, arrangement: [Size?]) -> Int {
  moving_cost(site, moves_in(site, arrangement))
}

// Marks each antenna that leaves the mount that it has today for another.
pub spec fn moves_in(site: Site, arrangement: [Size?]) -> [Bool] {
  opaque

  claim result.size == site.antennas.size
  claim every antenna, is_moved in result { is_moved == is_move(site, arrangement, antenna) }

  range_list(0, site.antennas.size).map(antenna => is_move(site, arrangement, antenna))
}

// Installing a new antenna isn't a move.
pub spec fn is_move(site: Site, arrangement: [Size?], antenna: Int) -> Bool {
  site.antennas.get(antenna)?.standing is some(:movable(home) | :fixed(home))
    and arrangement.get(antenna) is some(some(mount))
    and mount != home
}

// Each marked antenna is paid for, and so is each tenant that has any of them, once.
pub spec fn moving_cost(site: Site, is_moved: [Bool]) -> Int {
  opaque

  claim result >= 0

  marked_sum(move_costs(site), is_moved) + outage_costs(site.outages, is_moved)
}

spec fn move_costs(site: Site) -> [Int] { site.antennas.map(antenna => Int(antenna.move_cost)) }

pub spec fn marked_sum(amounts: [Int], is_marked: [Bool]) -> Int {
  range_list(0, amounts.size).sum(at => if is_marked.get(at) == true { amounts[at] } else { 0 })
}

spec fn outage_costs(outages: [Outage], is_moved: [Bool]) -> Int {
  outages.sum(outage => if has_any(outage.antennas, is_moved) { outage.cost } else { 0 })
}

spec fn has_any(antennas: [Size], is_moved: [Bool]) -> Bool {
  any antenna in antennas { is_moved.get(antenna) == true }
}
