// Why the tolls that a way to finish a Partial pays are within their allowance.
part of partial

spec fn toll_for(site: Site, tolls: [Int], antenna: Size, mount: Size) -> Int {
  standing = site.antennas.get(antenna)?.standing else return 0
  if standing is :movable(home) | :fixed(home) and home != mount {
    tolls.get(antenna) else 0
  } else {
    0
  }
}

spec fn is_tolled(site: Site, tolls: [Int], antenna: Size, cell: Cell, tolled: Cell) -> Bool {
  tolled.column == cell.column
    and tolled.cost == cell.cost + toll_for(site, tolls, antenna, cell.column)
}

proof fn tolled_picks_are_an_assignment(
  partial: Partial,
  study: Study,
  tolled: [List<Cell>],
  tolls: Tolls,
  rival: [Size?],
) {
  require partial.is_sound(study) and partial.can_become(study.site, rival)
  require are_amounts(tolls.moves, study.site.antennas.size)
  require tolled.size == partial.rows.size and every row, cells in partial.rows {
    tolled[row].size == cells.size and every at, cell in cells {
      is_tolled(study.site, tolls.moves, partial.waiting[row], cell, tolled[row][at])
    }
  }

  claim partial.has_picks(rival) and is_assignment(tolled, partial.picks(rival, tolled))
  claim total_cost(partial.picks(rival, tolled))
    <= total_cost(partial.picks(rival, partial.rows))
      + marked_sum(tolls.moves, moves_in(study.site, rival))

  picks_are_an_assignment(partial, study, rival)
  own = partial.picks(rival, partial.rows)
  picks = partial.picks(rival, tolled)
  prove every row, cell in picks { cell == tolled[row][partial.pick(rival, row)] }
  prove every row, cell in own { cell == partial.rows[row][partial.pick(rival, row)] }
  tolls_add_up(tolls.moves, moves_in(study.site, rival), partial.waiting, own, picks)
}

// No antenna pays its toll twice.
proof fn tolls_add_up(tolls: [Int], is_moved: [Bool], waiting: [Size], own: [Cell], picks: [Cell]) {
  require own.size == waiting.size and picks.size == waiting.size
  require waiting.all_distinct(antenna => antenna) and every toll in tolls { toll >= 0 }
  require every row, antenna in waiting {
    antenna < tolls.size
      and picks[row].cost
        == own[row].cost + if is_moved.get(antenna) == true { tolls[antenna] } else { 0 }
  }

  decreases waiting.size
  claim total_cost(picks) <= total_cost(own) + marked_sum(tolls, is_moved)

  if not waiting.is_empty() {
    last = waiting.size - 1
    costs.changing_one_amount(tolls, waiting[last], 0, is_moved)
    tolls_add_up(
      tolls.with_item_at(waiting[last], 0),
      is_moved,
      waiting[..last],
      own[..last],
      picks[..last],
    )
  }
}
