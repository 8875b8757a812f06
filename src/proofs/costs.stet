// Why more moves never cost less, and why the shares of some moves are never more than they cost.
part of costs

// `more` marks all that `fewer` does.
pub spec fn covers(more: [Bool], fewer: [Bool]) -> Bool {
  more.size == fewer.size and every at, is_marked in fewer { not is_marked or more[at] }
}

pub proof fn more_moves_cost_more(site: Site, more: [Bool], fewer: [Bool]) {
  require covers(more, fewer)
  claim moving_cost(site, fewer) <= moving_cost(site, more)

  unfold moving_cost(site, fewer)
  unfold moving_cost(site, more)
}

// The shares of the further moves come to no more than those add, counting just these outages.
spec fn is_split(
  site: Site,
  outages: [Outage],
  is_moved: [Bool],
  shares: [Int],
  more: [Bool],
) -> Bool {
  marked_sum(move_costs(site), is_moved)
      + outage_costs(outages, is_moved)
      + marked_sum(shares, more)
    <= marked_sum(move_costs(site), more) + outage_costs(outages, more)
}

proof fn marked_sums_add(shares: [Int], amounts: [Int], fewer: [Bool], more: [Bool]) {
  require covers(more, fewer) and shares.size == amounts.size
  require every at, share in shares {
    0 <= share <= amounts[at] and (share == 0 or fewer.get(at) != true)
  }

  claim marked_sum(amounts, fewer) + marked_sum(shares, more) <= marked_sum(amounts, more)
}

pub proof fn changing_one_amount(amounts: [Int], at: Int, amount: Int, is_marked: [Bool]) {
  require 0 <= at < amounts.size
  claim marked_sum(amounts.with_item_at(at, amount), is_marked)
    == marked_sum(amounts, is_marked)
      + if is_marked.get(at) == true { amount - amounts[at] } else { 0 }
}

pub proof fn no_moves_are_free(site: Site, today: [Size?]) {
  claim if site.is_today(today) { cost_of(site, today) == 0 }

  unfold moving_cost(site, moves_in(site, today))
}
