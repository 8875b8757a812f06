// A bound on the score that knows about the budget, by Lagrangian relaxation. Each move pays a
// toll, which is its cost at some rate of exchange, and what's left of the budget is refunded at
// that rate. An arrangement within the budget never pays more than the refund, so any rate gives a
// true bound. The best one has the relaxed assignment just about spend the budget.
import ./costs { marked_sum }

// The part of the cost that each antenna's move is sure to add, and what's left of the budget.
pub data CostShares { moves: List<Int>, budget_left: Int }

// Those amounts in units of score, at some rate.
pub data Tolls { moves: List<Int>, allowance: Int }

// How much of a score one unit of cost is worth.
pub type Rate { value: F64, step: F64, is_rising: Bool }

const least_step = 1.03
const greatest_step = 16.0

pub fn Rate.new() -> Rate { Rate { value: 1000.0, step: greatest_step, is_rising: true } }

// The steps grow while they go one way, and shrink at each turn.
pub fn Rate.adjust(edit self, is_rising: Bool) {
  step = if is_rising == @is_rising { @step * @step.sqrt().sqrt() } else { @step.sqrt() }
  @step = step.clamp(least_step, greatest_step)
  @is_rising = is_rising
  @value = (if is_rising { @value * @step } else { @value / @step }).clamp(1e-12, 1e18)
}

// Converts shares that are each within what's left of the budget. The rate is lowered, if it has to
// be, so that a sum of tolls can't overflow.
pub fn Rate.tolls_for(self, shares: CostShares) -> Tolls {
  require shares.budget_left >= 0
  claim every count: Int {
    if are_amounts(shares.moves, count) {
      are_amounts(result.moves, count)
        and every is_moved: List<Bool> { not shares.allow(is_moved) or result.allow(is_moved) }
    }
  }

  whole = shares.budget_left + 1
  worth = (@value * F64(whole)).to_int_clamped(0, (1 << 60) / (shares.moves.size + 1))
  tolls = Tolls {
    moves: shares.moves.map(share => converted(share, worth, whole)),
    allowance: converted(shares.budget_left, worth, whole),
  }

  prove every is_moved: List<Bool> {
    if are_amounts(shares.moves, shares.moves.size) and shares.allow(is_moved) {
      tolls.allow(is_moved)
    }
  } by {
    sums_convert(shares.moves, tolls.moves, worth, whole, is_moved)
  }

  tolls
}

// Rounding down keeps the tolls within their allowance.
fn converted(cost: Int, worth: Int, whole: Int) -> Int { Int(i128(cost) * worth / whole) }

// The rest is for the claims.

pub spec fn CostShares.allow(self, is_moved: [Bool]) -> Bool {
  marked_sum(@moves, is_moved) <= @budget_left
}

pub spec fn Tolls.allow(self, is_moved: [Bool]) -> Bool {
  marked_sum(@moves, is_moved) <= @allowance
}

// There's one for each antenna, and none is negative.
pub spec fn are_amounts(moves: [Int], antenna_count: Int) -> Bool {
  moves.size == antenna_count and every amount in moves { amount >= 0 }
}

proof fn sums_convert(shares: [Int], tolls: [Int], worth: Int, whole: Int, is_moved: [Bool]) {
  require tolls.size == shares.size
    and every at, toll in tolls { toll * whole <= shares[at] * worth }
  decreases shares.size
  claim marked_sum(tolls, is_moved) * whole <= marked_sum(shares, is_moved) * worth

  if not shares.is_empty() {
    last = shares.size - 1
    sums_convert(shares[..last], tolls[..last], worth, whole, is_moved)
  }
}
