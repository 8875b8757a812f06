// A bound on the score that knows about the budget, by Lagrangian relaxation. Each move pays a
// toll, which is its cost at some rate of exchange, and what's left of the budget is refunded at
// that rate. An arrangement within the budget never pays more than the refund, so any rate gives a
// true bound. The best one has the relaxed assignment just about spend the budget.
import ./costs { marked_sum }

// What each antenna's move counts for, and what all the moves together may come to.
pub data Prices { moves: List<Int>, allowance: Int }

pub spec fn Prices.allow(self, is_moved: [Bool]) -> Bool {
  marked_sum(@moves, is_moved) <= @allowance
}

pub spec fn Prices.are_for(self, antenna_count: Int) -> Bool {
  @moves.size == antenna_count and every price in @moves { price >= 0 }
}

// How much of a score one unit of cost is worth.
pub type Rate { value: F64, step: F64, is_rising: Bool }

const least_step = 1.03
const greatest_step = 16.0

pub fn Rate.new() -> Rate { Rate { value: 1000.0, step: greatest_step, is_rising: true } }

// The steps grow while they go one way, and shrink at each turn.
pub fn Rate.adjust(edit self, is_rising: Bool) {
  step = if is_rising == @is_rising { @step * @step.sqrt().sqrt() } else { @step.sqrt() }
  @step = step.clamp(least_step, greatest_step)
  @is_rising = is_rising
  @value = (if is_rising { @value * @step } else { @value / @step }).clamp(1e-12, 1e18)
}

// Converts prices that are each within their allowance. The rate is lowered, if it has to be, so
// that a sum of tolls can't overflow.
pub fn Rate.tolls_for(self, prices: Prices) -> Prices {
  require prices.allowance >= 0
  claim every count: Int {
    if prices.are_for(count) {
      result.are_for(count)
        and every is_moved: List<Bool> { not prices.allow(is_moved) or result.allow(is_moved) }
    }
  }

  whole = prices.allowance + 1
  worth = (@value * F64(whole)).to_int_clamped(0, (1 << 60) / (prices.moves.size + 1))
  tolls = Prices {
    moves: prices.moves.map(price => converted(price, worth, whole)),
    allowance: converted(prices.allowance, worth, whole),
  }

  prove every is_moved: List<Bool> {
    if prices.are_for(prices.moves.size) and prices.allow(is_moved) { tolls.allow(is_moved) }
  } by {
    sums_convert(prices.moves, tolls.moves, worth, whole, is_moved)
  }

  tolls
}

// Rounding down keeps the tolls within their allowance.
fn converted(cost: Int, worth: Int, whole: Int) -> Int { Int(i128(cost) * worth / whole) }

proof fn sums_convert(prices: [Int], tolls: [Int], worth: Int, whole: Int, is_moved: [Bool]) {
  require tolls.size == prices.size
    and every at, toll in tolls { toll * whole <= prices[at] * worth }
  decreases prices.size
  claim marked_sum(tolls, is_moved) * whole <= marked_sum(prices, is_moved) * worth

  if not prices.is_empty() {
    last = prices.size - 1
    sums_convert(prices[..last], tolls[..last], worth, whole, is_moved)
  }
}
