// A bound on the score that knows about the budget, by Lagrangian relaxation. Each move pays a
// toll, which is its cost at some rate of exchange, and what's left of the budget is refunded at
// that rate. An arrangement within the budget never pays more than the refund, so any rate gives a
// true bound. The best one has the relaxed assignment just about spend the budget.

// What each antenna's move counts for, and what all the moves together may come to.
pub data Prices { moves: List<Int>, allowance: Int }

// How much of a score one unit of cost is worth.
pub type Rate { value: F64, step: F64, is_rising: Bool }

const least_step = 1.03
const greatest_step = 16.0

pub fn Rate.new() -> Rate { Rate { value: 1000.0, step: greatest_step, is_rising: true } }

// The steps grow while they go one way, and shrink at each turn.
pub fn Rate.adjust(edit self, is_rising: Bool) {
  step = if is_rising == @is_rising { @step * @step.sqrt().sqrt() } else { @step.sqrt() }
  @step = step.clamp(least_step, greatest_step)
  @is_rising = is_rising
  @value = (if is_rising { @value * @step } else { @value / @step }).clamp(1e-12, 1e18)
}

// Converts prices that are each within their allowance. The rate is lowered, if it has to be, so
// that a sum of tolls can't overflow.
pub fn Rate.tolls_for(self, prices: Prices) -> Prices {
  whole = prices.allowance + 1
  worth = (@value * F64(whole)).to_int_clamped(0, (1 << 60) / (prices.moves.size + 1))
  Prices {
    moves: prices.moves.map(price => converted(price, worth, whole)),
    allowance: converted(prices.allowance, worth, whole),
  }
}

// Rounding down keeps the tolls within their allowance.
fn converted(cost: Int, worth: Int, whole: Int) -> Int { Int(i128(cost) * worth / whole) }
