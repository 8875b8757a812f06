// Writes loads and limits, which are worked out in whole newton metres, in the report's unit.

// `step` is how many newton metres a figure's last digit stands for.
pub table Unit      | symbol: Str | step: Int {
  newton_metres     | "N·m"       | 1
  kilonewton_metres | "kN·m"      | 100
}

// Rounds to the nearest step, and a half goes up. There's no thousands separator, since a comma
// marks the decimals in Brazil.
pub fn Unit.figure(self, load: Int) -> Text {
  require load >= 0
  claim result == figure_of(self, load)

  match self {
    :newton_metres => "{load}"
    :kilonewton_metres => {
      tenths = (load + 50) / 100
      "{tenths / 10}.{tenths % 10}"
    }
  }
}

pub spec fn figure_of(unit: Unit, load: Int) -> [u8] {
  if unit is :newton_metres { return signed_decimal(load) }

  tenths = load / 100 + (if load % 100 >= 50 { 1 } else { 0 })
  signed_decimal(tenths / 10) + "." + signed_decimal(tenths % 10)
}

// Says whether the text stands for exactly this many newton metres.
spec fn stands_for(text: [u8], unit: Unit, value: Int) -> Bool {
  if unit is :newton_metres { return text == signed_decimal(value) + " N·m" }

  value % 100 == 0
    and text == signed_decimal(value / 1000) + "." + signed_decimal(value % 1000 / 100) + " kN·m"
}

pub fn Unit.amount(self, load: Int) -> Text {
  claim stands_for(
    result,
    self,
    if self is :newton_metres { load } else { (load + 50) / 100 * 100 },
  )

  "{@figure(load)} {@symbol}"
}

// An arrangement that's over the limit is never said to be over it by nothing.
pub fn Unit.excess(self, excess: Int) -> Text {
  require excess > 0
  claim any shown: Int { stands_for(result, self, shown) and shown > 0 }

  @amount(max(excess, @step))
}

// This is rounded up, since any less wouldn't be enough.
pub fn Unit.needed_limit(self, load: Int) -> Text {
  claim if self is :newton_metres { result == "{load} N·m" }

  // An owner who raises the limit to what's printed isn't turned away again.
  claim any shown: Int {
    stands_for(result, self, shown) and load <= shown < load + 100
  }

  @amount(load.round_up(@step))
}

// Writes a limit that nothing keeps. It's rounded like a load, unless that would make it enough for
// the lightest arrangement that was found.
pub fn Unit.unmet_limit(self, limit: Int, lightest: Int?) -> Text {
  // The owner is never told that nothing keeps a limit which the lightest arrangement does keep.
  claim if lightest is some(load) {
    any shown: Int { stands_for(result, self, shown) and shown < load }
  }

  load = lightest else return @amount(limit)
  @amount(min(limit, load.round_up(@step) - @step))
}
