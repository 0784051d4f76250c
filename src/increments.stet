// The house's table of bidding increments.
import ./money { Amount, Money, PositiveMoney }

// A band covers the prices from `from` up to, but not including, the start of the next band.
pub data Band { from: Money, increment: PositiveMoney }

// A table in which every price is in exactly one band. It also says whether prices are rounded up
// to its steps, so that results and statements that share a table can't disagree about that.
pub type Increments { pub readonly bands: List<Band>, pub readonly rounds_up: Bool = false }
  claim @bands.size > 0 and @bands[0].from == 0
  claim every i in 0..@bands.size {
    every j in 0..i { @bands[j].from < @bands[i].from }
  }

pub type TableProblem = no_band_from_zero | repeated_band(Money)

pub TableProblem is Shown {
  fn text(self) -> Text {
    match self {
      :no_band_from_zero => "the lowest band must start from 0"
      :repeated_band(from) => "two bands start from {from}"
    }
  }
}

// The bands may come in any order. A table that leaves a price with no increment, or with two, is
// refused, since a guess would change what somebody pays.
pub fn Increments.new(bands: [Band]) -> Increments fails TableProblem {
  claim if succeeds { is_permutation(result.bands, bands) and not result.rounds_up }
  claim succeeds
    == (bands.any(band => band.from == 0) and every i in 0..bands.size {
      every j in 0..i { bands[j].from != bands[i].from }
    })

  sorted = bands.sorted_by(band => band.from)
  if sorted.is_empty() or sorted[0].from != 0 { fail :no_band_from_zero }
  for i in 1..sorted.size {
    if sorted[i - 1].from == sorted[i].from { fail :repeated_band(sorted[i].from) }
  }

  Increments { bands: sorted }
}

// Returns the same table, for a sale whose prices are rounded up to its steps.
pub fn Increments.rounding_up(take self) -> Increments {
  claim result.rounds_up and result.bands == (old self).bands

  Increments { ..self, rounds_up: true }
}

pub fn Increments.at(self, price: Money) -> PositiveMoney {
  // It's the increment of the highest band that starts at or below the price.
  claim any band in @bands {
    band.from <= price
      and result == band.increment
      and every other in @bands { other.from <= band.from or other.from > price }
  }

  @bands[@bands.partition_point(band => band.from <= price) - 1].increment
}

// A step is a band's start, or a whole number of its increments above that and below the next band.
pub spec fn Increments.is_step(self, cents: Int) -> Bool {
  opaque

  any band in @bands {
    band.from.units <= cents
      and (cents - band.from.units) % band.increment.units == 0
      and every other in @bands { other.from <= band.from or other.from.units > cents }
  }
}

// No step is at or above `low` and below `high`.
pub spec fn Increments.has_no_step(self, low: Int, high: Int) -> Bool {
  every cents in low..high { not @is_step(cents) }
}

// Returns how far a price is below the next step, or 0 if it's on one. This gives the gap and not
// the step, since that may be above the largest amount.
pub fn Increments.gap_to_step(self, price: Money) -> Money {
  claim never panics
  claim @is_step(price.units + result.units)
  claim @has_no_step(price.units, price.units + result.units)

  above = @bands.partition_point(band => band.from <= price)
  band = @bands[above - 1]
  excess = Amount.units((price - band.from).units % band.increment.units)
  if excess == 0 { return 0 }
  gap = band.increment - excess
  if @bands.get(above) is some(next) { min(gap, next.from - price) } else { gap }
}
