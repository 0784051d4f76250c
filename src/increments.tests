const low = Band { from: 0, increment: 5 }
const middle = Band { from: 100, increment: 10 }
const high = Band { from: 500, increment: 50 }

test "a band includes its own start, and the last one has no end" {
  increments = Increments.new([low, middle, high])
  expect increments.at(0) == 5
  expect increments.at(99.99) == 5
  expect increments.at(100) == 10
  expect increments.at(499.99) == 10
  expect increments.at(500) == 50
  expect increments.at(1_000_000_000) == 50
}

test "bands may come in any order" {
  expect Increments.new([high, low, middle]).bands == [low, middle, high]
}

test "a table that leaves out the lowest prices is refused" {
  expect Increments.new([]) fails :no_band_from_zero
  expect Increments.new([middle, high]) fails :no_band_from_zero
}

test "a table with two increments for one price is refused" {
  expect Increments.new([middle, low, Band { from: 100, increment: 20 }]) fails :repeated_band(100)
}

test "a band's steps count from its start, and end at the next band" {
  increments = Increments.new([Band { from: 0, increment: 30 }, Band { from: 100, increment: 40 }])
  prices = List.filled_by(200, price => Amount(price))
  expect prices.filter(price => increments.gap_to_step(price) == 0)
    == [0, 30, 60, 90, 100, 140, 180]
  expect increments.gap_to_step(0.01) == 29.99
  expect increments.gap_to_step(95) == 5
  expect increments.gap_to_step(100.01) == 39.99
}

test "the next step may be above the largest amount" {
  expect Increments.new([low]).gap_to_step(Amount.units(Int.max_value())) == 1.93
}

type Cents = Int where 1 <= it <= 20

test "the gap is to the first step that an auctioneer would call" (sizes: [(Cents, Cents); 3]) {
  var bands = List<Band>(), called = List<Int>(), from = 0
  for at, (width, increment) in sizes {
    bands.push(Band { from: Amount.units(from), increment: Amount.units(increment) })
    end = if at == 2 { 100 } else { from + width }
    for step in from..end by increment { called.push(step) }
    from = end
  }

  increments = Increments.new(bands)
  for price in 0..80 {
    expect called.first_where(step => step >= price)
      == price + increments.gap_to_step(Amount.units(price)).units
  }
}
