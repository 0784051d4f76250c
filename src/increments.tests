const low = Band { from: 0, increment: 5 }
const middle = Band { from: 100, increment: 10 }
const high = Band { from: 500, increment: 50 }

test "a band includes its own start, and the last one has no end" {
  increments = Increments.new([low, middle, high])
  expect increments.at(0) == 5
  expect increments.at(99.99) == 5
  expect increments.at(100) == 10
  expect increments.at(499.99) == 10
  expect increments.at(500) == 50
  expect increments.at(1_000_000_000) == 50
}

test "bands may come in any order" {
  expect Increments.new([high, low, middle]).bands == [low, middle, high]
}

test "a table that leaves out the lowest prices is refused" {
  expect Increments.new([]) fails :no_band_from_zero
  expect Increments.new([middle, high]) fails :no_band_from_zero
}

test "a table with two increments for one price is refused" {
  expect Increments.new([middle, low, Band { from: 100, increment: 20 }]) fails :repeated_band(100)
}
