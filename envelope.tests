fn corners(pairs: [(Weight, Arm)]) -> List<Corner> {
  pairs.map(((weight, arm)) => Corner { weight, arm })
}

// The forward limit moves aft above 200 kg, and the aft limit slopes all the way.
fn sample() -> Envelope {
  Envelope.new(corners([(100, 10), (200, 10), (300, 20)]), corners([(100, 40), (300, 50)]))
}

test "a load on a limit is inside, and the least step past it is outside" {
  envelope = sample()
  expect envelope.contains(100, 1_000) and not envelope.contains(100, 999)
  expect envelope.contains(300, 15_000) and not envelope.contains(300, 15_001)
  expect not envelope.contains(99, 99 * 30) and not envelope.contains(301, 301 * 30)
}

test "a limit between two corners isn't rounded" {
  // At 210 kg, the limits are at 11 mm and 45.5 mm.
  envelope = sample()
  expect envelope.contains(210, 2_310) and not envelope.contains(210, 2_309)
  expect envelope.contains(210, 9_555) and not envelope.contains(210, 9_556)
}

test "the distance outside is rounded up" {
  envelope = sample()
  expect envelope.mm_outside(200, 200 * 45 + 1) == 1
  expect envelope.mm_outside(200, 200 * 3) == 7
  expect envelope.kg_outside(90) == 10 and envelope.mm_outside(90, 90 * 42) == 2
  expect envelope.kg_outside(400) == 100 and envelope.mm_outside(400, 400 * 15) == 5
}

test "the largest numbers don't overflow" {
  side = corners([(1, -1_000_000), (1_000_000, -1_000_000)])
  expect Envelope.new(side, side).mm_outside(1_000_000, 1_000_000_000_000) == 2_000_000
}

test "a misdrawn envelope is refused" {
  aft = corners([(100, 40), (300, 50)])
  expect Envelope.new([], aft) fails :corners_not_rising
  expect Envelope.new(corners([(300, 10), (100, 10)]), aft) fails :corners_not_rising
  expect Envelope.new(corners([(100, 10), (100, 12), (300, 10)]), aft) fails :corners_not_rising
  expect Envelope.new(corners([(101, 10), (300, 10)]), aft) fails :sides_end_apart
  expect Envelope.new(corners([(100, 10), (299, 10)]), aft) fails :sides_end_apart
  expect Envelope.new(corners([(100, 10), (200, 46), (300, 10)]), aft) fails :sides_cross
}

test "the bound for a range of loads is met by the best of them" {
  // At 300 kg, 16,000 kg mm is 3.3 mm behind the aft limit. At 200 kg, the forward one is at 10 mm.
  envelope = sample()
  spread = Spread { lightest: 200, heaviest: 300, pivot: 0, least: 16_000, most: 20_000 }
  expect envelope.least_mm_outside(spread) == 4
  expect envelope.least_mm_outside(Spread { ..spread, least: 15_000 }) == 0
  expect envelope.least_mm_outside(Spread { ..spread, least: 0, most: 1_999 }) == 1
  expect envelope.least_mm_outside(Spread { ..spread, least: 0, most: 2_000 }) == 0
  expect envelope.least_mm_outside(Spread { ..spread, least: -(1 << 60), most: 1 << 60 }) == 0
}
