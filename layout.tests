import ./model { has_clash }
import ./samples { at_11, at_12, at_41, at_p, bulk, containerized, item, listed_aircraft }
import ./sheet { Miss, Sheet }

// An empty sheet for the sample aircraft, with one more position listed.
fn also_listing(take listing: Listing) -> Sheet {
  var aircraft = listed_aircraft()
  aircraft.positions.push(listing)
  Sheet.new(aircraft, [])
}

const at_q = Position { name: "Q", hold: "forward", arm: 12_000 }

test "a list that has a position twice is refused, whatever its arm" {
  again = Position { ..at_11, arm: each(9_200, 920) }
  expect also_listing(Listing { position: again }) fails :duplicate_position("11", "forward")
  expect also_listing(Listing { position: Position { ..again, hold: "aft" } }) succeeds
}

test "a listed position has to be in a known hold" {
  expect also_listing(Listing { position: Position { ..at_q, hold: "main" } }) fails :unknown_hold(
    "main"
  )
}

test "an overlap has to be with another listed position of the same hold" {
  var aircraft = listed_aircraft()
  aircraft.positions[2].overlaps.push("13")
  expect Sheet.new(aircraft, []) fails :unknown_position("13", "forward")

  expect also_listing(Listing { position: at_q, overlaps: ["41"] }) fails :unknown_position(
    "41",
    "forward",
  )
  expect also_listing(Listing { position: at_q, overlaps: ["12", "Q"] }) fails :overlaps_itself(
    "Q",
    "forward",
  )
}

test "an overlap may be listed twice, both ways, or before the other position" {
  var aircraft = listed_aircraft()
  aircraft.positions[0].overlaps = ["P", "P"]
  expect Sheet.new(aircraft, []) succeeds
}

test "a hold with listed positions has no others, and one with none has any" {
  stray = item("A", 900, Position { ..at_41, name: "43" })
  expect containerized([stray]) fails :unknown_position("43", "aft")

  var aircraft = listed_aircraft()
  aircraft.positions.retain(listing => listing.position.hold != "aft")
  expect Sheet.new(aircraft, [stray]) succeeds
}

test "an item has to give its position the listed arm" {
  mistyped = item("A", 900, Position { ..at_11, arm: 920 })
  expect containerized([mistyped]) fails :two_arms(Position { name: "11", arm: 9_200, .. }, 920)
}

test "an error about a position gives its name and hold" {
  expect "{BadLoad.unknown_position("43", "aft")}" == "there's no position 43 listed in hold aft"
  expect "{BadLoad.duplicate_position("11", "forward")}"
    == "position 11 in hold forward is listed twice"
  expect "{BadLoad.overlaps_itself("P", "forward")}"
    == "position P in hold forward is said to overlap itself"
}

test "a sheet with a clash is refused, and the error names both items" {
  expect containerized([item("A", 900, at_41), item("B", 600, at_41)]) fails :clash("A", "B")
  expect containerized([item("A", 900, at_11), item("B", 600, at_p)]) fails :clash("A", "B")
  expect containerized([item("B", 600, at_p), item("A", 900, at_12)]) fails :clash("A", "B")
  expect "{BadLoad.clash("A", "B")}" == "there isn't room for both A and B where they are"
}

test "an overlap isn't passed on, and loose load may share a position" {
  expect containerized([item("A", 900, at_11), item("B", 600, at_12)]) succeeds
  expect containerized([item("A", 900, bulk), item("B", 600, bulk)]) succeeds
}

test "a clash is reported before a second arm" {
  mistyped = item("B", 600, Position { ..at_41, arm: 2_600 })
  expect containerized([item("A", 900, at_41), mistyped]) fails :clash("A", "B")
}

test "a sheet is accepted just if it has no clash" {
  // Q takes loose load, and overlaps 12. The aft hold has an 11 of its own.
  var aircraft = listed_aircraft()
  aircraft.positions.push(Listing { position: at_q, takes: :any_number, overlaps: ["12"] })
  aircraft.positions.push(Listing { position: Position { ..at_11, hold: "aft" } })
  items = ["A", "B", "C"].map(name => item(name, 10, aircraft.positions[each(0..9)].position))
  if has_clash(aircraft, items) {
    expect Sheet.new(aircraft, items) fails :clash(_, _)
  } else {
    expect Sheet.new(aircraft, items) succeeds
  }
}

test "a position may be at its weight limit, but not over" {
  full = containerized([item("bags", 400, bulk), item("mail", 100, bulk)], arm: 19_000)
  expect full.is_within_limits() and full.miss().is_zero()
  over = containerized([item("bags", 400, bulk), item("mail", 101, bulk)], arm: 19_000)
  expect not over.is_within_limits() and over.miss() == Miss { kg: 1, mm: 0 }
}

test "a miss counts the kilograms over a position's limit, even if its hold is over too" {
  expect containerized([item("cargo", 4_100, bulk)], arm: 18_500).miss()
    == Miss { kg: 3_600 + 100, mm: 0 }
}

test "a position's limit doesn't count what's in one that overlaps it" {
  var aircraft = listed_aircraft()
  aircraft.positions[2].max_weight = 0
  expect Sheet.new(aircraft, [item("A", 900, at_11)]).is_within_limits()
}
