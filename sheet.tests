import ./envelope { BadEnvelope, Corner }
import ./model { has_one_arm_each }
import ./samples { Spot, back, item, loaded, narrow_body, nose, small_aircraft, tail, wing }

// An empty aircraft at 18,600 mm, whose forward limit steps aft between 55,000 kg and `step_at`.
fn with_a_step(weight: Weight, step_at: Weight) -> Sheet {
  plain = narrow_body().aircraft
  forward: List<Corner> = [
    Corner { weight: 40_000, arm: 18_550 },
    Corner { weight: 55_000, arm: 18_550 },
    Corner { weight: step_at, arm: 18_700 },
    Corner { weight: 62_500, arm: 18_700 },
  ]

  envelope = Envelope.new(forward, plain.envelope.aft)
  Sheet.new(Aircraft { ..plain, envelope, weight, arm: 18_600 }, [])
}

test "a sheet adds up its load" {
  sheet = loaded([item("bags", 100, nose), item("mail", 150, tail)])
  expect sheet.weight() == 1_250 and sheet.moment() == 1_300_000
  expect sheet.center_of_gravity() == 1_040.0
  expect sheet.aircraft.holds.map(hold => sheet.weight_in(hold)) == [100, 150]
  expect sheet.is_within_limits() and sheet.miss().is_zero()
}

test "a hold may be full, but not over" {
  expect loaded([item("cargo", 400, wing)]).is_within_limits()
  over = loaded([item("cargo", 401, wing)])
  expect not over.is_within_limits() and over.miss() == Miss { kg: 1, mm: 0 }
}

test "a miss counts each limit that's broken" {
  expect loaded([item("cargo", 250, tail)]).miss() == Miss { kg: 0, mm: 150 }
  expect loaded([item("cargo", 250, nose)]).miss() == Miss { kg: 50, mm: 150 }

  // 500 kg over the maximum, and 300 kg and 100 kg over in the holds.
  expect loaded([item("a", 500, nose), item("b", 500, tail)]).miss() == Miss { kg: 900, mm: 0 }
}

test "a step in the envelope is drawn as two corners 1 kg apart" {
  expect with_a_step(weight: 55_000, step_at: 55_001).is_within_limits()
  expect with_a_step(weight: 55_001, step_at: 55_001).miss() == Miss { kg: 0, mm: 100 }
  expect with_a_step(weight: 55_000, step_at: 55_000) fails BadEnvelope.corners_not_rising
  expect "{BadEnvelope.corners_not_rising}"
    == "each side of the envelope needs two or more corners, by rising weight"
}

test "a load that makes no sense is refused" {
  expect loaded([item("a", 1, nose), item("a", 2, tail)]) fails :duplicate_item("a")
  expect loaded([item("a", 1, Position { ..nose, hold: "bulk" })]) fails :unknown_hold("bulk")
  expect loaded([item("a", 999_000, nose)]) succeeds
  expect loaded([item("a", 999_001, nose)]) fails :too_heavy

  var aircraft = small_aircraft()
  aircraft.holds.push(Hold { name: "aft", max_weight: 1 })
  expect Sheet.new(aircraft, []) fails :duplicate_hold("aft")
}

test "a sheet that gives a position two arms is refused" {
  mistyped = Position { ..back, arm: 17_500 }
  expect narrow_body(bags_at: mistyped) fails :two_arms(
    Position { name: "41", hold: "aft", arm: 17_500 },
    27_500,
  )
  expect "{BadLoad.two_arms(mistyped, 27_500)}"
    == "position 41 in hold aft is given two arms, 17500 mm and 27500 mm"
  expect narrow_body(bags_at: Position { ..mistyped, name: "42" }) succeeds
}

test "a sheet is accepted just if each position has one arm" (spots: [Spot; 4]) {
  items = List.filled_by(spots.size, at => item("{at}", 10, spots[at].position()))
  if has_one_arm_each(items, []) {
    expect loaded(items) succeeds
  } else {
    expect loaded(items) fails :two_arms(_, _)
  }
}
