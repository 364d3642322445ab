// Which offers a planner accepts.

import runs
import ./ramp { FakeRamp, Ramp, expect_fair_hearing, heard, on_offer, planner_for, radio }
import ./samples {
  at_11, at_41, at_42, back, containerized, front, item, loaded, narrow_body, nose, tail,
}
import ./trim { AlreadyOffered, BadLoad, Correction, Miss, Planner, Position }

with Ramp = FakeRamp.new()

// Every correction that can be made from two of each name, and two arms.
fn near_namesakes() -> List<Correction> {
  var corrections = List<Correction>()
  for name in ["bags", "mail"] {
    corrections.push(:offload(name))
    for other in ["bags", "mail"] { corrections.push(:swap(name, other)) }
    for hold in ["forward", "aft"] {
      for place in ["A", "B"] {
        for arm in [500, 1_500] {
          corrections.push(:move(name, Position { name: place, hold, arm }))
        }
      }
    }
  }

  corrections
}

test "an offer that changes nothing is accepted, and isn't chosen" {
  runs.keeping(() => {
    var planner =
      planner_for(loaded([item("bags", 100, tail)]), [:move("bags", tail), :swap("bags", "bags")])
    expect planner.run() is :impossible(closest) and closest.steps.is_empty()
  })
}

test "a move can't give its position another arm than an item that's in it" {
  runs.keeping(() => {
    var planner = Planner.new(narrow_body())
    mistyped = Position { ..back, arm: 17_500 }
    expect planner.offer(:move("bags", mistyped), radio) fails BadLoad.two_arms(
      Position { name: "41", hold: "aft", arm: 27_500 },
      17_500,
    )
    expect planner.offers().is_empty() and planner.sheet.items == narrow_body().items
    expect planner.run() is :impossible(closest) and closest.after.miss() == Miss { kg: 0, mm: 109 }

    planner.offer(:move("bags", back), radio)
    expect planner.run() is :impossible(_) and heard().is_empty()
  })
}

test "a move can't give its position another arm than a move that's on offer" {
  runs.keeping(() => {
    mistyped = Position { ..front, arm: 1_070 }
    var planner = planner_for(narrow_body(), [:move("bags", front)])
    expect planner.offer(:move("mail", mistyped), radio) fails BadLoad.two_arms(
      Position { name: "11", hold: "forward", arm: 10_700 },
      1_070,
    )
    planner.offer(:move("mail", front), radio)
    expect planner.offer(:move("bags", mistyped), radio) fails AlreadyOffered { .. }
    expect on_offer(planner) == [:move("bags", front), :move("mail", front)]
  })
}

test "a position of the same name in another hold has its own arm" {
  runs.keeping(() => {
    var planner = planner_for(narrow_body(), [:move("bags", Position { ..front, name: "41" })])
    expect planner.run() is :restored(_) and heard() == ["move bags to position 41 in hold forward"]
    expect planner.sheet.center_of_gravity().to_fixed(0) == "19251"
  })
}

test "a move has to be to a listed position, at its listed arm, even while it's empty" {
  runs.keeping(() => {
    var planner = Planner.new(containerized([item("A", 900, at_42)]))
    expect planner.offer(
      :move("A", Position { ..at_41, name: "43" }),
      radio,
    ) fails BadLoad.unknown_position("43", "aft")

    mistyped = Position { ..at_11, arm: 920 }
    expect planner.offer(:move("A", mistyped), radio) fails BadLoad.two_arms(
      Position { name: "11", hold: "forward", arm: 9_200 },
      920,
    )
    expect planner.offers().is_empty()

    planner.offer(:move("A", at_11), radio)
    expect planner.offer(:move("A", mistyped), radio) fails AlreadyOffered { .. }
  })
}

test "two corrections can be on offer together just if they read differently and agree on arms" {
  corrections = near_namesakes()
  first = corrections[each(0..corrections.size)]
  second = corrections[each(0..corrections.size)]
  runs.keeping(() => {
    var planner = planner_for(loaded([item("bags", 10, nose), item("mail", 20, tail)]), [first])
    expect_fair_hearing(edit planner, second)
  })
}
