// Runs on an aircraft that lists its positions.

import runs
import ./ramp { FakeRamp, Ramp, arm_of, heard, planner_for, prime, radio, sent }
import ./samples {
  at_11, at_12, at_31, at_41, at_42, at_p, bulk, containerized, item, listed_aircraft,
}
import ./trim { Miss, Planner, Position, Sheet }

with Ramp = FakeRamp.new()

// H would restore the load by going to 11, where L is. L may go to this position.
fn with_l_in_the_way(to: Position) -> Planner {
  sheet = containerized([item("H", 1_200, at_42, 2), item("L", 300, at_11, 2)])
  planner_for(sheet, [:move("H", at_11), :move("L", to)])
}

test "two containers aren't sent to one position" {
  runs.keeping(() => {
    sheet = containerized([item("A", 900, at_42, 2), item("B", 600, at_41, 2)], arm: 19_550)
    var planner = planner_for(sheet, [:move("A", at_11), :move("B", at_11)])
    :impossible(closest) = planner.run() else panic("there's no plan")
    expect closest.steps == planner.offers()[..1] and closest.after.miss() == Miss { kg: 0, mm: 50 }
    expect heard().is_empty()

    planner.offer(:move("B", at_12), radio)
    expect planner.run() is :restored(_) and sent([:move("A", at_11), :move("B", at_12)])
    expect arm_of(planner) == "19296"
  })
}

test "a move waits for the step that makes room for it, even one that harms the balance" {
  runs.keeping(() => {
    var planner = with_l_in_the_way(at_12)
    expect planner.run() is :restored(_) and sent([:move("L", at_12), :move("H", at_11)])
    expect arm_of(planner) == "19239"
  })
}

test "if the step that makes room is refused, the move that waits for it is never sent" {
  runs.keeping(() => {
    var planner = with_l_in_the_way(at_12)
    prime(each(:refuses, :refuses_late))
    if planner.run() is :unanswered(_) { planner.settle(:refused) }
    :impossible(closest) = planner.run() else panic("there's no plan")
    expect closest.steps.is_empty() and closest.after.miss() == Miss { kg: 0, mm: 208 }
    expect sent([:move("L", at_12)])
  })
}

test "a step that's settled as done has made room" {
  runs.keeping(() => {
    var planner = with_l_in_the_way(at_12)
    prime(:does_it_silently)
    expect planner.run() is :unanswered(_) and sent([:move("L", at_12)])
    planner.settle(:done)
    expect planner.run() is :restored(plan) and plan.steps.size == 1
    expect sent([:move("L", at_12), :move("H", at_11)])
  })
}

test "two moves that wait on each other aren't a plan, but their swap is" {
  runs.keeping(() => {
    var planner = with_l_in_the_way(at_42)
    expect planner.run() is :impossible(closest) and closest.steps.is_empty()
    planner.offer(:swap("H", "L"), radio)
    expect planner.run() is :restored(_) and sent([:swap("H", "L")]) and arm_of(planner) == "19327"
  })
}

test "a pallet waits for both positions under it, and the earliest offer with room goes next" {
  runs.keeping(() => {
    sheet = containerized([
      item("H", 2_000, at_42, 2),
      item("L", 300, at_11, 2),
      item("K", 200, at_12, 2),
    ])

    var planner = planner_for(sheet, [:move("H", at_p), :move("L", at_42), :move("K", at_31)])
    :impossible(closest) = planner.run() else panic("there's no plan")
    expect closest.steps.is_empty() and closest.after.miss() == Miss { kg: 0, mm: 277 }

    planner.offer(:move("L", at_41), radio)
    expect planner.run() is :restored(_)
    expect sent([:move("K", at_31), :move("L", at_41), :move("H", at_p)])
  })
}

test "an offload that makes room keeps the priority rule" {
  runs.keeping(() => {
    sheet = containerized([
      item("H", 1_200, at_42, 3),
      item("L", 300, at_11, 2),
      item("mail", 50, bulk, 1),
    ])

    var planner = planner_for(sheet, [:move("H", at_11), :offload("L"), :offload("mail")])
    expect planner.run() is :restored(_) and planner.sheet.weight() == 57_200
    expect sent([:offload("mail"), :offload("L"), :move("H", at_11)])
  })
}

test "a position that's over its weight limit is relieved" {
  runs.keeping(() => {
    sheet = containerized([item("bags", 400, bulk, 2), item("mail", 200, bulk, 2)], arm: 19_000)
    expect not sheet.is_within_limits() and sheet.miss() == Miss { kg: 100, mm: 0 }
    var planner = planner_for(sheet, [:move("mail", at_31)])
    expect planner.run() is :restored(_) and sent([:move("mail", at_31)])
    expect arm_of(planner) == "19085"
  })
}

test "a position may be over its limit between steps, but not at the end" {
  runs.keeping(() => {
    // It's nose-heavy, and only A's move brings the center of gravity far enough aft.
    sheet = containerized([item("A", 450, at_11), item("mail", 100, bulk)], arm: 18_650)
    var planner = planner_for(sheet, [:move("A", bulk)])
    expect planner.run() is :impossible(closest) and closest.steps.is_empty()
    planner.offer(:move("mail", at_42), radio)
    expect planner.run() is :restored(_) and sent([:move("A", bulk), :move("mail", at_42)])
  })
}

test "an item isn't in its own way, but its neighbor under a pallet's position is" {
  runs.keeping(() => {
    (a, b) = (item("A", 900, at_11, 2), item("B", 100, at_12, 2))
    var alone = planner_for(containerized([a], arm: 18_805, unlisted: [at_31]), [:move("A", at_p)])
    expect alone.sheet.miss() == Miss { kg: 0, mm: 10 }
    expect alone.run() is :restored(_) and sent([:move("A", at_p)])

    var beside =
      planner_for(containerized([a, b], arm: 18_805, unlisted: [at_31]), [:move("A", at_p)])
    :impossible(closest) = beside.run() else panic("there's no plan")
    expect closest.steps.is_empty() and closest.after.miss() == Miss { kg: 0, mm: 25 }
  })
}

test "a plan that stops halfway isn't undone, and may leave a hold over its limit" {
  runs.keeping(() => {
    var aircraft = listed_aircraft(arm: 19_450, unlisted: [at_31])
    aircraft.holds[0].max_weight = 1_000
    sheet = Sheet.new(aircraft, [item("A", 900, at_42, 2), item("B", 300, at_12, 2)])
    var planner = planner_for(sheet, [:move("A", at_11), :move("B", at_41)])
    prime(:does_it)
    prime(:refuses)
    expect planner.run() is :refused(_, _)
    expect planner.sheet.items == [item("A", 900, at_11, 2), item("B", 300, at_12, 2)]
    expect planner.sheet.miss() == Miss { kg: 200, mm: 0 }
    expect planner.run() is :impossible(_) and sent([:move("A", at_11), :move("B", at_41)])
  })
}
