// When a swap goes off offer.

import runs
import ./ramp { FakeRamp, Ramp, arm_of, on_offer, planner_for, prime, radio, sent }
import ./samples { at_11, at_12, at_31, at_41, at_42, at_p, bulk, containerized, item }
import ./trim { Correction, Item, Miss, Planner, Settlement }

with Ramp = FakeRamp.new()

// Its plan is to move A forward, after which the swap would put B there.
fn with_swap_and_move() -> Planner {
  sheet = containerized(
    [item("A", 300, at_41, 2), item("B", 900, at_42, 2)],
    arm: 19_300,
    unlisted: [at_p, at_31],
  )
  planner_for(sheet, [:swap("A", "B"), :move("A", at_11)])
}

test "a swap goes off offer once its item has moved, and may be offered again" {
  runs.keeping(() => {
    var planner = with_swap_and_move()
    expect planner.run() is :restored(_) and sent([:move("A", at_11)])
    expect planner.offers().is_empty()

    planner.add_item(item("mail", 400, bulk, 1))
    expect planner.run() is :impossible(closest) and closest.after.miss() == Miss { kg: 0, mm: 37 }
    expect sent([:move("A", at_11)])

    planner.offer(:swap("A", "B"), radio)
    expect planner.run() is :restored(_) and sent([:move("A", at_11), :swap("A", "B")])
    expect planner.sheet.items.map(item => item.position) == [at_42, at_11, bulk]
  })
}

test "an unanswered move only takes a swap off offer if it's settled as done" {
  runs.keeping(() => {
    var planner = with_swap_and_move()
    prime(:misses_it)
    expect planner.run() is :unanswered(_)
    expect on_offer(planner) == [:swap("A", "B"), :move("A", at_11)]

    settlement = each(Settlement.all)
    planner.settle(settlement)
    left: List<Correction> = match settlement {
      :done => []
      :not_done => [:swap("A", "B"), :move("A", at_11)]
      :refused => [:swap("A", "B")]
    }

    expect on_offer(planner) == left
  })
}

test "a swap takes its items' other swaps off offer, and leaves their moves and offloads" {
  runs.keeping(() => {
    items: List<Item> = [
      item("A", 900, at_42, 2),
      item("B", 300, at_11, 2),
      item("C", 300, at_41, 2),
      item("D", 100, at_12, 2),
    ]

    stale: List<Correction> = [:swap("A", "B"), :swap("A", "C"), :swap("D", "B")]
    staying: List<Correction> = [:swap("C", "D"), :offload("A"), :move("B", bulk)]
    var planner =
      planner_for(containerized(items, arm: 19_400, unlisted: [at_p, at_31]), stale + staying)
    expect planner.run() is :restored(_) and sent([:swap("A", "B")])
    expect arm_of(planner) == "19302" and on_offer(planner) == staying
  })
}

test "a swap that's offered while a move is unanswered goes off offer if the move was done" {
  runs.keeping(() => {
    items: List<Item> = [item("A", 300, at_41, 2), item("B", 900, at_42, 2)]
    var planner =
      planner_for(containerized(items, arm: 19_300, unlisted: [at_31]), [:move("A", at_11)])
    prime(:misses_it)
    expect planner.run() is :unanswered(_) and sent([:move("A", at_11)])
    planner.offer(:swap("A", "B"), radio)

    settlement = each(Settlement.all)
    planner.settle(settlement)
    left: List<Correction> = match settlement {
      :done => []
      :not_done => [:move("A", at_11), :swap("A", "B")]
      :refused => [:swap("A", "B")]
    }

    expect on_offer(planner) == left
  })
}

test "a swap that's offered after a run has stopped is for where its items are now" {
  runs.keeping(() => {
    items: List<Item> = [item("A", 900, at_41, 2), item("B", 100, at_11, 2)]
    sheet = containerized(items, arm: 19_350, unlisted: [at_31])
    var planner = planner_for(sheet, [:move("B", at_12), :move("A", at_11)])
    prime(:does_it)
    prime(:refuses)
    expect planner.run() is :refused(_, _)

    planner.offer(:swap("A", "B"), radio)
    expect planner.run() is :restored(_)
    expect sent([:move("B", at_12), :move("A", at_11), :swap("A", "B")])
    expect planner.sheet.items == [item("A", 900, at_12, 2), item("B", 100, at_41, 2)]
  })
}
