// Items that are added to a planner after it's made.

import runs
import ./ramp { FakeRamp, Ramp, arm_of, heard, on_offer, planner_for, prime, radio, sent }
import ./samples {
  at_11, at_12, at_31, at_41, at_42, at_p, bulk, containerized, front, item, listed_aircraft,
  narrow_body,
}
import ./trim {
  Aircraft, BadLoad, Correction, Item, MayClash, Miss, Planner, Position, Settlement, Sheet,
  Unsettled,
}

with Ramp = FakeRamp.new()

const container_a = item("A", 900, at_41, 2)
const container_b = item("B", 600, at_42, 2)
const late_mail = item("mail", 400, bulk, 1)

// It's in balance with A alone, and tail-heavy with B or the mail as well.
fn awaiting_late_load(items: [Item], offers: [Correction]) -> Planner {
  planner_for(containerized(items, arm: 19_250, unlisted: [at_p, at_31]), offers)
}

// A and B are aboard, and the only offer has had no answer.
fn awaiting_answer_to(offer: Correction) -> Planner {
  var planner = awaiting_late_load([container_a, container_b], [offer])
  prime(:misses_it)
  expect planner.run() is :unanswered(_) and sent([offer])
  planner
}

test "a late item counts at once and in the next plan, and the ramp isn't told of it" {
  runs.keeping(() => {
    var planner = awaiting_late_load([container_a], [:move("A", at_11)])
    expect planner.run() is :restored(plan) and plan.steps.is_empty()

    planner.add_item(late_mail)
    expect heard().is_empty() and planner.sheet.items == [container_a, late_mail]
    expect planner.sheet.weight() == 57_300 and planner.sheet.miss() == Miss { kg: 0, mm: 21 }
    expect planner.run() is :restored(_) and sent([:move("A", at_11)])
    expect arm_of(planner) == "19160"
  })
}

test "nothing is on offer for a late item until it's offered" {
  runs.keeping(() => {
    var planner = awaiting_late_load([container_a], [:offload("A")])
    expect planner.offer(:offload("mail"), radio) fails BadLoad.unknown_item("mail")

    planner.add_item(late_mail)
    expect planner.plan() is :found(plan)
      and plan.steps.map(step => step.correction) == [:offload("A")]

    planner.offer(:offload("mail"), radio)
    expect planner.run() is :restored(_) and sent([:offload("mail")])
    expect planner.sheet.weight() == 56_900
  })
}

test "a late item that a new sheet would refuse gets the same error, and changes nothing" {
  runs.keeping(() => {
    var planner = awaiting_late_load([container_a], [:move("A", at_11)])
    offers = planner.offers()
    expect planner.add_item(item("A", 400, at_12)) fails BadLoad.duplicate_item("A")
    expect planner.add_item(item("X", 400, Position {
      ..at_11,
      hold: "nose",
    })) fails BadLoad.unknown_hold("nose")

    expect planner.add_item(item("X", 400, Position {
      ..at_41,
      name: "43",
    })) fails BadLoad.unknown_position("43", "aft")

    expect planner.add_item(item("X", 950_000, bulk)) fails BadLoad.too_heavy
    expect planner.add_item(item("X", 400, at_41)) fails BadLoad.clash("A", "X")
    expect planner.add_item(item("X", 400, Position {
      ..at_12,
      arm: 1_070,
    })) fails BadLoad.two_arms(Position { name: "12", arm: 10_700, .. }, 1_070)

    expect planner.sheet.items == [container_a] and planner.sheet.weight() == 56_900
    expect planner.offers() == offers and on_offer(planner) == [:move("A", at_11)]
  })
}

test "a late item may put the load outside its limits" {
  runs.keeping(() => {
    var planner = awaiting_late_load([container_a], [])
    planner.add_item(item("bags", 600, bulk))
    expect planner.sheet.miss() == Miss { kg: 100, mm: 52 }
  })
}

test "what the ramp has refused stays off offer after a late item" {
  runs.keeping(() => {
    var planner = awaiting_late_load([container_a, container_b], [:move("A", at_11)])
    prime(:refuses)
    expect planner.run() is :refused(_, _)

    planner.add_item(late_mail)
    expect planner.offers().is_empty()

    planner.offer(:move("B", at_12), radio)
    expect planner.run() is :restored(_) and sent([:move("A", at_11), :move("B", at_12)])
    expect arm_of(planner) == "19334"
  })
}

test "a late item may have the name of one that was offloaded, and doesn't get its offers" {
  runs.keeping(() => {
    var planner = awaiting_late_load([container_a, container_b], [:offload("B"), :move("B", bulk)])
    expect planner.run() is :restored(_) and sent([:offload("B")])

    planner.add_item(item("B", 500, at_42))
    expect planner.offers().is_empty() and planner.sheet.miss() == Miss { kg: 0, mm: 24 }
  })
}

test "a late item leaves the offers their order and their handlers, and keeps the effort" {
  runs.keeping(() => {
    var planner = awaiting_late_load([container_a], [])
    planner.offer(:offload("A"), _ => :refused("the offload's handler"))
    planner.offer(:move("A", at_11), _ => :refused("the move's handler"))
    planner.effort = 5_000
    offers = planner.offers()

    planner.add_item(late_mail)
    expect planner.offers() == offers and planner.effort == 5_000
    expect planner.run() is :refused(_, "the move's handler")
    expect planner.run() is :refused(_, "the offload's handler")
  })
}

test "a move to where a late item has gone stays on offer, and waits for room" {
  runs.keeping(() => {
    var planner = awaiting_late_load([container_a, container_b], [:move("A", at_11)])
    planner.add_item(item("C", 10, at_11))
    expect on_offer(planner) == [:move("A", at_11)] and planner.run() is :impossible(_)

    planner.offer(:move("C", at_12), radio)
    expect planner.run() is :restored(_) and sent([:move("C", at_12), :move("A", at_11)])
  })
}

test "a late item can't give its position another arm than a move that's on offer" {
  runs.keeping(() => {
    var planner = planner_for(narrow_body(), [:move("bags", front)])
    mistyped = item("post", 50, Position { ..front, arm: 1_070 })
    expect planner.add_item(mistyped) fails BadLoad.two_arms(
      Position { name: "11", arm: 10_700, .. },
      1_070,
    )
    expect planner.add_item(Item { ..mistyped, name: "mail" }) fails BadLoad.duplicate_item("mail")
    expect planner.sheet.items == narrow_body().items
      and on_offer(planner) == [:move("bags", front)]
    expect planner.add_item(item("post", 50, front)) succeeds
  })
}

test "a late item doesn't wait for an answer, but the next run does" {
  runs.keeping(() => {
    var planner = awaiting_answer_to(:move("A", at_11))
    planner.add_item(late_mail)
    expect planner.plan() fails Unsettled { correction: :move("A", _) }
    expect planner.run() fails Unsettled { correction: :move("A", _) }

    planner.settle(:done)
    expect planner.sheet.items == [Item { ..container_a, position: at_11 }, container_b, late_mail]
    expect planner.run() is :restored(plan) and plan.steps.is_empty()
    expect arm_of(planner) == "19247" and sent([:move("A", at_11)])
  })
}

test "a late item in the way of an unanswered move is refused until that's settled" {
  runs.keeping(() => {
    var planner = awaiting_answer_to(:move("A", at_11))
    late = item("C", 300, at_11)
    expect planner.add_item(late) fails MayClash { item: "C", correction: :move("A", _) }
    expect planner.sheet.items == [container_a, container_b]
    expect planner.in_doubt == :move("A", at_11) and on_offer(planner) == [:move("A", at_11)]

    settlement = each(Settlement.all)
    planner.settle(settlement)
    if settlement is :done {
      expect planner.add_item(late) fails BadLoad.clash("A", "C")
    } else {
      expect planner.add_item(late) succeeds
    }
  })

  expect "{MayClash { item: "C", correction: :move("A", at_11) }}"
    == "there's no room for C if this was done, so settle it first: move A to position 11 in hold forward"
}

test "an unanswered move keeps a late item out of an overlap, but not out of loose load" {
  runs.keeping(() => {
    var planner = planner_for(containerized([item("A", 900, at_42)]), [:move("A", at_p)])
    prime(:misses_it)
    expect planner.run() is :unanswered(_)
    expect planner.add_item(item("C", 300, each(at_11, at_12))) fails MayClash { .. }

    var nose_heavy =
      planner_for(containerized([item("A", 450, at_11)], arm: 18_650), [:move("A", bulk)])
    prime(:does_it_silently)
    expect nose_heavy.run() is :unanswered(_)
    nose_heavy.add_item(late_mail)
    nose_heavy.settle(:done)
    expect nose_heavy.sheet.items == [item("A", 450, bulk), late_mail]
  })
}

test "an unanswered offload frees its item's name and position once it's settled as done" {
  runs.keeping(() => {
    var planner = awaiting_answer_to(:offload("B"))
    expect planner.add_item(item("B", 500, at_12)) fails BadLoad.duplicate_item("B")
    expect planner.add_item(item("C", 500, at_42)) fails BadLoad.clash("B", "C")
    planner.settle(:done)
    expect planner.add_item(item("B", 500, at_42)) succeeds
  })
}

test "a late item that was refused isn't counted, even by a run, until it's added again" {
  runs.keeping(() => {
    sheet = containerized([container_a, item("mail", 400, bulk, 2)], arm: 19_250, unlisted: [at_31])
    var planner = planner_for(sheet, [:move("A", at_11)])
    prime(:does_it_silently)
    expect planner.run() is :unanswered(_)

    late = item("X", 2_500, at_41, 2)
    expect planner.add_item(late) fails BadLoad.clash("A", "X")
    planner.settle(:done)
    expect planner.run() is :restored(plan) and plan.steps.is_empty()
    expect planner.sheet.item("X") is none

    planner.add_item(late)
    expect planner.sheet.miss() == Miss { kg: 0, mm: 21 }
  })
}

test "a late item may bring a load that's too light within its limits" {
  runs.keeping(() => {
    aircraft = Aircraft { ..listed_aircraft(arm: 19_000, unlisted: [at_31]), weight: 39_000 }
    var planner = planner_for(Sheet.new(aircraft, [item("A", 900, at_12, 2)]), [:offload("A")])
    :impossible(closest) = planner.run() else panic("there's no plan")
    expect closest.steps.is_empty() and closest.after.miss() == Miss { kg: 100, mm: 0 }

    planner.add_item(item("mail", 100, bulk, 2))
    expect planner.run() is :restored(_) and planner.sheet.weight() == 40_000 and sent([])
  })
}
