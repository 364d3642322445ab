import random { Rng }
import runs
import ./fitted { random_fitted_flight }
import ./model { Flight, done_by_hand, has_clash, has_one_arm_each, outside, random_flight }
import ./ramp {
  Answer, FakeRamp, Ramp, arm_of, expect_fair_hearing, heard, on_offer, planner_for, prime,
  prime_garbled, radio, sent, sound_alike,
}
import ./samples {
  Spot, at_11, at_12, at_31, at_41, at_42, at_p, back, bulk, containerized, front, item, loaded,
  narrow_body, nose, tail, wing,
}

with Ramp = FakeRamp.new()

// Its plan is to offload the mail and the express, and then move the bags to the wing.
fn tail_heavy() -> Planner {
  planner_for(
    loaded([item("bags", 150, tail), item("express", 300, tail, 2), item("mail", 10, tail, 1)]),
    [
      :move("bags", wing),
      :offload("express"),
      :offload("mail"),
      :move("mail", nose),
      :move("bags", nose),
    ],
  )
}

const full_plan: List<Text> = [
  "offload mail",
  "offload express",
  "move bags to position 2 in hold aft",
]

test "the plan's steps are sent in order, each after the last is confirmed" {
  runs.keeping(() => {
    var planner = tail_heavy()
    started = Clock.now()
    expect planner.plan() is :found(_) and heard().is_empty()
    expect planner.run() is :restored(_)
    expect heard() == full_plan and Clock.now() - started >= 3m
    expect planner.sheet.items == [item("bags", 150, wing)]

    expect planner.run() is :restored(plan) and plan.steps.is_empty()
    expect heard() == full_plan
  })
}

test "each action has its own handler" {
  runs.keeping(() => {
    var planner = Planner.new(loaded([item("bags", 100, tail), item("mail", 10, tail)]))
    planner.offer(:offload("mail"), _ => :refused("the wrong handler"))
    planner.offer(:move("bags", wing), radio)
    expect planner.run() is :restored(_) and heard() == ["move bags to position 2 in hold aft"]
  })
}

test "an action keeps its handler when others go off offer" {
  runs.keeping(() => {
    var planner = Planner.new(loaded([item("bags", 100, tail), item("mail", 10, tail)]))
    planner.offer(:move("bags", wing), _ => :refused("the first"))
    planner.offer(:move("mail", wing), _ => :refused("the wrong handler"))
    planner.offer(:offload("bags"), radio)
    expect planner.run() is :refused(_, "the first")
    expect planner.run() is :restored(_) and heard() == ["offload bags"]
  })
}

test "an offer that changes nothing is accepted, and isn't chosen" {
  runs.keeping(() => {
    var planner =
      planner_for(loaded([item("bags", 100, tail)]), [:move("bags", tail), :swap("bags", "bags")])
    expect planner.run() is :impossible(closest) and closest.steps.is_empty()
  })
}

test "with no plan, nothing is sent or changed" {
  runs.keeping(() => {
    sheet = loaded([item("bags", 50, tail), item("cargo", 200, tail)])
    var planner = planner_for(sheet, [:move("bags", nose)])
    offers = planner.offers()
    expect planner.run() is :impossible(closest) and closest.steps == offers
    expect heard().is_empty() and planner.sheet.items == sheet.items and planner.offers() == offers
  })
}

test "a search that gives up sends nothing, and can be given more effort" {
  runs.keeping(() => {
    var planner = tail_heavy()
    planner.effort = 10
    expect planner.run() is :gave_up(_) and heard().is_empty()
    planner.effort = default_effort
    expect planner.run() is :restored(_)
  })
}

test "a refusal stops the plan, and the next one does without that action" {
  runs.keeping(() => {
    var planner = tail_heavy()
    prime(:does_it)
    prime(:refuses, reason: "it's blocked in")
    :refused(progress, reason) = planner.run() else panic("it was refused")
    expect progress.stopped_at().correction == :offload("express") and reason == "it's blocked in"
    expect heard() == full_plan[..2]
    expect planner.sheet.items.map(item => item.name) == ["bags", "express"]
    expect planner.offers().map(step => step.correction)
      == [:move("bags", wing), :move("bags", nose)]
  })
}

test "an action that's left has its effect from where its item is now" {
  runs.keeping(() => {
    var planner =
      planner_for(loaded([item("bags", 100, tail)]), [:move("bags", wing), :offload("bags")])
    expect planner.offers()[1].effect[1].moment == -200_000
    expect planner.run() is :restored(_)
    expect planner.offers()[0].effect[1].moment == -100_000
  })
}

test "a bad offer is refused" {
  runs.keeping(() => {
    var planner = tail_heavy()
    expect planner.offer(:offload("mail"), radio) fails AlreadyOffered { .. }
    expect planner.offer(:offload("post"), radio) fails BadLoad.unknown_item("post")
    expect planner.offers().size == 5
  })
}

test "a swap that the ramp has refused isn't sent again the other way round" {
  runs.keeping(() => {
    // Only the first of these swaps helps.
    sheet = loaded([item("bags", 20, wing), item("cargo", 80, tail), item("mail", 50, wing)])
    var planner = planner_for(sheet, [:swap("cargo", "mail"), :swap("mail", "bags")])
    expect planner.offer(:swap("mail", "cargo"), radio) fails AlreadyOffered { .. }

    prime(:refuses)
    expect planner.run() is :refused(_, _)
    expect planner.run() is :impossible(_)
    expect heard() == ["swap cargo with mail"]
  })
}

test "a move says which hold, since each may have a position of the same name" {
  runs.keeping(() => {
    var planner = planner_for(loaded([item("bags", 100, tail)]), [
      :move("bags", Position { name: "A", hold: "forward", arm: 500 }),
      :move("bags", Position { name: "A", hold: "aft", arm: 1_400 }),
    ])

    prime(:refuses)
    expect planner.run() is :refused(_, _)
    expect planner.run() is :restored(_)
    expect heard()
      == ["move bags to position A in hold forward", "move bags to position A in hold aft"]
  })
}

test "a move that the ramp has refused isn't sent again with another arm" {
  runs.keeping(() => {
    var planner = planner_for(loaded([item("bags", 100, tail)]), [:move("bags", wing)])
    further_back = Position { ..wing, arm: 1_100 }
    expect planner.offer(:move("bags", further_back), radio) fails AlreadyOffered { .. }

    prime(:refuses)
    expect planner.run() is :refused(_, _)
    expect planner.run() is :impossible(_) and heard().size == 1
  })
}

test "a move can't give its position another arm than an item that's in it" {
  runs.keeping(() => {
    var planner = Planner.new(narrow_body())
    mistyped = Position { ..back, arm: 17_500 }
    expect planner.offer(:move("bags", mistyped), radio) fails BadLoad.two_arms(
      Position { name: "41", hold: "aft", arm: 27_500 },
      17_500,
    )
    expect planner.offers().is_empty() and planner.sheet.items == narrow_body().items
    expect planner.run() is :impossible(closest) and closest.after.miss() == Miss { kg: 0, mm: 109 }

    planner.offer(:move("bags", back), radio)
    expect planner.run() is :impossible(_) and heard().is_empty()
  })
}

test "a move can't give its position another arm than a move that's on offer" {
  runs.keeping(() => {
    mistyped = Position { ..front, arm: 1_070 }
    var planner = planner_for(narrow_body(), [:move("bags", front)])
    expect planner.offer(:move("mail", mistyped), radio) fails BadLoad.two_arms(
      Position { name: "11", hold: "forward", arm: 10_700 },
      1_070,
    )
    planner.offer(:move("mail", front), radio)
    expect planner.offer(:move("bags", mistyped), radio) fails AlreadyOffered { .. }
    expect on_offer(planner) == [:move("bags", front), :move("mail", front)]
  })
}

test "a position of the same name in another hold has its own arm" {
  runs.keeping(() => {
    var planner = planner_for(narrow_body(), [:move("bags", Position { ..front, name: "41" })])
    expect planner.run() is :restored(_) and heard() == ["move bags to position 41 in hold forward"]
    expect planner.sheet.center_of_gravity().to_fixed(0) == "19251"
  })
}

test "a move has to be to a listed position, at its listed arm, even while it's empty" {
  runs.keeping(() => {
    var planner = Planner.new(containerized([item("A", 900, at_42)]))
    expect planner.offer(
      :move("A", Position { ..at_41, name: "43" }),
      radio,
    ) fails BadLoad.unknown_position("43", "aft")

    mistyped = Position { ..at_11, arm: 920 }
    expect planner.offer(:move("A", mistyped), radio) fails BadLoad.two_arms(
      Position { name: "11", hold: "forward", arm: 9_200 },
      920,
    )
    expect planner.offers().is_empty()

    planner.offer(:move("A", at_11), radio)
    expect planner.offer(:move("A", mistyped), radio) fails AlreadyOffered { .. }
  })
}

// Every correction that can be made from two of each name, and two arms.
fn near_namesakes() -> List<Correction> {
  var corrections = List<Correction>()
  for name in ["bags", "mail"] {
    corrections.push(:offload(name))
    for other in ["bags", "mail"] { corrections.push(:swap(name, other)) }
    for hold in ["forward", "aft"] {
      for place in ["A", "B"] {
        for arm in [500, 1_500] {
          corrections.push(:move(name, Position { name: place, hold, arm }))
        }
      }
    }
  }

  corrections
}

test "two corrections can be on offer together just if they read differently and agree on arms" {
  corrections = near_namesakes()
  first = corrections[each(0..corrections.size)]
  second = corrections[each(0..corrections.size)]
  runs.keeping(() => {
    var planner = planner_for(loaded([item("bags", 10, nose), item("mail", 20, tail)]), [first])
    expect_fair_hearing(edit planner, second)
  })
}

test "after silence, nothing more is sent until it's settled" {
  runs.keeping(() => {
    var planner = tail_heavy()
    if each(true, false) { prime(:misses_it) } else { prime_garbled() }
    expect planner.run() is :unanswered(progress) and progress.confirmed == 0
    expect planner.sheet.items.size == 3 and planner.in_doubt == :offload("mail")
    expect planner.run() fails Unsettled { correction: :offload("mail") }
    expect heard() == ["offload mail"]

    was_done = each(true, false)
    planner.settle(if was_done { :done } else { :not_done })
    expect planner.run() is :restored(_)
    expect heard()[1..] == if was_done { full_plan[1..] } else { full_plan[..] }
  })
}

// The bags' move has had no answer. Their offload would restore the load too.
fn with_move_in_doubt() -> Planner {
  var planner = planner_for(narrow_body(), [:move("bags", front), :offload("bags")])
  prime(:misses_it)
  expect planner.run() is :unanswered(_) and heard() == [bags_forward]
  planner
}

const bags_forward = "move bags to position 11 in hold forward"

test "a move that the ramp refused late isn't sent again" {
  runs.keeping(() => {
    var planner = with_move_in_doubt()
    planner.settle(:refused)
    expect planner.sheet.items == narrow_body().items and on_offer(planner) == [:offload("bags")]
    expect planner.run() is :restored(_) and heard()[1..] == ["offload bags"]
    expect planner.sheet.weight() == 56_600
  })
}

test "a move that just wasn't done is sent again" {
  runs.keeping(() => {
    var planner = with_move_in_doubt()
    planner.settle(:not_done)
    expect planner.run() is :restored(_) and heard()[1..] == [bags_forward]
  })
}

test "a move that was refused late may be offered again, and its arm is forgotten" {
  runs.keeping(() => {
    var planner = with_move_in_doubt()
    further_back = Position { ..front, arm: 10_800 }
    expect planner.offer(:move("mail", further_back), radio) fails BadLoad.two_arms(_, 10_800)

    planner.settle(:refused)
    planner.offer(:move("bags", further_back), radio)
    expect planner.run() is :restored(_) and heard()[1..] == [bags_forward]
    expect planner.sheet.weight() == 57_500 and planner.sheet.items[0].position == further_back
  })
}

test "an item whose offload was refused late doesn't have to come off first" {
  runs.keeping(() => {
    var planner = planner_for(narrow_body(), [:offload("mail"), :offload("bags")])
    prime(:refuses_late)
    expect planner.run() is :unanswered(progress) and progress.plan.steps.size == 2
    expect heard() == ["offload mail"]

    planner.settle(:refused)
    expect planner.run() is :restored(_) and heard()[1..] == ["offload bags"]
    expect planner.sheet.weight() == 56_600 and planner.sheet.item("mail") is not none
  })
}

test "two containers aren't sent to one position" {
  runs.keeping(() => {
    sheet = containerized([item("A", 900, at_42, 2), item("B", 600, at_41, 2)], arm: 19_550)
    var planner = planner_for(sheet, [:move("A", at_11), :move("B", at_11)])
    :impossible(closest) = planner.run() else panic("there's no plan")
    expect closest.steps == planner.offers()[..1] and closest.after.miss() == Miss { kg: 0, mm: 50 }
    expect heard().is_empty()

    planner.offer(:move("B", at_12), radio)
    expect planner.run() is :restored(_) and sent([:move("A", at_11), :move("B", at_12)])
    expect arm_of(planner) == "19296"
  })
}

// H would restore the load by going to 11, where L is. L may go to this position.
fn with_l_in_the_way(to: Position) -> Planner {
  sheet = containerized([item("H", 1_200, at_42, 2), item("L", 300, at_11, 2)])
  planner_for(sheet, [:move("H", at_11), :move("L", to)])
}

test "a move waits for the step that makes room for it, even one that harms the balance" {
  runs.keeping(() => {
    var planner = with_l_in_the_way(at_12)
    expect planner.run() is :restored(_) and sent([:move("L", at_12), :move("H", at_11)])
    expect arm_of(planner) == "19239"
  })
}

test "if the step that makes room is refused, the move that waits for it is never sent" {
  runs.keeping(() => {
    var planner = with_l_in_the_way(at_12)
    prime(each(:refuses, :refuses_late))
    if planner.run() is :unanswered(_) { planner.settle(:refused) }
    :impossible(closest) = planner.run() else panic("there's no plan")
    expect closest.steps.is_empty() and closest.after.miss() == Miss { kg: 0, mm: 208 }
    expect sent([:move("L", at_12)])
  })
}

test "a step that's settled as done has made room" {
  runs.keeping(() => {
    var planner = with_l_in_the_way(at_12)
    prime(:does_it_silently)
    expect planner.run() is :unanswered(_) and sent([:move("L", at_12)])
    planner.settle(:done)
    expect planner.run() is :restored(plan) and plan.steps.size == 1
    expect sent([:move("L", at_12), :move("H", at_11)])
  })
}

test "two moves that wait on each other aren't a plan, but their swap is" {
  runs.keeping(() => {
    var planner = with_l_in_the_way(at_42)
    expect planner.run() is :impossible(closest) and closest.steps.is_empty()
    planner.offer(:swap("H", "L"), radio)
    expect planner.run() is :restored(_) and sent([:swap("H", "L")]) and arm_of(planner) == "19327"
  })
}

test "a pallet waits for both positions under it, and the earliest offer with room goes next" {
  runs.keeping(() => {
    sheet = containerized([
      item("H", 2_000, at_42, 2),
      item("L", 300, at_11, 2),
      item("K", 200, at_12, 2),
    ])

    var planner = planner_for(sheet, [:move("H", at_p), :move("L", at_42), :move("K", at_31)])
    :impossible(closest) = planner.run() else panic("there's no plan")
    expect closest.steps.is_empty() and closest.after.miss() == Miss { kg: 0, mm: 277 }

    planner.offer(:move("L", at_41), radio)
    expect planner.run() is :restored(_)
    expect sent([:move("K", at_31), :move("L", at_41), :move("H", at_p)])
  })
}

test "an offload that makes room keeps the priority rule" {
  runs.keeping(() => {
    sheet = containerized([
      item("H", 1_200, at_42, 3),
      item("L", 300, at_11, 2),
      item("mail", 50, bulk, 1),
    ])

    var planner = planner_for(sheet, [:move("H", at_11), :offload("L"), :offload("mail")])
    expect planner.run() is :restored(_) and planner.sheet.weight() == 57_200
    expect sent([:offload("mail"), :offload("L"), :move("H", at_11)])
  })
}

test "a position that's over its weight limit is relieved" {
  runs.keeping(() => {
    sheet = containerized([item("bags", 400, bulk, 2), item("mail", 200, bulk, 2)], arm: 19_000)
    expect not sheet.is_within_limits() and sheet.miss() == Miss { kg: 100, mm: 0 }
    var planner = planner_for(sheet, [:move("mail", at_31)])
    expect planner.run() is :restored(_) and sent([:move("mail", at_31)])
    expect arm_of(planner) == "19085"
  })
}

test "a position may be over its limit between steps, but not at the end" {
  runs.keeping(() => {
    // It's nose-heavy, and only A's move brings the center of gravity far enough aft.
    sheet = containerized([item("A", 450, at_11), item("mail", 100, bulk)], arm: 18_650)
    var planner = planner_for(sheet, [:move("A", bulk)])
    expect planner.run() is :impossible(closest) and closest.steps.is_empty()
    planner.offer(:move("mail", at_42), radio)
    expect planner.run() is :restored(_) and sent([:move("A", bulk), :move("mail", at_42)])
  })
}

const container_a = item("A", 900, at_41, 2)
const container_b = item("B", 600, at_42, 2)
const late_mail = item("mail", 400, bulk, 1)

// It's in balance with A alone, and tail-heavy with B or the mail as well.
fn awaiting_late_load(items: [Item], offers: [Correction]) -> Planner {
  planner_for(containerized(items, arm: 19_250, unlisted: [at_p, at_31]), offers)
}

test "a late item counts at once and in the next plan, and the ramp isn't told of it" {
  runs.keeping(() => {
    var planner = awaiting_late_load([container_a], [:move("A", at_11)])
    expect planner.run() is :restored(plan) and plan.steps.is_empty()

    planner.add_item(late_mail)
    expect heard().is_empty() and planner.sheet.items == [container_a, late_mail]
    expect planner.sheet.weight() == 57_300 and planner.sheet.miss() == Miss { kg: 0, mm: 21 }
    expect planner.run() is :restored(_) and sent([:move("A", at_11)])
    expect arm_of(planner) == "19160"
  })
}

test "nothing is on offer for a late item until it's offered" {
  runs.keeping(() => {
    var planner = awaiting_late_load([container_a], [:offload("A")])
    expect planner.offer(:offload("mail"), radio) fails BadLoad.unknown_item("mail")

    planner.add_item(late_mail)
    expect planner.plan() is :found(plan)
      and plan.steps.map(step => step.correction) == [:offload("A")]

    planner.offer(:offload("mail"), radio)
    expect planner.run() is :restored(_) and sent([:offload("mail")])
    expect planner.sheet.weight() == 56_900
  })
}

test "a late item that a new sheet would refuse gets the same error, and changes nothing" {
  runs.keeping(() => {
    var planner = awaiting_late_load([container_a], [:move("A", at_11)])
    offers = planner.offers()
    expect planner.add_item(item("A", 400, at_12)) fails BadLoad.duplicate_item("A")
    expect planner.add_item(item("X", 400, Position {
      ..at_11,
      hold: "nose",
    })) fails BadLoad.unknown_hold("nose")

    expect planner.add_item(item("X", 400, Position {
      ..at_41,
      name: "43",
    })) fails BadLoad.unknown_position("43", "aft")

    expect planner.add_item(item("X", 950_000, bulk)) fails BadLoad.too_heavy
    expect planner.add_item(item("X", 400, at_41)) fails BadLoad.clash("A", "X")
    expect planner.add_item(item("X", 400, Position {
      ..at_12,
      arm: 1_070,
    })) fails BadLoad.two_arms(Position { name: "12", arm: 10_700, .. }, 1_070)

    expect planner.sheet.items == [container_a] and planner.sheet.weight() == 56_900
    expect planner.offers() == offers and on_offer(planner) == [:move("A", at_11)]
  })
}

test "a late item may put the load outside its limits" {
  runs.keeping(() => {
    var planner = awaiting_late_load([container_a], [])
    planner.add_item(item("bags", 600, bulk))
    expect planner.sheet.miss() == Miss { kg: 100, mm: 52 }
  })
}

test "what the ramp has refused stays off offer after a late item" {
  runs.keeping(() => {
    var planner = awaiting_late_load([container_a, container_b], [:move("A", at_11)])
    prime(:refuses)
    expect planner.run() is :refused(_, _)

    planner.add_item(late_mail)
    expect planner.offers().is_empty()

    planner.offer(:move("B", at_12), radio)
    expect planner.run() is :restored(_) and sent([:move("A", at_11), :move("B", at_12)])
    expect arm_of(planner) == "19334"
  })
}

test "a late item may have the name of one that was offloaded, and doesn't get its offers" {
  runs.keeping(() => {
    var planner = awaiting_late_load([container_a, container_b], [:offload("B"), :move("B", bulk)])
    expect planner.run() is :restored(_) and sent([:offload("B")])

    planner.add_item(item("B", 500, at_42))
    expect planner.offers().is_empty() and planner.sheet.miss() == Miss { kg: 0, mm: 24 }
  })
}

test "a late item leaves the offers their order and their handlers, and keeps the effort" {
  runs.keeping(() => {
    var planner = awaiting_late_load([container_a], [])
    planner.offer(:offload("A"), _ => :refused("the offload's handler"))
    planner.offer(:move("A", at_11), _ => :refused("the move's handler"))
    planner.effort = 5_000
    offers = planner.offers()

    planner.add_item(late_mail)
    expect planner.offers() == offers and planner.effort == 5_000
    expect planner.run() is :refused(_, "the move's handler")
    expect planner.run() is :refused(_, "the offload's handler")
  })
}

test "a move to where a late item has gone stays on offer, and waits for room" {
  runs.keeping(() => {
    var planner = awaiting_late_load([container_a, container_b], [:move("A", at_11)])
    planner.add_item(item("C", 10, at_11))
    expect on_offer(planner) == [:move("A", at_11)] and planner.run() is :impossible(_)

    planner.offer(:move("C", at_12), radio)
    expect planner.run() is :restored(_) and sent([:move("C", at_12), :move("A", at_11)])
  })
}

test "a late item can't give its position another arm than a move that's on offer" {
  runs.keeping(() => {
    var planner = planner_for(narrow_body(), [:move("bags", front)])
    mistyped = item("post", 50, Position { ..front, arm: 1_070 })
    expect planner.add_item(mistyped) fails BadLoad.two_arms(
      Position { name: "11", arm: 10_700, .. },
      1_070,
    )
    expect planner.add_item(Item { ..mistyped, name: "mail" }) fails BadLoad.duplicate_item("mail")
    expect planner.sheet.items == narrow_body().items
      and on_offer(planner) == [:move("bags", front)]
    expect planner.add_item(item("post", 50, front)) succeeds
  })
}

// A and B are aboard, and the only offer has had no answer.
fn awaiting_answer_to(offer: Correction) -> Planner {
  var planner = awaiting_late_load([container_a, container_b], [offer])
  prime(:misses_it)
  expect planner.run() is :unanswered(_) and sent([offer])
  planner
}

test "a late item doesn't wait for an answer, but the next run does" {
  runs.keeping(() => {
    var planner = awaiting_answer_to(:move("A", at_11))
    planner.add_item(late_mail)
    expect planner.plan() fails Unsettled { correction: :move("A", _) }
    expect planner.run() fails Unsettled { correction: :move("A", _) }

    planner.settle(:done)
    expect planner.sheet.items == [Item { ..container_a, position: at_11 }, container_b, late_mail]
    expect planner.run() is :restored(plan) and plan.steps.is_empty()
    expect arm_of(planner) == "19247" and sent([:move("A", at_11)])
  })
}

test "a late item in the way of an unanswered move is refused until that's settled" {
  runs.keeping(() => {
    var planner = awaiting_answer_to(:move("A", at_11))
    late = item("C", 300, at_11)
    expect planner.add_item(late) fails MayClash { item: "C", correction: :move("A", _) }
    expect planner.sheet.items == [container_a, container_b]
    expect planner.in_doubt == :move("A", at_11) and on_offer(planner) == [:move("A", at_11)]

    settlement = each(Settlement.all)
    planner.settle(settlement)
    if settlement is :done {
      expect planner.add_item(late) fails BadLoad.clash("A", "C")
    } else {
      expect planner.add_item(late) succeeds
    }
  })

  expect "{MayClash { item: "C", correction: :move("A", at_11) }}"
    == "there's no room for C if this was done, so settle it first: move A to position 11 in hold forward"
}

test "an unanswered move keeps a late item out of an overlap, but not out of loose load" {
  runs.keeping(() => {
    var planner = planner_for(containerized([item("A", 900, at_42)]), [:move("A", at_p)])
    prime(:misses_it)
    expect planner.run() is :unanswered(_)
    expect planner.add_item(item("C", 300, each(at_11, at_12))) fails MayClash { .. }

    var nose_heavy =
      planner_for(containerized([item("A", 450, at_11)], arm: 18_650), [:move("A", bulk)])
    prime(:does_it_silently)
    expect nose_heavy.run() is :unanswered(_)
    nose_heavy.add_item(late_mail)
    nose_heavy.settle(:done)
    expect nose_heavy.sheet.items == [item("A", 450, bulk), late_mail]
  })
}

test "an unanswered offload frees its item's name and position once it's settled as done" {
  runs.keeping(() => {
    var planner = awaiting_answer_to(:offload("B"))
    expect planner.add_item(item("B", 500, at_12)) fails BadLoad.duplicate_item("B")
    expect planner.add_item(item("C", 500, at_42)) fails BadLoad.clash("B", "C")
    planner.settle(:done)
    expect planner.add_item(item("B", 500, at_42)) succeeds
  })
}

// Its plan is to move A forward, after which the swap would put B there.
fn with_swap_and_move() -> Planner {
  sheet = containerized(
    [item("A", 300, at_41, 2), item("B", 900, at_42, 2)],
    arm: 19_300,
    unlisted: [at_p, at_31],
  )
  planner_for(sheet, [:swap("A", "B"), :move("A", at_11)])
}

test "a swap goes off offer once its item has moved, and may be offered again" {
  runs.keeping(() => {
    var planner = with_swap_and_move()
    expect planner.run() is :restored(_) and sent([:move("A", at_11)])
    expect planner.offers().is_empty()

    planner.add_item(late_mail)
    expect planner.run() is :impossible(closest) and closest.after.miss() == Miss { kg: 0, mm: 37 }
    expect sent([:move("A", at_11)])

    planner.offer(:swap("A", "B"), radio)
    expect planner.run() is :restored(_) and sent([:move("A", at_11), :swap("A", "B")])
    expect planner.sheet.items.map(item => item.position) == [at_42, at_11, bulk]
  })
}

test "an unanswered move only takes a swap off offer if it's settled as done" {
  runs.keeping(() => {
    var planner = with_swap_and_move()
    prime(:misses_it)
    expect planner.run() is :unanswered(_)
    expect on_offer(planner) == [:swap("A", "B"), :move("A", at_11)]

    settlement = each(Settlement.all)
    planner.settle(settlement)
    left: List<Correction> = match settlement {
      :done => []
      :not_done => [:swap("A", "B"), :move("A", at_11)]
      :refused => [:swap("A", "B")]
    }

    expect on_offer(planner) == left
  })
}

test "a swap takes its items' other swaps off offer, and leaves their moves and offloads" {
  runs.keeping(() => {
    items: List<Item> = [
      item("A", 900, at_42, 2),
      item("B", 300, at_11, 2),
      item("C", 300, at_41, 2),
      item("D", 100, at_12, 2),
    ]

    stale: List<Correction> = [:swap("A", "B"), :swap("A", "C"), :swap("D", "B")]
    staying: List<Correction> = [:swap("C", "D"), :offload("A"), :move("B", bulk)]
    var planner =
      planner_for(containerized(items, arm: 19_400, unlisted: [at_p, at_31]), stale + staying)
    expect planner.run() is :restored(_) and sent([:swap("A", "B")])
    expect arm_of(planner) == "19302" and on_offer(planner) == staying
  })
}

test "whatever the ramp does, the sheet is true and refusals stand" (
  seed: u64,
  answers: List<Answer>,
) {
  expect_true_account(random_flight(seed), answers)
}

test "nor is it ever sent a move with no room" (seed: u64, answers: List<Answer>) {
  expect_true_account(random_fitted_flight(seed), answers)
}

// The loaders keep their own account of what's aboard, and of what they've moved or refused.
fn expect_true_account(flight: Flight, answers: [Answer]) {
  runs.keeping(() => {
    var planner = planner_for(flight.sheet, flight.offers)
    var aboard = copy flight.sheet.items, possible = copy flight.offers, left = copy answers
    var refused = List<Correction>(), moved = Set<Text>()
    loop {
      :found(plan) = planner.plan() else break
      var settlement = Settlement.not_done
      for step in plan.steps {
        expect not refused.any(job => sound_alike(job, step.correction))
        expect not has_clash(flight.sheet.aircraft, done_by_hand(aboard, step.correction))
        if step.correction is :swap(a, b) { expect not moved.has(a) and not moved.has(b) }
        answer = left.pop() else :does_it
        prime(answer)
        if answer is :refuses | :refuses_late { refused.push(step.correction) }
        if answer is not :misses_it { possible.retain(offer => offer != step.correction) }
        if answer is :does_it | :does_it_silently {
          staying = done_by_hand(aboard, step.correction)
          for gone in aboard.filter(item => not staying.any(other => other.name == item.name)) {
            expect staying.all(
              item => item.priority >= gone.priority or not possible.has(:offload(item.name))
            )
          }

          aboard = staying
          moved.extend(step.correction.items())
        }

        if answer is :does_it_silently { settlement = :done }
        if answer is :refuses_late { settlement = :refused }
        if answer is not :does_it { break }
      }

      outcome = planner.run()
      if outcome is :unanswered(_) { planner.settle(settlement) }
      expect planner.sheet.items == aboard
      if outcome is :restored(_) {
        expect outside(flight.sheet.aircraft, aboard) == (0, 0)
        break
      }
    }
  })
}

test "a late refusal of any step leaves the planner as a refusal in time does" (seed: u64) {
  runs.keeping(() => {
    flight = random_flight(seed)
    :found(plan) = planner_for(flight.sheet, flight.offers).plan() else return
    for at in 0..plan.steps.size {
      var in_time = planner_for(flight.sheet, flight.offers)
      for _ in 0..at { prime(:does_it) }
      prime(:refuses)
      expect in_time.run() is :refused(_, _)

      var late = planner_for(flight.sheet, flight.offers)
      for _ in 0..at { prime(:does_it) }
      prime(:refuses_late)
      expect late.run() is :unanswered(_)
      late.settle(:refused)

      expect late.sheet.items == in_time.sheet.items and late.offers() == in_time.offers()
      expect late.plan().plan().steps == in_time.plan().plan().steps
    }
  })
}

type Piece = bags | mail | cargo

// Something that a controller does. A run's first instruction gets this answer.
type Event =
  | move(Piece, Spot)
  | swap(Piece, Piece)
  | offload(Piece)
  | run(Answer)
  | settle(Settlement)

test "a position keeps one arm through any offers, runs and settling" (events: List<Event>) {
  runs.keeping(() => {
    start = Spot { is_aft: true, is_left: true, is_far: true }
    var planner = Planner.new(loaded([
      item("bags", 50, start.position()),
      item("mail", 40, start.position()),
      item("cargo", 30, Spot { ..start, is_left: false }.position()),
    ]))

    for event in events {
      match event {
        :move(piece, spot) => expect_fair_hearing(edit planner, :move(piece.name, spot.position()))
        :swap(a, b) => expect_fair_hearing(edit planner, :swap(a.name, b.name))
        :offload(piece) => expect_fair_hearing(edit planner, :offload(piece.name))
        :run(answer) => {
          if planner.in_doubt is not none { continue }
          if planner.plan() is :found(plan) and not plan.steps.is_empty() { prime(answer) }
          _ = planner.run()
        }
        :settle(how) => if planner.in_doubt is not none { planner.settle(how) }
      }

      expect has_one_arm_each(planner.sheet.items, on_offer(planner))
    }
  })
}

test "late items fit in among any offers, runs and settling" (seed: u64, answers: [Answer; 8]) {
  flight = if each(true, false) { random_fitted_flight(seed) } else { random_flight(seed) }
  var rng = random.new(seed)
  runs.keeping(() => {
    var planner = planner_for(flight.sheet, flight.offers)
    for answer in answers {
      if planner.plan() is :found(plan) and not plan.steps.is_empty() { prime(answer) }
      _ = planner.run()
      for _ in 0..3 {
        expect_fair_welcome(edit planner, draw_late_item(edit rng, flight))
      }

      if planner.in_doubt is not none { planner.settle(Settlement.all[rng.below(3)]) }

      items = copy planner.sheet.items
      expect not has_clash(flight.sheet.aircraft, items)
      expect has_one_arm_each(items, on_offer(planner))
      if items.last() is some(latest) { expect_fair_hearing(edit planner, :offload(latest.name)) }

      afresh = planner_for(Sheet.new(flight.sheet.aircraft, items), on_offer(planner))
      expect planner.offers() == afresh.offers()
      expect planner.plan().plan().steps == afresh.plan().plan().steps
    }
  })
}

// It's in a position that the flight already names, now and then with another arm.
fn draw_late_item(edit rng: Rng, flight: Flight) -> Item {
  var places = flight.sheet.items.map(item => item.position)
  for offer in flight.offers {
    if offer is :move(_, to) { places.push(to) }
  }

  var position = copy places[rng.below(places.size)]
  if rng.below(6) == 0 { position.arm += 1 }
  item("{rng.below(16)}", 1 + rng.below(60), position, rng.below(3) - 1)
}

// Adds a late item. Only the present sheet, offers and unanswered instruction may keep it off.
fn expect_fair_welcome(edit planner: Planner, late: Item) {
  (aircraft, items) = (copy planner.sheet.aircraft, copy planner.sheet.items)
  (offers, in_doubt) = (planner.offers(), copy planner.in_doubt)
  var expected = copy items
  if error_from(() => { _ = Sheet.new(aircraft, items + [late]) }) is some(error) {
    expect error_from(() => planner.add_item(late)) == error
  } else if in_doubt is some(correction)
      and has_clash(aircraft, done_by_hand(items + [late], correction)) {
    expect planner.add_item(late) fails MayClash { .. }
  } else if not has_one_arm_each([late], on_offer(planner)) {
    expect planner.add_item(late) fails BadLoad.two_arms(_, _)
  } else {
    planner.add_item(late)
    expected.push(late)
  }

  expect planner.sheet.items == expected
  expect planner.offers() == offers and planner.in_doubt == in_doubt
}

fn error_from(attempt: fn() fails BadLoad | MayClash) -> BadLoad? {
  attempt() catch BadLoad(error) { return error }
  none
}
