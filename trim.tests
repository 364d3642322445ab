// What a run sends to the ramp, and where it stops. The planner's other tests are in
// offering.tests, settling.tests, making_room.tests, swaps.tests, late_items.tests and
// sessions.tests.

import runs
import ./ramp { FakeRamp, Ramp, heard, planner_for, prime, prime_garbled, radio }
import ./samples { item, loaded, nose, tail, wing }

with Ramp = FakeRamp.new()

// Its plan is to offload the mail and the express, and then move the bags to the wing.
fn tail_heavy() -> Planner {
  planner_for(
    loaded([item("bags", 150, tail), item("express", 300, tail, 2), item("mail", 10, tail, 1)]),
    [
      :move("bags", wing),
      :offload("express"),
      :offload("mail"),
      :move("mail", nose),
      :move("bags", nose),
    ],
  )
}

const full_plan: List<Text> = [
  "offload mail",
  "offload express",
  "move bags to position 2 in hold aft",
]

test "the plan's steps are sent in order, each after the last is confirmed" {
  runs.keeping(() => {
    var planner = tail_heavy()
    started = Clock.now()
    expect planner.plan() is :found(_) and heard().is_empty()
    expect planner.run() is :restored(_)
    expect heard() == full_plan and Clock.now() - started >= 3m
    expect planner.sheet.items == [item("bags", 150, wing)]

    expect planner.run() is :restored(plan) and plan.steps.is_empty()
    expect heard() == full_plan
  })
}

test "each action has its own handler" {
  runs.keeping(() => {
    var planner = Planner.new(loaded([item("bags", 100, tail), item("mail", 10, tail)]))
    planner.offer(:offload("mail"), _ => :refused("the wrong handler"))
    planner.offer(:move("bags", wing), radio)
    expect planner.run() is :restored(_) and heard() == ["move bags to position 2 in hold aft"]
  })
}

test "an action keeps its handler when others go off offer" {
  runs.keeping(() => {
    var planner = Planner.new(loaded([item("bags", 100, tail), item("mail", 10, tail)]))
    planner.offer(:move("bags", wing), _ => :refused("the first"))
    planner.offer(:move("mail", wing), _ => :refused("the wrong handler"))
    planner.offer(:offload("bags"), radio)
    expect planner.run() is :refused(_, "the first")
    expect planner.run() is :restored(_) and heard() == ["offload bags"]
  })
}

test "with no plan, nothing is sent or changed" {
  runs.keeping(() => {
    sheet = loaded([item("bags", 50, tail), item("cargo", 200, tail)])
    var planner = planner_for(sheet, [:move("bags", nose)])
    offers = planner.offers()
    expect planner.run() is :impossible(closest) and closest.steps == offers
    expect heard().is_empty() and planner.sheet.items == sheet.items and planner.offers() == offers
  })
}

test "a search that gives up sends nothing, and can be given more effort" {
  runs.keeping(() => {
    var planner = tail_heavy()
    planner.effort = 10
    expect planner.run() is :gave_up(_) and heard().is_empty()
    planner.effort = default_effort
    expect planner.run() is :restored(_)
  })
}

test "a refusal stops the plan, and the next one does without that action" {
  runs.keeping(() => {
    var planner = tail_heavy()
    prime(:does_it)
    prime(:refuses, reason: "it's blocked in")
    :refused(progress, reason) = planner.run() else panic("it was refused")
    expect progress.stopped_at().correction == :offload("express") and reason == "it's blocked in"
    expect heard() == full_plan[..2]
    expect planner.sheet.items.map(item => item.name) == ["bags", "express"]
    expect planner.offers().map(step => step.correction)
      == [:move("bags", wing), :move("bags", nose)]
  })
}

test "an action that's left has its effect from where its item is now" {
  runs.keeping(() => {
    var planner =
      planner_for(loaded([item("bags", 100, tail)]), [:move("bags", wing), :offload("bags")])
    expect planner.offers()[1].effect[1].moment == -200_000
    expect planner.run() is :restored(_)
    expect planner.offers()[0].effect[1].moment == -100_000
  })
}

test "a bad offer is refused" {
  runs.keeping(() => {
    var planner = tail_heavy()
    expect planner.offer(:offload("mail"), radio) fails AlreadyOffered { .. }
    expect planner.offer(:offload("post"), radio) fails BadLoad.unknown_item("post")
    expect planner.offers().size == 5
  })
}

test "a swap that the ramp has refused isn't sent again the other way round" {
  runs.keeping(() => {
    // Only the first of these swaps helps.
    sheet = loaded([item("bags", 20, wing), item("cargo", 80, tail), item("mail", 50, wing)])
    var planner = planner_for(sheet, [:swap("cargo", "mail"), :swap("mail", "bags")])
    expect planner.offer(:swap("mail", "cargo"), radio) fails AlreadyOffered { .. }

    prime(:refuses)
    expect planner.run() is :refused(_, _)
    expect planner.run() is :impossible(_)
    expect heard() == ["swap cargo with mail"]
  })
}

test "a move says which hold, since each may have a position of the same name" {
  runs.keeping(() => {
    var planner = planner_for(loaded([item("bags", 100, tail)]), [
      :move("bags", Position { name: "A", hold: "forward", arm: 500 }),
      :move("bags", Position { name: "A", hold: "aft", arm: 1_400 }),
    ])

    prime(:refuses)
    expect planner.run() is :refused(_, _)
    expect planner.run() is :restored(_)
    expect heard()
      == ["move bags to position A in hold forward", "move bags to position A in hold aft"]
  })
}

test "a move that the ramp has refused isn't sent again with another arm" {
  runs.keeping(() => {
    var planner = planner_for(loaded([item("bags", 100, tail)]), [:move("bags", wing)])
    further_back = Position { ..wing, arm: 1_100 }
    expect planner.offer(:move("bags", further_back), radio) fails AlreadyOffered { .. }

    prime(:refuses)
    expect planner.run() is :refused(_, _)
    expect planner.run() is :impossible(_) and heard().size == 1
  })
}

test "after silence, nothing more is sent until it's settled" {
  runs.keeping(() => {
    var planner = tail_heavy()
    if each(true, false) { prime(:misses_it) } else { prime_garbled() }
    expect planner.run() is :unanswered(progress) and progress.confirmed == 0
    expect planner.sheet.items.size == 3 and planner.in_doubt == :offload("mail")
    expect planner.run() fails Unsettled { correction: :offload("mail") }
    expect heard() == ["offload mail"]

    was_done = each(true, false)
    planner.settle(if was_done { :done } else { :not_done })
    expect planner.run() is :restored(_)
    expect heard()[1..] == if was_done { full_plan[1..] } else { full_plan[..] }
  })
}
