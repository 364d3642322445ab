// Instructions that get no answer, and how they're settled.

import runs
import ./model { random_flight }
import ./ramp { FakeRamp, Ramp, heard, on_offer, planner_for, prime, radio }
import ./samples { at_11, at_31, at_41, at_42, containerized, front, item, narrow_body }
import ./trim { AlreadyOffered, BadLoad, Item, Planner, Position, Unsettled }

with Ramp = FakeRamp.new()

const bags_forward = "move bags to position 11 in hold forward"

// The bags' move has had no answer. Their offload would restore the load too.
fn with_move_in_doubt() -> Planner {
  var planner = planner_for(narrow_body(), [:move("bags", front), :offload("bags")])
  prime(:misses_it)
  expect planner.run() is :unanswered(_) and heard() == [bags_forward]
  planner
}

test "a move that the ramp refused late isn't sent again" {
  runs.keeping(() => {
    var planner = with_move_in_doubt()
    planner.settle(:refused)
    expect planner.sheet.items == narrow_body().items and on_offer(planner) == [:offload("bags")]
    expect planner.run() is :restored(_) and heard()[1..] == ["offload bags"]
    expect planner.sheet.weight() == 56_600
  })
}

test "a move that just wasn't done is sent again" {
  runs.keeping(() => {
    var planner = with_move_in_doubt()
    planner.settle(:not_done)
    expect planner.run() is :restored(_) and heard()[1..] == [bags_forward]
  })
}

test "a move that was refused late may be offered again, and its arm is forgotten" {
  runs.keeping(() => {
    var planner = with_move_in_doubt()
    further_back = Position { ..front, arm: 10_800 }
    expect planner.offer(:move("mail", further_back), radio) fails BadLoad.two_arms(_, 10_800)

    planner.settle(:refused)
    planner.offer(:move("bags", further_back), radio)
    expect planner.run() is :restored(_) and heard()[1..] == [bags_forward]
    expect planner.sheet.weight() == 57_500 and planner.sheet.items[0].position == further_back
  })
}

test "an item whose offload was refused late doesn't have to come off first" {
  runs.keeping(() => {
    var planner = planner_for(narrow_body(), [:offload("mail"), :offload("bags")])
    prime(:refuses_late)
    expect planner.run() is :unanswered(progress) and progress.plan.steps.size == 2
    expect heard() == ["offload mail"]

    planner.settle(:refused)
    expect planner.run() is :restored(_) and heard()[1..] == ["offload bags"]
    expect planner.sheet.weight() == 56_600 and planner.sheet.item("mail") is not none
  })
}

test "the errors for a repeated offer and an unsettled instruction give its words" {
  runs.keeping(() => {
    items: List<Item> = [item("A", 300, at_41, 2), item("B", 900, at_42, 2)]
    var planner =
      planner_for(containerized(items, arm: 19_300, unlisted: [at_31]), [:move("A", at_11)])
    expect planner.offer(:move("A", at_11), radio) fails AlreadyOffered(error)
      and "{error}" == "this is already on offer: move A to position 11 in hold forward"

    prime(:misses_it)
    expect planner.run() is :unanswered(_)
    expect planner.plan() fails Unsettled(error)
      and "{error}"
        == "the ramp hasn't said whether this was done: move A to position 11 in hold forward"
  })
}

test "a late refusal of any step leaves the planner as a refusal in time does" (seed: u64) {
  runs.keeping(() => {
    flight = random_flight(seed)
    :found(plan) = planner_for(flight.sheet, flight.offers).plan() else return
    for at in 0..plan.steps.size {
      var in_time = planner_for(flight.sheet, flight.offers)
      for _ in 0..at { prime(:does_it) }
      prime(:refuses)
      expect in_time.run() is :refused(_, _)

      var late = planner_for(flight.sheet, flight.offers)
      for _ in 0..at { prime(:does_it) }
      prime(:refuses_late)
      expect late.run() is :unanswered(_)
      late.settle(:refused)

      expect late.sheet.items == in_time.sheet.items and late.offers() == in_time.offers()
      expect late.plan().plan().steps == in_time.plan().plan().steps
    }
  })
}
