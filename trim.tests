import runs
import sim
import ./samples { item, loaded, nose, tail, wing }

// A test's ramp confirms an instruction a minute later, unless the test says otherwise.
port Ramp {
  send(instruction: Str) within 10m -> done | cannot(Text)
}

shared type FakeRamp {}

FakeRamp is Ramp {
  fn send(self, _instruction: Str) -> Ramp.send {
    Sim.delay(60_000)
    :done
  }
}

with Ramp = FakeRamp {}

fn radio(step: Step) -> Reply {
  match Ramp.send("{step.correction}") {
    :done => :confirmed
    :cannot(reason) => :refused(reason)
    :timed_out | :canceled | :malformed | :cut_short(_) => :no_answer
  }
}

fn heard() -> List<Text> { Ramp.send.calls.map(call => call.args.instruction) }

fn planner_for(take sheet: Sheet, offers: [Correction]) -> Planner {
  var planner = Planner.new(sheet)
  for offer in offers { planner.offer(offer, radio) }
  planner
}

// Its plan is to offload the mail and the express, and then move the bags to the wing.
fn tail_heavy() -> Planner {
  planner_for(
    loaded([item("bags", 150, tail), item("express", 300, tail, 2), item("mail", 10, tail, 1)]),
    [
      :move("bags", wing),
      :offload("express"),
      :offload("mail"),
      :move("mail", nose),
      :move("bags", nose),
    ],
  )
}

const full_plan: List<Text> = ["offload mail", "offload express", "move bags to position 2"]

test "the plan's steps are sent in order, each after the last is confirmed" {
  runs.keeping(() => {
    var planner = tail_heavy()
    started = Clock.now()
    expect planner.plan() is :found(_) and heard().is_empty()
    expect planner.run() is :restored(_)
    expect heard() == full_plan and Clock.now() - started >= 3m
    expect planner.sheet.items == [item("bags", 150, wing)]

    expect planner.run() is :restored(plan) and plan.steps.is_empty()
    expect heard() == full_plan
  })
}

test "each action has its own handler" {
  runs.keeping(() => {
    var planner = Planner.new(loaded([item("bags", 100, tail), item("mail", 10, tail)]))
    planner.offer(:offload("mail"), _ => :refused("the wrong handler"))
    planner.offer(:move("bags", wing), radio)
    expect planner.run() is :restored(_) and heard() == ["move bags to position 2"]
  })
}

test "with no plan, nothing is sent or changed" {
  runs.keeping(() => {
    sheet = loaded([item("bags", 50, tail), item("cargo", 200, tail)])
    var planner = planner_for(sheet, [:move("bags", nose)])
    expect planner.run() is :impossible(closest) and closest.steps == planner.offers()
    expect heard().is_empty() and planner.sheet.items == sheet.items
  })
}

test "a refusal stops the plan, and the next one does without that action" {
  runs.keeping(() => {
    var planner = tail_heavy()
    Ramp.send.answer_next(:done)
    Ramp.send.answer_next(:cannot("it's blocked in"))
    :refused(progress, reason) = planner.run() else panic("it was refused")
    expect progress.stopped_at().correction == :offload("express") and reason == "it's blocked in"
    expect heard() == full_plan[..2]
    expect planner.sheet.items.map(item => item.name) == ["bags", "express"]
    expect planner.offers().map(step => step.correction)
      == [:move("bags", wing), :move("bags", nose)]
  })
}

test "an action that's left has its effect from where its item is now" {
  runs.keeping(() => {
    var planner =
      planner_for(loaded([item("bags", 100, tail)]), [:move("bags", wing), :offload("bags")])
    expect planner.offers()[1].effect[1].moment == -200_000
    expect planner.run() is :restored(_)
    expect planner.offers()[0].effect[1].moment == -100_000
  })
}

test "a bad offer is refused" {
  runs.keeping(() => {
    var planner = tail_heavy()
    expect planner.offer(:offload("mail"), radio) fails AlreadyOffered { .. }
    expect planner.offer(:offload("post"), radio) fails BadLoad.unknown_item("post")
    expect planner.offers().size == 5
  })
}
