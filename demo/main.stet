// Late cargo has left a narrow-body tail-heavy. The ramp refuses one instruction of the first plan,
// so the controller runs the planner again.

import runs
import tasks
import trim { Aircraft, Corner, Envelope, Hold, Item, Planner, Position, Reply, Sheet, Step }

const bay_11 = Position { name: "11", hold: "forward", arm: 10_700 }
const bay_12 = Position { name: "12", hold: "forward", arm: 12_200 }
const bay_31 = Position { name: "31", hold: "aft", arm: 24_500 }
const bay_41 = Position { name: "41", hold: "aft", arm: 27_500 }
const bulk = Position { name: "5", hold: "bulk", arm: 30_900 }

fn load_sheet() -> Sheet {
  envelope = Envelope.new(
    [Corner { weight: 40_000, arm: 18_550 }, Corner { weight: 62_500, arm: 18_700 }],
    [Corner { weight: 40_000, arm: 19_250 }, Corner { weight: 62_500, arm: 19_450 }],
  )

  holds: List<Hold> = [
    Hold { name: "forward", max_weight: 2_000 },
    Hold { name: "aft", max_weight: 4_500 },
    Hold { name: "bulk", max_weight: 1_500 },
  ]

  Sheet.new(Aircraft { envelope, holds, weight: 56_000, arm: 19_400 }, [
    Item { name: "bags", weight: 900, priority: 3, position: bay_11 },
    Item { name: "flowers", weight: 400, priority: 2, position: bay_12 },
    Item { name: "machinery", weight: 1_100, priority: 2, position: bay_31 },
    Item { name: "textiles", weight: 900, priority: 1, position: bay_41 },
    Item { name: "late bags", weight: 350, priority: 3, position: bulk },
    Item { name: "mail", weight: 250, priority: 0, position: bulk },
  ])
}

// A real handler would send a message to the loaders, and wait for theirs.
fn radio(step: Step) -> Reply {
  Console.print("  To the ramp: {step.correction}")
  if tasks.sleep(200ms) is not :woke { return :no_answer }
  if step.correction is :swap(_, _) {
    :refused("the loader has left the forward door")
  } else {
    :confirmed
  }
}

fn describe(sheet: Sheet) -> Text {
  miss = sheet.miss()
  state = if sheet.is_within_limits() {
    "within limits"
  } else {
    "out by {miss.kg} kg and {miss.mm} mm"
  }

  "{sheet.weight()} kg at {sheet.center_of_gravity().to_fixed(0)} mm, {state}"
}

fn main() {
  // Handlers can only be stored and run inside this call.
  runs.keeping(() => {
    var planner = Planner.new(load_sheet())
    planner.offer(:move("late bags", bay_31), radio)
    planner.offer(:swap("flowers", "textiles"), radio)
    planner.offer(:offload("mail"), radio)
    planner.offer(:offload("textiles"), radio)
    planner.offer(:offload("machinery"), radio)

    // A refused action goes off offer, so this ends.
    loop {
      Console.print(describe(planner.sheet))
      match planner.run() {
        :refused(_, reason) => {
          Console.print("  Refused: {reason}")
          continue
        }
        :restored(_) => Console.print(describe(planner.sheet))
        :unanswered(progress) =>
          Console.print("Ask the ramp about this: {progress.stopped_at().correction}")
        :impossible(closest) | :gave_up(closest) =>
          Console.print("No plan. The closest leaves {describe(closest.after)}")
      }

      break
    }
  })
}
