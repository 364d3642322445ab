# trim

A Stet package for load controllers' programs. When the last bags, cargo and mail put an aircraft outside its limits, it finds the fewest corrective actions that bring it back, and sends them to the ramp one at a time. It never offloads higher-priority deadload before lower.

Add it to a project with `stet add DIR ops/trim`, where DIR is this folder.

```stet
import runs
import ops/trim { Aircraft, Corner, Envelope, Hold, Item, Planner, Position, Reply, Sheet, Step }

const front = Position { name: "11", hold: "forward", arm: 10_700 }
const back = Position { name: "41", hold: "aft", arm: 27_500 }

// Send the instruction here, and wait for the loaders' reply, with a time limit.
fn radio(step: Step) -> Reply {
  Console.print("Ramp, please {step.correction}")
  :confirmed  // Or :refused(reason), or :no_answer.
}

fn main() {
  envelope = Envelope.new(
    forward: [Corner { weight: 40_000, arm: 18_550 }, Corner { weight: 62_500, arm: 18_700 }],
    aft: [Corner { weight: 40_000, arm: 19_250 }, Corner { weight: 62_500, arm: 19_450 }],
  )

  holds = ["forward", "aft"].map(name => Hold { name, max_weight: 2_000 })
  sheet = Sheet.new(Aircraft { envelope, holds, weight: 56_000, arm: 19_300 }, [
    Item { name: "bags", weight: 900, priority: 2, position: back },
    Item { name: "mail", weight: 600, priority: 1, position: back },
  ])

  // Handlers can only be stored and run inside this call.
  runs.keeping(() => {
    var planner = Planner.new(sheet)
    planner.offer(:move("bags", front), radio)
    planner.offer(:offload("mail"), radio)
    Console.print(match planner.run() {
      :restored(_) => "In balance, at {planner.sheet.center_of_gravity().to_fixed(0)} mm"
      :impossible(closest) | :gave_up(closest) => "No plan. The closest has {closest.steps.size} steps"
      :refused(_, reason) => "Refused: {reason}"
      :unanswered(progress) => "Ask whether this was done: {progress.stopped_at().correction}"
    })
  })
}
```

It prints:

    Ramp, please move bags to position 11
    In balance, at 19251 mm

demo/main.stet is a longer example, in which the ramp refuses an instruction.

## Using it
Weights are whole kilograms, up to 1,000 t in all. Arms are whole millimeters aft of the datum, up to 1 km either way. The `Aircraft`'s weight and arm cover everything but the deadload. **A larger priority is more important.**

| Call | What it does |
|-|-|
| `offer(correction, handler)` | Adds a `:move(item, position)`, a `:swap(item, item)` or an `:offload(item)`. Its effect on each hold's weight and moment is worked out from the sheet. |
| `offers()` | Lists what's on offer, with those effects. |
| `plan()` | Shows what `run` would do, and sends nothing. |
| `run()` | Finds the plan, and calls its handlers in order. `planner.sheet` follows what's confirmed. |
| `settle(was_done)` | Says what became of an instruction that got no answer. Until then, `plan` and `run` fail. |

| `run` returns | Which means |
|-|-|
| `:restored(plan)` | Every step was confirmed, and the load is within limits. |
| `:impossible(closest)` | No plan exists, so nothing was sent. `closest.after.miss()` says how far out the closest one is. |
| `:gave_up(closest)` | The search ran out of effort before it found a plan or ruled one out. Nothing was sent. |
| `:refused(progress, reason)` | The ramp refused a step, and the rest weren't sent. That action is off offer, so run again for another plan. |
| `:unanswered(progress)` | A step got no answer, and the rest weren't sent. Find out, `settle`, and run again. |

The search is exact when it finishes, but that can take exponential time, so it stops after `planner.effort` looks at an action. The default of ten million takes about half a second. In trials with two actions for each item, that always sufficed for 20 items, and usually for 100 if the load was only moderately out. A hopeless load of 30 or more usually ends in `:gave_up`. A plan from a search that was cut short is just as safe, but has `is_shortest` false.

## How sure it is
**Proved**
- After `:restored`, the sheet's weight and center of gravity are within the envelope, and no hold is over its limit. There's no rounding in that test.
- After `:impossible` or `:gave_up`, no handler has been called and the sheet is unchanged.
- A plan has only corrections that were offered. They're sent in the plan's order, and none is sent after one that wasn't confirmed, or while one is unsettled.
- The sheet shows exactly the steps that were confirmed or settled as done, and only an offload takes an item off it.
- Of the candidates that the search scores, it keeps one that none beats by coming closer, or by coming as close with fewer actions. The scoring is only tested.

**Checked on every call,** before anything is sent. A failure would be a bug here, and panics.
- No step offloads an item while one of lower priority, whose offload is on offer, is still aboard. It's proved that every plan passes this check.
- The search's sums for its plan give the same distance from the limits as the load sheet does.

**Only tested**
- That a finished search has the shortest plan there is, or else the closest, and that no plan handles an item twice. It's compared with a model that tries every subset.
- Each action's effect, that each step goes to its own handler, what stays on offer after a run, and the refusal of bad input.

NOTES.md says how the open points in the specification were decided.
