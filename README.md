# trim

This is a Stet package for load controllers' programs. When the last bags, cargo and mail put an aircraft outside its limits, it finds the fewest corrective actions that bring it back, and sends them to the ramp one at a time. It never offloads higher-priority deadload before lower.

## A first program
Add the package to your project with `stet add DIR ops/trim`, where DIR is this folder. Then make this your src/main.stet, and start it with `stet run`.

```stet
import runs
import ops/trim { Aircraft, Corner, Envelope, Hold, Item, Planner, Position, Reply, Sheet, Step }

const front = Position { name: "11", hold: "forward", arm: 10_700 }
const back = Position { name: "41", hold: "aft", arm: 27_500 }

// Send the instruction here, and wait for the loaders' reply, with a time limit.
fn radio(step: Step) -> Reply {
  Console.print("Ramp, please {step.correction}")
  :confirmed  // Or :refused(reason), or :no_answer.
}

fn main() {
  envelope = Envelope.new(
    forward: [Corner { weight: 40_000, arm: 18_550 }, Corner { weight: 62_500, arm: 18_700 }],
    aft: [Corner { weight: 40_000, arm: 19_250 }, Corner { weight: 62_500, arm: 19_450 }],
  )

  holds = ["forward", "aft"].map(name => Hold { name, max_weight: 2_000 })
  sheet = Sheet.new(Aircraft { envelope, holds, weight: 56_000, arm: 19_300 }, [
    Item { name: "bags", weight: 900, priority: 2, position: back },
    Item { name: "mail", weight: 600, priority: 1, position: back },
  ])

  // Handlers can only be stored and run inside this call.
  runs.keeping(() => {
    var planner = Planner.new(sheet)
    planner.offer(:move("bags", front), radio)
    planner.offer(:offload("mail"), radio)
    Console.print(match planner.run() {
      :restored(_) => "In balance, at {planner.sheet.center_of_gravity().to_fixed(0)} mm"
      :impossible(closest) | :gave_up(closest) => "No plan. The closest has {closest.steps.size} steps"
      :refused(_, reason) => "Refused: {reason}"
      :unanswered(progress) => "Ask whether this was done: {progress.stopped_at().correction}"
    })
  })
}
```

It prints:

    Ramp, please move bags to position 11 in hold forward
    In balance, at 19251 mm

In this folder, `stet run demo/main.stet` runs a longer example, in which the ramp refuses an instruction.

## Describing the load
Weights are whole kilograms, up to 1,000 t in all, and an item weighs at least 1 kg. Arms are whole millimeters aft of the datum, up to 1 km either way. **A number that's out of range panics where you build it,** so check your input first. The aircraft's weight and arm cover everything but the deadload. A larger priority is more important.

There's one envelope, and it's checked for one weight, so zero-fuel, takeoff and landing limits aren't checked together. A side of the envelope runs straight between its corners, so you draw a step as two corners 1 kg apart.

A position is known by its hold and its name, and has just one arm. If you list a hold's positions in the aircraft's `positions`, the hold has no others, and you only get plans that fit in them. **In a hold with none listed, the planner takes arms on trust, and may send two containers to one position.**

```stet
positions: List<Listing> = [
  Listing { position: Position { name: "11", hold: "forward", arm: 10_700 } },
  Listing { position: Position { name: "P", hold: "forward", arm: 10_000 }, overlaps: ["11"] },
  Listing { position: Position { name: "bulk", hold: "aft", arm: 29_000 }, takes: :any_number, max_weight: 500 },
]
```

A listed position takes one item unless it says `:any_number`, and then only weight limits it. Two items *clash* if they share a one-item position, or are in positions that overlap. A move *has room* if its item would clash with no other. You may offer a move to a position that's taken, and it's only sent once earlier steps have made room.

## Using a planner
| Call | What it does |
|-|-|
| `Planner.new(sheet)` | It starts with nothing on offer. |
| `offer(correction, handler)` | It offers a `:move(item, position)`, a `:swap(item, item)` or an `:offload(item)`. |
| `offers()` | It lists what's on offer, with each one's effect on the weight and moment in each hold. |
| `add_item(item)` | It puts a late item on the sheet, with nothing on offer for it. Run again afterward. If this fails, the sheet doesn't count the item until you add it again. |
| `plan()` | It shows what `run` would do, and sends nothing. |
| `run()` | It finds the plan and calls its handlers in order. `planner.sheet` follows what's confirmed. |
| `settle(settlement)` | It records an unanswered instruction as `:done`, `:not_done` or `:refused`. That's final, so wait for the ramp's word. It panics if there's nothing to settle. |

| `run` returns | What that means |
|-|-|
| `:restored(plan)` | Every step was confirmed, and the load is within its limits. |
| `:impossible(closest)` | There's no plan, so nothing was sent. `closest.after.miss()` says how far out the closest one is. |
| `:gave_up(closest)` | The search ran out of effort before it found a plan or ruled one out. Nothing was sent. |
| `:refused(progress, reason)` | The ramp refused a step, and the rest weren't sent. Run again for another plan. |
| `:unanswered(progress)` | A step got no answer, and the rest weren't sent. `plan` and `run` fail until you settle it. |

**You can't take back an offer or a late item.** An offer only goes when the ramp does it or refuses it, or when its item is offloaded. A swap also goes once either of its items has moved.

A run that's already canceled still calls its first handler, so a handler has to check for that itself. A handler that panics ends the program.

## How long it takes
An exact search can take exponential time, so it stops after `planner.effort` looks at an action. If it's cut short, a second search with as much effort leaves out the offloads, and you get the better plan. That plan is just as safe, but `is_shortest` is false unless every better one was ruled out. Ruling plans out is the hard part, so a large load with no plan may end in `:gave_up`. On a full aircraft, offer swaps as well as moves, since a search that's cut short is poor at plans that take many steps to make room.

These times were measured at the default effort of ten million, and include the second search.
- A wide-body with 28 containers and 1,274 offers was planned in under half a second.
- Loads of 100 or 1,000 items took up to 1.5 seconds with two or four holds, and up to 7 seconds with 100 holds.
- Adding a late item to a sheet of 1,000 took about half a millisecond.
- The time to make offers grows with the square of their number. 20,000 took about a second, and 80,000 took 25.

## What's proved
An *allowed* plan uses only what's on offer, handles each item at most once, keeps the priority rule, and has room at every step. One plan *beats* another if it comes closer to the limits, or else is shorter, or else offloads less weight. rules.stet has the exact words. The following is proved for any load.

**The load is safe.** After `:restored`, the weight and center of gravity are within the envelope, with no rounding, and no hold or position is over its limit. The ramp is never sent a move that has no room. No sheet shows a clash, and no position has two arms.

**Priority is kept.** Every plan is allowed, even a closest one. No step offloads an item while one of lower priority, whose offload is on offer, is still aboard.

**The plan is as short as it says.** Neither doing nothing nor any allowed plan that the search looked at beats it, and if it has `is_shortest`, no allowed plan does. With up to 15 offers and 100 holds, the default effort always gives `is_shortest`. At any effort, a plan that restores the load has no step that could be left out. If you'd get such a plan without offering the offloads, then with them you get a shorter one, or one as short that offloads nothing.

**With no plan, nothing changes.** `:impossible` means that no allowed plan restores the load, and it comes with the closest. After that or `:gave_up`, nothing has been sent, and the sheet and the offers are as they were.

**The ramp gets just the plan.** `run` sends the steps that `plan` shows, in order, and none after one that wasn't confirmed or while one is unsettled. A refused instruction isn't sent again unless you offer it again, though another may put its item in the same place. No swap is sent if either item has moved since you offered it.

**The sheet and the offers stay true.** The sheet shows exactly the steps that were confirmed or settled as done, and the late items that were accepted. A late item changes nothing else, and one that's refused changes nothing. An offer's effect is just what doing it would change, and it only goes off offer as described above. A sheet, an offer or a late item is refused just when it breaks a rule in NOTES.md.

### Where the proofs stop
- They're about the sheet, which only knows what you've told it. A late item that was refused isn't counted, even by `:restored`. In a hold with no listed positions, nothing clashes and every move has room.
- They cover calls that return. That nothing panics, by an overflow for instance, is only tested.
- Plans that handle an item twice, such as two swaps in a chain, aren't searched, so `:impossible` says nothing about those.
- They follow an instruction as far as `instruct` in sending.stet, which calls its handler. It's only tested that the right handler is called, that no other is, and that its reply is passed on.
- What a handler does, and whether its reply is true, is up to you. The proofs about what's sent and what the search looked at suppose that no handler uses another planner.

## What's only tested
- The tests show how far the default effort goes beyond 15 offers, and the scripts in test/ time the largest loads.
- They check the order of moves and swaps, and that a miss's kilograms and millimeters are the right measure of how far out a load is. It's proved that a miss is zero just when the load is within its limits.
- They check that a misdrawn envelope is refused, which error a bad input gets, the words of errors and instructions, and the number that `center_of_gravity` shows.
- On small loads, they compare plans with a slow model that tries every subset of the offers.
- slow/release.sh checks that a program which adds the package can be released. A release proves the package's claims again, which takes a minute or two, so run that script after you change a proof or proved code.

To check the package, run `stet prove --thorough` and then `stet test --thorough --scripts`. NOTES.md has the rules that must always hold, and the finer ones that this page leaves out.
