# trim

A Stet package for load controllers' programs. When the last bags, cargo and mail put an aircraft outside its limits, it finds the fewest corrective actions that bring it back, and sends them to the ramp one at a time. It never offloads higher-priority deadload before lower.

Add it to a project with `stet add DIR ops/trim`, where DIR is this folder.

```stet
import runs
import ops/trim { Aircraft, Corner, Envelope, Hold, Item, Planner, Position, Reply, Sheet, Step }

const front = Position { name: "11", hold: "forward", arm: 10_700 }
const back = Position { name: "41", hold: "aft", arm: 27_500 }

// Send the instruction here, and wait for the loaders' reply, with a time limit.
fn radio(step: Step) -> Reply {
  Console.print("Ramp, please {step.correction}")
  :confirmed  // Or :refused(reason), or :no_answer.
}

fn main() {
  envelope = Envelope.new(
    forward: [Corner { weight: 40_000, arm: 18_550 }, Corner { weight: 62_500, arm: 18_700 }],
    aft: [Corner { weight: 40_000, arm: 19_250 }, Corner { weight: 62_500, arm: 19_450 }],
  )

  holds = ["forward", "aft"].map(name => Hold { name, max_weight: 2_000 })
  sheet = Sheet.new(Aircraft { envelope, holds, weight: 56_000, arm: 19_300 }, [
    Item { name: "bags", weight: 900, priority: 2, position: back },
    Item { name: "mail", weight: 600, priority: 1, position: back },
  ])

  // Handlers can only be stored and run inside this call.
  runs.keeping(() => {
    var planner = Planner.new(sheet)
    planner.offer(:move("bags", front), radio)
    planner.offer(:offload("mail"), radio)
    Console.print(match planner.run() {
      :restored(_) => "In balance, at {planner.sheet.center_of_gravity().to_fixed(0)} mm"
      :impossible(closest) | :gave_up(closest) => "No plan. The closest has {closest.steps.size} steps"
      :refused(_, reason) => "Refused: {reason}"
      :unanswered(progress) => "Ask whether this was done: {progress.stopped_at().correction}"
    })
  })
}
```

It prints:

    Ramp, please move bags to position 11 in hold forward
    In balance, at 19251 mm

demo/main.stet is a longer example, in which the ramp refuses an instruction.

## Using it
Weights are whole kilograms, up to 1,000 t in all. Arms are whole millimeters aft of the datum, up to 1 km either way. The `Aircraft`'s weight and arm cover everything but the deadload. **A larger priority is more important.**

**There's one envelope, checked for one weight:** the aircraft's with its deadload. Zero-fuel, takeoff and landing limits aren't checked together.

A position is known by its hold and its name, and has one arm, since the loaders never hear it. So pieces at different arms in a bulk hold need differently named positions. `Sheet.new` refuses two items that give one position different arms, and `offer` refuses a move whose arm differs from that of an item in its position, or of another move on offer to it. Both fail with `:two_arms(position, other_arm)`, and a refused move changes nothing. In a hold with no listed positions, only the present sheet and offers count, so **an arm that's given just once is taken on trust,** and so is a wrong one that's the same everywhere.

| Call | What it does |
|-|-|
| `offer(correction, handler)` | Adds a `:move(item, position)`, a `:swap(item, item)` or an `:offload(item)`. Its effect on each hold's weight and moment is worked out from the sheet. |
| `add_item(item)` | Puts a [late item](#late-items) on the sheet, and keeps the offers. |
| `offers()` | Lists what's on offer, with those effects. |
| `plan()` | Shows what `run` would do, and sends nothing. |
| `run()` | Finds the plan, and calls its handlers in order. `planner.sheet` follows what's confirmed. |
| `settle(settlement)` | Says what became of an instruction that got no answer: `:done`, `:not_done`, which leaves it on offer, or `:refused`, which takes it off offer as a refusal in time does. Until then, `plan` and `run` fail. It panics if there's nothing to settle. |

| `run` returns | Which means |
|-|-|
| `:restored(plan)` | Every step was confirmed, and the load is within limits. |
| `:impossible(closest)` | There's no plan that has room at every step and handles each item at most once, so nothing was sent. `closest.after.miss()` says how far out the closest one is. |
| `:gave_up(closest)` | The search ran out of effort before it found a plan or ruled one out. Nothing was sent. |
| `:refused(progress, reason)` | The ramp refused a step, and the rest weren't sent. That action is off offer, so run again for another plan. |
| `:unanswered(progress)` | A step got no answer, and the rest weren't sent. Find out, `settle`, and run again. Settling is final, and a refusal that comes after it isn't recorded, so wait for the ramp's word. |

**A swap goes off offer once either of its items has been moved or swapped,** whether that's confirmed or settled as done, since it would then send the other to a position that you never offered. If you offer it again, it exchanges their present positions. Their moves and offloads stay on offer.

The search is exact when it finishes, but that can take exponential time, so it stops after `planner.effort` looks at an action. The default of ten million takes about half a second with a few holds, and three seconds with 100, for long plans as for short ones. In trials on loads that had a plan and listed no positions, it always found one for up to 60 items, and for 99% of those with 120. Ruling a plan out is harder: a hopeless load of 30 items usually ends in `:gave_up`, and one of 17 identical bags can. A plan from a search that was cut short is just as safe, and if it restores the load, none of its steps could be left out. But it only has `is_shortest` if no plan is shorter, and none that's as short offloads less.

**Offering offloads never costs you cargo, unless it saves a step or there was no plan without them.** If the effort runs out first, the planner searches again without the offloads, with as much effort again, so allow twice the times above.

## Listing positions
List a hold's positions, and you only get plans that fit in them. A hold with listed positions has no others. **In a hold with none, the planner doesn't know what fits,** and may send two containers to one position.

```stet
const left = Position { name: "11", hold: "forward", arm: 9_200 }
const right = Position { name: "12", hold: "forward", arm: 10_700 }
const pallet = Position { name: "P", hold: "forward", arm: 10_000 }
const bulk = Position { name: "bulk", hold: "aft", arm: 29_000 }

fn fitted(envelope: Envelope, holds: List<Hold>) -> Aircraft {
  positions: List<Listing> = [
    Listing { position: left },
    Listing { position: right },
    Listing { position: pallet, overlaps: ["11", "12"] },
    Listing { position: bulk, takes: :any_number, max_weight: 500 },
  ]

  Aircraft { envelope, holds, weight: 56_000, arm: 19_500, positions }
}
```

A position takes `:one_item`, a container or a pallet, unless it says `:any_number`, for loose load. **Loose load is limited only by weight,** since the planner knows nothing of volume. An overlap works both ways, and isn't passed on: P shuts out 11 and 12, but they don't shut out each other.

Two items *clash* if they're in the same one-item position, or in positions that overlap. A move *has room* if its item would clash with no other when it's sent, and a swap or an offload always has. You may offer a move to a position that's taken, and it's only used once earlier steps have made room. Those count as actions, even if they harm the balance. Offloads go first, and after that the next step is always the earliest offered that has room.

A position's `max_weight` is for all that's in it, and applies to the finished load, like a hold's. A sheet that's over it is accepted, and the kilograms over count in its miss.

| `BadLoad` | When |
|-|-|
| `:duplicate_position(name, hold)`, `:overlaps_itself(name, hold)`, `:unknown_hold(hold)` | The list is wrong. `Sheet.new` checks it. |
| `:unknown_position(name, hold)` | An overlap, an item or a move names a position that its hold doesn't list. |
| `:two_arms(listed, other_arm)` | An item or a move doesn't have the listed arm, even if the position is empty. |
| `:clash(item, other_item)` | Two items on the sheet clash. |

A wide-body with 28 containers and every move, swap and offload on offer is planned in under a second. In trials, its plans of up to four steps usually had `is_shortest`, and longer ones didn't. When the search is cut short, it's poor at long plans that need many steps just to make room, so on a full aircraft offer swaps as well as moves.

## Late items
When the loaders stow something after you've started, add it to the planner that you have. In the first example, this could follow the run:

```stet
planner.add_item(Item { name: "gate bags", weight: 1_300, priority: 2, position: back })
Console.print("Out by {planner.sheet.miss().mm} mm")
planner.offer(:offload("gate bags"), radio)
if planner.run() is :restored(_) { Console.print("In balance again") }
```

The mail's offload is still on offer, and has the lower priority, so it prints:

    Out by 17 mm
    Ramp, please offload mail
    In balance again

The item is already aboard, so the ramp is sent nothing. It goes at the end of the sheet's items and counts at once, even if that puts the load outside its limits, so **run again after you add one.** Your offers, their handlers and the effort stay, and what the ramp has refused stays off offer. Nothing is on offer for the new item until you offer it, even if it has the name of one that was offloaded.

You may add an item while an instruction is unanswered, and still have to settle that before the next plan or run. Until it's settled as done, it hasn't freed a position or a name.

An item that's refused changes nothing, so **the sheet doesn't count it** until you've added it again. The first of these that applies is the error.

| `add_item` fails with | When |
|-|-|
| The `BadLoad` that `Sheet.new` gives | A new sheet with this as its last item would be refused. |
| `MayClash { item, correction }` | It would clash with the item of an unanswered move, if that move was done. Settle it, and add the item again. |
| `:two_arms(offered, other_arm)` | A move on offer gives its position another arm. |

Each call checks the whole sheet, which takes about a millisecond with 1,000 items and 100 listed positions.

## How sure it is
An *allowed* plan has only corrections that are on offer, handles each item at most once, keeps the priority rule, and has room at every step. One plan *beats* another if it comes closer to the limits, comes as close with fewer actions, or is as close and as short and offloads less. rules.stet has the exact words.

**Proved,** for any load
- After `:restored`, the sheet's weight and center of gravity are within the envelope, and no hold or position is over its weight limit. There's no rounding in that test.
- The ramp is never sent a move that has no room. No sheet shows a clash, wherever a run stops, whatever is added and however it's settled.
- Every plan is allowed, including a closest one. No step offloads an item while one of lower priority, whose offload is on offer, is still aboard.
- No allowed plan that the search looked at beats the one that you get, and nor does doing nothing.
- If a plan has `is_shortest`, no allowed plan beats it. `:impossible` means that no allowed plan brings the load within limits, and it comes with the closest.
- A plan that restores the load has no step that could be left out, with the rest still an allowed plan that restores it, in any order. That holds at any effort.
- If the same offers without the offloads would get a plan that restores the load, at the same effort, then yours restores it too. It's shorter, or else as short and offloads nothing.
- With up to 15 offers and 100 holds, and any number of listed positions, the default effort is enough: the search never gives up, and its plan has `is_shortest`. `enough_effort` in search.stet gives an effort that's enough for more.
- After `:impossible` or `:gave_up`, no instruction has been sent, and the sheet and the offers are unchanged.
- `run` goes by the plan that `plan` shows. Its steps are sent in order, and none is sent after one that wasn't confirmed, or while one is unsettled.
- The sheet shows exactly the steps that were confirmed or settled as done and the late items that were accepted, and only an offload takes an item off it.
- A position has the same arm everywhere in the list, on the sheet and in the offers, also after any run, settling or late item.
- An offer is accepted exactly when its items, hold and position exist, it gives no position a second arm, and it isn't on offer already. A swap the other way round, or a move with another arm, counts as the same offer.
- An offer's effect is exactly what doing it would change.
- No swap is on offer, or is sent, once the sheet shows either of its items anywhere but where it was when you offered it.
- A run takes off offer just what the ramp confirmed or refused, whatever is for an item that has left, and each swap of an item that it moved or swapped. So does settling an instruction as done or refused.
- An instruction that's refused, in the ramp's reply or by `settle`, isn't sent again unless you offer it again. A different one may still be sent that puts the item in the same place, such as a swap after a refused move.
- `Sheet.new` accepts a load exactly when no two holds or items share a name, the list of positions has none of the [errors above](#listing-positions), each item is in a known hold and in a listed position if that hold has any, no two items clash, no position has two arms, and it all weighs at most 1,000 t.
- A late item is accepted exactly when a new sheet with it would be, no move on offer gives its position another arm, and an unanswered move would still have room.
- A late item that's accepted is last on the sheet, as it was given, and no offer names it. Nothing is sent, and nothing else changes: not the other items, the offers, their order, effects or handlers, the effort or what's unsettled. One that's refused changes nothing.

**Where the proofs stop**
- They're about the sheet, which only knows what you've told it. A late item that was refused isn't counted, even by `:restored`. In a hold with no listed positions, arms are taken on trust, nothing clashes, and every move has room.
- They cover calls that return. That nothing panics, by an overflow for instance, is only tested.
- Plans that handle an item twice, such as two swaps in a chain, aren't searched, so `:impossible` says nothing about those.
- They follow an instruction as far as `instruct` in trim.stet, which calls its handler. It's only tested that the right handler is called, that no other is, and that its reply is passed on.
- What a handler does, and whether its reply is true, is up to you. The proofs about what's sent and what the search looked at suppose that no handler uses another planner.

**Only tested**
- How far the default effort goes beyond 15 offers, where it isn't always enough. It's tried on 100 airliners with 20 items and 40 offers, and on a few larger loads. test/full_load.stet runs one of 1,000 items and as many late ones, and test/wide_body.stet times one of 1,274 offers.
- How long a search takes. test/long_plans.stet times plans of 200 to 1,000 steps among listed positions.
- That a program which adds the package can be released. Its release proves the package's claims again, which takes about a minute the first time. slow/release.sh tries that from a new project, so run it after any change to a proof or to proved code.
- That moves and swaps follow the offloads, each the earliest offered that has room.
- That a miss's kilograms and millimeters are the right measure of how far out a load is. The proofs have their own formula for them, and show that it's zero just when the load is within limits.
- The words of an instruction, the reason that comes with `:refused`, and the number that `center_of_gravity` shows.
- The refusal of a misdrawn envelope, which error a bad load, offer or late item gets, and what that error says.

The tests also compare plans with a model that tries every subset of the offers in exact fractions, and every order until one has room. They do that on aircraft of one tonne, with and without listed positions, and on airliners of 40 to 400 t without.

NOTES.md says how the open points in the specification were decided.
