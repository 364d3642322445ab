// Runs a wide-body with every move, swap and offload on offer through the built package, at the
// default effort.

import runs
import trim { Aircraft, Arm, Corner, Envelope, Hold, Item, Listing, Planner, Position, Sheet }

fn rows(hold: Str, count: Size, first_arm: Arm) -> List<Position> {
  List.filled_by(2 * count, at => Position { name: "{at}", hold, arm: first_arm + at / 2 * 1_600 })
}

// It has 28 containers, and the forward hold's last two rows are empty.
fn planner_for(empty_arm: Arm) -> Planner {
  envelope = Envelope.new(
    [Corner { weight: 120_000, arm: 32_200 }, Corner { weight: 178_000, arm: 32_400 }],
    [Corner { weight: 120_000, arm: 33_500 }, Corner { weight: 178_000, arm: 33_700 }],
  )

  holds: List<Hold> = [
    Hold { name: "forward", max_weight: 18_000 },
    Hold { name: "aft", max_weight: 15_000 },
  ]

  places = rows("forward", 9, 15_000) + rows("aft", 7, 40_000)
  items = List.filled_by(28, at => Item {
    name: "{at}",
    weight: 300 + at * 25,
    priority: 2,
    position: places[if at < 14 { at } else { at + 4 }],
  })

  positions = places.map(position => Listing { position })
  aircraft = Aircraft { envelope, holds, weight: 150_000, arm: empty_arm, positions }
  var planner = Planner.new(Sheet.new(aircraft, items))
  for at, item in items {
    for to in places {
      if to != item.position { planner.offer(:move(item.name, to), _ => :confirmed) }
    }

    for other in items[at + 1..] { planner.offer(:swap(item.name, other.name), _ => :confirmed) }
    planner.offer(:offload(item.name), _ => :confirmed)
  }

  planner
}

fn expect_restored(empty_arm: Arm, step_count: Size) {
  var planner = planner_for(empty_arm)
  started = Clock.monotonic()
  :restored(plan) = planner.run() else panic("there's a plan")
  if Clock.monotonic() - started > 2s { panic("it's planned within two seconds") }
  if plan.steps.size != step_count { panic("the plan has {step_count} steps") }
  if planner.sheet.items.size != 28 { panic("nothing is offloaded") }
}

fn main() {
  runs.keeping(() => {
    expect_restored(empty_arm: 33_650, step_count: 2)
    expect_restored(empty_arm: 33_700, step_count: 3)

    // This one uses all of its effort on looking for a shorter plan.
    expect_restored(empty_arm: 34_400, step_count: 10)
  })
}
