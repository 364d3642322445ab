// Runs a freighter's worth of pieces through the built package, at the default effort.

import runs
import trim { Aircraft, Corner, Envelope, Hold, Item, Planner, Position, Sheet }

const pieces = 1_000
const front = Position { name: "1", hold: "forward", arm: 12_000 }
const back = Position { name: "2", hold: "aft", arm: 52_000 }

// All of the pieces are in the tail, and each may be moved forward or offloaded.
fn planner_for(forward_limit: Int, empty_arm: Int) -> Planner {
  envelope = Envelope.new(
    [Corner { weight: 180_000, arm: 31_000 }, Corner { weight: 300_000, arm: 31_500 }],
    [Corner { weight: 180_000, arm: 33_000 }, Corner { weight: 300_000, arm: 33_500 }],
  )

  holds: List<Hold> = [
    Hold { name: "forward", max_weight: forward_limit },
    Hold { name: "aft", max_weight: 90_000 },
  ]
  items = List.filled_by(pieces, at => Item {
    name: "{at}",
    weight: 20 + at * 37 % 80,
    priority: at % 5,
    position: back,
  })

  var planner =
    Planner.new(Sheet.new(Aircraft { envelope, holds, weight: 200_000, arm: empty_arm }, items))
  for at in 0..pieces {
    planner.offer(:move("{at}", front), _ => :confirmed)
    planner.offer(:offload("{at}"), _ => :confirmed)
  }

  planner
}

fn main() {
  runs.keeping(() => {
    var tail_heavy = planner_for(forward_limit: 40_000, empty_arm: 29_000)
    if tail_heavy.run() is not :restored(_) { panic("there's room to move enough forward") }
    if not tail_heavy.sheet.is_within_limits() { panic("a restored load is within its limits") }

    // With a forward hold this small, it's tail-heavy whatever is done.
    var hopeless = planner_for(forward_limit: 500, empty_arm: 34_000)
    if hopeless.run() is not :impossible(_) | :gave_up(_) { panic("there's no plan") }
    if hopeless.offers().size != 2 * pieces { panic("with no plan, the offers stay") }

    // As many pieces again arrive late, and only the earlier ones are on offer.
    var topped_up = planner_for(forward_limit: 40_000, empty_arm: 29_000)
    offers = topped_up.offers()
    for at in 0..pieces {
      topped_up.add_item(Item { name: "late {at}", weight: 10, priority: 0, position: back })
    }

    if topped_up.offers() != offers { panic("late items leave the offers as they were") }
    if topped_up.run() is not :restored(_) { panic("there's still room to move enough forward") }
    if topped_up.sheet.items.size != 2 * pieces { panic("the late items are on the sheet") }
  })
}
