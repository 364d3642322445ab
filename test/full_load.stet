// Runs a freighter's worth of pieces through the built package, at the default effort.

import runs
import trim { Aircraft, Correction, Item, Planner, Position, Sheet }
import ./fleet { freighter, freighter_tail, pieces, planner_with }

const front = Position { name: "1", hold: "forward", arm: 12_000 }

// All of the pieces are in the tail, and each may be moved forward or offloaded.
fn planner_for(take aircraft: Aircraft) -> Planner {
  offers =
    pieces().flat_map(piece => [Correction.move(piece.name, front), :offload(piece.name)].list())
  planner_with(Sheet.new(aircraft, pieces()), offers)
}

fn main() {
  count = pieces().size
  runs.keeping(() => {
    var tail_heavy = planner_for(freighter(arm: 29_000))
    if tail_heavy.run() is not :restored(_) { panic("there's room to move enough forward") }
    if not tail_heavy.sheet.is_within_limits() { panic("a restored load is within its limits") }

    // With a forward hold this small, it's tail-heavy whatever is done.
    var hopeless = planner_for(freighter(arm: 34_000, forward_limit: 500))
    if hopeless.run() is not :impossible(_) | :gave_up(_) { panic("there's no plan") }
    if hopeless.offers().size != 2 * count { panic("with no plan, the offers stay") }

    // As many pieces again arrive late, and only the earlier ones are on offer.
    var topped_up = planner_for(freighter(arm: 29_000))
    offers = topped_up.offers()
    for at in 0..count {
      topped_up.add_item(Item {
        name: "late {at}",
        weight: 10,
        priority: 0,
        position: freighter_tail,
      })
    }

    if topped_up.offers() != offers { panic("late items leave the offers as they were") }
    if topped_up.run() is not :restored(_) { panic("there's still room to move enough forward") }
    if topped_up.sheet.items.size != 2 * count { panic("the late items are on the sheet") }
  })
}
