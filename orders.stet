// Words for the proofs about room. They say whether a set of steps has an order with room at each,
// without naming that order.

import ./layout { would_clash }
import ./rules {
  Draft, always_has_room, is_allowed, is_handled_by, is_workable, no_repeats, one_more_is_workable,
  others_stay_put, replay_makes_sense, replayed,
}
import ./sheet { Aircraft, Correction, Item, Sheet, blocks, corrected, has_room }

part proofs/orders

// No two of the steps collide, and none are in a jam.
pub spec fn has_order(sheet: Sheet, plan: [Correction]) -> Bool {
  opaque

  (every a in plan {
    every b in plan { a == b or not collide(sheet.aircraft, a, b) }
  }) and every stuck: Draft { not is_jam(sheet, plan, stuck.steps) }
}

// They'd leave their items in a clash.
pub spec fn collide(aircraft: Aircraft, a: Correction, b: Correction) -> Bool {
  a is :move(_, here) and b is :move(_, there) and would_clash(aircraft.positions, here, there)
}

// None of these steps can be the first of them to go.
pub spec fn is_jam(sheet: Sheet, plan: [Correction], stuck: [Correction]) -> Bool {
  opaque

  stuck.size > 0 and every step in stuck { plan.has(step) and is_held_up(sheet, plan, stuck, step) }
}

// An item is in the step's way, and the plan only shifts it by one of the waiting steps, if at all.
pub spec fn is_held_up(
  sheet: Sheet,
  plan: [Correction],
  waiting: [Correction],
  step: Correction,
) -> Bool {
  any item in sheet.items {
    blocks(sheet.aircraft, item, step)
      and every other in plan { waiting.has(other) or not vacates(other, item.name) }
  }
}

// It takes this item out of its position, and puts no other there.
pub spec fn vacates(correction: Correction, name: Text) -> Bool {
  correction is not :swap(_, _) and correction.item() == name
}

// No two of the steps collide, and none wait on each other in a ring. More steps can't mend either.
pub spec fn is_untangled(sheet: Sheet, plan: [Correction]) -> Bool {
  opaque

  (every a in plan {
    every b in plan { a == b or not collide(sheet.aircraft, a, b) }
  }) and every ring: Draft { not is_ring(sheet, plan, ring.steps) }
}

pub spec fn is_ring(sheet: Sheet, plan: [Correction], ring: [Correction]) -> Bool {
  opaque

  ring.size > 0 and every step in ring {
    plan.has(step) and any other in ring { waits_for(sheet, step, other) }
  }
}

pub spec fn waits_for(sheet: Sheet, step: Correction, other: Correction) -> Bool {
  opaque

  any item in sheet.items {
    blocks(sheet.aircraft, item, step) and vacates(other, item.name)
  }
}

// The item blocks one of the plan's steps, and none of them shifts it.
pub spec fn is_in_the_way(sheet: Sheet, plan: [Correction], item: Item) -> Bool {
  opaque

  stays(plan, item) and any step in plan { blocks(sheet.aircraft, item, step) }
}

pub spec fn stays(plan: [Correction], item: Item) -> Bool {
  opaque

  every step in plan { not vacates(step, item.name) }
}
