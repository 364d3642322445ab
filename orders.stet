// Puts a plan's steps in the order that the ramp is to do them. The spec functions say whether a
// set of steps has an order with room at each, without naming that order.

import ./layout { would_clash }
import ./rules {
  Draft, always_has_room, is_allowed, is_handled_by, is_workable, offloads_rise,
  one_more_is_workable, order_is_ignored, others_stay_put, replay_makes_sense, replayed,
}
import ./sheet {
  Aircraft, Correction, Item, Sheet, arms_agree, arms_still_agree, blocks, corrected,
  has_destination, has_room,
}
import ./steps { Step, corrections_in }

part proofs/orders

// Returns the steps in the order that they're to be sent, with the load that they leave. Offloads
// go first, and after that the next is always the earliest of those left that has room.
pub fn in_working_order(sheet: Sheet, steps: [Step]) -> (List<Step>, Sheet) {
  spec plan = corrections_in(steps)

  proved require is_workable(sheet, plan), has_order(sheet, plan)
  proved require arms_agree(sheet.aircraft, sheet.items, plan)

  claim is_working_order(result.0, result.1, sheet, steps)

  in_turn = offloads_first(sheet, steps)

  // Sorted, the steps are still workable, and still have an order with room.
  proof order_is_ignored(sheet, plan, corrections_in(in_turn))
  proof order_is_for_the_set(sheet, plan, corrections_in(in_turn))
  rehearse(sheet, in_turn)
}

// They go from the lowest priority up, so the priority rule holds wherever the ramp stops, and the
// moves have all the room that they'll get. Ties keep their order.
fn offloads_first(sheet: Sheet, steps: [Step]) -> List<Step> {
  claim is_permutation(corrections_in(steps), corrections_in(result))
  claim every step in result {
    any given in steps { identical(given, step) }
  }

  claim offloads_rise(sheet.items, corrections_in(result))

  sorted = steps.sorted_by(step => turn_of(sheet, step.correction))

  // The corrections are sorted by their turns too.
  spec plan = corrections_in(sorted)
  prove every j in 0..plan.size {
    every i in 0..j { turn_of(sheet, plan[i]) <= turn_of(sheet, plan[j]) }
  }

  sorted
}

fn turn_of(sheet: Sheet, correction: Correction) -> (Int, Int) {
  claim every item in sheet.items {
    if correction == :offload(item.name) { result == (0, item.priority) }
  }

  if correction is :offload(name) and sheet.item(name) is some(item) {
    (0, item.priority)
  } else {
    (1, 0)
  }
}

// Does the steps on a copy of the sheet, each time the first of those left that has room. Returns
// them in that order, with the load that they leave.
fn rehearse(sheet: Sheet, steps: [Step]) -> (List<Step>, Sheet) {
  spec plan = corrections_in(steps)

  proved require is_workable(sheet, plan), has_order(sheet, plan), offloads_rise(sheet.items, plan)
  proved require arms_agree(sheet.aircraft, sheet.items, plan)

  claim is_permutation(plan, corrections_in(result.0))
  claim every step in result.0 {
    any given in steps { identical(given, step) }
  }

  claim always_has_room(sheet, corrections_in(result.0))
  claim offloads_rise(sheet.items, corrections_in(result.0))
  claim identical(result.1.aircraft, sheet.aircraft)
  claim result.1.items == replayed(sheet.items, corrections_in(result.0))

  var rehearsal = copy sheet, done = List<Step>(), waiting = copy steps
  var obstacles = Map<Correction, Obstacle>()
  while not waiting.is_empty() {
    // The rehearsal shows just the steps that are done.
    invariant rehearsal.items == replayed(sheet.items, corrections_in(done))

    // The steps that are waiting can still be applied, since no position has gained a second arm.
    invariant arms_agree(sheet.aircraft, rehearsal.items, plan)

    // What's done and what's waiting are still the plan, in another order.
    invariant is_reordering(sheet, plan, corrections_in(done), corrections_in(waiting))

    spec (before, left) = (corrections_in(done), corrections_in(waiting))
    proof never_stuck(sheet, plan, before, left)
    next = first_with_room(rehearsal, waiting, edit obstacles)
    proof one_more_sent(sheet, plan, before, left, next)
    step = waiting.remove(next)
    proof arms_still_agree(sheet.aircraft, rehearsal.items, plan, step.correction)
    rehearsal.apply(step.correction)
    done.push(step)
    prove corrections_in(done) == before + [left[next]]
      and corrections_in(waiting) == left.without(next)
  }

  (done, rehearsal)
}

// An item that was found in a step's way, and where it was in the sheet's list.
data Obstacle { at: Size, item: Item }

// A step that's waiting is only looked at again once its obstacle has gone, or a long queue would
// have the whole sheet searched for each of its steps at each turn.
fn first_with_room(sheet: Sheet, steps: [Step], edit obstacles: Map<Correction, Obstacle>) -> Size {
  spec plan = corrections_in(steps)

  proved require any correction in plan { has_room(sheet.aircraft, sheet.items, correction) }
  proved require are_obstacles(obstacles, sheet.aircraft)

  claim result < steps.size and has_room(sheet.aircraft, sheet.items, plan[result])
  claim every i in 0..result { not has_room(sheet.aircraft, sheet.items, plan[i]) }
  claim are_obstacles(obstacles, sheet.aircraft)

  for turn, step in steps {
    invariant are_obstacles(obstacles, sheet.aircraft)

    if obstacles.get(step.correction) is some(known) and sheet.items.get(known.at) == known.item {
      continue
    }

    at = sheet.first_blocker(step.correction) else return turn
    obstacles[step.correction] = Obstacle { at, item: sheet.items[at] }
  }

  panic("one of them has room")
}

// They're the given steps, in an order in which each has room and no offload comes before one of
// lower priority, and they leave the load that `after` shows.
pub spec fn is_working_order(steps: [Step], after: Sheet, sheet: Sheet, given: [Step]) -> Bool {
  plan = corrections_in(steps)
  is_permutation(corrections_in(given), plan)
    and (every step in steps {
      any other in given { identical(other, step) }
    })
    and always_has_room(sheet, plan)
    and offloads_rise(sheet.items, plan)
    and identical(after.aircraft, sheet.aircraft)
    and after.items == replayed(sheet.items, plan)
}

// No two of the steps collide, and none are in a jam.
pub spec fn has_order(sheet: Sheet, plan: [Correction]) -> Bool {
  opaque

  (every a in plan {
    every b in plan { a == b or not collide(sheet.aircraft, a, b) }
  }) and every stuck: Draft { not is_jam(sheet, plan, stuck.steps) }
}

// They'd leave their items in a clash.
pub spec fn collide(aircraft: Aircraft, a: Correction, b: Correction) -> Bool {
  a is :move(_, here) and b is :move(_, there) and would_clash(aircraft.positions, here, there)
}

// None of these steps can be the first of them to go.
pub spec fn is_jam(sheet: Sheet, plan: [Correction], stuck: [Correction]) -> Bool {
  opaque

  stuck.size > 0 and every step in stuck { plan.has(step) and is_held_up(sheet, plan, stuck, step) }
}

// An item is in the step's way, and the plan only shifts it by one of the waiting steps, if at all.
pub spec fn is_held_up(
  sheet: Sheet,
  plan: [Correction],
  waiting: [Correction],
  step: Correction,
) -> Bool {
  any item in sheet.items {
    blocks(sheet.aircraft, item, step)
      and every other in plan { waiting.has(other) or not vacates(other, item.name) }
  }
}

// It takes this item out of its position, and puts no other there.
pub spec fn vacates(correction: Correction, name: Text) -> Bool {
  correction is not :swap(_, _) and correction.item() == name
}

// No two of the steps collide, and none wait on each other in a ring. More steps can't mend either.
pub spec fn is_untangled(sheet: Sheet, plan: [Correction]) -> Bool {
  opaque

  (every a in plan {
    every b in plan { a == b or not collide(sheet.aircraft, a, b) }
  }) and every ring: Draft { not is_ring(sheet, plan, ring.steps) }
}

pub spec fn is_ring(sheet: Sheet, plan: [Correction], ring: [Correction]) -> Bool {
  opaque

  ring.size > 0 and every step in ring {
    plan.has(step) and any other in ring { waits_for(sheet, step, other) }
  }
}

pub spec fn waits_for(sheet: Sheet, step: Correction, other: Correction) -> Bool {
  opaque

  any item in sheet.items {
    blocks(sheet.aircraft, item, step) and vacates(other, item.name)
  }
}

// The item blocks one of the plan's steps, and none of them shifts it.
pub spec fn is_in_the_way(sheet: Sheet, plan: [Correction], item: Item) -> Bool {
  opaque

  stays(plan, item) and any step in plan { blocks(sheet.aircraft, item, step) }
}

pub spec fn stays(plan: [Correction], item: Item) -> Bool {
  opaque

  every step in plan { not vacates(step, item.name) }
}
