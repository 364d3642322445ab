part of orders

// Once `done` is done, one of its own items is in the way of `next`.
spec fn ends_in_the_way(sheet: Sheet, done: Correction, next: Correction) -> Bool {
  collide(sheet.aircraft, done, next)
    or (done is :swap(_, _) and any item in sheet.items {
      done.handles(item.name) and blocks(sheet.aircraft, item, next)
    })
}

proof fn one_correction(
  sheet: Sheet,
  items: [Item],
  done: Correction,
  a: Item,
  b: Item,
  next: Correction,
) {
  require items.all_distinct(item => item.name)
  require items.has(a), sheet.items.has(a), a.name == done.item()
  require items.has(b), sheet.items.has(b), b.name == done.partner()
  require not done.handles(next.item())

  claim ends_in_the_way(sheet, done, next) == any item in corrected(items, done) {
    done.handles(item.name) and blocks(sheet.aircraft, item, next)
  }
}

proof fn others_are_untouched(items: [Item], done: Correction) {
  claim every item in items { done.handles(item.name) or corrected(items, done).has(item) }
  claim every item in corrected(items, done) { done.handles(item.name) or items.has(item) }
}

pub proof fn unhandled_were_there(items: [Item], plan: [Correction]) {
  claim every item in replayed(items, plan) { is_handled_by(plan, item.name) or items.has(item) }

  if plan.size > 0 { unhandled_were_there(items, plan[..plan.size - 1]) }
}

proof fn handled_in_the_way(sheet: Sheet, plan: [Correction], next: Correction) {
  require is_workable(sheet, plan), not is_handled_by(plan, next.item())

  claim (any done in plan { ends_in_the_way(sheet, done, next) })
    == any item in replayed(sheet.items, plan) {
      is_handled_by(plan, item.name) and blocks(sheet.aircraft, item, next)
    }

  if plan.size > 0 {
    (earlier, last) = (plan[..plan.size - 1], plan[plan.size - 1])
    aboard = replayed(sheet.items, earlier)
    one_more_is_workable(sheet, earlier, last)
    handled_in_the_way(sheet, earlier, next)
    replay_makes_sense(sheet, earlier)
    others_are_untouched(aboard, last)
    if sheet.items.first_where(item => item.name == last.item()) is some(a)
        and sheet.items.first_where(item => item.name == last.partner()) is some(b) {
      others_stay_put(sheet.items, earlier, a)
      others_stay_put(sheet.items, earlier, b)
      one_correction(sheet, aboard, last, a, b, next)
    }
  }
}

// The plan's steps have shifted all that was in the way of the next, and put nothing else there.
spec fn clears_the_way(sheet: Sheet, plan: [Correction], next: Correction) -> Bool {
  (every done in plan { not collide(sheet.aircraft, done, next) }) and every item in sheet.items {
    if blocks(sheet.aircraft, item, next) {
      any done in plan { vacates(done, item.name) }
    }
  }
}

proof fn room_after(sheet: Sheet, plan: [Correction], next: Correction) {
  require is_workable(sheet, plan + [next])

  claim has_room(sheet.aircraft, replayed(sheet.items, plan), next)
    == clears_the_way(sheet, plan, next)

  handled_in_the_way(sheet, plan, next)
  unhandled_were_there(sheet.items, plan)
  prove every item in sheet.items {
    if not is_handled_by(plan, item.name) { replayed(sheet.items, plan).has(item) }
  } by {
    others_stay_put(sheet.items, plan, item)
  }
}

// So a search that skips the sets with no order misses no allowed plan.
pub proof fn allowed_has_order(sheet: Sheet, offers: [Correction], plan: [Correction]) {
  claim if is_allowed(sheet, offers, plan) { has_order(sheet, plan) }

  if is_allowed(sheet, offers, plan) {
    prove every i in 0..plan.size { clears_the_way(sheet, plan[..i], plan[i]) } by {
      room_after(sheet, plan[..i], plan[i])
    }

    cleared_has_order(sheet, plan)
  }
}

proof fn cleared_has_order(sheet: Sheet, plan: [Correction]) {
  require every i in 0..plan.size { clears_the_way(sheet, plan[..i], plan[i]) }

  claim has_order(sheet, plan)

  prove every stuck: Draft { not is_jam(sheet, plan, stuck.steps) } by {
    // The first of them to go had its way cleared by steps that aren't among them.
    if plan.find_where(step => stuck.steps.has(step)) is some(first) {
      prove not is_held_up(sheet, plan, stuck.steps, plan[first])
    }
  }
}

// So whichever steps have gone first, the rest are never stuck.
proof fn some_step_has_room(sheet: Sheet, done: [Correction], waiting: [Correction]) {
  require is_workable(sheet, done + waiting), has_order(sheet, done + waiting), waiting.size > 0

  claim any step in waiting { has_room(sheet.aircraft, replayed(sheet.items, done), step) }

  // The steps that are waiting can't all hold each other up, or the plan would have no order.
  prove not is_jam(sheet, done + waiting, waiting)

  if waiting.first_where(step => not is_held_up(sheet, done + waiting, waiting, step))
      is some(next) {
    room_after(sheet, done, next)
  }
}

pub proof fn order_is_for_the_set(sheet: Sheet, a: [Correction], b: [Correction]) {
  require is_permutation(a, b)

  claim has_order(sheet, a) == has_order(sheet, b)
}

pub proof fn blockers_must_leave(sheet: Sheet, plan: [Correction], step: Correction, item: Item) {
  require has_order(sheet, plan), plan.has(step)
  require sheet.items.has(item), blocks(sheet.aircraft, item, step)

  claim any other in plan { vacates(other, item.name) }

  prove not is_jam(sheet, plan, [step])
}

pub proof fn untangled_has_order(sheet: Sheet, plan: [Correction]) {
  require is_untangled(sheet, plan)

  claim has_order(sheet, plan) == every item in sheet.items { not is_in_the_way(sheet, plan, item) }

  if every item in sheet.items { not is_in_the_way(sheet, plan, item) } {
    // If all that's in the way is shifted, then a jam is a ring.
    prove every stuck: Draft { not is_jam(sheet, plan, stuck.steps) }
  }

  prove every item in sheet.items {
    not (has_order(sheet, plan) and is_in_the_way(sheet, plan, item))
  } by {
    if plan.first_where(step => blocks(sheet.aircraft, item, step)) is some(step) {
      blockers_must_leave(sheet, plan, step, item)
    }
  }
}

// A tangle stays, whatever steps go with it.
pub proof fn tangle_has_no_order(sheet: Sheet, few: [Correction], plan: [Correction]) {
  require is_workable(sheet, plan), has_order(sheet, plan), every step in few { plan.has(step) }

  claim is_untangled(sheet, few)

  // Each item has just one step that shifts it, so a ring would be a jam.
  prove every ring: Draft { not is_ring(sheet, few, ring.steps) }
}

pub proof fn offloads_are_untangled(sheet: Sheet, plan: [Correction]) {
  require every step in plan { step is :offload(_) }

  claim is_untangled(sheet, plan)
}

// The plan's steps are done or waiting. Those that are done had room, and no offload has overtaken
// another.
spec fn is_reordering(
  sheet: Sheet,
  plan: [Correction],
  done: [Correction],
  waiting: [Correction],
) -> Bool {
  opaque

  is_permutation(plan, done + waiting)
    and always_has_room(sheet, done)
    and offloads_rise(sheet.items, done + waiting)
}

spec fn are_obstacles(obstacles: Map<Correction, Obstacle>, aircraft: Aircraft) -> Bool {
  every correction, obstacle in obstacles { blocks(aircraft, obstacle.item, correction) }
}

proof fn never_stuck(sheet: Sheet, plan: [Correction], done: [Correction], waiting: [Correction]) {
  require is_workable(sheet, plan), has_order(sheet, plan)
  require is_reordering(sheet, plan, done, waiting), waiting.size > 0

  claim any step in waiting { has_room(sheet.aircraft, replayed(sheet.items, done), step) }
  claim every step in waiting { plan.has(step) and has_destination(sheet.aircraft, step) }

  // In this order it's still workable, and still has an order with room.
  order_is_ignored(sheet, plan, done + waiting)
  order_is_for_the_set(sheet, plan, done + waiting)
  some_step_has_room(sheet, done, waiting)
}

proof fn one_more_sent(
  sheet: Sheet,
  plan: [Correction],
  done: [Correction],
  waiting: [Correction],
  next: Int,
) {
  spec aboard = replayed(sheet.items, done)

  require is_reordering(sheet, plan, done, waiting), 0 <= next < waiting.size
  require has_room(sheet.aircraft, aboard, waiting[next])
  require every i in 0..next { not has_room(sheet.aircraft, aboard, waiting[i]) }

  claim is_reordering(sheet, plan, done + [waiting[next]], waiting.without(next))

  prove every i in 0..next { waiting[i] is :move(_, _) }
  prove every i in 0..=done.size { (done + [waiting[next]])[..i] == done[..i] }
}
