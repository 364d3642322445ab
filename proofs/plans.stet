part of plans

// The plan's steps are done or waiting. Those that are done had room, and no offload has overtaken
// another.
spec fn is_reordering(
  sheet: Sheet,
  plan: [Correction],
  done: [Correction],
  waiting: [Correction],
) -> Bool {
  opaque

  is_permutation(plan, done + waiting)
    and always_has_room(sheet, done)
    and offloads_rise(sheet.items, done + waiting)
}

proof fn never_stuck(sheet: Sheet, plan: [Correction], done: [Correction], waiting: [Correction]) {
  require is_workable(sheet, plan), has_order(sheet, plan)
  require is_reordering(sheet, plan, done, waiting), waiting.size > 0

  claim any step in waiting { has_room(sheet.aircraft, replayed(sheet.items, done), step) }
  claim every step in waiting { plan.has(step) and has_destination(sheet.aircraft, step) }

  // In this order it's still workable, and still has an order with room.
  order_is_ignored(sheet, plan, done + waiting)
  order_is_for_the_set(sheet, plan, done + waiting)
  some_step_has_room(sheet, done, waiting)
}

proof fn one_more_sent(
  sheet: Sheet,
  plan: [Correction],
  done: [Correction],
  waiting: [Correction],
  next: Int,
) {
  spec aboard = replayed(sheet.items, done)

  require is_reordering(sheet, plan, done, waiting), 0 <= next < waiting.size
  require has_room(sheet.aircraft, aboard, waiting[next])
  require every i in 0..next { not has_room(sheet.aircraft, aboard, waiting[i]) }

  claim is_reordering(sheet, plan, done + [waiting[next]], waiting.without(next))

  prove every i in 0..next { waiting[i] is :move(_, _) }
  prove every i in 0..=done.size { (done + [waiting[next]])[..i] == done[..i] }
}

proof fn turns_rise(sheet: Sheet, plan: [Correction]) {
  require every j in 0..plan.size {
    every i in 0..j { turn_of(sheet, plan[i]) <= turn_of(sheet, plan[j]) }
  }

  claim offloads_rise(sheet.items, plan)
}
