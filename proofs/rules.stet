part of rules

pub proof fn replay_makes_sense(sheet: Sheet, plan: [Correction]) {
  require every correction in plan { has_destination(sheet.aircraft, correction) }

  claim makes_sense(sheet.aircraft, replayed(sheet.items, plan))

  if plan.size > 0 {
    replay_makes_sense(sheet, plan[..plan.size - 1])
    corrected_makes_sense(
      sheet.aircraft,
      replayed(sheet.items, plan[..plan.size - 1]),
      plan[plan.size - 1],
    )
  }
}

// A plan can take one more correction just if it hasn't handled that one's items.
pub proof fn one_more_is_workable(sheet: Sheet, plan: [Correction], next: Correction) {
  claim is_workable(sheet, plan + [next])
    == (is_workable(sheet, plan)
      and can_do(sheet.aircraft, sheet.items, next)
      and not is_handled_by(plan, next.item())
      and not is_handled_by(plan, next.partner()))
}

pub proof fn others_stay_put(items: [Item], plan: [Correction], item: Item) {
  require items.has(item), not is_handled_by(plan, item.name)

  claim replayed(items, plan).has(item)

  if plan.size > 0 { others_stay_put(items, plan[..plan.size - 1], item) }
}

// A correction has the same effect after others as it has by itself.
pub proof fn one_more_effect(sheet: Sheet, plan: [Correction], next: Correction, gauge: Gauge) {
  require is_workable(sheet, plan + [next])

  claim reading(replayed(sheet.items, plan + [next]), gauge)
    == reading(replayed(sheet.items, plan), gauge) + change(sheet.items, next, gauge)

  one_more_is_workable(sheet, plan, next)
  replay_makes_sense(sheet, plan)
  prove replayed(sheet.items, plan + [next]) == corrected(replayed(sheet.items, plan), next)
  if sheet.items.first_where(item => item.name == next.item()) is some(a)
      and sheet.items.first_where(item => item.name == next.partner()) is some(b) {
    others_stay_put(sheet.items, plan, a)
    others_stay_put(sheet.items, plan, b)
    change_is_local(replayed(sheet.items, plan), a, b, next, gauge)
  }
}

pub proof fn effects_add_up(sheet: Sheet, plan: [Correction], gauge: Gauge) {
  require is_workable(sheet, plan)

  claim reading(replayed(sheet.items, plan), gauge)
    == reading(sheet.items, gauge) + plan.sum(correction => change(sheet.items, correction, gauge))

  if plan.size > 0 {
    (earlier, last) = (plan[..plan.size - 1], plan[plan.size - 1])
    effects_add_up(sheet, earlier, gauge)
    one_more_effect(sheet, earlier, last, gauge)
  }
}

pub proof fn readings_ignore_order(sheet: Sheet, a: [Correction], b: [Correction]) {
  require is_workable(sheet, a), is_permutation(a, b)

  claim is_workable(sheet, b)
  claim every gauge: Gauge {
    reading(replayed(sheet.items, a), gauge) == reading(replayed(sheet.items, b), gauge)
  } by {
    // Both readings are sums of the same effects, in different orders.
    effects_add_up(sheet, a, gauge)
    effects_add_up(sheet, b, gauge)
  }
}

pub proof fn order_is_ignored(sheet: Sheet, a: [Correction], b: [Correction]) {
  require is_workable(sheet, a), is_permutation(a, b)

  claim is_workable(sheet, b) and cost_of(sheet, a) == cost_of(sheet, b)

  readings_ignore_order(sheet, a, b)
  same_readings_same_overload(
    sheet.aircraft.positions,
    replayed(sheet.items, a),
    replayed(sheet.items, b),
  )
  replay_makes_sense(sheet, a)
  replay_makes_sense(sheet, b)
  miss_by_gauges(sheet.aircraft, replayed(sheet.items, a))
  miss_by_gauges(sheet.aircraft, replayed(sheet.items, b))
}

pub proof fn lean_in_any_order(
  sheet: Sheet,
  offers: [Correction],
  a: [Correction],
  b: [Correction],
) {
  require is_workable(sheet, a), is_permutation(a, b), is_lean(sheet, offers, a)

  claim is_lean(sheet, offers, b)

  order_is_ignored(sheet, a, b)
  permutation_has_same_items(a, b)
  prove every step in b {
    not is_needed(sheet, offers, a, step) or is_needed(sheet, offers, b, step)
  } by {
    prove every rest: Draft {
      is_all_but(rest.steps, a, step) == is_all_but(rest.steps, b, step)
    }
  }
}

// An allowed plan keeps the priority rule at every step, once its offloads are in order.
pub proof fn sorted_plan_is_sound(
  sheet: Sheet,
  offers: [Correction],
  found: [Correction],
  plan: [Correction],
) {
  require may_combine(sheet, offers, found),
    always_has_room(sheet, plan),
    is_permutation(found, plan),
    offloads_rise(sheet.items, plan)

  claim is_allowed(sheet, offers, plan) and cost_of(sheet, plan) == cost_of(sheet, found)
  claim keeps_priority(sheet.items, plan, offers)

  order_is_ignored(sheet, found, plan)
  permutation_has_same_items(found, plan)

  // The priority rule only asks which offloads a plan has.
  lowest_first_in_any_order(sheet.items, offers, found, plan)
  prove every i in 0..plan.size {
    not jumps_queue(replayed(sheet.items, plan[..i]), plan[i], offers)
  } by {
    what_is_left(sheet.items, plan[..i])
  }
}

pub proof fn lowest_first_in_any_order(
  items: [Item],
  offers: [Correction],
  a: [Correction],
  b: [Correction],
) {
  require takes_lowest_first(items, offers, a), is_permutation(a, b)

  claim takes_lowest_first(items, offers, b)

  // Both have the same offloads.
  prove every item in items { a.has(:offload(item.name)) == b.has(:offload(item.name)) }
}

proof fn what_is_left(items: [Item], plan: [Correction]) {
  claim every item in replayed(items, plan) {
    any was in items { was.name == item.name and was.priority == item.priority }
  }

  claim every item in replayed(items, plan) { not plan.has(:offload(item.name)) }

  if plan.size > 0 { what_is_left(items, plan[..plan.size - 1]) }
}

pub proof fn start_is_workable(sheet: Sheet, start: [Correction], rest: [Correction]) {
  require is_workable(sheet, start + rest)

  claim is_workable(sheet, start)
  claim every a in start {
    every b in rest { not share_an_item(a, b) }
  }
}

pub proof fn no_weight_is_added(items: [Item], start: [Correction], rest: [Correction]) {
  claim total_weight(replayed(items, start + rest)) <= total_weight(replayed(items, start))

  if rest.size > 0 {
    earlier = rest[..rest.size - 1]
    no_weight_is_added(items, start, earlier)
  }
}

pub proof fn moves_and_swaps_keep_weight(items: [Item], plan: [Correction]) {
  require every step in plan { step is not :offload(_) }

  claim total_weight(replayed(items, plan)) == total_weight(items)

  if plan.size > 0 { moves_and_swaps_keep_weight(items, plan[..plan.size - 1]) }
}

pub proof fn no_repeats(sheet: Sheet, plan: [Correction]) {
  require is_workable(sheet, plan)

  claim plan.all_distinct(correction => correction) and plan.size <= sheet.items.size
  claim every a in plan {
    every b in plan { a == b or not share_an_item(a, b) }
  }

  pigeonhole(plan, correction => correction.item(), sheet.items.map(item => item.name))
}

// A plan that lets the aircraft fly costs less than any that doesn't.
pub proof fn no_miss_is_best(sheet: Sheet, offers: [Correction], plan: [Correction]) {
  require not may_fly(sheet.aircraft, replayed(sheet.items, plan))

  claim if is_least_cost(cost_of(sheet, plan), sheet, offers) { has_no_plan(sheet, offers) }

  no_miss_may_fly(sheet.aircraft, replayed(sheet.items, plan))
}

pub proof fn step_has_room(sheet: Sheet, plan: [Correction], at: Int) {
  require always_has_room(sheet, plan), 0 <= at < plan.size

  claim has_room(sheet.aircraft, replayed(sheet.items, plan[..at]), plan[at])
}
