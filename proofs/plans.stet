part of plans

// The plan's steps are done or waiting. Those that are done had room, and no offload has overtaken
// another.
spec fn is_reordering(
  sheet: Sheet,
  plan: [Correction],
  done: [Correction],
  waiting: [Correction],
) -> Bool {
  opaque

  is_permutation(plan, done + waiting)
    and always_has_room(sheet, done)
    and offloads_rise(sheet.items, done + waiting)
}

spec fn are_obstacles(obstacles: Map<Correction, Obstacle>, aircraft: Aircraft) -> Bool {
  every correction, obstacle in obstacles { blocks(aircraft, obstacle.item, correction) }
}

proof fn never_stuck(sheet: Sheet, plan: [Correction], done: [Correction], waiting: [Correction]) {
  require is_workable(sheet, plan), has_order(sheet, plan)
  require is_reordering(sheet, plan, done, waiting), waiting.size > 0

  claim any step in waiting { has_room(sheet.aircraft, replayed(sheet.items, done), step) }
  claim every step in waiting { plan.has(step) and has_destination(sheet.aircraft, step) }

  // In this order it's still workable, and still has an order with room.
  order_is_ignored(sheet, plan, done + waiting)
  order_is_for_the_set(sheet, plan, done + waiting)
  some_step_has_room(sheet, done, waiting)
}

proof fn one_more_sent(
  sheet: Sheet,
  plan: [Correction],
  done: [Correction],
  waiting: [Correction],
  next: Int,
) {
  spec aboard = replayed(sheet.items, done)

  require is_reordering(sheet, plan, done, waiting), 0 <= next < waiting.size
  require has_room(sheet.aircraft, aboard, waiting[next])
  require every i in 0..next { not has_room(sheet.aircraft, aboard, waiting[i]) }

  claim is_reordering(sheet, plan, done + [waiting[next]], waiting.without(next))

  prove every i in 0..next { waiting[i] is :move(_, _) }
  prove every i in 0..=done.size { (done + [waiting[next]])[..i] == done[..i] }
}

proof fn stowing_is_on_offer(sheet: Sheet, offers: [Step], stowing: [Step]) {
  require identical(stowing, without_offloads(offers))
  require are_offers_for(offers, sheet),
    arms_agree(sheet.aircraft, sheet.items, corrections_in(offers))

  claim identical(without_offloads(stowing), stowing)
  claim if stowing.size == offers.size { identical(stowing, offers) }
  claim are_offers_for(stowing, sheet)
    and arms_agree(sheet.aircraft, sheet.items, corrections_in(stowing))
  claim every step in corrections_in(stowing) {
    corrections_in(offers).has(step) and step is not :offload(_)
  }
}

// A plan with no offloads is as sound with them on offer as without.
proof fn stowing_plan_is_sound(
  sheet: Sheet,
  offers: [Correction],
  stowing: [Correction],
  plan: Plan,
) {
  require every step in stowing { offers.has(step) and step is not :offload(_) }
  require is_sound(plan, sheet, stowing)

  claim is_sound(plan, sheet, offers) and plan.cost_on(sheet).offloaded_kg == 0

  stowing_keeps_weight(sheet.items, corrections_in(plan.steps))
}

proof fn stowing_plan_is_lean(
  sheet: Sheet,
  offers: [Correction],
  stowing: [Correction],
  plan: [Correction],
) {
  require every step in stowing { step is not :offload(_) },
    every step in plan { stowing.has(step) }
  require is_lean(sheet, stowing, plan)

  claim is_lean(sheet, offers, plan)

  prove every step in plan {
    not is_needed(sheet, stowing, plan, step) or is_needed(sheet, offers, plan, step)
  } by {
    prove every rest: Draft {
      if is_all_but(rest.steps, plan, step) and is_allowed(sheet, offers, rest.steps) {
        is_allowed(sheet, stowing, rest.steps)
      }
    }
  }
}

pub proof fn offloads_never_hurt(
  sheet: Sheet,
  offers: [Step],
  stowing: [Step],
  effort: Size,
  finding: Finding,
  other: Finding,
) {
  require is_found_for(finding, sheet, offers, effort), is_found_for(other, sheet, stowing, effort)
  require identical(stowing, without_offloads(offers))

  claim costs_no_cargo(finding, other, sheet)

  stowing_is_on_offer(sheet, offers, stowing)
  stowing_plan_is_sound(sheet, corrections_in(offers), corrections_in(stowing), other.plan())
  cheaper_costs_no_cargo(finding, other, sheet, corrections_in(offers))
}

proof fn cheaper_costs_no_cargo(
  finding: Finding,
  other: Finding,
  sheet: Sheet,
  offers: [Correction],
) {
  require is_sound(finding.plan(), sheet, offers), is_sound(other.plan(), sheet, offers)
  require (finding is :found(_)) == may_fly(sheet.aircraft, finding.plan().after.items)
  require (other is :found(_)) == may_fly(sheet.aircraft, other.plan().after.items)
  require finding.plan().cost_on(sheet) <= other.plan().cost_on(sheet),
    other.plan().cost_on(sheet).offloaded_kg == 0

  claim costs_no_cargo(finding, other, sheet)

  no_miss_may_fly(sheet.aircraft, finding.plan().after.items)
  no_miss_may_fly(sheet.aircraft, other.plan().after.items)
  no_weight_is_added(sheet.items, [], corrections_in(finding.plan().steps))
}
