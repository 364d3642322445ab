part of plans

proof fn stowing_is_on_offer(sheet: Sheet, offers: [Step], stowing: [Step]) {
  require identical(stowing, without_offloads(offers))
  require are_offers_for(offers, sheet),
    arms_agree(sheet.aircraft, sheet.items, corrections_in(offers))

  claim identical(without_offloads(stowing), stowing)
  claim if stowing.size == offers.size { identical(stowing, offers) }
  claim are_offers_for(stowing, sheet)
    and arms_agree(sheet.aircraft, sheet.items, corrections_in(stowing))
  claim every step in corrections_in(stowing) {
    corrections_in(offers).has(step) and step is not :offload(_)
  }
}

// A plan with no offloads is as sound with them on offer as without.
proof fn stowing_plan_is_sound(
  sheet: Sheet,
  offers: [Correction],
  stowing: [Correction],
  plan: Plan,
) {
  require every step in stowing { offers.has(step) and step is not :offload(_) }
  require is_sound(plan, sheet, stowing)

  claim is_sound(plan, sheet, offers) and plan.cost_on(sheet).offloaded_kg == 0

  stowing_keeps_weight(sheet.items, corrections_in(plan.steps))
}

proof fn stowing_plan_is_lean(
  sheet: Sheet,
  offers: [Correction],
  stowing: [Correction],
  plan: [Correction],
) {
  require every step in stowing { step is not :offload(_) },
    every step in plan { stowing.has(step) }
  require is_lean(sheet, stowing, plan)

  claim is_lean(sheet, offers, plan)

  prove every step in plan {
    not is_needed(sheet, stowing, plan, step) or is_needed(sheet, offers, plan, step)
  } by {
    prove every rest: Draft {
      if is_all_but(rest.steps, plan, step) and is_allowed(sheet, offers, rest.steps) {
        is_allowed(sheet, stowing, rest.steps)
      }
    }
  }
}

pub proof fn offloads_never_hurt(
  sheet: Sheet,
  offers: [Step],
  stowing: [Step],
  effort: Size,
  finding: Finding,
  other: Finding,
) {
  require is_found_for(finding, sheet, offers, effort), is_found_for(other, sheet, stowing, effort)
  require identical(stowing, without_offloads(offers))

  claim costs_no_cargo(finding, other, sheet)

  stowing_is_on_offer(sheet, offers, stowing)
  stowing_plan_is_sound(sheet, corrections_in(offers), corrections_in(stowing), other.plan())
  cheaper_costs_no_cargo(finding, other, sheet, corrections_in(offers))
}

proof fn cheaper_costs_no_cargo(
  finding: Finding,
  other: Finding,
  sheet: Sheet,
  offers: [Correction],
) {
  require is_sound(finding.plan(), sheet, offers), is_sound(other.plan(), sheet, offers)
  require (finding is :found(_)) == may_fly(sheet.aircraft, finding.plan().after.items)
  require (other is :found(_)) == may_fly(sheet.aircraft, other.plan().after.items)
  require finding.plan().cost_on(sheet) <= other.plan().cost_on(sheet),
    other.plan().cost_on(sheet).offloaded_kg == 0

  claim costs_no_cargo(finding, other, sheet)

  no_miss_may_fly(sheet.aircraft, finding.plan().after.items)
  no_miss_may_fly(sheet.aircraft, other.plan().after.items)
  no_weight_is_added(sheet.items, [], corrections_in(finding.plan().steps))
}
