part of plans

spec fn Plan.is_from(self, proposal: Proposal, sheet: Sheet) -> Bool {
  @cost_on(sheet) == proposal.score.cost() and @is_shortest == proposal.is_shortest()
}

// What's known of a proposal's set of steps holds of the plan that has them in working order.
proof fn proposed_plan_is_sound(
  plan: Plan,
  proposal: Proposal,
  sheet: Sheet,
  offers: [Correction],
) {
  spec (found, steps) = (corrections_in(proposal.steps), corrections_in(plan.steps))

  require proposal.is_for(sheet, offers), is_least_cost(proposal.floor.cost(), sheet, offers)
  require is_working_order(plan.steps, plan.after, sheet, proposal.steps)
  require plan.is_shortest == proposal.is_shortest()

  claim is_sound(plan, sheet, offers) and is_honest(plan, sheet, offers)
  claim plan.is_from(proposal, sheet)
  claim if may_fly(sheet.aircraft, plan.after.items) {
    has_no_spare_step(sheet, offers, steps)
  } else {
    not plan.is_shortest or has_no_plan(sheet, offers)
  }

  sorted_plan_is_sound(sheet, offers, found, steps)
  lean_in_any_order(sheet, offers, found, steps)
  no_miss_may_fly(sheet.aircraft, plan.after.items)
  if not may_fly(sheet.aircraft, plan.after.items) { no_miss_is_best(sheet, offers, steps) }
}

proof fn moves_and_swaps_are_offers(sheet: Sheet, offers: [Step], moves_and_swaps: [Step]) {
  require identical(moves_and_swaps, without_offloads(offers)), are_offers_for(offers, sheet)

  claim identical(without_offloads(moves_and_swaps), moves_and_swaps)
  claim if moves_and_swaps.size == offers.size { identical(moves_and_swaps, offers) }
  claim are_offers_for(moves_and_swaps, sheet)
  claim every step in corrections_in(moves_and_swaps) {
    corrections_in(offers).has(step) and step is not :offload(_)
  }
}

// A proposal with no offloads is as good with them on offer as without.
proof fn offloads_can_be_offered(
  proposal: Proposal,
  sheet: Sheet,
  offers: [Correction],
  moves_and_swaps: [Correction],
) {
  require every step in moves_and_swaps { offers.has(step) and step is not :offload(_) }
  require proposal.is_for(sheet, moves_and_swaps)

  claim proposal.is_for(sheet, offers)

  lean_with_offloads_on_offer(sheet, offers, moves_and_swaps, corrections_in(proposal.steps))
}

// A plan with no offloads is as sound with them on offer as without.
proof fn sound_with_offloads_on_offer(
  sheet: Sheet,
  offers: [Correction],
  moves_and_swaps: [Correction],
  plan: Plan,
) {
  require every step in moves_and_swaps { offers.has(step) and step is not :offload(_) }
  require is_sound(plan, sheet, moves_and_swaps)

  claim is_sound(plan, sheet, offers) and plan.cost_on(sheet).offloaded_kg == 0

  moves_and_swaps_keep_weight(sheet.items, corrections_in(plan.steps))
}

proof fn lean_with_offloads_on_offer(
  sheet: Sheet,
  offers: [Correction],
  moves_and_swaps: [Correction],
  plan: [Correction],
) {
  require every step in moves_and_swaps { step is not :offload(_) },
    every step in plan { moves_and_swaps.has(step) }
  require is_lean(sheet, moves_and_swaps, plan)

  claim is_lean(sheet, offers, plan)

  prove every step in plan {
    not is_needed(sheet, moves_and_swaps, plan, step) or is_needed(sheet, offers, plan, step)
  } by {
    prove every rest: Draft {
      if is_all_but(rest.steps, plan, step) and is_allowed(sheet, offers, rest.steps) {
        is_allowed(sheet, moves_and_swaps, rest.steps)
      }
    }
  }
}

pub proof fn offloads_never_hurt(
  sheet: Sheet,
  offers: [Step],
  moves_and_swaps: [Step],
  effort: Size,
  finding: Finding,
  other: Finding,
) {
  require is_found_for(finding, sheet, offers, effort),
    is_found_for(other, sheet, moves_and_swaps, effort)
  require identical(moves_and_swaps, without_offloads(offers))

  claim costs_no_cargo(finding, other, sheet)

  moves_and_swaps_are_offers(sheet, offers, moves_and_swaps)
  sound_with_offloads_on_offer(
    sheet,
    corrections_in(offers),
    corrections_in(moves_and_swaps),
    other.plan(),
  )
  cheaper_costs_no_cargo(finding, other, sheet, corrections_in(offers))
}

proof fn cheaper_costs_no_cargo(
  finding: Finding,
  other: Finding,
  sheet: Sheet,
  offers: [Correction],
) {
  require is_sound(finding.plan(), sheet, offers), is_sound(other.plan(), sheet, offers)
  require (finding is :found(_)) == may_fly(sheet.aircraft, finding.plan().after.items)
  require (other is :found(_)) == may_fly(sheet.aircraft, other.plan().after.items)
  require finding.plan().cost_on(sheet) <= other.plan().cost_on(sheet),
    other.plan().cost_on(sheet).offloaded_kg == 0

  claim costs_no_cargo(finding, other, sheet)

  no_miss_may_fly(sheet.aircraft, finding.plan().after.items)
  no_miss_may_fly(sheet.aircraft, other.plan().after.items)
  no_weight_is_added(sheet.items, [], corrections_in(finding.plan().steps))
}
