// Turns the search's answer into a plan. The search only proposes: its steps are replayed here on
// the load sheet, in whole numbers, and that decides whether they restore the balance.

import ./gauges { total_weight }
import ./orders { in_working_order, is_working_order }
import ./rules {
  Cost, Draft, cost_of, has_no_plan, has_no_spare_step, is_all_but, is_allowed, is_lean,
  is_least_cost, is_needed, keeps_priority, lean_in_any_order, moves_and_swaps_keep_weight,
  no_miss_is_best, no_weight_is_added, replayed, sorted_plan_is_sound,
}
import ./search { Proposal, enough_effort, is_least_considered, propose }
import ./sheet { Aircraft, Correction, Sheet, arms_agree, may_fly, no_miss_may_fly }
import ./steps { Step, are_offers_for, corrections_in }

part proofs/plans

// The steps are in the order that they're to be done, and `after` is the load that they leave.
pub data Plan {
  steps: List<Step>,
  after: Sheet,
  // False if the search ran out of effort before it could rule out a closer plan, a shorter one, or
  // one that's as short and offloads less.
  is_shortest: Bool,
}

// - `found`: this plan restores the balance. It has no steps if nothing was wrong.
// - `impossible`: no plan does, and this one comes closest.
// - `gave_up`: the search ran out of effort. This came closest, but there may be a plan.
pub type Finding = found(Plan) | impossible(Plan) | gave_up(Plan)

// The plan that was found, or else the closest one.
pub fn Finding.plan(self) -> read Plan {
  match self {
    :found(plan) | :impossible(plan) | :gave_up(plan) => plan
  }
}

pub fn find_plan(sheet: Sheet, offers: [Step], effort: Size) -> Finding {
  proved require are_offers_for(offers, sheet)
    and arms_agree(sheet.aircraft, sheet.items, corrections_in(offers))

  claim is_sound(result.plan(), sheet, corrections_in(offers))
  claim (result is :found(_)) == may_fly(sheet.aircraft, result.plan().after.items)
  claim if result is :found(plan) {
    has_no_spare_step(sheet, corrections_in(offers), corrections_in(plan.steps))
  }

  claim beats_all_considered(result.plan(), sheet)
  claim is_honest(result.plan(), sheet, corrections_in(offers))
  claim result is :found(_) or (result is :impossible(_)) == result.plan().is_shortest
  claim if result is :impossible(_) { has_no_plan(sheet, corrections_in(offers)) }
  claim if effort >= enough_effort(offers.size, sheet.aircraft.holds.size) {
    result.plan().is_shortest
  }

  // `offloads_never_hurt` needs this to compare two calls.
  claim best_proposal(sheet, offers, effort) returns _
    and result.plan().is_from(best_proposal(sheet, offers, effort), sheet)

  proposal = best_proposal(sheet, offers, effort)
  (steps, after) = in_working_order(sheet, proposal.steps)
  plan = Plan { steps, after, is_shortest: proposal.is_shortest() }
  proof proposed_plan_is_sound(plan, proposal, sheet, corrections_in(offers))
  if after.is_within_limits() { return :found(plan) }
  if plan.is_shortest { :impossible(plan) } else { :gave_up(plan) }
}

// Sets with offloads may use up the effort that would have found a better plan. So a search that's
// cut short is followed by one of just the moves and swaps, with as much effort again.
fn best_proposal(sheet: Sheet, offers: [Step], effort: Size) -> Proposal {
  proved require are_offers_for(offers, sheet)

  claim result.is_for(sheet, corrections_in(offers))
  claim is_least_considered(result.score.cost(), sheet)
  claim is_least_cost(result.floor.cost(), sheet, corrections_in(offers))
  claim if effort >= enough_effort(offers.size, sheet.aircraft.holds.size) { result.is_shortest() }

  // From these two, `offloads_never_hurt` shows that offering offloads costs no cargo. The first is
  // for the planner that has them, and the second for the one that doesn't.
  claim if propose(sheet, without_offloads(offers), effort) returns other {
    result.is_shortest() or result.score <= other.score
  }

  claim if identical(without_offloads(offers), offers) {
    propose(sheet, offers, effort) returns _
      and result.score == propose(sheet, offers, effort).score
  }

  first = propose(sheet, offers, effort)
  moves_and_swaps = offers.filter(offer => offer.correction is not :offload(_))
  proof moves_and_swaps_are_offers(sheet, offers, moves_and_swaps)
  if first.is_shortest() or moves_and_swaps.size == offers.size { return first }

  second = propose(sheet, moves_and_swaps, effort)
  proof offloads_can_be_offered(
    second,
    sheet,
    corrections_in(offers),
    corrections_in(moves_and_swaps),
  )

  // Only the first search's floor holds for plans that offload.
  if second.score < first.score { Proposal { ..second, floor: first.floor } } else { first }
}

// It's just what `find_plan` returns.
pub spec fn is_found_for(finding: Finding, sheet: Sheet, offers: [Step], effort: Size) -> Bool {
  opaque

  are_offers_for(offers, sheet)
    and arms_agree(sheet.aircraft, sheet.items, corrections_in(offers))
    and find_plan(sheet, offers, effort) returns _
    and identical(finding, find_plan(sheet, offers, effort))
}

// If there's a plan without the offloads, then the one with them is shorter, or else it's as short
// and offloads nothing.
pub spec fn costs_no_cargo(finding: Finding, without: Finding, sheet: Sheet) -> Bool {
  opaque

  :found(other) = without else return true
  finding is :found(plan)
    and (plan.steps.size < other.steps.size
      or (plan.steps.size == other.steps.size
        and total_weight(plan.after.items) == total_weight(sheet.items)))
}

pub spec fn without_offloads(offers: [Step]) -> [Step] {
  offers.filter(offer => offer.correction is not :offload(_))
}

spec fn Plan.cost_on(self, sheet: Sheet) -> Cost { cost_of(sheet, corrections_in(@steps)) }

// The same, for a caller's claims, which can't name `Cost`.
pub spec fn Plan.cost(self, sheet: Sheet) -> (Int, Int, Int, Int) {
  Cost { kg, mm, actions, offloaded_kg } = @cost_on(sheet)
  (kg, mm, actions, offloaded_kg)
}

// The plan's steps are allowed together, keep the priority rule, and leave the load that it says.
pub spec fn is_sound(plan: Plan, sheet: Sheet, offers: [Correction]) -> Bool {
  corrections = corrections_in(plan.steps)
  is_allowed(sheet, offers, corrections)
    and (every step in plan.steps { step.is_true_to(sheet) })
    and keeps_priority(sheet.items, corrections, offers)
    and identical(plan.after.aircraft, sheet.aircraft)
    and plan.after.items == replayed(sheet.items, corrections)
}

// Neither doing nothing, nor any plan that the search has considered in this call, costs less than
// this plan.
pub spec fn beats_all_considered(plan: Plan, sheet: Sheet) -> Bool {
  cost = plan.cost_on(sheet)
  cost <= cost_of(sheet, []) and is_least_considered(cost, sheet)
}

// If the plan says that it's the shortest, then no allowed plan comes closer, comes as close with
// fewer actions, or is as close and as short and offloads less.
pub spec fn is_honest(plan: Plan, sheet: Sheet, offers: [Correction]) -> Bool {
  not plan.is_shortest or is_least_cost(plan.cost_on(sheet), sheet, offers)
}
