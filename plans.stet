// Turns the search's answer into a plan. The search only proposes: its steps are replayed here on
// the load sheet, in whole numbers, and that decides whether they restore the balance.

import ./rules { jumps_queue, keeps_priority, replayed }
import ./search { Proposal, propose }
import ./sheet { Correction, Item, Sheet, has_destination, may_fly }
import ./steps { Step, are_offers_for, corrections_in }

// The steps are in the order that they're to be done, and `after` is the load that they leave.
pub data Plan {
  steps: List<Step>,
  after: Sheet,
  // False if the search ran out of effort before it could rule out a shorter or a closer plan.
  is_shortest: Bool,
}

// - `found`: this plan restores the balance. It has no steps if nothing was wrong.
// - `impossible`: no plan does, and this one comes closest.
// - `gave_up`: the search ran out of effort. This came closest, but there may be a plan.
pub type Finding = found(Plan) | impossible(Plan) | gave_up(Plan)

// The plan that was found, or else the closest one.
pub fn Finding.plan(self) -> read Plan {
  match self {
    :found(plan) | :impossible(plan) | :gave_up(plan) => plan
  }
}

pub fn find_plan(sheet: Sheet, offers: [Step], effort: Size) -> Finding {
  proved require are_offers_for(offers, sheet)

  claim is_sound(result.plan(), sheet, corrections_in(offers))
  claim (result is :found(_)) == may_fly(sheet.aircraft, result.plan().after.items)

  Proposal { best, is_settled } = propose(sheet, offers, effort)
  steps = in_working_order(sheet, offers, best.picks)
  plan = Plan { steps, after: rehearse(sheet, steps, offers), is_shortest: is_settled }
  if plan.after.miss() != best.score.miss { panic("the search and the load sheet disagree") }
  if plan.after.is_within_limits() { return :found(plan) }
  if is_settled { :impossible(plan) } else { :gave_up(plan) }
}

// Offloads come first, from the lowest priority up, so the priority rule holds wherever the ramp
// stops, and the moves have all the room that they'll get. Ties keep the order of the offers.
fn in_working_order(sheet: Sheet, offers: [Step], picks: [Size]) -> List<Step> {
  claim result.size == picks.size
  claim every step in result {
    any offer in offers { offer.correction == step.correction }
  }

  ordered = picks.sorted_by(pick => {
    if offers[pick].correction is :offload(name) and sheet.item(name) is some(item) {
      (0, item.priority, pick)
    } else {
      (1, 0, pick)
    }
  })

  ordered.map(pick => offers[pick])
}

// Returns the load that the steps leave, and tests the priority rule at each of them.
fn rehearse(sheet: Sheet, steps: [Step], offers: [Step]) -> Sheet {
  proved require every step in steps { has_destination(sheet.aircraft, step.correction) }

  claim identical(result.aircraft, sheet.aircraft)
  claim result.items == replayed(sheet.items, corrections_in(steps))
  claim keeps_priority(sheet.items, corrections_in(steps), corrections_in(offers))

  offered = Set.of(offers.map(offer => offer.correction))
  var rehearsal = copy sheet
  for at, step in steps {
    invariant rehearsal.items == replayed(sheet.items, corrections_in(steps)[..at])
    invariant every i in 0..at {
      not jumps_queue(
        replayed(sheet.items, corrections_in(steps)[..i]),
        steps[i].correction,
        corrections_in(offers),
      )
    }

    if is_out_of_turn(rehearsal.items, step.correction, offered) {
      panic("the search broke the priority rule")
    }

    rehearsal.apply(step.correction)
  }

  rehearsal
}

fn is_out_of_turn(aboard: [Item], correction: Correction, offered: Set<Correction>) -> Bool {
  :offload(name) = correction else return false
  aboard.any(
    leaving => leaving.name == name
      and aboard.any(
        staying => staying.priority < leaving.priority and offered.has(:offload(staying.name))
      )
  )
}

// The plan's steps were all on offer, keep the priority rule, and leave the load that it says.
pub spec fn is_sound(plan: Plan, sheet: Sheet, offers: [Correction]) -> Bool {
  corrections = corrections_in(plan.steps)
  (every correction in corrections { offers.has(correction) })
    and keeps_priority(sheet.items, corrections, offers)
    and identical(plan.after.aircraft, sheet.aircraft)
    and plan.after.items == replayed(sheet.items, corrections)
}
