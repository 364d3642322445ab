// What a plan is, and when one is better than another, in the words that the claims use. Nothing
// here runs.

import ./gauges {
  Gauge, change, change_is_local, gauged_overload, miss_by_gauges, reading,
  same_readings_same_overload, total_weight,
}
import ./sheet {
  Correction, Item, Sheet, can_do, corrected, corrected_makes_sense, has_destination, has_room,
  makes_sense, may_fly, miss_of, no_miss_may_fly,
}

part proofs/rules

// Any corrections, in any order. Claims about all plans say `every rival: Draft`. If they named a
// list, each use would need a long search to show that its list fits in a machine, and whether that
// search succeeds can depend on as little as the name that the package is added under.
pub spec data Draft { steps: List<Correction> }

// What's aboard once these corrections are done.
pub spec fn replayed(items: [Item], plan: [Correction]) -> [Item] {
  if plan.size == 0 { return items }
  corrected(replayed(items, plan[..plan.size - 1]), plan[plan.size - 1])
}

// The kilograms and millimeters by which a plan leaves the load outside its limits, its number of
// actions, and the kilograms that it offloads. They count in that order, and lower is better.
pub spec data Cost { kg: Int, mm: Int, actions: Int, offloaded_kg: Int }

pub Cost is Ordered

pub spec fn cost_of(sheet: Sheet, plan: [Correction]) -> Cost {
  aboard = replayed(sheet.items, plan)
  (kg, mm) = miss_of(sheet.aircraft, aboard)
  Cost {
    kg,
    mm,
    actions: plan.size,
    offloaded_kg: total_weight(sheet.items) - total_weight(aboard),
  }
}

// No allowed plan costs less than this.
pub spec fn is_least_cost(cost: Cost, sheet: Sheet, offers: [Correction]) -> Bool {
  every rival: Draft {
    if is_allowed(sheet, offers, rival.steps) { cost <= cost_of(sheet, rival.steps) }
  }
}

// No allowed plan would let the aircraft fly.
pub spec fn has_no_plan(sheet: Sheet, offers: [Correction]) -> Bool {
  every rival: Draft {
    if is_allowed(sheet, offers, rival.steps) {
      not may_fly(sheet.aircraft, replayed(sheet.items, rival.steps))
    }
  }
}

// Whichever step is left out, the rest aren't an allowed plan that lets the aircraft fly, in any
// order.
pub spec fn has_no_spare_step(sheet: Sheet, offers: [Correction], plan: [Correction]) -> Bool {
  opaque

  every step in plan { is_needed(sheet, offers, plan, step) }
}

// If it restores the balance, it has no step to spare.
pub spec fn is_lean(sheet: Sheet, offers: [Correction], plan: [Correction]) -> Bool {
  opaque

  miss_of(sheet.aircraft, replayed(sheet.items, plan)) != (0, 0)
    or has_no_spare_step(sheet, offers, plan)
}

pub spec fn is_needed(
  sheet: Sheet,
  offers: [Correction],
  plan: [Correction],
  step: Correction,
) -> Bool {
  opaque

  every rest: Draft {
    if is_all_but(rest.steps, plan, step) and is_allowed(sheet, offers, rest.steps) {
      not may_fly(sheet.aircraft, replayed(sheet.items, rest.steps))
    }
  }
}

pub spec fn is_all_but(rest: [Correction], plan: [Correction], left_out: Correction) -> Bool {
  opaque

  (every step in rest { plan.has(step) and step != left_out })
    and every step in plan { step == left_out or rest.has(step) }
}

// The planner may send these corrections, in this order.
pub spec fn is_allowed(sheet: Sheet, offers: [Correction], plan: [Correction]) -> Bool {
  may_combine(sheet, offers, plan) and always_has_room(sheet, plan)
}

// Each step has room once those before it are done.
pub spec fn always_has_room(sheet: Sheet, plan: [Correction]) -> Bool {
  opaque

  every i in 0..plan.size {
    has_room(sheet.aircraft, replayed(sheet.items, plan[..i]), plan[i])
  }
}

// The rules that don't depend on the order.
pub spec fn may_combine(sheet: Sheet, offers: [Correction], plan: [Correction]) -> Bool {
  (every correction in plan { offers.has(correction) })
    and is_workable(sheet, plan)
    and takes_lowest_first(sheet.items, offers, plan)
}

// Each correction names things that are there, and no two handle the same item.
pub spec fn is_workable(sheet: Sheet, plan: [Correction]) -> Bool {
  opaque

  (every correction in plan { can_do(sheet.aircraft, sheet.items, correction) })
    and every j in 0..plan.size {
      every i in 0..j { not share_an_item(plan[i], plan[j]) }
    }
}

pub spec fn share_an_item(a: Correction, b: Correction) -> Bool {
  a.handles(b.item()) or a.handles(b.partner())
}

pub spec fn is_handled_by(plan: [Correction], name: Text) -> Bool {
  any correction in plan { correction.handles(name) }
}

// If the plan offloads an item, it offloads each one of lower priority whose offload is on offer.
pub spec fn takes_lowest_first(items: [Item], offers: [Correction], plan: [Correction]) -> Bool {
  opaque

  every leaving in items {
    every other in items {
      if plan.has(:offload(leaving.name))
          and other.priority < leaving.priority
          and offers.has(:offload(other.name)) {
        plan.has(:offload(other.name))
      }
    }
  }
}

// The priority rule holds at each step, so it holds wherever the ramp stops.
pub spec fn keeps_priority(items: [Item], plan: [Correction], offers: [Correction]) -> Bool {
  every i in 0..plan.size { not jumps_queue(replayed(items, plan[..i]), plan[i], offers) }
}

// Whether this offloads an item while one of lower priority, whose offload is on offer, is aboard.
pub spec fn jumps_queue(aboard: [Item], correction: Correction, offers: [Correction]) -> Bool {
  correction is :offload(name) and any leaving in aboard {
    leaving.name == name and any staying in aboard {
      staying.priority < leaving.priority and offers.has(:offload(staying.name))
    }
  }
}

// No offload comes before one of lower priority.
pub spec fn offloads_rise(items: [Item], plan: [Correction]) -> Bool {
  every j in 0..plan.size {
    every i in 0..j {
      every a in items {
        every b in items {
          if plan[i] == :offload(a.name) and plan[j] == :offload(b.name) {
            a.priority <= b.priority
          }
        }
      }
    }
  }
}
