// Splits the search by priority, so that no candidate can break the priority rule.
//
// A plan that offloads anything of some priority has to offload all that it can of every lower one.
// So there's a tier for each priority, in which the lower offloads are forced, those of that
// priority are free choices, and the higher ones don't exist.

import ./candidates { Candidate, Choice }
import ./envelope { limit_at }
import ./orders { has_order, is_untangled, offloads_are_untangled, order_is_for_the_set }
import ./room { are_last_exits, last_exits_in }
import ./rules {
  Draft, cost_of, is_allowed, is_workable, no_repeats, one_more_is_workable, order_is_ignored,
  takes_lowest_first,
}
import ./sheet { Correction, Item, Sheet }
import ./steps { whole }
import ./units { Arm }

part proofs/tiers

pub type Tier {
  pub readonly priority: Int,
  // The forced steps.
  pub readonly start: Candidate,
  // An item's choices are together, and the items that can shift the balance most come first.
  pub readonly choices: List<Choice>,
  // An arm to take moments about. The bounds are tightest if it's at the limit that's broken.
  pub readonly pivot: Arm,
  // For each item, the index of the last choice that would take it out of its position.
  pub readonly last_exits: List<Size?>,
}
  claim is_at_priority(@start.sheet.items, @start.offers, @start.plan(), @priority)
  claim every choice in @choices {
    choice.is_for(@start.sheet, @start.offers)
      and (choice.priority is none or choice.priority == @priority)
  }
  claim is_untangled(@start.sheet, @start.plan())
  claim @choices.size <= @start.offers.size
  claim are_last_exits(@last_exits, @start.needs, @choices)
  claim has_every_plan(@start, @choices, @priority)

// The priority of each tier, lowest first. If nothing can be offloaded, there's still one tier.
pub fn priorities(choices: [Choice]) -> List<Int> {
  claim are_priorities_of(result, choices) and result.size <= choices.size + 1

  var found = choices.filter_map(choice => choice.priority).sorted()
  found.dedup()
  if found.is_empty() { [0] } else { found }
}

pub fn Tier.new(nothing: Candidate, choices: [Choice], priority: Int) -> Tier {
  proved require nothing.picks.is_empty(), are_all_choices(choices, nothing.sheet, nothing.offers)

  claim result.start.is_for(nothing.sheet, nothing.offers) and result.priority == priority
  claim result.start.plan() == forced(choices, priority)

  start = with_forced(nothing, choices, priority)
  allowed = choices.filter(
    choice => (choice.priority is none or choice.priority == priority) and start.can_add(choice)
  )

  pivot = Arm(whole(nearest_allowed_arm(start).round()))
  spec unsorted = allowed
  free = by_leverage(allowed, start.sheet.items.size, pivot)
  proof forced_is_at_priority(nothing.sheet, nothing.offers, choices, priority)
  proof offloads_are_untangled(start.sheet, start.plan())
  proof every_plan_is_there(start, choices, priority, unsorted, free)
  last_exits = last_exits_in(start.needs, free, start.sheet.items.size)
  Tier { priority, start, choices: free, pivot, last_exits }
}

// Whether a choice after this index would take the item out of its position.
pub fn Tier.has_exit_after(self, item: Size, at: Size) -> Bool {
  @last_exits[item] is some(last) and at < last
}

// The candidate that offloads all that it can below this priority.
fn with_forced(nothing: Candidate, choices: [Choice], priority: Int) -> Candidate {
  proved require nothing.picks.is_empty(), are_all_choices(choices, nothing.sheet, nothing.offers)

  claim result.is_for(nothing.sheet, nothing.offers) and result.plan() == forced(choices, priority)

  var start = copy nothing
  for at, choice in choices {
    invariant start.plan() == forced(choices[..at], priority)

    proof one_more_forced(start.sheet, start.offers, choices, priority, at)
    if choice.priority is some(lower) and lower < priority { start.add(choice) }
  }

  start
}

fn by_leverage(take choices: List<Choice>, item_count: Size, pivot: Arm) -> List<Choice> {
  claim is_permutation(result, old choices)

  var leverage = List.filled(item_count, 0)
  for choice in choices {
    leverage[choice.item] = max(leverage[choice.item], choice.moment_about(pivot).abs())
  }

  choices.sort_by(choice => (-leverage[choice.item], choice.item))
  choices
}

// The candidate's center of gravity, or the limit that it's beyond.
fn nearest_allowed_arm(candidate: Candidate) -> F64 {
  (total, envelope) = (candidate.total(), candidate.sheet.aircraft.envelope)
  (forward, aft) = (limit_at(envelope.forward, total.weight), limit_at(envelope.aft, total.weight))
  min(max(total.moment / total.weight, forward), aft)
}

// There's a choice for each offer, and no two offers are equal.
pub spec fn are_all_choices(choices: [Choice], sheet: Sheet, offers: [Correction]) -> Bool {
  choices.size == offers.size
    and offers.all_distinct(offer => offer)
    and every at, choice in choices { choice.step == at and choice.is_for(sheet, offers) }
}

pub spec fn forced(choices: [Choice], priority: Int) -> [Correction] {
  choices
    .filter(choice => choice.priority is some(lower) and lower < priority)
    .map(choice => choice.correction)
}

// Those of the choices from index `first` on that a rival plan has, in the tier's order.
pub spec fn shared_with(choices: [Choice], first: Int, rival: [Correction]) -> [Correction] {
  decreases choices.size - first
  claim result.size <= max(0, choices.size - first)

  if not 0 <= first < choices.size { return [] }
  later = shared_with(choices, first + 1, rival)
  if rival.has(choices[first].correction) { [choices[first].correction] + later } else { later }
}

// The candidate is one of this tier's.
pub spec fn Tier.has(self, candidate: Candidate) -> Bool {
  candidate.is_for(@start.sheet, @start.offers)
    and is_at_priority(@start.sheet.items, @start.offers, candidate.plan(), @priority)
}

// The plan offloads all that it can below this priority, and nothing above it.
pub spec fn is_at_priority(
  items: [Item],
  offers: [Correction],
  plan: [Correction],
  priority: Int,
) -> Bool {
  opaque

  every item in items {
    if plan.has(:offload(item.name)) {
      item.priority <= priority
    } else {
      item.priority >= priority or not offers.has(:offload(item.name))
    }
  }
}

// They rise, and include each offload's.
pub spec fn are_priorities_of(priorities: [Int], choices: [Choice]) -> Bool {
  priorities.size > 0
    and (every j in 0..priorities.size {
      every i in 0..j { priorities[i] <= priorities[j] }
    })
    and (every choice in choices {
      if choice.priority is some(priority) { priorities.has(priority) }
    })
}

// Each allowed plan at this priority is the forced steps and some of the choices, in some order.
spec fn has_every_plan(start: Candidate, choices: [Choice], priority: Int) -> Bool {
  opaque

  every rival: Draft {
    if is_allowed(start.sheet, start.offers, rival.steps)
        and is_at_priority(start.sheet.items, start.offers, rival.steps, priority) {
      is_permutation(rival.steps, start.plan() + shared_with(choices, 0, rival.steps))
    }
  }
}
