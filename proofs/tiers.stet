part of tiers

// This is why no candidate can break the priority rule.
pub proof fn tier_takes_lowest_first(
  items: [Item],
  offers: [Correction],
  plan: [Correction],
  priority: Int,
) {
  about is_at_priority(items, offers, plan, priority)

  claim if is_at_priority(items, offers, plan, priority) { takes_lowest_first(items, offers, plan) }
}

pub proof fn choice_stays_in_tier(tier: Tier, plan: [Correction], choice: Choice) {
  spec items = tier.start.sheet.items

  require is_at_priority(items, tier.start.offers, plan, tier.priority)
  require choice.is_for(tier.start.sheet, tier.start.offers),
    choice.priority is none or choice.priority == tier.priority

  claim is_at_priority(items, tier.start.offers, plan + [choice.correction], tier.priority)
}

proof fn forced_is_at_priority(
  sheet: Sheet,
  offers: [Correction],
  choices: [Choice],
  priority: Int,
) {
  require are_all_choices(choices, sheet, offers)

  claim is_at_priority(sheet.items, offers, forced(choices, priority), priority)

  prove every item in sheet.items {
    forced(choices, priority).has(:offload(item.name))
      == (offers.has(:offload(item.name)) and item.priority < priority)
  } by {
    if offers.find(:offload(item.name)) is some(at) {
      prove choices[at].correction == :offload(item.name) and choices[at].priority == item.priority
    }
  }
}

// No item has two offloads on offer, so each that's forced can be added to those before it.
proof fn one_more_forced(
  sheet: Sheet,
  offers: [Correction],
  choices: [Choice],
  priority: Int,
  at: Int,
) {
  require are_all_choices(choices, sheet, offers), 0 <= at < choices.size

  spec (plan, next) = (forced(choices[..at], priority), choices[at].correction)

  require is_workable(sheet, plan)

  claim choices[at].is_for(sheet, offers)
  claim if choices[at].priority is some(lower) and lower < priority {
    is_workable(sheet, plan + [next]) and forced(choices[..at + 1], priority) == plan + [next]
  } else {
    forced(choices[..at + 1], priority) == plan
  }

  prove every step in plan { step is :offload(_) and step != next }
}

proof fn every_plan_is_there(
  start: Candidate,
  all: [Choice],
  priority: Int,
  unsorted: [Choice],
  free: [Choice],
) {
  require are_all_choices(all, start.sheet, start.offers), start.plan() == forced(all, priority)
  require identical(unsorted, all.filter(choice => is_free(start, choice, priority))),
    is_permutation(free, unsorted)

  claim has_every_plan(start, free, priority)

  prove unsorted.all_distinct(choice => choice.correction)

  prove every rival: Draft {
    if is_allowed(start.sheet, start.offers, rival.steps)
        and is_at_priority(start.sheet.items, start.offers, rival.steps, priority) {
      is_permutation(rival.steps, start.plan() + shared_with(free, 0, rival.steps))
    }
  } by {
    rival_is_there(start, all, priority, free, rival.steps)
  }
}

spec fn is_free(start: Candidate, choice: Choice, priority: Int) -> Bool {
  (choice.priority is none or choice.priority == priority)
    and is_workable(start.sheet, start.plan() + [choice.correction])
}

proof fn rival_is_there(
  start: Candidate,
  all: [Choice],
  priority: Int,
  free: [Choice],
  rival: [Correction],
) {
  require are_all_choices(all, start.sheet, start.offers), start.plan() == forced(all, priority)
  require free.all_distinct(choice => choice.correction)
  require every choice in free { is_free(start, choice, priority) }
  require every choice in all {
    if is_free(start, choice, priority) {
      any other in free { other.correction == choice.correction }
    }
  }

  require is_allowed(start.sheet, start.offers, rival),
    is_at_priority(start.sheet.items, start.offers, rival, priority)

  claim is_permutation(rival, start.plan() + shared_with(free, 0, rival))

  (plan, rest) = (start.plan(), shared_with(free, 0, rival))
  no_repeats(start.sheet, rival)
  no_repeats(start.sheet, plan)
  what_is_shared(free, 0, rival)
  rival_has_forced(start.sheet, start.offers, all, priority, rival, priority)
  prove every correction in rest { not plan.has(correction) }

  prove every correction in rival { plan.has(correction) or rest.has(correction) } by {
    if start.offers.find(correction) is some(at) {
      choice = all[at]
      prove choice.correction == correction
      one_more_is_workable(start.sheet, plan, correction)
      prove plan.has(correction) or is_free(start, choice, priority)
    }
  }

  same_members(rival, plan + rest)
}

proof fn what_is_shared(choices: [Choice], first: Int, rival: [Correction]) {
  spec rest = shared_with(choices, first, rival)

  require 0 <= first, choices.all_distinct(choice => choice.correction)
  decreases choices.size - first

  claim rest.all_distinct(correction => correction)
  claim every correction in rest {
    rival.has(correction) and any i in first..choices.size { choices[i].correction == correction }
  }

  claim every i in first..choices.size {
    if rival.has(choices[i].correction) { rest.has(choices[i].correction) }
  }

  if first < choices.size { what_is_shared(choices, first + 1, rival) }
}

pub proof fn same_members(a: [Correction], b: [Correction]) {
  require a.all_distinct(correction => correction), b.all_distinct(correction => correction)
  require every correction in a { b.has(correction) }, every correction in b { a.has(correction) }

  claim is_permutation(a, b)
}

// A plan has the steps that are forced at its own priority, and at each lower one.
pub proof fn rival_has_forced(
  sheet: Sheet,
  offers: [Correction],
  all: [Choice],
  priority: Int,
  rival: [Correction],
  higher: Int,
) {
  require are_all_choices(all, sheet, offers),
    priority <= higher,
    is_at_priority(sheet.items, offers, rival, higher)

  claim every correction in forced(all, priority) { rival.has(correction) }

  // A forced step is the offload of an item of lower priority.
  prove every choice in all {
    if choice.priority is some(lower) and lower < priority { rival.has(choice.correction) }
  }
}

// An allowed plan is at the highest priority that it offloads, or else at the lowest that there is.
pub proof fn rival_has_a_priority(
  sheet: Sheet,
  offers: [Correction],
  all: [Choice],
  priorities: [Int],
  rival: [Correction],
) {
  require are_all_choices(all, sheet, offers),
    are_priorities_of(priorities, all),
    is_allowed(sheet, offers, rival)

  claim any priority in priorities { is_at_priority(sheet.items, offers, rival, priority) }

  prove every item in sheet.items {
    if offers.has(:offload(item.name)) { priorities.has(item.priority) }
  } by {
    if offers.find(:offload(item.name)) is some(at) { prove all[at].priority == item.priority }
  }

  unfold takes_lowest_first(sheet.items, offers, rival)
  top = highest_offloaded(sheet.items, rival, priorities[0])
  prove priorities.has(top)
  prove is_at_priority(sheet.items, offers, rival, top)
}

spec fn highest_offloaded(items: [Item], plan: [Correction], lowest: Int) -> Int {
  claim every item in items {
    if plan.has(:offload(item.name)) { item.priority <= result }
  }

  claim result == lowest
    or any item in items { plan.has(:offload(item.name)) and item.priority == result }

  last = items.last() else return lowest
  earlier = highest_offloaded(items[..items.size - 1], plan, lowest)
  if plan.has(:offload(last.name)) { max(earlier, last.priority) } else { earlier }
}

// The search meets a rival as the forced steps and some choices, and it costs the same that way.
pub proof fn rival_in_tier(tier: Tier, rival: [Correction]) {
  spec sheet = tier.start.sheet
  spec plan = tier.start.plan() + shared_with(tier.choices, 0, rival)

  require is_allowed(sheet, tier.start.offers, rival),
    is_at_priority(sheet.items, tier.start.offers, rival, tier.priority)

  claim is_workable(sheet, plan) and cost_of(sheet, plan) == cost_of(sheet, rival)
  claim has_order(sheet, plan) == has_order(sheet, rival)

  // The tier's claim says that this is the rival in another order.
  unfold has_every_plan(tier.start, tier.choices, tier.priority)
  order_is_ignored(sheet, rival, plan)
  order_is_for_the_set(sheet, rival, plan)
}
