part of search

spec fn Search.has(self, tier: Tier) -> Bool { tier.start.is_for(@sheet, @offers) }

// It's the same search, its best is no worse than it was, and it has gained no effort.
spec fn Search.follows(self, earlier: Search) -> Bool {
  identical(@sheet, earlier.sheet)
    and @offers == earlier.offers
    and @best.score.cost() <= earlier.best.score.cost()
    and @effort_left <= earlier.effort_left
}

spec fn Search.keeps_the_best(self) -> Bool { is_least_considered(@best.score.cost(), @sheet) }

// A tie counts, and steps that can't make room are no rival.
spec fn Search.beats(self, plan: [Correction]) -> Bool {
  @best.score.cost() <= cost_of(@sheet, plan) or not has_order(@sheet, plan)
}

// The tier's forced steps have been tried by themselves.
spec fn Search.has_opened(self, tier: Tier) -> Bool { @has(tier) and @beats(tier.start.plan()) }

// Any plan that's better than the best is in one of these tiers.
spec fn Search.needs_only(self, tiers: [Tier]) -> Bool {
  (every tier in tiers { @has_opened(tier) }) and every rival: Draft {
    if is_allowed(@sheet, @offers, rival.steps) and not @beats(rival.steps) {
      any tier in tiers {
        is_at_priority(@sheet.items, @offers, rival.steps, tier.priority)
      }
    }
  }
}

spec fn Search.beats_all_below(self, size: Int) -> Bool {
  every rival: Draft {
    if is_allowed(@sheet, @offers, rival.steps) and rival.steps.size < size { @beats(rival.steps) }
  }
}

spec fn Search.beats_all_of_size(self, size: Int) -> Bool {
  every rival: Draft {
    if is_allowed(@sheet, @offers, rival.steps) and rival.steps.size == size { @beats(rival.steps) }
  }
}

// The best beats each way to add `count` of the tier's choices to a plan, from index `first` on.
spec fn Search.beats_all_from(
  self,
  tier: Tier,
  plan: [Correction],
  first: Int,
  count: Int,
) -> Bool {
  every rival: Draft {
    rest = shared_with(tier.choices, first, rival.steps)
    if rest.size == count and is_workable(@sheet, plan + rest) { @beats(plan + rest) }
  }
}

// The same, for the ways that have a choice from before index `at`.
spec fn Search.beats_all_before(
  self,
  tier: Tier,
  plan: [Correction],
  first: Int,
  at: Int,
  count: Int,
) -> Bool {
  every rival: Draft {
    rest = shared_with(tier.choices, first, rival.steps)
    if rest.size == count and is_workable(@sheet, plan + rest) {
      @beats(plan + rest) or rest == shared_with(tier.choices, at, rival.steps)
    }
  }
}

spec fn Search.is_lean(self) -> Bool { is_lean(@sheet, @offers, picked(@offers, @best.picks)) }

// The best beats each allowed order of the plan's other steps.
spec fn Search.beats_all_without(self, plan: [Correction], step: Correction) -> Bool {
  is_least_without(@best.score.cost(), @sheet, @offers, plan, step)
}

spec fn is_least_without(
  cost: Cost,
  sheet: Sheet,
  offers: [Correction],
  plan: [Correction],
  step: Correction,
) -> Bool {
  opaque

  every rest: Draft {
    if is_all_but(rest.steps, plan, step) and is_allowed(sheet, offers, rest.steps) {
      cost <= cost_of(sheet, rest.steps)
    }
  }
}

spec fn is_highest_offload(highest: Int?, choices: [Choice], picks: [Size]) -> Bool {
  (every pick in picks {
    if offload_at(choices, pick) is some(priority) { highest is some(top) and priority <= top }
  }) and (highest is none or any pick in picks { offload_at(choices, pick) == highest })
}

spec fn offload_at(choices: [Choice], pick: Size) -> Int? { (try choices.get(pick)).priority }

spec fn are_reaches_for(reaches: [Reach], tiers: [Tier]) -> Bool {
  reaches.size == tiers.size and every at, tier in tiers { reaches[at].is_for(tier) }
}

// The proposal has the best's steps in another order, which changes nothing that's known of them.
proof fn best_is_proposed(search: Search, steps: [Step], picks: [Size], proposal: Proposal) {
  spec (sheet, offers) = (search.sheet, search.offers)

  require are_offers_for(steps, sheet), offers == corrections_in(steps)
  require search.is_lean(), search.best.score.cost() <= cost_of(sheet, [])
  require is_permutation(search.best.picks, picks), proposal.score == search.best.score
  require proposal.steps.size == picks.size,
    every at, pick in picks {
      pick < steps.size and identical(proposal.steps[at], steps[pick])
    }

  claim proposal.is_for(sheet, offers)

  (found, plan) = (picked(offers, search.best.picks), picked(offers, picks))
  prove corrections_in(proposal.steps) == plan
  order_is_ignored(sheet, found, plan)
  order_is_for_the_set(sheet, found, plan)
  lowest_first_in_any_order(sheet.items, offers, found, plan)
  lean_in_any_order(sheet, offers, found, plan)
}

// A choice is dealt with once it's found to handle an item twice, or all that can follow it has
// been explored.
proof fn one_more_choice(
  earlier: Search,
  search: Search,
  tier: Tier,
  plan: [Correction],
  first: Int,
  at: Int,
  count: Int,
) {
  require 0 <= at < tier.choices.size, search.follows(earlier)

  spec longer = plan + [tier.choices[at].correction]

  require earlier.effort_left < 0 or earlier.beats_all_before(tier, plan, first, at, count)
  require search.effort_left < 0
    or not is_workable(search.sheet, longer)
    or search.beats_all_from(tier, longer, at + 1, count - 1)
    or (search.has(tier) and is_hopeless(tier, longer, at + 1, count - 1))

  claim search.effort_left < 0 or search.beats_all_before(tier, plan, first, at + 1, count)
}

proof fn every_plan_has_order(sheet: Sheet, offers: [Correction]) {
  claim every rival: Draft {
    if is_allowed(sheet, offers, rival.steps) { has_order(sheet, rival.steps) }
  } by {
    allowed_has_order(sheet, offers, rival.steps)
  }
}

proof fn no_plan_adds_weight(sheet: Sheet) {
  claim every rival: Draft { cost_of(sheet, rival.steps).offloaded_kg >= 0 } by {
    no_weight_is_added(sheet.items, [], rival.steps)
  }
}

proof fn the_rest_are_no_better(
  search: Search,
  tier: Tier,
  plan: [Correction],
  first: Int,
  at: Int,
  count: Int,
  bound: Miss,
) {
  require search.has(tier), search.beats_all_before(tier, plan, first, at, count)
  require is_least_miss(bound, tier, plan, at, count),
    search.best.score.cost() <= Cost {
      ..cost_of(search.sheet, plan),
      kg: bound.kg,
      mm: bound.mm,
      actions: plan.size + count,
    }

  claim search.beats_all_from(tier, plan, first, count)

  prove every rival: Draft {
    cost_of(search.sheet, plan).offloaded_kg
      <= cost_of(search.sheet, plan + shared_with(tier.choices, at, rival.steps)).offloaded_kg
  } by {
    no_weight_is_added(search.sheet.items, plan, shared_with(tier.choices, at, rival.steps))
  }
}

proof fn tiers_hold_every_plan(search: Search, tiers: [Tier], size: Int) {
  require search.needs_only(tiers)
  require every tier in tiers {
    search.beats_all_from(tier, tier.start.plan(), 0, size - tier.start.picks.size)
  }

  claim search.beats_all_of_size(size)

  prove every rival: Draft {
    if is_allowed(search.sheet, search.offers, rival.steps) and rival.steps.size == size {
      search.beats(rival.steps)
    }
  } by {
    if tiers.first_where(
      tier => is_at_priority(search.sheet.items, search.offers, rival.steps, tier.priority)
    ) is some(tier) {
      rival_in_tier(tier, rival.steps)
    }
  }
}

proof fn these_are_all_the_tiers(search: Search, choices: [Choice], levels: [Int], tiers: [Tier]) {
  require are_all_choices(choices, search.sheet, search.offers), are_priorities_of(levels, choices)
  require tiers.size == levels.size,
    every i, tier in tiers { search.has_opened(tier) and tier.priority == levels[i] }

  claim search.needs_only(tiers)

  prove every rival: Draft {
    if is_allowed(search.sheet, search.offers, rival.steps) {
      any tier in tiers {
        is_at_priority(search.sheet.items, search.offers, rival.steps, tier.priority)
      }
    }
  } by {
    rival_has_a_priority(search.sheet, search.offers, choices, levels, rival.steps)
  }
}

// Once a tier forces more steps than a plan that works, so does each tier above it.
proof fn higher_tiers_are_longer(
  search: Search,
  choices: [Choice],
  levels: [Int],
  tiers: [Tier],
  next: Tier,
) {
  require are_all_choices(choices, search.sheet, search.offers), are_priorities_of(levels, choices)
  require tiers.size < levels.size,
    every i, tier in tiers { search.has_opened(tier) and tier.priority == levels[i] }
  require search.has(next), next.start.plan() == forced(choices, levels[tiers.size])
  require search.best.score.miss.is_zero(), search.best.picks.size < next.start.picks.size

  claim search.needs_only(tiers)

  prove every rival: Draft {
    if is_allowed(search.sheet, search.offers, rival.steps) and not search.beats(rival.steps) {
      any tier in tiers {
        is_at_priority(search.sheet.items, search.offers, rival.steps, tier.priority)
      }
    }
  } by {
    rival_has_a_priority(search.sheet, search.offers, choices, levels, rival.steps)
    if levels.find_where(
      level => is_at_priority(search.sheet.items, search.offers, rival.steps, level)
    ) is some(at) and at >= tiers.size {
      rival_has_forced(
        search.sheet,
        search.offers,
        choices,
        levels[tiers.size],
        rival.steps,
        levels[at],
      )
      no_repeats(search.sheet, next.start.plan())
      pigeonhole(next.start.plan(), correction => correction, rival.steps)
    }
  }
}

proof fn no_plan_is_longer(sheet: Sheet, offers: [Correction]) {
  claim every rival: Draft {
    if is_allowed(sheet, offers, rival.steps) {
      rival.steps.size <= min(offers.size, sheet.items.size)
    }
  } by {
    no_repeats(sheet, rival.steps)
    pigeonhole(rival.steps, correction => correction, offers)
  }
}

// The most effort that it takes to open a tier, to try one size in it, and to try one in them all.
spec fn opening_effort(offers: Int) -> Int { offers + offers * offers }

spec fn trying_effort(offers: Int, holds: Int) -> Int {
  opaque

  claim if offers >= 0 and holds >= 0 { result >= 0 }

  (offers + 1) * (holds + 3) + sets_of(offers)
}

spec fn size_effort(offers: Int, holds: Int) -> Int {
  opaque

  (offers + 1) * trying_effort(offers, holds)
}

proof fn effort_is_shared_out(offers: Int, holds: Int) {
  require offers >= 0, holds >= 0

  claim size_effort(offers, holds) >= 0
  claim (offers + 1) * opening_effort(offers) + offers * size_effort(offers, holds)
    <= enough_effort(offers, holds)
}

proof fn fewer_sets(few: Int, many: Int) {
  require few <= many

  claim sets_of(few) <= sets_of(many)
}

pub proof fn enough_for_fifteen(offers: Int, holds: Int) {
  require 0 <= offers <= 15, 0 <= holds <= 100

  claim enough_effort(offers, holds) <= 10_000_000

  fewer_sets(offers, 15)
}

proof fn one_size_is_affordable(offers: Int, holds: Int, tiers: Int, size: Int) {
  spec per_size = size_effort(offers, holds)

  require holds >= 0, 0 <= tiers <= offers + 1, 1 <= size <= offers

  claim tiers * trying_effort(offers, holds) <= per_size
  claim (offers + 1 - size) * per_size - per_size == (offers - size) * per_size >= 0
}

proof fn next_pick_fits(
  sheet: Sheet,
  offers: [Correction],
  choices: [Choice],
  picks: [Size],
  at: Int,
) {
  require are_all_choices(choices, sheet, offers), 0 <= at < picks.size, picks[at] < choices.size
  require is_workable(sheet, picked(offers, picks))

  claim choices[picks[at]].is_for(sheet, offers) and choices[picks[at]].step == picks[at]
  claim is_workable(sheet, picked(offers, picks[..at]) + [choices[picks[at]].correction])
}

// Without it, the plan would offload something of higher priority first.
proof fn lower_offload_is_needed(
  search: Search,
  choices: [Choice],
  picks: [Size],
  pick: Size,
  highest: Int?,
) {
  spec (sheet, offers) = (search.sheet, search.offers)

  require are_all_choices(choices, sheet, offers), pick < choices.size, picks.has(pick)
  require is_highest_offload(highest, choices, picks),
    choices[pick].priority is not none and choices[pick].priority != highest

  claim search.beats_all_without(picked(offers, picks), offers[pick])

  if highest is some(priority)
      and picks.first_where(other => offload_at(choices, other) == priority) is some(top) {
    (lower, higher) = (sheet.items[choices[pick].item], sheet.items[choices[top].item])
    prove lower.priority < higher.priority and picked(offers, picks).has(offers[top])
    prove every rest: Draft {
      not (is_all_but(rest.steps, picked(offers, picks), offers[pick])
        and takes_lowest_first(sheet.items, offers, rest.steps))
    } by {
      unfold takes_lowest_first(sheet.items, offers, rest.steps)
    }
  }
}

proof fn rest_may_combine(
  sheet: Sheet,
  offers: [Correction],
  choices: [Choice],
  picks: [Size],
  pick: Size,
  highest: Int?,
  reordered: [Correction],
  rest: [Correction],
) {
  spec plan = picked(offers, picks)

  require are_all_choices(choices, sheet, offers),
    pick < choices.size,
    every other in picks { other < choices.size }
  require may_combine(sheet, offers, plan),
    has_order(sheet, plan),
    is_highest_offload(highest, choices, picks)
  require choices[pick].priority is none or choices[pick].priority == highest
  require is_permutation(plan, reordered), reordered == rest + [offers[pick]]

  claim is_all_but(rest, plan, offers[pick]) and is_workable(sheet, reordered)
  claim takes_lowest_first(sheet.items, offers, rest) and is_untangled(sheet, rest)

  order_is_ignored(sheet, plan, reordered)
  one_more_is_workable(sheet, rest, offers[pick])
  prove every step in plan { step == offers[pick] or rest.has(step) }
  tangle_has_no_order(sheet, rest, plan)
  prove every item in sheet.items {
    if plan.has(:offload(item.name)) { highest is some(top) and item.priority <= top }
  } by {
    if picks.first_where(other => offers[other] == :offload(item.name)) is some(other) {
      prove offload_at(choices, other) == item.priority
    }
  }

  prove every item in sheet.items {
    if offers[pick] == :offload(item.name) { highest == item.priority }
  }

  unfold takes_lowest_first(sheet.items, offers, plan)
}

// The other steps cost the same in any order.
proof fn rest_is_beaten(search: Search, plan: [Correction], step: Correction, rest: [Correction]) {
  spec sheet = search.sheet

  require is_all_but(rest, plan, step), is_workable(sheet, rest), search.beats(rest)

  claim search.beats_all_without(plan, step)

  prove every other: Draft {
    if is_all_but(other.steps, plan, step) and is_allowed(sheet, search.offers, other.steps) {
      search.best.score.cost() <= cost_of(sheet, other.steps)
    }
  } by {
    no_repeats(sheet, other.steps)
    same_members(rest, other.steps)
    order_is_ignored(sheet, rest, other.steps)
    order_is_for_the_set(sheet, rest, other.steps)
    allowed_has_order(sheet, search.offers, other.steps)
  }
}

proof fn still_beats_all_without(
  earlier: Search,
  search: Search,
  plan: [Correction],
  steps: [Correction],
) {
  require search.follows(earlier), every step in steps { earlier.beats_all_without(plan, step) }

  claim every step in steps { search.beats_all_without(plan, step) }
}

// The other steps are fewer, so if they restored the balance they would beat the best.
proof fn unbeaten_is_lean(search: Search) {
  spec (sheet, offers) = (search.sheet, search.offers)
  spec plan = picked(offers, search.best.picks)

  require every step in plan { search.beats_all_without(plan, step) }

  claim search.is_lean()

  if search.best.score.miss.is_zero() {
    prove every step in plan { is_needed(sheet, offers, plan, step) } by {
      prove every rest: Draft {
        if is_all_but(rest.steps, plan, step) and is_allowed(sheet, offers, rest.steps) {
          not may_fly(sheet.aircraft, replayed(sheet.items, rest.steps))
        }
      } by {
        rest_is_shorter(sheet, plan, step, rest.steps)
        no_miss_may_fly(sheet.aircraft, replayed(sheet.items, rest.steps))
      }
    }
  }
}

proof fn rest_is_shorter(sheet: Sheet, plan: [Correction], step: Correction, rest: [Correction]) {
  require plan.has(step), is_all_but(rest, plan, step), is_workable(sheet, rest)

  claim rest.size < plan.size

  pigeonhole(rest, correction => correction, plan)
}

proof fn shortest_is_lean(search: Search, size: Int) {
  spec (sheet, offers) = (search.sheet, search.offers)
  spec plan = picked(offers, search.best.picks)

  require search.beats_all_below(size)

  claim if plan.size == size { search.is_lean() }

  if plan.size == size {
    prove every step in plan { search.beats_all_without(plan, step) } by {
      prove every rest: Draft {
        if is_all_but(rest.steps, plan, step) and is_allowed(sheet, offers, rest.steps) {
          search.best.score.cost() <= cost_of(sheet, rest.steps)
        }
      } by {
        rest_is_shorter(sheet, plan, step, rest.steps)
        allowed_has_order(sheet, offers, rest.steps)
      }
    }

    unbeaten_is_lean(search)
  }
}
