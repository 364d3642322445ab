part of search

spec fn Search.has(self, tier: Tier) -> Bool { tier.start.is_for(@sheet, @offers) }

// It's the same search, its best is no worse than it was, and it has gained no effort.
spec fn Search.follows(self, earlier: Search) -> Bool {
  identical(@sheet, earlier.sheet)
    and @offers == earlier.offers
    and @best.score.cost() <= earlier.best.score.cost()
    and @effort_left <= earlier.effort_left
}

// None of the candidates that have been considered is better than the best.
spec fn Search.keeps_the_best(self) -> Bool {
  every Best.consider(_, _, _, plan) returned _ { @best.score.cost() <= cost_of(@sheet, plan) }
}

// A tie counts, and steps that can't make room are no rival.
spec fn Search.beats(self, plan: [Correction]) -> Bool {
  @best.score.cost() <= cost_of(@sheet, plan) or not has_order(@sheet, plan)
}

// The tier's forced steps have been tried by themselves.
spec fn Search.has_opened(self, tier: Tier) -> Bool { @has(tier) and @beats(tier.start.plan()) }

// Any plan that's better than the best is in one of these tiers.
spec fn Search.needs_only(self, tiers: [Tier]) -> Bool {
  (every tier in tiers { @has_opened(tier) }) and every rival: Draft {
    if is_allowed(@sheet, @offers, rival.steps) and not @beats(rival.steps) {
      any tier in tiers {
        is_at_priority(@sheet.items, @offers, rival.steps, tier.priority)
      }
    }
  }
}

spec fn Search.beats_all_below(self, size: Int) -> Bool {
  every rival: Draft {
    if is_allowed(@sheet, @offers, rival.steps) and rival.steps.size < size { @beats(rival.steps) }
  }
}

spec fn Search.beats_all_of_size(self, size: Int) -> Bool {
  every rival: Draft {
    if is_allowed(@sheet, @offers, rival.steps) and rival.steps.size == size { @beats(rival.steps) }
  }
}

// The best beats each way to add `count` of the tier's choices to a plan, from position `first` on.
spec fn Search.beats_all_from(
  self,
  tier: Tier,
  plan: [Correction],
  first: Int,
  count: Int,
) -> Bool {
  every rival: Draft {
    rest = shared_with(tier.choices, first, rival.steps)
    if rest.size == count and is_workable(@sheet, plan + rest) { @beats(plan + rest) }
  }
}

// The same, for the ways that have a choice from before position `at`.
spec fn Search.beats_all_before(
  self,
  tier: Tier,
  plan: [Correction],
  first: Int,
  at: Int,
  count: Int,
) -> Bool {
  every rival: Draft {
    rest = shared_with(tier.choices, first, rival.steps)
    if rest.size == count and is_workable(@sheet, plan + rest) {
      @beats(plan + rest) or rest == shared_with(tier.choices, at, rival.steps)
    }
  }
}

spec fn are_reaches_for(reaches: [Reach], tiers: [Tier]) -> Bool {
  reaches.size == tiers.size and every at, tier in tiers { reaches[at].is_for(tier) }
}

// A choice is dealt with once it's found to handle an item twice, or all that can follow it has
// been explored.
proof fn one_more_choice(
  earlier: Search,
  search: Search,
  tier: Tier,
  plan: [Correction],
  first: Int,
  at: Int,
  count: Int,
) {
  require 0 <= at < tier.choices.size, search.follows(earlier)

  spec longer = plan + [tier.choices[at].correction]

  require earlier.effort_left < 0 or earlier.beats_all_before(tier, plan, first, at, count)
  require search.effort_left < 0
    or not is_workable(search.sheet, longer)
    or search.beats_all_from(tier, longer, at + 1, count - 1)
    or (search.has(tier) and is_hopeless(tier, longer, at + 1, count - 1))

  claim search.effort_left < 0 or search.beats_all_before(tier, plan, first, at + 1, count)
}

proof fn every_plan_has_order(sheet: Sheet, offers: [Correction]) {
  claim every rival: Draft {
    if is_allowed(sheet, offers, rival.steps) { has_order(sheet, rival.steps) }
  } by {
    allowed_has_order(sheet, offers, rival.steps)
  }
}

proof fn no_plan_adds_weight(sheet: Sheet) {
  claim every rival: Draft { cost_of(sheet, rival.steps).3 >= 0 } by {
    no_weight_is_added(sheet.items, [], rival.steps)
  }
}

proof fn the_rest_are_no_better(
  search: Search,
  tier: Tier,
  plan: [Correction],
  first: Int,
  at: Int,
  count: Int,
  bound: Miss,
) {
  require search.has(tier), search.beats_all_before(tier, plan, first, at, count)
  require is_least_miss(bound, tier, plan, at, count),
    search.best.score.cost()
      <= (bound.kg, bound.mm, plan.size + count, cost_of(search.sheet, plan).3)

  claim search.beats_all_from(tier, plan, first, count)

  prove every rival: Draft {
    cost_of(search.sheet, plan).3
      <= cost_of(search.sheet, plan + shared_with(tier.choices, at, rival.steps)).3
  } by {
    no_weight_is_added(search.sheet.items, plan, shared_with(tier.choices, at, rival.steps))
  }
}

proof fn tiers_hold_every_plan(search: Search, tiers: [Tier], size: Int) {
  require search.needs_only(tiers)
  require every tier in tiers {
    search.beats_all_from(tier, tier.start.plan(), 0, size - tier.start.picks.size)
  }

  claim search.beats_all_of_size(size)

  prove every rival: Draft {
    if is_allowed(search.sheet, search.offers, rival.steps) and rival.steps.size == size {
      search.beats(rival.steps)
    }
  } by {
    if tiers.first_where(
      tier => is_at_priority(search.sheet.items, search.offers, rival.steps, tier.priority)
    ) is some(tier) {
      rival_in_tier(tier, rival.steps)
    }
  }
}

proof fn these_are_all_the_tiers(search: Search, choices: [Choice], levels: [Int], tiers: [Tier]) {
  require are_all_choices(choices, search.sheet, search.offers), are_priorities_of(levels, choices)
  require tiers.size == levels.size,
    every i, tier in tiers { search.has_opened(tier) and tier.priority == levels[i] }

  claim search.needs_only(tiers)

  prove every rival: Draft {
    if is_allowed(search.sheet, search.offers, rival.steps) {
      any tier in tiers {
        is_at_priority(search.sheet.items, search.offers, rival.steps, tier.priority)
      }
    }
  } by {
    rival_has_a_priority(search.sheet, search.offers, choices, levels, rival.steps)
  }
}

// Once a tier forces more steps than a plan that works, so does each tier above it.
proof fn higher_tiers_are_longer(
  search: Search,
  choices: [Choice],
  levels: [Int],
  tiers: [Tier],
  next: Tier,
) {
  require are_all_choices(choices, search.sheet, search.offers), are_priorities_of(levels, choices)
  require tiers.size < levels.size,
    every i, tier in tiers { search.has_opened(tier) and tier.priority == levels[i] }
  require search.has(next), next.start.plan() == forced(choices, levels[tiers.size])
  require search.best.score.miss.is_zero(), search.best.picks.size < next.start.picks.size

  claim search.needs_only(tiers)

  prove every rival: Draft {
    if is_allowed(search.sheet, search.offers, rival.steps) and not search.beats(rival.steps) {
      any tier in tiers {
        is_at_priority(search.sheet.items, search.offers, rival.steps, tier.priority)
      }
    }
  } by {
    rival_has_a_priority(search.sheet, search.offers, choices, levels, rival.steps)
    if levels.find_where(
      level => is_at_priority(search.sheet.items, search.offers, rival.steps, level)
    ) is some(at) and at >= tiers.size {
      rival_has_forced(
        search.sheet,
        search.offers,
        choices,
        levels[tiers.size],
        rival.steps,
        levels[at],
      )
      no_repeats(search.sheet, next.start.plan())
      pigeonhole(next.start.plan(), correction => correction, rival.steps)
    }
  }
}

proof fn no_plan_is_longer(sheet: Sheet, offers: [Correction]) {
  claim every rival: Draft {
    if is_allowed(sheet, offers, rival.steps) {
      rival.steps.size <= min(offers.size, sheet.items.size)
    }
  } by {
    no_repeats(sheet, rival.steps)
    pigeonhole(rival.steps, correction => correction, offers)
  }
}

// The most effort that it takes to open a tier, to try one size in it, and to try one in them all.
spec fn opening_effort(offers: Int) -> Int { offers + offers * offers }

spec fn trying_effort(offers: Int, holds: Int) -> Int {
  opaque

  claim if offers >= 0 and holds >= 0 { result >= 0 }

  (offers + 1) * (holds + 3) + sets_of(offers)
}

spec fn size_effort(offers: Int, holds: Int) -> Int {
  opaque

  (offers + 1) * trying_effort(offers, holds)
}

proof fn effort_is_shared_out(offers: Int, holds: Int) {
  require offers >= 0, holds >= 0

  claim size_effort(offers, holds) >= 0
  claim (offers + 1) * opening_effort(offers) + offers * size_effort(offers, holds)
    <= enough_effort(offers, holds)
}

proof fn fewer_sets(few: Int, many: Int) {
  require few <= many

  claim sets_of(few) <= sets_of(many)
}

pub proof fn enough_for_fifteen(offers: Int, holds: Int) {
  require 0 <= offers <= 15, 0 <= holds <= 100

  claim enough_effort(offers, holds) <= 10_000_000

  fewer_sets(offers, 15)
}

proof fn one_size_is_affordable(offers: Int, holds: Int, tiers: Int, size: Int) {
  spec per_size = size_effort(offers, holds)

  require holds >= 0, 0 <= tiers <= offers + 1, 1 <= size <= offers

  claim tiers * trying_effort(offers, holds) <= per_size
  claim (offers + 1 - size) * per_size - per_size == (offers - size) * per_size >= 0
}
