// Searches for the best set of steps: every set of one, then every set of two, and so on, until
// some set restores the balance. It skips the sets that can't beat the best so far.

import ./bounds { Reach }
import ./ranking { Best, Score }
import ./sheet { Miss, Sheet }
import ./steps { Load, Step, whole }
import ./tiers { Choice, Tier, choices_for, priorities }
import ./units { KgMm, Weight }

// Returns the best set's positions in `steps`, in no particular order. No two steps may be for the
// same correction.
pub fn best_steps(sheet: Sheet, steps: [Step]) -> Best {
  choices = choices_for(sheet, steps)
  tiers = priorities(choices).map(priority => Tier.new(sheet, choices, priority))
  var search = Search.new(sheet), reaches = tiers.map(Reach.new)
  for size in 1..=min(steps.size, sheet.items.size) {
    if search.best.score.miss.is_zero() { break }
    for at, tier in tiers {
      count = size - tier.forced.size
      if not 0 <= count <= tier.choices.size { continue }
      if reaches[at].depth() < count { reaches[at].deepen(tier) }
      search.start(tier)
      search.explore(tier, reaches[at], 0, count)
    }
  }

  search.best
}

// `picks` is the candidate that's being built, and `holds` is the load that it leaves.
type Search {
  sheet: read Sheet,
  outside_holds: Load,
  start_weight: Weight,
  picks: List<Size> = [],
  holds: List<Load> = [],
  is_handled: List<Bool>,
  best: Best,
}

fn Search.new(sheet: Sheet) -> Search {
  (weight, arm) = (sheet.aircraft.weight, sheet.aircraft.arm)
  Search {
    sheet,
    outside_holds: Load { weight: F64(weight), moment: F64(weight * arm) },
    start_weight: sheet.weight(),
    is_handled: List.filled(sheet.items.size, false),
    best: Best.new(sheet.miss()),
  }
}

fn Search.start(edit self, tier: Tier) {
  @picks = copy tier.forced
  @holds = copy tier.holds
  @is_handled.fill(false)
}

// Considers each way to add exactly `count` of the tier's choices, from position `first` on.
fn Search.explore(edit self, tier: Tier, reach: Reach, first: Size, count: Size) {
  claim terminates
  decreases count

  if count == 0 {
    score = @score()
    @best.consider(@picks, score)
    return
  }

  total = @total()
  for at in first..=tier.choices.size - count {
    choice = tier.choices[at]
    if not @can_add(choice) { continue }

    // The bound covers the choices after this one too.
    bound = Score {
      miss: reach.least_miss(@sheet.aircraft, tier, @holds, total, at, count),
      actions: @picks.size + count,
      offloaded_kg: @start_weight - whole(total.weight),
    }

    if bound >= @best.score { return }
    @add(choice)

    // allow(deep-input): it goes one level deep for each step of a plan.
    @explore(tier, reach, at + 1, count - 1)
    @take_back(choice)
  }
}

fn Search.can_add(self, choice: Choice) -> Bool {
  not @is_handled[choice.item] and not @is_handled[choice.partner]
}

fn Search.add(edit self, choice: Choice) {
  @picks.push(choice.step)
  @is_handled[choice.item] = true
  @is_handled[choice.partner] = true
  for hold, change in choice.effect { @holds[hold] += change }
}

// Undoes the latest `add`.
fn Search.take_back(edit self, choice: Choice) {
  _ = @picks.pop()
  @is_handled[choice.item] = false
  @is_handled[choice.partner] = false
  for hold, change in choice.effect { @holds[hold] -= change }
}

fn Search.total(self) -> Load {
  var total = @outside_holds
  for load in @holds { total += load }
  total
}

fn Search.score(self) -> Score {
  (aircraft, total) = (@sheet.aircraft, @total())
  var overload = 0
  for hold, load in @holds {
    overload += max(0, whole(load.weight) - aircraft.holds[hold].max_weight)
  }

  weight: Weight = whole(total.weight)
  moment: KgMm = whole(total.moment)
  miss = Miss {
    kg: aircraft.envelope.kg_outside(weight) + overload,
    mm: aircraft.envelope.mm_outside(weight, moment),
  }

  Score { miss, actions: @picks.size, offloaded_kg: @start_weight - weight }
}
