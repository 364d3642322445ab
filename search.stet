// Searches for the best set of steps: every set of one, then every set of two, and so on, until
// some set restores the balance. It skips the sets that can't beat the best so far.
//
// That can still take exponential time, so the effort is limited. A greedy pass goes first, to have
// a good answer in hand if the effort runs out.

import ./bounds { Reach }
import ./ranking { Best, Score }
import ./sheet { Miss, Sheet }
import ./steps { Load, Step, load_outside_holds, whole }
import ./tiers { Choice, Tier, choices_for, priorities }
import ./units { KgMm, Weight }

// The best set's picks are positions in the list of steps, in no particular order. If `is_settled`,
// no set comes closer, and none comes as close with fewer steps.
pub data Proposal { best: Best, is_settled: Bool }

// No two steps may be for the same correction. One unit of effort is spent on each look at a step.
pub fn propose(sheet: Sheet, steps: [Step], effort: Size) -> Proposal {
  var search = Search.new(sheet, effort)
  if search.is_balanced() { return Proposal { best: search.best, is_settled: true } }

  choices = choices_for(sheet, steps)
  var tiers = List<Tier>()
  for priority in priorities(choices) {
    if not search.spend(choices.size) { return Proposal { best: search.best, is_settled: false } }
    tier = Tier.new(sheet, choices, priority)
    if search.is_balanced() and tier.forced.size > search.best.picks.size { break }
    search.descend(tier)
    tiers.push(tier)
  }

  var reaches = tiers.map(Reach.new)
  for size in 1..=min(steps.size, sheet.items.size) {
    search.try_size(tiers, edit reaches, size)

    // At the size of the best plan, all that's left to look for is one that offloads less.
    if search.is_balanced() and search.best.picks.size <= size { break }
    if search.is_spent() { return Proposal { best: search.best, is_settled: false } }
  }

  Proposal { best: search.best, is_settled: true }
}

// `picks` is the candidate that's being built, and `holds` is the load that it leaves.
type Search {
  sheet: read Sheet,
  outside_holds: Load,
  start_weight: Weight,
  picks: List<Size> = [],
  holds: List<Load> = [],
  is_handled: List<Bool>,
  best: Best,
  effort_left: Int,
}

fn Search.new(sheet: Sheet, effort: Size) -> Search {
  Search {
    sheet,
    outside_holds: load_outside_holds(sheet),
    start_weight: sheet.weight(),
    is_handled: List.filled(sheet.items.size, false),
    best: Best.new(sheet.miss()),
    effort_left: effort,
  }
}

fn Search.is_balanced(self) -> Bool { @best.score.miss.is_zero() }

// Whether some work was left undone for lack of effort.
fn Search.is_spent(self) -> Bool { @effort_left < 0 }

// Returns false if the work can't be afforded.
fn Search.spend(edit self, effort: Size) -> Bool {
  @effort_left -= effort
  not @is_spent()
}

fn Search.start(edit self, tier: Tier) {
  @picks = copy tier.forced
  @holds = copy tier.holds
  @is_handled.fill(false)
}

// Keeps adding whichever choice helps most, for as long as one helps.
fn Search.descend(edit self, tier: Tier) {
  @start(tier)
  var score = @consider()
  for _ in 0..tier.choices.size {
    if score.miss.is_zero() or not @spend(tier.choices.size) { return }
    var winner: Size? = none
    for at, choice in tier.choices {
      if not @can_add(choice) { continue }
      @add(choice)
      tried = @consider()
      @take_back(choice)
      if tried < score {
        score = tried
        winner = at
      }
    }

    @add(tier.choices[winner else return])
  }
}

// Considers every set of exactly this size that could beat the best.
fn Search.try_size(edit self, tiers: [Tier], edit reaches: List<Reach>, size: Size) {
  for at, tier in tiers {
    count = size - tier.forced.size
    if not 1 <= count <= tier.choices.size { continue }

    // The table's new row is paid for, so that the effort limits memory as well as time.
    if not @spend(reaches[at].row_size()) { return }
    reaches[at].deepen(tier)
    @start(tier)
    @explore(tier, reaches[at], 0, count)
  }
}

// Considers each way to add exactly `count` of the tier's choices, from position `first` on.
fn Search.explore(edit self, tier: Tier, reach: Reach, first: Size, count: Size) {
  claim terminates
  decreases count

  if count == 0 {
    _ = @consider()
    return
  }

  total = @total()
  for at in first..=tier.choices.size - count {
    if not @spend(1) { return }
    choice = tier.choices[at]
    if not @can_add(choice) { continue }

    // The bound covers the choices after this one too.
    bound = Score {
      miss: reach.least_miss(@sheet.aircraft, tier, @holds, total, at, count),
      actions: @picks.size + count,
      offloaded_kg: @start_weight - whole(total.weight),
    }

    if bound >= @best.score { return }
    @add(choice)

    // allow(deep-input): it goes one level deep for each step of a plan.
    @explore(tier, reach, at + 1, count - 1)
    @take_back(choice)
  }
}

fn Search.can_add(self, choice: Choice) -> Bool {
  not @is_handled[choice.item] and not @is_handled[choice.partner]
}

fn Search.add(edit self, choice: Choice) {
  @picks.push(choice.step)
  @is_handled[choice.item] = true
  @is_handled[choice.partner] = true
  for hold, change in choice.effect { @holds[hold] += change }
}

// Undoes the latest `add`.
fn Search.take_back(edit self, choice: Choice) {
  _ = @picks.pop()
  @is_handled[choice.item] = false
  @is_handled[choice.partner] = false
  for hold, change in choice.effect { @holds[hold] -= change }
}

fn Search.total(self) -> Load {
  var total = @outside_holds
  for load in @holds { total += load }
  total
}

// Scores the candidate, and keeps it if it's the best so far.
fn Search.consider(edit self) -> Score {
  (aircraft, total) = (@sheet.aircraft, @total())
  var overload = 0
  for hold, load in @holds {
    overload += max(0, whole(load.weight) - aircraft.holds[hold].max_weight)
  }

  weight: Weight = whole(total.weight)
  moment: KgMm = whole(total.moment)
  miss = Miss {
    kg: aircraft.envelope.kg_outside(weight) + overload,
    mm: aircraft.envelope.mm_outside(weight, moment),
  }

  score = Score { miss, actions: @picks.size, offloaded_kg: @start_weight - weight }
  @best.consider(@picks, score)
  score
}
