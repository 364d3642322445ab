// Searches for the best set of steps: every set of one, then every set of two, and so on, until
// some set restores the balance. It skips the sets that can't beat the best so far.
//
// That can still take exponential time, so the effort is limited. A greedy pass goes first, to have
// a good answer in hand if the effort runs out, and the steps that it didn't need are then dropped.

import ./bounds { Reach, is_least_miss }
import ./candidates { Candidate, Choice, choices_for, picked }
import ./orders {
  allowed_has_order, has_order, is_untangled, order_is_for_the_set, tangle_has_no_order,
}
import ./ranking { Best, Score }
import ./room { can_make_room, has_missed_exit, is_dead_end, is_hopeless, needs_for, would_tangle }
import ./rules {
  Cost, Draft, cost_of, is_all_but, is_allowed, is_lean, is_least_cost, is_needed, is_workable,
  lean_in_any_order, lowest_first_in_any_order, may_combine, no_repeats, no_weight_is_added,
  one_more_is_workable, order_is_ignored, replayed, takes_lowest_first,
}
import ./sheet { Correction, Miss, Sheet, may_fly, no_miss_may_fly }
import ./steps { Step, are_offers_for, corrections_in }
import ./tiers {
  Tier, are_all_choices, are_priorities_of, choice_stays_in_tier, forced, is_at_priority,
  priorities, rival_has_a_priority, rival_has_forced, rival_in_tier, same_members, shared_with,
}

part proofs/search

// The best set of steps that was found, in the order of the offers, with its score. No plan scores
// less than `floor`, which is that same score if the search finished.
pub data Proposal { steps: List<Step>, score: Score, floor: Score }

pub fn Proposal.is_shortest(self) -> Bool { @score <= @floor }

// One unit of effort is spent on each look at a step.
pub fn propose(sheet: Sheet, steps: [Step], effort: Size) -> Proposal {
  proved require are_offers_for(steps, sheet)

  claim result.is_for(sheet, corrections_in(steps))
  claim is_least_considered(result.score.cost(), sheet)
  claim is_least_cost(result.floor.cost(), sheet, corrections_in(steps))
  claim if effort >= enough_effort(steps.size, sheet.aircraft.holds.size) { result.is_shortest() }

  spec n = steps.size
  spec per_size = size_effort(n, sheet.aircraft.holds.size)
  spec is_enough = effort >= enough_effort(n, sheet.aircraft.holds.size)
  proof effort_is_shared_out(n, sheet.aircraft.holds.size)
  proof every_plan_has_order(sheet, corrections_in(steps))
  proof no_plan_adds_weight(sheet)
  var search = Search.new(sheet, steps, effort)
  prove search.is_lean()
  if search.is_balanced() { return search.proposal(steps) }

  prove n * per_size >= 0
  choices = choices_for(sheet, steps)
  needs = needs_for(sheet, steps, choices)
  tiers = search.open_tiers(Candidate.new(sheet, steps, needs), choices)
    else return search.proposal(steps).cut_short(at_size: 0)
  var reaches = tiers.map(Reach.new)
  for size in 1..min(steps.size, sheet.items.size) + 1 {
    invariant search.keeps_the_best() and search.needs_only(tiers) and search.beats_all_below(size)
    invariant search.is_lean()
    invariant if is_enough { search.effort_left >= (n + 1 - size) * per_size }

    proof one_size_is_affordable(n, sheet.aircraft.holds.size, tiers.size, size)
    search.try_size(tiers, edit reaches, size)
    proof shortest_is_lean(search, size)
    if search.is_spent() { return search.proposal(steps).cut_short(at_size: size) }
    if search.is_balanced() and search.best.picks.size <= size { return search.proposal(steps) }
  }

  proof no_plan_is_longer(sheet, corrections_in(steps))
  search.proposal(steps)
}

type Search { sheet: read Sheet, offers: ProofOnly<List<Correction>>, best: Best, effort_left: Int }
  claim is_rightly_scored(@best, @sheet, @offers)

fn Search.new(sheet: Sheet, steps: [Step], effort: Size) -> Search {
  claim identical(result.sheet, sheet) and result.offers == corrections_in(steps)
  claim result.effort_left == effort and result.best.picks.is_empty()

  Search {
    sheet,
    offers: proof_only(corrections_in(steps)),
    best: Best.new(sheet.miss()),
    effort_left: effort,
  }
}

// The best so far, with the floor that it has if the search is finished.
fn Search.proposal(self, steps: [Step]) -> Proposal {
  proved require are_offers_for(steps, @sheet), @offers == corrections_in(steps)
  proved require @is_lean(), @best.score.cost() <= cost_of(@sheet, [])

  claim result.is_for(@sheet, @offers) and result.score == result.floor == @best.score

  picks = @best.picks.sorted()
  proposal = Proposal {
    steps: picks.map(pick => steps[pick]),
    score: @best.score,
    floor: @best.score,
  }

  proof best_is_proposed(self, steps, picks, proposal)
  proposal
}

// Every smaller set has been ruled out, so at best another of this size would offload nothing.
fn Proposal.cut_short(take self, at_size: Size) -> Proposal {
  hope = Score { miss: Miss { kg: 0, mm: 0 }, actions: at_size, offloaded_kg: 0 }
  Proposal { ..self, floor: if hope < @score { hope } else { @score } }
}

fn Search.is_balanced(self) -> Bool { @best.score.miss.is_zero() }

// Whether some work was left undone for lack of effort.
fn Search.is_spent(self) -> Bool { @effort_left < 0 }

// Returns false if the work can't be afforded.
fn Search.spend(edit self, effort: Size) -> Bool {
  @effort_left -= effort
  not @is_spent()
}

// Makes the tiers that could hold the best plan, with a greedy pass over each. Returns none if the
// effort runs out first.
fn Search.open_tiers(edit self, nothing: Candidate, choices: [Choice]) -> List<Tier>? {
  from nothing, choices

  proved require nothing.is_for(@sheet, @offers), nothing.picks.is_empty()
  proved require are_all_choices(choices, @sheet, @offers), @is_lean()

  claim @follows(old self) and @keeps_the_best() and @is_lean()
  claim if result is some(tiers) {
    @needs_only(tiers) and tiers.size <= choices.size + 1
  } else {
    @is_spent()
  }

  claim old @effort_left - @effort_left <= (choices.size + 1) * opening_effort(choices.size)

  levels = priorities(choices)
  var tiers = List<Tier>()
  for at, priority in levels {
    invariant @follows(old self) and @keeps_the_best() and @is_lean() and tiers.size == at
    invariant every i, tier in tiers { @has_opened(tier) and tier.priority == levels[i] }
    invariant old @effort_left - @effort_left <= at * opening_effort(choices.size)

    if not @spend(choices.size) { return none }
    tier = Tier.new(nothing, choices, priority)
    if @is_balanced() and tier.start.picks.size > @best.picks.size {
      proof higher_tiers_are_longer(self, choices, levels, tiers, tier)
      return tiers
    }

    @descend(tier)
    @drop_spare_steps(nothing, choices)
    tiers.push(tier)
  }

  proof these_are_all_the_tiers(self, choices, levels, tiers)
  tiers
}

// Keeps adding whichever choice helps most and has room, for as long as one helps.
fn Search.descend(edit self, tier: Tier) {
  proved require @has(tier)

  claim @follows(old self) and @keeps_the_best() and @has_opened(tier)
  claim old @effort_left - @effort_left <= @offers.size * @offers.size

  var candidate = copy tier.start
  var score = @consider(candidate)
  for _pass in 0..tier.choices.size {
    invariant old @effort_left - @effort_left <= _pass * @offers.size

    if score.miss.is_zero() or not @spend(tier.choices.size) { return }
    var winner: Size? = none
    spec picks = candidate.picks
    for at, choice in tier.choices {
      invariant tier.has(candidate) and candidate.picks == picks
      invariant if winner is some(i) {
        i < at
          and is_workable(candidate.sheet, candidate.plan() + [tier.choices[i].correction])
          and is_untangled(candidate.sheet, candidate.plan() + [tier.choices[i].correction])
      }

      if not candidate.can_add(choice) or would_tangle(candidate, choice) { continue }
      proof choice_stays_in_tier(tier, candidate.plan(), choice)
      candidate.add(choice)
      tried = @consider(candidate)
      if tried < score and can_make_room(candidate) {
        score = tried
        winner = at
      }

      candidate.take_back(choice)
    }

    choice = tier.choices[winner else return]
    candidate.add(choice)
  }
}

// If the best restores the balance, leaves steps out of it for as long as the rest still do. This
// isn't paid for, since it has to be done however little effort is left. It takes a look at each
// step of the plan, and another for each that's dropped.
fn Search.drop_spare_steps(edit self, nothing: Candidate, choices: [Choice]) {
  proved require nothing.is_for(@sheet, @offers), nothing.picks.is_empty()
  proved require are_all_choices(choices, @sheet, @offers)

  claim @follows(old self) and @keeps_the_best() and @is_lean()
  claim @effort_left == old @effort_left

  while @is_balanced() {
    picks = copy @best.picks
    @try_without_each(nothing, choices, picks)
    proof if @best.picks == picks { unbeaten_is_lean(self) }
    if @best.picks == picks { return }
  }
}

fn with_picks(nothing: Candidate, choices: [Choice], picks: [Size]) -> Candidate {
  proved require nothing.picks.is_empty(), are_all_choices(choices, nothing.sheet, nothing.offers)
  proved require every pick in picks { pick < choices.size }
  proved require is_workable(nothing.sheet, picked(nothing.offers, picks))

  claim result.is_for(nothing.sheet, nothing.offers) and result.picks == picks

  var candidate = copy nothing
  for at, pick in picks {
    invariant candidate.is_for(nothing.sheet, nothing.offers) and candidate.picks == picks[..at]

    proof next_pick_fits(nothing.sheet, nothing.offers, choices, picks, at)
    candidate.add(choices[pick])
  }

  candidate
}

// Considers these picks without each in turn, where that keeps the priority rule.
fn Search.try_without_each(edit self, nothing: Candidate, choices: [Choice], picks: [Size]) {
  spec plan = picked(nothing.offers, picks)

  proved require nothing.is_for(@sheet, @offers), nothing.picks.is_empty()
  proved require are_all_choices(choices, @sheet, @offers),
    every pick in picks { pick < choices.size }
  proved require may_combine(@sheet, @offers, plan), has_order(@sheet, plan)

  claim @follows(old self) and @keeps_the_best() and @effort_left == old @effort_left
  claim every step in plan { @beats_all_without(plan, step) }

  var candidate = with_picks(nothing, choices, picks)
  highest = highest_offload(choices, picks)
  for at, pick in picks {
    invariant candidate.is_for(@sheet, @offers) and candidate.picks == picks

    // The plan has been tried without each of the earlier steps.
    invariant every step in plan[..at] { @beats_all_without(plan, step) }

    spec earlier = self
    choice = choices[pick]
    if choice.priority is not none and choice.priority != highest {
      proof lower_offload_is_needed(self, choices, picks, pick, highest)
      continue
    }

    candidate.swap_with_last(at)
    spec reordered = candidate.plan()
    candidate.take_back(choice)
    proof rest_may_combine(
      @sheet,
      @offers,
      choices,
      picks,
      pick,
      highest,
      reordered,
      candidate.plan(),
    )
    _ = @consider(candidate)
    proof rest_is_beaten(self, plan, choice.correction, candidate.plan())
    proof still_beats_all_without(earlier, self, plan, plan[..at])
    candidate.add(choice)
    candidate.swap_with_last(at)
  }
}

// The highest priority that these picks offload.
fn highest_offload(choices: [Choice], picks: [Size]) -> Int? {
  claim is_highest_offload(result, choices, picks)

  picks.filter_map(pick => choices[pick].priority).max()
}

// Considers every set of exactly this size that could beat the best.
fn Search.try_size(edit self, tiers: [Tier], edit reaches: List<Reach>, size: Size) {
  from tiers

  proved require @needs_only(tiers), are_reaches_for(reaches, tiers)

  claim @follows(old self) and @keeps_the_best() and are_reaches_for(reaches, tiers)
  claim @best.picks == old @best.picks or @best.picks.size == size
  claim @needs_only(tiers) and (@is_spent() or @beats_all_of_size(size))
  claim old @effort_left - @effort_left
    <= tiers.size * trying_effort(@offers.size, @sheet.aircraft.holds.size)

  for at, tier in tiers {
    // The tiers so far have been tried in full.
    invariant @is_spent() or every done in tiers[..at] {
      @beats_all_from(done, done.start.plan(), 0, size - done.start.picks.size)
    }

    // Each took no more than its share of the effort.
    invariant old @effort_left - @effort_left
      <= at * trying_effort(@offers.size, @sheet.aircraft.holds.size)

    @try_tier(tier, edit reaches[at], size - tier.start.picks.size)
  }

  proof if not @is_spent() { tiers_hold_every_plan(self, tiers, size) }
}

// Considers every way to add exactly `count` of the tier's choices that could beat the best.
fn Search.try_tier(edit self, tier: Tier, edit reach: Reach, count: Int) {
  from tier

  proved require @has_opened(tier), reach.is_for(tier)

  claim @follows(old self) and @keeps_the_best() and reach.is_for(tier)
  claim @best.picks == old @best.picks or @best.picks.size == tier.start.picks.size + count
  claim @is_spent() or @beats_all_from(tier, tier.start.plan(), 0, count)
  claim old @effort_left - @effort_left <= trying_effort(@offers.size, @sheet.aircraft.holds.size)

  if not 1 <= count <= tier.choices.size { return }

  prove reach.row_effort(tier) + sets_of(tier.choices.size)
      <= trying_effort(@offers.size, @sheet.aircraft.holds.size) by {
    fewer_sets(tier.choices.size, @offers.size)
  }

  // The table's new row is paid for, so that the effort limits memory as well as time.
  if not @spend(reach.row_effort(tier)) { return }
  reach.deepen(tier)
  var candidate = copy tier.start
  @explore(edit candidate, tier, reach, 0, count)
}

// Considers each way to add exactly `count` of the tier's choices, from index `first` on, that
// could meet the candidate's demands for room.
fn Search.explore(
  edit self,
  edit candidate: Candidate,
  tier: Tier,
  reach: Reach,
  first: Size,
  count: Size,
) {
  spec plan = (old candidate).plan()

  proved require @has(tier), tier.has(candidate), reach.is_for(tier)
  proved require is_untangled(@sheet, candidate.plan())

  claim @follows(old self) and @keeps_the_best()
  claim tier.has(candidate) and candidate.picks == old candidate.picks
  claim @best.picks == old @best.picks or @best.picks.size == candidate.picks.size + count
  claim @is_spent() or @beats_all_from(tier, plan, first, count)
  claim old @effort_left - @effort_left < sets_of(tier.choices.size - first)
  claim terminates
  decreases count

  if count == 0 {
    _ = @consider(candidate)
    return
  }

  total = candidate.total()
  offloaded_kg = candidate.offloaded_kg(total)
  for at in first..tier.choices.size - count + 1 {
    invariant @follows(old self) and @keeps_the_best()
    invariant tier.has(candidate) and candidate.picks == old candidate.picks
    invariant @best.picks == old @best.picks or @best.picks.size == candidate.picks.size + count
    invariant @is_spent() or @beats_all_before(tier, plan, first, at, count)
    invariant old @effort_left - @effort_left
      <= sets_of(tier.choices.size - first) - sets_of(tier.choices.size - at)

    if has_missed_exit(candidate, tier, at) { return }

    if not @spend(1) { return }
    choice = tier.choices[at]
    spec earlier = self
    if not candidate.can_add(choice) {
      proof one_more_choice(earlier, self, tier, plan, first, at, count)
      continue
    }

    // The bound covers the choices after this one too.
    bound = Score {
      miss: reach.least_miss(tier, candidate, total, at, count),
      actions: candidate.picks.size + count,
      offloaded_kg,
    }

    if bound >= @best.score {
      proof the_rest_are_no_better(self, tier, plan, first, at, count, bound.miss)
      return
    }

    if is_dead_end(candidate, tier, at, count - 1) {
      proof one_more_choice(earlier, self, tier, plan, first, at, count)
      continue
    }

    proof choice_stays_in_tier(tier, candidate.plan(), choice)
    candidate.add(choice)

    // allow(deep-input): it goes one level deep for each step of a plan.
    @explore(edit candidate, tier, reach, at + 1, count - 1)
    candidate.take_back(choice)
    proof one_more_choice(earlier, self, tier, plan, first, at, count)
  }
}

// Scores the candidate, and keeps it if it's the best so far that has room. Every candidate is
// scored here, so to the claims, the calls of this are the record of what the search considered.
fn Search.consider(edit self, candidate: Candidate) -> Score {
  proved require candidate.is_for(@sheet, @offers),
    takes_lowest_first(@sheet.items, @offers, candidate.plan()),
    is_untangled(@sheet, candidate.plan())

  claim @follows(old self) and @keeps_the_best()
  claim @beats(candidate.plan()) and @effort_left == old @effort_left
  claim @best.picks == old @best.picks or @best.picks == candidate.picks

  score = candidate.score()
  if can_make_room(candidate) { @best.keep_if_better(candidate.picks, score) }
  score
}

// In some order its steps are an allowed plan from these offers. That plan has its score, is no
// worse than doing nothing, and has no step to spare if it restores the balance.
pub spec fn Proposal.is_for(self, sheet: Sheet, offers: [Correction]) -> Bool {
  plan = corrections_in(@steps)
  (every step in @steps { step.is_true_to(sheet) })
    and may_combine(sheet, offers, plan)
    and has_order(sheet, plan)
    and @score.cost() == cost_of(sheet, plan) <= cost_of(sheet, [])
    and is_lean(sheet, offers, plan)
}

// In some order it's an allowed plan, and it has that plan's score.
spec fn is_rightly_scored(best: Best, sheet: Sheet, offers: [Correction]) -> Bool {
  plan = picked(offers, best.picks)
  (every pick in best.picks { pick < offers.size })
    and may_combine(sheet, offers, plan)
    and has_order(sheet, plan)
    and best.score.cost() == cost_of(sheet, plan)
}

// No candidate that has been considered in this call costs less, unless it has no order with room,
// and so isn't a plan.
pub spec fn is_least_considered(cost: Cost, sheet: Sheet) -> Bool {
  every Search.consider(_, candidate) returned _ {
    cost <= cost_of(sheet, candidate.plan()) or not has_order(sheet, candidate.plan())
  }
}

// With this much effort the search always finishes, since it could look at every set of the offers
// for each tier and each size. Nearly every load takes far less.
pub spec fn enough_effort(offers: Int, holds: Int) -> Int {
  opaque

  (offers + 1) * (offers + 1) * (sets_of(offers) + (offers + 1) * (holds + 4))
}

// Two to the power of this.
spec fn sets_of(count: Int) -> Int {
  claim result >= 1

  if count <= 0 { 1 } else { 2 * sets_of(count - 1) }
}
