// Searches for the best set of steps: every set of one, then every set of two, and so on, until
// some set restores the balance. It skips the sets that can't beat the best so far.
//
// That can still take exponential time, so the effort is limited. A greedy pass goes first, to have
// a good answer in hand if the effort runs out.

import ./bounds { Reach }
import ./candidates { Candidate, choices_for, picked }
import ./ranking { Best, Score }
import ./rules { cost_of, is_allowed, is_workable, takes_lowest_first }
import ./sheet { Correction, Sheet }
import ./steps { Step, are_offers_for, corrections_in }
import ./tiers { Tier, choice_stays_in_tier, priorities }

// The best set's picks are positions in the list of steps, in no particular order. If `is_settled`,
// no set comes closer, and none comes as close with fewer steps.
pub data Proposal { best: Best, is_settled: Bool }

// One unit of effort is spent on each look at a step.
pub fn propose(sheet: Sheet, steps: [Step], effort: Size) -> Proposal {
  proved require are_offers_for(steps, sheet)

  claim is_rightly_scored(result.best, sheet, corrections_in(steps))
  claim result.best.score.cost() <= cost_of(sheet, [])
  claim every Best.consider(_, picks, _) returned _ {
    result.best.score.cost() <= cost_of(sheet, picked(corrections_in(steps), picks))
  }

  var search = Search.new(sheet, steps, effort)
  if search.is_balanced() { return Proposal { best: search.best, is_settled: true } }

  (nothing, choices) = (Candidate.new(sheet, steps), choices_for(sheet, steps))
  var tiers = List<Tier>()
  for priority in priorities(choices) {
    invariant every tier in tiers { search.has(tier) }
    invariant search.keeps_the_best()

    if not search.spend(choices.size) { return Proposal { best: search.best, is_settled: false } }
    tier = Tier.new(nothing, choices, priority)
    if search.is_balanced() and tier.start.picks.size > search.best.picks.size { break }
    search.descend(tier)
    tiers.push(tier)
  }

  var reaches = tiers.map(Reach.new)
  for size in 1..=min(steps.size, sheet.items.size) {
    invariant search.keeps_the_best()

    search.try_size(tiers, edit reaches, size)

    // At the size of the best plan, all that's left to look for is one that offloads less.
    if search.is_balanced() and search.best.picks.size <= size { break }
    if search.is_spent() { return Proposal { best: search.best, is_settled: false } }
  }

  Proposal { best: search.best, is_settled: true }
}

type Search { sheet: read Sheet, offers: ProofOnly<List<Correction>>, best: Best, effort_left: Int }
  claim is_rightly_scored(@best, @sheet, @offers)

fn Search.new(sheet: Sheet, steps: [Step], effort: Size) -> Search {
  claim identical(result.sheet, sheet) and result.offers == corrections_in(steps)

  Search {
    sheet,
    offers: proof_only(corrections_in(steps)),
    best: Best.new(sheet.miss()),
    effort_left: effort,
  }
}

fn Search.is_balanced(self) -> Bool { @best.score.miss.is_zero() }

// Whether some work was left undone for lack of effort.
fn Search.is_spent(self) -> Bool { @effort_left < 0 }

// Returns false if the work can't be afforded.
fn Search.spend(edit self, effort: Size) -> Bool {
  @effort_left -= effort
  not @is_spent()
}

// Keeps adding whichever choice helps most, for as long as one helps.
fn Search.descend(edit self, tier: Tier) {
  proved require @has(tier)

  claim @follows(old self) and @keeps_the_best()

  var candidate = copy tier.start
  var score = @consider(candidate)
  for _ in 0..tier.choices.size {
    invariant @follows(old self) and @keeps_the_best() and tier.has(candidate)

    if score.miss.is_zero() or not @spend(tier.choices.size) { return }
    var winner: Size? = none
    spec picks = candidate.picks
    for at, choice in tier.choices {
      invariant @follows(old self)
        and @keeps_the_best()
        and tier.has(candidate)
        and candidate.picks == picks
      invariant if winner is some(i) {
        i < at and is_workable(candidate.sheet, candidate.plan() + [tier.choices[i].correction])
      }

      if not candidate.can_add(choice) { continue }
      proof choice_stays_in_tier(tier, candidate.plan(), choice)
      candidate.add(choice)
      tried = @consider(candidate)
      candidate.take_back(choice)
      if tried < score {
        score = tried
        winner = at
      }
    }

    choice = tier.choices[winner else return]
    proof choice_stays_in_tier(tier, candidate.plan(), choice)
    candidate.add(choice)
  }
}

// Considers every set of exactly this size that could beat the best.
fn Search.try_size(edit self, tiers: [Tier], edit reaches: List<Reach>, size: Size) {
  from tiers

  proved require every tier in tiers { @has(tier) }, are_reaches_for(reaches, tiers)

  claim are_reaches_for(reaches, tiers)

  claim @follows(old self) and @keeps_the_best()

  for at, tier in tiers {
    invariant are_reaches_for(reaches, tiers)
    invariant @follows(old self) and @keeps_the_best()

    count = size - tier.start.picks.size
    if not 1 <= count <= tier.choices.size { continue }

    // The table's new row is paid for, so that the effort limits memory as well as time.
    if not @spend(reaches[at].row_size()) { return }
    reaches[at].deepen(tier)
    var candidate = copy tier.start
    @explore(edit candidate, tier, reaches[at], 0, count)
  }
}

// Considers each way to add exactly `count` of the tier's choices, from position `first` on.
fn Search.explore(
  edit self,
  edit candidate: Candidate,
  tier: Tier,
  reach: Reach,
  first: Size,
  count: Size,
) {
  proved require @has(tier), tier.has(candidate), reach.is_for(tier)

  claim @follows(old self) and @keeps_the_best()
  claim tier.has(candidate) and candidate.picks == old candidate.picks
  claim terminates
  decreases count

  if count == 0 {
    _ = @consider(candidate)
    return
  }

  total = candidate.total()
  for at in first..=tier.choices.size - count {
    invariant @follows(old self)
      and @keeps_the_best()
      and tier.has(candidate)
      and candidate.picks == old candidate.picks

    if not @spend(1) { return }
    choice = tier.choices[at]
    if not candidate.can_add(choice) { continue }

    // The bound covers the choices after this one too.
    bound = Score {
      miss: reach.least_miss(tier, candidate, total, at, count),
      actions: candidate.picks.size + count,
      offloaded_kg: candidate.offloaded_kg(total),
    }

    if bound >= @best.score { return }
    proof choice_stays_in_tier(tier, candidate.plan(), choice)
    candidate.add(choice)

    // allow(deep-input): it goes one level deep for each step of a plan.
    @explore(edit candidate, tier, reach, at + 1, count - 1)
    candidate.take_back(choice)
  }
}

// Scores the candidate, and keeps it if it's the best so far.
fn Search.consider(edit self, candidate: Candidate) -> Score {
  proved require candidate.is_for(@sheet, @offers),
    takes_lowest_first(@sheet.items, @offers, candidate.plan())

  claim @follows(old self) and @keeps_the_best()

  score = candidate.score()
  @best.consider(candidate.picks, score)
  score
}

// It's an allowed plan, and has that plan's score.
pub spec fn is_rightly_scored(best: Best, sheet: Sheet, offers: [Correction]) -> Bool {
  plan = picked(offers, best.picks)
  (every pick in best.picks { pick < offers.size })
    and is_allowed(sheet, offers, plan)
    and best.score.cost() == cost_of(sheet, plan)
}

spec fn Search.has(self, tier: Tier) -> Bool { tier.start.is_for(@sheet, @offers) }

// It's the same search, and its best is no worse than it was.
spec fn Search.follows(self, earlier: Search) -> Bool {
  identical(@sheet, earlier.sheet)
    and @offers == earlier.offers
    and @best.score.cost() <= earlier.best.score.cost()
}

// None of the candidates that have been considered is better than the best.
spec fn Search.keeps_the_best(self) -> Bool {
  every Best.consider(_, picks, _) returned _ {
    @best.score.cost() <= cost_of(@sheet, picked(@offers, picks))
  }
}

spec fn are_reaches_for(reaches: [Reach], tiers: [Tier]) -> Bool {
  reaches.size == tiers.size and every at, tier in tiers { reaches[at].is_for(tier) }
}
