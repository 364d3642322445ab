// Says how close some more of a tier's choices could possibly come, so that the search can skip
// what can't win. Each limit is bounded by itself, as if the best choices for it were all made.

import ./candidates { Candidate, Choice }
import ./envelope { Spread, is_mm_bound }
import ./gauges { gauged_overload, gross_moment, gross_weight, miss_by_gauges, reading }
import ./rules {
  Draft, share_an_item, cost_of, is_workable, no_weight_is_added, one_more_effect,
  replay_makes_sense, replayed, start_is_workable,
}
import ./scales { relief_is_a_bound, unrelieved_by }
import ./sheet { Correction, Miss, Sheet }
import ./steps { Load, int_of, is_effect_of, whole }
import ./tiers { Tier, shared_with }
import ./units { Arm, Weight }

part proofs/bounds

// The table has a column for each number that a choice changes by a fixed amount. There are these
// four, and then one for each hold's weight.
const weight_column = 0
const tail_moment_column = 1
const nose_moment_column = 2
const unrelieved_column = 3
const first_hold_column = 4

// `falls[count]` says how far each number can fall by `count` choices at most, with no two for the
// same item. It has all of the columns for each index in the tier that the choices may start from.
pub type Reach { column_count: Size, falls: List<List<Int>> }

pub fn Reach.new(tier: Tier) -> Reach {
  claim result.is_for(tier)

  column_count = first_hold_column + tier.start.holds.size
  Reach { column_count, falls: [List.filled((tier.choices.size + 1) * column_count, 0)] }
}

// What a row costs. The `unrelieved_column` is free, so that effort goes as far with listed
// positions as without.
pub fn Reach.row_effort(self, tier: Tier) -> Size { (tier.choices.size + 1) * (@column_count - 1) }

// Lets `least_miss` be asked about one more choice than before.
pub fn Reach.deepen(edit self, tier: Tier) {
  proved require @is_for(tier)

  claim @is_for(tier) and @falls.size == old @falls.size + 1

  (width, fewer) = (@column_count, @falls[@falls.size - 1])
  spec count = @falls.size
  var row = List.filled(fewer.size, 0), next_item = tier.choices.size
  for at, choice in reverse tier.choices {
    invariant row.size == fewer.size and is_row_from(row, tier, count, at)
    invariant next_item == if at == tier.choices.size { at } else { item_end(tier.choices, at) }

    if tier.choices.get(at + 1) is some(next) and next.item != choice.item { next_item = at + 1 }
    prove next_item == item_end(tier.choices, at)
    for column in 0..width {
      with_it = fewer[next_item * width + column] - shift(choice, tier.pivot, column)
      row[at * width + column] = max(row[(at + 1) * width + column], with_it)
    }
  }

  @falls.push(row)
}

// What a choice does to the number in a column.
fn shift(choice: Choice, pivot: Arm, column: Size) -> Int {
  claim result == shift_of(choice, pivot, column)

  match column {
    bounds.weight_column => whole(choice.total.weight)
    bounds.tail_moment_column => choice.moment_about(pivot)
    bounds.nose_moment_column => -choice.moment_about(pivot)
    bounds.unrelieved_column => -choice.relief
    else => whole(choice.effect[column - first_hold_column].weight)
  }
}

// Adding up to `count` choices from index `first` on can't bring either part of the miss below
// this. `total` is the candidate's.
pub fn Reach.least_miss(
  self,
  tier: Tier,
  candidate: Candidate,
  total: Load,
  first: Size,
  count: Size,
) -> Miss {
  spec plan = candidate.plan()

  proved require @is_for(tier),
    tier.has(candidate),
    candidate.has_total(total),
    first < tier.choices.size

  claim is_least_miss(result, tier, plan, first, count)

  falls = @falls[count][first * @column_count..]
  prove every column in 0..@column_count {
    column < falls.size and falls[column] == fall(tier, column, first, count)
  }

  aircraft = candidate.sheet.aircraft
  heaviest: Weight = whole(total.weight)
  lightest: Weight = heaviest - falls[weight_column]

  envelope = aircraft.envelope
  var kg = max(0, max(lightest - envelope.max_weight(), envelope.min_weight() - heaviest))
  kg += max(0, candidate.unrelieved - falls[unrelieved_column])
  spec kg_outside = kg
  for hold, load in candidate.holds {
    invariant kg == kg_outside + least_overload(tier, plan, first, count, hold)

    least_held = whole(load.weight) - falls[first_hold_column + hold]
    kg += max(0, least_held - aircraft.holds[hold].max_weight)
  }

  moment = whole(total.moment) - tier.pivot * heaviest
  (least, most) = (moment - falls[tail_moment_column], moment + falls[nose_moment_column])
  spread = Spread { lightest, heaviest, pivot: tier.pivot, least, most }
  miss = Miss { kg, mm: envelope.least_mm_outside(spread) }
  proof rivals_are_in_reach(tier, plan, first, count, spread, miss)
  miss
}

// Whatever rival these choices are taken from, both parts of its miss are at least this.
pub spec fn is_least_miss(
  miss: Miss,
  tier: Tier,
  plan: [Correction],
  first: Int,
  count: Int,
) -> Bool {
  every rival: Draft {
    rest = shared_with(tier.choices, first, rival.steps)
    if rest.size <= count and is_workable(tier.start.sheet, plan + rest) {
      miss.kg <= cost_of(tier.start.sheet, plan + rest).kg
        and miss.mm <= cost_of(tier.start.sheet, plan + rest).mm
    }
  }
}

// Each row of the table is right for this tier.
pub spec fn Reach.is_for(self, tier: Tier) -> Bool {
  @column_count == width_of(tier)
    and @falls.size > 0
    and every count, row in @falls { is_row_from(row, tier, count, 0) }
}
