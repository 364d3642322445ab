part of bounds

spec fn width_of(tier: Tier) -> Int { first_hold_column + tier.start.sheet.aircraft.holds.size }

// The row is right for the choices from index `first` on.
spec fn is_row_from(row: [Int], tier: Tier, count: Int, first: Int) -> Bool {
  row.size == (tier.choices.size + 1) * width_of(tier)
    and every at in max(0, first)..=tier.choices.size {
      every column in 0..width_of(tier) {
        row.get(at * width_of(tier) + column) == fall(tier, column, at, count)
      }
    }
}

// What the table holds.
spec fn fall(tier: Tier, column: Int, at: Int, count: Int) -> Int {
  decreases tier.choices.size - at
  claim result >= 0

  if count <= 0 or not 0 <= at < tier.choices.size { return 0 }
  with_it = fall(tier, column, item_end(tier.choices, at), count - 1)
    - shift_of(tier.choices[at], tier.pivot, column)
  max(fall(tier, column, at + 1, count), with_it)
}

// Where the run of choices for this one's item ends.
spec fn item_end(choices: [Choice], at: Int) -> Int {
  decreases choices.size - at
  claim result > at
  claim if 0 <= at < choices.size {
    result <= choices.size and every i in at..result { choices[i].item == choices[at].item }
  }

  if 0 <= at < choices.size - 1 and choices[at + 1].item == choices[at].item {
    item_end(choices, at + 1)
  } else {
    at + 1
  }
}

spec fn shift_of(choice: Choice, pivot: Int, column: Int) -> Int {
  opaque

  turn = int_of(choice.total.moment) - pivot * int_of(choice.total.weight)
  if column == weight_column { return int_of(choice.total.weight) }
  if column == tail_moment_column { return turn }
  if column == nose_moment_column { return -turn }
  if column == unrelieved_column { return -choice.relief }
  if choice.effect.get(column - first_hold_column) is some(change) {
    int_of(change.weight)
  } else {
    0
  }
}

// A column's number once a plan is done.
spec fn level(tier: Tier, plan: [Correction], column: Int) -> Int {
  opaque

  (aircraft, aboard) = (tier.start.sheet.aircraft, replayed(tier.start.sheet.items, plan))
  turn = gross_moment(aircraft, aboard) - tier.pivot * gross_weight(aircraft, aboard)
  if column == weight_column { return gross_weight(aircraft, aboard) }
  if column == tail_moment_column { return turn }
  if column == nose_moment_column { return -turn }
  if column == unrelieved_column { return unrelieved_by(tier.start.sheet, plan) }
  if aircraft.holds.get(column - first_hold_column) is some(hold) {
    reading(aboard, :weight_in([hold]))
  } else {
    0
  }
}

// The bound on the overload in the first few holds.
spec fn least_overload(
  tier: Tier,
  plan: [Correction],
  first: Int,
  count: Int,
  hold_count: Int,
) -> Int {
  if hold_count <= 0 { return 0 }
  hold = tier.start.sheet.aircraft.holds.get(hold_count - 1) else return 0
  least = reading(replayed(tier.start.sheet.items, plan), :weight_in([hold]))
    - fall(tier, first_hold_column + hold_count - 1, first, count)
  least_overload(tier, plan, first, count, hold_count - 1) + max(0, least - hold.max_weight)
}

proof fn one_more_shift(tier: Tier, plan: [Correction], choice: Choice, column: Int) {
  spec sheet = tier.start.sheet

  require choice.is_for(sheet, tier.start.offers), is_workable(sheet, plan + [choice.correction])

  claim level(tier, plan + [choice.correction], column)
    == level(tier, plan, column) + shift_of(choice, tier.pivot, column)

  unfold is_effect_of(choice.effect, choice.correction, sheet)
  one_more_effect(sheet, plan, choice.correction, :weight_in(sheet.aircraft.holds))
  one_more_effect(sheet, plan, choice.correction, :moment_in(sheet.aircraft.holds))
  if sheet.aircraft.holds.get(column - first_hold_column) is some(hold) {
    one_more_effect(sheet, plan, choice.correction, :weight_in([hold]))
  }
}

// No choices that can be made together take a column's number down by more than the table says.
proof fn fall_is_a_bound(
  tier: Tier,
  plan: [Correction],
  first: Int,
  count: Int,
  rival: [Correction],
  column: Int,
) {
  spec rest = shared_with(tier.choices, first, rival)

  require first >= 0, rest.size <= count, is_workable(tier.start.sheet, plan + rest)
  decreases tier.choices.size - first

  claim level(tier, plan + rest, column)
    >= level(tier, plan, column) - fall(tier, column, first, count)

  if rest.size > 0 {
    choice = tier.choices[first]
    if rival.has(choice.correction) {
      (longer, later) = (plan + [choice.correction], shared_with(tier.choices, first + 1, rival))

      // The item's other choices share it with this one, so the table may skip them.
      start_is_workable(tier.start.sheet, longer, later)
      same_item_is_skipped(tier, choice, first + 1, item_end(tier.choices, first), rival)
      one_more_shift(tier, plan, choice, column)
      fall_is_a_bound(tier, longer, item_end(tier.choices, first), count - 1, rival, column)
    } else {
      fall_is_a_bound(tier, plan, first + 1, count, rival, column)
    }
  }
}

proof fn same_item_is_skipped(tier: Tier, choice: Choice, from: Int, to: Int, rival: [Correction]) {
  require 0 <= from <= to <= tier.choices.size, choice.is_for(tier.start.sheet, tier.start.offers)
  require every i in from..to { tier.choices[i].item == choice.item }
  require every other in shared_with(tier.choices, from, rival) {
    not share_an_item(choice.correction, other)
  }

  decreases to - from

  claim shared_with(tier.choices, from, rival) == shared_with(tier.choices, to, rival)

  if from < to { same_item_is_skipped(tier, choice, from + 1, to, rival) }
}

proof fn overload_is_bounded(
  tier: Tier,
  plan: [Correction],
  first: Int,
  count: Int,
  rival: [Correction],
  hold_count: Int,
) {
  spec rest = shared_with(tier.choices, first, rival)
  spec sheet = tier.start.sheet

  require first >= 0,
    rest.size <= count,
    is_workable(sheet, plan + rest),
    0 <= hold_count <= sheet.aircraft.holds.size

  claim least_overload(tier, plan, first, count, hold_count)
    <= gauged_overload(sheet.aircraft.holds[..hold_count], replayed(sheet.items, plan + rest))

  if hold_count > 0 {
    column = first_hold_column + hold_count - 1
    overload_is_bounded(tier, plan, first, count, rival, hold_count - 1)
    fall_is_a_bound(tier, plan, first, count, rival, column)
  }
}

// The load that a rival leaves is in the spread, and has at least the bound's overload.
proof fn rivals_are_in_reach(
  tier: Tier,
  plan: [Correction],
  first: Int,
  count: Int,
  spread: Spread,
  miss: Miss,
) {
  spec sheet = tier.start.sheet
  spec envelope = sheet.aircraft.envelope
  spec weight = gross_weight(sheet.aircraft, replayed(sheet.items, plan))
  spec turn = gross_moment(sheet.aircraft, replayed(sheet.items, plan)) - tier.pivot * weight

  require first >= 0, spread.pivot == tier.pivot, spread.heaviest == weight
  require spread.lightest == weight - fall(tier, weight_column, first, count)
  require spread.least == turn - fall(tier, tail_moment_column, first, count)
  require spread.most == turn + fall(tier, nose_moment_column, first, count)
  require is_mm_bound(miss.mm, envelope, spread)
  require miss.kg
    == max(0, max(spread.lightest - envelope.max_weight(), envelope.min_weight() - weight))
      + max(0, unrelieved_by(sheet, plan) - fall(tier, unrelieved_column, first, count))
      + least_overload(tier, plan, first, count, sheet.aircraft.holds.size)

  claim is_least_miss(miss, tier, plan, first, count)

  prove every rival: Draft {
    rest = shared_with(tier.choices, first, rival.steps)
    if rest.size <= count and is_workable(sheet, plan + rest) {
      miss.kg <= cost_of(sheet, plan + rest).kg and miss.mm <= cost_of(sheet, plan + rest).mm
    }
  } by {
    rest = shared_with(tier.choices, first, rival.steps)
    aboard = replayed(sheet.items, plan + rest)
    replay_makes_sense(sheet, plan + rest)
    miss_by_gauges(sheet.aircraft, replayed(sheet.items, plan))
    miss_by_gauges(sheet.aircraft, aboard)
    no_weight_is_added(sheet.items, plan, rest)
    fall_is_a_bound(tier, plan, first, count, rival.steps, weight_column)
    fall_is_a_bound(tier, plan, first, count, rival.steps, tail_moment_column)
    fall_is_a_bound(tier, plan, first, count, rival.steps, nose_moment_column)
    fall_is_a_bound(tier, plan, first, count, rival.steps, unrelieved_column)
    relief_is_a_bound(sheet, plan + rest)
    overload_is_bounded(tier, plan, first, count, rival.steps, sheet.aircraft.holds.size)
    prove spread.has(gross_weight(sheet.aircraft, aboard), gross_moment(sheet.aircraft, aboard))
  }
}
