// A set of steps that the search is trying, with the load that it leaves. It's built a step at a
// time by adding up their effects, and is proved to match what the load sheet would show.

import ./gauges {
  gauged_overload, gross_moment, gross_weight, miss_by_gauges, no_holds_read_zero, one_more_hold,
  reading, readings_are_small, total_weight,
}
import ./ranking { Score }
import ./room { Demands, Need, are_needs_of, demands_ignore_order, one_less_need, one_more_need }
import ./rules {
  cost_of, is_handled_by, is_workable, one_more_effect, one_more_is_workable, order_is_ignored,
  readings_ignore_order, replay_makes_sense, replayed,
}
import ./scales {
  Scales, Transfer, one_more_transfer, overload_is_shown, relief_is_right, relief_of,
  scales_ignore_order, unrelieved_by,
}
import ./sheet { Correction, Item, Miss, Sheet, can_do, corrected, corrected_makes_sense }
import ./steps {
  Load, Step, adds_exactly, are_loads_of, corrections_in, is_effect_of, load_outside_holds,
  loads_by_hold, subtracts_exactly, whole,
}
import ./units { Arm, KgMm, Weight }

part proofs/candidates

// A step as the search sees it. Its items are indexes in the sheet's list, and are the same
// unless it's a swap. Only an offload has a priority.
pub data Choice {
  step: Size,
  effect: List<Load>,
  total: Load,
  transfer: Transfer,
  // The most that it can take off the kilograms by which the sheet's positions are over.
  relief: Int,
  item: Size,
  partner: Size,
  priority: Int?,
  correction: ProofOnly<Correction>,
}

pub fn choices_for(sheet: Sheet, steps: [Step]) -> List<Choice> {
  proved require every step in steps { step.is_true_to(sheet) }

  claim result.size == steps.size
  claim every at, choice in result {
    choice.step == at and choice.is_for(sheet, corrections_in(steps))
  }

  var indexes = Map<Text, Size>()
  for at, item in sheet.items { indexes[item.name] = at }
  scales = Scales.new(sheet)
  var choices = List<Choice>()
  for at in 0..steps.size {
    invariant choices.size == at and every i, choice in choices {
      choice.step == i and choice.is_for(sheet, corrections_in(steps))
    }

    choices.push(Choice.new(sheet, scales, indexes, steps, at))
  }

  choices
}

fn Choice.new(
  sheet: Sheet,
  scales: Scales,
  indexes: Map<Text, Size>,
  steps: [Step],
  at: Size,
) -> Choice {
  proved require every name, i in indexes { i < sheet.items.size and sheet.items[i].name == name }
  proved require scales.shows(sheet.aircraft.positions, sheet.items)

  claim result.step == at
  claim if steps[at].is_true_to(sheet) { result.is_for(sheet, corrections_in(steps)) }

  Step { correction, effect } = steps[at]
  items = correction.items().map(name => indexes.get(name) else panic("its items are aboard"))
  (item, partner) = (items[0], items[items.size - 1])
  priority: Int? = if correction is :offload(_) { sheet.items[item].priority } else { none }
  total = total_of(sheet, steps[at])
  transfer = Transfer.new(sheet, correction, sheet.items[item], sheet.items[partner])
  proof relief_is_right(scales, transfer, sheet, correction)
  Choice {
    step: at,
    effect,
    total,
    transfer,
    relief: scales.relief(transfer),
    item,
    partner,
    priority,
    correction: proof_only(correction),
  }
}

// What a step adds to the whole aircraft.
fn total_of(sheet: Sheet, step: Step) -> Load {
  spec holds = sheet.aircraft.holds

  claim if step.is_true_to(sheet) { result.is_change(sheet.items, step.correction, holds) }

  proof no_holds_read_zero(sheet.items, holds[..0])
  proof no_holds_read_zero(corrected(sheet.items, step.correction), holds[..0])
  var total = Load {}
  for at, change in step.effect {
    invariant if step.is_true_to(sheet) {
      total.is_change(sheet.items, step.correction, holds[..at])
    }

    proof if step.is_true_to(sheet) { one_more_change(sheet, step, at, total) }
    total += change
  }

  total
}

// Positive if the choice moves the center of gravity aft from this arm.
pub fn Choice.moment_about(self, arm: Arm) -> Int {
  whole(@total.moment) - arm * whole(@total.weight)
}

// The picks are indexes in the list of offers, and `holds` and `scales` show the load that they
// leave.
pub type Candidate {
  pub readonly sheet: read Sheet,
  pub readonly offers: ProofOnly<List<Correction>>,
  pub readonly needs: [Need],
  pub readonly picks: List<Size>,
  pub readonly demands: Demands,
  pub readonly holds: List<Load>,
  scales: Scales,
  // The positions' overload on the sheet, less each pick's relief.
  pub readonly unrelieved: Int,
  pub readonly is_handled: List<Bool>,
  outside_holds: Load,
  start_weight: Weight,
}
  claim every pick in @picks { pick < @offers.size }
  claim is_workable(@sheet, picked(@offers, @picks))
  claim are_loads_of(@holds, @sheet.aircraft.holds, replayed(@sheet.items, picked(@offers, @picks)))
  claim @scales.shows(@sheet.aircraft.positions, replayed(@sheet.items, picked(@offers, @picks)))
  claim @unrelieved == unrelieved_by(@sheet, picked(@offers, @picks))
  claim are_needs_of(@needs, @sheet, @offers)
  claim @demands.are_of(@sheet, @offers, picked(@offers, @picks))
  claim @is_handled.size == @sheet.items.size
  claim every at, item in @sheet.items {
    @is_handled[at] == is_handled_by(picked(@offers, @picks), item.name)
  }
  claim @start_weight == @sheet.aircraft.weight + total_weight(@sheet.items)
  claim @outside_holds.is_exactly(
    @sheet.aircraft.weight,
    @sheet.aircraft.weight * @sheet.aircraft.arm,
  )

// The candidate that does nothing.
pub fn Candidate.new(sheet: Sheet, steps: [Step], needs: [Need]) -> Candidate {
  proved require are_needs_of(needs, sheet, corrections_in(steps))

  claim result.is_for(sheet, corrections_in(steps)) and result.picks.is_empty()

  scales = Scales.new(sheet)
  Candidate {
    sheet,
    offers: proof_only(corrections_in(steps)),
    needs,
    picks: [],
    demands: Demands.new(sheet),
    holds: loads_by_hold(sheet, sheet.items),
    unrelieved: scales.overload,
    scales,
    is_handled: List.filled(sheet.items.size, false),
    outside_holds: load_outside_holds(sheet),
    start_weight: sheet.weight(),
  }
}

pub fn Candidate.can_add(self, choice: Choice) -> Bool {
  proved require choice.is_for(@sheet, @offers)

  claim result == is_workable(@sheet, @plan() + [choice.correction])

  not @is_handled[choice.item] and not @is_handled[choice.partner]
}

pub fn Candidate.add(edit self, choice: Choice) {
  proved require choice.is_for(@sheet, @offers)
  proved require is_workable(@sheet, @plan() + [choice.correction])

  claim @is_for(old @sheet, old @offers)
  claim @picks == old @picks + [choice.step] and @plan() == (old self).plan() + [choice.correction]

  spec plan = @plan()
  @picks.push(choice.step)
  @is_handled[choice.item] = true
  @is_handled[choice.partner] = true
  spec scales_before = @scales
  @scales.add(choice.transfer)
  proof one_more_transfer(@sheet, plan, choice.correction, choice.transfer, scales_before, @scales)
  @unrelieved -= choice.relief
  need = @needs[choice.step]
  spec demands_before = @demands
  @demands.add(need, choice.step)
  proof one_more_need(@sheet, @offers, plan, choice.step, need, demands_before, @demands)
  prove picked(@offers, @picks) == plan + [choice.correction]

  spec before = @holds
  for hold, change in choice.effect { @holds[hold] += change }

  prove every at in 0..before.size {
    @holds[at].is_of(replayed(@sheet.items, plan + [choice.correction]), [
      @sheet.aircraft.holds[at],
    ])
  } by {
    effect_in_hold(@sheet, plan, choice, at, before[at])
  }
}

// Undoes the latest `add`.
pub fn Candidate.take_back(edit self, choice: Choice) {
  proved require choice.is_for(@sheet, @offers), @picks.last() == choice.step

  claim @is_for(old @sheet, old @offers)
  claim old @picks == @picks + [choice.step]

  spec longer = @plan()
  _ = @picks.pop()
  @is_handled[choice.item] = false
  @is_handled[choice.partner] = false
  spec scales_after = @scales
  @scales.take_back(choice.transfer)
  @unrelieved += choice.relief
  need = @needs[choice.step]
  spec demands_after = @demands
  @demands.take_back(need)
  spec plan = picked(@offers, @picks)
  prove longer == plan + [choice.correction]
  proof one_more_is_workable(@sheet, plan, choice.correction)
  proof one_more_transfer(@sheet, plan, choice.correction, choice.transfer, @scales, scales_after)
  proof one_less_need(@sheet, @offers, plan, choice.step, need, @demands, demands_after)

  spec before = @holds
  for hold, change in choice.effect {
    invariant every at in 0..before.size {
      identical(@holds[at], if at < hold { before[at] - choice.effect[at] } else { before[at] })
    }

    @holds[hold] -= change
  }

  prove every at in 0..before.size {
    @holds[at].is_of(replayed(@sheet.items, plan), [@sheet.aircraft.holds[at]])
  } by {
    effect_in_hold(@sheet, plan, choice, at, before[at])
  }
}

// Exchanges a pick with the latest, so that it can be taken back.
pub fn Candidate.swap_with_last(edit self, at: Size) {
  proved require at < @picks.size

  claim @is_for(old @sheet, old @offers) and is_permutation((old self).plan(), @plan())
  claim @picks.size == old @picks.size
  claim every i, pick in @picks {
    pick
      == (old @picks)[if i == at { @picks.size - 1 } else if i == @picks.size - 1 { at } else { i }]
  }

  spec (picks, plan) = (@picks, @plan())
  @picks.swap(at, @picks.size - 1)
  proof order_is_ignored(@sheet, plan, picked(@offers, @picks))
  proof loads_ignore_order(@holds, @sheet, plan, picked(@offers, @picks))
  proof scales_ignore_order(@scales, @sheet, plan, picked(@offers, @picks))
  proof demands_ignore_order(@demands, @sheet, @offers, plan, picked(@offers, @picks))
}

// The whole aircraft's weight and moment.
pub fn Candidate.total(self) -> Load {
  spec aircraft = @sheet.aircraft
  spec aboard = @aboard()

  claim @has_total(result)

  proof replay_makes_sense(@sheet, @plan())
  var total = @outside_holds
  for at, load in @holds {
    invariant total.is_exactly(
      aircraft.weight + reading(aboard, :weight_in(aircraft.holds[..at])),
      aircraft.weight * aircraft.arm + reading(aboard, :moment_in(aircraft.holds[..at])),
    )

    proof {
      one_more_hold(aboard, aircraft.holds, at)
      readings_are_small(aboard, aircraft.holds[..at + 1])
      adds_exactly(total, load)
    }

    total += load
  }

  total
}

pub fn Candidate.offloaded_kg(self, total: Load) -> Int {
  claim if @has_total(total) { result == cost_of(@sheet, @plan()).offloaded_kg }

  proof replay_makes_sense(@sheet, @plan())
  proof miss_by_gauges(@sheet.aircraft, @aboard())
  @start_weight - whole(total.weight)
}

pub fn Candidate.score(self) -> Score {
  claim result.cost() == cost_of(@sheet, @plan())

  (aircraft, total) = (@sheet.aircraft, @total())
  var overload = 0
  for hold, load in @holds {
    invariant overload == gauged_overload(aircraft.holds[..hold], @aboard())

    overload += max(0, whole(load.weight) - aircraft.holds[hold].max_weight)
  }

  weight: Weight = whole(total.weight)
  moment: KgMm = whole(total.moment)
  miss = Miss {
    kg: aircraft.envelope.kg_outside(weight) + overload + @scales.overload,
    mm: aircraft.envelope.mm_outside(weight, moment),
  }

  proof replay_makes_sense(@sheet, @plan())
  proof miss_by_gauges(aircraft, @aboard())
  proof overload_is_shown(@scales, aircraft.positions, @aboard())
  Score { miss, actions: @picks.size, offloaded_kg: @offloaded_kg(total) }
}

// The choice stands for one of these offers, on this sheet.
pub spec fn Choice.is_for(self, sheet: Sheet, offers: [Correction]) -> Bool {
  @step < offers.size
    and offers[@step] == @correction
    and can_do(sheet.aircraft, sheet.items, @correction)
    and is_effect_of(@effect, @correction, sheet)
    and @total.is_change(sheet.items, @correction, sheet.aircraft.holds)
    and @transfer.is_for(sheet, @correction)
    and @relief == relief_of(sheet, @correction)
    and @item < sheet.items.size
    and sheet.items[@item].name == @correction.item()
    and @partner < sheet.items.size
    and sheet.items[@partner].name == @correction.partner()
    and @priority
      == if @correction is :offload(_) { some(sheet.items[@item].priority) } else { none }
}

pub spec fn Candidate.is_for(self, sheet: Sheet, offers: [Correction]) -> Bool {
  identical(@sheet, sheet) and @offers == offers
}

pub spec fn Candidate.plan(self) -> [Correction] { picked(@offers, @picks) }

pub spec fn Candidate.has_total(self, total: Load) -> Bool {
  total.is_exactly(
    gross_weight(@sheet.aircraft, @aboard()),
    gross_moment(@sheet.aircraft, @aboard()),
  )
}

pub spec fn Candidate.aboard(self) -> [Item] { replayed(@sheet.items, @plan()) }

// The corrections at these indexes. The `else` is only there to give it a value for any number.
pub spec fn picked(offers: [Correction], picks: [Size]) -> [Correction] {
  picks.map(pick => offers.get(pick) else :offload(""))
}
