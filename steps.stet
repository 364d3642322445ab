// What a correction does to the weight and moment in each hold.

import ./sheet { BadLoad, Correction, Hold, Item, Position, Sheet, can_do }
import ./gauges { Gauge, change, change_is_local, reading, readings_are_small, total_weight }
import ./units { Arm, Weight, max_kg }

part proofs/steps

// A weight in kilograms and its moment in kilogram millimeters, or a change in them. Both are
// always whole numbers far below 2^53, so they add up exactly.
pub data Load { weight: F64 = 0.0, moment: F64 = 0.0 }

pub Load is vector

internal fn whole(number: F64) -> Int {
  claim result == int_of(number)

  number.to_int() else panic("weights and moments are small")
}

// A correction, with its effect on each of the aircraft's holds, in their order. The effects of
// steps add up as long as no two of them handle the same item.
pub data Step { correction: Correction, effect: List<Load> }

pub fn step_for(sheet: Sheet, correction: Correction) -> Step fails BadLoad {
  claim succeeds == can_do(sheet.aircraft, sheet.items, correction)
  claim if succeeds { result.correction == correction and result.is_true_to(sheet) }

  sheet.check(correction)
  items = correction.items().filter_map(name => sheet.item(name))
  destinations: List<Position> = match correction {
    :move(_, to) => [to]
    :swap(_, _) => [items[1].position, items[0].position]
    :offload(_) => []
  }

  arrivals = List.filled_by(destinations.size, i => Item { ..items[i], position: destinations[i] })
  (before, after) = (loads_by_hold(sheet, items), loads_by_hold(sheet, arrivals))
  effect = List.filled_by(before.size, hold => after[hold] - before[hold])
  prove every gauge: Gauge {
    reading(arrivals, gauge) - reading(items, gauge) == change(sheet.items, correction, gauge)
  } by {
    only_its_items_count(sheet.items, correction, items, arrivals, gauge)
  }

  prove every at, hold in sheet.aircraft.holds {
    effect[at].is_change(sheet.items, correction, [hold])
  } by {
    readings_are_small(items, [hold])
    readings_are_small(arrivals, [hold])
    subtracts_exactly(after[at], before[at])
  }

  Step { correction, effect }
}

// What these items put in each of the aircraft's holds.
pub fn loads_by_hold(sheet: Sheet, items: [Item]) -> List<Load> {
  proved require total_weight(items) <= 2 * max_kg

  claim are_loads_of(result, sheet.aircraft.holds, items)

  sheet.aircraft.holds.map(hold => load_in(hold, items))
}

fn load_in(hold: Hold, items: [Item]) -> Load {
  spec is_light = total_weight(items) <= 2 * max_kg

  claim if is_light { result.is_of(items, [hold]) }

  var load = Load {}
  for at, item in items {
    proof one_more_item(items, at, hold)
    if item.position.hold == hold.name {
      more = Load.at(item.weight, item.position.arm)
      proof readings_are_small(items[..at + 1], [hold])
      proof adds_exactly(load, more)
      load += more
    }
  }

  load
}

fn Load.at(weight: Weight, arm: Arm) -> Load {
  claim result.is_exactly(weight, weight * arm)

  Load { weight: F64(weight), moment: F64(weight * arm) }
}

pub fn load_outside_holds(sheet: Sheet) -> Load {
  claim result.is_exactly(sheet.aircraft.weight, sheet.aircraft.weight * sheet.aircraft.arm)

  Load.at(sheet.aircraft.weight, sheet.aircraft.arm)
}

// No two steps are for the same correction, and each is true to this sheet.
pub spec fn are_offers_for(steps: [Step], sheet: Sheet) -> Bool {
  corrections_in(steps).all_distinct(correction => correction)
    and every step in steps { step.is_true_to(sheet) }
}

// The step can be done, and its effect is just what doing it to this sheet would change.
pub spec fn Step.is_true_to(self, sheet: Sheet) -> Bool {
  can_do(sheet.aircraft, sheet.items, @correction) and is_effect_of(@effect, @correction, sheet)
}

pub spec fn is_effect_of(effect: [Load], correction: Correction, sheet: Sheet) -> Bool {
  opaque

  effect.size == sheet.aircraft.holds.size and every at, hold in sheet.aircraft.holds {
    effect[at].is_change(sheet.items, correction, [hold])
  }
}

pub spec fn are_loads_of(loads: [Load], holds: [Hold], items: [Item]) -> Bool {
  loads.size == holds.size and every at, hold in holds { loads[at].is_of(items, [hold]) }
}

// It's what these items put in these holds.
pub spec fn Load.is_of(self, items: [Item], holds: [Hold]) -> Bool {
  @is_exactly(reading(items, :weight_in(holds)), reading(items, :moment_in(holds)))
}

// It's what a correction adds to these holds.
pub spec fn Load.is_change(self, items: [Item], correction: Correction, holds: [Hold]) -> Bool {
  @is_exactly(
    change(items, correction, :weight_in(holds)),
    change(items, correction, :moment_in(holds)),
  )
}

pub spec fn Load.is_exactly(self, weight: Int, moment: Int) -> Bool {
  @is_whole() and int_of(@weight) == weight and int_of(@moment) == moment
}

pub spec fn Load.is_whole(self) -> Bool {
  is_small(int_of(@weight), int_of(@moment)) and is_integer(@weight) and is_integer(@moment)
}

spec fn is_integer(number: F64) -> Bool {
  opaque

  is_small(int_of(number), 0) and number == F64(int_of(number))
}

pub spec fn int_of(number: F64) -> Int {
  opaque

  number.to_int() else 0
}

// It's well below 2^53.
spec fn is_small(weight: Int, moment: Int) -> Bool {
  weight.abs() <= 1_000_000_000_000_000 and moment.abs() <= 1_000_000_000_000_000
}

pub spec fn corrections_in(steps: [Step]) -> [Correction] { steps.map(step => step.correction) }
