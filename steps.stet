// What a correction does to the weight and moment in each hold.

import ./sheet { BadLoad, Correction, Item, Position, Sheet, can_do }

// A weight in kilograms and its moment in kilogram millimeters, or a change in them. Both are
// always whole numbers far below 2^53, so they add up exactly.
pub data Load { weight: F64 = 0.0, moment: F64 = 0.0 }

pub Load is vector

internal fn whole(number: F64) -> Int {
  number.to_int() else panic("weights and moments are small")
}

// A correction, with its effect on each of the aircraft's holds, in their order. The effects of
// steps add up as long as no two of them handle the same item.
pub data Step { correction: Correction, effect: List<Load> }

pub fn step_for(sheet: Sheet, correction: Correction) -> Step fails BadLoad {
  claim succeeds == can_do(sheet.aircraft, sheet.items, correction)
  claim if succeeds { result.correction == correction }

  sheet.check(correction)
  items = correction.items().filter_map(name => sheet.item(name))
  destinations: List<Position> = match correction {
    :move(_, to) => [to]
    :swap(_, _) => [items[1].position, items[0].position]
    :offload(_) => []
  }

  arrivals = List.filled_by(destinations.size, i => Item { ..items[i], position: destinations[i] })
  (before, after) = (loads_by_hold(sheet, items), loads_by_hold(sheet, arrivals))
  Step { correction, effect: List.filled_by(before.size, hold => after[hold] - before[hold]) }
}

// What these items put in each of the aircraft's holds.
pub fn loads_by_hold(sheet: Sheet, items: [Item]) -> List<Load> {
  sheet.aircraft.holds.map(hold => {
    var load = Load {}
    for item in items {
      if item.position.hold == hold.name {
        load += Load { weight: F64(item.weight), moment: F64(item.weight * item.position.arm) }
      }
    }

    load
  })
}

pub fn load_outside_holds(sheet: Sheet) -> Load {
  Load {
    weight: F64(sheet.aircraft.weight),
    moment: F64(sheet.aircraft.weight * sheet.aircraft.arm),
  }
}
