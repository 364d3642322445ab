// Words for the proofs about weights and moments, which are all sums over the items aboard.

import ./layout { Listing, excess_in, position_overload }
import ./sheet {
  Aircraft, Correction, Hold, Item, Position, corrected, has_hold, held, makes_sense, miss_of,
  overload_of,
}
import ./units { max_kg, max_mm }

part proofs/gauges

// The weight, or the moment, of what's in some holds, or the weight that counts toward a listed
// position's limit.
pub spec type Gauge = weight_in([Hold]) | moment_in([Hold]) | limited_by(Listing)

pub spec fn Gauge.of(self, item: Item) -> Int {
  opaque

  match self {
    :weight_in(holds) => if has_hold(holds, item.position.hold) { item.weight } else { 0 }
    :moment_in(holds) => if has_hold(holds, item.position.hold) {
      item.weight * item.position.arm
    } else {
      0
    }
    :limited_by(listing) => if listing.max_weight is not none
        and listing.position.is_same_as(item.position) {
      item.weight
    } else {
      0
    }
  }
}

pub spec fn reading(items: [Item], gauge: Gauge) -> Int {
  opaque

  items.sum(item => gauge.of(item))
}

pub spec fn total_weight(items: [Item]) -> Int { items.sum(item => Int(item.weight)) }

// What a correction does to a gauge.
pub spec fn change(items: [Item], correction: Correction, gauge: Gauge) -> Int {
  reading(corrected(items, correction), gauge) - reading(items, gauge)
}

// The same, worked out from the correction's own item and partner.
pub spec fn local_change(a: Item, b: Item, correction: Correction, gauge: Gauge) -> Int {
  match correction {
    :move(_, to) => gauge.of(Item { ..a, position: to }) - gauge.of(a)
    :swap(_, _) => gauge.of(Item { ..a, position: b.position })
      - gauge.of(a)
      + gauge.of(Item { ..b, position: a.position })
      - gauge.of(b)
    :offload(_) => -gauge.of(a)
  }
}

spec fn with_placed(items: [Item], name: Text, position: Position) -> [Item] {
  items.map(item => if item.name == name { Item { ..item, position } } else { item })
}

// The whole aircraft's weight and moment, and how far its holds are over their limits.
pub spec fn gross_weight(aircraft: Aircraft, items: [Item]) -> Int {
  aircraft.weight + reading(items, :weight_in(aircraft.holds))
}

pub spec fn gross_moment(aircraft: Aircraft, items: [Item]) -> Int {
  aircraft.weight * aircraft.arm + reading(items, :moment_in(aircraft.holds))
}

pub spec fn gauged_overload(holds: [Hold], items: [Item]) -> Int {
  holds.sum(hold => max(0, reading(items, :weight_in([hold])) - hold.max_weight))
}
