// Words for the proofs about weights and moments, which are all sums over the items aboard.

import ./sheet {
  Aircraft, Correction, Hold, Item, Position, corrected, has_hold, held, makes_sense,
}
import ./units { max_kg, max_mm }

// The weight, or the moment, of what's in some holds.
pub spec type Gauge = weight_in([Hold]) | moment_in([Hold])

pub spec fn Gauge.of(self, item: Item) -> Int {
  opaque

  match self {
    :weight_in(holds) => if has_hold(holds, item.position.hold) { item.weight } else { 0 }
    :moment_in(holds) => if has_hold(holds, item.position.hold) {
      item.weight * item.position.arm
    } else {
      0
    }
  }
}

pub spec fn reading(items: [Item], gauge: Gauge) -> Int {
  opaque

  items.sum(item => gauge.of(item))
}

pub spec fn total_weight(items: [Item]) -> Int { items.sum(item => Int(item.weight)) }

// What a correction does to a gauge.
pub spec fn change(items: [Item], correction: Correction, gauge: Gauge) -> Int {
  reading(corrected(items, correction), gauge) - reading(items, gauge)
}

// The same, worked out from the correction's own item and partner.
pub spec fn local_change(a: Item, b: Item, correction: Correction, gauge: Gauge) -> Int {
  match correction {
    :move(_, to) => gauge.of(Item { ..a, position: to }) - gauge.of(a)
    :swap(_, _) => gauge.of(Item { ..a, position: b.position })
      - gauge.of(a)
      + gauge.of(Item { ..b, position: a.position })
      - gauge.of(b)
    :offload(_) => -gauge.of(a)
  }
}

pub proof fn change_is_local(
  items: [Item],
  a: Item,
  b: Item,
  correction: Correction,
  gauge: Gauge,
) {
  require items.all_distinct(item => item.name)
  require items.has(a), a.name == correction.item(), items.has(b), b.name == correction.partner()

  claim change(items, correction, gauge) == local_change(a, b, correction, gauge)

  if correction is :move(name, to) {
    prove corrected(items, correction) == with_placed(items, name, to)
    placing(items, a, to, gauge)
  }

  if correction is :swap(first, second) {
    prove items.first_where(item => item.name == first) == a
    prove items.first_where(item => item.name == second) == b
    between = with_placed(items, first, b.position)
    prove corrected(items, correction) == with_placed(between, second, a.position)
    placing(items, a, b.position, gauge)
    prove between.has(b)
    placing(between, b, a.position, gauge)
  }

  if correction is :offload(name) { removing(items, a, gauge) }
}

spec fn with_placed(items: [Item], name: Text, position: Position) -> [Item] {
  items.map(item => if item.name == name { Item { ..item, position } } else { item })
}

proof fn placing(items: [Item], a: Item, position: Position, gauge: Gauge) {
  require items.all_distinct(item => item.name), items.has(a)

  claim reading(with_placed(items, a.name, position), gauge)
    == reading(items, gauge) - gauge.of(a) + gauge.of(Item { ..a, position })

  if items.find(a) is some(at) {
    prove with_placed(items, a.name, position) == items.with_item_at(at, Item { ..a, position })
  }
}

proof fn removing(items: [Item], a: Item, gauge: Gauge) {
  require items.all_distinct(item => item.name), items.has(a)

  claim reading(items.filter(item => item.name != a.name), gauge)
    == reading(items, gauge) - gauge.of(a)

  if items.find(a) is some(at) {
    prove items.filter(item => item.name != a.name) == items.without(at)
  }
}

// No reading is beyond what an F64 holds exactly.
pub proof fn readings_are_small(items: [Item], holds: [Hold]) {
  spec weight = total_weight(items)

  claim 0 <= reading(items, :weight_in(holds)) <= weight
  claim reading(items, :moment_in(holds)).abs() <= max_mm * weight
}
