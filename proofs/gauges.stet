part of gauges

pub proof fn change_is_local(
  items: [Item],
  a: Item,
  b: Item,
  correction: Correction,
  gauge: Gauge,
) {
  require items.all_distinct(item => item.name)
  require items.has(a), a.name == correction.item(), items.has(b), b.name == correction.partner()

  claim change(items, correction, gauge) == local_change(a, b, correction, gauge)

  if correction is :move(name, to) { placing(items, a, to, gauge) }

  if correction is :swap(first, second) {
    between = with_placed(items, first, b.position)
    prove corrected(items, correction) == with_placed(between, second, a.position)
    placing(items, a, b.position, gauge)
    placing(between, b, a.position, gauge)
  }
}

proof fn placing(items: [Item], a: Item, position: Position, gauge: Gauge) {
  require items.all_distinct(item => item.name), items.has(a)

  claim reading(with_placed(items, a.name, position), gauge)
    == reading(items, gauge) - gauge.of(a) + gauge.of(Item { ..a, position })

  if items.find(a) is some(at) {
    prove with_placed(items, a.name, position) == items.with_item_at(at, Item { ..a, position })
  }
}

// No reading is beyond what an F64 holds exactly.
pub proof fn readings_are_small(items: [Item], holds: [Hold]) {
  spec weight = total_weight(items)

  claim 0 <= reading(items, :weight_in(holds)) <= weight
  claim reading(items, :moment_in(holds)).abs() <= max_mm * weight
}

pub proof fn miss_by_gauges(aircraft: Aircraft, items: [Item]) {
  require makes_sense(aircraft, items)

  spec (weight, moment) = (gross_weight(aircraft, items), gross_moment(aircraft, items))

  claim weight == aircraft.weight + total_weight(items)
  claim 1 <= weight <= max_kg and moment.abs() <= max_mm * weight
  claim miss_of(aircraft, items)
    == (
      aircraft.envelope.kg_away(weight)
        + gauged_overload(aircraft.holds, items)
        + position_overload(aircraft.positions, items),
      aircraft.envelope.mm_away(weight, moment),
    )

  readings_are_small(items, aircraft.holds)
  prove reading(items, :moment_in(aircraft.holds))
    == items.sum(item => item.weight * item.position.arm)
  prove every hold in aircraft.holds { reading(items, :weight_in([hold])) == held(items, hold) }
}

pub proof fn one_more_hold(items: [Item], holds: [Hold], at: Int) {
  require holds.all_distinct(hold => hold.name), 0 <= at < holds.size

  claim reading(items, :weight_in(holds[..at + 1]))
    == reading(items, :weight_in(holds[..at])) + reading(items, :weight_in([holds[at]]))
  claim reading(items, :moment_in(holds[..at + 1]))
    == reading(items, :moment_in(holds[..at])) + reading(items, :moment_in([holds[at]]))

  prove every item in items {
    Gauge.weight_in(holds[..at + 1]).of(item)
      == Gauge.weight_in(holds[..at]).of(item) + Gauge.weight_in([holds[at]]).of(item)
  }
}

pub proof fn no_holds_read_zero(items: [Item], holds: [Hold]) {
  require holds.is_empty()

  claim reading(items, :weight_in(holds)) == 0 and reading(items, :moment_in(holds)) == 0
}

pub proof fn excess_by_gauge(listing: Listing, items: [Item]) {
  claim excess_in(listing, items)
    == reading(items, :limited_by(listing)) - (listing.max_weight else 0)
}

pub proof fn same_readings_same_overload(listings: [Listing], a: [Item], b: [Item]) {
  require every gauge: Gauge { reading(a, gauge) == reading(b, gauge) }

  claim position_overload(listings, a) == position_overload(listings, b)

  prove every listing in listings { excess_in(listing, a) == excess_in(listing, b) } by {
    excess_by_gauge(listing, a)
  }
}
