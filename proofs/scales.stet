part of scales

pub proof fn overload_is_shown(scales: Scales, listings: [Listing], items: [Item]) {
  require scales.shows(listings, items)

  claim scales.overload == position_overload(listings, items)
}

proof fn one_more_excess(sheet: Sheet, plan: [Correction], next: Correction) {
  require is_workable(sheet, plan + [next])

  claim every listing in sheet.aircraft.positions {
    excess_in(listing, replayed(sheet.items, plan + [next]))
      == excess_in(listing, replayed(sheet.items, plan))
        + change(sheet.items, next, :limited_by(listing))
  } by {
    one_more_effect(sheet, plan, next, :limited_by(listing))
    excess_by_gauge(listing, replayed(sheet.items, plan))
  }
}

// A transfer takes the scales from one plan to the next, and taking it back, back.
pub proof fn one_more_transfer(
  sheet: Sheet,
  plan: [Correction],
  next: Correction,
  transfer: Transfer,
  before: Scales,
  after: Scales,
) {
  spec listings = sheet.aircraft.positions

  require is_workable(sheet, plan + [next]),
    transfer.is_for(sheet, next),
    after.follows(before, transfer)

  claim before.shows(listings, replayed(sheet.items, plan))
    == after.shows(listings, replayed(sheet.items, plan + [next]))

  one_more_excess(sheet, plan, next)
}

pub proof fn relief_is_right(
  scales: Scales,
  transfer: Transfer,
  sheet: Sheet,
  correction: Correction,
) {
  spec listings = sheet.aircraft.positions

  require scales.shows(listings, sheet.items), transfer.is_for(sheet, correction)

  claim scales.whole_relief(transfer) == relief_of(sheet, correction)
}

// No plan takes more off the positions' overload than its steps' relief.
pub proof fn relief_is_a_bound(sheet: Sheet, plan: [Correction]) {
  require is_workable(sheet, plan)

  claim unrelieved_by(sheet, plan)
    <= position_overload(sheet.aircraft.positions, replayed(sheet.items, plan))

  relief_bounds_what_lingers(sheet, plan)
}

// How much of a position's first overload is still there.
spec fn lingering(listing: Listing, start: [Item], now: [Item]) -> Int {
  min(max(0, excess_in(listing, start)), max(0, excess_in(listing, now)))
}

proof fn relief_bounds_what_lingers(sheet: Sheet, plan: [Correction]) {
  spec (listings, items) = (sheet.aircraft.positions, sheet.items)

  require is_workable(sheet, plan)

  claim unrelieved_by(sheet, plan)
    <= listings.sum(listing => lingering(listing, items, replayed(items, plan)))

  if plan.size > 0 {
    (earlier, last) = (plan[..plan.size - 1], plan[plan.size - 1])
    relief_bounds_what_lingers(sheet, earlier)
    one_more_excess(sheet, earlier, last)
    prove listings.sum(listing => lingering(listing, items, replayed(items, earlier)))
      <= listings.sum(listing => lingering(listing, items, replayed(items, plan)))
        + listings.sum(listing => relief_in(listing, items, last))
  }
}

pub proof fn scales_ignore_order(scales: Scales, sheet: Sheet, a: [Correction], b: [Correction]) {
  require is_workable(sheet, a), is_permutation(a, b)
  require scales.shows(sheet.aircraft.positions, replayed(sheet.items, a))

  claim scales.shows(sheet.aircraft.positions, replayed(sheet.items, b))
  claim unrelieved_by(sheet, a) == unrelieved_by(sheet, b)

  readings_ignore_order(sheet, a, b)
  prove every listing in sheet.aircraft.positions {
    excess_in(listing, replayed(sheet.items, a)) == excess_in(listing, replayed(sheet.items, b))
  } by {
    excess_by_gauge(listing, replayed(sheet.items, a))
  }
}
