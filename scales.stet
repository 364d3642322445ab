// Keeps track of how far the listed positions are over their weight limits, as the search adds
// steps and takes them back.

import ./gauges { change, change_is_local, excess_by_gauge, local_change }
import ./layout { Listing, excess_in, is_good_list, position_overload }
import ./rules { is_workable, one_more_effect, readings_ignore_order, replayed }
import ./sheet { Correction, Item, Position, Sheet }

part proofs/scales

// What a step does to the positions that have limits: these kilograms go from one to another. Each
// is given by its index in the aircraft's list, and none stands for anywhere else.
pub data Transfer { from: Size?, to: Size?, kg: Int }

pub fn Transfer.new(sheet: Sheet, correction: Correction, item: Item, partner: Item) -> Transfer {
  proved require sheet.items.has(item), item.name == correction.item()
  proved require sheet.items.has(partner), partner.name == correction.partner()

  claim result.is_for(sheet, correction)

  prove every listing in sheet.aircraft.positions {
    change(sheet.items, correction, :limited_by(listing))
      == local_change(item, partner, correction, :limited_by(listing))
  } by {
    change_is_local(sheet.items, item, partner, correction, :limited_by(listing))
  }

  from = limited(sheet, item.position)
  match correction {
    :move(_, to) => Transfer { from, to: limited(sheet, to), kg: item.weight }
    :swap(_, _) => Transfer {
      from,
      to: limited(sheet, partner.position),
      kg: item.weight - partner.weight,
    }
    :offload(_) => Transfer { from, to: none, kg: item.weight }
  }
}

fn Transfer.gain(self, at: Int) -> Int {
  claim result == @gain_of(at)

  (if @to is some(to) and to == at { @kg } else { 0 })
    - if @from is some(from) and from == at { @kg } else { 0 }
}

fn limited(sheet: Sheet, at: Position) -> Size? {
  claim if result is some(i) { i < sheet.aircraft.positions.size }
  claim every i, listing in sheet.aircraft.positions {
    (result is some(found) and found == i)
      == (listing.max_weight is not none and listing.position.is_same_as(at))
  }

  sheet.aircraft.positions.find_where(
    listing => listing.max_weight is not none and listing.position.is_same_as(at)
  )
}

// There's an excess for each listed position, which is negative if it has weight to spare.
pub type Scales { excess: List<Int>, pub readonly overload: Int }
  claim @overload == @excess.sum(kg => max(0, kg))

pub fn Scales.new(sheet: Sheet) -> Scales {
  claim result.shows(sheet.aircraft.positions, sheet.items)

  excess = sheet.aircraft.positions.map(listing => listing.excess(sheet.items))
  Scales { excess, overload: excess.sum(kg => max(0, kg)) }
}

// The most that a step can take off the present overload, whatever other steps go with it.
pub fn Scales.relief(self, transfer: Transfer) -> Int {
  claim result == @whole_relief(transfer)

  var relief = 0
  for at, excess in @excess { relief += min(max(0, excess), max(0, -transfer.gain(at))) }

  relief
}

pub fn Scales.add(edit self, transfer: Transfer) {
  claim @follows(old self, transfer)

  @shift(transfer.from, -transfer.kg)
  @shift(transfer.to, transfer.kg)
}

pub fn Scales.take_back(edit self, transfer: Transfer) {
  claim (old self).follows(self, transfer)

  @shift(transfer.from, transfer.kg)
  @shift(transfer.to, -transfer.kg)
}

fn Scales.shift(edit self, index: Size?, kg: Int) {
  claim @excess.size == old @excess.size
  claim every i, was in old @excess {
    @excess[i] == was + if index is some(shifted) and shifted == i { kg } else { 0 }
  }

  at = index else return
  @overload += max(0, @excess[at] + kg) - max(0, @excess[at])
  @excess[at] += kg
}

// It's just what the correction does to each listed position's excess.
pub spec fn Transfer.is_for(self, sheet: Sheet, correction: Correction) -> Bool {
  opaque

  every at, listing in sheet.aircraft.positions {
    @gain_of(at) == change(sheet.items, correction, :limited_by(listing))
  }
}

spec fn Transfer.gain_of(self, at: Int) -> Int {
  (if @to is some(to) and to == at { @kg } else { 0 })
    - if @from is some(from) and from == at { @kg } else { 0 }
}

pub spec fn Scales.shows(self, listings: [Listing], items: [Item]) -> Bool {
  opaque

  @excess.size == listings.size
    and every at, listing in listings { @excess[at] == excess_in(listing, items) }
}

// These are the earlier scales, once the transfer has been made.
pub spec fn Scales.follows(self, earlier: Scales, transfer: Transfer) -> Bool {
  opaque

  @excess.size == earlier.excess.size
    and every at, was in earlier.excess { @excess[at] == was + transfer.gain_of(at) }
}

pub spec fn Scales.whole_relief(self, transfer: Transfer) -> Int {
  @relief_before(transfer, @excess.size)
}

// The relief in the first few positions.
spec fn Scales.relief_before(self, transfer: Transfer, count: Int) -> Int {
  if count <= 0 { return 0 }
  excess = @excess.get(count - 1) else return 0
  @relief_before(transfer, count - 1) + min(max(0, excess), max(0, -transfer.gain_of(count - 1)))
}

pub spec fn relief_of(sheet: Sheet, correction: Correction) -> Int {
  opaque

  sheet.aircraft.positions.sum(listing => relief_in(listing, sheet.items, correction))
}

spec fn relief_in(listing: Listing, items: [Item], correction: Correction) -> Int {
  min(max(0, excess_in(listing, items)), max(0, -change(items, correction, :limited_by(listing))))
}

pub spec fn unrelieved_by(sheet: Sheet, plan: [Correction]) -> Int {
  position_overload(sheet.aircraft.positions, sheet.items)
    - plan.sum(correction => relief_of(sheet, correction))
}
