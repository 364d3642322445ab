// Keeps track of how far the listed positions are over their weight limits, as the search adds
// steps and takes them back.

import ./sheet { Correction, Item, Position, Sheet }

// What a step does to the positions that have limits: these kilograms go from one to another. The
// positions are indexes in the aircraft's list, and none stands for anywhere else.
pub data Transfer { from: Size?, to: Size?, kg: Int }

pub fn Transfer.new(sheet: Sheet, correction: Correction, item: Item, partner: Item) -> Transfer {
  from = limited(sheet, item.position)
  match correction {
    :move(_, to) => Transfer { from, to: limited(sheet, to), kg: item.weight }
    :swap(_, _) => Transfer {
      from,
      to: limited(sheet, partner.position),
      kg: item.weight - partner.weight,
    }
    :offload(_) => Transfer { from, to: none, kg: item.weight }
  }
}

fn Transfer.gain(self, position: Int) -> Int {
  (if @to is some(to) and to == position { @kg } else { 0 })
    - if @from is some(from) and from == position { @kg } else { 0 }
}

fn limited(sheet: Sheet, at: Position) -> Size? {
  sheet.aircraft.positions.find_where(
    listing => listing.max_weight is not none and listing.position.is_same_as(at)
  )
}

// There's an excess for each listed position, which is negative if it has weight to spare.
pub type Scales { excess: List<Int>, pub readonly overload: Int }
  claim @overload == @excess.sum(kg => max(0, kg))

pub fn Scales.new(sheet: Sheet) -> Scales {
  excess = sheet.aircraft.positions.map(listing => listing.excess(sheet.items))
  Scales { excess, overload: excess.sum(kg => max(0, kg)) }
}

// The most that a step can take off the present overload, whatever other steps go with it.
pub fn Scales.relief(self, transfer: Transfer) -> Int {
  var relief = 0
  for at, excess in @excess { relief += min(max(0, excess), max(0, -transfer.gain(at))) }
  relief
}

pub fn Scales.add(edit self, transfer: Transfer) {
  @shift(transfer.from, -transfer.kg)
  @shift(transfer.to, transfer.kg)
}

pub fn Scales.take_back(edit self, transfer: Transfer) {
  @shift(transfer.from, transfer.kg)
  @shift(transfer.to, -transfer.kg)
}

fn Scales.shift(edit self, position: Size?, kg: Int) {
  at = position else return
  @overload += max(0, @excess[at] + kg) - max(0, @excess[at])
  @excess[at] += kg
}
