// The load sheet: an aircraft, the deadload aboard it, and how far that is from its limits.

import ./envelope { Envelope }
import ./units { Arm, Kg, KgMm, Weight, max_kg }

pub data Hold { name: Text, max_weight: Kg }

// The weight and the arm are those of everything but the deadload: the aircraft itself, its crew
// and passengers, and whatever fuel the envelope is drawn for.
pub data Aircraft { envelope: Envelope, holds: List<Hold>, weight: Weight, arm: Arm }

// A place in a hold, such as a container's position or a net section.
pub data Position { name: Text, hold: Text, arm: Arm }

// Deadload that's handled as one piece. A larger priority is more important, and stays longer.
pub data Item { name: Text, weight: Weight, priority: Int, position: Position }

pub type Sheet { pub readonly aircraft: Aircraft, pub readonly items: List<Item> }

pub type BadLoad = duplicate_hold(Text) | duplicate_item(Text) | unknown_hold(Text) | too_heavy

BadLoad is Shown {
  fn text(self) -> Text {
    match self {
      :duplicate_hold(name) => "two holds are named {name}"
      :duplicate_item(name) => "two items are named {name}"
      :unknown_hold(name) => "there's no hold named {name}"
      :too_heavy => "the aircraft and its load weigh more than {max_kg} kg"
    }
  }
}

// How far a load is from its limits. The kilograms are those outside the envelope's weights plus
// those over each hold's limit, and the millimeters are the center of gravity's, rounded up. The
// kilograms count first in a comparison.
pub data Miss { kg: Int, mm: Int }

pub Miss is Ordered

pub fn Miss.is_zero(self) -> Bool { @kg == 0 and @mm == 0 }

// The load may be outside the aircraft's limits, since that's what there is to correct.
pub fn Sheet.new(take aircraft: Aircraft, take items: List<Item>) -> Sheet fails BadLoad {
  var holds = Set<Text>(), names = Set<Text>()
  for hold in aircraft.holds {
    if holds.has(hold.name) { fail :duplicate_hold(hold.name) }
    holds.add(hold.name)
  }

  for item in items {
    if names.has(item.name) { fail :duplicate_item(item.name) }
    if not holds.has(item.position.hold) { fail :unknown_hold(item.position.hold) }
    names.add(item.name)
  }

  if aircraft.weight + items.sum(item => Int(item.weight)) > max_kg { fail :too_heavy }
  Sheet { aircraft, items }
}

pub fn Sheet.weight(self) -> Weight { @aircraft.weight + @items.sum(item => Int(item.weight)) }

pub fn Sheet.moment(self) -> KgMm {
  @aircraft.weight * @aircraft.arm + @items.sum(item => item.weight * item.position.arm)
}

// In millimeters aft of the datum. It's for display, since the limits are tested without rounding.
pub fn Sheet.center_of_gravity(self) -> F64 { F64(@moment()) / F64(@weight()) }

pub fn Sheet.weight_in(self, hold: Hold) -> Int {
  @items.sum(item => if item.position.hold == hold.name { Int(item.weight) } else { 0 })
}

pub fn Sheet.miss(self) -> Miss {
  overload = @aircraft.holds.sum(hold => max(0, @weight_in(hold) - hold.max_weight))
  Miss {
    kg: @aircraft.envelope.kg_outside(@weight()) + overload,
    mm: @aircraft.envelope.mm_outside(@weight(), @moment()),
  }
}

pub fn Sheet.is_within_limits(self) -> Bool {
  claim result == may_fly(@aircraft, @items)

  @aircraft.envelope.contains(@weight(), @moment())
    and @aircraft.holds.all(hold => @weight_in(hold) <= hold.max_weight)
}

// The weight and center of gravity are within the envelope, and no hold is over its limit.
pub spec fn may_fly(aircraft: Aircraft, items: [Item]) -> Bool {
  weight = aircraft.weight + items.sum(item => Int(item.weight))
  moment = aircraft.weight * aircraft.arm + items.sum(item => item.weight * item.position.arm)
  aircraft.envelope.allows(weight, moment) and every hold in aircraft.holds {
    items.sum(item => if item.position.hold == hold.name { Int(item.weight) } else { 0 })
      <= hold.max_weight
  }
}
