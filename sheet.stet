// The load sheet: an aircraft, the deadload aboard it, and how far that is from its limits.

import ./envelope { Envelope, no_distance_is_allowed }
import ./layout {
  Listing, blockers_of, check_clashes, check_listed_arm, check_listings, check_position,
  fits_listings, has_no_clash, has_position, is_good_list, is_within_limit, position_overload,
  would_clash,
}
import ./units { Arm, Kg, KgMm, Weight, max_kg }

pub data Hold { name: Text, max_weight: Kg }

// The weight and the arm are those of everything but the deadload: the aircraft itself, its crew
// and passengers, and whatever fuel the envelope is drawn for.
pub data Aircraft {
  envelope: Envelope,
  holds: List<Hold>,
  weight: Weight,
  arm: Arm,
  positions: List<Listing> = [],
}

// A place in a hold, such as a container's position or a net section. Another hold may have one of
// the same name. The loaders never hear its arm, so it may only have one.
pub data Position { name: Text, hold: Text, arm: Arm }

internal fn Position.is_same_as(self, other: Position) -> Bool {
  @name == other.name and @hold == other.hold
}

// Fails if the other is this position, with another arm.
internal fn Position.check_arm(self, other: Position) fails BadLoad {
  claim succeeds == agree(self, other)

  if @arm != other.arm and @is_same_as(other) { fail :two_arms(self, other.arm) }
}

// Deadload that's handled as one piece. A larger priority is more important, and stays longer.
pub data Item { name: Text, weight: Weight, priority: Int, position: Position }

pub type Sheet { pub readonly aircraft: Aircraft, pub readonly items: List<Item> }
  claim makes_sense(@aircraft, @items)
  claim has_no_clash(@aircraft.positions, @items)
  claim arms_agree(@aircraft, @items, [])

// A change to the load. It names its items, and a swap exchanges their positions.
pub type Correction = move(Text, Position) | swap(Text, Text) | offload(Text)

pub Correction is Shown {
  fn text(self) -> Text {
    match self {
      :move(name, to) => "move {name} to position {to.name} in hold {to.hold}"
      :swap(first, second) => "swap {first} with {second}"
      :offload(name) => "offload {name}"
    }
  }
}

// The names of the items that it handles.
pub fn Correction.items(self) -> List<Text> {
  match self {
    :move(name, _) | :offload(name) => [name]
    :swap(first, second) => [first, second]
  }
}

// The names of its two items, which are the same unless it's a swap.
pub spec fn Correction.item(self) -> Text {
  match self {
    :move(name, _) | :swap(name, _) | :offload(name) => name
  }
}

pub spec fn Correction.partner(self) -> Text {
  match self {
    :move(name, _) | :swap(_, name) | :offload(name) => name
  }
}

pub spec fn Correction.handles(self, name: Text) -> Bool { name == @item() or name == @partner() }

// A swap is the same whichever of its items is named first, and a move whatever its position's arm.
pub fn Correction.is_same_as(self, other: Correction) -> Bool {
  if self is :move(name, to) and other is :move(other_name, other_to) {
    return name == other_name and to.hold == other_to.hold and to.name == other_to.name
  }

  self == other or (self is :swap(first, second) and other == :swap(second, first))
}

// `two_arms` has the position as it was first given, and the other arm. The others that are about a
// position have its name, and then its hold. `clash` has the names of two items.
pub type BadLoad =
  | duplicate_hold(Text)
  | duplicate_item(Text)
  | unknown_hold(Text)
  | unknown_item(Text)
  | too_heavy
  | two_arms(Position, Arm)
  | duplicate_position(Text, Text)
  | unknown_position(Text, Text)
  | overlaps_itself(Text, Text)
  | clash(Text, Text)

BadLoad is Shown {
  fn text(self) -> Text {
    match self {
      :duplicate_hold(name) => "two holds are named {name}"
      :duplicate_item(name) => "two items are named {name}"
      :unknown_hold(name) => "there's no hold named {name}"
      :unknown_item(name) => "there's no item named {name} aboard"
      :too_heavy => "the aircraft and its load weigh more than {max_kg} kg"
      :two_arms(at, other) =>
        "position {at.name} in hold {at.hold} is given two arms, {at.arm} mm and {other} mm"
      :duplicate_position(name, hold) => "position {name} in hold {hold} is listed twice"
      :unknown_position(name, hold) => "there's no position {name} listed in hold {hold}"
      :overlaps_itself(name, hold) => "position {name} in hold {hold} is said to overlap itself"
      :clash(first, second) => "there isn't room for both {first} and {second} where they are"
    }
  }
}

// How far a load is from its limits. The kilograms are those outside the envelope's weights plus
// those over each hold's and each position's limit, and the millimeters are the center of
// gravity's, rounded up. The kilograms count first in a comparison.
pub data Miss { kg: Int, mm: Int }

pub Miss is Ordered

pub fn Miss.is_zero(self) -> Bool { @kg == 0 and @mm == 0 }

// The load may be outside the aircraft's limits, since that's what there is to correct.
pub fn Sheet.new(take aircraft: Aircraft, take items: List<Item>) -> Sheet fails BadLoad {
  claim succeeds
    == (makes_sense(aircraft, items)
      and has_no_clash(aircraft.positions, items)
      and arms_agree(aircraft, items, []))
  claim if succeeds {
    identical(result.aircraft, aircraft) and result.items == items
  }

  var holds = Set<Text>(), names = Set<Text>()
  for at, hold in aircraft.holds {
    invariant every name: Text { holds.has(name) == has_hold(aircraft.holds[..at], name) }
    invariant aircraft.holds[..at].all_distinct(earlier => earlier.name)

    if holds.has(hold.name) { fail :duplicate_hold(hold.name) }
    holds.add(hold.name)
  }

  check_listings(aircraft.holds, aircraft.positions)
  for at, item in items {
    invariant every name: Text { names.has(name) == is_aboard(items[..at], name) }
    invariant items[..at].all_distinct(earlier => earlier.name)
    invariant every earlier in items[..at] { has_place(aircraft, earlier.position) }

    if names.has(item.name) { fail :duplicate_item(item.name) }
    if not holds.has(item.position.hold) { fail :unknown_hold(item.position.hold) }
    check_position(aircraft.positions, item.position)
    names.add(item.name)
  }

  if aircraft.weight + items.sum(item => Int(item.weight)) > max_kg { fail :too_heavy }
  check_clashes(aircraft.positions, items)
  check_arms(aircraft, items)
  Sheet { aircraft, items }
}

// Fails if an item gives its position another arm than the list does, or than another item.
fn check_arms(aircraft: Aircraft, items: [Item]) fails BadLoad {
  claim succeeds == arms_agree(aircraft, items, [])

  var positions = Map<(Text, Text), Position>()
  for at, item in items {
    invariant every earlier in items[..at] {
      positions.get((earlier.position.hold, earlier.position.name)) == some(earlier.position)
    }

    invariant every key, position in positions {
      key == (position.hold, position.name)
        and any earlier in items[..at] { earlier.position == position }
    }

    here = item.position
    check_listed_arm(aircraft.positions, here)
    positions.get_or_insert((here.hold, here.name), here).check_arm(here)
  }
}

pub fn Sheet.weight(self) -> Weight { @aircraft.weight + @items.sum(item => Int(item.weight)) }

pub fn Sheet.moment(self) -> KgMm {
  @aircraft.weight * @aircraft.arm + @items.sum(item => item.weight * item.position.arm)
}

// In millimeters aft of the datum. It's for display, since the limits are tested without rounding.
pub fn Sheet.center_of_gravity(self) -> F64 { F64(@moment()) / F64(@weight()) }

pub fn Sheet.weight_in(self, hold: Hold) -> Int {
  claim result == held(@items, hold)

  @items.sum(item => if item.position.hold == hold.name { Int(item.weight) } else { 0 })
}

pub fn Sheet.miss(self) -> Miss {
  claim (result.kg, result.mm) == miss_of(@aircraft, @items)

  (weight, moment) = (@weight(), @moment())
  Miss {
    kg: @aircraft.envelope.kg_outside(weight) + @kg_over_holds() + @kg_over_positions(),
    mm: @aircraft.envelope.mm_outside(weight, moment),
  }
}

fn Sheet.kg_over_holds(self) -> Int {
  claim result == overload_of(@aircraft.holds, @items)

  @aircraft.holds.sum(hold => max(0, @weight_in(hold) - hold.max_weight))
}

fn Sheet.kg_over_positions(self) -> Int {
  claim result == position_overload(@aircraft.positions, @items)

  @aircraft.positions.sum(listing => max(0, listing.excess(@items)))
}

pub fn Sheet.is_within_limits(self) -> Bool {
  claim result == may_fly(@aircraft, @items)

  @aircraft.envelope.contains(@weight(), @moment())
    and @aircraft.holds.all(hold => @weight_in(hold) <= hold.max_weight)
    and @aircraft.positions.all(listing => listing.excess(@items) <= 0)
}

pub fn Sheet.item(self, name: Str) -> Item? { @items.first_where(item => item.name == name) }

internal fn Sheet.has_items_of(self, correction: Correction) -> Bool {
  claim result == (is_aboard(@items, correction.item()) and is_aboard(@items, correction.partner()))

  correction.items().all(name => @item(name) is not none)
}

// Fails if the correction names an item, a hold or a position that isn't there.
pub fn Sheet.check(self, correction: Correction) fails BadLoad {
  claim succeeds == can_do(@aircraft, @items, correction)

  for name in correction.items() {
    if @item(name) is none { fail :unknown_item(name) }
  }

  if correction is :move(_, to) {
    if not @aircraft.holds.any(hold => hold.name == to.hold) { fail :unknown_hold(to.hold) }
    check_position(@aircraft.positions, to)
  }
}

internal fn Sheet.has_room_for(self, correction: Correction) -> Bool {
  claim result == has_room(@aircraft, @items, correction)

  @first_blocker(correction) is none
}

// The index of an item that leaves the correction no room.
internal fn Sheet.first_blocker(self, correction: Correction) -> Size? {
  claim if result is some(at) {
    at < @items.size and blocks(@aircraft, @items[at], correction)
  } else {
    has_room(@aircraft, @items, correction)
  }

  :move(name, to) = correction else return none
  blockers = blockers_of(@aircraft.positions, @items, name, to)

  // Each of them blocks the move, and nothing else does.
  prove every at, item in @items { blockers.has(at) == blocks(@aircraft, item, correction) }
  blockers.first()
}

// Changes the sheet to show a correction as done.
internal fn Sheet.apply(edit self, correction: Correction) {
  proved require has_destination(@aircraft, correction)
    and arms_agree(@aircraft, @items, [correction])
  proved require has_room(@aircraft, @items, correction)

  claim identical(@aircraft, old @aircraft)
  claim @items == corrected(old @items, correction)

  // No deadload goes missing from the sheet, or changes its weight or priority, but by its offload.
  claim every was in old @items {
    correction == :offload(was.name) or any item in @items {
      item.name == was.name and item.weight == was.weight and item.priority == was.priority
    }
  }

  proof corrected_makes_sense(@aircraft, @items, correction)
  proof arms_still_agree(@aircraft, @items, [correction], correction)

  match correction {
    :move(name, to) => @items = @items.map(item => placed(item, name, to))
    :swap(first, second) => {
      a = @item(first) else panic("a checked correction's items are aboard")
      b = @item(second) else panic("a checked correction's items are aboard")
      @items = @items.map(item => placed(placed(item, first, b.position), second, a.position))
    }
    :offload(name) => @items.retain(item => item.name != name)
  }
}

// The item, in its new position if it's the one that's named.
fn placed(item: Item, name: Str, position: Position) -> Item {
  claim result
    == Item { ..item, position: if item.name == name { position } else { item.position } }

  if item.name == name { Item { ..item, position } } else { item }
}

// No two holds or items share a name, the list of positions is good, each item is in a place that
// the aircraft has, and it isn't all too heavy.
pub spec fn makes_sense(aircraft: Aircraft, items: [Item]) -> Bool {
  aircraft.holds.all_distinct(hold => hold.name)
    and is_good_list(aircraft.holds, aircraft.positions)
    and items.all_distinct(item => item.name)
    and (every item in items { has_place(aircraft, item.position) })
    and aircraft.weight + items.sum(item => Int(item.weight)) <= max_kg
}

// Each position has the same arm wherever the aircraft, these items and these corrections give it.
pub spec fn arms_agree(aircraft: Aircraft, items: [Item], corrections: [Correction]) -> Bool {
  (every item in items { fits_sheet(item.position, aircraft, items) })
    and every correction in corrections {
      if correction is :move(_, to) {
        fits_sheet(to, aircraft, items) and fits_moves(to, corrections)
      }
    }
}

spec fn fits_sheet(position: Position, aircraft: Aircraft, items: [Item]) -> Bool {
  fits_listings(position, aircraft.positions)
    and every item in items { agree(item.position, position) }
}

pub spec fn fits_moves(position: Position, corrections: [Correction]) -> Bool {
  every correction in corrections {
    if correction is :move(_, to) { agree(to, position) }
  }
}

// If the loaders would take them for one position, then they have one arm.
pub spec fn agree(a: Position, b: Position) -> Bool {
  if a.hold == b.hold and a.name == b.name { a.arm == b.arm } else { true }
}

// The correction only names items, holds and positions that are there.
pub spec fn can_do(aircraft: Aircraft, items: [Item], correction: Correction) -> Bool {
  is_aboard(items, correction.item())
    and is_aboard(items, correction.partner())
    and has_destination(aircraft, correction)
}

pub spec fn has_destination(aircraft: Aircraft, correction: Correction) -> Bool {
  if correction is :move(_, to) { has_place(aircraft, to) } else { true }
}

spec fn has_place(aircraft: Aircraft, at: Position) -> Bool {
  has_hold(aircraft.holds, at.hold) and has_position(aircraft.positions, at)
}

pub spec fn has_hold(holds: [Hold], name: Text) -> Bool {
  any hold in holds { hold.name == name }
}

pub spec fn is_aboard(items: [Item], name: Text) -> Bool {
  any item in items { item.name == name }
}

// A move has room if its item would clash with no other. A swap or an offload always has.
pub spec fn has_room(aircraft: Aircraft, items: [Item], correction: Correction) -> Bool {
  every item in items { not blocks(aircraft, item, correction) }
}

pub spec fn blocks(aircraft: Aircraft, item: Item, correction: Correction) -> Bool {
  correction is :move(name, to)
    and item.name != name
    and would_clash(aircraft.positions, item.position, to)
}

// What's aboard once a correction is done.
pub spec fn corrected(items: [Item], correction: Correction) -> [Item] {
  match correction {
    :move(name, to) => items.map(item => placed(item, name, to))
    :swap(first, second) => {
      a = items.first_where(item => item.name == first) else return items
      b = items.first_where(item => item.name == second) else return items
      items.map(item => placed(placed(item, first, b.position), second, a.position))
    }
    :offload(name) => items.filter(item => item.name != name)
  }
}

// The weight and center of gravity are within the envelope, and no hold or position is over its
// limit.
pub spec fn may_fly(aircraft: Aircraft, items: [Item]) -> Bool {
  weight = aircraft.weight + items.sum(item => Int(item.weight))
  moment = aircraft.weight * aircraft.arm + items.sum(item => item.weight * item.position.arm)
  aircraft.envelope.allows(weight, moment)
    and (every listing in aircraft.positions { is_within_limit(listing, items) })
    and every hold in aircraft.holds {
      items.sum(item => if item.position.hold == hold.name { Int(item.weight) } else { 0 })
        <= hold.max_weight
    }
}

// The kilograms and the millimeters by which a load misses its limits.
pub spec fn miss_of(aircraft: Aircraft, items: [Item]) -> (Int, Int) {
  opaque

  claim result.0 >= 0 and result.1 >= 0

  weight = aircraft.weight + items.sum(item => Int(item.weight))
  moment = aircraft.weight * aircraft.arm + items.sum(item => item.weight * item.position.arm)
  kg = aircraft.envelope.kg_away(weight)
    + overload_of(aircraft.holds, items)
    + position_overload(aircraft.positions, items)
  (kg, aircraft.envelope.mm_away(weight, moment))
}

pub spec fn overload_of(holds: [Hold], items: [Item]) -> Int {
  claim result >= 0
  claim (result == 0) == every hold in holds { held(items, hold) <= hold.max_weight }

  holds.sum(hold => max(0, held(items, hold) - hold.max_weight))
}

pub spec fn held(items: [Item], hold: Hold) -> Int {
  items.sum(item => if item.position.hold == hold.name { Int(item.weight) } else { 0 })
}

pub proof fn no_miss_may_fly(aircraft: Aircraft, items: [Item]) {
  claim (miss_of(aircraft, items) == (0, 0)) == may_fly(aircraft, items)

  weight = aircraft.weight + items.sum(item => Int(item.weight))
  moment = aircraft.weight * aircraft.arm + items.sum(item => item.weight * item.position.arm)
  no_distance_is_allowed(aircraft.envelope, weight, moment)
}

pub proof fn corrected_makes_sense(aircraft: Aircraft, items: [Item], correction: Correction) {
  require makes_sense(aircraft, items), has_destination(aircraft, correction)

  claim makes_sense(aircraft, corrected(items, correction))
}

// A correction only puts items in positions that were already given.
pub proof fn arms_still_agree(
  aircraft: Aircraft,
  items: [Item],
  corrections: [Correction],
  done: Correction,
) {
  require arms_agree(aircraft, items, corrections), corrections.has(done)

  claim arms_agree(aircraft, corrected(items, done), corrections)
}
