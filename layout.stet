// The positions that an aircraft lists, and what fits in them.

import ./sheet { BadLoad, Hold, Item, Position, agree, has_hold }
import ./units { Kg }

// One item is a container or a pallet, and any number are loose load.
pub type Takes = one_item | any_number

// A position that an aircraft lists. A hold with listed positions has no others.
pub data Listing {
  position: Position,
  takes: Takes = :one_item,
  // It's for all that's in the position.
  max_weight: Kg? = none,
  // The names of other positions in its hold. An overlap works both ways, whichever one lists it.
  overlaps: List<Text> = [],
}

// How far these items put the position over its weight limit, or zero if it has none.
internal fn Listing.excess(self, items: [Item]) -> Int {
  claim result == excess_in(self, items)

  limit = @max_weight else return 0
  items.sum(item => if item.position.is_same_as(@position) { Int(item.weight) } else { 0 }) - limit
}

internal fn check_listings(holds: [Hold], listings: [Listing]) fails BadLoad {
  claim succeeds == is_good_list(holds, listings)

  for at, listing in listings {
    Position { name, hold, .. } = listing.position
    if is_listed(listings[..at], hold, name) { fail :duplicate_position(name, hold) }
    if not holds.any(known => known.name == hold) { fail :unknown_hold(hold) }
    for other in listing.overlaps {
      if other == name { fail :overlaps_itself(name, hold) }
      if not is_listed(listings, hold, other) { fail :unknown_position(other, hold) }
    }
  }
}

// Fails if the position's hold has listed positions, and this isn't one of them.
internal fn check_position(listings: [Listing], at: Position) fails BadLoad {
  claim succeeds == has_position(listings, at)

  if not is_listed(listings, at.hold, at.name)
      and listings.any(listing => listing.position.hold == at.hold) {
    fail :unknown_position(at.name, at.hold)
  }
}

// Fails if the position is listed with another arm.
internal fn check_listed_arm(listings: [Listing], at: Position) fails BadLoad {
  claim succeeds == fits_listings(at, listings)

  for listing in listings { listing.position.check_arm(at) }
}

internal fn check_clashes(listings: [Listing], items: [Item]) fails BadLoad {
  proved require items.all_distinct(item => item.name)

  claim succeeds == has_no_clash(listings, items)

  // Whatever clashes with a later item in a position shows up in a clash with the first.
  for listing in listings {
    first = items.first_where(item => item.position.is_same_as(listing.position)) else continue
    if blockers_of(listings, items, first.name, first.position).first() is some(other) {
      fail :clash(first.name, items[other].name)
    }
  }
}

// The indexes of the other items that the named one would clash with in this position.
internal fn blockers_of(listings: [Listing], items: [Item], name: Str, to: Position) -> List<Size> {
  claim result.all_distinct(at => at) and every at in result { at < items.size }
  claim every at, other in items {
    result.has(at) == (other.name != name and would_clash(listings, other.position, to))
  }

  names = names_clashing_with(listings, to)
  var found = List<Size>()
  if names.is_empty() { return found }
  for at, other in items {
    if other.position.hold == to.hold and names.has(other.position.name) and other.name != name {
      found.push(at)
    }
  }

  found
}

// The positions in this one's hold that have to be empty for an item to go in it.
internal fn names_clashing_with(listings: [Listing], to: Position) -> List<Text> {
  claim every other: Position {
    would_clash(listings, other, to) == (other.hold == to.hold and result.has(other.name))
  }

  var names = List<Text>()
  for listing in listings {
    if listing.position.hold != to.hold { continue }
    if listing.overlaps.has(to.name) { names.push(listing.position.name) }
    if listing.position.name == to.name {
      names.extend(listing.overlaps)
      if listing.takes is :one_item { names.push(to.name) }
    }
  }

  names
}

fn is_listed(listings: [Listing], hold: Str, name: Str) -> Bool {
  listings.any(listing => listing.position.name == name and listing.position.hold == hold)
}

// Each position is listed once, in a known hold, and only overlaps others that are listed.
pub spec fn is_good_list(holds: [Hold], listings: [Listing]) -> Bool {
  opaque

  every at, listing in listings {
    has_hold(holds, listing.position.hold)
      and (every i in 0..at { not listings[i].position.is_same_as(listing.position) })
      and every name in listing.overlaps {
        name != listing.position.name and any other in listings {
          other.position.hold == listing.position.hold and other.position.name == name
        }
      }
  }
}

// The position is listed, or else its hold lists none.
pub spec fn has_position(listings: [Listing], at: Position) -> Bool {
  opaque

  (any listing in listings { listing.position.is_same_as(at) })
    or every listing in listings { listing.position.hold != at.hold }
}

pub spec fn fits_listings(position: Position, listings: [Listing]) -> Bool {
  opaque

  every listing in listings { agree(listing.position, position) }
}

pub spec fn has_no_clash(listings: [Listing], items: [Item]) -> Bool {
  opaque

  every a in items {
    every b in items {
      a.name == b.name or not would_clash(listings, a.position, b.position)
    }
  }
}

// They're the same position and it takes one item, or they overlap.
pub spec fn would_clash(listings: [Listing], a: Position, b: Position) -> Bool {
  opaque

  any listing in listings { listing.keeps_apart(a, b) or listing.keeps_apart(b, a) }
}

spec fn Listing.keeps_apart(self, here: Position, there: Position) -> Bool {
  @position.name == here.name
    and @position.hold == here.hold == there.hold
    and (@overlaps.has(there.name) or (there.name == here.name and @takes is :one_item))
}

pub spec fn is_within_limit(listing: Listing, items: [Item]) -> Bool {
  if listing.max_weight is some(limit) { weight_at(listing.position, items) <= limit } else { true }
}

pub spec fn position_overload(listings: [Listing], items: [Item]) -> Int {
  opaque

  claim result >= 0
  claim (result == 0) == every listing in listings { is_within_limit(listing, items) }

  listings.sum(listing => max(0, excess_in(listing, items)))
}

pub spec fn excess_in(listing: Listing, items: [Item]) -> Int {
  if listing.max_weight is some(limit) { weight_at(listing.position, items) - limit } else { 0 }
}

pub spec fn weight_at(at: Position, items: [Item]) -> Int {
  items.sum(item => {
    if item.position.hold == at.hold and item.position.name == at.name {
      Int(item.weight)
    } else {
      0
    }
  })
}
