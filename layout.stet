// The positions that an aircraft lists, and what fits in them.

import ./sheet { BadLoad, Hold, Position, agree, has_hold }

// A position that an aircraft lists. A hold with listed positions has no others.
pub data Listing {
  position: Position,
  // The names of other positions in its hold. An overlap works both ways, whichever one lists it.
  overlaps: List<Text> = [],
}

internal fn check_listings(holds: [Hold], listings: [Listing]) fails BadLoad {
  claim succeeds == is_good_list(holds, listings)

  for at, listing in listings {
    Position { name, hold, .. } = listing.position
    if is_listed(listings[..at], hold, name) { fail :duplicate_position(name, hold) }
    if not holds.any(known => known.name == hold) { fail :unknown_hold(hold) }
    for other in listing.overlaps {
      if other == name { fail :overlaps_itself(name, hold) }
      if not is_listed(listings, hold, other) { fail :unknown_position(other, hold) }
    }
  }
}

// Fails if the position's hold has listed positions, and this isn't one of them.
internal fn check_position(listings: [Listing], at: Position) fails BadLoad {
  claim succeeds == has_position(listings, at)

  if not is_listed(listings, at.hold, at.name)
      and listings.any(listing => listing.position.hold == at.hold) {
    fail :unknown_position(at.name, at.hold)
  }
}

// Fails if the position is listed with another arm.
internal fn check_listed_arm(listings: [Listing], at: Position) fails BadLoad {
  claim succeeds == fits_listings(at, listings)

  for listing in listings { listing.position.check_arm(at) }
}

fn is_listed(listings: [Listing], hold: Str, name: Str) -> Bool {
  listings.any(listing => listing.position.name == name and listing.position.hold == hold)
}

// Each position is listed once, in a known hold, and only overlaps others that are listed.
pub spec fn is_good_list(holds: [Hold], listings: [Listing]) -> Bool {
  opaque

  every at, listing in listings {
    has_hold(holds, listing.position.hold)
      and (every i in 0..at { not listings[i].position.is_same_as(listing.position) })
      and every name in listing.overlaps {
        name != listing.position.name and any other in listings {
          other.position.hold == listing.position.hold and other.position.name == name
        }
      }
  }
}

// The position is listed, or else its hold lists none.
pub spec fn has_position(listings: [Listing], at: Position) -> Bool {
  opaque

  (any listing in listings { listing.position.is_same_as(at) })
    or every listing in listings { listing.position.hold != at.hold }
}

pub spec fn fits_listings(position: Position, listings: [Listing]) -> Bool {
  opaque

  every listing in listings { agree(listing.position, position) }
}
