// Flights on aircraft that list their positions.

import random { Rng }
import ./envelope { Corner, Envelope }
import ./layout { Listing }
import ./model { Flight, has_clash, random_flight }
import ./sheet { Aircraft, Correction, Hold, Item, Position, Sheet }
import ./units { Arm, Weight }

// A small aircraft that's too full to move much freely.
pub fn random_fitted_flight(seed: u64) -> Flight {
  var rng = random.new(seed)
  plain = random_flight(seed).sheet.aircraft

  // Each hold has positions of the same names.
  positions = List.filled_by(9, at => Position {
    name: "{at % 3}",
    hold: plain.holds[at / 3].name,
    arm: plain.arm - 1_000 + at * 250,
  })

  // The last hold may be left unlisted.
  listed = positions[..if rng.below(3) == 0 { 6 } else { 9 }]
  aircraft = Aircraft {
    ..plain,
    positions: listed.map(position => draw_listing(edit rng, position)),
  }

  var items = List<Item>()
  for _ in 0..4 + rng.below(6) {
    item = Item {
      name: "{items.size}",
      weight: 10 + rng.below(12) * 10 + rng.below(2),
      priority: rng.below(3) - 1,
      position: positions[rng.below(9)],
    }

    if not has_clash(aircraft, items + [item]) { items.push(item) }
  }

  var offers = List<Correction>()
  for _ in 0..10 {
    (name, other) = ("{rng.below(items.size)}", items[rng.below(items.size)])
    offers.push_unique(match rng.below(10) {
      0..=3 => :move(name, other.position)
      4..=7 => :move(name, positions[rng.below(9)])
      8 => :swap(name, other.name)
      else => :offload(name)
    })
  }

  Flight { sheet: Sheet.new(aircraft, items), offers }
}

fn draw_listing(edit rng: Rng, position: Position) -> Listing {
  Listing {
    position,
    takes: if rng.below(5) == 0 { :any_number } else { :one_item },
    max_weight: if rng.below(3) == 0 { rng.below(16) * 10 } else { none },
    overlaps: List
      .filled_by(3, at => "{at}")
      .filter(name => name != position.name and rng.below(6) == 0),
  }
}

const wide_holds: List<Hold> = [
  Hold { name: "forward", max_weight: 18_000 },
  Hold { name: "aft", max_weight: 15_000 },
]

// It has 28 containers in 32 positions, and every move, swap and offload is on offer.
pub fn wide_body(arm: Arm) -> Flight {
  envelope = Envelope.new(
    [Corner { weight: 120_000, arm: 32_200 }, Corner { weight: 178_000, arm: 32_400 }],
    [Corner { weight: 120_000, arm: 33_500 }, Corner { weight: 178_000, arm: 33_700 }],
  )

  (forward, aft) = (rows("forward", 9, 15_000), rows("aft", 7, 40_000))
  taken = forward[..14] + aft
  items = List.filled_by(28, at => Item {
    name: "{at}",
    weight: 300 + at * 25,
    priority: 2,
    position: taken[at],
  })

  var offers = List<Correction>()
  for at, item in items {
    for to in forward + aft {
      if to != item.position { offers.push(:move(item.name, to)) }
    }

    for other in items[at + 1..] { offers.push(:swap(item.name, other.name)) }
    offers.push(:offload(item.name))
  }

  positions = (forward + aft).map(position => Listing { position })
  aircraft = Aircraft { envelope, holds: wide_holds, weight: 150_000, arm, positions }
  Flight { sheet: Sheet.new(aircraft, items), offers }
}

// Another, with a container of each weight in the position that it's named for, from F0 to F15 and
// A0 to A13. On offer are every move, then every swap, and then every offload.
pub fn wide_body_with(containers: [(Str, Weight)], arm: Arm) -> Flight {
  envelope = Envelope.new(
    [120_000, 200_000].map(weight => Corner { weight, arm: 32_200 }),
    [120_000, 200_000].map(weight => Corner { weight, arm: 33_500 }),
  )

  var places = rows("forward", 8, 15_000) + rows("aft", 7, 40_000)
  for at, edit place in places {
    place.name = if at < 16 { "F{at}" } else { "A{at - 16}" }
  }

  items = containers.map(((name, weight)) => Item {
    name,
    weight,
    priority: 2,
    position: places.first_where(place => place.name == name) else panic("it's listed"),
  })

  var offers = List<Correction>()
  for item in items {
    for to in places {
      if to != item.position { offers.push(:move(item.name, to)) }
    }
  }

  for at, item in items {
    for other in items[at + 1..] { offers.push(:swap(item.name, other.name)) }
  }

  for item in items { offers.push(:offload(item.name)) }
  positions = places.map(position => Listing { position })
  aircraft = Aircraft { envelope, holds: wide_holds, weight: 150_000, arm, positions }
  Flight { sheet: Sheet.new(aircraft, items), offers }
}

fn rows(hold: Str, count: Size, first_arm: Arm) -> List<Position> {
  List.filled_by(2 * count, at => Position {
    name: "{at / 2 + 1}{if at % 2 == 0 { "L" } else { "R" }}",
    hold,
    arm: first_arm + at / 2 * 1_600,
  })
}
