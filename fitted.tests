// Flights on aircraft that list their positions.

import random { Rng }
import ./layout { Listing }
import ./model { Flight, has_clash, random_flight }
import ./sheet { Aircraft, Correction, Item, Position, Sheet }

// A small aircraft that's too full to move much freely.
pub fn random_fitted_flight(seed: u64) -> Flight {
  var rng = random.new(seed)
  plain = random_flight(seed).sheet.aircraft

  // Each hold has positions of the same names.
  positions = List.filled_by(9, at => Position {
    name: "{at % 3}",
    hold: plain.holds[at / 3].name,
    arm: plain.arm - 1_000 + at * 250,
  })

  // The last hold may be left unlisted.
  listed = positions[..if rng.below(3) == 0 { 6 } else { 9 }]
  aircraft = Aircraft {
    ..plain,
    positions: listed.map(position => draw_listing(edit rng, position)),
  }

  var items = List<Item>()
  for _ in 0..4 + rng.below(6) {
    item = Item {
      name: "{items.size}",
      weight: 10 + rng.below(12) * 10 + rng.below(2),
      priority: rng.below(3) - 1,
      position: positions[rng.below(9)],
    }

    if not has_clash(aircraft, items + [item]) { items.push(item) }
  }

  var offers = List<Correction>()
  for _ in 0..10 {
    (name, other) = ("{rng.below(items.size)}", items[rng.below(items.size)])
    offers.push_unique(match rng.below(10) {
      0..=3 => :move(name, other.position)
      4..=7 => :move(name, positions[rng.below(9)])
      8 => :swap(name, other.name)
      else => :offload(name)
    })
  }

  Flight { sheet: Sheet.new(aircraft, items), offers }
}

fn draw_listing(edit rng: Rng, position: Position) -> Listing {
  Listing {
    position,
    takes: if rng.below(5) == 0 { :any_number } else { :one_item },
    max_weight: if rng.below(3) == 0 { rng.below(16) * 10 } else { none },
    overlaps: List
      .filled_by(3, at => "{at}")
      .filter(name => name != position.name and rng.below(6) == 0),
  }
}
