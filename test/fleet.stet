// The large aircraft that the scripts time. The tests of plans use the wide-bodies too.

import trim {
  Aircraft, Arm, Corner, Correction, Envelope, Hold, Item, Kg, Listing, Planner, Position, Sheet,
  Weight,
}

// Its ramp confirms everything at once.
pub fn planner_with(take sheet: Sheet, offers: [Correction]) -> Planner {
  var planner = Planner.new(sheet)
  for offer in offers { planner.offer(offer, _ => :confirmed) }

  planner
}

pub fn freighter(arm: Arm, forward_limit: Kg = 40_000) -> Aircraft {
  envelope = Envelope.new(
    [Corner { weight: 180_000, arm: 31_000 }, Corner { weight: 300_000, arm: 31_500 }],
    [Corner { weight: 180_000, arm: 33_000 }, Corner { weight: 300_000, arm: 33_500 }],
  )

  holds: List<Hold> = [
    Hold { name: "forward", max_weight: forward_limit },
    Hold { name: "aft", max_weight: 90_000 },
  ]

  Aircraft { envelope, holds, weight: 200_000, arm }
}

pub const freighter_tail = Position { name: "2", hold: "aft", arm: 52_000 }

// These make a freighter tail-heavy.
pub fn pieces() -> List<Item> {
  List.filled_by(1_000, at => Item {
    name: "{at}",
    weight: 20 + at * 37 % 80,
    priority: at % 5,
    position: freighter_tail,
  })
}

// It has 28 containers in 32 positions, and the forward hold's last two rows are empty.
pub fn wide_body(arm: Arm) -> Sheet {
  envelope = Envelope.new(
    [Corner { weight: 120_000, arm: 32_200 }, Corner { weight: 178_000, arm: 32_400 }],
    [Corner { weight: 120_000, arm: 33_500 }, Corner { weight: 178_000, arm: 33_700 }],
  )

  containers =
    List.filled_by(28, at => (if at < 14 { "F{at}" } else { "A{at - 14}" }, Weight(300 + at * 25)))

  wide_body_with(envelope, forward_rows: 9, containers, arm)
}

// Each container is in the position that it's named for, from F0 in the forward hold and from A0 to
// A13 in the aft one.
pub fn wide_body_with(
  envelope: Envelope,
  forward_rows: Size,
  containers: [(Text, Weight)],
  arm: Arm,
) -> Sheet {
  holds: List<Hold> = [
    Hold { name: "forward", max_weight: 18_000 },
    Hold { name: "aft", max_weight: 15_000 },
  ]

  places = rows("forward", "F", forward_rows, 15_000) + rows("aft", "A", 7, 40_000)
  items = containers.map(((name, weight)) => Item {
    name,
    weight,
    priority: 2,
    position: places.first_where(place => place.name == name) else panic("it's listed"),
  })

  positions = places.map(position => Listing { position })
  Sheet.new(Aircraft { envelope, holds, weight: 150_000, arm, positions }, items)
}

fn rows(hold: Str, prefix: Str, count: Size, first_arm: Arm) -> List<Position> {
  List.filled_by(2 * count, at => Position {
    name: "{prefix}{at}",
    hold,
    arm: first_arm + at / 2 * 1_600,
  })
}

// For each item in turn, its move to every other listed position, its swaps and its offload.
pub fn every_correction(sheet: Sheet) -> List<Correction> {
  var corrections = List<Correction>()
  for at, item in sheet.items {
    for listing in sheet.aircraft.positions {
      if listing.position != item.position { corrections.push(:move(item.name, listing.position)) }
    }

    for other in sheet.items[at + 1..] { corrections.push(:swap(item.name, other.name)) }
    corrections.push(:offload(item.name))
  }

  corrections
}
