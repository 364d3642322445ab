// A small aircraft for the tests, with numbers that can be worked out by hand. It weighs 1,000 kg
// at 1,000 mm. It may weigh up to 1,500 kg, with its center of gravity from 950 to 1,050 mm.

import ./envelope { Corner, Envelope }
import ./layout { Listing }
import ./sheet { Aircraft, Hold, Item, Position, Sheet }
import ./units { Arm, Weight }

pub const nose = Position { name: "1", hold: "forward", arm: 0 }
pub const wing = Position { name: "2", hold: "aft", arm: 1_000 }
pub const tail = Position { name: "3", hold: "aft", arm: 2_000 }

pub fn small_aircraft() -> Aircraft {
  envelope = Envelope.new(
    [Corner { weight: 1_000, arm: 950 }, Corner { weight: 1_500, arm: 950 }],
    [Corner { weight: 1_000, arm: 1_050 }, Corner { weight: 1_500, arm: 1_050 }],
  ) catch _ {
    panic("the sample envelope is well drawn")
  }

  holds: List<Hold> = [
    Hold { name: "forward", max_weight: 200 },
    Hold { name: "aft", max_weight: 400 },
  ]
  Aircraft { envelope, holds, weight: 1_000, arm: 1_000 }
}

pub fn item(name: Str, weight: Weight, position: Position, priority: Int = 0) -> Item {
  Item { name, weight, priority, position }
}

pub fn loaded(items: [Item]) -> Sheet { Sheet.new(small_aircraft(), copy items) }

// One of four positions that share two holds and two names, with either of two arms.
pub data Spot { is_aft: Bool, is_left: Bool, is_far: Bool }

pub fn Spot.position(self) -> Position {
  Position {
    name: if @is_left { "L" } else { "R" },
    hold: if @is_aft { "aft" } else { "forward" },
    arm: if @is_far { 2_000 } else { 1_000 },
  }
}

// The aircraft of README.md's example, and two of its positions.
pub const front = Position { name: "11", hold: "forward", arm: 10_700 }
pub const back = Position { name: "41", hold: "aft", arm: 27_500 }

// With the bags at the back too, it's 109 mm out of trim.
pub fn narrow_body(bags_at: Position = back) -> Sheet {
  envelope = Envelope.new(
    [Corner { weight: 40_000, arm: 18_550 }, Corner { weight: 62_500, arm: 18_700 }],
    [Corner { weight: 40_000, arm: 19_250 }, Corner { weight: 62_500, arm: 19_450 }],
  ) catch _ {
    panic("the sample envelope is well drawn")
  }

  holds = ["forward", "aft"].map(name => Hold { name, max_weight: 2_000 })
  Sheet.new(Aircraft { envelope, holds, weight: 56_000, arm: 19_300 }, [
    item("bags", 900, bags_at, 2),
    item("mail", 600, back, 1),
  ])
}

// The same aircraft's positions, when it's fitted for containers. P is for a pallet.
pub const at_11 = Position { name: "11", hold: "forward", arm: 9_200 }
pub const at_12 = Position { name: "12", hold: "forward", arm: 10_700 }
pub const at_p = Position { name: "P", hold: "forward", arm: 10_000 }
pub const at_31 = Position { name: "31", hold: "aft", arm: 23_000 }
pub const at_41 = Position { name: "41", hold: "aft", arm: 26_000 }
pub const at_42 = Position { name: "42", hold: "aft", arm: 27_500 }
pub const bulk = Position { name: "bulk", hold: "aft", arm: 29_000 }

pub fn listed_aircraft(arm: Arm = 19_500, unlisted: [Position] = []) -> Aircraft {
  Aircraft {
    envelope: narrow_body().aircraft.envelope,
    holds: ["forward", "aft"].map(name => Hold { name, max_weight: 4_000 }),
    weight: 56_000,
    arm,
    positions: [
      Listing { position: at_11 },
      Listing { position: at_12 },
      Listing { position: at_p, overlaps: ["11", "12"] },
      Listing { position: at_31 },
      Listing { position: at_41 },
      Listing { position: at_42 },
      Listing { position: bulk, takes: :any_number, max_weight: 500 },
    ].filter(listing => not unlisted.has(listing.position)),
  }
}

pub fn containerized(items: [Item], arm: Arm = 19_500, unlisted: [Position] = []) -> Sheet {
  Sheet.new(listed_aircraft(arm, unlisted), copy items)
}
