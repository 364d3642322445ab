// Random flights at an airliner's weights and arms. Each is drawn around a plan, with its limits
// placed so that the plan only just meets them, or only just fails to.

import random { Rng }
import ./envelope { Corner, Envelope }
import ./model { Flight, outcome, total_weight }
import ./sheet { Aircraft, Correction, Hold, Item, Position, Sheet }

// Returns the flight, and the plan that it was drawn around.
pub fn random_airliner(
  seed: u64,
  item_count: Size,
  offer_count: Size,
) -> (Flight, List<Correction>) {
  var rng = random.new(seed)

  // The datum is at the nose, at the wing or behind the tail.
  wing = 32_000 - rng.below(3) * 32_000 + rng.below(1_000)
  positions = List.filled_by(12, at => Position {
    name: "{at}",
    hold: "{at / 3}",
    arm: wing - 22_000 + at * 4_000 + rng.below(500),
  })

  items = List.filled_by(item_count, at => Item {
    name: "{at}",
    weight: 1 + rng.below(if rng.below(3) == 0 { 60 } else { 4_000 }),
    priority: rng.below(4),
    position: positions[rng.below(12)],
  })

  var offers = List<Correction>()
  while offers.size < offer_count {
    name = "{rng.below(item_count)}"
    offers.push_unique(match rng.below(4) {
      0 | 1 => :move(name, positions[rng.below(12)])
      2 => :swap(name, "{rng.below(item_count)}")
      else => :offload(name)
    })
  }

  // The plan only depends on the load, so any limits will do while it's drawn.
  anywhere = [Corner { weight: 1, arm: 0 }, Corner { weight: 1_000_000, arm: 0 }]
  var aircraft = Aircraft {
    envelope: Envelope.new(anywhere, anywhere),
    holds: List.filled_by(4, at => Hold { name: "{at}", max_weight: 0 }),
    weight: 40_000 + rng.below(320_000),
    arm: wing,
  }

  (plan, aboard) = draw_plan(edit rng, Flight { sheet: Sheet.new(aircraft, items), offers })
  for edit hold in aircraft.holds {
    held = total_weight(aboard.filter(item => item.position.hold == hold.name))
    hold.max_weight = max(0, held + margin(edit rng, 6_000))
  }

  weight = aircraft.weight + total_weight(aboard)
  moment = aircraft.weight * wing + aboard.sum(item => item.weight * item.position.arm)
  aircraft.envelope = envelope_around(edit rng, weight, moment)
  (Flight { sheet: Sheet.new(aircraft, items), offers }, plan)
}

// Returns up to eight corrections that are allowed together, and what they leave aboard.
fn draw_plan(edit rng: Rng, flight: Flight) -> (List<Correction>, List<Item>) {
  var plan = List<Correction>(), aboard = copy flight.sheet.items
  for _ in 0..2 + rng.below(7) {
    offer = flight.offers[rng.below(flight.offers.size)]
    if outcome(flight, plan + [offer]) is some(left) {
      plan.push(offer)
      aboard = left
    }
  }

  (plan, aboard)
}

// How much room a limit leaves. It's often none, and sometimes one too little.
fn margin(edit rng: Rng, most: Size) -> Int {
  match rng.below(12) {
    0 => -1
    1..=3 => 0
    else => rng.below(most)
  }
}

// Each side has an edge that slopes through its limit for this load, and bends beyond that.
fn envelope_around(edit rng: Rng, weight: Int, moment: Int) -> Envelope {
  heaviest = weight + margin(edit rng, 20_000)
  forward_limit = moment.floor_div(weight) - margin(edit rng, 300)
  aft_limit = max(forward_limit, moment.ceil_div(weight) + margin(edit rng, 300))
  (run, rise) = (100 + rng.below(2_000), rng.below(41) - 20)

  var forward = List<Corner>(), aft = List<Corner>()
  for steps in [-15, -3, -1, 1, 3] {
    at = weight + steps * run
    if at >= heaviest { break }
    flare = if steps.abs() == 1 { 0 } else { 100 }
    forward.push(Corner { weight: at, arm: forward_limit + steps * rise - rng.below(flare + 1) })
    aft.push(Corner { weight: at, arm: aft_limit + steps * rise + rng.below(flare + 1) })
  }

  shift = (heaviest - weight) * rise / run
  forward.push(Corner { weight: heaviest, arm: forward_limit + shift })
  aft.push(Corner { weight: heaviest, arm: aft_limit + shift })
  Envelope.new(forward, aft)
}
