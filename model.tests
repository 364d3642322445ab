// A slow planner that's written from the spec's words and shares no code with the real one. It
// tries every subset of the offers on a copy of the load, in every order until one has room.

import random
import ./envelope { Corner, Envelope }
import ./sheet { Aircraft, Correction, Hold, Item, Position, Sheet }

pub data Flight { sheet: Sheet, offers: List<Correction> }

// Kilograms outside, millimeters outside, actions and kilograms offloaded. Lower is better.
pub type Rank = (Int, Int, Int, Int)

pub fn best_rank(flight: Flight) -> Rank {
  var ranks = List<Rank>()
  for subset in 0..1 << flight.offers.size {
    var chosen = List<Correction>()
    for at, offer in flight.offers {
      if (subset >> at) % 2 == 1 { chosen.push(offer) }
    }

    if rank(flight, chosen) is some(found) { ranks.push(found) }
  }

  ranks.min() else panic("doing nothing is always allowed")
}

// Returns none if these corrections aren't allowed together.
pub fn rank(flight: Flight, chosen: [Correction]) -> Rank? {
  aboard = try outcome(flight, chosen)
  (kg, mm) = outside(flight.sheet.aircraft, aboard)
  (kg, mm, chosen.size, total_weight(flight.sheet.items) - total_weight(aboard))
}

pub fn total_weight(items: [Item]) -> Int { items.sum(item => Int(item.weight)) }

// What these corrections leave aboard, or none if they aren't allowed together.
pub fn outcome(flight: Flight, chosen: [Correction]) -> List<Item>? {
  original = flight.sheet.items
  var aboard = Map.of(original, item => (item.name, item))
  var handled = List<Text>()
  var gone = List<Item>()
  for correction in chosen {
    match correction {
      :move(name, to) => {
        handled.push(name)
        aboard[name] = Item { ..try aboard.get(name), position: to }
      }
      :swap(first, second) => {
        handled.push(first)
        if second != first { handled.push(second) }
        (a, b) = (copy try aboard.get(first), copy try aboard.get(second))
        aboard[first] = Item { ..a, position: b.position }
        aboard[second] = Item { ..b, position: a.position }
      }
      :offload(name) => {
        handled.push(name)
        gone.push(try aboard.swap_remove(name))
      }
    }
  }

  if Set.of(handled).size < handled.size { return none }
  for name, item in aboard {
    if flight.offers.has(:offload(name)) and gone.any(other => other.priority > item.priority) {
      return none
    }
  }

  if has_clash(flight.sheet.aircraft, aboard.values()) { return none }
  _ = try first_order_with_room(flight.sheet.aircraft, original, chosen)
  aboard.values()
}

// Of the orders that never leave a clash, the one that keeps closest to the order given.
pub fn first_order_with_room(
  aircraft: Aircraft,
  items: [Item],
  chosen: [Correction],
) -> List<Correction>? {
  if chosen.is_empty() { return [] }
  for at, first in chosen {
    after = done_by_hand(items, first)
    if has_clash(aircraft, after) { continue }
    if first_order_with_room(aircraft, after, chosen[..at] + chosen[at + 1..]) is some(rest) {
      return [first] + rest
    }
  }

  none
}

pub fn done_by_hand(before: [Item], correction: Correction) -> List<Item> {
  var items = copy before
  at = correction.items()
    .map(name => before.find_where(item => item.name == name) else panic("gone"))
  match correction {
    :move(_, to) => items[at[0]].position = to
    :swap(_, _) => {
      items[at[0]].position = before[at[1]].position
      items[at[1]].position = before[at[0]].position
    }
    :offload(_) => _ = items.remove(at[0])
  }

  items
}

pub fn outside(aircraft: Aircraft, items: [Item]) -> (Int, Int) {
  var weight: Int = aircraft.weight, moment = aircraft.weight * aircraft.arm, kg = 0
  for item in items {
    weight += item.weight
    moment += item.weight * item.position.arm
  }

  for hold in aircraft.holds {
    held = items.filter(item => item.position.hold == hold.name).sum(item => Int(item.weight))
    if held > hold.max_weight { kg += held - hold.max_weight }
  }

  for listing in aircraft.positions {
    held = total_weight(items.filter(item => item.position == listing.position))
    if listing.max_weight is some(limit) and held > limit { kg += held - limit }
  }

  (forward, aft) = (aircraft.envelope.forward, aircraft.envelope.aft)
  nearest = weight.clamp(aft[0].weight, aft[aft.size - 1].weight)
  (forward_limit, aft_limit) = (limit(forward, nearest), limit(aft, nearest))
  center = Fraction { over: moment, under: weight }
  mm = max(0, max(gap(center, forward_limit), gap(aft_limit, center)))
  (kg + (weight - nearest).abs(), mm)
}

// Whether these items and offers give each position, known by its hold and its name, just one arm.
pub fn has_one_arm_each(items: [Item], offers: [Correction]) -> Bool {
  var given = items.map(item => item.position)
  for offer in offers {
    if offer is :move(_, to) { given.push(to) }
  }

  Set.of(given.map(at => (at.hold, at.name))).size
    == Set.of(given.map(at => (at.hold, at.name, at.arm))).size
}

// Whether two items share a position that takes one, or are in positions that overlap.
pub fn has_clash(aircraft: Aircraft, items: [Item]) -> Bool {
  aircraft.positions.any(listing => {
    in_hold = items.filter(item => item.position.hold == listing.position.hold)
    here = in_hold.count(item => item.position.name == listing.position.name)
    beside = in_hold.count(item => listing.overlaps.has(item.position.name))
    (here > 1 and listing.takes is :one_item) or (here > 0 and beside > 0)
  })
}

data Fraction { over: Int, under: Int }

// How far the second is above the first, rounded up.
fn gap(low: Fraction, high: Fraction) -> Int {
  (high.over * low.under - low.over * high.under).ceil_div(low.under * high.under)
}

fn limit(side: [Corner], weight: Int) -> Fraction {
  var i = 1
  while side[i].weight < weight { i += 1 }
  (low, high) = (side[i - 1], side[i])
  span = high.weight - low.weight
  Fraction { over: low.arm * span + (weight - low.weight) * (high.arm - low.arm), under: span }
}

// A small flight with a crooked envelope, tight holds and many ties. The datum may be anywhere.
pub fn random_flight(seed: u64) -> Flight {
  var rng = random.new(seed)
  datum = rng.below(3) * 1_000
  lightest = 950 + rng.below(200)
  heaviest = 1_250 + rng.below(400)
  forward = [lightest, 1_150 + rng.below(90), heaviest].map(weight => Corner {
    weight,
    arm: 930 + rng.below(70) - datum,
  })

  aft = [lightest, 1_160 + rng.below(90), heaviest].map(weight => Corner {
    weight,
    arm: 1_000 + rng.below(70) - datum,
  })

  holds = ["a", "b", "c"].map(name => Hold { name, max_weight: 100 + rng.below(40) * 10 })
  positions = List.filled_by(5, at => Position {
    name: "{at}",
    hold: holds[at / 2].name,
    arm: at * 500 - datum,
  })

  items = List.filled_by(2 + rng.below(6), at => Item {
    name: "{at}",
    weight: 10 + rng.below(12) * 10 + rng.below(2),
    priority: rng.below(3) - 1,
    position: positions[rng.below(5)],
  })

  var offers = List<Correction>()
  for _ in 0..9 {
    name = "{rng.below(items.size)}"
    offers.push_unique(match rng.below(5) {
      0 | 1 => :move(name, positions[rng.below(5)])
      2 => :swap(name, "{rng.below(items.size)}")
      else => :offload(name)
    })
  }

  aircraft = Aircraft {
    envelope: Envelope.new(forward, aft),
    holds,
    weight: 1_000,
    arm: 1_000 - datum,
  }

  Flight { sheet: Sheet.new(aircraft, items), offers }
}
