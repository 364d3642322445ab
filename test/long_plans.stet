// Times plans of hundreds of steps on a freighter that lists its positions, at the default effort.

import random
import runs
import trim { Aircraft, Correction, Finding, Item, Listing, Position, Sheet }
import ./fleet { freighter, pieces, planner_with }

const bulk = Position { name: "bulk", hold: "forward", arm: 12_000 }
const pallet = Position { name: "P", hold: "forward", arm: 12_000 }

data Flight { positions: List<Listing> = [], items: List<Item> = [], offers: List<Correction> = [] }

// Each piece may go to bulk, come off, or go to any of 16 positions that are taken for good.
fn with_loose_load(overlaps: List<Text>) -> Flight {
  taken =
    List.filled_by(16, at => Position { name: "C{at}", hold: "forward", arm: 11_000 - 400 * at })
  var flight = Flight { positions: taken.map(position => Listing { position }), items: pieces() }
  flight.positions.push(Listing { position: bulk, takes: :any_number, overlaps })
  flight.positions.push(Listing { position: pallet })
  for piece in pieces() {
    flight.offers.push(:move(piece.name, bulk))
    flight.offers.push(:offload(piece.name))
    for to in taken { flight.offers.push(:move(piece.name, to)) }
  }

  for position in taken {
    flight.items.push(Item { name: position.name, weight: 100, priority: 9, position })
  }

  flight
}

// The forward hold has 900 positions, of which some overlap and some are taken. Each piece may go
// to two of them. What's in the way may go to another, so moves wait on each other in chains and
// rings.
fn with_containers(seed: u64) -> Flight {
  var rng = random.new(seed)
  places =
    List.filled_by(900, at => Position { name: "{at}", hold: "forward", arm: 9_000 + 4 * at })
  var flight = Flight { items: pieces() }
  crowding = 1 + rng.below(5)
  for at, position in places {
    is_taken = at % 2 == 0 and rng.below(5) < crowding
    overlaps: List<Text> = if at % 2 == 1 and rng.below(8) < crowding { ["{at - 1}"] } else { [] }
    flight.positions.push(Listing { position, overlaps })
    if not is_taken { continue }

    name = "in {at}"
    flight.items.push(Item { name, weight: 1 + rng.below(100), priority: 9, position })
    flight.offers.push(:move(name, places[rng.below(places.size)]))
  }

  for piece in pieces() {
    for half in 0..2 {
      flight.offers.push(:move(piece.name, places[half * 450 + rng.below(450)]))
    }
  }

  flight
}

// Each piece may go to a net, or to the pallet's position once 300 letters are out from under it.
fn with_mail_in_the_way() -> Flight {
  net = Position { name: "net", hold: "forward", arm: 13_000 }
  var flight = Flight { items: pieces() }
  flight.positions = [
    Listing { position: net, takes: :any_number },
    Listing { position: bulk, takes: :any_number },
    Listing { position: pallet, takes: :any_number, overlaps: ["bulk"] },
  ]

  for piece in pieces() {
    for to in [net, pallet] { flight.offers.push(:move(piece.name, to)) }
  }

  for at in 0..300 {
    flight.items.push(Item { name: "letter {at}", weight: 1, priority: 0, position: bulk })
    flight.offers.push(:move("letter {at}", net))
  }

  flight
}

// Each of 1,000 containers may go to the position of the next, and the last in line is offered
// first.
fn with_one_long_queue() -> Flight {
  places =
    List.filled_by(1_001, at => Position { name: "{at}", hold: "aft", arm: 1_800 * (at - 550) })
  var flight = Flight { positions: places.map(position => Listing { position }) }
  for at, position in places[..1_000] {
    flight.items.push(Item { name: "{at}", weight: 700 + at % 7, priority: 0, position })
    flight.offers.push(:move("{at}", places[at + 1]))
  }

  flight
}

// Returns what the planner found, and how long that took.
fn timed(title: Str, flight: Flight) -> (Finding, Duration) {
  aircraft = Aircraft { ..freighter(arm: 34_000), positions: flight.positions }
  planner = planner_with(Sheet.new(aircraft, flight.items), flight.offers)
  started = Clock.monotonic()
  finding = planner.plan()
  wait = Clock.monotonic() - started
  Console.print("{title}: {finding.plan().steps.size} steps in {wait}")
  if wait > 10s { panic("it's planned within ten seconds") }
  (finding, wait)
}

fn expect_long(title: Str, flight: Flight, limit: Duration) {
  (finding, wait) = timed(title, flight)
  if finding.plan().steps.size < 200 { panic("the plan is long") }
  if wait > limit {
    panic("it takes no longer than a plan whose steps never wait")
  }
}

fn main() {
  runs.keeping(() => {
    (plain, plain_wait) = timed("No overlap", with_loose_load([]))
    (overlapped, wait) = timed("An idle overlap", with_loose_load(["P"]))
    for finding in [plain, overlapped] {
      :found(plan) = finding else panic("there's a plan")
      if plan.steps.size > 352 { panic("352 steps are enough") }
    }

    limit = plain_wait * 2 + 1s
    if wait > limit { panic("it takes about as long with the overlap") }

    // However its steps wait for room, effort limits the wait for a long plan.
    expect_long("Mail in the way", with_mail_in_the_way(), limit)
    expect_long("One long queue", with_one_long_queue(), limit)
    for seed in 0..6 {
      expect_long("Containers {seed}", with_containers(u64(seed)), limit)
    }
  })
}
