// Times plans of hundreds of steps on a freighter that lists its positions, at the default effort.

import runs
import trim {
  Aircraft, Corner, Correction, Envelope, Finding, Hold, Item, Listing, Planner, Position, Sheet,
}

const back = Position { name: "2", hold: "aft", arm: 52_000 }
const bulk = Position { name: "bulk", hold: "forward", arm: 12_000 }
const pallet = Position { name: "P", hold: "forward", arm: 12_000 }

data Flight { positions: List<Listing> = [], items: List<Item> = [], offers: List<Correction> = [] }

// These make it tail-heavy. The aft hold lists no positions.
fn pieces() -> List<Item> {
  List.filled_by(1_000, at => Item {
    name: "{at}",
    weight: 20 + at * 37 % 80,
    priority: at % 5,
    position: back,
  })
}

// Each piece may go to bulk, come off, or go to any of 16 positions that are taken for good.
fn with_loose_load(overlaps: List<Text>) -> Flight {
  taken =
    List.filled_by(16, at => Position { name: "C{at}", hold: "forward", arm: 11_000 - 400 * at })
  var flight = Flight { positions: taken.map(position => Listing { position }), items: pieces() }
  flight.positions.push(Listing { position: bulk, takes: :any_number, overlaps })
  flight.positions.push(Listing { position: pallet })
  for piece in pieces() {
    flight.offers.push(:move(piece.name, bulk))
    flight.offers.push(:offload(piece.name))
    for to in taken { flight.offers.push(:move(piece.name, to)) }
  }

  for position in taken {
    flight.items.push(Item { name: position.name, weight: 100, priority: 9, position })
  }

  flight
}

// Returns what the planner found, and how long that took.
fn timed(title: Str, flight: Flight) -> (Finding, Duration) {
  envelope = Envelope.new(
    [Corner { weight: 180_000, arm: 31_000 }, Corner { weight: 300_000, arm: 31_500 }],
    [Corner { weight: 180_000, arm: 33_000 }, Corner { weight: 300_000, arm: 33_500 }],
  )

  holds: List<Hold> = [
    Hold { name: "forward", max_weight: 40_000 },
    Hold { name: "aft", max_weight: 90_000 },
  ]

  aircraft = Aircraft { envelope, holds, weight: 200_000, arm: 34_000, positions: flight.positions }
  var planner = Planner.new(Sheet.new(aircraft, flight.items))
  for offer in flight.offers { planner.offer(offer, _ => :confirmed) }

  started = Clock.monotonic()
  finding = planner.plan()
  wait = Clock.monotonic() - started
  Console.print("{title}: {finding.plan().steps.size} steps in {wait}")
  if wait > 10s { panic("it's planned within ten seconds") }
  (finding, wait)
}

fn main() {
  runs.keeping(() => {
    (plain, plain_wait) = timed("No overlap", with_loose_load([]))
    (overlapped, wait) = timed("An idle overlap", with_loose_load(["P"]))
    for finding in [plain, overlapped] {
      :found(plan) = finding else panic("there's a plan")
      if plan.steps.size > 352 { panic("352 steps are enough") }
    }

    if wait > plain_wait * 2 + 1s { panic("it takes about as long with the overlap") }
  })
}
