import ./airliners { random_airliner }
import ./envelope { Corner, Envelope }
import ./fitted { random_fitted_flight }
import ./model { Flight, Rank, best_rank, first_order_with_room, random_flight, rank }
import ./samples {
  at_11, at_12, at_31, at_41, at_42, at_p, back, bulk, front, item, listed_aircraft, loaded,
  narrow_body, nose, tail, wing,
}
import ./sheet { Aircraft, Hold, Miss, Position }
import ./steps { step_for }
import ./test/fleet { every_correction, wide_body, wide_body_with }

fn steps_for(sheet: Sheet, offers: [Correction]) -> List<Step> {
  offers.map(offer => step_for(sheet, offer))
}

fn plan_for(sheet: Sheet, offers: [Correction], effort: Size = 1_000_000) -> Finding {
  find_plan(sheet, steps_for(sheet, offers), effort)
}

fn Plan.corrections(self) -> List<Correction> { @steps.map(step => step.correction) }

fn expect_agreement(flight: Flight) -> Finding {
  finding = plan_for(flight.sheet, flight.offers)
  best = best_rank(flight)
  expect rank(flight, finding.plan().corrections()) == best
  expect (finding is :found(_)) == (best.0 == 0 and best.1 == 0)
  expect finding.plan().is_shortest

  // The offloads come first, and the rest are in the order of the offers, as far as there's room.
  sent = finding.plan().corrections()
  moves_and_swaps = flight.offers.filter(offer => offer is not :offload(_) and sent.has(offer))
  offloads = sent.filter(correction => correction is :offload(_))
  expect first_order_with_room(
    flight.sheet.aircraft,
    flight.sheet.items,
    offloads + moves_and_swaps,
  ) == sent
  finding
}

fn with_everything_on_offer(sheet: Sheet) -> Flight {
  Flight { sheet, offers: every_correction(sheet) }
}

// The model's rank of a wide-body's plan, which has to have room in the order that it's given.
fn shortest_for(flight: Flight) -> Rank {
  finding = plan_for(flight.sheet, flight.offers, effort: 10_000_000)
  expect finding is :found(plan) and plan.is_shortest
  sent = finding.plan().corrections()
  expect first_order_with_room(flight.sheet.aircraft, flight.sheet.items, sent) == sent
  rank(flight, sent) else panic("the plan breaks a rule")
}

// Whether the plan would restore the load without one of its steps, in any order that has room.
fn has_spare_step(flight: Flight, plan: [Correction]) -> Bool {
  for at in 0..plan.size {
    if rank(flight, plan[..at] + plan[at + 1..]) is some((0, 0, _, _)) { return true }
  }

  false
}

test "offloads come first, from the lowest priority up" {
  sheet =
    loaded([item("bags", 150, tail), item("express", 300, tail, 9), item("mail", 10, tail, -4)])
  finding = plan_for(sheet, [:move("bags", wing), :offload("express"), :offload("mail")])
  expect finding is :found(_)
  expect finding.plan().corrections()
    == [:offload("mail"), :offload("express"), :move("bags", wing)]
  expect finding.plan().after.items == [item("bags", 150, wing)]
}

test "if nothing restores the balance, the closest plan is reported" {
  sheet = loaded([item("bags", 50, tail), item("cargo", 200, tail), item("mail", 10, nose)])
  finding = plan_for(sheet, [:offload("mail"), :move("bags", wing), :move("bags", nose)])
  expect finding is :impossible(_)
  expect finding.plan().corrections() == [:move("bags", nose)]
  expect finding.plan().after.miss() == Miss { kg: 0, mm: 62 }
}

test "with nothing on offer, the closest plan is to do nothing" {
  finding = plan_for(loaded([item("cargo", 200, tail)]), [])
  expect finding is :impossible(plan) and plan.steps.is_empty()
}

test "lower priority comes off first even if that doesn't help" {
  sheet = loaded([item("mail", 10, nose, 1), item("express", 200, tail, 2)])
  finding = plan_for(sheet, [:offload("express"), :offload("mail")])
  expect finding.plan().corrections() == [:offload("mail"), :offload("express")]
}

test "an offload only waits for a lower one that's on offer" {
  sheet =
    loaded([item("mail", 10, nose, 1), item("post", 10, nose, 2), item("express", 200, tail, 2)])
  expect plan_for(sheet, [:offload("express"), :offload("mail")]).plan().corrections()
    == [:offload("mail"), :offload("express")]
  expect plan_for(sheet, [:offload("express"), :offload("post")]).plan().corrections()
    == [:offload("express")]
}

test "no subset of the offers beats the plan" (seed: u64) {
  _ = expect_agreement(random_flight(seed))
}

test "no subset beats the plan on a fixed run of flights, with long plans and hopeless loads" {
  set_time_limit(120s)
  findings = List.filled_by(1_000, seed => expect_agreement(random_flight(u64(seed))))
  expect findings.count(finding => finding is :impossible(_)) >= 100
  expect findings.count(finding => finding is :found(plan) and plan.steps.size >= 3) >= 20
}

test "no subset beats the plan on a flight with listed positions" (seed: u64) {
  _ = expect_agreement(random_fitted_flight(seed))
}

test "no subset beats the plan on a fixed run of flights whose plans often have to make room" {
  set_time_limit(120s)
  var hopeless = 0, making_room = 0
  for seed in 0..1_500 {
    flight = random_fitted_flight(u64(seed))
    finding = expect_agreement(flight)
    if finding is :impossible(_) { hopeless += 1 }
    if not finding.plan().corrections().all(one => flight.sheet.has_room_for(one)) {
      making_room += 1
    }
  }

  expect hopeless >= 150 and making_room >= 100
}

test "no subset beats the plan on an airliner whose limits leave no room to spare" (seed: u64) {
  _ = expect_agreement(random_airliner(seed, 8, 10).0)
}

test "no subset beats the plan on a fixed run of larger airliners" {
  set_time_limit(120s)
  findings = List.filled_by(150, seed => expect_agreement(random_airliner(u64(seed), 10, 12).0))
  expect findings.count(finding => finding is :impossible(_)) >= 20
  expect findings.count(finding => finding is :found(plan) and plan.steps.size >= 3) >= 20
}

// These are too large for the model, but each has a plan to beat.
test "with 20 items and 40 offers, the search finishes, and does no worse than a known plan" {
  set_time_limit(120s)
  for seed in 0..100 {
    (flight, known) = random_airliner(u64(seed), 20, 40)
    finding = plan_for(flight.sheet, flight.offers, effort: 10_000_000)
    got = rank(flight, finding.plan().corrections()) else panic("the plan breaks a rule")
    to_beat = rank(flight, known) else panic("the known plan is allowed")
    expect finding.plan().is_shortest and got <= to_beat
    expect if got.0 == 0 and got.1 == 0 { finding is :found(_) } else { finding is :impossible(_) }
  }
}

test "a search that's cut short still finds a plan, and says that it may not be the shortest" {
  bags = List.filled_by(30, at => item("{at}", 5, tail))
  finding = plan_for(loaded(bags), bags.map(bag => Correction.move(bag.name, wing)), effort: 700)
  expect finding is :found(plan) and plan.steps.size == 19 and not plan.is_shortest
}

test "with any effort, the plan is allowed, and claims no more than is so" (seed: u64) {
  flight = if each(false, true) { random_fitted_flight(seed) } else { random_flight(seed) }
  best = best_rank(flight)
  var previous: Rank? = none
  for effort in 0..400 by 7 {
    finding = plan_for(flight.sheet, flight.offers, effort)
    got = rank(flight, finding.plan().corrections()) else panic("the plan breaks a rule")
    expect (finding is :found(_)) == (got.0 == 0 and got.1 == 0)
    if finding is not :found(_) {
      expect (finding is :impossible(_)) == finding.plan().is_shortest
    }

    if finding.plan().is_shortest { expect got == best }

    // A longer search has considered all that a shorter one did.
    if previous is some(earlier) { expect got <= earlier }
    previous = got
  }
}

test "with any effort, offering offloads costs no cargo unless it saves a step" (seed: u64) {
  flight = match each(0..3) {
    0 => random_flight(seed)
    1 => random_fitted_flight(seed)
    else => random_airliner(seed, 12, 24).0
  }

  moves_and_swaps = flight.offers.filter(offer => offer is not :offload(_))
  for effort in 0..600 by 23 {
    :found(other) = plan_for(flight.sheet, moves_and_swaps, effort) else continue
    :found(plan) =
      plan_for(flight.sheet, flight.offers, effort) else panic("the offloads lost a plan")
    offloads = plan.corrections().count(correction => correction is :offload(_))
    expect (plan.steps.size, offloads) <= (other.steps.size, 0)
  }
}

// A hundred pieces of 4 kg in the tail, of five priorities, with three actions for each.
test "a full load gets its shortest plan" {
  set_time_limit(120s)
  items = List.filled_by(100, at => item("{at}", 4, tail, at % 5))
  offers = items.flat_map(
    bag => [Correction.offload(bag.name), :move(bag.name, wing), :move(bag.name, nose)].list()
  )

  // The nose holds 50 of them, and each that goes there gains 8,000 kg mm of the 330,000 needed.
  finding = plan_for(loaded(items), offers, effort: 10_000_000)
  expect finding is :found(plan) and plan.is_shortest and plan.steps.size == 42
  expect finding.plan().after.items.size == 100
}

test "a wide-body with everything on offer gets its shortest plan" {
  set_time_limit(120s)
  flight = with_everything_on_offer(wide_body(arm: 33_700))
  expect flight.offers.size == 1_274 and flight.sheet.miss() == Miss { kg: 0, mm: 305 }
  expect shortest_for(flight) == (0, 0, 3, 0)
  expect shortest_for(with_everything_on_offer(wide_body(arm: 33_650))) == (0, 0, 2, 0)
}

test "a plan isn't marked as the shortest while an equally short one might offload less" {
  aircraft = Aircraft { ..narrow_body().aircraft, arm: 19_350 }
  sheet = Sheet.new(aircraft, [item("A", 500, back), item("B", 200, back), item("C", 200, back)])
  moves: List<Correction> = [:move("B", front), :move("C", front)]
  offers = [Correction.offload("A"), :offload("C")] + moves
  for effort in 0..=100 {
    if plan_for(sheet, offers, effort) is :found(plan) and plan.is_shortest {
      expect plan.corrections() == moves
    }
  }

  expect plan_for(sheet, offers, effort: 10_000_000) is :found(plan)
    and plan.is_shortest
    and plan.corrections() == moves
}

test "a wide-body keeps its cargo, though its offloads would use up the search's effort" {
  set_time_limit(120s)
  envelope = Envelope.new(
    [120_000, 200_000].map(weight => Corner { weight, arm: 32_200 }),
    [120_000, 200_000].map(weight => Corner { weight, arm: 33_500 }),
  )

  sheet = wide_body_with(
    envelope,
    forward_rows: 8,
    [
      ("F10", 963),
      ("A0", 897),
      ("A3", 494),
      ("A9", 452),
      ("F0", 629),
      ("F8", 1_151),
      ("F4", 747),
      ("F6", 756),
      ("A8", 399),
      ("F2", 979),
      ("A6", 321),
      ("A12", 555),
      ("F1", 918),
      ("A11", 451),
      ("A10", 459),
      ("F13", 552),
      ("F11", 1_127),
      ("A5", 1_054),
      ("F5", 1_193),
      ("F7", 824),
      ("A4", 663),
      ("F14", 605),
      ("F9", 892),
      ("F15", 317),
      ("A13", 557),
      ("A7", 659),
      ("A2", 513),
      ("A1", 702),
    ],
    arm: 34_298,
  )

  // The moves are offered first, then the swaps, and then the offloads.
  offers = every_correction(sheet).sorted_by(offer => (offer is :offload(_), offer is :swap(_, _)))
  expect shortest_for(Flight { sheet, offers }) == (0, 0, 4, 0)
}

test "no bag comes off for nothing, though the search is cut short" {
  set_time_limit(120s)
  var aircraft = Aircraft { ..narrow_body().aircraft, arm: 19_350 }
  aircraft.holds[0].max_weight = 500
  aircraft.holds[1].max_weight = 4_000
  bags = List.filled_by(40, at => item("{at}", 10 + at * 37 % 80, back, at % 3))
  offers = bags.flat_map(bag => [Correction.move(bag.name, front), :offload(bag.name)].list())
  flight = Flight { sheet: Sheet.new(aircraft, bags), offers }
  :found(plan) = plan_for(flight.sheet, offers, effort: 10_000_000) else panic("there's a plan")
  expect rank(flight, plan.corrections()) is some((0, 0, _, _))
  expect not has_spare_step(flight, plan.corrections())
}

test "with any effort, a plan that restores the load has no step to spare" {
  set_time_limit(120s)
  var cut_short = 0
  for seed in 0..300 {
    for flight in [random_fitted_flight(u64(seed)), random_airliner(u64(seed), 14, 30).0] {
      for effort in [40, 150, 600] {
        :found(plan) = plan_for(flight.sheet, flight.offers, effort) else continue
        expect not has_spare_step(flight, plan.corrections())
        if plan.steps.size >= 2 and not plan.is_shortest { cut_short += 1 }
      }
    }
  }

  expect cut_short >= 100
}

test "with only moves on offer, it finds the plan that has to make room" {
  // Moves to the four empty positions aren't enough, and no other single step helps.
  set_time_limit(120s)
  var flight = with_everything_on_offer(wide_body(arm: 33_950))
  flight.offers.retain(offer => offer is :move(_, _))
  expect shortest_for(flight) == (0, 0, 5, 0)
}

test "moves that wait for an item that can't leave are ruled out, among 2^40 sets" {
  bags = List.filled_by(40, at => item("{at}", 10, bulk))
  var aircraft = listed_aircraft()
  aircraft.positions[0].takes = :any_number
  sheet = Sheet.new(aircraft, bags + [item("pallet", 100, at_p), item("H", 900, at_42)])
  var offers = bags.map(bag => Correction.move(bag.name, at_11))
  offers.push(:move("H", at_12))
  expect plan_for(sheet, offers) is :impossible(closest) and closest.steps.is_empty()
}

test "a position that nothing relieves is soon known to be hopeless, among 2^40 sets" {
  bags = List.filled_by(40, at => item("{at}", 10, at_31))
  var aircraft = listed_aircraft(arm: 19_000)
  aircraft.positions[3].takes = :any_number
  aircraft.positions[4].takes = :any_number
  sheet = Sheet.new(aircraft, bags + [item("cargo", 600, bulk)])
  expect plan_for(sheet, bags.map(bag => Correction.move(bag.name, at_41))) is :impossible(closest)
    and closest.after.miss() == Miss { kg: 100, mm: 0 }
}

test "a wide-body with five positions over their limits gets a plan of five steps" {
  set_time_limit(120s)
  flight = with_everything_on_offer(wide_body(arm: 33_000))
  var aircraft = copy flight.sheet.aircraft
  for at, edit listing in aircraft.positions {
    listing.max_weight = if at < 27 { 1_500 } else { 850 }
  }

  sheet = Sheet.new(aircraft, flight.sheet.items)

  // Without swaps there are only four places to put them, so the lightest comes off.
  no_swaps = flight.offers.filter(offer => offer is not :swap(_, _))
  expect shortest_for(Flight { sheet, offers: no_swaps }) == (0, 0, 5, 875)

  // The bounds may count several swaps with one container, so they don't rule out a shorter plan.
  finding = plan_for(sheet, flight.offers, effort: 10_000_000)
  expect rank(Flight { ..flight, sheet }, finding.plan().corrections()) == (0, 0, 5, 0)
}

test "the heaviest load at the longest arms is still exact" {
  (far_nose, far_tail) = (Position { ..nose, arm: -1_000_000 }, Position { ..tail, arm: 1_000_000 })
  line = [Corner { weight: 1, arm: 0 }, Corner { weight: 1_000_000, arm: 0 }]
  holds = ["forward", "aft"].map(name => Hold { name, max_weight: 1_000_000 })
  aircraft = Aircraft { envelope: Envelope.new(line, line), holds, weight: 1, arm: 0 }
  sheet = Sheet.new(aircraft, [
    item("a", 499_999, far_tail),
    item("b", 499_999, far_tail),
    item("c", 1, Position { ..wing, arm: 1 }),
  ])

  // That leaves it out by a millionth of a millimeter.
  expect plan_for(sheet, [:move("a", far_nose)]) is :impossible(closest)
    and closest.after.miss() == Miss { kg: 0, mm: 1 }
  expect plan_for(sheet, [:move("a", far_nose), :offload("c")]) is :found(plan)
    and plan.steps.size == 2
}
