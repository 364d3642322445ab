// Random sessions of offers, runs, settling and late items, checked against the slow model.

import random { Rng }
import runs
import ./fitted { random_fitted_flight }
import ./model { Flight, done_by_hand, has_clash, has_one_arm_each, outside, random_flight }
import ./ramp {
  Answer, FakeRamp, Ramp, expect_fair_hearing, on_offer, planner_for, prime, sound_alike,
}
import ./samples { Spot, item, loaded }
import ./trim { BadLoad, Correction, Item, MayClash, Planner, Settlement, Sheet }

with Ramp = FakeRamp.new()

// The loaders keep their own account of what's aboard, and of what they've moved or refused.
fn expect_true_account(flight: Flight, answers: [Answer]) {
  runs.keeping(() => {
    var planner = planner_for(flight.sheet, flight.offers)
    var aboard = copy flight.sheet.items, possible = copy flight.offers, left = copy answers
    var refused = List<Correction>(), moved = Set<Text>()
    loop {
      :found(plan) = planner.plan() else break
      var settlement = Settlement.not_done
      for step in plan.steps {
        expect not refused.any(job => sound_alike(job, step.correction))
        expect not has_clash(flight.sheet.aircraft, done_by_hand(aboard, step.correction))
        if step.correction is :swap(a, b) { expect not moved.has(a) and not moved.has(b) }
        answer = left.pop() else :does_it
        prime(answer)
        if answer is :refuses | :refuses_late { refused.push(step.correction) }
        if answer is not :misses_it { possible.retain(offer => offer != step.correction) }
        if answer is :does_it | :does_it_silently {
          staying = done_by_hand(aboard, step.correction)
          for gone in aboard.filter(item => not staying.any(other => other.name == item.name)) {
            expect staying.all(
              item => item.priority >= gone.priority or not possible.has(:offload(item.name))
            )
          }

          aboard = staying
          moved.extend(step.correction.items())
        }

        if answer is :does_it_silently { settlement = :done }
        if answer is :refuses_late { settlement = :refused }
        if answer is not :does_it { break }
      }

      outcome = planner.run()
      if outcome is :unanswered(_) { planner.settle(settlement) }
      expect planner.sheet.items == aboard
      if outcome is :restored(_) {
        expect outside(flight.sheet.aircraft, aboard) == (0, 0)
        break
      }
    }
  })
}

test "whatever the ramp does, the sheet is true and refusals stand" (
  seed: u64,
  answers: List<Answer>,
) {
  expect_true_account(random_flight(seed), answers)
}

test "whatever the ramp does, it's never sent a move with no room" (
  seed: u64,
  answers: List<Answer>,
) {
  expect_true_account(random_fitted_flight(seed), answers)
}

type Piece = bags | mail | cargo

// Something that a controller does. A run's first instruction gets this answer.
type Event =
  | move(Piece, Spot)
  | swap(Piece, Piece)
  | offload(Piece)
  | run(Answer)
  | settle(Settlement)

test "a position keeps one arm through any offers, runs and settling" (events: List<Event>) {
  runs.keeping(() => {
    start = Spot { is_aft: true, is_left: true, is_far: true }
    var planner = Planner.new(loaded([
      item("bags", 50, start.position()),
      item("mail", 40, start.position()),
      item("cargo", 30, Spot { ..start, is_left: false }.position()),
    ]))

    for event in events {
      match event {
        :move(piece, spot) => expect_fair_hearing(edit planner, :move(piece.name, spot.position()))
        :swap(a, b) => expect_fair_hearing(edit planner, :swap(a.name, b.name))
        :offload(piece) => expect_fair_hearing(edit planner, :offload(piece.name))
        :run(answer) => {
          if planner.in_doubt is not none { continue }
          if planner.plan() is :found(plan) and not plan.steps.is_empty() { prime(answer) }
          _ = planner.run()
        }
        :settle(how) => if planner.in_doubt is not none { planner.settle(how) }
      }

      expect has_one_arm_each(planner.sheet.items, on_offer(planner))
    }
  })
}

// It's in a position that the flight already names, now and then with another arm.
fn draw_late_item(edit rng: Rng, flight: Flight) -> Item {
  var places = flight.sheet.items.map(item => item.position)
  for offer in flight.offers {
    if offer is :move(_, to) { places.push(to) }
  }

  var position = copy places[rng.below(places.size)]
  if rng.below(6) == 0 { position.arm += 1 }
  item("{rng.below(16)}", 1 + rng.below(60), position, rng.below(3) - 1)
}

fn error_from(attempt: fn() fails BadLoad | MayClash) -> BadLoad? {
  attempt() catch BadLoad(error) { return error }
  none
}

// Adds a late item. Only the present sheet, offers and unanswered instruction may keep it off.
fn expect_fair_welcome(edit planner: Planner, late: Item) {
  (aircraft, items) = (copy planner.sheet.aircraft, copy planner.sheet.items)
  (offers, in_doubt) = (planner.offers(), copy planner.in_doubt)
  var expected = copy items
  if error_from(() => { _ = Sheet.new(aircraft, items + [late]) }) is some(error) {
    expect error_from(() => planner.add_item(late)) == error
  } else if in_doubt is some(correction)
      and has_clash(aircraft, done_by_hand(items + [late], correction)) {
    expect planner.add_item(late) fails MayClash { .. }
  } else if not has_one_arm_each([late], on_offer(planner)) {
    expect planner.add_item(late) fails BadLoad.two_arms(_, _)
  } else {
    planner.add_item(late)
    expected.push(late)
  }

  expect planner.sheet.items == expected
  expect planner.offers() == offers and planner.in_doubt == in_doubt
}

test "late items fit in among any offers, runs and settling" (seed: u64, answers: [Answer; 8]) {
  flight = if each(true, false) { random_fitted_flight(seed) } else { random_flight(seed) }
  var rng = random.new(seed)
  runs.keeping(() => {
    var planner = planner_for(flight.sheet, flight.offers)
    for answer in answers {
      if planner.plan() is :found(plan) and not plan.steps.is_empty() { prime(answer) }
      _ = planner.run()
      for _ in 0..3 {
        expect_fair_welcome(edit planner, draw_late_item(edit rng, flight))
      }

      if planner.in_doubt is not none { planner.settle(Settlement.all[rng.below(3)]) }

      items = copy planner.sheet.items
      expect not has_clash(flight.sheet.aircraft, items)
      expect has_one_arm_each(items, on_offer(planner))
      if items.last() is some(latest) { expect_fair_hearing(edit planner, :offload(latest.name)) }

      afresh = planner_for(Sheet.new(flight.sheet.aircraft, items), on_offer(planner))
      expect planner.offers() == afresh.offers()
      expect planner.plan().plan().steps == afresh.plan().plan().steps
    }
  })
}
