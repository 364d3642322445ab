// Says how close some more of a tier's choices could possibly come, so that the search can skip
// what can't win. Each limit is bounded by itself, as if the best choices for it were all made.

import ./envelope { Corner, limit_at }
import ./sheet { Aircraft, Miss }
import ./steps { Load, whole }
import ./tiers { Tier }

// A gauge is a number that each choice changes by a fixed amount. There are these three, and then
// one for each hold's weight.
const total_weight = 0
const tail_moment = 1
const nose_moment = 2
const first_hold = 3

// It's far more than the error in any arm here, and keeps that from rounding a bound up.
const rounding_mm = 1e-6

// `falls[count]` says how far each gauge can fall by `count` choices at most, with no two for the
// same item. It has a run of gauges for each position in the tier that the choices may start from.
pub type Reach { gauge_count: Size, falls: List<List<F64>> }

pub fn Reach.new(tier: Tier) -> Reach {
  gauge_count = first_hold + tier.start.holds.size
  Reach { gauge_count, falls: [List.filled((tier.choices.size + 1) * gauge_count, 0.0)] }
}

pub fn Reach.row_size(self) -> Size { @falls[0].size }

// Lets `least_miss` be asked about one more choice than before.
pub fn Reach.deepen(edit self, tier: Tier) {
  (width, fewer) = (@gauge_count, @falls[@falls.size - 1])
  var row = List.filled(fewer.size, 0.0), next_item = tier.choices.size
  for at, choice in reverse tier.choices {
    if tier.choices.get(at + 1) is some(next) and next.item != choice.item { next_item = at + 1 }
    turn = choice.moment_about(tier.pivot)
    for gauge in 0..width {
      change = match gauge {
        bounds.total_weight => choice.total().weight
        bounds.tail_moment => turn
        bounds.nose_moment => -turn
        else => choice.effect[gauge - first_hold].weight
      }

      with_it = fewer[next_item * width + gauge] - change
      row[at * width + gauge] = max(row[(at + 1) * width + gauge], with_it)
    }
  }

  @falls.push(row)
}

// Adding up to `count` choices from position `first` on can't bring either part of the miss below
// this. `holds` and `total` are the load before they're added.
pub fn Reach.least_miss(
  self,
  aircraft: Aircraft,
  tier: Tier,
  holds: [Load],
  total: Load,
  first: Size,
  count: Size,
) -> Miss {
  falls = @falls[count][first * @gauge_count..]
  envelope = aircraft.envelope
  (lightest, heaviest) = (total.weight - falls[total_weight], total.weight)

  var kg =
    max(0.0, max(lightest - F64(envelope.max_weight()), F64(envelope.min_weight()) - heaviest))
  for hold, load in holds {
    kg += max(0.0, load.weight - falls[first_hold + hold] - F64(aircraft.holds[hold].max_weight))
  }

  moment = total.moment - tier.pivot * total.weight
  (least, most) = (moment - falls[tail_moment], moment + falls[nose_moment])
  foremost = tier.pivot + least / if least < 0.0 { lightest } else { heaviest }
  rearmost = tier.pivot + most / if most > 0.0 { lightest } else { heaviest }
  too_far_aft = foremost - limits_between(envelope.aft, lightest, heaviest).1
  too_far_forward = limits_between(envelope.forward, lightest, heaviest).0 - rearmost
  mm = max(0.0, max(too_far_aft, too_far_forward) - rounding_mm)
  Miss { kg: whole(kg), mm: whole(mm.ceil()) }
}

// The least and the greatest arm that a side of the envelope has between two weights.
fn limits_between(side: [Corner], lightest: F64, heaviest: F64) -> (F64, F64) {
  (a, b) = (limit_at(side, lightest), limit_at(side, heaviest))
  var least = min(a, b), greatest = max(a, b)
  for corner in side {
    if lightest < F64(corner.weight) < heaviest {
      least = min(least, F64(corner.arm))
      greatest = max(greatest, F64(corner.arm))
    }
  }

  (least, greatest)
}
