// Says how close some more of a tier's choices could possibly come, so that the search can skip
// what can't win. Each limit is bounded by itself, as if the best choices for it were all made.

import ./candidates { Candidate }
import ./envelope { Spread }
import ./sheet { Miss }
import ./steps { Load, whole }
import ./tiers { Tier }
import ./units { Weight }

// A gauge is a number that each choice changes by a fixed amount. There are these three, and then
// one for each hold's weight.
const total_weight = 0
const tail_moment = 1
const nose_moment = 2
const first_hold = 3

// `falls[count]` says how far each gauge can fall by `count` choices at most, with no two for the
// same item. It has a run of gauges for each position in the tier that the choices may start from.
pub type Reach { gauge_count: Size, falls: List<List<Int>> }

pub fn Reach.new(tier: Tier) -> Reach {
  gauge_count = first_hold + tier.start.holds.size
  Reach { gauge_count, falls: [List.filled((tier.choices.size + 1) * gauge_count, 0)] }
}

pub fn Reach.row_size(self) -> Size { @falls[0].size }

// Lets `least_miss` be asked about one more choice than before.
pub fn Reach.deepen(edit self, tier: Tier) {
  (width, fewer) = (@gauge_count, @falls[@falls.size - 1])
  var row = List.filled(fewer.size, 0), next_item = tier.choices.size
  for at, choice in reverse tier.choices {
    if tier.choices.get(at + 1) is some(next) and next.item != choice.item { next_item = at + 1 }
    turn = choice.moment_about(tier.pivot)
    for gauge in 0..width {
      change = match gauge {
        bounds.total_weight => whole(choice.total.weight)
        bounds.tail_moment => turn
        bounds.nose_moment => -turn
        else => whole(choice.effect[gauge - first_hold].weight)
      }

      with_it = fewer[next_item * width + gauge] - change
      row[at * width + gauge] = max(row[(at + 1) * width + gauge], with_it)
    }
  }

  @falls.push(row)
}

// Adding up to `count` choices from position `first` on can't bring either part of the miss below
// this. `total` is the candidate's.
pub fn Reach.least_miss(
  self,
  tier: Tier,
  candidate: Candidate,
  total: Load,
  first: Size,
  count: Size,
) -> Miss {
  falls = @falls[count][first * @gauge_count..]
  aircraft = candidate.sheet.aircraft
  heaviest: Weight = whole(total.weight)
  lightest: Weight = heaviest - falls[total_weight]

  envelope = aircraft.envelope
  var kg = max(0, max(lightest - envelope.max_weight(), envelope.min_weight() - heaviest))
  for hold, load in candidate.holds {
    kg += max(0, whole(load.weight) - falls[first_hold + hold] - aircraft.holds[hold].max_weight)
  }

  moment = whole(total.moment) - tier.pivot * heaviest
  (least, most) = (moment - falls[tail_moment], moment + falls[nose_moment])
  Miss {
    kg,
    mm: envelope.least_mm_outside(Spread { lightest, heaviest, pivot: tier.pivot, least, most }),
  }
}
