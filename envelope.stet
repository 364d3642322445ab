// The weights and centers of gravity at which an aircraft may fly.

import ./units { Arm, KgMm, Weight, max_mm }

part proofs/envelope

// A corner of the envelope: at this weight, the limit is at this arm.
pub data Corner { weight: Weight, arm: Arm }

// One side of the envelope, which runs straight from each corner to the next.
pub type Side = List<Corner> where is_rising(it)

pub type Envelope { pub readonly forward: Side, pub readonly aft: Side }
  where forward[0].weight == aft[0].weight
    and forward[forward.size - 1].weight == aft[aft.size - 1].weight

pub type BadEnvelope = corners_not_rising | sides_end_apart | sides_cross

BadEnvelope is Shown {
  fn text(self) -> Text {
    match self {
      :corners_not_rising => "each side of the envelope needs two or more corners, by rising weight"
      :sides_end_apart => "the envelope's sides have to begin and end at the same weights"
      :sides_cross => "the envelope's forward limit is behind its aft limit"
    }
  }
}

fn is_rising(corners: [Corner]) -> Bool {
  corners.size >= 2 and every i in 0..corners.size {
    every j in 0..i { corners[j].weight < corners[i].weight }
  }
}

// Each side lists its corners from the lightest to the heaviest.
pub fn Envelope.new(forward: [Corner], aft: [Corner]) -> Envelope fails BadEnvelope {
  claim if succeeds { result.forward == forward and result.aft == aft }

  if not is_rising(forward) or not is_rising(aft) { fail :corners_not_rising }
  if forward[0].weight != aft[0].weight { fail :sides_end_apart }
  if forward[forward.size - 1].weight != aft[aft.size - 1].weight { fail :sides_end_apart }

  envelope = Envelope { forward: copy forward, aft: copy aft }
  is_inside = (forward + aft).all(at => envelope.contains(at.weight, at.weight * at.arm))
  if not is_inside { fail :sides_cross }
  envelope
}

pub fn Envelope.min_weight(self) -> Weight {
  claim any corner in @aft { corner.weight == result }
  claim every corner in @aft { result <= corner.weight }

  @aft[0].weight
}

pub fn Envelope.max_weight(self) -> Weight {
  claim any corner in @aft { corner.weight == result }
  claim every corner in @aft { corner.weight <= result }

  @aft[@aft.size - 1].weight
}

// A load that's exactly on a limit is inside.
pub fn Envelope.contains(self, weight: Weight, moment: KgMm) -> Bool {
  claim result == @allows(weight, moment)

  @kg_outside(weight) == 0 and @mm_outside(weight, moment) == 0
}

// How far a weight is above the maximum or below the minimum.
pub fn Envelope.kg_outside(self, weight: Weight) -> Int {
  claim result == @kg_away(weight)

  max(0, max(weight - @max_weight(), @min_weight() - weight))
}

// How far the center of gravity is outside its limits, rounded up. A weight that's outside the
// envelope has the limits of the nearest weight that's inside.
pub fn Envelope.mm_outside(self, weight: Weight, moment: KgMm) -> Int {
  claim result >= 0
  claim result == @mm_away(weight, moment)
  claim if @min_weight() <= weight <= @max_weight() { (result == 0) == @allows(weight, moment) }

  nearest = weight.clamp(@min_weight(), @max_weight())
  (ahead, ahead_scale) = edge_at(@forward, nearest).distance_aft(nearest, weight, moment)
  (behind, behind_scale) = edge_at(@aft, nearest).distance_aft(nearest, weight, moment)
  prove (-ahead).ceil_div(ahead_scale)
    == edge_for(@forward, nearest).mm_past(-1, nearest, weight, moment)
  prove behind.ceil_div(behind_scale) == edge_for(@aft, nearest).mm_past(1, nearest, weight, moment)
  prove @mm_away(weight, moment) == max(
    0,
    max(
      edge_for(@forward, nearest).mm_past(-1, nearest, weight, moment),
      edge_for(@aft, nearest).mm_past(1, nearest, weight, moment),
    ),
  )
  max(0, max((-ahead).ceil_div(ahead_scale), behind.ceil_div(behind_scale)))
}

// What's known of a load that hasn't been chosen yet: a range for its weight, and one for its
// moment about a pivot.
internal data Spread { lightest: Weight, heaviest: Weight, pivot: Arm, least: Int, most: Int }

// No load in the spread has a smaller `mm_outside` than this.
internal fn Envelope.least_mm_outside(self, spread: Spread) -> Int {
  claim is_mm_bound(result, self, spread)

  Spread { lightest, heaviest, pivot, least, most } = spread
  from = lightest.clamp(@min_weight(), @max_weight())
  to = heaviest.clamp(@min_weight(), @max_weight())

  // A moment shifts the center of gravity furthest at the lightest weight.
  fore_weight = if least < 0 { lightest } else { heaviest }
  rear_weight = if most > 0 { lightest } else { heaviest }
  fore_moment = about_datum(fore_weight, pivot, least)
  rear_moment = about_datum(rear_weight, pivot, most)
  behind = least_past(@aft, 1, from, to, fore_weight, fore_moment)
  ahead = least_past(@forward, -1, from, to, rear_weight, rear_moment)
  proof end_bounds_the_spread(self, spread, 1, fore_weight, fore_moment, behind)
  proof end_bounds_the_spread(self, spread, -1, rear_weight, rear_moment, ahead)
  max(behind, ahead)
}

// A spread may reach beyond any arm that a real load can have, and is cut off there.
fn about_datum(weight: Weight, pivot: Arm, moment: Int) -> KgMm {
  (moment + pivot * weight).clamp(-max_mm * weight, max_mm * weight)
}

// The least that a center of gravity is past a side, by its limit for any weight in a range.
fn least_past(side: Side, way: Way, from: Weight, to: Weight, weight: Weight, moment: KgMm) -> Int {
  claim every at in from..=to {
    if side[0].weight <= at <= side[side.size - 1].weight {
      result <= max(0, edge_for(side, at).mm_past(way, at, weight, moment))
    }
  }

  var least: Int? = none
  for i in 1..side.size {
    invariant every other in from..=to {
      if i > 1 and side[0].weight <= other <= side[i - 1].weight {
        least is some(mm) and mm <= edge_for(side, other).mm_past(way, other, weight, moment)
      }
    }

    if side[i].weight < from or to < side[i - 1].weight { continue }

    // An edge is straight, so it leaves the most room at one end of its part of the range.
    edge = Edge { low: side[i - 1], high: side[i] }
    at = if way * (edge.high.arm - edge.low.arm) > 0 {
      min(to, edge.high.weight)
    } else {
      max(from, edge.low.weight)
    }

    (behind, scale) = edge.distance_aft(at, weight, moment)
    if way * behind <= 0 { return 0 }
    past = (way * behind).ceil_div(scale)
    proof best_end_bounds_the_edge(side, i, way, from, to, at, weight, moment)
    prove past == edge.mm_past(way, at, weight, moment)
    least = min(least else past, past)
  }

  least else panic("the range is within the side's")
}

// 1 is aft, and -1 is forward.
type Way = Int where it == 1 or it == -1

// The straight line between two neighboring corners.
data Edge { low: Corner, high: Corner } where low.weight < high.weight

fn edge_at(side: Side, weight: Weight) -> Edge {
  require side[0].weight <= weight <= side[side.size - 1].weight

  claim result == edge_for(side, weight)
  claim result.low.weight <= weight <= result.high.weight
  claim any i in 1..side.size {
    spans(side, i, weight) and result.low == side[i - 1] and result.high == side[i]
  }

  claim every i in 1..side.size {
    if spans(side, i, weight) { result.low == side[i - 1] and result.high == side[i] }
  }

  i = side[1..].find_where(corner => weight <= corner.weight) else panic("the weight is in range")
  Edge { low: side[i], high: side[i + 1] }
}

// How far a center of gravity is behind the limit for the weight `at`, as an exact fraction.
fn Edge.distance_aft(self, at: Weight, weight: Weight, moment: KgMm) -> (Int, Int) {
  claim result.1 > 0
  claim result.0 == @overshoot(at, weight, moment) and result.1 == weight * @span()
  claim if at == weight { result.0 == offset(@low, @high, weight, moment) }

  span = @high.weight - @low.weight
  scaled_limit = @low.arm * (@high.weight - at) + @high.arm * (at - @low.weight)
  (moment * span - scaled_limit * weight, weight * span)
}

// A side's arm at a weight, to within rounding. It's for estimates, and never decides what may fly.
pub fn limit_at(side: [Corner], weight: F64) -> F64 {
  at = side.find_where(corner => weight < F64(corner.weight))
    else return F64(side[side.size - 1].arm)
  if at == 0 { return F64(side[0].arm) }
  (low, high) = (side[at - 1], side[at])
  F64(low.arm)
    + F64(high.arm - low.arm) * (weight - F64(low.weight)) / F64(high.weight - low.weight)
}

// What it means to be within the envelope: at this weight, the center of gravity is on or behind
// the forward side, and on or ahead of the aft side.
pub spec fn Envelope.allows(self, weight: Int, moment: Int) -> Bool {
  @min_weight() <= weight <= @max_weight()
    and (every i in 1..@forward.size {
      if spans(@forward, i, weight) { offset(@forward[i - 1], @forward[i], weight, moment) >= 0 }
    })
    and every i in 1..@aft.size {
      if spans(@aft, i, weight) { offset(@aft[i - 1], @aft[i], weight, moment) <= 0 }
    }
}

// Whether the edge that ends at corner i gives the limit for this weight.
spec fn spans(side: [Corner], i: Int, weight: Int) -> Bool {
  1 <= i < side.size and (i == 1 or side[i - 1].weight < weight) and weight <= side[i].weight
}

// Positive if the center of gravity is behind the line through two corners, and negative if it's
// ahead. This is their cross product, times the weight.
spec fn offset(low: Corner, high: Corner, weight: Int, moment: Int) -> Int {
  (moment - low.arm * weight) * (high.weight - low.weight)
    - (high.arm - low.arm) * (weight - low.weight) * weight
}

// The same two distances as `kg_outside` and `mm_outside`, for numbers of any size.
pub spec fn Envelope.kg_away(self, weight: Int) -> Int { (weight - @nearest(weight)).abs() }

pub spec fn Envelope.mm_away(self, weight: Int, moment: Int) -> Int {
  opaque

  claim result >= 0

  at = @nearest(weight)
  ahead = edge_for(@forward, at).mm_past(-1, at, weight, moment)
  behind = edge_for(@aft, at).mm_past(1, at, weight, moment)
  max(0, max(ahead, behind))
}

spec fn Envelope.nearest(self, weight: Int) -> Int {
  min(max(weight, @min_weight()), @max_weight())
}

spec fn edge_for(side: Side, at: Int) -> Edge {
  opaque

  i = side[1..].find_where(corner => at <= corner.weight) else 0
  Edge { low: side[i], high: side[i + 1] }
}

// How far a center of gravity is past this edge's limit for the weight `at`, rounded up.
spec fn Edge.mm_past(self, way: Way, at: Int, weight: Int, moment: Int) -> Int {
  opaque

  if weight < 1 { return 0 }
  (way * @overshoot(at, weight, moment)).ceil_div(weight * @span())
}

// How far it's behind that limit, times the weight and the edge's span.
spec fn Edge.overshoot(self, at: Int, weight: Int, moment: Int) -> Int {
  (moment - @low.arm * weight) * @span() - (@high.arm - @low.arm) * (at - @low.weight) * weight
}

spec fn Edge.span(self) -> Int { @high.weight - @low.weight }

// No load in the spread is fewer millimeters than this outside the envelope.
internal spec fn is_mm_bound(mm: Int, envelope: Envelope, spread: Spread) -> Bool {
  every weight: Weight {
    every moment: KgMm {
      if spread.has(weight, moment) { mm <= envelope.mm_away(weight, moment) }
    }
  }
}

internal spec fn Spread.has(self, weight: Int, moment: Int) -> Bool {
  @lightest <= weight <= @heaviest
    and moment.abs() <= max_mm * weight
    and @least <= moment - @pivot * weight <= @most
}
