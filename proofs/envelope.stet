part of envelope

pub proof fn no_distance_is_allowed(envelope: Envelope, weight: Int, moment: Int) {
  claim (envelope.kg_away(weight) == 0 and envelope.mm_away(weight, moment) == 0)
    == envelope.allows(weight, moment)

  if envelope.kg_away(weight) == 0 {
    one_edge_spans(envelope.forward, weight)
    one_edge_spans(envelope.aft, weight)
    is_past_if_offset(edge_for(envelope.forward, weight), weight, moment)
    is_past_if_offset(edge_for(envelope.aft, weight), weight, moment)
  }
}

proof fn one_edge_spans(side: Side, at: Int) {
  require side[0].weight <= at <= side[side.size - 1].weight

  spec edge = edge_for(side, at)
  claim any i in 1..side.size {
    spans(side, i, at) and edge.low == side[i - 1] and edge.high == side[i]
  }

  claim every i in 1..side.size {
    if spans(side, i, at) { edge.low == side[i - 1] and edge.high == side[i] }
  }
}

proof fn is_past_if_offset(edge: Edge, weight: Int, moment: Int) {
  require weight >= 1

  claim (edge.mm_past(1, weight, weight, moment) <= 0)
    == (offset(edge.low, edge.high, weight, moment) <= 0)
  claim (edge.mm_past(-1, weight, weight, moment) <= 0)
    == (offset(edge.low, edge.high, weight, moment) >= 0)
}

// A load in a spread has its center of gravity no nearer than the spread's end.
proof fn is_no_nearer(
  way: Way,
  pivot: Arm,
  weight: Int,
  moment: Int,
  end_weight: Int,
  end: Int,
  end_moment: Int,
) {
  require weight >= 1, end_weight >= 1, moment.abs() <= max_mm * weight
  require way * end <= way * (moment - pivot * weight)
  require if way * end < 0 { end_weight <= weight } else { weight <= end_weight }
  require end_moment
    == min(max(end + pivot * end_weight, -max_mm * end_weight), max_mm * end_weight)

  claim way * end_moment * weight <= way * moment * end_weight

  prove way * end * end_weight <= way * (moment - pivot * weight) * end_weight
}

proof fn further_is_more_past(
  edge: Edge,
  way: Way,
  at: Int,
  weight: Int,
  moment: Int,
  end_weight: Int,
  end_moment: Int,
) {
  require weight >= 1, end_weight >= 1, way * end_moment * weight <= way * moment * end_weight

  claim edge.mm_past(way, at, end_weight, end_moment) <= edge.mm_past(way, at, weight, moment)

  (near, far) =
    (way * edge.overshoot(at, end_weight, end_moment), way * edge.overshoot(at, weight, moment))
  prove far * (end_weight * edge.span()) - near * (weight * edge.span())
    == (way * moment * end_weight - way * end_moment * weight) * edge.span() * edge.span()
  ceilings_are_ordered(near, end_weight * edge.span(), far, weight * edge.span())
}

proof fn more_room_is_less_past(
  edge: Edge,
  way: Way,
  at: Int,
  other: Int,
  weight: Int,
  moment: Int,
) {
  require weight >= 1,
    if way * (edge.high.arm - edge.low.arm) > 0 { other <= at } else { at <= other }

  claim edge.mm_past(way, at, weight, moment) <= edge.mm_past(way, other, weight, moment)

  (near, far) =
    (way * edge.overshoot(at, weight, moment), way * edge.overshoot(other, weight, moment))
  prove far - near == way * (edge.high.arm - edge.low.arm) * (at - other) * weight
  ceilings_are_ordered(near, weight * edge.span(), far, weight * edge.span())
}

proof fn ceilings_are_ordered(a: Int, b: Int, c: Int, d: Int) {
  require b > 0, d > 0, a * d <= c * b

  claim a.ceil_div(b) <= c.ceil_div(d)

  k = c.ceil_div(d)
  prove c * b <= k * d * b
}

proof fn end_bounds_the_spread(
  envelope: Envelope,
  spread: Spread,
  way: Way,
  end_weight: Weight,
  end_moment: KgMm,
  mm: Int,
) {
  spec side = if way == 1 { envelope.aft } else { envelope.forward }
  spec end = if way == 1 { spread.least } else { spread.most }

  require end_weight == if way * end < 0 { spread.lightest } else { spread.heaviest }
  require end_moment
    == min(max(end + spread.pivot * end_weight, -max_mm * end_weight), max_mm * end_weight)
  require every at in envelope.nearest(spread.lightest)..=envelope.nearest(spread.heaviest) {
    mm <= max(0, edge_for(side, at).mm_past(way, at, end_weight, end_moment))
  }

  claim is_mm_bound(mm, envelope, spread)

  prove every weight: Weight {
    every moment: KgMm {
      if spread.has(weight, moment) { mm <= envelope.mm_away(weight, moment) }
    }
  } by {
    at = envelope.nearest(weight)
    is_no_nearer(way, spread.pivot, weight, moment, end_weight, end, end_moment)
    further_is_more_past(edge_for(side, at), way, at, weight, moment, end_weight, end_moment)
  }
}

proof fn best_end_bounds_the_edge(
  side: Side,
  i: Int,
  way: Way,
  from: Int,
  to: Int,
  at: Int,
  weight: Weight,
  moment: Int,
) {
  require 1 <= i < side.size

  spec edge = Edge { low: side[i - 1], high: side[i] }

  require at
    == if way * (edge.high.arm - edge.low.arm) > 0 {
      min(to, edge.high.weight)
    } else {
      max(from, edge.low.weight)
    }

  claim every other in from..=to {
    if spans(side, i, other) and side[0].weight <= other {
      edge.mm_past(way, at, weight, moment)
        <= edge_for(side, other).mm_past(way, other, weight, moment)
    }
  } by {
    more_room_is_less_past(edge, way, at, other, weight, moment)
  }
}
