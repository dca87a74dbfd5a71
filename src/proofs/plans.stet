// Why the best order for each stretch makes the best order for the whole trip.
part of plans

spec fn are_fixed(itinerary: Itinerary, fixed: [Bool]) -> Bool {
  fixed.size == itinerary.stops.size and every at, one in fixed { one == is_fixed(itinerary, at) }
}

spec fn leg_score(distance: Distance, longest: LegLimit?) -> Score {
  Score {
    unknown_legs: if distance is :unknown { 1 } else { 0 },
    excess: beyond(distance, longest),
    length: distance.length() else 0,
  }
}

spec fn is_cost(roads: Roads, from: Town, to: Town, longest: LegLimit?, score: Score) -> Bool {
  from == to or every distance: Distance {
    if is_right(roads, Pair.of(from, to), distance) { score == leg_score(distance, longest) }
  }
}

spec fn are_costs_from(
  roads: Roads,
  from: Town,
  stops: [Town],
  longest: LegLimit?,
  row: [Cost],
) -> Bool {
  row.size == stops.size
    and every at, to in stops { is_cost(roads, from, to, longest, row[at].score()) }
}

spec fn are_costs(roads: Roads, stops: [Town], longest: LegLimit?, costs: [List<Cost>]) -> Bool {
  costs.size == stops.size
    and every at, from in stops { are_costs_from(roads, from, stops, longest, costs[at]) }
}

// It's an allowed order for the trip as far as some fixed stop.
spec fn is_start(itinerary: Itinerary, order: [Int]) -> Bool {
  is_fixed(itinerary, order.size - 1)
    and orders.has_each_once(order, order.size)
    and keeps_fixed(itinerary, order)
}

spec fn is_best_start(
  roads: Roads,
  itinerary: Itinerary,
  longest: LegLimit?,
  order: [Int],
) -> Bool {
  is_start(itinerary, order) and every other: [Int], ours: [Leg], theirs: [Leg] {
    if other.size == order.size
        and is_start(itinerary, other)
        and are_legs(roads, itinerary.stops, order, ours)
        and are_legs(roads, itinerary.stops, other, theirs) {
      not orders.is_better(other, score_of(theirs, longest), order, score_of(ours, longest))
    }
  }
}

// The order from `start` on, with places counted from there.
spec fn stretch_of(order: [Int], start: Int) -> [Int] {
  if 0 <= start < order.size { order[start..].map(place => place - start) } else { [] }
}

// A town that has two stops is fixed at both, so no order brings them together.
proof fn neighbors_differ(itinerary: Itinerary, order: [Int], at: Int) {
  require tours.is_tour(itinerary.stops), is_start(itinerary, order), 1 <= at < order.size
  claim itinerary.stops[order[at - 1]] != itinerary.stops[order[at]]

  (stops, a, b) = (itinerary.stops, order[at - 1], order[at])
  if stops[a] == stops[b] {
    split = max(a, b)
    prove stops[..split][min(a, b)] == stops[a] and stops[split..][0] == stops[a]
    prove stops[..split].count_of(stops[a]) > 0 and stops[split..].count_of(stops[a]) > 0
  }
}

proof fn start_splits(itinerary: Itinerary, order: [Int], start: Int) {
  require is_start(itinerary, order), is_fixed(itinerary, start), start < order.size - 1
  claim is_start(itinerary, order[..start + 1])
  claim orders.is_order(stretch_of(order, start), order.size - start)

  (head, tail) = (order[..start + 1], stretch_of(order, start))
  prove every place in 0..tail.size { tail.has(place) } by { prove order.has(start + place) }
}

proof fn start_joins(itinerary: Itinerary, head: [Int], tail: [Int], order: [Int]) {
  require is_start(itinerary, head), orders.is_order(tail, tail.size)
  require order == head + tail[1..].map(place => head.size - 1 + place)
  require is_fixed(itinerary, order.size - 1)
  require every at in head.size..order.size - 1 { not is_fixed(itinerary, at) }
  claim is_start(itinerary, order)
  claim order[..head.size] == head and stretch_of(order, head.size - 1) == tail

  start = head.size - 1
  prove every place in 0..order.size { order.has(place) } by {
    prove if place <= start { head.has(place) } else { tail.has(place - start) }
  }
}

proof fn scores_agree(costs: [List<Cost>], order: [Int], legs: [Leg], longest: LegLimit?) {
  require order.size == legs.size + 1
  require every at, leg in legs {
    orders.cell(costs, order[at], order[at + 1]) == leg_score(leg.distance, longest)
  }

  claim orders.score_of(costs, order) == score_of(legs, longest)

  if legs.size > 0 { scores_agree(costs, order[1..], legs[1..], longest) }
}

// An order's score is that of its legs as far as `start`, and then what the search gives the rest.
proof fn legs_split(
  roads: Roads,
  itinerary: Itinerary,
  longest: LegLimit?,
  order: [Int],
  legs: [Leg],
  start: Int,
  costs: [List<Cost>],
) {
  require tours.is_tour(itinerary.stops), is_start(itinerary, order)
  require is_fixed(itinerary, start), start < order.size - 1
  require are_legs(roads, itinerary.stops, order, legs)
  require are_costs(roads, itinerary.stops[start..order.size], longest, costs)
  claim are_legs(roads, itinerary.stops, order[..start + 1], legs[..start])
  claim score_of(legs, longest) == orders.add(
    score_of(legs[..start], longest),
    orders.score_of(costs, stretch_of(order, start)),
  )

  (stops, tail) = (itinerary.stops, stretch_of(order, start))
  start_splits(itinerary, order, start)
  prove every at, leg in legs[start..] {
    orders.cell(costs, tail[at], tail[at + 1]) == leg_score(leg.distance, longest)
  } by {
    neighbors_differ(itinerary, order, start + at + 1)
    prove leg.from == stops[order[start + at]] and leg.to == stops[order[start + at + 1]]
    prove is_cost(roads, leg.from, leg.to, longest, orders.cell(costs, tail[at], tail[at + 1]))
  }

  scores_agree(costs, tail, legs[start..], longest)
}

proof fn earlier_splits(a: [Int], b: [Int], start: Int) {
  require a.size == b.size, 0 <= start < a.size
  claim if orders.is_earlier(a, b) {
    orders.is_earlier(a[..start + 1], b[..start + 1])
      or orders.is_earlier(stretch_of(a, start), stretch_of(b, start))
  }
}

proof fn stretch_extends_best(
  roads: Roads,
  itinerary: Itinerary,
  longest: LegLimit?,
  head: [Int],
  costs: [List<Cost>],
  tail: [Int],
  order: [Int],
) {
  require tours.is_tour(itinerary.stops), is_best_start(roads, itinerary, longest, head)
  require orders.is_best(costs, tail)
  require order == head + tail[1..].map(place => head.size - 1 + place)
  require is_fixed(itinerary, order.size - 1)
  require every at in head.size..order.size - 1 { not is_fixed(itinerary, at) }
  require are_costs(roads, itinerary.stops[head.size - 1..order.size], longest, costs)
  claim is_best_start(roads, itinerary, longest, order)

  start = head.size - 1
  start_joins(itinerary, head, tail, order)
  prove every other: [Int], ours: [Leg], theirs: [Leg] {
    if other.size == order.size
        and is_start(itinerary, other)
        and are_legs(roads, itinerary.stops, order, ours)
        and are_legs(roads, itinerary.stops, other, theirs) {
      not orders.is_better(other, score_of(theirs, longest), order, score_of(ours, longest))
    }
  } by {
    start_splits(itinerary, other, start)
    legs_split(roads, itinerary, longest, order, ours, start, costs)
    legs_split(roads, itinerary, longest, other, theirs, start, costs)
    earlier_splits(other, order, start)
    prove not orders.is_better(
      other[..start + 1],
      score_of(theirs[..start], longest),
      head,
      score_of(ours[..start], longest),
    )
    rival = stretch_of(other, start)
    prove not orders.is_better(
      rival,
      orders.score_of(costs, rival),
      tail,
      orders.score_of(costs, tail),
    )
  }
}
