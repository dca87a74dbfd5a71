// Decides which stops may move, and puts them in the best order. An order lists each stop by its
// place in the itinerary.
import ./allowances { LegLimit }
import ./atlas { Atlas }
import ./distances { Distances }
import ./orders { Cost, max_free_stops }
import ./roads { Roads, Town }
import ./syntax { Mistake }
import ./tours { Itinerary, Leg }

// Says whether each stop is fixed.
fn fixed_stops(itinerary: Itinerary) -> List<Bool> {
  stops = itinerary.stops
  var visits = Map<Town, Int>()
  for town in stops { visits.increment(town) }

  List.filled_by(stops.size, at => {
    at == 0 or at == stops.size - 1 or itinerary.booked.has(at) or visits[stops[at]] > 1
  })
}

fn check_stretches(atlas: Atlas, stops: [Town], fixed: [Bool]) {
  var start = 0
  for end in 1..stops.size {
    if not fixed[end] { continue }
    free = end - start - 1
    if free > max_free_stops {
      message = "there are {free} stops between {atlas.names[stops[start]]} and "
        + "{atlas.names[stops[end]]}, and a plan can reorder at most {max_free_stops} in a row. "
        + "A * and a space before a stop's name would split them"
      fail Mistake { line: none, message }
    }

    start = end
  }
}

fn cost_of(leg: Leg, longest: LegLimit?) -> Cost {
  length = leg.distance.length() else return Cost { unknown_legs: 1 }
  Cost { excess: leg.excess(longest), length }
}

// The cost of a leg from each of these stops to each other.
fn costs_among(
  roads: Roads,
  stops: [Town],
  distances: Distances,
  longest: LegLimit?,
) -> List<List<Cost>> {
  stops.map(from => stops.map(to => {
    if from == to { return Cost {} }  // No order has such a leg.
    cost_of(Leg { from, to, distance: distances.between(roads, from, to) }, longest)
  }))
}

// No stop passes a fixed one, so each stretch from one of those to the next is ordered by itself.
pub fn best_order(
  atlas: Atlas,
  itinerary: Itinerary,
  distances: Distances,
  longest: LegLimit?,
) -> List<Int> {
  (stops, fixed) = (itinerary.stops, fixed_stops(itinerary))
  check_stretches(atlas, stops, fixed)

  var order: List<Int> = [0]
  for end in 1..stops.size {
    if not fixed[end] { continue }
    start = order.size - 1
    stretch = orders.best(costs_among(atlas.roads, stops[start..end + 1], distances, longest))
    order.extend(stretch[1..].map(place => start + place))
  }

  order
}
