// Reads an itinerary, and adds up its legs.
import text_search
import ./allowances { LegLimit }
import ./atlas { Atlas, Pair }
import ./distances { Distance, Distances }
import ./lengths { Length }
import ./roads { Roads, Town }
import ./syntax { Mistake }

// It has at least one leg, and each leg goes somewhere.
pub spec fn is_tour(stops: [Town]) -> Bool {
  stops.size >= 2 and every at in 1..stops.size { stops[at - 1] != stops[at] }
}

// `booked` has places in the list of stops.
pub data Itinerary { stops: List<Town>, booked: Set<Int> }

// Reads a town from each line. One that's repeated at once, as for a second night, is one stop.
pub fn read_itinerary(atlas: Atlas, text: Str) -> Itinerary {
  claim if succeeds { is_tour(result.stops) }

  var stops = List<Town>(), booked = Set<Int>()
  for line in syntax.read_lines(text) {
    is_booked = line.words is [first, _, ..] and first.text == "*" and not first.is_quoted
    name = syntax.join(if is_booked { line.words[1..] } else { line.words[..] })
    town = atlas.find(name) else fail Mistake { line: line.number, message: not_found(atlas, name) }
    if stops.last() != town { stops.push(town) }
    if is_booked { booked.add(stops.size - 1) }
  }

  if stops.size < 2 {
    fail Mistake { line: none, message: "a tour needs at least two towns, one on each line" }
  }

  Itinerary { stops, booked }
}

fn not_found(atlas: Atlas, name: Str) -> Text {
  typed = text_search.fold(name)
  hint = match atlas.names.first_where(other => text_search.fold(other).starts_with(typed)) {
    some(other) => ". Did you mean \"{other}\"?"
    none => ""
  }

  "no chart has \"{name}\"{hint}"
}

pub data Leg { from: Town, to: Town, distance: Distance }

pub fn Leg.pair(self) -> Pair {
  claim result.first == min(@from, @to) and result.second == max(@from, @to)

  Pair.of(@from, @to)
}

// How far the leg goes beyond the limit. It's 0 if there's no limit, or the leg has no distance.
pub fn Leg.excess(self, longest: LegLimit?) -> Length {
  (some(length), some(limit)) = (@distance.length(), longest) else return 0
  max(length - limit.figure.length(), 0)
}

// There's a leg from each stop to the next, with the right distance for those two.
pub spec fn are_legs(roads: Roads, stops: [Town], all: [Leg]) -> Bool {
  all.size == stops.size - 1 and every at, leg in all {
    leg.from == stops[at]
      and leg.to == stops[at + 1]
      and distances.is_right(roads, Pair.of(leg.from, leg.to), leg.distance)
  }
}

pub fn legs(roads: Roads, stops: [Town], distances: Distances) -> List<Leg> {
  proved require is_tour(stops) and distances.are_for(roads) and distances.cover(roads, stops)
  claim are_legs(roads, stops, result)

  var all = List<Leg>()
  for at in 1..stops.size {
    (from, to) = (stops[at - 1], stops[at])
    all.push(Leg { from, to, distance: distances.between(roads, from, to) })
  }

  all
}

// `length` covers only the legs that have a distance.
pub data Total { length: i128 = 0, estimated_legs: Int = 0, unknown_legs: Int = 0 }

pub fn total(all: [Leg]) -> Total {
  claim result.length == all.sum(leg => leg.distance.length() else 0)
  claim result.estimated_legs == all.count(leg => leg.distance is :estimate(_))
  claim result.unknown_legs == all.count(leg => leg.distance is :unknown)

  var sum = Total {}
  for leg in all {
    match leg.distance {
      :charted(length) => sum.length += length
      :estimate(chain) => {
        sum.length += chain.length
        sum.estimated_legs += 1
      }
      :unknown => sum.unknown_legs += 1
    }
  }

  sum
}
