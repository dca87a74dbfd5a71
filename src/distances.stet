// Decides the distance between two towns: a chart's figure, or else an estimate, or else nothing.
import ./atlas { Pair }
import ./chains { Chain, Routes }
import ./lengths { Length, Unit }
import ./roads { Roads, Town }

// An estimate's chain runs from the first town of its Pair to the second.
pub type Distance = charted(Length) | estimate(Chain) | unknown

pub fn Distance.length(self) -> Length? {
  match self {
    :charted(length) => length
    :estimate(chain) => chain.length
    :unknown => none
  }
}

// Prints a bare number, with a ~ before an estimate.
pub fn Distance.text(self, unit: Unit) -> Text {
  claim if self is :estimate(_) { result.starts_with("~") }
  claim match self {
    :charted(length) => result == unit.number(length)
    :estimate(chain) => result[1..] == unit.number(chain.length)
    :unknown => result == "-"
  }

  match self {
    :charted(length) => unit.number(length)
    :estimate(chain) => "~{unit.number(chain.length)}"
    :unknown => "-"
  }
}

// A known entry is never replaced, even by a shorter chain, and only a shortest chain fills a gap.
pub spec fn is_right(roads: Roads, pair: Pair, distance: Distance) -> Bool {
  known = roads.known(pair.first, pair.second)
  match distance {
    :charted(length) => known == length
    :estimate(chain) => known is none and chains.is_shortest(roads, chain, pair.first, pair.second)
    :unknown => known is none and chains.has_no_chain(roads, pair.first, pair.second)
  }
}

// The distances among some towns. It keeps the routes to each town that's the second of a missing
// pair, and not the chains, which would take memory in the cube of the number of towns.
pub type Distances { routes: Map<Town, Routes> }

pub spec fn Distances.are_for(self, roads: Roads) -> Bool {
  every town, routes in @routes { routes.destination == town and routes.are_for(roads) }
}

pub spec fn Distances.has(self, roads: Roads, a: Town, b: Town) -> Bool {
  roads.known(a, b) is not none or @routes.has(max(a, b))
}

pub spec fn Distances.cover(self, roads: Roads, towns: [Town]) -> Bool {
  every a in towns {
    every b in towns { a == b or @has(roads, a, b) }
  }
}

pub fn Distances.among(roads: Roads, towns: [Town]) -> Distances {
  claim result.are_for(roads) and result.cover(roads, towns)

  var routes = Map<Town, Routes>()
  for done, second in towns {
    invariant every town in towns[..done] {
      routes.has(town)
        or every first in towns { first >= town or roads.known(first, town) is not none }
    }

    if towns.any(first => first < second and roads.known(first, second) is none) {
      routes[second] = Routes.to(roads, second)
    }
  }

  Distances { routes }
}

pub fn Distances.between(self, roads: Roads, from: Town, to: Town) -> Distance {
  proved require @are_for(roads) and @has(roads, from, to)
  claim is_right(roads, Pair.of(from, to), result)

  pair = Pair.of(from, to)
  if roads.known(pair.first, pair.second) is some(length) { return :charted(length) }
  match @routes[pair.second].chain_from(roads, pair.first) {
    some(chain) => :estimate(chain)
    none => :unknown
  }
}

pub proof fn same_in_both_directions(distances: Distances, roads: Roads, a: Town, b: Town) {
  require distances.are_for(roads) and (distances.has(roads, a, b) or distances.has(roads, b, a))
  claim if distances.between(roads, a, b) returns there {
    if distances.between(roads, b, a) returns back { there == back }
  }
}
