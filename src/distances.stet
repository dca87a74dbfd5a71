// Decides the distance between two towns: a chart's figure, or else an estimate, or else nothing.
import ./atlas { Pair }
import ./chains { Chain, Routes }
import ./lengths { Length, Unit }
import ./roads { Roads, Town }

// An estimate's chain runs from the first town of its Pair to the second.
pub type Distance = charted(Length) | estimate(Chain) | unknown

pub fn Distance.length(self) -> Length? {
  match self {
    :charted(length) => length
    :estimate(chain) => chain.length
    :unknown => none
  }
}

// Prints a bare number, with a ~ before an estimate.
pub fn Distance.text(self, unit: Unit) -> Text {
  claim if self is :estimate(_) { result.starts_with("~") }
  claim match self {
    :charted(length) => result == unit.number(length)
    :estimate(chain) => result[1..] == unit.number(chain.length)
    :unknown => result == "-"
  }

  match self {
    :charted(length) => unit.number(length)
    :estimate(chain) => "~{unit.number(chain.length)}"
    :unknown => "-"
  }
}

// A known entry is never replaced, even by a shorter chain, and only a shortest chain fills a gap.
pub spec fn is_right(roads: Roads, pair: Pair, distance: Distance) -> Bool {
  known = roads.known(pair.first, pair.second)
  match distance {
    :charted(length) => known == length
    :estimate(chain) => known is none and chains.is_shortest(roads, chain, pair.first, pair.second)
    :unknown => known is none and chains.has_no_chain(roads, pair.first, pair.second)
  }
}

// The distances among some towns.
pub type Distances { by_pair: Map<Pair, Distance> }

pub spec fn Distances.are_for(self, roads: Roads) -> Bool {
  every pair, distance in @by_pair { is_right(roads, pair, distance) }
}

pub spec fn Distances.has(self, a: Town, b: Town) -> Bool { @by_pair.has(Pair.of(a, b)) }

pub spec fn Distances.cover(self, towns: [Town]) -> Bool {
  every a in towns {
    every b in towns { a == b or @has(a, b) }
  }
}

// There's a distance from each of `firsts` to each of `seconds` that has a higher number.
spec fn reach(by_pair: Map<Pair, Distance>, firsts: [Town], seconds: [Town]) -> Bool {
  every second in seconds {
    every first in firsts { first >= second or by_pair.has(Pair { first, second }) }
  }
}

pub fn Distances.among(roads: Roads, towns: [Town]) -> Distances {
  claim result.are_for(roads) and result.cover(towns)

  var by_pair = Map<Pair, Distance>()
  for done, second in towns {
    invariant every pair, distance in by_pair { is_right(roads, pair, distance) }

    // Each pair is filled in when the loop comes to its second town.
    invariant reach(by_pair, towns, towns[..done])

    var gaps = List<Town>()
    for at, first in towns {
      invariant every pair, distance in by_pair { is_right(roads, pair, distance) }
      invariant reach(by_pair, towns, towns[..done])
      invariant every town in towns[..at] {
        town >= second or gaps.has(town) or by_pair.has(Pair { first: town, second })
      }

      invariant every town in gaps { roads.known(town, second) is none }

      if first >= second { continue }
      match roads.known(first, second) {
        some(length) => by_pair[Pair { first, second }] = :charted(length)
        none => gaps.push(first)
      }
    }

    if gaps.is_empty() { continue }
    routes = Routes.to(roads, second)
    for at, first in gaps {
      invariant reach(by_pair, towns, towns[..done])
      invariant every town in towns {
        town >= second or gaps[at..].has(town) or by_pair.has(Pair { first: town, second })
      }

      by_pair[Pair { first, second }] = match routes.chain_from(roads, first) {
        some(chain) => :estimate(chain)
        none => :unknown
      }
    }
  }

  Distances { by_pair }
}

pub fn Distances.between(self, from: Town, to: Town) -> read Distance {
  proved require @has(from, to)
  claim every roads: Roads {
    if @are_for(roads) { is_right(roads, Pair.of(from, to), result) }
  }

  @by_pair[Pair.of(from, to)]
}

pub proof fn same_in_both_directions(distances: Distances, a: Town, b: Town) {
  require distances.by_pair.has(Pair.of(a, b)) or distances.by_pair.has(Pair.of(b, a))
  claim distances.between(a, b) == distances.between(b, a)
}
