// Finds the entries that are much longer than a way through other towns. An entry is compared with
// its best third town, or with the shortest chain if it has no third town.
import ./allowances { Allowance }
import ./atlas { Atlas, Pair, Reading }
import ./chains { Chain, Routes, is_chain, is_shortest, length_of }
import ./lengths { Length }
import ./roads { Roads, Town }

pub data LongEntry {
  readings: List<Reading>,  // the figures that are too long
  way: Chain,               // the shorter way, from the pair's first town to its second
  third_town: Town?,        // the town that it goes through, if the entry has a third town
}

pub spec fn are_too_long(atlas: Atlas, margin: Allowance, found: Map<Pair, LongEntry>) -> Bool {
  (every pair, _ in found { atlas.readings.has(pair) }) and every pair, readings in atlas.readings {
    is_verdict(atlas.roads, pair, readings, margin, found.get(pair))
  }
}

// Third towns judge every chart's figure, including one that an earlier chart overrides. If there's
// no third town, chains judge the figure that's in use.
spec fn is_verdict(
  roads: Roads,
  pair: Pair,
  readings: [Reading],
  margin: Allowance,
  verdict: LongEntry?,
) -> Bool {
  if has_third_town(roads, pair) {
    is_third_town_verdict(roads, pair, readings, margin, verdict)
  } else {
    is_chain_verdict(roads, pair, readings, margin, verdict)
  }
}

// Those that have a third town come first, in the order of the charts.
pub fn find_too_long(atlas: Atlas, margin: Allowance) -> Map<Pair, LongEntry> {
  claim are_too_long(atlas, margin, result)

  var found = Map<Pair, LongEntry>(), without_third_town = List<Pair>()
  for pair, readings in atlas.readings {
    invariant every done, _ in found {
      atlas.readings.has(done) and not _rest.has(done) and has_third_town(atlas.roads, done)
    }

    invariant every done in without_third_town {
      atlas.readings.has(done) and not has_third_town(atlas.roads, done)
    }

    invariant every done, all in atlas.readings {
      _rest.has(done)
        or without_third_town.has(done)
        or is_verdict(atlas.roads, done, all, margin, found.get(done))
    }

    match best_third_town(atlas.roads, pair) {
      some((via, length)) =>
        found[pair] = judge_by_third_town(pair, readings, margin, via, length) else continue
      none => without_third_town.push(pair)
    }
  }

  judge_by_chains(atlas, without_third_town, margin, edit found)
  found
}

spec fn length_via(roads: Roads, pair: Pair, via: Town) -> Int? {
  (try roads.known(pair.first, via)) + (try roads.known(pair.second, via))
}

pub spec fn has_third_town(roads: Roads, pair: Pair) -> Bool {
  any via: Town { length_via(roads, pair, via) is not none }
}

// Returns the third town with the shortest way through it, and that way's length.
fn best_third_town(roads: Roads, pair: Pair) -> (Town, Length)? {
  claim if result is some((best, length)) { length_via(roads, pair, best) == length }
  claim every via: Town {
    if length_via(roads, pair, via) is some(length) {
      result is some((_, shortest)) and shortest <= length
    }
  }

  var best: (Town, Length)? = none
  links = roads.links[pair.first]
  for via, there in links {
    invariant every town: Town {
      if not _rest.has(town) and length_via(roads, pair, town) is some(length) {
        best is some((_, shortest)) and shortest <= length
      }
    }

    length = there + (roads.known(pair.second, via) else continue)
    if best is some((_, shortest)) and shortest <= length { continue }
    best = (via, length)
  }

  best
}

spec fn is_too_long(roads: Roads, pair: Pair, reading: Reading, margin: Allowance) -> Bool {
  any via: Town {
    length_via(roads, pair, via) is some(length)
      and margin.is_beyond(reading.figure.length(), length)
  }
}

// It flags just the figures that are too long, and cites the best third town, which beats each.
spec fn is_third_town_verdict(
  roads: Roads,
  pair: Pair,
  readings: [Reading],
  margin: Allowance,
  verdict: LongEntry?,
) -> Bool {
  match verdict {
    none => every reading in readings { not is_too_long(roads, pair, reading, margin) }
    some(long) => long.way.towns is [first, best, second]
      and first == pair.first
      and second == pair.second
      and long.third_town == best
      and length_via(roads, pair, best) == long.way.length
      and (every via: Town {
        if length_via(roads, pair, via) is some(length) { long.way.length <= length }
      })
      and long.readings.size > 0
      and (every reading in long.readings {
        readings.has(reading) and margin.is_beyond(reading.figure.length(), long.way.length)
      })
      and every reading in readings {
        if is_too_long(roads, pair, reading, margin) { long.readings.has(reading) }
      }
  }
}

fn judge_by_third_town(
  pair: Pair,
  readings: [Reading],
  margin: Allowance,
  via: Town,
  length: Length,
) -> LongEntry? {
  too_long = readings.filter(reading => margin.is_exceeded(reading.figure.length(), length))
  if too_long.is_empty() { return none }

  way = Chain { towns: [pair.first, via, pair.second], length }
  LongEntry { readings: too_long, way, third_town: via }
}

// It flags the figure in use if that's beyond any chain, and cites a shortest one.
spec fn is_chain_verdict(
  roads: Roads,
  pair: Pair,
  readings: [Reading],
  margin: Allowance,
  verdict: LongEntry?,
) -> Bool {
  roads.known(pair.first, pair.second) is some(length) and match verdict {
    none => every towns: [Town] {
      if is_chain(roads, towns, pair.first, pair.second) {
        not margin.is_beyond(length, length_of(roads, towns))
      }
    }
    some(long) => is_shortest(roads, long.way, pair.first, pair.second)
      and margin.is_beyond(length, long.way.length)
      and long.readings == readings.first_items(1)
      and long.third_town is none
  }
}

spec fn is_judged_by_chain(
  atlas: Atlas,
  pair: Pair,
  margin: Allowance,
  found: Map<Pair, LongEntry>,
) -> Bool {
  atlas.readings.get(pair) is some(readings)
    and is_chain_verdict(atlas.roads, pair, readings, margin, found.get(pair))
}

// Adds the long ones of these entries to `found`. It goes town by town, so that one search serves
// all of a town's entries and needn't be kept.
fn judge_by_chains(
  atlas: Atlas,
  pairs: [Pair],
  margin: Allowance,
  edit found: Map<Pair, LongEntry>,
) {
  proved require every pair in pairs { atlas.readings.has(pair) and not found.has(pair) }
  claim every pair: Pair { pairs.has(pair) or found.get(pair) == (old found).get(pair) }
  claim every pair in pairs { is_judged_by_chain(atlas, pair, margin, found) }

  by_town = pairs.group_by(pair => pair.second)
  for second, group in by_town {
    invariant every pair: Pair { pairs.has(pair) or found.get(pair) == (old found).get(pair) }
    invariant every pair in pairs {
      (_rest.has(pair.second) and not found.has(pair))
        or is_judged_by_chain(atlas, pair, margin, found)
    }

    spec before = found
    routes = Routes.to(atlas.roads, second)
    for at, pair in group {
      invariant every one: Pair { group[..at].has(one) or found.get(one) == before.get(one) }
      invariant every done in group[..at] { is_judged_by_chain(atlas, done, margin, found) }

      found[pair] = judge_by_chain(atlas, pair, margin, routes) else continue
    }
  }
}

fn judge_by_chain(atlas: Atlas, pair: Pair, margin: Allowance, routes: Routes) -> LongEntry? {
  proved require routes.destination == pair.second and routes.are_for(atlas.roads)
  claim is_chain_verdict(atlas.roads, pair, atlas.readings[pair], margin, result)

  used = atlas.readings[pair][0]
  way = routes.chain_from(atlas.roads, pair.first) else panic("an entry is a chain by itself")
  if not margin.is_exceeded(used.figure.length(), way.length) { return none }
  LongEntry { readings: [used], way, third_town: none }
}
