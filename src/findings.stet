// Looks for likely copying errors in merged charts.
import ./allowances { Allowance }
import ./atlas { Atlas, Pair, Reading }
import ./chains { Chain, Routes, is_chain, is_shortest, length_of }
import ./lengths { Length }
import ./roads { Roads, Town }

pub data Limits { tolerance: Allowance, margin: Allowance }

// A way between two towns by two known entries.
data Shortcut { via: Town, length: Length }

// The figures for one pair of towns that are much longer than a way through other towns. That way
// runs from the pair's first town to its second.
pub data Suspect { readings: List<Reading>, way: Chain }

// It's none if the way goes through several towns.
fn Suspect.third_town(self) -> Town? {
  if @way.towns is [_, via, _] { via } else { none }
}

pub data Findings {
  limits: Limits,
  disputes: Set<Pair>,
  suspects: Map<Pair, Suspect>,
  shared_steps: Map<Pair, Int>,  // entries that are in several suspects' shortcuts, and how many
  marked: Set<Pair>,             // entries that a chart itself marks as in doubt
}

// These are just the doubts that the atlas gives rise to, by these limits.
pub spec fn Findings.are_for(self, atlas: Atlas, limits: Limits) -> Bool {
  @limits == limits
    and are_disputes(atlas, limits.tolerance, @disputes)
    and are_suspects(atlas, limits.margin, @suspects)
    and are_shared_steps(@suspects, @shared_steps)
    and are_marked(atlas, @marked)
}

pub fn Findings.of(atlas: Atlas, limits: Limits) -> Findings {
  claim result.are_for(atlas, limits)

  // If an entry isn't flagged, and no third town bears it out, then no chain is much shorter.
  claim every pair: Pair, towns: [Town] {
    if atlas.readings.has(pair)
        and atlas.roads.known(pair.first, pair.second) is some(length)
        and is_chain(atlas.roads, towns, pair.first, pair.second)
        and limits.margin.is_beyond(length, length_of(atlas.roads, towns)) {
      result.suspects.has(pair) or has_third_town(atlas.roads, pair)
    }
  }

  disputes = find_disputes(atlas, limits.tolerance)
  suspects = find_suspects(atlas, limits.margin)
  shared_steps = find_shared_steps(suspects)
  Findings { limits, disputes, suspects, shared_steps, marked: find_marked(atlas) }
}

spec fn any_two_disagree(readings: [Reading], tolerance: Allowance) -> Bool {
  any a in readings {
    any b in readings { tolerance.is_beyond(a.figure.length(), b.figure.length()) }
  }
}

fn is_disputed(readings: [Reading], tolerance: Allowance) -> Bool {
  claim result == any_two_disagree(readings, tolerance)

  shortest = readings.min_by(reading => reading.figure.length()) else return false
  readings.any(reading => tolerance.is_exceeded(reading.figure.length(), shortest.figure.length()))
}

spec fn are_disputes(atlas: Atlas, tolerance: Allowance, disputes: Set<Pair>) -> Bool {
  every pair: Pair {
    disputes.has(pair)
      == (atlas.readings.get(pair) is some(readings) and any_two_disagree(readings, tolerance))
  }
}

fn find_disputes(atlas: Atlas, tolerance: Allowance) -> Set<Pair> {
  claim are_disputes(atlas, tolerance, result)

  var disputes = Set<Pair>()
  for pair, readings in atlas.readings {
    if is_disputed(readings, tolerance) { _ = disputes.add(pair) }
  }

  disputes
}

spec fn length_via(roads: Roads, pair: Pair, via: Town) -> Int? {
  (try roads.known(pair.first, via)) + (try roads.known(pair.second, via))
}

spec fn has_third_town(roads: Roads, pair: Pair) -> Bool {
  any via: Town { length_via(roads, pair, via) is not none }
}

fn best_shortcut(roads: Roads, pair: Pair) -> Shortcut? {
  claim if result is some(best) { length_via(roads, pair, best.via) == best.length }
  claim every via: Town {
    if length_via(roads, pair, via) is some(length) {
      result is some(best) and best.length <= length
    }
  }

  var best: Shortcut? = none
  links = roads.links[pair.first]
  for via, there in links {
    invariant every town: Town {
      if not _rest.has(town) and length_via(roads, pair, town) is some(length) {
        best is some(found) and found.length <= length
      }
    }

    length = there + (roads.known(pair.second, via) else continue)
    if best is some(found) and found.length <= length { continue }
    best = Shortcut { via, length }
  }

  best
}

spec fn is_too_long(roads: Roads, pair: Pair, reading: Reading, margin: Allowance) -> Bool {
  any via: Town {
    length_via(roads, pair, via) is some(length)
      and margin.is_beyond(reading.figure.length(), length)
  }
}

// It flags just the figures that are too long, and cites the best shortcut, which each exceeds.
spec fn is_shortcut_verdict(
  roads: Roads,
  pair: Pair,
  readings: [Reading],
  margin: Allowance,
  verdict: Suspect?,
) -> Bool {
  match verdict {
    none => every reading in readings { not is_too_long(roads, pair, reading, margin) }
    some(suspect) => suspect.way.towns is [first, best, second]
      and first == pair.first
      and second == pair.second
      and suspect.third_town() == best
      and length_via(roads, pair, best) == suspect.way.length
      and (every via: Town {
        if length_via(roads, pair, via) is some(length) { suspect.way.length <= length }
      })
      and suspect.readings.size > 0
      and (every reading in suspect.readings {
        readings.has(reading) and margin.is_beyond(reading.figure.length(), suspect.way.length)
      })
      and every reading in readings {
        if is_too_long(roads, pair, reading, margin) { suspect.readings.has(reading) }
      }
  }
}

// It's a shortest chain if the figure in use is beyond any chain, and otherwise it's none.
spec fn is_chain_verdict(roads: Roads, pair: Pair, margin: Allowance, verdict: Chain?) -> Bool {
  roads.known(pair.first, pair.second) is some(length) and match verdict {
    none => every towns: [Town] {
      if is_chain(roads, towns, pair.first, pair.second) {
        not margin.is_beyond(length, length_of(roads, towns))
      }
    }
    some(chain) =>
      is_shortest(roads, chain, pair.first, pair.second) and margin.is_beyond(length, chain.length)
  }
}

spec fn needs_chain(roads: Roads, pair: Pair) -> Bool {
  pair.first < pair.second
    and roads.known(pair.first, pair.second) is not none
    and not has_third_town(roads, pair)
}

// Finds the entries that have no third town and are much longer than a chain. It goes town by town,
// so that one search serves all of a town's entries and needn't be kept.
fn find_shorter_chains(roads: Roads, margin: Allowance) -> Map<Pair, Chain> {
  claim every pair: Pair {
    if needs_chain(roads, pair) { is_chain_verdict(roads, pair, margin, result.get(pair)) }
  }

  var found = Map<Pair, Chain>()
  for second, links in roads.links {
    invariant every pair, _ in found { pair.second < second }
    invariant every pair: Pair {
      if pair.second < second and needs_chain(roads, pair) {
        is_chain_verdict(roads, pair, margin, found.get(pair))
      }
    }

    firsts =
      links.keys().filter(first => first < second and not share_a_neighbor(roads, first, second))
    if firsts.is_empty() { continue }

    routes = Routes.to(roads, second)
    for at, first in firsts {
      invariant every pair, _ in found {
        pair.second < second or (pair.second == second and firsts[..at].has(pair.first))
      }

      invariant every pair: Pair {
        is_done = pair.second < second or (pair.second == second and firsts[..at].has(pair.first))
        if is_done and needs_chain(roads, pair) {
          is_chain_verdict(roads, pair, margin, found.get(pair))
        }
      }

      chain = routes.chain_from(roads, first) else panic("an entry is a chain by itself")
      if margin.is_exceeded(links[first], chain.length) { found[Pair { first, second }] = chain }
    }
  }

  found
}

fn share_a_neighbor(roads: Roads, first: Town, second: Town) -> Bool {
  claim if result { has_third_town(roads, Pair { first, second }) }

  roads.links[first].any((via, _) => roads.known(second, via) is not none)
}

// Third towns judge every chart's figure, including one that an earlier chart overrides. If there's
// no third town, chains judge the figure that's in use.
spec fn is_verdict(
  roads: Roads,
  pair: Pair,
  readings: [Reading],
  margin: Allowance,
  verdict: Suspect?,
) -> Bool {
  if has_third_town(roads, pair) {
    is_shortcut_verdict(roads, pair, readings, margin, verdict)
  } else {
    is_chain_verdict(roads, pair, margin, verdict?.way)
      and if verdict is some(suspect) {
        suspect.readings == readings.first_items(1) and suspect.third_town() is none
      } else {
        true
      }
  }
}

fn judge(
  roads: Roads,
  pair: Pair,
  readings: [Reading],
  margin: Allowance,
  shorter_chains: Map<Pair, Chain>,
) -> Suspect? {
  proved require has_third_town(roads, pair)
    or is_chain_verdict(roads, pair, margin, shorter_chains.get(pair))
  claim is_verdict(roads, pair, readings, margin, result)

  shortcut = best_shortcut(roads, pair)
    else return Suspect { readings: [readings[0]], way: try shorter_chains.get(pair) }

  too_long =
    readings.filter(reading => margin.is_exceeded(reading.figure.length(), shortcut.length))
  if too_long.is_empty() { return none }

  way = Chain { towns: [pair.first, shortcut.via, pair.second], length: shortcut.length }
  Suspect { readings: too_long, way }
}

spec fn are_suspects(atlas: Atlas, margin: Allowance, suspects: Map<Pair, Suspect>) -> Bool {
  (every pair, _ in suspects { atlas.readings.has(pair) })
    and every pair, readings in atlas.readings {
      is_verdict(atlas.roads, pair, readings, margin, suspects.get(pair))
    }
}

fn find_suspects(atlas: Atlas, margin: Allowance) -> Map<Pair, Suspect> {
  claim are_suspects(atlas, margin, result)

  shorter_chains = find_shorter_chains(atlas.roads, margin)
  var suspects = Map<Pair, Suspect>()
  for pair, readings in atlas.readings {
    invariant every done, _ in suspects { atlas.readings.has(done) and not _rest.has(done) }
    invariant every done, all in atlas.readings {
      _rest.has(done) or is_verdict(atlas.roads, done, all, margin, suspects.get(done))
    }

    suspects[pair] = judge(atlas.roads, pair, readings, margin, shorter_chains) else continue
  }

  suspects
}

// How many times this entry is a step of a suspect's way through a third town.
spec fn times_used(all: [MapEntry<Pair, Suspect>], step: Pair) -> Int {
  all.count(one => one.value.third_town() is some(via) and Pair.of(one.key.first, via) == step)
    + all.count(one => one.value.third_town() is some(via) and Pair.of(one.key.second, via) == step)
}

spec fn are_shared_steps(suspects: Map<Pair, Suspect>, steps: Map<Pair, Int>) -> Bool {
  every step: Pair {
    match steps.get(step) {
      some(count) => count == times_used(suspects.entry_list(), step) and count >= 2
      none => times_used(suspects.entry_list(), step) < 2
    }
  }
}

// A figure that has lost a digit isn't flagged itself. It makes good entries look too long, and
// what gives it away is that their shortcuts all use it.
fn find_shared_steps(suspects: Map<Pair, Suspect>) -> Map<Pair, Int> {
  claim are_shared_steps(suspects, result)

  var counts = Map<Pair, Int>()
  spec var done = 0
  for pair, suspect in suspects {
    invariant done == suspects.size - _rest.size()
    invariant every step: Pair {
      (counts.get(step) else 0) == times_used(suspects.entry_list()[..done], step)
    }

    spec done += 1
    via = suspect.third_town() else continue
    counts.increment(Pair.of(pair.first, via))
    counts.increment(Pair.of(pair.second, via))
  }

  counts.retain((_, count) => count >= 2)
  counts
}

// A mark counts in any chart, including one that an earlier chart overrides.
spec fn are_marked(atlas: Atlas, marked: Set<Pair>) -> Bool {
  every pair: Pair {
    marked.has(pair)
      == (atlas.readings.get(pair) is some(readings) and any one in readings { one.is_marked })
  }
}

fn find_marked(atlas: Atlas) -> Set<Pair> {
  claim are_marked(atlas, result)

  var marked = Set<Pair>()
  for pair, readings in atlas.readings {
    if readings.any(reading => reading.is_marked) { marked.add(pair) }
  }

  marked
}
