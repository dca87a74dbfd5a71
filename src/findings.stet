// Looks for likely copying errors in merged charts.
import ./allowances { Allowance }
import ./atlas { Atlas, Pair, Reading }
import ./chains { is_chain, length_of }
import ./lengths { Length }
import ./roads { Roads, Town }

pub data Limits { tolerance: Allowance, margin: Allowance }

// A way between two towns by two known entries.
pub data Shortcut { via: Town, length: Length }

// The figures for one pair of towns that are much longer than going through a third.
pub data Suspect { readings: List<Reading>, shortcut: Shortcut }

pub data Findings {
  limits: Limits,
  disputes: Set<Pair>,
  suspects: Map<Pair, Suspect>,
  shared_steps: Map<Pair, Int>,  // entries that are in several suspects' shortcuts, and how many
  marked: Set<Pair>,             // entries that a chart itself marks as in doubt
}

// These are just the doubts that the atlas gives rise to, by these limits.
pub spec fn Findings.are_for(self, atlas: Atlas, limits: Limits) -> Bool {
  @limits == limits
    and are_disputes(atlas, limits.tolerance, @disputes)
    and are_suspects(atlas, limits.margin, @suspects)
    and are_shared_steps(@suspects, @shared_steps)
    and are_marked(atlas, @marked)
}

pub fn Findings.of(atlas: Atlas, limits: Limits) -> Findings {
  claim result.are_for(atlas, limits)

  // If an entry isn't flagged, and no third town bears it out, then no chain is much shorter.
  claim every pair: Pair, towns: [Town] {
    if atlas.readings.has(pair)
        and atlas.roads.known(pair.first, pair.second) is some(length)
        and is_chain(atlas.roads, towns, pair.first, pair.second)
        and limits.margin.is_beyond(length, length_of(atlas.roads, towns)) {
      result.suspects.has(pair) or has_third_town(atlas.roads, pair)
    }
  }

  disputes = find_disputes(atlas, limits.tolerance)
  suspects = find_suspects(atlas, limits.margin)
  shared_steps = find_shared_steps(suspects)
  Findings { limits, disputes, suspects, shared_steps, marked: find_marked(atlas) }
}

spec fn any_two_disagree(readings: [Reading], tolerance: Allowance) -> Bool {
  any a in readings {
    any b in readings { tolerance.is_beyond(a.figure.length(), b.figure.length()) }
  }
}

fn is_disputed(readings: [Reading], tolerance: Allowance) -> Bool {
  claim result == any_two_disagree(readings, tolerance)

  shortest = readings.min_by(reading => reading.figure.length()) else return false
  readings.any(reading => tolerance.is_exceeded(reading.figure.length(), shortest.figure.length()))
}

spec fn are_disputes(atlas: Atlas, tolerance: Allowance, disputes: Set<Pair>) -> Bool {
  every pair: Pair {
    disputes.has(pair)
      == (atlas.readings.get(pair) is some(readings) and any_two_disagree(readings, tolerance))
  }
}

fn find_disputes(atlas: Atlas, tolerance: Allowance) -> Set<Pair> {
  claim are_disputes(atlas, tolerance, result)

  var disputes = Set<Pair>()
  for pair, readings in atlas.readings {
    if is_disputed(readings, tolerance) { _ = disputes.add(pair) }
  }

  disputes
}

spec fn length_via(roads: Roads, pair: Pair, via: Town) -> Int? {
  (try roads.known(pair.first, via)) + (try roads.known(pair.second, via))
}

spec fn has_third_town(roads: Roads, pair: Pair) -> Bool {
  any via: Town { length_via(roads, pair, via) is not none }
}

fn best_shortcut(roads: Roads, pair: Pair) -> Shortcut? {
  claim if result is some(best) { length_via(roads, pair, best.via) == best.length }
  claim every via: Town {
    if length_via(roads, pair, via) is some(length) {
      result is some(best) and best.length <= length
    }
  }

  var best: Shortcut? = none
  links = roads.links[pair.first]
  for via, there in links {
    invariant every town: Town {
      if not _rest.has(town) and length_via(roads, pair, town) is some(length) {
        best is some(found) and found.length <= length
      }
    }

    length = there + (roads.known(pair.second, via) else continue)
    if best is some(found) and found.length <= length { continue }
    best = Shortcut { via, length }
  }

  best
}

spec fn is_too_long(roads: Roads, pair: Pair, reading: Reading, margin: Allowance) -> Bool {
  any via: Town {
    length_via(roads, pair, via) is some(length)
      and margin.is_beyond(reading.figure.length(), length)
  }
}

// It flags just the figures that are too long, and cites the best shortcut, which each exceeds.
spec fn is_verdict(
  roads: Roads,
  pair: Pair,
  readings: [Reading],
  margin: Allowance,
  verdict: Suspect?,
) -> Bool {
  match verdict {
    none => every reading in readings { not is_too_long(roads, pair, reading, margin) }
    some(suspect) => length_via(roads, pair, suspect.shortcut.via) == suspect.shortcut.length
      and (every via: Town {
        if length_via(roads, pair, via) is some(length) { suspect.shortcut.length <= length }
      })
      and suspect.readings.size > 0
      and (every reading in suspect.readings {
        readings.has(reading) and margin.is_beyond(reading.figure.length(), suspect.shortcut.length)
      })
      and every reading in readings {
        if is_too_long(roads, pair, reading, margin) { suspect.readings.has(reading) }
      }
  }
}

fn judge(roads: Roads, pair: Pair, readings: [Reading], margin: Allowance) -> Suspect? {
  claim is_verdict(roads, pair, readings, margin, result)

  shortcut = try best_shortcut(roads, pair)
  too_long =
    readings.filter(reading => margin.is_exceeded(reading.figure.length(), shortcut.length))
  if too_long.is_empty() { none } else { Suspect { readings: too_long, shortcut } }
}

// Every chart's figure is judged, including one that an earlier chart overrides.
spec fn are_suspects(atlas: Atlas, margin: Allowance, suspects: Map<Pair, Suspect>) -> Bool {
  (every pair, _ in suspects { atlas.readings.has(pair) })
    and every pair, readings in atlas.readings {
      is_verdict(atlas.roads, pair, readings, margin, suspects.get(pair))
    }
}

fn find_suspects(atlas: Atlas, margin: Allowance) -> Map<Pair, Suspect> {
  claim are_suspects(atlas, margin, result)

  var suspects = Map<Pair, Suspect>()
  for pair, readings in atlas.readings {
    invariant every done, _ in suspects { atlas.readings.has(done) and not _rest.has(done) }
    invariant every done, all in atlas.readings {
      _rest.has(done) or is_verdict(atlas.roads, done, all, margin, suspects.get(done))
    }

    if judge(atlas.roads, pair, readings, margin) is some(suspect) { suspects[pair] = suspect }
  }

  suspects
}

// How many times this entry is a step of a suspect's shortcut.
spec fn times_used(all: [MapEntry<Pair, Suspect>], step: Pair) -> Int {
  all.count(one => Pair.of(one.key.first, one.value.shortcut.via) == step)
    + all.count(one => Pair.of(one.key.second, one.value.shortcut.via) == step)
}

spec fn are_shared_steps(suspects: Map<Pair, Suspect>, steps: Map<Pair, Int>) -> Bool {
  every step: Pair {
    match steps.get(step) {
      some(count) => count == times_used(suspects.entry_list(), step) and count >= 2
      none => times_used(suspects.entry_list(), step) < 2
    }
  }
}

// A figure that has lost a digit isn't flagged itself. It makes good entries look too long, and
// what gives it away is that their shortcuts all use it.
fn find_shared_steps(suspects: Map<Pair, Suspect>) -> Map<Pair, Int> {
  claim are_shared_steps(suspects, result)

  var counts = Map<Pair, Int>()
  spec var done = 0
  for pair, suspect in suspects {
    invariant done == suspects.size - _rest.size()
    invariant every step: Pair {
      (counts.get(step) else 0) == times_used(suspects.entry_list()[..done], step)
    }

    spec done += 1
    counts.increment(Pair.of(pair.first, suspect.shortcut.via))
    counts.increment(Pair.of(pair.second, suspect.shortcut.via))
  }

  counts.retain((_, count) => count >= 2)
  counts
}

// A mark counts in any chart, including one that an earlier chart overrides.
spec fn are_marked(atlas: Atlas, marked: Set<Pair>) -> Bool {
  every pair: Pair {
    marked.has(pair)
      == (atlas.readings.get(pair) is some(readings) and any one in readings { one.is_marked })
  }
}

fn find_marked(atlas: Atlas) -> Set<Pair> {
  claim are_marked(atlas, result)

  var marked = Set<Pair>()
  for pair, readings in atlas.readings {
    if readings.any(reading => reading.is_marked) { marked.add(pair) }
  }

  marked
}
