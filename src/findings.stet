// Looks for likely copying errors in merged charts.
import ./allowances { Allowance }
import ./atlas { Atlas, Pair, Reading }
import ./chains { is_chain, length_of }
import ./long_entries { LongEntry, are_too_long, find_too_long, has_third_town }
import ./roads { Town }

pub data Limits { tolerance: Allowance, margin: Allowance }

pub const default_limits = Limits { tolerance: Allowance.percent(5), margin: Allowance.percent(20) }

pub table Doubt | mark: Str {
  disputed      | "!"
  suspect       | "?"
}

pub type Findings {
  pub readonly limits: Limits,
  pub readonly disputes: Set<Pair>,
  pub readonly too_long: Map<Pair, LongEntry>,
  pub readonly maybe_too_short: Map<Pair, Int>,  // with how many others each makes look too long
  pub readonly marked: Set<Pair>,                // entries that a chart itself marks as in doubt
  pub readonly in_doubt: Set<Pair>,              // all of those, in the order that they're printed
}
  claim every entry: Pair {
    @in_doubt.has(entry) == (@casts(:disputed, entry) or @casts(:suspect, entry))
  }

// What earns an entry a ! or a ?. The claims on marks and notes go by this, and the code by `has`.
pub spec fn Findings.casts(self, doubt: Doubt, entry: Pair) -> Bool {
  match doubt {
    :disputed => @disputes.has(entry)
    :suspect => @too_long.has(entry) or @maybe_too_short.has(entry) or @marked.has(entry)
  }
}

pub fn Findings.has(self, doubt: Doubt, entry: Pair) -> Bool {
  claim result == @casts(doubt, entry)

  match doubt {
    :disputed => @disputes.has(entry)
    :suspect => @too_long.has(entry) or @maybe_too_short.has(entry) or @marked.has(entry)
  }
}

// These are just the doubts that the atlas gives rise to, by these limits.
pub spec fn Findings.are_for(self, atlas: Atlas, limits: Limits) -> Bool {
  @limits == limits
    and are_disputes(atlas, limits.tolerance, @disputes)
    and are_too_long(atlas, limits.margin, @too_long)
    and are_maybe_too_short(@too_long, @maybe_too_short)
    and are_marked(atlas, @marked)
}

pub fn Findings.of(atlas: Atlas, limits: Limits) -> Findings {
  claim result.are_for(atlas, limits)

  // If an entry isn't flagged, and no third town bears it out, then no chain is much shorter.
  claim every pair: Pair, towns: [Town] {
    if atlas.readings.has(pair)
        and atlas.roads.known(pair.first, pair.second) is some(length)
        and is_chain(atlas.roads, towns, pair.first, pair.second)
        and limits.margin.is_beyond(length, length_of(atlas.roads, towns)) {
      result.too_long.has(pair) or has_third_town(atlas.roads, pair)
    }
  }

  disputes = find_disputes(atlas, limits.tolerance)
  too_long = find_too_long(atlas, limits.margin)
  maybe_too_short = find_maybe_too_short(too_long)
  marked = find_marked(atlas)
  in_doubt = in_printed_order(atlas, disputes, maybe_too_short, too_long, marked)
  Findings { limits, disputes, too_long, maybe_too_short, marked, in_doubt }
}

// A Set keeps each entry where it was first added, so an entry is listed with the first of these
// kinds that it's in. Short entries go before long ones, since mending one of them clears several
// of those. They're in the order that long entries first use them, and each other kind is in the
// order of the charts.
fn in_printed_order(
  atlas: Atlas,
  disputes: Set<Pair>,
  short: Map<Pair, Int>,
  long: Map<Pair, LongEntry>,
  marked: Set<Pair>,
) -> Set<Pair> {
  proved require every pair, _ in long { atlas.readings.has(pair) }
  claim every pair: Pair {
    result.has(pair)
      == (disputes.has(pair) or short.has(pair) or long.has(pair) or marked.has(pair))
  }

  var all = copy disputes
  all.extend(short.keys())
  all.extend(atlas.readings.keys().filter(pair => long.has(pair)))
  all.add_all(marked)
  all
}

spec fn any_two_disagree(readings: [Reading], tolerance: Allowance) -> Bool {
  any a in readings {
    any b in readings { tolerance.is_beyond(a.figure.length(), b.figure.length()) }
  }
}

fn is_disputed(readings: [Reading], tolerance: Allowance) -> Bool {
  claim result == any_two_disagree(readings, tolerance)

  shortest = readings.min_by(reading => reading.figure.length()) else return false
  readings.any(reading => tolerance.is_exceeded(reading.figure.length(), shortest.figure.length()))
}

spec fn are_disputes(atlas: Atlas, tolerance: Allowance, disputes: Set<Pair>) -> Bool {
  every pair: Pair {
    disputes.has(pair)
      == (atlas.readings.get(pair) is some(readings) and any_two_disagree(readings, tolerance))
  }
}

fn find_disputes(atlas: Atlas, tolerance: Allowance) -> Set<Pair> {
  claim are_disputes(atlas, tolerance, result)

  var disputes = Set<Pair>()
  for pair, readings in atlas.readings {
    if is_disputed(readings, tolerance) { _ = disputes.add(pair) }
  }

  disputes
}

// How many times this entry is a step of a long entry's way through a third town.
spec fn times_used(all: [MapEntry<Pair, LongEntry>], step: Pair) -> Int {
  all.count(one => one.value.third_town is some(via) and Pair.of(one.key.first, via) == step)
    + all.count(one => one.value.third_town is some(via) and Pair.of(one.key.second, via) == step)
}

spec fn are_maybe_too_short(too_long: Map<Pair, LongEntry>, counts: Map<Pair, Int>) -> Bool {
  every step: Pair {
    match counts.get(step) {
      some(count) => count == times_used(too_long.entry_list(), step) and count >= 2
      none => times_used(too_long.entry_list(), step) < 2
    }
  }
}

// A figure that has lost a digit isn't flagged itself. It makes good entries look too long, and
// what gives it away is that their ways through a third town all use it.
fn find_maybe_too_short(too_long: Map<Pair, LongEntry>) -> Map<Pair, Int> {
  claim are_maybe_too_short(too_long, result)

  var counts = Map<Pair, Int>()
  spec var done = 0
  for pair, long in too_long {
    invariant done == too_long.size - _rest.size()
    invariant every step: Pair {
      (counts.get(step) else 0) == times_used(too_long.entry_list()[..done], step)
    }

    spec done += 1
    via = long.third_town else continue
    counts.increment(Pair.of(pair.first, via))
    counts.increment(Pair.of(pair.second, via))
  }

  counts.retain((_, count) => count >= 2)
  counts
}

// A mark counts in any chart, including one that an earlier chart overrides.
spec fn are_marked(atlas: Atlas, marked: Set<Pair>) -> Bool {
  every pair: Pair {
    marked.has(pair)
      == (atlas.readings.get(pair) is some(readings) and any one in readings { one.is_marked })
  }
}

fn find_marked(atlas: Atlas) -> Set<Pair> {
  claim are_marked(atlas, result)

  var marked = Set<Pair>()
  for pair, readings in atlas.readings {
    if readings.any(reading => reading.is_marked) { marked.add(pair) }
  }

  marked
}
