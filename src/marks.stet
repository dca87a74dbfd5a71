// Decides which marks a distance gets, which are those of the entries that it's made from.
import ./atlas { Pair }
import ./distances { Distance }
import ./findings { Doubt, Findings }
import ./tours { Leg }

// The distance for `pair` is made from this entry: its own, or one along its chain.
pub spec fn rests_on(pair: Pair, distance: Distance, entry: Pair) -> Bool {
  match distance {
    :charted(_) => entry == pair
    :estimate(chain) => any at in 1..chain.towns.size {
      entry == Pair.of(chain.towns[at - 1], chain.towns[at])
    }
    :unknown => false
  }
}

// The distance for `pair` rests on an entry that has this kind of doubt.
spec fn is_affected(findings: Findings, pair: Pair, distance: Distance, doubt: Doubt) -> Bool {
  any entry: Pair {
    rests_on(pair, distance, entry) and findings.casts(doubt, entry)
  }
}

spec fn are_marks(marks: [u8], is_disputed: Bool, is_suspect: Bool) -> Bool {
  marks == (if is_disputed { "!" } else { "" }) + (if is_suspect { "?" } else { "" })
}

// The distance has a mark for each kind of doubt about any entry that it's made from, and no other.
pub spec fn are_for_distance(
  findings: Findings,
  pair: Pair,
  distance: Distance,
  marks: Str,
) -> Bool {
  are_marks(
    marks,
    is_affected(findings, pair, distance, :disputed),
    is_affected(findings, pair, distance, :suspect),
  )
}

pub spec fn are_for_total(findings: Findings, legs: [Leg], marks: Str) -> Bool {
  are_marks(
    marks,
    any leg in legs { is_affected(findings, leg.pair(), leg.distance, :disputed) },
    any leg in legs { is_affected(findings, leg.pair(), leg.distance, :suspect) },
  )
}

// Returns the entries in doubt that this distance rests on.
pub fn doubts_behind(findings: Findings, pair: Pair, distance: Distance) -> List<Pair> {
  claim every entry: Pair {
    result.has(entry) == (rests_on(pair, distance, entry) and findings.in_doubt.has(entry))
  }

  entries: List<Pair> = match distance {
    :charted(_) => [pair]
    :estimate(chain) =>
      List.filled_by(chain.towns.size - 1, at => Pair.of(chain.towns[at], chain.towns[at + 1]))
    :unknown => []
  }

  entries.filter(entry => findings.in_doubt.has(entry))
}

// Returns one mark for each kind of doubt about these entries.
pub fn of_entries(findings: Findings, entries: [Pair]) -> Text {
  claim are_marks(
    result,
    any entry in entries { findings.casts(:disputed, entry) },
    any entry in entries { findings.casts(:suspect, entry) },
  )

  Doubt.all
    .filter(doubt => entries.any(entry => findings.has(doubt, entry)))
    .map(doubt => doubt.mark)
    .join("")
}

pub fn of_total(findings: Findings, legs: [Leg]) -> Text {
  claim are_for_total(findings, legs, result)

  var doubts = List<Pair>()
  for at, leg in legs {
    invariant every doubt: Doubt {
      (any entry in doubts { findings.casts(doubt, entry) })
        == any done in legs[..at] { is_affected(findings, done.pair(), done.distance, doubt) }
    }

    doubts.extend(doubts_behind(findings, leg.pair(), leg.distance))
  }

  of_entries(findings, doubts)
}
