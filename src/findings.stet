// Looks for likely copying errors in merged charts.
import ./allowances { Allowance }
import ./atlas { Atlas, Pair, Reading }

pub data Limits { tolerance: Allowance, margin: Allowance }

pub data Findings { limits: Limits, disputes: Set<Pair> }

pub fn Findings.of(atlas: Atlas, limits: Limits) -> Findings {
  Findings { limits, disputes: find_disputes(atlas, limits.tolerance) }
}

spec fn any_two_disagree(readings: [Reading], tolerance: Allowance) -> Bool {
  any a in readings {
    any b in readings { tolerance.is_beyond(a.figure.length(), b.figure.length()) }
  }
}

fn is_disputed(readings: [Reading], tolerance: Allowance) -> Bool {
  claim result == any_two_disagree(readings, tolerance)

  shortest = readings.min_by(reading => reading.figure.length()) else return false
  readings.any(reading => tolerance.is_exceeded(reading.figure.length(), shortest.figure.length()))
}

fn find_disputes(atlas: Atlas, tolerance: Allowance) -> Set<Pair> {
  claim every pair: Pair {
    result.has(pair)
      == (atlas.readings.get(pair) is some(readings) and any_two_disagree(readings, tolerance))
  }

  var disputes = Set<Pair>()
  for pair, readings in atlas.readings {
    if is_disputed(readings, tolerance) { _ = disputes.add(pair) }
  }

  disputes
}
