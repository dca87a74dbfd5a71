import ./samples { atlas_of }

fn findings_of(texts: [Str]) -> Findings {
  Findings.of(atlas_of(texts), Limits { tolerance: :percent(50), margin: :percent(200) })
}

test "charts are compared after they're converted" {
  expect findings_of(["units: miles\nA 100\nB", "units: km\nB 161\nA"]).disputes.is_empty()
  expect findings_of(["units: miles\nA 100\nB", "units: km\nB 100\nA"]).disputes.keys()
    == [Pair.of(0, 1)]
}

test "two later charts can disagree, though each is close to the first" {
  expect findings_of([
    "units: km\nA 100\nB",
    "units: km\nA 96\nB",
    "units: km\nA 104\nB",
  ]).disputes.size == 1
}

test "an entry is flagged only when it's beyond the margin" {
  expect findings_of(["units: km\nA 50 120\nB 50\nC"]).suspects.is_empty()
  expect findings_of(["units: km\nA 50 120.1\nB 50\nC"]).suspects.keys() == [Pair.of(0, 2)]
}

test "the third town may be in other charts, and the best one is cited" {
  findings =
    findings_of(["units: km\nA 900 60\nB 60\nC", "units: km\nA 50\nD", "units: km\nD 50\nB"])
  expect findings.suspects[Pair.of(0, 1)].shortcut == Shortcut { via: 3, length: 1_000_000_000 }
}

test "the way through a third town uses only the figures that are in use" {
  later = "units: km\nA 58 140\nB 58\nC"
  expect findings_of([later]).suspects.keys() == [Pair.of(0, 2)]
  expect findings_of(["units: km\nA 60 -\nB 60\nC", later]).suspects.is_empty()
}

test "a later chart's figure is flagged, though it isn't the one that's used" {
  findings = findings_of(["units: km\nA 50 90\nB 50\nC", "units: km\nA 900\nC"])
  expect findings.suspects[Pair.of(0, 2)].readings.map(reading => reading.chart) == ["c2"]
}
