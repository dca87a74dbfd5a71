import ./chains { Chain }
import ./samples { atlas_of }

fn findings_of(texts: [Str]) -> Findings { Findings.of(atlas_of(texts), default_limits) }

test "charts are compared after they're converted" {
  expect findings_of(["units: miles\nA 100\nB", "units: km\nB 161\nA"]).disputes.is_empty()
  expect findings_of(["units: miles\nA 100\nB", "units: km\nB 100\nA"]).disputes.keys()
    == [Pair.of(0, 1)]
}

test "two later charts can disagree, though each is close to the first" {
  expect findings_of([
    "units: km\nA 100\nB",
    "units: km\nA 96\nB",
    "units: km\nA 104\nB",
  ]).disputes.size == 1
}

test "an entry is flagged only when it's beyond the margin" {
  expect findings_of(["units: km\nA 50 120\nB 50\nC"]).too_long.is_empty()
  expect findings_of(["units: km\nA 50 120.1\nB 50\nC"]).too_long.keys() == [Pair.of(0, 2)]
}

test "the third town may be in other charts, and the best one is cited" {
  findings =
    findings_of(["units: km\nA 900 60\nB 60\nC", "units: km\nA 50\nD", "units: km\nD 50\nB"])
  expect findings.too_long[Pair.of(0, 1)].way == Chain { towns: [0, 3, 1], length: 1_000_000_000 }
}

test "the way through a third town uses only the figures that are in use" {
  later = "units: km\nA 58 140\nB 58\nC"
  expect findings_of([later]).too_long.keys() == [Pair.of(0, 2)]
  expect findings_of(["units: km\nA 60 -\nB 60\nC", later]).too_long.is_empty()
}

test "a later chart's figure is flagged, though it isn't the one that's used" {
  findings = findings_of(["units: km\nA 50 90\nB 50\nC", "units: km\nA 900\nC"])
  expect findings.too_long[Pair.of(0, 2)].readings.map(reading => reading.chart) == ["c2"]
}

// Three steps of 10 km lead from A to D, and the figure is for those two.
fn ring(figure: Str) -> Text { "units: km\nA\n10 B\n- 10 C\n{figure} - 10 D" }

test "an entry with no third town is flagged only when it's beyond a chain by the margin" {
  expect findings_of([ring("36")]).too_long.is_empty()
  expect findings_of([ring("36.1")]).too_long.keys() == [Pair.of(0, 3)]
}

test "only the figure that's in use is compared with a chain" {
  expect findings_of([ring("30"), ring("900")]).too_long.is_empty()
  findings = findings_of([ring("900"), ring("800")])
  expect findings.too_long[Pair.of(0, 3)].readings.map(reading => reading.chart) == ["c1"]
}

// This is the limit that the README gives.
test "an entry that has a third town isn't compared with chains" {
  expect not findings_of([ring("900"), "units: km\nA - 450\nD 450\nE"]).too_long.has(Pair.of(0, 3))
}

test "a step that several chains share isn't said to be too short" {
  findings = findings_of([ring("900"), "units: km\nE 900 10\nA -\nC"])
  expect findings.too_long.size == 2 and findings.maybe_too_short.is_empty()
}
