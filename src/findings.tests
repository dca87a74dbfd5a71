import ./samples { atlas_of }

fn findings_of(texts: [Str]) -> Findings {
  Findings.of(atlas_of(texts), Limits { tolerance: :percent(50), margin: :percent(200) })
}

test "charts are compared after they're converted" {
  expect findings_of(["units: miles\nA 100\nB", "units: km\nB 161\nA"]).disputes.is_empty()
  expect findings_of(["units: miles\nA 100\nB", "units: km\nB 100\nA"]).disputes.keys()
    == [Pair.of(0, 1)]
}

test "two later charts can disagree, though each is close to the first" {
  expect findings_of([
    "units: km\nA 100\nB",
    "units: km\nA 96\nB",
    "units: km\nA 104\nB",
  ]).disputes.size == 1
}
