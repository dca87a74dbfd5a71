import ./samples { atlas_of }

test "a gap is filled across charts and units, and a known entry is left alone" {
  atlas = atlas_of(["units: km\nA\n10 B\n90 10 C", "units: miles\nC 10\nD", "units: km\nE 1\nF"])
  distances = Distances.among(atlas.roads, [4, 3, 2, 0])
  expect distances.between(atlas.roads, 0, 2).text(:km) == "90"
  expect distances.between(atlas.roads, 3, 0).text(:km) == "~36.1"
  expect distances.between(atlas.roads, 3, 0) is :estimate(chain) and chain.towns == [0, 1, 2, 3]
  expect distances.between(atlas.roads, 0, 4).text(:km) == "-"
}
