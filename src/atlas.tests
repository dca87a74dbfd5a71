import ./samples { atlas_of }

test "charts are joined at the towns that they share, whatever their case" {
  atlas = atlas_of(["units: km\nAyr\n10 Köln", "units: miles\nKÖLN 20\nCork"])
  expect atlas.names == ["Ayr", "Köln", "Cork"]
  expect atlas.find("ko\u{308}ln") == 1
  expect atlas.find("Koln") is none
  expect atlas.roads.known(0, 1) == 100_000_000
  expect atlas.roads.known(2, 1) == 321_868_800
  expect atlas.roads.known(0, 2) is none
}

test "the first chart's figure is used, and the others are kept" {
  atlas = atlas_of(["units: km\nA\n- B", "units: km\nA\n30 B", "units: km\nB\n10 A"])
  expect atlas.roads.known(1, 0) == 300_000_000
  expect atlas.readings[Pair.of(1, 0)].map(reading => "{reading.figure} {reading.chart}")
    == ["30 km c2", "10 km c3"]
}
