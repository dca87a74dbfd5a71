import ./samples { atlas_of, numbered_towns, road_chart }

// T0 to T19 are along one road, 1 km apart.
fn road() -> Atlas { atlas_of([road_chart(numbered_towns(20), 1)]) }

// Stops are given by number, and each has a * before it if it's booked.
fn planned(atlas: Atlas, listed: Str, longest: LegLimit? = none) -> Text {
  lines =
    listed.words().map(word => if word.starts_with("*") { "* T{word[1..]}" } else { "T{word}" })
  itinerary = tours.read_itinerary(atlas, lines.join("\n"))
  stops = best_stops(atlas, itinerary, Distances.among(atlas.roads, itinerary.stops), longest)
  stops.map(town => "{town}").join(" ")
}

test "the first and the last stop stay where they are" {
  expect planned(road(), "9 0") == "9 0"
  expect planned(road(), "1 3 0 4 2") == "1 0 3 4 2"
}

test "no stop moves past a booked one" {
  expect planned(road(), "0 5 4 3 2 1 6") == "0 1 2 3 4 5 6"
  expect planned(road(), "0 5 4 *3 2 1 6") == "0 5 4 3 2 1 6"
  expect planned(road(), "0 5 1 *6 8 2 9") == "0 1 5 6 2 8 9"
}

test "a town is fixed if we stop there twice, but not for a second night" {
  expect planned(road(), "0 5 3 1 3 6") == "0 5 3 1 3 6"
  expect planned(road(), "0 5 3 3 1 6") == "0 1 3 5 6"
}

test "of a round trip's two directions, the one that's listed is kept" {
  expect planned(road(), "0 1 2 0") == "0 1 2 0"
  expect planned(road(), "0 2 1 0") == "0 2 1 0"
}

test "the distance beyond the longest leg is added up, and matters more than the total" {
  expect planned(road(), "0 1 2 3 4 0", LegLimit.read("2km")) == "0 1 3 4 2 0"

  // As listed, one leg is 5 km over. The other way, two are 1 km over, and the total is longer.
  atlas = atlas_of(["units: km\nT0\n1 T1\n11 1 T2\n11 11 15 T3"])
  expect planned(atlas, "0 1 2 3") == "0 1 2 3"
  expect planned(atlas, "0 1 2 3", LegLimit.read("10km")) == "0 2 1 3"
}

test "a leg with no distance is worse than any number of miles" {
  atlas = atlas_of(["units: miles\nT0\n99,999.9 T1", "units: miles\nT2\n99,999.9 T3"])
  expect planned(atlas, "0 2 1 3", LegLimit.read("0.1km")) == "0 1 2 3"
}

fn numbers(from: Int, to: Int) -> Text { List.filled_by(to - from, at => "{from + at}").join(" ") }

test "sixteen stops in a row can be reordered, and seventeen can't unless a * splits them" {
  set_time_limit(120s)
  expect planned(road(), "0 16 {numbers(1, 16)} 17") == numbers(0, 18)
  expect planned(road(), "{numbers(0, 9)} *9 {numbers(10, 19)}") == numbers(0, 19)
  expect planned(road(), "19 *{numbers(0, 19)}") fails Mistake {
    line: none,
    message: "there are 17 stops between T0 and T18, and a plan can reorder at most 16 in a row. "
      + "A * and a space before a stop's name would split them",
  }
}
