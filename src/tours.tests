import ./samples { atlas_of }

fn sample() -> Atlas {
  atlas_of(["units: km\nAyr 1 -\nBad Tölz 2\n\"29 Palms\"", "units: km\nUig"])
}

test "an itinerary has a town on each line, and may come back to one" {
  expect read_stops(sample(), "# May\nayr\n\n29 Palms\n\"29 Palms\"\n BAD  TÖLZ # lunch\nAyr")
    == [0, 2, 1, 0]
}

test "a stop that no chart has is refused, and isn't guessed" {
  expect read_stops(sample(), "Ayr\nYork") fails Mistake {
    line: some(2),
    message: `no chart has "York"`,
  }

  expect read_stops(sample(), "Ayr\nbad tolz") fails Mistake {
    message: `no chart has "bad tolz". Did you mean "Bad Tölz"?`,
    ..,
  }
}

test "a tour has to go somewhere" {
  expect read_stops(sample(), each("", "Ayr", "Ayr\nAyr")) fails Mistake { line: none, .. }
}

test "a total counts its estimated and unknown legs" {
  distances = Distances.among(sample().roads, [0, 1, 2, 3])
  expect total(legs(sample().roads, [0, 1, 2, 0, 3], distances))
    == Total { length: 60_000_000, estimated_legs: 1, unknown_legs: 1 }
}
