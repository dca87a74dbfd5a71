import ./samples { atlas_of }

fn sample() -> Atlas {
  atlas_of(["units: km\nAyr 1 -\nBad Tölz 2\n\"29 Palms\"", "units: km\nUig"])
}

test "an itinerary has a town on each line, and may come back to one" {
  expect read_itinerary(sample(), "# May\nayr\n\n29 Palms\n\"29 Palms\"\n BAD  TÖLZ # lunch\nAyr")
    == Itinerary { stops: [0, 2, 1, 0], booked: Set() }
}

test "a * on any of a stop's lines books that stop alone" {
  nights = each("* Uig", "* Uig\nUig", "Uig\n*\tuig\nUig", "* Uig\n * \"Uig\" # two", `*"Uig"`)
  expect read_itinerary(sample(), "Ayr\n{nights}\nAyr\nUig")
    == Itinerary { stops: [0, 3, 0, 3], booked: Set.of([1]) }
}

test "any other * is part of a name" {
  starry = atlas_of(["units: km\nAyr\n1 * Ayr\n1 1 *Ayr\n1 1 1 *\n1 1 1 1 Ayr *"])
  expect read_itinerary(starry, "\"* Ayr\"\n*Ayr\n* # alone\nAyr *\n\"*\" Ayr")
    == Itinerary { stops: [1, 2, 3, 4, 1], booked: Set() }
  expect read_itinerary(starry, "* Ayr\n* * Ayr\n* *")
    == Itinerary { stops: [0, 1, 3], booked: Set.of([0, 1, 2]) }
}

test "a stop that no chart has is refused, and isn't guessed" {
  expect read_itinerary(sample(), "Ayr\nYork") fails Mistake {
    line: some(2),
    message: `no chart has "York"`,
  }

  expect read_itinerary(sample(), "Ayr\nbad tolz") fails Mistake {
    message: `no chart has "bad tolz". Did you mean "Bad Tölz"?`,
    ..,
  }
}

test "a tour has to go somewhere" {
  expect read_itinerary(sample(), each("", "Ayr", "Ayr\nAyr")) fails Mistake { line: none, .. }
}

test "a total counts its estimated and unknown legs" {
  distances = Distances.among(sample().roads, [0, 1, 2, 3])
  expect total(legs(sample().roads, [0, 1, 2, 0, 3], distances))
    == Total { length: 60_000_000, estimated_legs: 1, unknown_legs: 1 }
}
