fn roads_of(town_count: Int, links: [(Town, Town, Length)]) -> Roads {
  var roads = Roads.new()
  for _ in 0..town_count { _ = roads.add_town() }
  for (from, to, length) in links { roads.connect(from, to, length) }
  roads
}

fn chain(roads: Roads, from: Town, to: Town) -> Chain? {
  Routes.to(roads, to).chain_from(roads, from)
}

test "the shortest chain may have more steps than another" {
  roads = roads_of(5, [(0, 1, 50), (1, 4, 50), (0, 2, 30), (2, 3, 30), (3, 4, 30)])
  expect chain(roads, 0, 4) == Chain { towns: [0, 2, 3, 4], length: 90 }
  expect chain(roads, 4, 0) == Chain { towns: [4, 3, 2, 0], length: 90 }
}

test "towns that nothing joins have no chain" {
  expect chain(roads_of(4, [(0, 1, 5), (2, 3, 5)]), 0, 3) is none
}

test "of two equal chains, one is chosen" {
  roads = roads_of(4, [(0, 1, 5), (1, 3, 5), (0, 2, 5), (2, 3, 5)])
  expect chain(roads, 0, 3) == Chain { towns: [0, 1, 3], length: 10 }
}
