import ./fixtures { connected }

test "a route can pass through several routers" {
  devices = connected([:scanner, :router, :router, :archive], [(0, 1), (1, 2), (2, 3)])
  expect routes_for(devices, :ct).get(0) == [0, 1, 2, 3]
  expect routes_for(devices, :pet).is_empty()
}

test "the shortest route is the one that's given" {
  devices = connected([:scanner, :router, :archive, :archive], [(0, 1), (1, 2), (0, 3)])
  expect routes_for(devices, :ct).get(0) == [0, 3]
}

test "images don't go backward through a router, or through another scanner" {
  backward = connected([:scanner, :router, :router, :archive], [(0, 1), (2, 1), (2, 3)])
  expect not routes_for(backward, :ct).has(0)

  relayed = connected([:scanner, :scanner, :archive], [(0, 1), (1, 2)])
  expect routes_for(relayed, :ct).keys() == [2, 1]
}
