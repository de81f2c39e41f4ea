import ./fixtures { connected }

fn outcomes(devices: [Device]) -> List<Outcome> {
  Atlas(devices).traces(0).map(trace => trace.outcome)
}

test "image types that take the same route share a trace" {
  devices = connected([:scanner, :router, :archive], [(0, 1), (1, 2)])
  expect Atlas(devices).traces(0) == [Trace { images: [:ct, :mr], outcome: :arrives([0, 1, 2]) }]
}

test "a trace goes as far as the hop that's broken, on each branch" {
  var devices = connected([:scanner, :router, :archive, :archive], [(0, 1), (1, 2), (0, 3)])
  _ = devices[1].book.swap_remove(2)
  devices[3].is_retired = true
  at_scanner = DeadEnd { path: [0], blockage: Blockage { receiver: 3, fault: :retired(3) } }
  at_router = DeadEnd { path: [0, 1], blockage: Blockage { receiver: 2, fault: :no_entry(1, 2) } }
  expect outcomes(devices) == [:stops([at_scanner, at_router])]
}

test "a trace ends where there's nowhere new to go" {
  expect outcomes(connected([:scanner], [])) == [:stops([DeadEnd { path: [0], blockage: none }])]

  circle = connected([:scanner, :router, :router, :router], [(0, 1), (1, 2), (2, 3), (3, 1)])
  expect outcomes(circle) == [:stops([DeadEnd { path: [0, 1, 2, 3], blockage: none }])]
}
