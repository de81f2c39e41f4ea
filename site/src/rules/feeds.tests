import ./fixtures { connected }

test "routers that forward in a circle reach nothing" {
  links = [(0, 1), (1, 2), (2, 3), (3, 1)]
  expect archived_feeds(connected([:scanner, :router, :router, :router], links)).is_empty()
}

test "every device on a route has to handle the image type" {
  var devices = connected([:scanner, :router, :archive], [(0, 1), (1, 2)])
  devices[each(1, 2)].profile.image_types = [:mr]
  expect archived_feeds(devices) == Set.of([Feed { scanner: 0, image: :mr }])
}

test "a second archive relieves the first only of the types that it handles" {
  var devices = connected([:scanner, :archive, :archive], [(0, 1), (0, 2)])
  devices[2].profile.image_types = [:ct]
  expect relying_on(devices, 1) == [Feed { scanner: 0, image: :mr }]
  expect relying_on(devices, 2).is_empty()
  expect relying_on(devices, 0).is_empty()
}

test "a scanner is partly cut off only while some of its types arrive and some don't" {
  archived = Set.of([Feed { scanner: 0, image: :ct }, Feed { scanner: 1, image: :mr }])
  expect reach_of(0, [:ct], archived) == :fully
  expect reach_of(0, [:ct, :mr], archived) == :partly
  expect reach_of(0, [:mr], archived) == :nothing
}
