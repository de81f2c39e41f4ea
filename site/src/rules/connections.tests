import ./fixtures { connected, settings_with }

fn pair() -> List<Device> { connected([:scanner, :archive], [(0, 1)]) }

test "a connection works for the types that both ends handle" {
  var devices = pair()
  devices[0].profile.image_types = [:mr, :pet]
  expect working_types(devices, 0, 1) == [:mr]
  expect fault(devices, 0, 1, :ct) == Fault.not_handled(0, :ct)
  expect fault(devices, 0, 1, :pet) == Fault.not_handled(1, :pet)
}

test "an entry that's missing at either end stops a connection" {
  (owner, peer) = each((0, 1), (1, 0))
  var devices = pair()
  _ = devices[owner].book.swap_remove(peer)
  expect fault(devices, 0, 1, :ct) == Fault.no_entry(owner, peer)
  expect peers_of(devices, 0) == [1] and peers_of(devices, 1) == [0]
}

test "a difference in any one setting stops a connection, even in capitals alone" {
  var devices = pair()
  match each(0, 1, 2) {
    0 => devices[0].profile.settings.ae_title = "ae"
    1 => devices[0].profile.settings.host = "pacs2"
    else => devices[0].profile.settings = settings_with(999)
  }

  expect fault(devices, 0, 1, :ct) == Fault.stale_entry(1, 0)
}

test "no connection works with a retired device" {
  var devices = pair()
  devices[1].is_retired = true
  expect fault(devices, 0, 1, :ct) == Fault.retired(1)
  expect peers_of(devices, 0).is_empty()
}

test "between routers, images go only the way that they're forwarded" {
  devices = connected([:router, :router], [(0, 1)])
  expect flows(devices, 0, 1) and not flows(devices, 1, 0)
}
