import json
import ./fixtures { connected, network_of, settings_with }

fn retirement(device: DeviceId) -> Step { Step { device, change: :retire } }

test "a scanner's only archive or only router can't be retired" {
  var network = network_of(connected([:scanner, :router, :archive], [(0, 1), (1, 2)]))
  expect network.apply(retirement(each(1, 2))) fails :only_path([
    Feed { scanner: 0, image: :ct },
    Feed { scanner: 0, image: :mr },
  ])
  expect network.devices.all(device => not device.is_retired)
}

test "either of two archives can be retired, but not both" {
  (first, second) = each((1, 2), (2, 1))
  var network = network_of(connected([:scanner, :archive, :archive], [(0, 1), (0, 2)]))
  network.apply(retirement(first))
  expect network.apply(retirement(second)) fails :only_path(_)
  network.reinstate(first)
  network.apply(retirement(second))
}

test "a second path doesn't count while one of its entries is stale" {
  var network = network_of(connected([:scanner, :archive, :archive], [(0, 1), (0, 2)]))
  network.apply(Step { device: 2, change: :readdress(settings_with(999)) })
  expect network.apply(retirement(1)) fails :only_path(_)
}

test "a scanner can be retired, and then so can its archive" {
  var network = network_of(connected([:scanner, :archive], [(0, 1)]))
  network.apply(retirement(0))
  network.apply(retirement(1))
  expect network.apply(retirement(1)) fails :not_in_service(1)
}

test "a scanner that already reaches nothing holds no device back" {
  var network = network_of(connected([:scanner, :router, :archive], [(0, 1)]))
  network.apply(retirement(1))
}

test "an entry has to be about some other device, even in a saved file" {
  peer = each(-1, 0, 2)
  entry = Entry { settings: settings_with(104) }
  var devices = connected([:scanner, :archive], [])
  var network = network_of(devices)
  expect network.apply(Step { device: 0, change: :write_entry(peer, entry) }) fails :unknown_peer

  devices[0].book[peer] = entry
  expect network_of(devices) fails json.Error { .. }
}
