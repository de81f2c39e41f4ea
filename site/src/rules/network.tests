import json
import ./fixtures { both_feeds, connected, network_of, settings_with }
import ./reliance { Reliance }

fn retirement(device: DeviceId) -> Step { Step { device, change: :retire } }

test "a scanner's only archive or only router can't be retired" {
  var network = network_of(connected([:scanner, :router, :archive], [(0, 1), (1, 2)]))
  expect network.apply(retirement(each(1, 2))) fails :held(:only_path(Reliance {
    working: both_feeds,
    to_mend: [],
    contingent: none,
  }))

  expect network.devices.all(device => not device.is_retired)
}

test "either of two archives can be retired, but not both" {
  (first, second) = each((1, 2), (2, 1))
  var network = network_of(connected([:scanner, :archive, :archive], [(0, 1), (0, 2)]))
  network.apply(retirement(first))
  expect network.apply(retirement(second)) fails :held(:only_path(_))
  network.reinstate(first)
  network.apply(retirement(second))
}

test "a second path doesn't count while one of its entries is stale" {
  var network = network_of(connected([:scanner, :archive, :archive], [(0, 1), (0, 2)]))
  network.apply(Step { device: 2, change: :readdress(settings_with(999)) })
  expect network.apply(retirement(1)) fails :held(:only_path(_))
}

test "a scanner can be retired, and then so can its archive" {
  var network = network_of(connected([:scanner, :archive], [(0, 1)]))
  network.apply(retirement(0))
  network.apply(retirement(1))
  expect network.apply(retirement(1)) fails :not_in_service(1)
}

test "a scanner that no mending would get to an archive holds no device back" {
  var network = network_of(connected([:scanner, :router, :archive], [(0, 1)]))
  network.apply(retirement(1))
}

test "a path that lacks an image type, or a router's mark that it forwards, holds no device back" {
  var devices = connected([:scanner, :router, :router, :archive], [(0, 1), (1, 2), (2, 3)])
  if each(false, true) {
    devices[2].profile.image_types = [:pet]
  } else {
    _ = devices[1].book.swap_remove(2)
  }

  var network = network_of(devices)
  expect network.apply(retirement(3)) succeeds
}

test "a stale entry between two routers still says which of them forwards" {
  var devices = connected([:scanner, :router, :router, :archive], [(0, 1), (1, 2), (2, 3)])
  devices[2].profile.settings = settings_with(999)
  var network = network_of(devices)
  expect network.apply(retirement(3)) fails :held(:only_path(Reliance {
    working: [],
    to_mend: both_feeds,
    contingent: none,
  }))
}

test "an entry has to be about some other device, even in a saved file" {
  peer = each(-1, 0, 2)
  entry = Entry { settings: settings_with(104) }
  var devices = connected([:scanner, :archive], [])
  var network = network_of(devices)
  expect network.apply(Step { device: 0, change: :write_entry(peer, entry) }) fails :unknown_peer

  devices[0].book[peer] = entry
  expect network_of(devices) fails json.Error { .. }
}

test "only an exact unknown entry, on another device that's in service, stops a retirement" {
  var devices = connected([:archive, :scanner, :scanner, :scanner], [])
  real = copy devices[0].profile.settings
  devices[0].unknown_entries.add(real)
  devices[1].unknown_entries =
    Set.of([Settings { ..real, ae_title: "ae" }, Settings { ..real, host: "x" }, settings_with(1)])
  for id in [2, 3] { devices[id].unknown_entries.add(real) }

  var network = network_of(devices)
  expect network.apply(retirement(0)) fails :held(:unknown_entries(0, [2, 3]))
  for id in [2, 3, 0] { network.apply(retirement(id)) }
}
