import ./connections { flows }
import ./devices { Profile }
import ./fixtures { connected, network_of, settings_with }

fn problem(trouble: Trouble, device: DeviceId, peer: DeviceId) -> Problem {
  Problem { trouble, device, peer }
}

// Router 1 has moved, the archive has lost its entry for it, and archive 3 has been retired.
fn neglected() -> List<Device> {
  var devices = connected([:router, :router, :archive, :archive], [(0, 1), (1, 2), (0, 3)])
  devices[1].profile.settings = settings_with(999)
  devices[2].book.clear()
  devices[3].is_retired = true
  devices
}

test "address books that agree have no problems" {
  expect find_problems([]).is_empty()
  expect find_problems(connected([:scanner, :router, :archive], [(0, 1), (1, 2)])).is_empty()
}

test "each problem is laid at the device that has to be edited" {
  expect find_problems(neglected())
    == [problem(:stale, 0, 1), problem(:leftover, 0, 3), problem(:one_sided, 2, 1)]
}

test "a problem that two devices share is reported once" {
  var devices = connected([:scanner, :archive, :archive], [(0, 1)])
  devices[0].profile.image_types = [:pet]
  devices[2].profile.settings = devices[1].profile.settings
  expect find_problems(devices) == [problem(:no_shared_type, 0, 1), problem(:same_address, 1, 2)]
}

test "the remedies leave no problems, and a router still forwards afterward" {
  var network = network_of(neglected())
  for found in find_problems(neglected()) {
    network.apply(remedy(network.devices, found) else panic("one entry is to blame"))
  }

  expect find_problems(network.devices).is_empty()
  expect flows(network.devices, 0, 1)
}

test "editing a device makes the entries for it stale, even after it's been retired and put back" {
  var network = network_of(connected([:scanner, :archive], [(0, 1)]))
  network.apply(Step { device: 0, change: :retire })
  network.revise(1, Profile { ..network.devices[1].profile, settings: settings_with(999) })
  expect find_problems(network.devices) == [problem(:leftover, 1, 0)]
  network.reinstate(0)
  expect find_problems(network.devices) == [problem(:stale, 0, 1)]
}
