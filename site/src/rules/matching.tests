import ./fixtures { settings_with, unconnected }

// Devices 0 and 1 have all three settings, 2 and 3 the AE title, and 4 and 5 the host and port.
// The odd ones are retired.
fn rivals() -> List<Device> {
  var devices = unconnected([:scanner, :scanner, :scanner, :scanner, :scanner, :scanner])
  for id in [0, 1, 4, 5] { devices[id].profile.settings = settings_with(104) }
  for id in [2, 3] { devices[id].profile.settings = settings_with(999) }
  for id in [4, 5] { devices[id].profile.settings.ae_title = "ae" }
  for id in [1, 3, 5] { devices[id].is_retired = true }

  devices
}

test "an entry is matched by all three settings, the AE title, then the address, in service first" {
  first = each(0..6)
  expect best_matches(rivals()[first..], settings_with(104)) == [0]
  expect best_matches(rivals()[first..].reversed(), settings_with(104)) == [5 - first]
}

test "two devices that fit an entry alike are a tie, even if both are retired" {
  rest = copy rivals()[each(0..6)..]
  expect best_matches(rest + rest, settings_with(104)) == [0, rest.size]
}

test "a host alone, or a port alone, matches nothing" {
  expect best_matches(rivals(), Settings { ae_title: "X", host: "pacs", port: 1 }).is_empty()
  expect best_matches(rivals(), Settings { ae_title: "X", host: "other", port: 104 }).is_empty()
}
