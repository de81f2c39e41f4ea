import ./devices { Kind }
import ./fixtures { unconnected }
import ./settings { Settings }

// Each device that's meant comes after one that matches in part.
fn hospital() -> List<Device> {
  rows = [
    ("CT10", "CT100", "10.0.0.10", 104),
    ("North", "CT1", "10.0.0.1", 1040),
    ("South", "ct1", "10.0.0.1", 104),
    ("CT1", "A", "fd00::10", 104),
    ("West", "B", "fd00::1", 104),
    ("East", "C", "pacs.example", 104),
    ("east", "D", "pacs", 104),
  ]
  var devices = unconnected(rows.map(_ => Kind.scanner))
  for id, (name, ae_title, host, port) in rows {
    devices[id].profile.name = name
    devices[id].profile.settings = Settings { ae_title, host, port }
  }

  devices
}

fn found(typed: Str) -> List<DeviceId> { find_devices(hospital(), typed) }

test found {
  "CT1"                 => [3, 1, 0, 2]
  "ct1"                 => [3, 2, 0, 1]
  "10.0.0.1"            => [1, 2, 0]
  " 010.000.000.001 "   => [1, 2]
  "10.0.0.1:104"        => [2, 1]
  "010.000.000.001:104" => [2]
  "fd00::1"             => [4, 3]
  "[FD00:0::1]:104"     => [4]
  "PACS"                => [6, 5]
  "east"                => [6, 5]
  "th"                  => [1, 2]
  ""                    => [0, 1, 2, 3, 4, 5, 6]
  "nowhere"             => []
}

test "a list of devices keeps its order, but for a name that an earlier one begins with" {
  expect in_typing_order(hospital(), [4, 0, 1, 3, 2]) == [4, 3, 0, 1, 2]
}
