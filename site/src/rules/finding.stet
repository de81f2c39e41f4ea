// Finds the devices that someone means by what they've typed, so that Enter chooses the right one.
import text_search
import ./devices { Device, DeviceId }
import ./names { Names, name_key }
import ./positions { positions_in }
import ./settings { Host, Port, read_ae_title, read_host, read_port }

pub fn label_of(device: Device) -> Text { "{device.name()} · {device.profile.settings.summary()}" }

// An exact name comes first, then an exact AE title, host or address, and then any part of a label.
pub fn find_devices(devices: [Device], typed: Str) -> List<DeviceId> {
  (ae_title, host, address) = (read_ae_title(typed), read_host(typed), read_address(typed))
  ids = positions_in(devices)
  exact = ids.filter(id => {
    real = devices[id].profile.settings
    ae_title == real.ae_title or host == real.host or address == some((real.host, real.port))
  })

  partial = ids.filter(id => text_search.contains(label_of(devices[id]), typed))
  Set.of(Names(devices).find(typed) + exact + partial).keys()
}

// Reads a host and a port, as in 010.000.000.005:104 or [fd00::5]:104.
fn read_address(typed: Str) -> (Host, Port)? {
  (host, port) = typed.cut_last(':')
  (try read_host(host.replace("[", "").replace("]", "")), try read_port(try port))
}

// Typing in a <select> goes to the first option that begins that way. So this moves each name ahead
// of any longer one that begins with it, and otherwise keeps the order.
pub fn in_typing_order(devices: [Device], ids: [DeviceId]) -> List<DeviceId> {
  keys = ids.map(id => text_search.fold(name_key(devices[id].name())))
  var places = Map<DeviceId, (Int, Int)>()
  for at, key in keys {
    first_longer = keys[..at].find_where(other => other.starts_with(key))
    places[ids[at]] = (first_longer else at, key.size)
  }

  ids.sorted_by(id => places[id])
}
