// Works out which device an entry is for, when all that's known is what the entry says.
import ./devices { Device, DeviceId }
import ./positions { positions_in }
import ./settings { Settings }

// The devices that fit an entry best. More than one is a tie.
pub fn best_matches(devices: [Device], entry: Settings) -> List<DeviceId> {
  claim every id: DeviceId { result.has(id) == is_best_match(devices, entry, id) }
  claim result.all_distinct(id => id)

  ids = positions_in(devices)
  for at, clue in Clue.all {
    invariant every device in devices { likeness(device, entry) <= 3 - at }

    fitting = ids.filter(id => clue.fits(devices[id].profile.settings, entry))
    in_service = fitting.filter(id => not devices[id].is_retired)
    if not in_service.is_empty() { return in_service }
    if not fitting.is_empty() { return fitting }
  }

  []
}

type Clue = all_three | ae_title | address

fn Clue.fits(self, real: Settings, entry: Settings) -> Bool {
  match self {
    :all_three => real == entry
    :ae_title => real.ae_title == entry.ae_title
    :address => real.shares_address_with(entry)
  }
}

pub spec fn is_best_match(devices: [Device], entry: Settings, id: DeviceId) -> Bool {
  0 <= id < devices.size
    and likeness(devices[id], entry) > 0
    and every other in devices { not beats(other, devices[id], entry) }
}

spec fn beats(a: Device, b: Device, entry: Settings) -> Bool {
  likeness(a, entry) > likeness(b, entry)
    or (likeness(a, entry) == likeness(b, entry) and b.is_retired and not a.is_retired)
}

spec fn likeness(device: Device, entry: Settings) -> Int {
  real = device.profile.settings
  has_address = real.host == entry.host and real.port == entry.port
  if real.ae_title == entry.ae_title { 2 + Int(has_address) } else { Int(has_address) }
}
