// The entries that an import could match to no device, and who they hold up under rule 9.
import ./devices { Device, DeviceId, is_in_service }
import ./positions { positions_in }
import ./settings { Settings }

pub data UnknownEntry { device: DeviceId, settings: Settings }

// Those of the devices in service, which Problems lists.
pub fn find_unknown_entries(devices: [Device]) -> List<UnknownEntry> {
  claim every entry: UnknownEntry { result.has(entry) == is_unknown(devices, entry) }
  claim result.all_distinct(entry => entry)

  var entries = Set<UnknownEntry>()
  for id, device in devices {
    invariant every entry: UnknownEntry {
      entries.has(entry) == (entry.device < id and is_unknown(devices, entry))
    }

    if device.is_retired { continue }
    entries.extend(device.unknown_entries.keys()
      .map(settings => UnknownEntry { device: id, settings }))
  }

  entries.keys()
}

spec fn is_unknown(devices: [Device], entry: UnknownEntry) -> Bool {
  is_in_service(devices, entry.device) and devices[entry.device].unknown_entries.has(entry.settings)
}

// The other devices in service that have exactly these settings as an unknown entry. They may be
// reaching this device by it, and no checklist would update them.
pub fn unknown_entry_owners(devices: [Device], id: DeviceId, settings: Settings) -> List<DeviceId> {
  claim every other: DeviceId {
    result.has(other)
      == (other != id
        and is_in_service(devices, other)
        and devices[other].unknown_entries.has(settings))
  }

  claim result.is_empty() == has_no_unknown_entry_for(devices, id, settings)

  positions_in(devices).filter(
    other => other != id
      and not devices[other].is_retired
      and devices[other].unknown_entries.has(settings)
  )
}

pub spec fn has_no_unknown_entry_for(devices: [Device], id: DeviceId, settings: Settings) -> Bool {
  every other, device in devices {
    other == id or device.is_retired or not device.unknown_entries.has(settings)
  }
}

// The other devices that have come to have exactly an entry's settings. It holds up those of them
// that are in service.
pub data Matches { all: List<DeviceId>, held: List<DeviceId> }

pub fn matches_of(devices: [Device], entry: UnknownEntry) -> Matches {
  claim every id: DeviceId {
    result.all.has(id)
      == (id != entry.device and devices.get(id)?.profile.settings == entry.settings)
  }

  claim every id: DeviceId {
    result.held.has(id) == (result.all.has(id) and is_in_service(devices, id))
  }

  all = positions_in(devices)
    .filter(id => id != entry.device and devices[id].profile.settings == entry.settings)
  Matches { held: all.filter(id => not devices[id].is_retired), all }
}
