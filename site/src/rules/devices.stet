// What the register records about one device.
import json { Json }
import ./positions { positions_in }
import ./settings { Settings }

// A device's place in the register's list. Devices are retired and never removed, so it's stable.
pub type DeviceId = Int

pub table Kind | label: Str {
  scanner      | "Scanner"
  router       | "Router"
  archive      | "Archive"
}

pub table ImageType | label: Str {
  ct                | "CT"
  mr                | "MR"
  x_ray             | "X-ray"
  ultrasound        | "Ultrasound"
  mammography       | "Mammography"
  tomosynthesis     | "Tomosynthesis"
  angiography       | "Angiography"
  pet               | "PET"
  nuclear           | "Nuclear medicine"
  dose_report       | "Dose report"
}

pub type ImageTypes = List<ImageType>
  where it.size > 0 and Set.of(it).size == it.size,
    "must name at least one image type, and none twice"

pub data Profile {
  name: Text,
  site: Text,
  kind: Kind,
  settings: Settings,
  image_types: ImageTypes,
  notes: Text = "",
}

// What one device's address book says about another. Between two routers, `forwards` says that the
// book's owner passes images on to the other. Any other pair's kinds settle the direction.
pub data Entry { settings: Settings, forwards: Bool = false }

// The address book has each entry under the device that it's meant for. Those that an import could
// match to no device are kept apart, and are part of no connection.
pub data Device {
  profile: Profile,
  book: Map<DeviceId, Entry> = Map(),
  unknown_entries: Set<Settings> = Set(),
  is_retired: Bool = false,
}

pub Device is Json

pub fn Device.name(self) -> Str { @profile.name }

pub fn Device.is_a(self, kind: Kind) -> Bool { not @is_retired and @profile.kind == kind }

pub fn Device.handles(self, image: ImageType) -> Bool { @profile.image_types.has(image) }

pub fn Device.forwards_to(self, peer: DeviceId) -> Bool { @book.get(peer)?.forwards else false }

pub fn is_in_service(devices: [Device], id: DeviceId) -> Bool {
  // Most of the other claims are worded with this.
  claim result == (devices.get(id)?.is_retired == false)

  0 <= id < devices.size and not devices[id].is_retired
}

pub fn shared_image_types(a: Device, b: Device) -> List<ImageType> {
  ImageType.all.filter(image => a.handles(image) and b.handles(image))
}

// The sites that have a device in service, in the order that they first come up.
pub fn sites_of(devices: [Device]) -> List<Text> {
  claim every site: Text {
    result.has(site)
      == any device in devices { not device.is_retired and device.profile.site == site }
  }

  claim result.all_distinct(site => site)

  var sites = List<Text>()
  for device in devices {
    if not device.is_retired and not sites.has(device.profile.site) {
      sites.push(device.profile.site)
    }
  }

  sites
}

// The devices in service of one kind, in the register's order.
pub fn ids_of(devices: [Device], kind: Kind) -> List<DeviceId> {
  claim every id: DeviceId {
    result.has(id) == (is_in_service(devices, id) and devices[id].profile.kind == kind)
  }

  claim result.all_distinct(id => id)

  positions_in(devices).filter(id => devices[id].is_a(kind))
}

// A device in service, other than this one, that has that host and port.
pub fn occupant(devices: [Device], id: DeviceId, settings: Settings) -> DeviceId? {
  claim (result is none) == is_free_for(devices, id, settings)
  claim if result is some(other) {
    other != id
      and is_in_service(devices, other)
      and devices[other].profile.settings.host == settings.host
      and devices[other].profile.settings.port == settings.port
  }

  for other, device in devices {
    if other == id or device.is_retired { continue }
    if device.profile.settings.shares_address_with(settings) { return other }
  }

  none
}

pub spec fn is_free_for(devices: [Device], id: DeviceId, settings: Settings) -> Bool {
  every other, device in devices {
    other == id
      or device.is_retired
      or device.profile.settings.host != settings.host
      or device.profile.settings.port != settings.port
  }
}
