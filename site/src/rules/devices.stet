// What the register records about one device.
import json { Json }
import ./settings { Settings }

// A device's place in the register's list. Devices are retired and never removed, so it's stable.
pub type DeviceId = Int

pub table Kind | label: Str {
  scanner      | "Scanner"
  router       | "Router"
  archive      | "Archive"
}

pub table ImageType | label: Str {
  ct                | "CT"
  mr                | "MR"
  x_ray             | "X-ray"
  ultrasound        | "Ultrasound"
  mammography       | "Mammography"
  tomosynthesis     | "Tomosynthesis"
  angiography       | "Angiography"
  pet               | "PET"
  nuclear           | "Nuclear medicine"
  dose_report       | "Dose report"
}

pub data Profile {
  name: Text,
  site: Text,
  kind: Kind,
  settings: Settings,
  image_types: List<ImageType>,
  notes: Text = "",
}

// What one device's address book says about another. Between two routers, `forwards` says that the
// book's owner passes images on to the other. Any other pair's kinds settle the direction.
pub data Entry { settings: Settings, forwards: Bool = false }

// The address book has each entry under the device that it's meant for.
pub data Device { profile: Profile, book: Map<DeviceId, Entry> = Map(), is_retired: Bool = false }
pub Device is Json

pub fn Device.name(self) -> Str { @profile.name }

pub fn Device.is_a(self, kind: Kind) -> Bool { not @is_retired and @profile.kind == kind }

pub fn Device.handles(self, image: ImageType) -> Bool { @profile.image_types.has(image) }

pub fn Device.forwards_to(self, peer: DeviceId) -> Bool { @book.get(peer)?.forwards else false }

pub fn is_in_service(devices: [Device], id: DeviceId) -> Bool {
  0 <= id < devices.size and not devices[id].is_retired
}

pub fn shared_image_types(a: Device, b: Device) -> List<ImageType> {
  ImageType.all.filter(image => a.handles(image) and b.handles(image))
}
