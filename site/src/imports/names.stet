// Finds the devices that a sheet names, comparing names as the form does.
import ../rules/devices { Device, DeviceId }
import ../rules/drafts { name_key }

// A hand-edited backup can have a name twice.
pub type Named = nobody | one(DeviceId) | several

pub const shared_name_complaint = "More than one device has that name, so rename one first."

pub type Names { by_key: Map<Text, Named> }

pub fn Names.new(devices: [Device]) -> Names {
  var by_key = Map<Text, Named>()
  for id, device in devices {
    key = name_key(device.name())
    by_key[key] = if by_key.has(key) { :several } else { :one(id) }
  }

  Names { by_key }
}

pub fn Names.find(self, name: Str) -> Named { @by_key.get(name_key(name)) else :nobody }
