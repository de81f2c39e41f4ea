// How names are compared, for the forms, the sheets and anything else that's typed.
import unicode
import ./devices { Device, DeviceId }
import ./positions { positions_in }

// Two names are the same if their keys are. A browser draws a run of spaces as one, and some
// characters not at all.
pub fn name_key(name: Str) -> Text {
  var visible = ""
  for char in name.chars {
    if not unicode.is_default_ignorable(char) { visible.push_char(char) }
  }

  unicode.name_key(unicode.words(visible).join(" ").replace("’", "'"))
}

// The devices by name.
pub type Names { by_key: Map<Text, List<(DeviceId, Text)>> }

pub fn Names.new(devices: [Device]) -> Names {
  var by_key = Map<Text, List<(DeviceId, Text)>>()
  for id, device in devices {
    by_key.get_or_insert(name_key(device.name()), []).push((id, device.name()))
  }

  Names { by_key }
}

// A hand-edited backup can have a name twice, and then one that's spelled as typed comes first.
pub fn Names.find(self, typed: Str) -> List<DeviceId> {
  namesakes = @by_key.get(name_key(typed)) else return []
  namesakes.sorted_by(((_, name)) => name != typed).map(((id, _)) => id)
}

// The first spelling that has been met for each site, so that one site can't split in two.
pub type Sites { by_key: Map<Text, Text> }

// A retired device's site counts too. Leaving out the device that's being `edited` lets its site be
// respelled, if no other device is there.
pub fn Sites.new(devices: [Device], edited: DeviceId? = none) -> Sites {
  others = positions_in(devices).filter(id => edited != id)
  var by_key = Map<Text, Text>()
  for site in Set.of(others.map(id => devices[id].profile.site)) {
    _ = by_key.get_or_insert(name_key(site), site)
  }

  Sites { by_key }
}

// A new site is known from then on, as it's typed here.
pub fn Sites.spelling_of(edit self, typed: Str) -> Text {
  @by_key.get_or_insert(name_key(typed), unicode.trim(typed))
}
