// What someone has typed into a form, and what's wrong with it.
import unicode
import ./devices { Device, DeviceId, ImageType, ImageTypes, Kind, Profile }
import ./settings { Field, Settings, read_ae_title, read_host, read_port }

pub data SettingsDraft { ae_title: Text = "", host: Text = "", port: Text = "104" }

pub fn SettingsDraft.of(settings: Settings) -> SettingsDraft {
  SettingsDraft { ae_title: settings.ae_title, host: settings.host, port: "{settings.port}" }
}

pub fn SettingsDraft.read(self) -> Settings? {
  Settings {
    ae_title: try read_ae_title(@ae_title),
    host: try read_host(@host),
    port: try read_port(@port),
  }
}

pub fn SettingsDraft.complaint(self, field: Field) -> Text? {
  match field {
    :ae_title if read_ae_title(@ae_title) is none =>
      "Use 1 to 16 characters, with no accents or backslashes."
    :host if read_host(@host) is none => "Give an IP address, such as 10.0.0.5, or a host name."
    :port if read_port(@port) is none => "Use 1 to 65535."
    else => none
  }
}

pub data ProfileDraft {
  name: Text = "",
  site: Text = "",
  kind: Kind = :scanner,
  settings: SettingsDraft = SettingsDraft {},
  image_types: List<ImageType> = [],
  notes: Text = "",
}

pub fn ProfileDraft.of(profile: Profile) -> ProfileDraft {
  ProfileDraft {
    name: profile.name,
    site: profile.site,
    kind: profile.kind,
    settings: SettingsDraft.of(profile.settings),
    image_types: profile.image_types,
    notes: profile.notes,
  }
}

pub fn ProfileDraft.set_handles(edit self, image: ImageType, handles: Bool) {
  @image_types =
    ImageType.all.filter(other => if other == image { handles } else { @image_types.has(other) })
}

// `id` is the device that's being edited, which may keep its name. A checklist tells devices apart
// by name, so no two may share one.
pub fn ProfileDraft.name_complaint(self, devices: [Device], id: DeviceId?) -> Text? {
  if name_key(@name).is_empty() { return "Give the device a name." }
  for other, device in devices {
    if id != other and is_same_name(device.name(), @name) {
      return "There’s already a device called {device.name()}."
    }
  }

  none
}

pub fn ProfileDraft.site_complaint(self) -> Text? {
  if name_key(@site).is_empty() { "Say which site it’s at." } else { none }
}

pub fn ProfileDraft.read(self, devices: [Device], id: DeviceId?) -> Profile? {
  if @name_complaint(devices, id) is not none or @site_complaint() is not none { return none }

  Profile {
    name: unicode.trim(@name),
    site: spelling_of(@site, devices, id),
    kind: @kind,
    settings: try @settings.read(),
    image_types: try ImageTypes.of(@image_types),
    notes: unicode.trim(@notes),
  }
}

// A site takes the spelling that another device has for it, so that one site can't split in two.
fn spelling_of(site: Str, devices: [Device], id: DeviceId?) -> Text {
  for other, device in devices {
    if id != other and is_same_name(device.profile.site, site) { return device.profile.site }
  }

  unicode.trim(site)
}

fn is_same_name(a: Str, b: Str) -> Bool { name_key(a) == name_key(b) }

// A browser draws a run of spaces as one, and some characters not at all.
pub fn name_key(name: Str) -> Text {
  var visible = ""
  for char in name.chars {
    if not unicode.is_default_ignorable(char) { visible.push_char(char) }
  }

  unicode.name_key(unicode.words(visible).join(" ").replace("’", "'"))
}
