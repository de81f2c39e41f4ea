// What someone has typed into a form, and what's wrong with it.
import unicode
import ./devices { Device, DeviceId, ImageType, ImageTypes, Kind, Profile }
import ./names { Names, Sites, name_key }
import ./settings { Field, Settings, read_ae_title, read_host, read_port }

pub data SettingsDraft { ae_title: Text = "", host: Text = "", port: Text = "104" }

pub fn SettingsDraft.of(settings: Settings) -> SettingsDraft {
  SettingsDraft { ae_title: settings.ae_title, host: settings.host, port: "{settings.port}" }
}

pub fn SettingsDraft.read(self) -> Settings? {
  Settings {
    ae_title: try read_ae_title(@ae_title),
    host: try read_host(@host),
    port: try read_port(@port),
  }
}

pub fn SettingsDraft.complaint(self, field: Field) -> Text? {
  match field {
    :ae_title if read_ae_title(@ae_title) is none =>
      "Use 1 to 16 characters, with no accents or backslashes."
    :host if read_host(@host) is none => "Give an IP address, such as 10.0.0.5, or a host name."
    :port if read_port(@port) is none => "Use 1 to 65535."
    else => none
  }
}

pub data ProfileDraft {
  name: Text = "",
  site: Text = "",
  kind: Kind = :scanner,
  settings: SettingsDraft = SettingsDraft {},
  image_types: List<ImageType> = [],
  notes: Text = "",
}

pub fn ProfileDraft.of(profile: Profile) -> ProfileDraft {
  ProfileDraft {
    name: profile.name,
    site: profile.site,
    kind: profile.kind,
    settings: SettingsDraft.of(profile.settings),
    image_types: profile.image_types,
    notes: profile.notes,
  }
}

pub fn ProfileDraft.set_handles(edit self, image: ImageType, handles: Bool) {
  @image_types =
    ImageType.all.filter(other => if other == image { handles } else { @image_types.has(other) })
}

// `id` is the device that's being edited, which may keep its name. A checklist tells devices apart
// by name, so no two may share one.
pub fn ProfileDraft.name_complaint(self, devices: [Device], id: DeviceId?) -> Text? {
  if @blank_name_complaint() is some(complaint) { return complaint }

  namesake = try Names(devices).find(@name).filter(other => id != other).min()
  "There’s already a device called {devices[namesake].name()}."
}

pub fn ProfileDraft.blank_name_complaint(self) -> Text? {
  if name_key(@name).is_empty() { "Give the device a name." } else { none }
}

pub fn ProfileDraft.site_complaint(self) -> Text? {
  if name_key(@site).is_empty() { "Say which site it’s at." } else { none }
}

pub fn ProfileDraft.read(self, devices: [Device], id: DeviceId?) -> Profile? {
  if @name_complaint(devices, id) is not none { return none }

  var profile = try @read_alone(), sites = Sites(devices, edited: id)
  profile.site = sites.spelling_of(@site)
  profile
}

// This doesn't compare its name or its site with any other device's.
pub fn ProfileDraft.read_alone(self) -> Profile? {
  if @blank_name_complaint() is not none or @site_complaint() is not none { return none }

  Profile {
    name: unicode.trim(@name),
    site: unicode.trim(@site),
    kind: @kind,
    settings: try @settings.read(),
    image_types: try ImageTypes.of(@image_types),
    notes: unicode.trim(@notes),
  }
}
