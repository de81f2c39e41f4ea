// Reads a Devices sheet, in which a row updates the device with that name or else adds one.
import unicode
import ../rules/devices { Device, DeviceId, ImageType, Kind, Profile }
import ../rules/drafts { ProfileDraft, name_key }
import ../rules/imports { Details, Import }
import ../rules/retirements { unknown_entry_hold_on_leaver }
import ../words
import ./names { Names, shared_name_complaint }
import ./only_paths { refused_retirements }
import ./rows { Column, Errors, Row, read_rows }

pub const device_columns: List<Column> = [
  :site, :device, :kind, :ae_title, :host, :port, :image_types, :state, :notes,
]

pub fn read_device_sheet(devices: [Device], file: [u8]) -> Import {
  names = Names(devices)
  var errors = Errors(), sheet = Import {}, sites = Map<Text, Text>(), seen = Map<Text, Int>()
  var retiring_rows = Map<DeviceId, Int>()
  for device in devices { _ = spelling_of(device.profile.site, edit sites) }

  for row in read_rows(file, device_columns, edit errors) {
    name = row.cell(:device)
    first_row = copy seen.get_or_insert(name_key(name), row.number)
    if first_row != row.number and not name_key(name).is_empty() {
      errors.add(row.number, "{name} is already in row {first_row}.")
    }

    typed = read_profile(row, edit sites, edit errors)
    is_retired = read_state(row, edit errors)
    match names.find(name) {
      :nobody => if typed is some(profile) {
        sheet.newcomers.push(Details { profile, is_retired: is_retired else false })
      }
      :several => errors.check(row, :device, shared_name_complaint)
      :one(id) => {
        device = devices[id]
        if is_retired is some(state) { sheet.is_retired[id] = state }
        if is_retired == true { retiring_rows[id] = row.number }

        profile = updated(device.profile, typed else continue, row)
        if not device.is_retired or is_retired == false {
          sheet.profiles[id] = profile
        } else if profile != device.profile {
          errors.add(row.number, "{device.name()} is retired, so nothing about it can be changed.")
        }
      }
    }
  }

  after = sheet.applied_to(devices)
  for id, reliance in refused_retirements(devices, after) {
    refusal = "{devices[id].name()} can’t be retired. It’s on a path to an archive, and this sheet would leave no other."
    errors.add(retiring_rows[id], words.explain_reliance(after, reliance, refusal))
  }

  for id, row in retiring_rows {
    hold = unknown_entry_hold_on_leaver(devices, after, id) else continue
    errors.add(row, "{devices[id].name()} can’t be retired. {words.explain_hold(devices, hold)}")
  }

  errors.reject_if_any()
  sheet
}

// A site keeps the first spelling that's met, so that one site can't split in two.
fn spelling_of(site: Str, edit sites: Map<Text, Text>) -> Text {
  sites.get_or_insert(name_key(site), site)
}

// The row as the form would read it, if it had been typed into an empty register.
fn read_profile(row: Row, edit sites: Map<Text, Text>, edit errors: Errors) -> Profile? {
  var draft = ProfileDraft {
    name: row.cell(:device),
    site: spelling_of(row.cell(:site), edit sites),
    settings: row.settings(),
    notes: as_typed(row.cell(:notes)),
  }

  errors.check(row, :device, draft.name_complaint([], none))
  errors.check(row, :site, draft.site_complaint())
  kind = read_kind(row, edit errors)
  errors.check_settings(row)
  draft.image_types = try read_image_types(row, edit errors)
  draft.kind = try kind
  draft.read([], none)
}

fn read_kind(row: Row, edit errors: Errors) -> Kind? {
  kind = Kind.all.first_where(kind => row.says(:kind, kind.label))
  if kind is none { errors.check(row, :kind, "Use Scanner, Router or Archive.") }

  kind
}

const images_by_key = Map.of(ImageType.all, image => (name_key(image.label), image))

fn read_image_types(row: Row, edit errors: Errors) -> List<ImageType>? {
  keys = row.cell(:image_types)
    .replace(";", ",")
    .split(',')
    .list()
    .map(name_key)
    .filter(key => not key.is_empty())
  if keys.is_empty() or not keys.all(key => images_by_key.has(key)) {
    errors.check(row, :image_types, "Use one or more of these: {words.image_list(ImageType.all)}.")
    return none
  }

  named = keys.map(key => images_by_key[key])
  ImageType.all.filter(image => named.has(image))
}

// Whether the row says that its device is retired, or none if it doesn't say.
fn read_state(row: Row, edit errors: Errors) -> Bool? {
  is_retired = [false, true].first_where(it => row.says(:state, words.state_of(it)))
  if is_retired is none and not row.cell(:state).is_empty() {
    errors.check(row, :state, "Use In service or Retired.")
  }

  is_retired
}

// A form's field has no CR in its line breaks, and a file may.
fn as_typed(notes: Str) -> Text { unicode.trim(notes).replace("\r\n", "\n") }

// What the row only writes another way stays as it's recorded, so that a download changes nothing.
fn updated(recorded: Profile, typed: Profile, row: Row) -> Profile {
  var profile = Profile { ..typed, name: recorded.name }
  if name_key(typed.site) == name_key(recorded.site) { profile.site = recorded.site }
  if Set.of(typed.image_types) == Set.of(recorded.image_types) {
    profile.image_types = recorded.image_types
  }

  if not row.cells.has(:notes) or typed.notes == as_typed(recorded.notes) {
    profile.notes = recorded.notes
  }

  profile
}
