// Reads a Devices sheet, in which a row updates the device with that name or else adds one.
import unicode
import ../columns { device_columns }
import ../rules/devices { Device, DeviceId, ImageType, Kind, Profile }
import ../rules/drafts { ProfileDraft }
import ../rules/imports { Details, Import }
import ../rules/names { Names, Sites, name_key }
import ../rules/retirements { unknown_entry_hold_on_leaver }
import ../words
import ./only_paths { refused_retirements }
import ./rows { Errors, Row, read_rows, shared_name_complaint }

// One row, as far as it could be read. `id` is none for a new device.
data Line { row: Row, id: DeviceId?, profile: Profile?, is_retired: Bool? }

pub fn read_device_sheet(devices: [Device], file: [u8]) -> Import {
  var errors = Errors()
  lines = read_lines(devices, file, edit errors)
  sheet = import_of(devices, lines, edit errors)
  check_retirements(devices, sheet, lines, edit errors)
  errors.reject_if_any()
  sheet
}

// It leaves out a row that could be about either of two devices.
fn read_lines(devices: [Device], file: [u8], edit errors: Errors) -> List<Line> {
  names = Names(devices)
  var lines = List<Line>(), sites = Sites(devices), first_rows = Map<Text, Int>()
  for row in take read_rows(file, device_columns, edit errors) {
    check_repeated(row, edit first_rows, edit errors)
    profile = read_profile(row, edit sites, edit errors)
    is_retired = read_state(row, edit errors)
    named = names.find(row.cell(:device))
    if named.size > 1 {
      errors.check(row, :device, shared_name_complaint)
    } else {
      lines.push(Line { row, id: named.first(), profile, is_retired })
    }
  }

  lines
}

fn check_repeated(row: Row, edit first_rows: Map<Text, Int>, edit errors: Errors) {
  name = row.cell(:device)
  key = name_key(name)
  first_row = copy first_rows.get_or_insert(key, row.number)
  if first_row != row.number and not key.is_empty() {
    errors.add(row.number, "{name} is already in row {first_row}.")
  }
}

// A row with a bad value still gives its State, so that the retirements can be judged beside it.
fn import_of(devices: [Device], lines: [Line], edit errors: Errors) -> Import {
  var sheet = Import {}
  for line in lines {
    if line.id is some(id) and line.is_retired is some(state) { sheet.is_retired[id] = state }

    typed = line.profile else continue
    id = line.id else {
      sheet.newcomers.push(Details { profile: typed, is_retired: line.is_retired else false })
      continue
    }

    device = devices[id]
    profile = updated(device.profile, typed, line.row)
    if not device.is_retired or line.is_retired == false {
      sheet.profiles[id] = profile
    } else if profile != device.profile {
      errors.add(line.row.number, "{device.name()} is retired, so nothing about it can be changed.")
    }
  }

  sheet
}

// Rules 3 and 9 each give an error of their own, in the row of the device that can't be retired.
fn check_retirements(devices: [Device], sheet: Import, lines: [Line], edit errors: Errors) {
  var rows = Map<DeviceId, Int>()
  for line in lines {
    if line.id is some(id) and line.is_retired == true { rows[id] = line.row.number }
  }

  after = sheet.applied_to(devices)
  refused = refused_retirements(devices, after)
  for id, row in rows {
    if refused.get(id) is some(reliance) {
      errors.add(row, words.explain_retiring_row(after, id, :only_path(reliance)))
    }

    if unknown_entry_hold_on_leaver(devices, after, id) is some(hold) {
      errors.add(row, words.explain_retiring_row(after, id, hold))
    }
  }
}

// The row as the form would read it, except that its name may be taken.
fn read_profile(row: Row, edit sites: Sites, edit errors: Errors) -> Profile? {
  var draft = ProfileDraft {
    name: row.cell(:device),
    site: sites.spelling_of(row.cell(:site)),
    settings: row.settings(),
    notes: as_typed(row.cell(:notes)),
  }

  errors.check(row, :device, draft.blank_name_complaint())
  errors.check(row, :site, draft.site_complaint())
  kind = read_kind(row, edit errors)
  errors.check_settings(row)
  draft.image_types = try read_image_types(row, edit errors)
  draft.kind = try kind
  draft.read_alone()
}

fn read_kind(row: Row, edit errors: Errors) -> Kind? {
  kind = Kind.all.first_where(kind => row.says(:kind, kind.label))
  if kind is none { errors.check(row, :kind, "Use Scanner, Router or Archive.") }

  kind
}

const images_by_key = Map.of(ImageType.all, image => (name_key(image.label), image))

fn read_image_types(row: Row, edit errors: Errors) -> List<ImageType>? {
  keys = row.cell(:image_types)
    .replace(";", ",")
    .split(',')
    .list()
    .map(name_key)
    .filter(key => not key.is_empty())
  if keys.is_empty() or not keys.all(key => images_by_key.has(key)) {
    errors.check(row, :image_types, "Use one or more of these: {words.image_list(ImageType.all)}.")
    return none
  }

  named = keys.map(key => images_by_key[key])
  ImageType.all.filter(image => named.has(image))
}

// Whether the row says that its device is retired, or none if it doesn't say.
fn read_state(row: Row, edit errors: Errors) -> Bool? {
  is_retired = [false, true].first_where(it => row.says(:state, words.state_of(it)))
  if is_retired is none and not row.cell(:state).is_empty() {
    errors.check(row, :state, "Use In service or Retired.")
  }

  is_retired
}

// A form's field has no CR in its line breaks, and a file may.
fn as_typed(notes: Str) -> Text { unicode.trim(notes).replace("\r\n", "\n") }

// What the row only writes another way stays as it's recorded, so that a download changes nothing.
fn updated(recorded: Profile, typed: Profile, row: Row) -> Profile {
  var profile = Profile { ..typed, name: recorded.name }
  if name_key(typed.site) == name_key(recorded.site) { profile.site = recorded.site }
  if Set.of(typed.image_types) == Set.of(recorded.image_types) {
    profile.image_types = recorded.image_types
  }

  if not row.cells.has(:notes) or typed.notes == as_typed(recorded.notes) {
    profile.notes = recorded.notes
  }

  profile
}
