// Reads an Address books sheet, in which a device's rows replace its whole book.
import ../columns { Column, book_columns }
import ../rules/devices { Device, DeviceId, Entry }
import ../rules/imports { Book, Import }
import ../rules/matching { best_matches }
import ../rules/names { Names }
import ../rules/register { Register }
import ../rules/settings { Settings }
import ../words
import ./rows { Errors, Row, read_rows, shared_name_complaint }

// Who an entry is for. A row that's `misnamed` or `unclear` has had its error, and one that's
// `unclear` might be for anyone.
type Target = device(DeviceId) | unknown | misnamed | unclear

// One row's entry, as far as it could be read.
data Line { row: Int, target: Target, settings: Settings?, forwards: Bool? }

data Listing { first_row: Int, lines: List<Line> = [] }

pub fn read_book_sheet(register: Register, file: [u8]) -> Import {
  devices = register.network.devices
  names = Names(devices)
  var errors = Errors(), listings = Map<DeviceId, Listing>()
  for row in read_rows(file, book_columns, edit errors) {
    owner = read_name(row, :device, names, edit errors)
    line = read_line(row, devices, names, edit errors)
    edit listing = listings.get_or_insert(owner else continue, Listing { first_row: row.number })
    if line is some(entry) { listing.lines.push(entry) }
  }

  var sheet = Import {}
  for owner, listing in listings {
    book = listing.book(devices, owner, edit errors)
    listing.check_dropped(register, owner, edit errors)
    if devices[owner].is_retired {
      listing.check_unchanged(devices[owner], edit errors)
    } else {
      sheet.books[owner] = book
    }
  }

  errors.reject_if_any()
  sheet
}

fn read_name(row: Row, column: Column, names: Names, edit errors: Errors) -> DeviceId? {
  match names.find(row.cell(column)) {
    [id] => return id
    [] => errors.check(row, column, "No device in the register has that name.")
    else => errors.check(row, column, shared_name_complaint)
  }

  none
}

// A row with only Device has no entry.
fn read_line(row: Row, devices: [Device], names: Names, edit errors: Errors) -> Line? {
  if row.cells.all((column, cell) => column == :device or cell.is_empty()) { return none }

  target = read_target(row, devices, names, edit errors)
  errors.check_settings(row)
  Line {
    row: row.number,
    target,
    settings: row.settings().read(),
    forwards: read_mark(row, edit errors),
  }
}

fn read_target(row: Row, devices: [Device], names: Names, edit errors: Errors) -> Target {
  if not row.cell(:peer).is_empty() {
    return :device(read_name(row, :peer, names, edit errors) else return :misnamed)
  }

  settings = row.settings().read() else return :unclear
  matches = best_matches(devices, settings)
  if matches.size <= 1 { return :device(matches.first() else return :unknown) }

  rivals = matches.map(id => "{devices[id].name()}").join(" or ")
  errors.add(row.number, "{settings.summary()} could be for {rivals}. Say which under For.")
  :unclear
}

fn read_mark(row: Row, edit errors: Errors) -> Bool? {
  if row.says(:forwards, "Yes") { return true }
  if row.says(:forwards, "No") { return false }
  if not row.cell(:forwards).is_empty() { errors.check(row, :forwards, "Use Yes, No or a blank.") }

  none
}

fn Line.entry_on(self, owner: Device, peer: DeviceId) -> Entry? {
  Entry { settings: try @settings, forwards: @forwards else owner.forwards_to(peer) }
}

fn Listing.book(self, devices: [Device], id: DeviceId, edit errors: Errors) -> Book {
  owner = devices[id]
  var book = Book {}, seen = Map<DeviceId, Int>()
  for line in @lines {
    if line.forwards == true and not may_forward(devices, owner, line.target) {
      errors.add(line.row, "Forwards is Yes, which needs two routers.")
    }

    if line.target == :unknown and line.settings is some(settings) {
      book.unknown_entries.add(settings)
    }

    :device(peer) = line.target else continue
    if peer == id {
      errors.add(line.row, "This entry is for {owner.name()} itself.")
    } else if seen.get(peer) is some(row) {
      errors.add(
        line.row,
        "{owner.name()} already has an entry for {devices[peer].name()}, in row {row}.",
      )
    } else {
      seen[peer] = line.row
      if line.entry_on(owner, peer) is some(entry) { book.entries[peer] = entry }
    }
  }

  book
}

// As in the form, a retired router counts.
fn may_forward(devices: [Device], owner: Device, target: Target) -> Bool {
  owner.profile.kind == :router and match target {
    :device(peer) => devices[peer].profile.kind == :router
    :unknown => false
    :misnamed | :unclear => true
  }
}

// An entry that's dropped has no row of its own, so the book's first row is blamed.
fn Listing.check_dropped(self, register: Register, id: DeviceId, edit errors: Errors) {
  if @lines.any(line => line.target == :unclear) { return }

  devices = register.network.devices
  owner = devices[id]
  for peer, _ in owner.book {
    if @lines.any(line => line.target == :device(peer)) { continue }
    entry = "the entry for {devices[peer].name()}"
    if owner.is_retired {
      errors.add(@first_row, "{owner.name()} is retired, so {entry} can’t be dropped.")
    } else if register.plan_awaiting(id, peer) is some(plan) {
      errors.add(
        @first_row,
        "{owner.name()} can’t drop {entry}. The checklist “{words.plan_title(devices, plan)}” has yet to take over its forwarding.",
      )
    }
  }

  if not owner.is_retired { return }
  for settings in owner.unknown_entries {
    if not @lines.any(line => line.settings == settings) {
      errors.add(
        @first_row,
        "{owner.name()} is retired, so the entry {settings.summary()} can’t be dropped.",
      )
    }
  }
}

fn Listing.check_unchanged(self, retired: Device, edit errors: Errors) {
  for line in @lines {
    settings = line.settings else continue
    is_recorded = match line.target {
      :device(peer) => retired.book.get(peer) == line.entry_on(retired, peer)
      :unknown => retired.unknown_entries.has(settings)
      :misnamed | :unclear => continue
    }

    if not is_recorded {
      errors.add(line.row, "{retired.name()} is retired, so its address book can’t be changed.")
    }
  }
}
