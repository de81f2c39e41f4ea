// What a sheet says about the devices, once it has been read, and what they're like afterward.
import ./devices { Device, DeviceId, Entry, Profile, is_in_service }
import ./settings { Settings }

pub data Book { entries: Map<DeviceId, Entry> = Map(), unknown_entries: Set<Settings> = Set() }

// All that a device records, apart from its address book.
pub data Details { profile: Profile, is_retired: Bool }

// `is_retired` has just the devices whose rows give a State.
pub data Import {
  profiles: Map<DeviceId, Profile> = Map(),
  is_retired: Map<DeviceId, Bool> = Map(),
  books: Map<DeviceId, Book> = Map(),
  newcomers: List<Details> = [],
}

// Each profile, state and book that the import has is as it says, and all else is as it was.
pub spec fn is_imported(before: [Device], after: [Device], sheet: Import) -> Bool {
  after.size == before.size + sheet.newcomers.size
    and (every id, was in before { is_updated(was, after[id], id, sheet) })
    and every at, new in sheet.newcomers {
      identical(after[before.size + at], Device {
        profile: new.profile,
        is_retired: new.is_retired,
      })
    }
}

spec fn is_updated(was: Device, now: Device, id: DeviceId, sheet: Import) -> Bool {
  now.is_retired == (sheet.is_retired.get(id) else was.is_retired)
    and now.profile == (sheet.profiles.get(id) else was.profile)
    and identical(now.book, sheet.books.get(id)?.entries else was.book)
    and identical(
      now.unknown_entries,
      sheet.books.get(id)?.unknown_entries else was.unknown_entries,
    )
}

pub fn Import.applied_to(self, devices: [Device]) -> List<Device> {
  claim is_imported(devices, result, self)

  List.filled_by(devices.size, id => @updated(id, devices[id]))
    + @newcomers.map(new => Device { profile: new.profile, is_retired: new.is_retired })
}

fn Import.updated(self, id: DeviceId, take device: Device) -> Device {
  if @profiles.get(id) is some(profile) { device.profile = profile }
  if @is_retired.get(id) is some(state) { device.is_retired = state }
  if @books.get(id) is some(book) {
    device.book = book.entries
    device.unknown_entries = book.unknown_entries
  }

  device
}

// It changes only devices that are in service or coming back, and each entry is about some other
// device in the register.
pub fn Import.fits(self, devices: [Device]) -> Bool {
  @profiles.all((id, _) => is_in_service(devices, id) or @is_retired.get(id) == false)
    and @is_retired.all((id, _) => 0 <= id < devices.size)
    and @books.all(
      (id, book) => is_in_service(devices, id)
        and book.entries.all((peer, _) => 0 <= peer < devices.size and peer != id)
    )
}
