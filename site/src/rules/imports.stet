// What a sheet says about the devices, once it has been read, and what they're like afterward.
import ./devices { Device, DeviceId, Entry, Profile, is_in_service }
import ./settings { Settings }

pub data Book { entries: Map<DeviceId, Entry> = Map(), unknown_entries: Set<Settings> = Set() }

pub data Newcomer { profile: Profile, is_retired: Bool }

// It has no way to retire a device that's in the register, or to put one back in service.
pub data Import {
  profiles: Map<DeviceId, Profile> = Map(),
  books: Map<DeviceId, Book> = Map(),
  newcomers: List<Newcomer> = [],
}

// Each profile and book that the import has is as it says, and all else is as it was.
pub spec fn is_imported(before: [Device], after: [Device], sheet: Import) -> Bool {
  after.size == before.size + sheet.newcomers.size
    and (every id, was in before { is_updated(was, after[id], id, sheet) })
    and every at, new in sheet.newcomers {
      identical(after[before.size + at], Device {
        profile: new.profile,
        is_retired: new.is_retired,
      })
    }
}

spec fn is_updated(was: Device, now: Device, id: DeviceId, sheet: Import) -> Bool {
  now.is_retired == was.is_retired
    and now.profile == (sheet.profiles.get(id) else was.profile)
    and identical(now.book, sheet.books.get(id)?.entries else was.book)
    and identical(
      now.unknown_entries,
      sheet.books.get(id)?.unknown_entries else was.unknown_entries,
    )
}

pub fn Import.applied_to(self, devices: [Device]) -> List<Device> {
  claim is_imported(devices, result, self)

  List.filled_by(devices.size, id => @updated(id, devices[id]))
    + @newcomers.map(new => Device { profile: new.profile, is_retired: new.is_retired })
}

fn Import.updated(self, id: DeviceId, take device: Device) -> Device {
  if @profiles.get(id) is some(profile) { device.profile = profile }
  if @books.get(id) is some(book) {
    device.book = book.entries
    device.unknown_entries = book.unknown_entries
  }

  device
}

// It changes only devices in service, and each entry is about some other device in the register.
pub fn Import.fits(self, devices: [Device]) -> Bool {
  @profiles.all((id, _) => is_in_service(devices, id))
    and @books.all(
      (id, book) => is_in_service(devices, id)
        and book.entries.all((peer, _) => 0 <= peer < devices.size and peer != id)
    )
}
