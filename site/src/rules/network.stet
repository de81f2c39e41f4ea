// The recorded state of every device. Only this file can change it, so the rule about retiring a
// device holds whichever screen asks.
import json { Json }
import ./devices { Device, DeviceId, Entry, Profile, is_in_service }
import ./feeds { Feed, is_cut_off, without }
import ./holds { holds_on, leaves_unknown_entry }
import ./imports { Import, is_imported }
import ./mending { strands_nothing }
import ./refusals { Refusal }
import ./retirements {
  losses_to_leavers, no_cut_off_beside_a_retirement, no_retirement_leaves_an_unknown_entry,
  no_retirement_takes_an_only_path, retires_only_path, spared_paths_stand,
  unknown_entry_hold_on_leaver,
}
import ./settings { Settings }

// Something that an engineer does at one device.
pub type Change =
  | readdress(Settings)
  | write_entry(peer: DeviceId, entry: Entry)
  | erase_entry(peer: DeviceId)
  | retire

pub data Step { device: DeviceId, change: Change }

// The other device that a step is about, if there is one.
pub fn Step.peer(self) -> DeviceId? {
  match @change {
    :write_entry(peer, _) | :erase_entry(peer) => peer
    :readdress(_) | :retire => none
  }
}

// The settings that have to be typed in, if there are any.
pub fn Step.settings(self) -> Settings? {
  match @change {
    :readdress(settings) => settings
    :write_entry(_, entry) => entry.settings
    :erase_entry(_) | :retire => none
  }
}

// The settings that are there now, which those would overwrite.
pub fn Step.replaced_settings(self, devices: [Device]) -> Settings? {
  peer = @peer() else return devices[@device].profile.settings
  devices[@device].book.get(peer)?.settings
}

// This asks no rule, so it's for a rehearsal. `Network.apply` is for the register itself.
pub fn Step.carry_out(self, edit devices: List<Device>) {
  match @change {
    :readdress(settings) => devices[@device].profile.settings = settings
    :write_entry(peer, entry) => devices[@device].book[peer] = entry
    :erase_entry(peer) => _ = devices[@device].book.swap_remove(peer)
    :retire => devices[@device].is_retired = true
  }
}

pub fn Step.is_within(self, device_count: Int) -> Bool {
  claim result
    == (0 <= @device < device_count and match @change {
      :write_entry(peer, _) | :erase_entry(peer) => 0 <= peer < device_count
      :readdress(_) | :retire => true
    })

  0 <= @device < device_count and 0 <= (@peer() else @device) < device_count
}

pub type Network { pub readonly devices: List<Device> = [] }
  // Every entry is about some other device in the register.
  claim every owner in 0..@devices.size {
    every peer, _ in @devices[owner].book { 0 <= peer < @devices.size and peer != owner }
  }
  // Rules 3 and 9 bind every method, including one that's added later.
  claim every method { no_retirement_takes_an_only_path(old @devices, @devices) }
  claim every method except [take_in] { no_cut_off_beside_a_retirement(old @devices, @devices) }
  claim every method {
    no_retirement_leaves_an_unknown_entry(old @devices, @devices)
  }

pub Network is Json

pub spec fn cuts_off_nothing(before: [Device], after: [Device]) -> Bool {
  every feed: Feed { not is_cut_off(before, after, feed) }
}

pub spec fn can_spare(devices: [Device], id: DeviceId) -> Bool {
  cuts_off_nothing(devices, without(devices, id)) and strands_nothing(devices, without(devices, id))
}

pub fn Network.new() -> Network { Network {} }

pub fn Network.add(edit self, profile: Profile) -> DeviceId {
  claim result == old @devices.size and @devices == old @devices + [Device { profile }]

  @devices.push(Device { profile })
  @devices.size - 1
}

// Records what a device is now like.
pub fn Network.revise(edit self, id: DeviceId, profile: Profile) {
  claim succeeds == is_in_service(old @devices, id)
  claim if succeeds {
    is_revised(old @devices, @devices, id, profile)
  } else {
    identical(self, old self)
  }

  // No address book follows the edit, or an entry that it has made stale would be hidden.
  claim has_same_books(old @devices, @devices)

  if not is_in_service(@devices, id) { fail Refusal.not_in_service(id) }
  @devices[id].profile = profile
}

// A device comes back with the settings and the address book that it was retired with.
pub fn Network.reinstate(edit self, id: DeviceId) {
  claim succeeds == (0 <= id < old @devices.size)
  claim if succeeds { is_reinstated(old @devices, @devices, id) } else { identical(self, old self) }
  claim has_same_books(old @devices, @devices)

  if not 0 <= id < @devices.size { fail Refusal.not_in_service(id) }
  @devices[id].is_retired = false
}

pub spec fn is_revised(before: [Device], after: [Device], id: DeviceId, profile: Profile) -> Bool {
  differs_only_at(before, after, id) and identical(after[id], Device { ..before[id], profile })
}

pub spec fn is_reinstated(before: [Device], after: [Device], id: DeviceId) -> Bool {
  differs_only_at(before, after, id)
    and identical(after[id], Device { ..before[id], is_retired: false })
}

spec fn differs_only_at(before: [Device], after: [Device], id: DeviceId) -> Bool {
  after.size == before.size
    and 0 <= id < before.size
    and every other in 0..before.size { other == id or identical(after[other], before[other]) }
}

spec fn has_same_books(before: [Device], after: [Device]) -> Bool {
  after.size == before.size
    and every id in 0..before.size { identical(after[id].book, before[id].book) }
}

// An import that doesn't fit was read against some other register.
pub fn Network.take_in(edit self, sheet: Import) {
  claim succeeds == can_take_in(old @devices, sheet)
  claim if succeeds {
    is_imported(old @devices, @devices, sheet)
  } else {
    identical(self, old self)
  }

  if not sheet.fits(@devices) { fail Refusal.changed_elsewhere }
  after = sheet.applied_to(@devices)
  if not losses_to_leavers(@devices, after).is_empty() { fail Refusal.import_takes_only_path }
  for id in 0..@devices.size {
    if unknown_entry_hold_on_leaver(@devices, after, id) is some(hold) { fail Refusal.held(hold) }
  }

  proof spared_paths_stand(@devices, after)
  @devices = after
}

pub spec fn can_take_in(devices: [Device], sheet: Import) -> Bool {
  sheet.fits(devices)
    and not retires_only_path(devices, sheet.applied_to(devices))
    and no_retirement_leaves_an_unknown_entry(devices, sheet.applied_to(devices))
}

pub fn Network.erase_unknown(edit self, id: DeviceId, entry: Settings) {
  claim succeeds
    == (is_in_service(old @devices, id) and (old @devices)[id].unknown_entries.has(entry))
  claim if succeeds {
    is_unknown_erased(old @devices, @devices, id, entry)
  } else {
    identical(self, old self)
  }

  if not is_in_service(@devices, id) { fail Refusal.not_in_service(id) }
  if not @devices[id].unknown_entries.has(entry) { fail Refusal.changed_elsewhere }
  @devices[id].unknown_entries.swap_remove(entry)
}

pub spec fn is_unknown_erased(
  before: [Device],
  after: [Device],
  id: DeviceId,
  entry: Settings,
) -> Bool {
  differs_only_at(before, after, id)
    and identical(after[id], Device { ..before[id], unknown_entries: after[id].unknown_entries })
    and every other: Settings {
      after[id].unknown_entries.has(other)
        == (other != entry and before[id].unknown_entries.has(other))
    }
}

// Records that a step has been carried out.
pub fn Network.apply(edit self, step: Step) {
  claim if succeeds { is_applied(old @devices, @devices, step) } else { identical(self, old self) }
  claim succeeds == is_acceptable(old @devices, step)

  id = step.device
  if not is_in_service(@devices, id) { fail Refusal.not_in_service(id) }
  if step.peer() == id or not step.is_within(@devices.size) { fail Refusal.unknown_peer }

  // The register records a device's settings as they are, so only a checklist can hold a move. Of
  // two holds on a retirement, the last is rule 3's.
  if step.change == :retire and holds_on(@devices, step).last() is some(hold) {
    fail Refusal.held(hold)
  }

  step.carry_out(edit @devices)
}

// A step has to be at a device in service. An entry has to be about another device, and a device
// can be retired unless rule 3 or rule 9 forbids it.
pub spec fn is_acceptable(devices: [Device], step: Step) -> Bool {
  is_in_service(devices, step.device) and match step.change {
    :write_entry(peer, _) | :erase_entry(peer) => 0 <= peer < devices.size and peer != step.device
    :readdress(_) => true
    :retire => can_spare(devices, step.device) and not leaves_unknown_entry(devices, step)
  }
}

// The step's device has changed as the step says, and nothing else has.
pub spec fn is_applied(before: [Device], after: [Device], step: Step) -> Bool {
  differs_only_at(before, after, step.device)
    and is_in_service(before, step.device)
    and is_changed(before[step.device], after[step.device], step.change)
}

spec fn is_changed(before: Device, after: Device, change: Change) -> Bool {
  match change {
    :readdress(settings) =>
      identical(after, Device { ..before, profile: Profile { ..before.profile, settings } })
    :write_entry(peer, entry) =>
      after.book.get(peer) == entry and differs_only_about(before, after, peer)
    :erase_entry(peer) => not after.book.has(peer) and differs_only_about(before, after, peer)
    :retire => identical(after, Device { ..before, is_retired: true })
  }
}

spec fn differs_only_about(before: Device, after: Device, peer: DeviceId) -> Bool {
  identical(after, Device { ..before, book: after.book }) and every other: DeviceId {
    other == peer or after.book.get(other) == before.book.get(other)
  }
}
