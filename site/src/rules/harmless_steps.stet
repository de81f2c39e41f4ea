// The proof that writing a correct entry, or erasing one for a retired device, cuts no scanner off.
// Replacements, moves and the fixes that Problems suggests all rest on it. None of this runs.
import ./devices { Device, DeviceId, ImageType }
import ./network { Step, cuts_off_nothing, is_applied }
import ./routes { Route, carries, is_route }

// A step that can't break a connection: it writes a correct entry that still forwards if the last
// one did, or it erases the entry for a retired device.
pub spec fn is_harmless(devices: [Device], step: Step) -> Bool {
  step.is_within(devices.size) and match step.change {
    :write_entry(peer, entry) => entry.settings == devices[peer].profile.settings
      and (entry.forwards or devices[step.device].book.get(peer)?.forwards != true)
    :erase_entry(peer) => devices[peer].is_retired
    :readdress(_) | :retire => false
  }
}

pub proof fn harmless_step_cuts_off_nothing(before: [Device], after: [Device], step: Step) {
  require is_harmless(before, step) and is_applied(before, after, step)
  claim cuts_off_nothing(before, after)

  prove every image: ImageType {
    every from: DeviceId {
      every route: Route {
        if is_route(before, route, from, image) { is_route(after, route, from, image) }
      }
    }
  } by {
    keeps_route(before, after, step, route, from, image)
  }
}

proof fn keeps_route(
  before: [Device],
  after: [Device],
  step: Step,
  route: [DeviceId],
  from: DeviceId,
  image: ImageType,
) {
  require is_harmless(before, step) and is_applied(before, after, step)
  claim if is_route(before, route, from, image) { is_route(after, route, from, image) }

  prove every a: DeviceId {
    every b: DeviceId {
      if carries(before, a, b, image) { carries(after, a, b, image) }
    }
  }
}
