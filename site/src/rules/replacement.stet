// The steps by which a successor takes over from a device. It's connected beside the old one, which
// is then retired and erased from the address books.
import ./connections { peers_of }
import ./devices { Device, DeviceId, Entry, is_in_service }
import ./handover { is_harmless }
import ./network { Step }

pub fn replacement_steps(devices: [Device], outgoing: DeviceId, successor: DeviceId) -> List<Step> {
  claim every step in result {
    is_harmless(devices, step)
      or step == Step { device: outgoing, change: :retire }
      or (step.change == :erase_entry(outgoing)
        and result.has(Step { device: outgoing, change: :retire }))
  }

  // The checklist is empty only once the job is done.
  claim if result.is_empty() { is_replaced(devices, outgoing, successor) }

  var steps = introductions(devices, outgoing, successor)
  if not devices[outgoing].is_retired { steps.push(Step { device: outgoing, change: :retire }) }

  steps + erasures(devices, outgoing)
}

spec fn is_replaced(devices: [Device], outgoing: DeviceId, successor: DeviceId) -> Bool {
  devices[outgoing].is_retired and every id in 0..devices.size {
    if is_in_service(devices, id) {
      not devices[id].book.has(outgoing)
        and (id == successor
          or not devices[outgoing].book.has(id)
          or know_each_other(devices, id, successor))
    }
  }
}

spec fn know_each_other(devices: [Device], a: DeviceId, b: DeviceId) -> Bool {
  0 <= a < devices.size
    and 0 <= b < devices.size
    and devices[a].book.get(b)?.settings == devices[b].profile.settings
    and devices[b].book.get(a)?.settings == devices[a].profile.settings
}

// The steps that connect the successor with each of the outgoing device's peers, at both ends.
fn introductions(devices: [Device], outgoing: DeviceId, successor: DeviceId) -> List<Step> {
  claim every step in result { is_harmless(devices, step) }
  claim if result.is_empty() {
    every peer in peers_of(devices, outgoing) {
      peer == successor or know_each_other(devices, peer, successor)
    }
  }

  var steps = List<Step>()
  for peer in peers_of(devices, outgoing) {
    if peer == successor { continue }
    at_successor = introduction(devices, successor, peer, devices[outgoing].forwards_to(peer))
    at_peer = introduction(devices, peer, successor, devices[peer].forwards_to(outgoing))
    if at_successor is some(step) { steps.push(step) }
    if at_peer is some(step) { steps.push(step) }
  }

  steps
}

fn erasures(devices: [Device], outgoing: DeviceId) -> List<Step> {
  claim every step in result {
    is_in_service(devices, step.device) and step.change == :erase_entry(outgoing)
  }

  claim if result.is_empty() {
    every device in devices { device.is_retired or not device.book.has(outgoing) }
  }

  var steps = List<Step>()
  for id, device in devices {
    if not device.is_retired and device.book.has(outgoing) {
      steps.push(Step { device: id, change: :erase_entry(outgoing) })
    }
  }

  steps
}

// The step that gives `owner` a correct entry for `peer`, unless it has one already.
fn introduction(devices: [Device], owner: DeviceId, peer: DeviceId, must_forward: Bool) -> Step? {
  forwards = must_forward or devices[owner].forwards_to(peer)
  entry = Entry { settings: devices[peer].profile.settings, forwards }
  if devices[owner].book.get(peer) == entry { return none }

  Step { device: owner, change: :write_entry(peer, entry) }
}
