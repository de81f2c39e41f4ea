// The steps by which a successor takes over from a device. It's connected beside the old one, which
// is then retired and erased from the address books.
import ./connections { is_forwarding, is_peer, peers_of }
import ./devices { Device, DeviceId, Entry, is_in_service }
import ./harmless_steps { is_harmless }
import ./network { Step, is_applied }

// Whether a step is one of those that a replacement has left.
pub spec fn is_replacement_step(
  devices: [Device],
  outgoing: DeviceId,
  successor: DeviceId,
  step: Step,
) -> Bool {
  match step.change {
    :write_entry(_, _) => is_introduction(devices, outgoing, successor, step)
    :retire => step.device == outgoing and is_in_service(devices, outgoing)
    :erase_entry(peer) => peer == outgoing
      and is_in_service(devices, step.device)
      and devices[step.device].book.has(outgoing)
    :readdress(_) => false
  }
}

// The successor forwards wherever the outgoing device does, and is forwarded to by the same
// devices.
spec fn is_introduction(
  devices: [Device],
  outgoing: DeviceId,
  successor: DeviceId,
  step: Step,
) -> Bool {
  owner = step.device
  :write_entry(peer, entry) = step.change else return false
  if owner == peer { return false }

  if owner == successor {
    is_peer(devices, outgoing, peer)
      and is_lacking(devices, owner, peer, entry, is_forwarding(devices, outgoing, peer))
  } else {
    peer == successor
      and is_peer(devices, outgoing, owner)
      and is_lacking(devices, owner, peer, entry, is_forwarding(devices, owner, outgoing))
  }
}

// The entry is the one that `owner` ought to have for `peer`, and isn't the one that it has.
spec fn is_lacking(
  devices: [Device],
  owner: DeviceId,
  peer: DeviceId,
  entry: Entry,
  must_forward: Bool,
) -> Bool {
  0 <= owner < devices.size
    and 0 <= peer < devices.size
    and entry.settings == devices[peer].profile.settings
    and entry.forwards == (must_forward or is_forwarding(devices, owner, peer))
    and devices[owner].book.get(peer) != entry
}

pub fn replacement_steps(devices: [Device], outgoing: DeviceId, successor: DeviceId) -> List<Step> {
  claim every step: Step {
    result.has(step) == is_replacement_step(devices, outgoing, successor, step)
  }

  claim result.all_distinct(step => step)
  claim every step in result {
    is_harmless(devices, step)
      or step == Step { device: outgoing, change: :retire }
      or (step.change == :erase_entry(outgoing)
        and result.has(Step { device: outgoing, change: :retire }))
  }

  // The checklist is empty only once the job is done.
  claim if result.is_empty() { is_replaced(devices, outgoing, successor) }

  var steps = introductions(devices, outgoing, successor)
  if not devices[outgoing].is_retired { steps.push(Step { device: outgoing, change: :retire }) }

  steps + erasures(devices, outgoing)
}

pub spec fn is_replaced(devices: [Device], outgoing: DeviceId, successor: DeviceId) -> Bool {
  devices[outgoing].is_retired and every id in 0..devices.size {
    if is_in_service(devices, id) {
      not devices[id].book.has(outgoing)
        and (id == successor
          or not devices[outgoing].book.has(id)
          or know_each_other(devices, id, successor))
    }
  }
}

spec fn know_each_other(devices: [Device], a: DeviceId, b: DeviceId) -> Bool {
  0 <= a < devices.size
    and 0 <= b < devices.size
    and devices[a].book.get(b)?.settings == devices[b].profile.settings
    and devices[b].book.get(a)?.settings == devices[a].profile.settings
}

// The steps that connect the successor with each of the outgoing device's peers, at both ends.
fn introductions(devices: [Device], outgoing: DeviceId, successor: DeviceId) -> List<Step> {
  claim every step: Step {
    result.has(step) == is_introduction(devices, outgoing, successor, step)
  }

  claim result.all_distinct(step => step)
  claim every step in result { is_harmless(devices, step) }
  claim if result.is_empty() {
    every peer in peers_of(devices, outgoing) {
      peer == successor or know_each_other(devices, peer, successor)
    }
  }

  var steps = List<Step>()
  peers = peers_of(devices, outgoing)
  for at, peer in peers {
    invariant steps.all_distinct(step => step)
    invariant every step: Step {
      steps.has(step)
        == (is_introduction(devices, outgoing, successor, step)
          and peers[..at].has(far_end(step, successor)))
    }

    if peer == successor { continue }
    at_successor = introduction(devices, successor, peer, devices[outgoing].forwards_to(peer))
    at_peer = introduction(devices, peer, successor, devices[peer].forwards_to(outgoing))
    if at_successor is some(step) { steps.push(step) }
    if at_peer is some(step) { steps.push(step) }
  }

  steps
}

// Which of the outgoing device's peers an introduction is about.
spec fn far_end(step: Step, successor: DeviceId) -> DeviceId {
  if step.device == successor and step.change is :write_entry(peer, _) { peer } else { step.device }
}

fn erasures(devices: [Device], outgoing: DeviceId) -> List<Step> {
  claim every step: Step {
    result.has(step)
      == (step.change == :erase_entry(outgoing)
        and is_in_service(devices, step.device)
        and devices[step.device].book.has(outgoing))
  }

  claim result.all_distinct(step => step)
  claim if result.is_empty() {
    every device in devices { device.is_retired or not device.book.has(outgoing) }
  }

  var steps = List<Step>()
  for id, device in devices {
    if not device.is_retired and device.book.has(outgoing) {
      steps.push(Step { device: id, change: :erase_entry(outgoing) })
    }
  }

  steps
}

// The step that gives `owner` a correct entry for `peer`, unless it has one already.
fn introduction(devices: [Device], owner: DeviceId, peer: DeviceId, must_forward: Bool) -> Step? {
  forwards = must_forward or devices[owner].forwards_to(peer)
  entry = Entry { settings: devices[peer].profile.settings, forwards }
  if devices[owner].book.get(peer) == entry { return none }

  Step { device: owner, change: :write_entry(peer, entry) }
}

// No introduction is left to make.
pub spec fn is_introduced(devices: [Device], outgoing: DeviceId, successor: DeviceId) -> Bool {
  every step: Step { not is_introduction(devices, outgoing, successor, step) }
}

// With none left, the successor agrees with each peer, and forwarding goes the way that it did.
pub proof fn has_taken_over(
  devices: [Device],
  outgoing: DeviceId,
  successor: DeviceId,
  peer: DeviceId,
) {
  require is_introduced(devices, outgoing, successor) and 0 <= successor < devices.size
  claim if is_peer(devices, outgoing, peer) and peer != successor {
    know_each_other(devices, peer, successor)
      and (is_forwarding(devices, successor, peer) or not is_forwarding(devices, outgoing, peer))
      and (is_forwarding(devices, peer, successor) or not is_forwarding(devices, peer, outgoing))
  }

  if is_peer(devices, outgoing, peer) {
    for_peer = Entry {
      settings: devices[peer].profile.settings,
      forwards: is_forwarding(devices, outgoing, peer) or is_forwarding(devices, successor, peer),
    }

    for_successor = Entry {
      settings: devices[successor].profile.settings,
      forwards: is_forwarding(devices, peer, outgoing) or is_forwarding(devices, peer, successor),
    }

    prove not is_introduction(devices, outgoing, successor, Step {
      device: successor,
      change: :write_entry(peer, for_peer),
    })

    prove not is_introduction(devices, outgoing, successor, Step {
      device: peer,
      change: :write_entry(successor, for_successor),
    })
  }
}

// Making a step in its turn takes it off the checklist, and adds or changes no other.
pub proof fn replacement_step_leaves_the_rest(
  before: [Device],
  after: [Device],
  outgoing: DeviceId,
  successor: DeviceId,
  step: Step,
) {
  require is_replacement_step(before, outgoing, successor, step) and is_applied(before, after, step)
  require step.change is :write_entry(_, _) or is_introduced(before, outgoing, successor)
  require outgoing != successor
  require 0 <= outgoing < before.size and not before[outgoing].book.has(outgoing)
  claim every other: Step {
    is_replacement_step(after, outgoing, successor, other)
      == (other != step and is_replacement_step(before, outgoing, successor, other))
  }

  if step.change is :erase_entry(_) and 0 <= successor < before.size {
    has_taken_over(before, outgoing, successor, step.device)
  }
}
