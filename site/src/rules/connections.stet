// When a connection between two devices counts as working, and which way images go along it.
import ./devices { Device, DeviceId, ImageType, Kind, is_in_service }

// Why a connection doesn't work. Each case names the device at fault.
pub type Fault =
  | retired(DeviceId)
  | no_entry(owner: DeviceId, peer: DeviceId)
  | stale_entry(owner: DeviceId, peer: DeviceId)
  | not_handled(DeviceId, ImageType)

// README.md's rule 1, in full, for the claims here and in other files to rest on.
pub spec fn is_working(devices: [Device], a: DeviceId, b: DeviceId, image: ImageType) -> Bool {
  is_in_service(devices, a)
    and is_in_service(devices, b)
    and devices[a].book.get(b)?.settings == devices[b].profile.settings
    and devices[b].book.get(a)?.settings == devices[a].profile.settings
    and devices[a].profile.image_types.has(image)
    and devices[b].profile.image_types.has(image)
}

// Whether a fault is about this connection and this image type, and is so.
pub spec fn is_to_blame(
  devices: [Device],
  a: DeviceId,
  b: DeviceId,
  image: ImageType,
  blamed: Fault,
) -> Bool {
  match blamed {
    :retired(id) => (id == a or id == b) and not is_in_service(devices, id)
    :no_entry(owner, peer) =>
      are_ends(devices, a, b, owner, peer) and not devices[owner].book.has(peer)
    :stale_entry(owner, peer) => are_ends(devices, a, b, owner, peer)
      and devices[owner].book.has(peer)
      and devices[owner].book.get(peer)?.settings != devices[peer].profile.settings
    :not_handled(id, missing) => (id == a or id == b)
      and is_in_service(devices, id)
      and missing == image
      and not devices[id].profile.image_types.has(image)
  }
}

spec fn are_ends(
  devices: [Device],
  a: DeviceId,
  b: DeviceId,
  owner: DeviceId,
  peer: DeviceId,
) -> Bool {
  is_in_service(devices, a)
    and is_in_service(devices, b)
    and ((owner == a and peer == b) or (owner == b and peer == a))
}

// The first thing that's wrong with a connection, or none if it works.
pub fn fault(devices: [Device], a: DeviceId, b: DeviceId, image: ImageType) -> Fault? {
  claim (result is none) == is_working(devices, a, b, image)
  claim if result is some(blamed) { is_to_blame(devices, a, b, image, blamed) }

  if not is_in_service(devices, a) { return Fault.retired(a) }
  if not is_in_service(devices, b) { return Fault.retired(b) }
  if entry_fault(devices, a, b) is some(found) { return found }
  if entry_fault(devices, b, a) is some(found) { return found }
  if not devices[a].handles(image) { return Fault.not_handled(a, image) }
  if not devices[b].handles(image) { return Fault.not_handled(b, image) }

  none
}

fn entry_fault(devices: [Device], owner: DeviceId, peer: DeviceId) -> Fault? {
  entry = devices[owner].book.get(peer) else return Fault.no_entry(owner, peer)
  if entry.settings != devices[peer].profile.settings { return Fault.stale_entry(owner, peer) }

  none
}

// The image types that work between two devices.
pub fn working_types(devices: [Device], a: DeviceId, b: DeviceId) -> List<ImageType> {
  claim every image: ImageType { result.has(image) == is_working(devices, a, b, image) }

  ImageType.all.filter(image => fault(devices, a, b, image) is none)
}

table may_send(from: Kind, to: Kind, forwards: Bool) -> Bool {
  :scanner | :router or :archive | _    => true
  :router  | :archive            | _    => true
  :router  | :router             | true => true
  _        | _                   | _    => false
}

// Images never travel through a scanner or out of an archive.
claim every kind: Kind {
  every forwards: Bool {
    not may_send(kind, :scanner, forwards) and not may_send(:archive, kind, forwards)
  }
}

// Which way images go, for the claims to rest on. It shares nothing with `flows`, so that a slip in
// one can't change both.
pub spec fn is_downstream(devices: [Device], from: DeviceId, to: DeviceId) -> Bool {
  0 <= from < devices.size and 0 <= to < devices.size and match devices[to].profile.kind {
    :scanner => false
    :archive => devices[from].profile.kind != :archive
    :router => devices[from].profile.kind == :scanner
      or (devices[from].profile.kind == :router and is_forwarding(devices, from, to))
  }
}

pub spec fn is_forwarding(devices: [Device], from: DeviceId, to: DeviceId) -> Bool {
  0 <= from < devices.size and devices[from].book.get(to)?.forwards == true
}

// Whether images would go from one device to the other, if their connection worked.
pub fn flows(devices: [Device], from: DeviceId, to: DeviceId) -> Bool {
  claim result == is_downstream(devices, from, to)

  may_send(devices[from].profile.kind, devices[to].profile.kind, devices[from].forwards_to(to))
}

// The other devices in service that list this one or that it lists, in the register's order.
pub fn peers_of(devices: [Device], id: DeviceId) -> List<DeviceId> {
  claim every other: DeviceId { result.has(other) == is_peer(devices, id, other) }
  claim result.all_distinct(other => other)

  var peers = List<DeviceId>()
  for other, device in devices {
    invariant peers.all_distinct(peer => peer) and every peer in peers { peer < other }

    if not device.is_retired and (device.book.has(id) or devices[id].book.has(other)) {
      peers.push(other)
    }
  }

  peers
}

pub spec fn is_peer(devices: [Device], id: DeviceId, other: DeviceId) -> Bool {
  is_in_service(devices, other)
    and (devices[other].book.has(id) or (0 <= id < devices.size and devices[id].book.has(other)))
}
