// Where routers forward to each other. Only the marks count here, and not whether the settings are
// right or which image types are handled.
import ./connections { is_forwarding }
import ./devices { Device, DeviceId, is_in_service }

// The routers that images are forwarded to in turn, after the one that they start from.
pub type Way = List<DeviceId>

spec fn is_hop(devices: [Device], from: DeviceId, to: DeviceId) -> Bool {
  is_in_service(devices, from)
    and is_in_service(devices, to)
    and devices[from].profile.kind == :router
    and devices[to].profile.kind == :router
    and is_forwarding(devices, from, to)
}

spec fn is_way(devices: [Device], from: DeviceId, way: [DeviceId], to: DeviceId) -> Bool {
  way.size > 0
    and is_hop(devices, from, way[0])
    and way[way.size - 1] == to
    and every hop in 1..way.size { is_hop(devices, way[hop - 1], way[hop]) }
}

// The owner forwards to the peer, and some way leads back from there.
pub spec fn is_in_loop(devices: [Device], owner: DeviceId, peer: DeviceId) -> Bool {
  is_hop(devices, owner, peer) and any way: Way { is_way(devices, peer, way, owner) }
}

// One router forwards to the other by way of these, which are one or more others.
pub spec fn is_detour(devices: [Device], from: DeviceId, via: [DeviceId], to: DeviceId) -> Bool {
  via.size > 0
    and is_way(devices, from, via, via[via.size - 1])
    and is_hop(devices, via[via.size - 1], to)
    and not via.has(from)
    and not via.has(to)
}

pub spec fn has_detour(devices: [Device], from: DeviceId, to: DeviceId) -> Bool {
  any via: Way { is_detour(devices, from, via, to) }
}

// The routers whose entry for this one is part of a loop.
pub fn looping_to(devices: [Device], peer: DeviceId) -> List<DeviceId> {
  claim every owner: DeviceId { result.has(owner) == is_in_loop(devices, owner, peer) }

  ways_from(devices, peer, []).keys().filter(owner => forwards(devices, owner, peer))
}

// The other routers by way of which one forwards to another, if it does.
pub fn detour(devices: [Device], from: DeviceId, to: DeviceId) -> Way? {
  claim if result is some(via) { is_detour(devices, from, via, to) }
  claim (result is none) == not has_detour(devices, from, to)

  for last, via in ways_from(devices, from, [from, to]) {
    if forwards(devices, last, to) { return via }
  }

  none
}

fn forwards(devices: [Device], from: DeviceId, to: DeviceId) -> Bool {
  claim result == is_hop(devices, from, to)

  [from, to].all(id => devices.get(id)?.is_a(:router) == true) and devices[from].forwards_to(to)
}

// A shortest way to each router that has one which keeps out of those that are barred.
fn ways_from(devices: [Device], start: DeviceId, barred: [DeviceId]) -> Map<DeviceId, Way> {
  claim every id, way in result { is_clear_way(devices, start, way, id, barred) }
  claim every id: DeviceId {
    every way: Way {
      if is_clear_way(devices, start, way, id, barred) { result.has(id) }
    }
  }

  var ways = Map<DeviceId, Way>(), found = List<DeviceId>(), next = 0
  add_hops_from(devices, start, barred, start, [], edit ways, edit found)
  while next < found.size {
    invariant 0 <= next <= found.size
    invariant is_sound(devices, start, barred, ways, found)
    invariant has_hops_from(devices, barred, ways, start)
    invariant every at in 0..next { has_hops_from(devices, barred, ways, found[at]) }

    from = found[next]
    so_far = copy (ways.get(from) else panic("that router has been found"))
    add_hops_from(devices, start, barred, from, so_far, edit ways, edit found)
    next += 1
  }

  prove every id: DeviceId {
    every way: Way {
      if is_clear_way(devices, start, way, id, barred) { ways.has(id) }
    }
  } by {
    misses_no_way(devices, barred, ways, start, way, id)
  }

  ways
}

fn add_hops_from(
  devices: [Device],
  start: DeviceId,
  barred: [DeviceId],
  from: DeviceId,
  so_far: [DeviceId],
  edit ways: Map<DeviceId, Way>,
  edit found: List<DeviceId>,
) {
  proved require if so_far.is_empty() {
    from == start
  } else {
    is_clear_way(devices, start, so_far, from, barred)
  }

  proved require is_sound(devices, start, barred, ways, found)
  claim is_sound(devices, start, barred, ways, found)
  claim every id, _ in old ways { ways.has(id) }
  claim found.size >= old found.size and found[..old found.size] == old found
  claim has_hops_from(devices, barred, ways, from)

  book = devices[from].book
  for to, _ in book {
    invariant is_sound(devices, start, barred, ways, found)
    invariant every id, _ in old ways { ways.has(id) }
    invariant found.size >= old found.size and found[..old found.size] == old found
    invariant every id, _ in book {
      _rest.has(id) or ways.has(id) or barred.has(id) or not is_hop(devices, from, id)
    }

    if ways.has(to) or barred.has(to) or not forwards(devices, from, to) { continue }
    ways[to] = so_far + [to]
    found.push(to)
  }
}

spec fn is_clear_way(
  devices: [Device],
  from: DeviceId,
  way: [DeviceId],
  to: DeviceId,
  barred: [DeviceId],
) -> Bool {
  is_way(devices, from, way, to) and every id in way { not barred.has(id) }
}

spec fn is_sound(
  devices: [Device],
  start: DeviceId,
  barred: [DeviceId],
  ways: Map<DeviceId, Way>,
  found: [DeviceId],
) -> Bool {
  (every id: DeviceId { ways.has(id) == found.has(id) })
    and every id, way in ways { is_clear_way(devices, start, way, id, barred) }
}

spec fn has_hops_from(
  devices: [Device],
  barred: [DeviceId],
  ways: Map<DeviceId, Way>,
  from: DeviceId,
) -> Bool {
  every to: DeviceId {
    if is_hop(devices, from, to) and not barred.has(to) { ways.has(to) }
  }
}

proof fn misses_no_way(
  devices: [Device],
  barred: [DeviceId],
  ways: Map<DeviceId, Way>,
  from: DeviceId,
  way: [DeviceId],
  to: DeviceId,
) {
  require has_hops_from(devices, barred, ways, from)
  require every id, _ in ways { has_hops_from(devices, barred, ways, id) }
  claim if is_clear_way(devices, from, way, to, barred) { ways.has(to) }

  if way.size > 1 and is_clear_way(devices, from, way, to, barred) {
    misses_no_way(devices, barred, ways, way[0], way[1..], to)
  }
}
