// Where routers forward to each other. Only the marks count here, and not whether the settings are
// right or which image types are handled.
import ./connections { is_forwarding }
import ./devices { Device, DeviceId, is_in_service }

// The routers that images are forwarded to in turn, after the one that they start from.
pub type Way = List<DeviceId>

spec fn is_hop(devices: [Device], from: DeviceId, to: DeviceId) -> Bool {
  is_in_service(devices, from)
    and is_in_service(devices, to)
    and devices[from].profile.kind == :router
    and devices[to].profile.kind == :router
    and is_forwarding(devices, from, to)
}

spec fn is_way(devices: [Device], from: DeviceId, way: [DeviceId], to: DeviceId) -> Bool {
  way.size > 0
    and is_hop(devices, from, way[0])
    and way[way.size - 1] == to
    and every hop in 1..way.size { is_hop(devices, way[hop - 1], way[hop]) }
}

// The owner forwards to the peer, and some way leads back from there.
pub spec fn is_in_loop(devices: [Device], owner: DeviceId, peer: DeviceId) -> Bool {
  is_hop(devices, owner, peer) and any way: Way { is_way(devices, peer, way, owner) }
}

// One router forwards to the other by way of these, which are one or more others.
pub spec fn is_detour(devices: [Device], from: DeviceId, via: [DeviceId], to: DeviceId) -> Bool {
  via.size > 0
    and is_way(devices, from, via, via[via.size - 1])
    and is_hop(devices, via[via.size - 1], to)
    and not via.has(from)
    and not via.has(to)
}

pub spec fn has_detour(devices: [Device], from: DeviceId, to: DeviceId) -> Bool {
  any via: Way { is_detour(devices, from, via, to) }
}
