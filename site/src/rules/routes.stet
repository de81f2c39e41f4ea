// Whether a device's images can reach an archive, directly or through routers.
import ./connections { fault, flows, is_downstream, is_working }
import ./devices { Device, DeviceId, ImageType, is_in_service }

// The devices that images pass through, from the one that sends them to an archive.
pub type Route = List<DeviceId>

pub spec fn stores(devices: [Device], id: DeviceId, image: ImageType) -> Bool {
  is_in_service(devices, id)
    and devices[id].profile.kind == :archive
    and devices[id].profile.image_types.has(image)
}

pub spec fn carries(devices: [Device], from: DeviceId, to: DeviceId, image: ImageType) -> Bool {
  is_working(devices, from, to, image) and is_downstream(devices, from, to)
}

pub spec fn is_route(
  devices: [Device],
  route: [DeviceId],
  from: DeviceId,
  image: ImageType,
) -> Bool {
  route.size > 0
    and route[0] == from
    and stores(devices, route[route.size - 1], image)
    and every hop in 1..route.size { carries(devices, route[hop - 1], route[hop], image) }
}

pub spec fn can_reach_archive(devices: [Device], from: DeviceId, image: ImageType) -> Bool {
  any route: Route { is_route(devices, route, from, image) }
}

// A shortest route for each device that has one, and none for any other.
pub fn routes_for(devices: [Device], image: ImageType) -> Map<DeviceId, Route> {
  claim every id, route in result { is_route(devices, route, id, image) }
  claim every id: DeviceId { result.has(id) == can_reach_archive(devices, id, image) }

  routes = search(devices, image)
  prove every id: DeviceId {
    every route: Route {
      if is_route(devices, route, id, image) { routes.has(id) }
    }
  } by {
    // The search has found the route's archive, and so each device before it in turn.
    misses_no_route(devices, image, routes, route, id)
  }

  routes
}

// The search spreads backward from the archives, until no other device can send to one it has
// found.
fn search(devices: [Device], image: ImageType) -> Map<DeviceId, Route> {
  claim every id, route in result { is_route(devices, route, id, image) }
  claim is_exhaustive(devices, image, result)

  var routes = archives_for(devices, image)
  var found = routes.keys(), next = 0
  while next < found.size {
    invariant 0 <= next <= found.size
    invariant every id: DeviceId { routes.has(id) == found.has(id) }
    invariant every id, route in routes { is_route(devices, route, id, image) }
    invariant every id: DeviceId {
      if stores(devices, id, image) { routes.has(id) }
    }

    invariant every at in 0..next { has_senders_to(devices, image, routes, found[at]) }

    add_senders_to(devices, image, found[next], edit routes, edit found)
    next += 1
  }

  routes
}

fn archives_for(devices: [Device], image: ImageType) -> Map<DeviceId, Route> {
  claim every id: DeviceId { result.has(id) == stores(devices, id, image) }
  claim every id, route in result { route == [id] }

  var routes = Map<DeviceId, Route>()
  for id, device in devices {
    if device.is_a(:archive) and device.handles(image) { routes[id] = [id] }
  }

  routes
}

fn add_senders_to(
  devices: [Device],
  image: ImageType,
  receiver: DeviceId,
  edit routes: Map<DeviceId, Route>,
  edit found: List<DeviceId>,
) {
  proved require routes.has(receiver)
  proved require every id: DeviceId { routes.has(id) == found.has(id) }
  proved require every id, route in routes { is_route(devices, route, id, image) }
  claim every id: DeviceId { routes.has(id) == found.has(id) }
  claim every id, route in routes { is_route(devices, route, id, image) }
  claim every id, _ in old routes { routes.has(id) }
  claim found.size >= old found.size and found[..old found.size] == old found
  claim has_senders_to(devices, image, routes, receiver)

  onward = copy (routes.get(receiver) else panic("the receiver has been found"))
  book = devices[receiver].book
  for sender, _ in book {
    invariant every id: DeviceId { routes.has(id) == found.has(id) }
    invariant every id, route in routes { is_route(devices, route, id, image) }
    invariant every id, _ in old routes { routes.has(id) }
    invariant found.size >= old found.size and found[..old found.size] == old found
    invariant every id, _ in book {
      _rest.has(id) or routes.has(id) or not carries(devices, id, receiver, image)
    }

    if routes.has(sender) or not is_open(devices, sender, receiver, image) { continue }
    routes[sender] = [sender] + onward
    found.push(sender)
  }
}

spec fn has_senders_to(
  devices: [Device],
  image: ImageType,
  routes: Map<DeviceId, Route>,
  receiver: DeviceId,
) -> Bool {
  every sender: DeviceId {
    if carries(devices, sender, receiver, image) { routes.has(sender) }
  }
}

spec fn is_exhaustive(devices: [Device], image: ImageType, routes: Map<DeviceId, Route>) -> Bool {
  (every id: DeviceId {
    if stores(devices, id, image) { routes.has(id) }
  }) and every id, _ in routes { has_senders_to(devices, image, routes, id) }
}

proof fn misses_no_route(
  devices: [Device],
  image: ImageType,
  routes: Map<DeviceId, Route>,
  route: [DeviceId],
  from: DeviceId,
) {
  require is_exhaustive(devices, image, routes)
  claim if is_route(devices, route, from, image) { routes.has(from) }

  if route.size > 1 {
    misses_no_route(devices, image, routes, route[1..], route[1])
  }
}

pub fn is_open(devices: [Device], from: DeviceId, to: DeviceId, image: ImageType) -> Bool {
  claim result == carries(devices, from, to, image)

  fault(devices, from, to, image) is none and flows(devices, from, to)
}
