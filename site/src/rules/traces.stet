// Follows a scanner's images as far as they get, to show where a path breaks and why.
import ./connections { Fault, fault, flows, is_downstream, is_peer, is_to_blame }
import ./devices { Device, DeviceId, ImageType }
import ./routes { Route, can_reach_archive, carries, is_route, routes_for }

pub data Blockage { receiver: DeviceId, fault: Fault }

// Images get to the end of `path`. With no blockage, that device has nowhere new to send them.
pub data DeadEnd { path: List<DeviceId>, blockage: Blockage? }

pub type Outcome = arrives(Route) | stops(List<DeadEnd>)

// Image types that fare alike share one trace.
pub data Trace { images: List<ImageType>, outcome: Outcome }

// Every device's routes, which are found once and then serve for all the traces.
// It keeps the devices that they were found for, so it can't be asked about any others.
pub type Atlas { devices: List<Device>, routes: List<Map<DeviceId, Route>> }
  claim @routes.size == ImageType.all.size
  claim every image: ImageType { charts(@routes[Int(image)], @devices, image) }

spec fn charts(routes: Map<DeviceId, Route>, devices: [Device], image: ImageType) -> Bool {
  (every id, route in routes { is_route(devices, route, id, image) })
    and every id: DeviceId { routes.has(id) == can_reach_archive(devices, id, image) }
}

pub fn Atlas.new(devices: [Device]) -> Atlas {
  claim identical(result.devices[..], devices)

  Atlas { devices, routes: ImageType.all.map(image => routes_for(devices, image)) }
}

pub fn Atlas.traces(self, scanner: DeviceId) -> List<Trace> {
  // Each of the scanner's image types is in just one trace, and no other type is in any.
  claim every image: ImageType {
    result.sum(trace => trace.images.count_of(image))
      == @devices[scanner].profile.image_types.count_of(image)
  }

  claim every trace in result {
    every image in trace.images { is_true_outcome(@devices, scanner, image, trace.outcome) }
  }

  var traces = List<Trace>()
  images = @devices[scanner].profile.image_types
  for done, image in images {
    invariant every seen: ImageType {
      traces.sum(trace => trace.images.count_of(seen)) == images[..done].count_of(seen)
    }

    invariant every trace in traces {
      every seen in trace.images { is_true_outcome(@devices, scanner, seen, trace.outcome) }
    }

    outcome = @outcome(scanner, image)
    match traces.find_where(trace => trace.outcome == outcome) {
      some(at) => traces[at].images.push(image)
      none => traces.push(Trace { images: [image], outcome })
    }
  }

  traces
}

fn Atlas.outcome(self, scanner: DeviceId, image: ImageType) -> Outcome {
  claim is_true_outcome(@devices, scanner, image, result)

  match @routes[Int(image)].get(scanner) {
    some(route) => :arrives(route)
    none => :stops(dead_ends(@devices, scanner, image))
  }
}

// A path is drawn to an archive only if it works. Otherwise there's none, and a break is shown.
spec fn is_true_outcome(
  devices: [Device],
  scanner: DeviceId,
  image: ImageType,
  outcome: Outcome,
) -> Bool {
  match outcome {
    :arrives(route) => is_route(devices, route, scanner, image)
    :stops(ends) => not can_reach_archive(devices, scanner, image)
      and ends.size > 0
      and every end in ends { is_dead_end(devices, scanner, image, end) }
  }
}

// The images do get as far as is shown, and the reason that they get no further is so.
spec fn is_dead_end(devices: [Device], scanner: DeviceId, image: ImageType, end: DeadEnd) -> Bool {
  is_traveled(devices, scanner, image, end.path) and match end.blockage {
    none => true
    some(blockage) => is_meant_for(devices, end.path[end.path.size - 1], blockage.receiver)
      and is_to_blame(
        devices,
        end.path[end.path.size - 1],
        blockage.receiver,
        image,
        blockage.fault,
      )
  }
}

spec fn is_traveled(
  devices: [Device],
  scanner: DeviceId,
  image: ImageType,
  path: [DeviceId],
) -> Bool {
  path.size > 0
    and path[0] == scanner
    and every hop in 1..path.size { carries(devices, path[hop - 1], path[hop], image) }
}

fn dead_ends(devices: [Device], scanner: DeviceId, image: ImageType) -> List<DeadEnd> {
  claim result.size > 0
  claim every end in result { is_dead_end(devices, scanner, image, end) }

  var ends = List<DeadEnd>(), reached = Set.of([scanner]), paths = Deque<List<DeviceId>>()
  paths.push_back([scanner])
  while paths.pop_front() is some(path) {
    invariant ends.size > 0 or paths.size > 0
    invariant every end in ends { is_dead_end(devices, scanner, image, end) }
    invariant every waiting in paths { is_traveled(devices, scanner, image, waiting) }

    sender = path[path.size - 1]
    receivers = receivers_of(devices, sender).filter(id => not reached.has(id))
    if receivers.is_empty() { ends.push(DeadEnd { path, blockage: none }) }
    for at, receiver in receivers {
      invariant ends.size > 0 or paths.size > 0 or (at == 0 and receivers.size > 0)
      invariant every end in ends { is_dead_end(devices, scanner, image, end) }
      invariant every waiting in paths { is_traveled(devices, scanner, image, waiting) }

      if fault(devices, sender, receiver, image) is some(found) {
        ends.push(DeadEnd { path, blockage: Blockage { receiver, fault: found } })
      } else {
        reached.add(receiver)
        paths.push_back(path + [receiver])
      }
    }
  }

  ends
}

// The devices that `sender` is meant to send to, going by either end's address book.
pub fn receivers_of(devices: [Device], sender: DeviceId) -> List<DeviceId> {
  claim every id: DeviceId { result.has(id) == is_meant_for(devices, sender, id) }

  var receivers = List<DeviceId>()
  for id, device in devices {
    invariant every seen: DeviceId {
      receivers.has(seen) == (seen < id and is_meant_for(devices, sender, seen))
    }

    is_linked = devices[sender].book.has(id) or (device.book.has(sender) and not device.is_retired)
    if is_linked and flows(devices, sender, id) { receivers.push(id) }
  }

  receivers
}

spec fn is_meant_for(devices: [Device], sender: DeviceId, id: DeviceId) -> Bool {
  is_downstream(devices, sender, id)
    and (devices[sender].book.has(id) or is_peer(devices, sender, id))
}
