// Follows a scanner's images as far as they get, to show where a path breaks and why.
import ./connections { Fault, fault, flows }
import ./devices { Device, DeviceId, ImageType }
import ./routes { Route, routes_for }

pub data Blockage { receiver: DeviceId, fault: Fault }

// Images get to the end of `path`. With no blockage, that device has nowhere new to send them.
pub data DeadEnd { path: List<DeviceId>, blockage: Blockage? }

pub type Outcome = arrives(Route) | stops(List<DeadEnd>)

// Image types that fare alike share one trace.
pub data Trace { images: List<ImageType>, outcome: Outcome }

// Every device's routes, which are found once and then serve for all the traces.
pub type Atlas { routes: List<Map<DeviceId, Route>> }

pub fn Atlas.new(devices: [Device]) -> Atlas {
  Atlas { routes: ImageType.all.map(image => routes_for(devices, image)) }
}

pub fn Atlas.traces(self, devices: [Device], scanner: DeviceId) -> List<Trace> {
  var traces = List<Trace>()
  for image in devices[scanner].profile.image_types {
    outcome: Outcome = match @routes[Int(image)].get(scanner) {
      some(route) => :arrives(route)
      none => :stops(dead_ends(devices, scanner, image))
    }

    match traces.find_where(trace => trace.outcome == outcome) {
      some(at) => traces[at].images.push(image)
      none => traces.push(Trace { images: [image], outcome })
    }
  }

  traces
}

fn dead_ends(devices: [Device], scanner: DeviceId, image: ImageType) -> List<DeadEnd> {
  var ends = List<DeadEnd>(), reached = Set.of([scanner]), paths = Deque<List<DeviceId>>()
  paths.push_back([scanner])
  while paths.pop_front() is some(path) {
    sender = path[path.size - 1]
    receivers = receivers_of(devices, sender).filter(id => not reached.has(id))
    if receivers.is_empty() { ends.push(DeadEnd { path, blockage: none }) }
    for receiver in receivers {
      if fault(devices, sender, receiver, image) is some(found) {
        ends.push(DeadEnd { path, blockage: Blockage { receiver, fault: found } })
      } else {
        reached.add(receiver)
        paths.push_back(path + [receiver])
      }
    }
  }

  ends
}

// The devices that `sender` is meant to send to, going by either end's address book.
pub fn receivers_of(devices: [Device], sender: DeviceId) -> List<DeviceId> {
  var receivers = List<DeviceId>()
  for id, device in devices {
    is_linked = devices[sender].book.has(id) or (device.book.has(sender) and not device.is_retired)
    if is_linked and flows(devices, sender, id) { receivers.push(id) }
  }

  receivers
}
