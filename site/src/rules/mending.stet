// Paths that work, or that would once their stale and one-sided entries were mended.
import ./connections { is_downstream, is_peer }
import ./devices { Device, DeviceId, ImageType, is_in_service }
import ./feeds { Feed, is_produced, is_scanner }
import ./routes { Route, stores }

// It's enough that one end has an entry for the other, whatever settings it gives.
pub spec fn could_carry(devices: [Device], from: DeviceId, to: DeviceId, image: ImageType) -> Bool {
  is_in_service(devices, from)
    and is_peer(devices, from, to)
    and devices[from].profile.image_types.has(image)
    and devices[to].profile.image_types.has(image)
    and is_downstream(devices, from, to)
}

spec fn could_be_route(devices: [Device], route: [DeviceId], feed: Feed) -> Bool {
  route.size > 0
    and route[0] == feed.scanner
    and stores(devices, route[route.size - 1], feed.image)
    and every hop in 1..route.size { could_carry(devices, route[hop - 1], route[hop], feed.image) }
}

pub spec fn could_be_archived(devices: [Device], feed: Feed) -> Bool {
  is_scanner(devices, feed.scanner) and any route: Route { could_be_route(devices, route, feed) }
}

// A change has left a feed with no path that mending could put right.
pub spec fn is_stranded(before: [Device], after: [Device], feed: Feed) -> Bool {
  could_be_archived(before, feed) and is_produced(after, feed) and not could_be_archived(after, feed)
}

pub spec fn strands_nothing(before: [Device], after: [Device]) -> Bool {
  every feed: Feed { not is_stranded(before, after, feed) }
}
