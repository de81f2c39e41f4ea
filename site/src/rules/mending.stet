// Paths that work, or that would once their stale and one-sided entries were mended.
import ./connections { is_downstream, is_forwarding, is_peer, peers_of }
import ./devices { Device, DeviceId, Entry, ImageType, is_in_service }
import ./feeds { Feed, cut_off, is_archived, is_produced, is_scanner }
import ./routes { Route, carries, is_route, stores }

// It's enough that one end has an entry for the other, whatever settings it gives.
pub spec fn could_carry(devices: [Device], from: DeviceId, to: DeviceId, image: ImageType) -> Bool {
  is_in_service(devices, from)
    and is_peer(devices, from, to)
    and devices[from].profile.image_types.has(image)
    and devices[to].profile.image_types.has(image)
    and is_downstream(devices, from, to)
}

pub spec fn could_be_route(
  devices: [Device],
  route: [DeviceId],
  from: DeviceId,
  image: ImageType,
) -> Bool {
  route.size > 0
    and route[0] == from
    and stores(devices, route[route.size - 1], image)
    and every hop in 1..route.size { could_carry(devices, route[hop - 1], route[hop], image) }
}

pub spec fn could_be_archived(devices: [Device], feed: Feed) -> Bool {
  is_scanner(devices, feed.scanner)
    and any route: Route { could_be_route(devices, route, feed.scanner, feed.image) }
}

// A change has left a feed with no path that mending could put right.
pub spec fn is_stranded(before: [Device], after: [Device], feed: Feed) -> Bool {
  could_be_archived(before, feed)
    and is_produced(after, feed)
    and not could_be_archived(after, feed)
}

pub spec fn strands_nothing(before: [Device], after: [Device]) -> Bool {
  every feed: Feed { not is_stranded(before, after, feed) }
}

pub fn stranded(before: [Device], after: [Device]) -> List<Feed> {
  claim every feed: Feed { result.has(feed) == is_stranded(before, after, feed) }

  (was, now) = (mended(before), mended(after))
  proof archives_what_could_be(was, before)
  proof archives_what_could_be(now, after)
  cut_off(was, now)
}

// The devices as they would be with every stale and one-sided entry mended. An entry that has to be
// added doesn't forward, since nothing says that it did.
pub fn mended(devices: [Device]) -> List<Device> {
  claim result.size == devices.size
  claim every id in 0..devices.size { is_mended(devices, id, result[id]) }

  List.filled_by(devices.size, id => with_right_entries(devices, id))
}

fn with_right_entries(devices: [Device], id: DeviceId) -> Device {
  claim is_mended(devices, id, result)

  var book = copy devices[id].book
  peers = peers_of(devices, id)
  for at, peer in peers {
    invariant every other: DeviceId {
      book.get(other)
        == if peers[..at].has(other) {
          right_entry(devices, id, other)
        } else {
          devices[id].book.get(other)
        }
    }

    book[peer] = Entry {
      settings: devices[peer].profile.settings,
      forwards: devices[id].forwards_to(peer),
    }
  }

  Device { ..devices[id], book }
}

spec fn is_mended(devices: [Device], id: DeviceId, device: Device) -> Bool {
  identical(device, Device { ..devices[id], book: device.book }) and every peer: DeviceId {
    device.book.get(peer)
      == if is_peer(devices, id, peer) {
        right_entry(devices, id, peer)
      } else {
        devices[id].book.get(peer)
      }
  }
}

spec fn right_entry(devices: [Device], id: DeviceId, peer: DeviceId) -> Entry? {
  Entry {
    settings: try devices.get(peer)?.profile.settings,
    forwards: is_forwarding(devices, id, peer),
  }
}

// If just the connections work in `trial` that could in `devices`, the same goes for whole paths.
pub proof fn archives_what_could_be(trial: [Device], devices: [Device]) {
  require trial.size == devices.size and every id in 0..devices.size {
    trial[id].profile == devices[id].profile and trial[id].is_retired == devices[id].is_retired
  }

  require every from: DeviceId {
    every to: DeviceId {
      every image: ImageType {
        carries(trial, from, to, image) == could_carry(devices, from, to, image)
      }
    }
  }

  claim every feed: Feed { is_archived(trial, feed) == could_be_archived(devices, feed) }

  prove every feed: Feed {
    every route: Route {
      is_route(trial, route, feed.scanner, feed.image)
        == could_be_route(devices, route, feed.scanner, feed.image)
    }
  }
}
