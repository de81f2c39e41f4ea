// Which of the scanners' images reach an archive, and which of them a change would cut off.
import ./devices { Device, DeviceId, ImageType, is_in_service }
import ./routes { can_reach_archive, routes_for }

// One type of image from one scanner. Each feed needs a route of its own.
pub data Feed { scanner: DeviceId, image: ImageType }

// The feeds that reach an archive.
pub fn archived_feeds(devices: [Device]) -> Set<Feed> {
  claim every feed: Feed { result.has(feed) == is_archived(devices, feed) }

  var feeds = Set<Feed>()
  for at, image in ImageType.all {
    invariant every feed: Feed {
      feeds.has(feed) == (Int(feed.image) < at and is_archived(devices, feed))
    }

    routes = routes_for(devices, image)
    for scanner, device in devices {
      invariant every feed: Feed {
        feeds.has(feed)
          == ((Int(feed.image) < at or (feed.image == image and feed.scanner < scanner))
            and is_archived(devices, feed))
      }

      if device.is_a(:scanner) and routes.has(scanner) { feeds.add(Feed { scanner, image }) }
    }
  }

  feeds
}

pub spec fn is_scanner(devices: [Device], id: DeviceId) -> Bool {
  is_in_service(devices, id) and devices[id].profile.kind == :scanner
}

pub spec fn is_archived(devices: [Device], feed: Feed) -> Bool {
  is_scanner(devices, feed.scanner) and can_reach_archive(devices, feed.scanner, feed.image)
}

// Every feed of the scanners in service, whether or not it reaches an archive.
pub fn all_feeds(devices: [Device]) -> List<Feed> {
  claim every feed: Feed { result.has(feed) == is_produced(devices, feed) }

  var feeds = List<Feed>()
  for scanner, device in devices {
    if device.is_a(:scanner) {
      feeds.append(device.profile.image_types.map(image => Feed { scanner, image }))
    }
  }

  feeds
}

pub spec fn is_produced(devices: [Device], feed: Feed) -> Bool {
  is_scanner(devices, feed.scanner) and devices[feed.scanner].profile.image_types.has(feed.image)
}

// The feeds that a change cuts off: they reached an archive before it, are still produced after it,
// and no longer reach one.
pub fn cut_off(before: [Device], after: [Device]) -> List<Feed> {
  claim every feed: Feed { result.has(feed) == is_cut_off(before, after, feed) }

  (were_archived, are_archived) = (archived_feeds(before), archived_feeds(after))
  all_feeds(after).filter(feed => were_archived.has(feed) and not are_archived.has(feed))
}

pub spec fn is_cut_off(before: [Device], after: [Device], feed: Feed) -> Bool {
  is_archived(before, feed) and is_produced(after, feed) and not is_archived(after, feed)
}

// The network as it would be with one device out of service.
pub fn without(devices: [Device], id: DeviceId) -> List<Device> {
  claim result.size == devices.size
  claim every other in 0..devices.size {
    identical(result[other], Device {
      ..devices[other],
      is_retired: other == id or devices[other].is_retired,
    })
  }

  var rest: List<Device> = copy devices
  rest[id].is_retired = true
  rest
}

// The feeds whose every route goes through this device, or ends at it.
pub fn relying_on(devices: [Device], id: DeviceId) -> List<Feed> {
  claim every feed: Feed {
    result.has(feed) == is_cut_off(devices, without(devices, id), feed)
  }

  cut_off(devices, without(devices, id))
}

pub table Reach | label: Str {
  nothing       | "Cut off"
  partly        | "Partly cut off"
  fully         | "Reaches archive"
}

// How many of a scanner's image types are among the feeds that reach an archive.
pub fn reach_of(scanner: DeviceId, images: [ImageType], archived: Set<Feed>) -> Reach {
  claim (result == :nothing) == images.all(image => not archived.has(Feed { scanner, image }))
  claim (result == :fully)
    == (images.size > 0 and images.all(image => archived.has(Feed { scanner, image })))
  claim (result == :partly)
    == (images.any(image => archived.has(Feed { scanner, image }))
      and images.any(image => not archived.has(Feed { scanner, image })))

  if not images.any(image => archived.has(Feed { scanner, image })) { return :nothing }
  if images.all(image => archived.has(Feed { scanner, image })) { :fully } else { :partly }
}

pub data ScannerFeeds { key scanner: DeviceId, images: List<ImageType> }

pub fn by_scanner(feeds: [Feed]) -> List<ScannerFeeds> {
  // A warning names every feed that it's given, and no other.
  claim every feed: Feed {
    feeds.has(feed) == any group in result {
      group.scanner == feed.scanner and group.images.has(feed.image)
    }
  }

  claim result.all_distinct(group => group.scanner)

  var images = Map<DeviceId, List<ImageType>>()
  for at, feed in feeds {
    invariant every seen: Feed {
      feeds[..at].has(seen) == (images.get(seen.scanner) is some(types) and types.has(seen.image))
    }

    images.get_or_insert(feed.scanner, []).push(feed.image)
  }

  images.map((scanner, types) => ScannerFeeds { scanner, images: types })
}
