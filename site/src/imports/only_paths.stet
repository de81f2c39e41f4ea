// Finds which of a sheet's retirements to blame, when together they'd take a scanner's only path.
import ../rules/devices { Device, DeviceId, ImageType }
import ../rules/feeds { Feed, archived_feeds }
import ../rules/mending { archives_what_could_be, mended }
import ../rules/reliance { Losses, Reliance, by_present_state, is_true_now }
import ../rules/retirements { all_but_retirements, losses_to_leavers }
import ../rules/routes { is_open }

// Each device that can't be retired, with the feeds that it would help to cut off.
pub fn refused_retirements(before: [Device], after: [Device]) -> Map<DeviceId, Reliance> {
  claim every _, reliance in result { is_true_now(before, reliance) }

  var refused = Map<DeviceId, Reliance>()
  lost = losses_to_leavers(before, after)
  if lost.is_empty() { return refused }

  trial = mended(before)
  blamed = blame(before, trial, after, lost)
  (archived, mendable) = (archived_feeds(before), archived_feeds(trial))
  proof archives_what_could_be(trial, before)
  all_lost = lost.feeds()
  for id in 0..before.size {
    invariant every _, reliance in refused { is_true_now(before, reliance) }

    feeds = all_lost.filter(feed => blamed.has((feed, id)))
    if feeds.is_empty() { continue }
    refused[id] = by_present_state(
      feeds,
      Set.of(feeds.filter(feed => archived.has(feed) and goes_through(before, feed, id))),
      Set.of(feeds.filter(feed => mendable.has(feed) and goes_through(trial, feed, id))),
      :of_sheet,
    )
  }

  refused
}

// Rule 3 judges the retirements as if they came before the sheet's other changes, and again as if
// they came after, and each order may be down to different leavers. A path that needs mending can
// be followed only in the mended network, which `trial` is for the first order.
fn blame(
  before: [Device],
  trial: [Device],
  after: [Device],
  lost: Losses,
) -> Set<(Feed, DeviceId)> {
  rest = all_but_retirements(before, after)
  if_first = culprits_in(before, after, lost.cut_off) + culprits_in(trial, after, lost.stranded)
  if_last = culprits_in(rest, after, lost.cut_off) + culprits_in(mended(rest), after, lost.stranded)
  Set.of(if_first + if_last)
}

fn culprits_in(devices: [Device], after: [Device], feeds: [Feed]) -> List<(Feed, DeviceId)> {
  feeds.flat_map(feed => culprits(devices, after, feed).map(id => (feed, id)))
}

// Takes out one group of leavers after another that would cut the feed off, until the rest can go.
// A group has no member to spare, so a retirement that makes no difference isn't blamed.
fn culprits(devices: [Device], after: [Device], feed: Feed) -> List<DeviceId> {
  (scanner, image) = (feed.scanner, feed.image)
  var found = List<DeviceId>()
  if devices.get(scanner)?.is_a(:scanner) != true or not arrives(devices, scanner, image) {
    return found
  }

  var leavers = reached(devices, scanner, image).filter(id => after[id].is_retired).sorted()
  while not arrives(devices, scanner, image, avoided: leavers) {
    var group = copy leavers
    for id in leavers {
      others = group.filter(other => other != id)
      if not arrives(devices, scanner, image, avoided: others) { group = others }
    }

    leavers.retain(id => not group.has(id))
    found.append(group)
  }

  found
}

// Whether the feed gets to that device, and is stored there or goes on to an archive.
fn goes_through(devices: [Device], feed: Feed, id: DeviceId) -> Bool {
  reached(devices, feed.scanner, feed.image).has(id)
    and (devices[id].is_a(:archive) or arrives(devices, id, feed.image))
}

fn arrives(devices: [Device], from: DeviceId, image: ImageType, avoided: [DeviceId] = []) -> Bool {
  reached(devices, from, image, avoided: avoided).any(id => devices[id].is_a(:archive))
}

// The routers and archives that a scanner or a router gets these images to.
fn reached(
  devices: [Device],
  from: DeviceId,
  image: ImageType,
  avoided: [DeviceId] = [],
) -> List<DeviceId> {
  var found = Set<DeviceId>(), senders: List<DeviceId> = [from]
  while senders.pop() is some(sender) {
    for receiver, _ in devices[sender].book {
      if devices[receiver].is_a(:scanner) or found.has(receiver) or avoided.has(receiver) {
        continue
      }

      if not is_open(devices, sender, receiver, image) { continue }
      found.add(receiver)
      if devices[receiver].is_a(:router) { senders.push(receiver) }
    }
  }

  found.keys()
}
