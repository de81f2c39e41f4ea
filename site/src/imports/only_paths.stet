// Finds which of a sheet's retirements to blame, when together they'd take a scanner's only path.
import ../rules/devices { Device, DeviceId }
import ../rules/feeds { Feed, archived_feeds }
import ../rules/mending { archives_what_could_be, mended }
import ../rules/reliance { Reliance, by_present_state, is_true_now }
import ../rules/retirements { all_but_retirements, losses_to_leavers }
import ../rules/routes { is_open }

// Each device that can't be retired, with the feeds that it would help to cut off.
pub fn refused_retirements(before: [Device], after: [Device]) -> Map<DeviceId, Reliance> {
  claim every _, reliance in result { is_true_now(before, reliance) }

  var refused = Map<DeviceId, Reliance>()
  lost = losses_to_leavers(before, after)
  if lost.is_empty() { return refused }

  (rest, trial) = (all_but_retirements(before, after), mended(before))
  blamed = Set.of(
    blame(before, after, lost.cut_off)
      + blame(rest, after, lost.cut_off)
      + blame(trial, after, lost.stranded)
      + blame(mended(rest), after, lost.stranded)
  )
  (archived, mendable) = (archived_feeds(before), archived_feeds(trial))
  proof archives_what_could_be(trial, before)
  all_lost = lost.feeds()
  for id in 0..before.size {
    invariant every _, reliance in refused { is_true_now(before, reliance) }

    feeds = all_lost.filter(feed => blamed.has((feed, id)))
    if feeds.is_empty() { continue }
    refused[id] = by_present_state(
      feeds,
      Set.of(feeds.filter(feed => archived.has(feed) and goes_through(before, feed, id))),
      Set.of(feeds.filter(feed => mendable.has(feed) and goes_through(trial, feed, id))),
      :of_sheet,
    )
  }

  refused
}

fn blame(devices: [Device], after: [Device], feeds: [Feed]) -> List<(Feed, DeviceId)> {
  feeds.flat_map(feed => culprits(devices, after, feed).map(id => (feed, id)))
}

// Takes out one group of leavers after another that would cut the feed off, until the rest can go.
// A group has no member to spare, so a retirement that makes no difference isn't blamed.
fn culprits(devices: [Device], after: [Device], feed: Feed) -> List<DeviceId> {
  var found = List<DeviceId>()
  if devices.get(feed.scanner)?.is_a(:scanner) != true or not arrives(devices, feed, []) {
    return found
  }

  var leavers = reached(devices, feed, []).filter(id => after[id].is_retired).sorted()
  while not arrives(devices, feed, leavers) {
    var group = copy leavers
    for id in leavers {
      others = group.filter(other => other != id)
      if not arrives(devices, feed, others) { group = others }
    }

    leavers.retain(id => not group.has(id))
    found.append(group)
  }

  found
}

// Whether the feed gets to that device, and is stored there or goes on to an archive.
fn goes_through(devices: [Device], feed: Feed, id: DeviceId) -> Bool {
  reached(devices, feed, []).has(id)
    and (devices[id].is_a(:archive) or arrives(devices, Feed { ..feed, scanner: id }, []))
}

fn arrives(devices: [Device], feed: Feed, avoided: [DeviceId]) -> Bool {
  reached(devices, feed, avoided).any(id => devices[id].is_a(:archive))
}

fn reached(devices: [Device], feed: Feed, avoided: [DeviceId]) -> List<DeviceId> {
  var found = Set<DeviceId>(), senders: List<DeviceId> = [feed.scanner]
  while senders.pop() is some(sender) {
    for receiver, _ in devices[sender].book {
      if devices[receiver].is_a(:scanner) or found.has(receiver) or avoided.has(receiver) {
        continue
      }

      if not is_open(devices, sender, receiver, feed.image) { continue }
      found.add(receiver)
      if devices[receiver].is_a(:router) { senders.push(receiver) }
    }
  }

  found.keys()
}
