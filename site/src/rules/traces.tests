import ./devices { Kind }
import ./fixtures { connect, connected, settings_with }

fn outcomes(devices: [Device]) -> List<Outcome> {
  Atlas(devices).traces(0).map(trace => trace.outcome)
}

test "image types that take the same route share a trace" {
  devices = connected([:scanner, :router, :archive], [(0, 1), (1, 2)])
  expect Atlas(devices).traces(0) == [Trace { images: [:ct, :mr], outcome: :arrives([0, 1, 2]) }]
}

test "a trace goes as far as the hop that's broken, on each branch" {
  var devices = connected([:scanner, :router, :archive, :archive], [(0, 1), (1, 2), (0, 3)])
  _ = devices[1].book.swap_remove(2)
  devices[3].is_retired = true
  at_scanner = DeadEnd { path: [0], blockage: Blockage { receiver: 3, fault: :retired(3) } }
  at_router = DeadEnd { path: [0, 1], blockage: Blockage { receiver: 2, fault: :no_entry(1, 2) } }
  expect outcomes(devices) == [:stops([at_scanner, at_router])]
}

test "a trace ends where there's nowhere new to go" {
  expect outcomes(connected([:scanner], [])) == [:stops([DeadEnd { path: [0], blockage: none }])]

  circle = connected([:scanner, :router, :router, :router], [(0, 1), (1, 2), (2, 3), (3, 1)])
  expect outcomes(circle) == [:stops([DeadEnd { path: [0, 1, 2, 3], blockage: none }])]
}

type Pick = Int where 0 <= it <= 6
type Damage = stale(Pick, Pick) | missing(Pick, Pick) | no_ct(Pick) | retired(Pick)

fn tangle(links: [(Pick, Pick)], damages: [Damage]) -> List<Device> {
  kinds: List<Kind> = [:scanner, :router, :router, :router, :router, :archive, :archive]
  var devices = connected(kinds, [(0, 1), (1, 2), (2, 3), (3, 5), (4, 6)])
  for (from, to) in links {
    if from != to { connect(edit devices, from, to) }
  }

  for damage in damages {
    match damage {
      :stale(owner, peer) => if edit devices[owner].book.get(peer) is some(entry) {
        entry.settings = settings_with(999)
      }
      :missing(owner, peer) => _ = devices[owner].book.swap_remove(peer)
      :no_ct(id) => devices[max(id, 1)].profile.image_types = [:mr]
      :retired(id) => devices[max(id, 1)].is_retired = true
    }
  }

  devices
}

// A plain model, which shares no code with the rules. Whether one device is set up to send to
// another.
fn model_sends(devices: [Device], from: DeviceId, to: DeviceId) -> Bool {
  (sender, receiver) = (devices[from], devices[to])
  is_listed = sender.book.has(to) or (receiver.book.has(from) and not receiver.is_retired)
  is_listed and match (sender.profile.kind, receiver.profile.kind) {
    (:archive, _) | (_, :scanner) => false
    (:router, :router) => sender.book.get(to)?.forwards == true
    else => true
  }
}

// How many hops it takes scanner 0's CT images to get to each device that they do get to.
fn model_hops(devices: [Device]) -> Map<DeviceId, Int> {
  var hops = Map<DeviceId, Int>()
  hops[0] = 0
  for round in 0..devices.size {
    for from, sender in devices {
      for to, receiver in devices {
        works = not receiver.is_retired
          and receiver.profile.image_types.has(:ct)
          and sender.book.get(to)?.settings == receiver.profile.settings
          and receiver.book.get(from)?.settings == sender.profile.settings
        if hops.get(from) == round
            and not hops.has(to)
            and works
            and model_sends(devices, from, to) {
          hops[to] = round + 1
        }
      }
    }
  }

  hops
}

test "a path is the shortest, and where there's none, every break is shown once" (
  links: List<(Pick, Pick)>,
  damages: List<Damage>,
) {
  devices = tangle(links, damages)
  hops = model_hops(devices)
  trace = Atlas(devices).traces(0).first_where(it => it.images.has(:ct)) else panic("it makes CT")
  match trace.outcome {
    :arrives(route) =>
      expect route.size - 1 == [5, 6].filter_map(archive => hops.get(archive)).min()
    :stops(ends) => {
      for from, _ in hops {
        for to in 0..devices.size {
          shown = ends.count(end => end.path.last() == from and end.blockage?.receiver == to)
          if not hops.has(to) { expect shown == Int(model_sends(devices, from, to)) }
        }
      }

      // A chain ends with no device to blame only where the images have nowhere new to go.
      for end in ends {
        if end.blockage is not none { continue }
        for to in 0..devices.size {
          expect hops.has(to) or not model_sends(devices, end.path[end.path.size - 1], to)
        }
      }
    }
  }
}
