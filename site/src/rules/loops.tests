import ./devices { Entry, Kind, ids_of }
import ./fixtures { network_of, settings_with, unconnected }
import ./plans { is_ready, remaining_steps }
import ./problems { find_problems }
import ./refusals { Refusal }
import ./register { Register }

type Pick = Int where 0 <= it <= 5
type Marks = List<(Pick, Pick)> where it.size <= 12
type Oddity = retired(Pick) | archive(Pick) | other_types(Pick) | moved(Pick)
type Oddities = List<Oddity> where it.size <= 2

// Six routers, whose only entries are those that are marked as forwarding.
fn marked(marks: [(Pick, Pick)], oddities: [Oddity] = []) -> List<Device> {
  var devices = unconnected(List.filled(6, Kind.router))
  for (from, to) in marks {
    if from != to {
      devices[from].book[to] = Entry { settings: devices[to].profile.settings, forwards: true }
    }
  }

  for oddity in oddities {
    match oddity {
      :retired(id) => devices[id].is_retired = true
      :archive(id) => devices[id].profile.kind = :archive
      :other_types(id) => devices[id].profile.image_types = [:pet]
      :moved(id) => devices[id].profile.settings = settings_with(200 + id)
    }
  }

  devices
}

// A slow, plain model of forwarding as README.md gives it. It tries every way that doesn't repeat a
// router.
fn model_ways(devices: [Device], so_far: [DeviceId], to: DeviceId) -> List<List<DeviceId>> {
  at = so_far[so_far.size - 1]
  if devices[at].is_retired or devices[at].profile.kind != :router { return [] }
  if at == to { return [copy so_far] }

  var ways = List<List<DeviceId>>()
  for next, entry in devices[at].book {
    if entry.forwards and not so_far.has(next) {
      ways.append(model_ways(devices, so_far + [next], to))
    }
  }

  ways
}

fn model_loops(devices: [Device]) -> List<(DeviceId, DeviceId)> {
  var entries = List<(DeviceId, DeviceId)>()
  for owner, device in devices {
    for peer, entry in device.book {
      if entry.forwards and not model_ways(devices, [peer], owner).is_empty() {
        entries.push((owner, peer))
      }
    }
  }

  entries.sorted()
}

test "the loops that are listed are those of a plain model" (marks: Marks, oddities: Oddities) {
  devices = marked(marks, oddities)
  loops = find_problems(devices).filter(problem => problem.trouble == :in_loop)
  expect loops.map(problem => (problem.device, problem.peer)) == model_loops(devices)
}

test "following a replacement never makes a loop where there was none" (marks: Marks) {
  // Each router forwards only to later ones.
  devices = marked(marks.map(((a, b)) => if a < b { (a, b) } else { (b, a) }))
  for outgoing in 0..6 {
    for successor in 0..6 {
      var register = Register(network_of(devices))
      id = register.start_plan(outgoing, :replace(successor), Clock.now()) catch _ { continue }
      loop {
        steps = remaining_steps(register.network.devices, register.plans[id])
        step = steps.first_where(step => is_ready(step, steps)) else break
        register.confirm(id, step, Clock.now())
        expect model_loops(register.network.devices) == []
      }
    }
  }
}

test "a successor is refused just when there's a way by other routers, and a real one is named" (
  marks: Marks,
  oddities: Oddities,
) {
  devices = marked(marks, oddities)
  routers = ids_of(devices, :router)
  for a in routers {
    for b in routers.filter(other => other != a) {
      ways = (model_ways(devices, [a], b) + model_ways(devices, [b], a)).filter(way => way.size > 2)
      var register = Register(network_of(devices))
      _ = register.start_plan(a, :replace(b), Clock.now()) catch Refusal.would_loop(from, via, to) {
        expect ways.has([from] + via + [to])
        continue
      }

      expect ways == []
    }
  }
}

test "a way between two routers that comes back through either isn't a way by others" {
  expect detour(marked([(0, 1), (1, 0), (0, 2), (2, 3), (3, 2)]), 0, 2) is none
  expect detour(marked([(0, 2), (0, 1), (1, 3), (3, 2)]), 0, 2) == [1, 3]
}
