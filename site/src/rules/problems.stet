// Finds the entries that don't match the devices that they're about.
import ./connections { is_forwarding, is_working }
import ./devices { Device, DeviceId, Entry, ImageType, is_in_service, shared_image_types }
import ./harmless_steps { harmless_step_cuts_off_nothing }
import ./loops { is_in_loop, looping_to }
import ./network { Change, Step, cuts_off_nothing, is_applied }
import ./plans { Plan, due_step_leaves_the_rest, is_due, is_left, is_ready, remaining_steps }

pub table Trouble | label: Str {
  stale           | "Stale"
  one_sided       | "One-sided"
  no_shared_type  | "No shared type"
  same_address    | "Same address"
  leftover        | "Leftover"
  in_loop         | "Loop"
}

// Where an entry is wrong or missing, `device` is the one whose address book has to be edited.
pub data Problem { trouble: Trouble, device: DeviceId, peer: DeviceId }

pub fn Problem.is_between(self, a: DeviceId, b: DeviceId) -> Bool {
  (@device, @peer) == (a, b) or (@device, @peer) == (b, a)
}

pub spec fn is_real(devices: [Device], problem: Problem) -> Bool {
  is_mismatch(devices, problem) or is_loop(devices, problem)
}

spec fn is_loop(devices: [Device], problem: Problem) -> Bool {
  problem.trouble == :in_loop and is_in_loop(devices, problem.device, problem.peer)
}

// A problem that can be seen from its two devices alone.
spec fn is_mismatch(devices: [Device], problem: Problem) -> Bool {
  (id, peer) = (problem.device, problem.peer)
  is_in_service(devices, id)
    and 0 <= peer < devices.size
    and peer != id
    and is_trouble(problem.trouble, id, devices[id], peer, devices[peer])
}

spec fn is_trouble(
  trouble: Trouble,
  id: DeviceId,
  device: Device,
  peer_id: DeviceId,
  peer: Device,
) -> Bool {
  (lists, is_listed) = (device.book.has(peer_id), peer.book.has(id))
  match trouble {
    :leftover => peer.is_retired and lists
    _ if peer.is_retired => false
    :stale => lists and device.book.get(peer_id)?.settings != peer.profile.settings
    :one_sided => is_listed and not lists
    :no_shared_type => id < peer_id and lists and is_listed and every image: ImageType {
      not (device.profile.image_types.has(image) and peer.profile.image_types.has(image))
    }
    :same_address => id < peer_id
      and device.profile.settings.host == peer.profile.settings.host
      and device.profile.settings.port == peer.profile.settings.port
    :in_loop => false
  }
}

// Every problem that's between two devices: the mismatches and then the loops, each device by
// device. The Problems screen also lists what `find_unknown_entries` gives.
pub fn find_problems(devices: [Device]) -> List<Problem> {
  claim every problem: Problem { result.has(problem) == is_real(devices, problem) }
  claim result.all_distinct(problem => problem)

  find_mismatches(devices) + find_loops(devices)
}

fn find_loops(devices: [Device]) -> List<Problem> {
  claim every problem: Problem { result.has(problem) == is_loop(devices, problem) }
  claim result.all_distinct(problem => problem)

  var loops = Set<Problem>()
  for peer in 0..devices.size {
    invariant every problem: Problem {
      loops.has(problem) == (problem.peer < peer and is_loop(devices, problem))
    }

    for device in looping_to(devices, peer) {
      loops.add(Problem { trouble: :in_loop, device, peer })
    }
  }

  loops.keys().sorted_by(problem => problem.device)
}

fn find_mismatches(devices: [Device]) -> List<Problem> {
  claim every problem: Problem { result.has(problem) == is_mismatch(devices, problem) }
  claim result.all_distinct(problem => problem)

  var problems = List<Problem>()
  for id, device in devices {
    invariant problems.all_distinct(problem => problem)
    invariant every problem: Problem {
      problems.has(problem) == (problem.device < id and is_mismatch(devices, problem))
    }

    if device.is_retired { continue }
    for peer_id, peer in devices {
      invariant problems.all_distinct(problem => problem)
      invariant every problem: Problem {
        problems.has(problem)
          == ((problem.device < id or (problem.device == id and problem.peer < peer_id))
            and is_mismatch(devices, problem))
      }

      if peer_id == id { continue }
      if entry_trouble(id, device, peer_id, peer) is some(trouble) {
        problems.push(Problem { trouble, device: id, peer: peer_id })
      }

      if id < peer_id and not peer.is_retired {
        if lacks_shared_type(id, device, peer_id, peer) {
          problems.push(Problem { trouble: :no_shared_type, device: id, peer: peer_id })
        }

        if device.profile.settings.shares_address_with(peer.profile.settings) {
          problems.push(Problem { trouble: :same_address, device: id, peer: peer_id })
        }
      }
    }
  }

  problems
}

// What's wrong with the entry that a device has, or ought to have, for its peer.
pub fn entry_trouble(id: DeviceId, device: Device, peer_id: DeviceId, peer: Device) -> Trouble? {
  match device.book.get(peer_id) {
    some(_) if peer.is_retired => Trouble.leftover
    some(entry) if entry.settings != peer.profile.settings => Trouble.stale
    none if peer.book.has(id) and not peer.is_retired => Trouble.one_sided
    else => none
  }
}

fn lacks_shared_type(id: DeviceId, device: Device, peer_id: DeviceId, peer: Device) -> Bool {
  device.book.has(peer_id) and peer.book.has(id) and shared_image_types(device, peer).is_empty()
}

// A clean report can be trusted: every entry for a device is then half of a connection that works.
pub proof fn no_problems_means_working(devices: [Device], id: DeviceId, peer: DeviceId) {
  require every problem: Problem { not is_real(devices, problem) }
  require is_in_service(devices, id) and 0 <= peer < devices.size and peer != id
  require devices[id].book.has(peer)
  claim any image: ImageType { is_working(devices, id, peer, image) }

  prove every trouble: Trouble {
    not is_real(devices, Problem { trouble, device: id, peer })
      and not is_real(devices, Problem { trouble, device: peer, peer: id })
  }
}

// The edit that mends a problem, if a single entry is to blame.
pub fn remedy(devices: [Device], problem: Problem) -> Step? {
  claim (result is none) == (problem.trouble is :no_shared_type | :same_address | :in_loop)

  forwards = devices[problem.device].forwards_to(problem.peer)
  correct = Entry { settings: devices[problem.peer].profile.settings, forwards }
  change: Change = match problem.trouble {
    :stale | :one_sided => :write_entry(problem.peer, correct)
    :leftover => :erase_entry(problem.peer)
    :no_shared_type | :same_address | :in_loop => return none
  }

  Step { device: problem.device, change }
}

// A suggested fix mends its problem and cuts no scanner off. A mended entry forwards as it did.
pub proof fn remedy_mends(before: [Device], after: [Device], problem: Problem, step: Step) {
  require is_real(before, problem) and remedy(before, problem) == step
  require is_applied(before, after, step)
  claim not is_real(after, problem) and cuts_off_nothing(before, after)
  claim if problem.trouble is :stale | :one_sided {
    after[problem.device].book.get(problem.peer)?.settings == after[problem.peer].profile.settings
      and is_forwarding(after, problem.device, problem.peer)
        == is_forwarding(before, problem.device, problem.peer)
  }

  harmless_step_cuts_off_nothing(before, after, step)
}

// Whether a checklist has this edit, and it isn't its turn. Until a successor is connected, the
// entries for the old device are what says where it has to be.
pub fn is_held_back(devices: [Device], plan: Plan, step: Step) -> Bool {
  claim result
    == (plan.state == :open and is_left(devices, plan, step) and not is_due(devices, plan, step))

  if plan.state != :open { return false }

  remaining = remaining_steps(devices, plan)
  remaining.has(step) and not is_ready(step, remaining)
}

// A fix that isn't held back takes no other edit off a checklist that can go on, and changes none.
pub proof fn remedy_spares_checklist(
  before: [Device],
  after: [Device],
  problem: Problem,
  step: Step,
  plan: Plan,
) {
  require is_real(before, problem) and remedy(before, problem) == step
  require is_applied(before, after, step) and not is_held_back(before, plan, step)
  require plan.state == :open and is_in_service(before, plan.survivor())
  require plan.goal != :replace(plan.device)
  require 0 <= plan.device < before.size and not before[plan.device].book.has(plan.device)
  claim every other: Step {
    if other != step and is_left(before, plan, other) { is_left(after, plan, other) }
  }

  if is_due(before, plan, step) { due_step_leaves_the_rest(before, after, plan, step) }
}
