// The checklist for moving or replacing a device. What's left to do is worked out from the register
// each time, so a device that's connected halfway through a plan can't be missed.
import json { Json }
import ./connections { is_forwarding }
import ./devices { Device, DeviceId, Entry, is_free_for, is_in_service }
import ./harmless_steps { is_harmless }
import ./holds { leaves_unknown_entry }
import ./network { Change, Step, can_spare, is_applied }
import ./replacement {
  is_replaced, is_replacement_step, replacement_step_leaves_the_rest, replacement_steps,
}
import ./settings { Settings }

pub type Goal = move(Settings) | replace(successor: DeviceId)
pub type PlanState = open | finished | canceled

pub data Confirmation { step: Step, at: Moment }

pub data Plan {
  device: DeviceId,
  goal: Goal,
  started: Moment,
  confirmed: List<Confirmation> = [],
  state: PlanState = :open,
}

pub Plan is Json

// The device that carries on once the plan is done.
pub fn Plan.survivor(self) -> DeviceId {
  claim if @goal is :move(_) { result == @device } else { @goal == :replace(result) }

  match @goal {
    :move(_) => @device
    :replace(successor) => successor
  }
}

pub fn Plan.involves(self, id: DeviceId) -> Bool { id == @device or id == @survivor() }

pub fn Plan.is_bound_for(self, address: Settings) -> Bool {
  @state == :open and @goal is :move(settings) and settings.shares_address_with(address)
}

// A step waits for those of earlier stages. So a successor is connected before the old device is
// retired, and the old entries are erased last.
pub table stage(change: Change) -> Int {
  :readdress(_)      => 0
  :write_entry(_, _) => 1
  :retire            => 2
  :erase_entry(_)    => 3
}

pub fn is_ready(step: Step, remaining: [Step]) -> Bool {
  remaining.has(step) and remaining.all(other => stage(other.change) >= stage(step.change))
}

// The order of the work, for the claims to rest on. It shares nothing with `stage`.
pub spec fn must_follow(later: Change, earlier: Change) -> Bool {
  match later {
    :readdress(_) => false
    :write_entry(_, _) => earlier is :readdress(_)
    :retire => earlier is :readdress(_) | :write_entry(_, _)
    :erase_entry(_) => earlier is not :erase_entry(_)
  }
}

// The step is left, and its turn has come.
pub spec fn is_due(devices: [Device], plan: Plan, step: Step) -> Bool {
  is_left(devices, plan, step) and every other: Step {
    not (is_left(devices, plan, other) and must_follow(step.change, other.change))
  }
}

// Just when a confirmation is accepted, and so just when the checklist may offer one.
pub spec fn is_confirmable(devices: [Device], plan: Plan, step: Step) -> Bool {
  plan.state == :open
    and is_in_service(devices, plan.survivor())
    and is_due(devices, plan, step)
    and not leaves_unknown_entry(devices, step)
    and match step.change {
      :readdress(settings) => is_free_for(devices, step.device, settings)
      :retire => can_spare(devices, step.device)
      :write_entry(_, _) | :erase_entry(_) => true
    }
}

// Whether a step is one of those that a plan has left.
pub spec fn is_left(devices: [Device], plan: Plan, step: Step) -> Bool {
  match plan.goal {
    :move(settings) => is_move_step(devices, plan.device, settings, step)
    :replace(successor) => is_replacement_step(devices, plan.device, successor, step)
  }
}

// A move changes settings that are out of date, and leaves each entry's forwarding as it is.
spec fn is_move_step(devices: [Device], mover: DeviceId, settings: Settings, step: Step) -> Bool {
  is_in_service(devices, step.device) and match step.change {
    :readdress(given) =>
      step.device == mover and given == settings and devices[mover].profile.settings != settings
    :write_entry(peer, entry) => peer == mover
      and devices[step.device].book.get(mover) is some(present)
      and present.settings != settings
      and entry.settings == settings
      and entry.forwards == present.forwards
    :erase_entry(_) | :retire => false
  }
}

pub fn remaining_steps(devices: [Device], plan: Plan) -> List<Step> {
  claim every step: Step { result.has(step) == is_left(devices, plan, step) }
  claim result.all_distinct(step => step)
  claim if result.is_empty() and is_in_service(devices, plan.survivor()) {
    is_achieved(devices, plan)
  }

  match plan.goal {
    :move(settings) => move_steps(devices, plan.device, settings)
    :replace(successor) => replacement_steps(devices, plan.device, successor)
  }
}

// The entry is marked as forwarding to or from a router that's being replaced, and the edit that
// puts the successor in its place is still to be made.
pub spec fn awaits_takeover(
  devices: [Device],
  plan: Plan,
  owner: DeviceId,
  peer: DeviceId,
) -> Bool {
  :replace(successor) = plan.goal else return false
  plan.state == :open
    and owner != peer
    and devices.get(owner)?.profile.kind == :router
    and devices.get(peer)?.profile.kind == :router
    and is_forwarding(devices, owner, peer)
    and any step: Step {
      is_left(devices, plan, step)
        and step.change is :write_entry(target, _)
        and ((peer == plan.device and step.device == owner and target == successor)
          or (owner == plan.device and step.device == successor and target == peer))
    }
}

// That edit is worked out from the entry, so it would be lost with it.
pub fn needs_entry(devices: [Device], plan: Plan, owner: DeviceId, peer: DeviceId) -> Bool {
  claim result == awaits_takeover(devices, plan, owner, peer)

  :replace(successor) = plan.goal else return false
  if plan.state != :open or (owner == plan.device) == (peer == plan.device) { return false }
  if devices.get(owner)?.profile.kind != :router or devices.get(peer)?.profile.kind != :router {
    return false
  }

  (from, to) = if peer == plan.device { (owner, successor) } else { (successor, peer) }
  devices[owner].forwards_to(peer)
    and remaining_steps(devices, plan)
      .any(step => step.device == from and step.change is :write_entry(target, _) and target == to)
}

// A retired device has no edits to make, so an empty checklist isn't enough.
pub fn is_done(devices: [Device], plan: Plan) -> Bool {
  claim result == (is_in_service(devices, plan.survivor()) and has_none_left(devices, plan))
  claim if result { is_achieved(devices, plan) }

  is_in_service(devices, plan.survivor()) and remaining_steps(devices, plan).is_empty()
}

pub spec fn has_none_left(devices: [Device], plan: Plan) -> Bool {
  every step: Step { not is_left(devices, plan, step) }
}

// What the plan was for has come about. This doesn't look at its checklist.
pub spec fn is_achieved(devices: [Device], plan: Plan) -> Bool {
  match plan.goal {
    :move(settings) => is_in_service(devices, plan.device) and every id, device in devices {
      device.is_retired or not is_behind(device, id, plan.device, settings)
    }
    :replace(successor) =>
      is_in_service(devices, successor) and is_replaced(devices, plan.device, successor)
  }
}

fn move_steps(devices: [Device], mover: DeviceId, settings: Settings) -> List<Step> {
  // The checklist has just the devices that still have other settings for the one that moves.
  claim every id: DeviceId {
    result.any(step => step.device == id)
      == (is_in_service(devices, id) and is_behind(devices[id], id, mover, settings))
  }

  claim every step: Step {
    result.has(step) == is_move_step(devices, mover, settings, step)
  }

  claim result.all_distinct(step => step)

  var steps = List<Step>()
  for id, device in devices {
    if device.is_retired { continue }
    if id == mover and device.profile.settings != settings {
      steps.push(Step { device: id, change: :readdress(settings) })
    }

    if device.book.get(mover) is some(entry) and entry.settings != settings {
      steps.push(Step { device: id, change: :write_entry(mover, Entry { ..entry, settings }) })
    }
  }

  steps
}

spec fn is_behind(device: Device, id: DeviceId, mover: DeviceId, settings: Settings) -> Bool {
  (id == mover and device.profile.settings != settings)
    or (device.book.has(mover) and device.book.get(mover)?.settings != settings)
}

// Making a step in its turn takes it off the checklist, and adds or changes no other.
pub proof fn due_step_leaves_the_rest(before: [Device], after: [Device], plan: Plan, step: Step) {
  require is_due(before, plan, step) and is_applied(before, after, step)
  require plan.goal != :replace(plan.device)
  require 0 <= plan.device < before.size and not before[plan.device].book.has(plan.device)
  claim every other: Step {
    is_left(after, plan, other) == (other != step and is_left(before, plan, other))
  }

  if plan.goal is :replace(successor) {
    replacement_step_leaves_the_rest(before, after, plan.device, successor, step)
  }
}

// An entry's turn comes only once the device has moved, so it's given the real settings.
pub proof fn due_entry_is_harmless(devices: [Device], plan: Plan, step: Step) {
  require is_due(devices, plan, step) and is_in_service(devices, plan.survivor())
  claim if step.change is :write_entry(_, _) { is_harmless(devices, step) }

  if plan.goal is :move(settings) and step.change is :write_entry(_, _) {
    prove not is_left(devices, plan, Step { device: plan.device, change: :readdress(settings) })
  }
}
