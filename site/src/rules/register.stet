// Everything that's saved: the network as it's recorded, and the plans to change it.
import json { Json }
import ./connections { is_forwarding }
import ./devices { Device, DeviceId, Profile, is_free_for, is_in_service, occupant }
import ./harmless_steps { harmless_step_cuts_off_nothing, is_harmless }
import ./holds { early_holds_on, holds_on_plan }
import ./imports { Import, is_imported }
import ./loops { detour, has_detour }
import ./network {
  Network, Step, can_take_in, cuts_off_nothing, is_acceptable, is_applied, is_reinstated,
  is_revised, is_unknown_erased,
}
import ./plans {
  Confirmation, Goal, Plan, awaits_takeover, due_entry_is_harmless, due_step_leaves_the_rest,
  has_none_left, is_achieved, is_confirmable, is_done, is_left, is_ready, needs_entry,
  remaining_steps,
}
import ./refusals { Refusal }
import ./retirements {
  no_cut_off_beside_a_retirement, no_retirement_leaves_an_unknown_entry,
  no_retirement_takes_an_only_path,
}
import ./settings { Settings }
import ./unknown_entries { has_no_unknown_entry_for }

// A plan's place in the register's list. Plans are closed and never removed.
pub type PlanId = Int

pub type Register { pub readonly network: Network, pub readonly plans: List<Plan> }
  claim every plan in @plans {
    0 <= plan.device < @network.devices.size and 0 <= plan.survivor() < @network.devices.size
  }
  claim every plan in @plans { plan.goal != :replace(plan.device) }
  claim every plan in @plans {
    every confirmation in plan.confirmed { confirmation.step.is_within(@network.devices.size) }
  }
  // No method puts a device in a second open checklist. This isn't asked of a register that's read,
  // so that whatever has been saved can still be opened.
  claim every method { are_apart(@plans) or not are_apart(old @plans) }
  // Likewise, no method sends a second open move to the same host and port.
  claim every method { end_apart(@plans) or not end_apart(old @plans) }
  // No method drops a checklist, rewrites what was confirmed, or touches one that's closed.
  claim every method { keeps_history(old @plans, @plans) }
  // The rules about retiring also bind a method that would swap the whole network for another.
  claim every method {
    no_retirement_takes_an_only_path(old @network.devices, @network.devices)
  }
  claim every method except [take_in] {
    no_cut_off_beside_a_retirement(old @network.devices, @network.devices)
  }
  claim every method {
    no_retirement_leaves_an_unknown_entry(old @network.devices, @network.devices)
  }
  // No method removes the entry that tells an open replacement to forward.
  claim every method {
    keeps_awaited_entries(old @network.devices, @network.devices, old @plans)
      or not are_apart(old @plans)
  }
  // An unknown entry stays as it is, whatever devices are added or edited.
  claim every method except [erase_unknown, take_in] {
    keeps_unknown_entries(old @network.devices, @network.devices)
  }

pub Register is Json

spec fn are_apart(plans: [Plan]) -> Bool {
  every later in 0..plans.size {
    every earlier in 0..later { not overlap(plans[earlier], plans[later]) }
  }
}

spec fn overlap(a: Plan, b: Plan) -> Bool {
  a.state == :open
    and b.state == :open
    and (a.device == b.device
      or a.device == b.survivor()
      or a.survivor() == b.device
      or a.survivor() == b.survivor())
}

spec fn end_apart(plans: [Plan]) -> Bool {
  every later in 0..plans.size {
    every earlier in 0..later { not converge(plans[earlier], plans[later]) }
  }
}

spec fn converge(a: Plan, b: Plan) -> Bool {
  a.state == :open
    and b.state == :open
    and a.goal is :move(here)
    and b.goal is :move(there)
    and here.host == there.host
    and here.port == there.port
}

spec fn keeps_awaited_entries(before: [Device], after: [Device], plans: [Plan]) -> Bool {
  every plan in plans {
    every owner in 0..before.size {
      every peer: DeviceId {
        if awaits_takeover(before, plan, owner, peer) { after.get(owner)?.book.has(peer) == true }
      }
    }
  }
}

spec fn keeps_unknown_entries(before: [Device], after: [Device]) -> Bool {
  after.size >= before.size
    and every id, device in before { identical(after[id].unknown_entries, device.unknown_entries) }
}

spec fn keeps_history(before: [Plan], after: [Plan]) -> Bool {
  after.size >= before.size and every id, was in before {
    if was.state == :open { is_continued(was, after[id]) } else { after[id] == was }
  }
}

spec fn is_continued(was: Plan, now: Plan) -> Bool {
  now == Plan { ..was, confirmed: now.confirmed, state: now.state }
    and now.confirmed.size >= was.confirmed.size
    and now.confirmed[..was.confirmed.size] == was.confirmed
}

pub fn Register.new(network: Network = Network()) -> Register { Register { network, plans: [] } }

pub fn Register.add(edit self, profile: Profile) -> DeviceId {
  claim result == old @network.devices.size
  claim @network.devices == old @network.devices + [Device { profile }]
  claim identical(@plans, old @plans)

  @network.add(profile)
}

pub fn Register.revise(edit self, id: DeviceId, profile: Profile) {
  claim succeeds == is_in_service(old @network.devices, id)
  claim if succeeds {
    is_revised(old @network.devices, @network.devices, id, profile)
  } else {
    identical(self, old self)
  }

  claim identical(@plans, old @plans)

  @network.revise(id, profile)
}

pub fn Register.reinstate(edit self, id: DeviceId) {
  claim succeeds == (0 <= id < old @network.devices.size)
  claim if succeeds {
    is_reinstated(old @network.devices, @network.devices, id)
  } else {
    identical(self, old self)
  }

  claim identical(@plans, old @plans)

  @network.reinstate(id)
}

// Takes in what a sheet says, all at once. It's as if by hand, so nothing is logged as confirmed.
pub fn Register.take_in(edit self, sheet: Import) {
  claim succeeds
    == (can_take_in(old @network.devices, sheet)
      and not drops_awaited(old @network.devices, old @plans, sheet))
  claim if succeeds {
    is_imported(old @network.devices, @network.devices, sheet)
  } else {
    identical(self, old self)
  }

  claim identical(@plans, old @plans)

  // A device enters or leaves service only where the sheet says so of that device.
  claim every id, was in old @network.devices {
    @network.devices[id].is_retired == was.is_retired
      or sheet.is_retired.get(id) == @network.devices[id].is_retired
  }

  // Nothing changes about one that's retired and stays so.
  claim every id, was in old @network.devices {
    if was.is_retired and @network.devices[id].is_retired { identical(@network.devices[id], was) }
  }

  for owner, device in @network.devices {
    invariant every earlier in 0..owner {
      every peer: DeviceId {
        not is_dropped_early(@network.devices, @plans, sheet, earlier, peer)
      }
    }

    book = sheet.books.get(owner) else continue
    for peer, _ in device.book {
      invariant every seen: DeviceId {
        _rest.has(seen) or not is_dropped_early(@network.devices, @plans, sheet, owner, seen)
      }

      if not book.entries.has(peer) and @plan_awaiting(owner, peer) is some(plan) {
        fail Refusal.awaits_takeover(plan)
      }
    }
  }

  @network.take_in(sheet)
}

spec fn drops_awaited(devices: [Device], plans: [Plan], sheet: Import) -> Bool {
  any owner in 0..devices.size {
    any peer: DeviceId { is_dropped_early(devices, plans, sheet, owner, peer) }
  }
}

spec fn is_dropped_early(
  devices: [Device],
  plans: [Plan],
  sheet: Import,
  owner: DeviceId,
  peer: DeviceId,
) -> Bool {
  sheet.books.get(owner)?.entries.has(peer) == false
    and any plan in plans { awaits_takeover(devices, plan, owner, peer) }
}

// The checklist that keeps an entry from being removed.
pub fn Register.plan_awaiting(self, owner: DeviceId, peer: DeviceId) -> Plan? {
  claim (result is none)
    == every plan in @plans { not awaits_takeover(@network.devices, plan, owner, peer) }

  @plans.first_where(plan => needs_entry(@network.devices, plan, owner, peer))
}

pub fn Register.erase_unknown(edit self, id: DeviceId, entry: Settings) {
  claim succeeds
    == (is_in_service(old @network.devices, id)
      and (old @network.devices)[id].unknown_entries.has(entry))
  claim if succeeds {
    is_unknown_erased(old @network.devices, @network.devices, id, entry)
  } else {
    identical(self, old self)
  }

  claim identical(@plans, old @plans)

  @network.erase_unknown(id, entry)
}

// Records something that was done at a device, outside any checklist.
pub fn Register.record(edit self, step: Step) {
  claim succeeds
    == (is_acceptable(old @network.devices, step)
      and not any plan in old @plans { is_barred_by(old @network.devices, plan, step) })
  claim if succeeds {
    is_applied(old @network.devices, @network.devices, step)
  } else {
    identical(self, old self)
  }

  claim identical(@plans, old @plans)

  if step.change is :erase_entry(peer) and @plan_awaiting(step.device, peer) is some(plan) {
    fail Refusal.awaits_takeover(plan)
  }

  @network.apply(step)
}

spec fn is_barred_by(devices: [Device], plan: Plan, step: Step) -> Bool {
  step.change is :erase_entry(peer) and awaits_takeover(devices, plan, step.device, peer)
}

pub fn Register.open_plan_for(self, id: DeviceId) -> PlanId? {
  @plans.find_where(plan => plan.state == :open and plan.involves(id))
}

pub fn Register.start_plan(edit self, device: DeviceId, goal: Goal, now: Moment) -> PlanId {
  // Planning changes nothing about any device.
  claim identical(@network, old @network)
  claim succeeds == can_start(old @network.devices, old @plans, Plan { device, goal, started: now })
  claim if succeeds {
    result == old @plans.size and @plans == old @plans + [Plan { device, goal, started: now }]
  } else {
    identical(self, old self)
  }

  plan = Plan { device, goal, started: now }
  for id in [device, plan.survivor()] {
    if not is_in_service(@network.devices, id) { fail Refusal.not_in_service(id) }
    if @open_plan_for(id) is not none { fail Refusal.busy(id) }
  }

  if goal == :replace(device) { fail Refusal.unfit_successor }
  if objection_to(plan, @network.devices, @plans) is some(refusal) { fail refusal }

  @plans.push(plan)
  @plans.size - 1
}

spec fn can_start(devices: [Device], plans: [Plan], plan: Plan) -> Bool {
  is_in_service(devices, plan.device)
    and (every other in plans { not overlap(other, plan) and not converge(other, plan) })
    and match plan.goal {
      :move(settings) => settings != devices[plan.device].profile.settings
        and is_free_for(devices, plan.device, settings)
      :replace(successor) => successor != plan.device
        and is_in_service(devices, successor)
        and devices[successor].profile.kind == devices[plan.device].profile.kind
        and is_free_for(devices, successor, devices[successor].profile.settings)
        and not has_detour(devices, plan.device, successor)
        and not has_detour(devices, successor, plan.device)
    }
}

// A successor runs beside the old device for a while, so it too needs an address of its own.
fn objection_to(plan: Plan, devices: [Device], plans: [Plan]) -> Refusal? {
  (now, survivor) = (devices[plan.device].profile, devices[plan.survivor()].profile)
  if now.kind != survivor.kind { return Refusal.unfit_successor }
  if plan.goal == :move(now.settings) { return Refusal.goes_nowhere }

  // The successor would take both ends of a detour between the two, and so forward to itself.
  if plan.goal is :replace(successor) {
    for (from, to) in [(plan.device, successor), (successor, plan.device)] {
      if detour(devices, from, to) is some(via) { return Refusal.would_loop(from, via, to) }
    }
  }

  if plan.goal is :move(new)
      and plans.first_where(other => other.is_bound_for(new)) is some(rival) {
    return Refusal.address_planned(rival)
  }

  settings = if plan.goal is :move(new) { new } else { survivor.settings }
  Refusal.held(:address_taken(try occupant(devices, plan.survivor(), settings)))
}

// Records that one step of a checklist has been carried out. Only now does it count.
pub fn Register.confirm(edit self, id: PlanId, step: Step, now: Moment) {
  claim if succeeds { is_applied(old @network.devices, @network.devices, step) }
  claim if fails { identical(self, old self) }

  // It's accepted just when it's on that checklist, its turn has come and nothing holds it back.
  claim succeeds
    == (0 <= id < old @plans.size and is_confirmable(old @network.devices, (old @plans)[id], step))

  // It's logged once, on that checklist alone.
  claim if succeeds {
    is_logged(old @plans, @plans, id, Confirmation { step, at: now })
  }

  // It leaves the checklist, so it can't be confirmed again, and the other edits stay as they were.
  claim if succeeds {
    every other: Step {
      is_left(@network.devices, @plans[id], other)
        == (other != step and is_left(old @network.devices, @plans[id], other))
    }
  }

  // No step of a replacement leaves a scanner without an archive that it could reach before.
  claim if succeeds and @plans[id].goal is :replace(_) {
    cuts_off_nothing(old @network.devices, @network.devices)
  }

  // In a move, only the device's own change of settings can, and no forwarding starts or stops.
  claim if succeeds and @plans[id].goal is :move(_) {
    (step.change is :readdress(_) or cuts_off_nothing(old @network.devices, @network.devices))
      and forwards_alike(old @network.devices, @network.devices)
  }

  // No device ends up at the host and port of another that's in service.
  claim every at, device in @network.devices {
    device.profile.settings == (old @network.devices)[at].profile.settings
      or is_free_for(@network.devices, at, device.profile.settings)
  }

  // Nor does one leave settings that another in service still has as an unknown entry.
  claim every at, was in old @network.devices {
    @network.devices[at].profile.settings == was.profile.settings
      or has_no_unknown_entry_for(@network.devices, at, was.profile.settings)
  }

  plan = @plans.get(id) else fail Refusal.not_open
  if plan.state != :open { fail Refusal.not_open }
  if holds_on_plan(@network.devices, plan).first() is some(hold) { fail Refusal.held(hold) }
  if not is_ready(step, remaining_steps(@network.devices, plan)) { fail Refusal.not_ready }

  // `Network.apply` asks rule 3, which is too slow to ask twice.
  if early_holds_on(@network.devices, step).first() is some(hold) { fail Refusal.held(hold) }

  spec before = @network.devices
  proof due_entry_is_harmless(before, plan, step)
  @network.apply(step)
  proof due_step_leaves_the_rest(before, @network.devices, plan, step)
  proof if is_harmless(before, step) {
    harmless_step_cuts_off_nothing(before, @network.devices, step)
  }

  @plans[id].confirmed.push(Confirmation { step, at: now })
}

spec fn is_logged(before: [Plan], after: [Plan], id: PlanId, entry: Confirmation) -> Bool {
  differs_only_in(before, after, id)
    and after[id].confirmed == before[id].confirmed + [entry]
    and after[id] == Plan { ..before[id], confirmed: after[id].confirmed }
}

spec fn differs_only_in(before: [Plan], after: [Plan], id: PlanId) -> Bool {
  after.size == before.size
    and 0 <= id < before.size
    and every other in 0..before.size { other == id or after[other] == before[other] }
}

spec fn forwards_alike(before: [Device], after: [Device]) -> Bool {
  every from: DeviceId {
    every to: DeviceId {
      is_forwarding(after, from, to) == is_forwarding(before, from, to)
    }
  }
}

// A plan that's closed before it's done is canceled. What was confirmed stays, since it was done.
pub fn Register.close_plan(edit self, id: PlanId) {
  claim identical(@network, old @network)
  claim succeeds == (old @plans.get(id)?.state == :open)
  claim if succeeds { is_closed(old @plans, @plans, id) } else { identical(self, old self) }

  // "Finished" means that no edit was left, and that the device that carries on is in service.
  claim if succeeds {
    (@plans[id].state == :finished)
      == (has_none_left(@network.devices, @plans[id])
        and is_in_service(@network.devices, @plans[id].survivor()))
  }

  // So nobody is told that a move or a replacement is finished when it hasn't come about.
  claim if succeeds and @plans[id].state == :finished { is_achieved(@network.devices, @plans[id]) }

  plan = @plans.get(id) else fail Refusal.not_open
  if plan.state != :open { fail Refusal.not_open }

  @plans[id].state = if is_done(@network.devices, plan) { :finished } else { :canceled }
}

spec fn is_closed(before: [Plan], after: [Plan], id: PlanId) -> Bool {
  differs_only_in(before, after, id)
    and after[id].state != :open
    and after[id] == Plan { ..before[id], state: after[id].state }
}
