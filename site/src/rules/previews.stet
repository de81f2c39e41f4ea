// What an import would do, to be looked at before it's accepted.
import ./devices { Device, DeviceId, Entry, is_in_service }
import ./feeds { Feed, cut_off, is_cut_off }
import ./imports { Details, Import, is_imported }
import ./network { Step }
import ./plans { Plan, is_left, remaining_steps }
import ./positions { positions_in }
import ./refusals { Refusal }
import ./register { PlanId, Register }
import ./settings { Settings }

pub type Difference =
  | new_device(Details)
  | details(was: Details, now: Details)
  | entry(peer: DeviceId, was: Entry?, now: Entry?)
  | unknown_added(Settings)
  | unknown_removed(Settings)

pub data Alteration { device: DeviceId, difference: Difference }

pub type Preview {
  pub readonly before: Register,
  pub readonly after: Register,
  pub readonly alterations: List<Alteration>,
  pub readonly lost: List<Feed>,
  pub readonly altered_plans: List<PlanId>,
  pub readonly held_plans: List<PlanId>,
  pub readonly resumed_plans: List<PlanId>,
}
  claim every alteration: Alteration {
    @alterations.has(alteration)
      == is_alteration(@before.network.devices, @after.network.devices, alteration)
  }
  claim every feed: Feed {
    @lost.has(feed) == is_cut_off(@before.network.devices, @after.network.devices, feed)
  }
  claim every id: PlanId {
    @altered_plans.has(id)
      == (@before.plans.get(id) is some(plan)
        and has_other_edits(@before.network.devices, @after.network.devices, plan))
  }
  claim every id: PlanId {
    @held_plans.has(id)
      == loses_survivor(@before.network.devices, @after.network.devices, @before.plans, id)
  }
  claim every id: PlanId {
    @resumed_plans.has(id)
      == loses_survivor(@after.network.devices, @before.network.devices, @before.plans, id)
  }

pub fn Preview.new(before: Register, sheet: Import) -> Preview {
  claim if succeeds {
    identical(result.before, before)
      and is_imported(before.network.devices, result.after.network.devices, sheet)
      and identical(result.after.plans, before.plans)
  }

  var after = copy before
  after.take_in(sheet)
  (was, now) = (before.network.devices, after.network.devices)
  Preview {
    alterations: alterations_between(was, now),
    lost: cut_off(was, now),
    altered_plans: positions_in(before.plans).filter(id => is_altered(was, now, before.plans[id])),
    held_plans: put_on_hold(was, now, before.plans),
    resumed_plans: put_on_hold(now, was, before.plans),
    before,
    after,
  }
}

// The register becomes the very one that was previewed, so nothing is worked out a second time.
pub fn Preview.accept(self, edit register: Register) {
  claim succeeds == (old register == @before)
  claim if succeeds { identical(register, @after) } else { identical(register, old register) }

  // It's altered in just the ways that were shown.
  claim if succeeds {
    every alteration: Alteration {
      @alterations.has(alteration)
        == is_alteration(old register.network.devices, register.network.devices, alteration)
    }
  }

  if register != @before { fail Refusal.changed_elsewhere }
  register = @after
}

fn details_of(device: Device) -> Details {
  claim result.profile == device.profile and result.is_retired == device.is_retired

  Details { profile: device.profile, is_retired: device.is_retired }
}

spec fn is_alteration(before: [Device], after: [Device], alteration: Alteration) -> Bool {
  now = after.get(alteration.device) else return false
  match before.get(alteration.device) {
    some(was) => differs_by(was, now, alteration.difference)
    none => alteration.difference == :new_device(details_of(now))
  }
}

spec fn differs_by(was: Device, now: Device, difference: Difference) -> Bool {
  match difference {
    :new_device(_) => false
    :details(from, to) => from != to and from == details_of(was) and to == details_of(now)
    :entry(peer, from, to) => from != to and from == was.book.get(peer) and to == now.book.get(peer)
    :unknown_added(entry) => now.unknown_entries.has(entry) and not was.unknown_entries.has(entry)
    :unknown_removed(entry) => was.unknown_entries.has(entry) and not now.unknown_entries.has(entry)
  }
}

fn alterations_between(before: [Device], after: [Device]) -> List<Alteration> {
  claim every alteration: Alteration {
    result.has(alteration) == is_alteration(before, after, alteration)
  }

  var found = List<Alteration>()
  for device, now in after {
    if before.get(device) is some(was) {
      found.append(differences(was, now).map(difference => Alteration { device, difference }))
    } else {
      found.push(Alteration { device, difference: :new_device(details_of(now)) })
    }
  }

  found
}

fn differences(was: Device, now: Device) -> List<Difference> {
  claim every difference: Difference { result.has(difference) == differs_by(was, now, difference) }

  var found = entry_differences(was, now) + unknown_differences(was, now)
  (from, to) = (details_of(was), details_of(now))
  if from != to { found.push(:details(from, to)) }

  found
}

fn entry_differences(was: Device, now: Device) -> List<Difference> {
  claim every difference: Difference {
    result.has(difference) == (difference is :entry(_, _, _) and differs_by(was, now, difference))
  }

  peers = was.book.keys() + now.book.keys().filter(peer => not was.book.has(peer))
  peers
    .filter(peer => was.book.get(peer) != now.book.get(peer))
    .map(peer => Difference.entry(peer, was.book.get(peer), now.book.get(peer)))
}

fn unknown_differences(was: Device, now: Device) -> List<Difference> {
  claim every difference: Difference {
    result.has(difference)
      == (difference is :unknown_added(_) | :unknown_removed(_)
        and differs_by(was, now, difference))
  }

  unknown_entries_only_on(was, now).map(entry => Difference.unknown_removed(entry))
    + unknown_entries_only_on(now, was).map(entry => Difference.unknown_added(entry))
}

fn unknown_entries_only_on(device: Device, other: Device) -> List<Settings> {
  claim every entry in result {
    device.unknown_entries.has(entry) and not other.unknown_entries.has(entry)
  }

  claim every entry in device.unknown_entries {
    result.has(entry) or other.unknown_entries.has(entry)
  }

  device.unknown_entries.difference(other.unknown_entries).keys()
}

// Nothing that a device records can change unseen.
pub proof fn no_difference_means_equal(was: Device, now: Device) {
  require every difference: Difference { not differs_by(was, now, difference) }
  claim was == now

  prove not differs_by(was, now, :details(details_of(was), details_of(now)))
  prove every peer: DeviceId {
    not differs_by(was, now, :entry(peer, was.book.get(peer), now.book.get(peer)))
  }

  prove every entry: Settings {
    not differs_by(was, now, :unknown_added(entry))
      and not differs_by(was, now, :unknown_removed(entry))
  }
}

spec fn has_other_edits(before: [Device], after: [Device], plan: Plan) -> Bool {
  plan.state == :open
    and any step: Step { is_left(before, plan, step) != is_left(after, plan, step) }
}

fn is_altered(before: [Device], after: [Device], plan: Plan) -> Bool {
  claim result == has_other_edits(before, after, plan)

  plan.state == :open
    and Set.of(remaining_steps(before, plan)) != Set.of(remaining_steps(after, plan))
}

spec fn loses_survivor(from: [Device], to: [Device], plans: [Plan], id: PlanId) -> Bool {
  plans.get(id) is some(plan)
    and plan.state == :open
    and from.get(plan.survivor())?.is_retired == false
    and to.get(plan.survivor())?.is_retired == true
}

fn put_on_hold(from: [Device], to: [Device], plans: [Plan]) -> List<PlanId> {
  positions_in(plans).filter(id => {
    survivor = plans[id].survivor()
    plans[id].state == :open and is_in_service(from, survivor) and not is_in_service(to, survivor)
  })
}
