// What an import would do, to be looked at before it's accepted.
import ./devices { Device, DeviceId, Entry, Profile }
import ./feeds { Feed, cut_off, is_cut_off }
import ./imports { Import, is_imported }
import ./network { Refusal, Step }
import ./plans { Plan, is_left, remaining_steps }
import ./register { PlanId, Register }
import ./settings { Settings }

pub type Difference =
  | new_device(profile: Profile, is_retired: Bool)
  | profile(was: Profile, now: Profile)
  | entry(peer: DeviceId, was: Entry?, now: Entry?)
  | unknown_added(Settings)
  | unknown_removed(Settings)

pub data Alteration { device: DeviceId, difference: Difference }

pub type Preview {
  pub readonly before: Register,
  pub readonly after: Register,
  pub readonly alterations: List<Alteration>,
  pub readonly lost: List<Feed>,
  pub readonly altered_plans: List<PlanId>,
}
  claim every alteration: Alteration {
    @alterations.has(alteration)
      == is_alteration(@before.network.devices, @after.network.devices, alteration)
  }
  claim every feed: Feed {
    @lost.has(feed) == is_cut_off(@before.network.devices, @after.network.devices, feed)
  }
  claim every id: PlanId {
    @altered_plans.has(id)
      == (@before.plans.get(id) is some(plan)
        and has_other_edits(@before.network.devices, @after.network.devices, plan))
  }

pub fn Preview.new(before: Register, sheet: Import) -> Preview {
  claim if succeeds {
    identical(result.before, before)
      and is_imported(before.network.devices, result.after.network.devices, sheet)
      and identical(result.after.plans, before.plans)
  }

  var after = copy before
  after.take_in(sheet)
  (was, now) = (before.network.devices, after.network.devices)
  Preview {
    alterations: alterations_between(was, now),
    lost: cut_off(was, now),
    altered_plans: List
      .filled_by(before.plans.size, id => id)
      .filter(id => is_altered(was, now, before.plans[id])),
    before,
    after,
  }
}

// The register becomes the very one that was previewed, so nothing is worked out a second time.
pub fn Preview.accept(self, edit register: Register) {
  claim succeeds == (old register == @before)
  claim if succeeds { identical(register, @after) } else { identical(register, old register) }

  if register != @before { fail Refusal.changed_elsewhere }
  register = @after
}

spec fn is_alteration(before: [Device], after: [Device], alteration: Alteration) -> Bool {
  now = after.get(alteration.device) else return false
  match before.get(alteration.device) {
    some(was) => differs_by(was, now, alteration.difference)
    none => alteration.difference == :new_device(now.profile, now.is_retired)
  }
}

spec fn differs_by(was: Device, now: Device, difference: Difference) -> Bool {
  match difference {
    :new_device(_, _) => false
    :profile(from, to) => from != to and from == was.profile and to == now.profile
    :entry(peer, from, to) => from != to and from == was.book.get(peer) and to == now.book.get(peer)
    :unknown_added(entry) => now.unknown_entries.has(entry) and not was.unknown_entries.has(entry)
    :unknown_removed(entry) => was.unknown_entries.has(entry) and not now.unknown_entries.has(entry)
  }
}

fn alterations_between(before: [Device], after: [Device]) -> List<Alteration> {
  claim every alteration: Alteration {
    result.has(alteration) == is_alteration(before, after, alteration)
  }

  var found = List<Alteration>()
  for device, now in after {
    if before.get(device) is some(was) {
      found.append(differences(was, now).map(difference => Alteration { device, difference }))
    } else {
      found.push(Alteration { device, difference: :new_device(now.profile, now.is_retired) })
    }
  }

  found
}

fn differences(was: Device, now: Device) -> List<Difference> {
  claim every difference: Difference { result.has(difference) == differs_by(was, now, difference) }

  var found = List<Difference>()
  if was.profile != now.profile { found.push(:profile(was.profile, now.profile)) }
  for peer, entry in was.book {
    if now.book.get(peer) != entry { found.push(:entry(peer, entry, now.book.get(peer))) }
  }

  for peer, entry in now.book {
    if not was.book.has(peer) { found.push(:entry(peer, none, entry)) }
  }

  for entry in was.unknown_entries {
    if not now.unknown_entries.has(entry) { found.push(:unknown_removed(entry)) }
  }

  for entry in now.unknown_entries {
    if not was.unknown_entries.has(entry) { found.push(:unknown_added(entry)) }
  }

  found
}

spec fn has_other_edits(before: [Device], after: [Device], plan: Plan) -> Bool {
  plan.state == :open
    and any step: Step { is_left(before, plan, step) != is_left(after, plan, step) }
}

fn is_altered(before: [Device], after: [Device], plan: Plan) -> Bool {
  claim result == has_other_edits(before, after, plan)

  plan.state == :open
    and Set.of(remaining_steps(before, plan)) != Set.of(remaining_steps(after, plan))
}
