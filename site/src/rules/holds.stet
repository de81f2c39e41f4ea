// What holds an edit up. The refusals, the checklists and the screens all ask here, so they agree.
import ./devices { Device, DeviceId, is_free_for, is_in_service, occupant }
import ./network { Step, can_spare }
import ./plans { Plan }
import ./reliance { Reliance, is_true_now, reliance_on }
import ./settings { Settings }
import ./unknown_entries { has_no_unknown_entry_for, unknown_entry_owners }

pub type Hold =
  | survivor_retired(DeviceId)
  | address_taken(by: DeviceId)                               // Rule 4
  | unknown_entries(about: DeviceId, owners: List<DeviceId>)  // Rule 9
  | only_path(Reliance)                                       // Rule 3

// What holds up every edit of a checklist.
pub fn holds_on_plan(devices: [Device], plan: Plan) -> List<Hold> {
  if is_in_service(devices, plan.survivor()) { [] } else { [:survivor_retired(plan.survivor())] }
}

// What would hold a step up if it were made now, in the order that people are told.
pub fn holds_on(devices: [Device], step: Step) -> List<Hold> {
  claim every hold in result { is_borne_out(devices, step, hold) }
  claim result.is_empty()
    == (not is_held_early(devices, step)
      and (step.change != :retire or can_spare(devices, step.device)))

  var holds = early_holds_on(devices, step)
  if step.change == :retire {
    reliance = reliance_on(devices, step.device)
    if not reliance.is_empty() { holds.push(:only_path(reliance)) }
  }

  holds
}

// Those of them that are known even before the step's turn. That leaves out rule 3, since the
// earlier edits are what give the scanners another path.
pub fn early_holds_on(devices: [Device], step: Step) -> List<Hold> {
  claim every hold in result { is_borne_out(devices, step, hold) }
  claim result.is_empty() == not is_held_early(devices, step)

  var holds = List<Hold>()
  if step.change is :readdress(new) and occupant(devices, step.device, new) is some(other) {
    holds.push(:address_taken(other))
  }

  if step.change is :readdress(_) | :retire
      and unknown_entry_hold(devices, step.device, devices[step.device].profile.settings)
        is some(hold) {
    holds.push(hold)
  }

  holds
}

// What keeps a device from giving up these settings.
pub fn unknown_entry_hold(devices: [Device], id: DeviceId, settings: Settings) -> Hold? {
  owners = unknown_entry_owners(devices, id, settings)
  if owners.is_empty() { none } else { Hold.unknown_entries(id, owners) }
}

spec fn is_held_early(devices: [Device], step: Step) -> Bool {
  leaves_unknown_entry(devices, step)
    or (step.change is :readdress(new) and not is_free_for(devices, step.device, new))
}

pub spec fn leaves_unknown_entry(devices: [Device], step: Step) -> Bool {
  step.change is :readdress(_) | :retire
    and devices.get(step.device) is some(device)
    and not has_no_unknown_entry_for(devices, step.device, device.profile.settings)
}

// The reason that's given is so, and names the right devices.
pub spec fn is_borne_out(devices: [Device], step: Step, hold: Hold) -> Bool {
  match hold {
    :survivor_retired(id) => not is_in_service(devices, id)
    :address_taken(other) => step.change is :readdress(new)
      and other != step.device
      and is_in_service(devices, other)
      and devices[other].profile.settings.host == new.host
      and devices[other].profile.settings.port == new.port
    :unknown_entries(about, owners) => about == step.device
      and leaves_unknown_entry(devices, step)
      and every other: DeviceId {
        owners.has(other)
          == (other != about
            and is_in_service(devices, other)
            and devices[other].unknown_entries.has(devices[about].profile.settings))
      }
    :only_path(reliance) => step.change == :retire
      and not can_spare(devices, step.device)
      and is_true_now(devices, reliance)
  }
}
