// What the rest of a checklist would mean for the scanners, found by rehearsing it.
import ./devices { Device, DeviceId }
import ./feeds { Feed, cut_off }
import ./holds { early_holds_on, holds_on_plan }
import ./plans { Plan, remaining_steps, stage }
import ./reliance { Losses, Reliance, by_present_state, is_true_now, losses_without, reliance_on }

pub type Outlook =
  | done
  | smooth
  | survivor_retired            // The device that was to carry on is out of service.
  | held_by_unknown_entry       // It would be smooth, but for rule 9.
  | blocked(Reliance)           // These would have no other path when it's time to retire.
  | will_interrupt(List<Feed>)  // The next step cuts these off, until later ones restore them.
  | will_restore(List<Feed>)    // These reach no archive now, but will once the plan is done.

// The rehearsal goes straight past any hold but rule 3's, so that none hides a warning about the
// steps themselves.
pub fn outlook(devices: [Device], plan: Plan) -> Outlook {
  claim if result is :blocked(reliance) { is_true_now(devices, reliance) }

  if not holds_on_plan(devices, plan).is_empty() { return :survivor_retired }

  steps = remaining_steps(devices, plan).sorted_by(step => stage(step.change))
  if steps.is_empty() { return :done }

  var trial: List<Device> = copy devices, interrupted = List<Feed>()
  for at, step in steps {
    if step.change == :retire {
      losses = losses_without(trial, step.device)
      if not losses.is_empty() { return :blocked(as_it_stands(devices, step.device, losses)) }
    }

    step.carry_out(edit trial)
    if at == 0 { interrupted = cut_off(devices, trial) }
  }

  if not interrupted.is_empty() { return :will_interrupt(interrupted) }

  restored = cut_off(trial, devices)
  if not restored.is_empty() { return :will_restore(restored) }

  holds = steps.flat_map(step => early_holds_on(devices, step))
  if holds.any(hold => hold is :unknown_entries(_, _)) { :held_by_unknown_entry } else { :smooth }
}

// The rehearsal's earlier steps may have opened a path that isn't there yet.
fn as_it_stands(devices: [Device], outgoing: DeviceId, losses: Losses) -> Reliance {
  now = reliance_on(devices, outgoing)
  by_present_state(losses.feeds(), Set.of(now.working), Set.of(now.to_mend), :of_checklist)
}
