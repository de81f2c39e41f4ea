// A plan as the engineers see it: its edits by site, and what it means for the scanners.
import ./devices { Device, is_in_service }
import ./feeds { Feed, cut_off, relying_on }
import ./network { Network, Refusal, Step }
import ./plans { Plan, is_ready, remaining_steps, stage }

pub type Progress = confirmed(Moment) | ready | waiting | on_hold

pub data Item { step: Step, progress: Progress }

pub fn Item.is_confirmed(self) -> Bool { @progress is :confirmed(_) }

pub data SiteItems { key site: Text, items: List<Item> }

// The order doesn't depend on progress, so a row stays where it is when it's confirmed.
pub fn items_of(devices: [Device], plan: Plan) -> List<Item> {
  remaining = if plan.state == :open { remaining_steps(devices, plan) } else { List<Step>() }
  done = plan.confirmed.map(it => Item { step: it.step, progress: :confirmed(it.at) })
  to_do =
    remaining.map(step => Item { step, progress: progress_of(devices, plan, step, remaining) })

  (done + to_do).sorted_by(
    item => (stage(item.step.change), item.step.device, item.step.peer() else 0)
  )
}

// A retirement that would be refused is never shown as ready, or someone might pull the plug first.
fn progress_of(devices: [Device], plan: Plan, step: Step, remaining: [Step]) -> Progress {
  if not is_in_service(devices, plan.survivor()) { return :on_hold }
  if not is_ready(step, remaining) { return :waiting }
  if step.change == :retire and not relying_on(devices, step.device).is_empty() { return :on_hold }

  :ready
}

// The sites come in the order of their first items.
pub fn by_site(devices: [Device], items: [Item]) -> List<SiteItems> {
  var sites = Map<Text, List<Item>>()
  for item in items {
    sites.get_or_insert(devices[item.step.device].profile.site, []).push(item)
  }

  sites.map((site, there) => SiteItems { site, items: there })
}

pub type Outlook =
  | done
  | smooth
  | stalled                     // The device that was to carry on has been retired.
  | blocked(List<Feed>)         // These would have no other path when it's time to retire.
  | will_interrupt(List<Feed>)  // The next step cuts these off, until later ones restore them.
  | will_restore(List<Feed>)    // These reach no archive now, but will once the plan is done.

// Rehearses the rest of an open plan on a copy of the network.
pub fn outlook(network: Network, plan: Plan) -> Outlook {
  if not is_in_service(network.devices, plan.survivor()) { return :stalled }

  steps = remaining_steps(network.devices, plan).sorted_by(step => stage(step.change))
  if steps.is_empty() { return :done }

  next = after(network, steps[..1]) catch refusal { return outlook_for(refusal) }
  last = after(next, steps[1..]) catch refusal { return outlook_for(refusal) }
  interrupted = cut_off(network.devices, next.devices)
  if not interrupted.is_empty() { return :will_interrupt(interrupted) }

  restored = cut_off(last.devices, network.devices)
  if restored.is_empty() { :smooth } else { :will_restore(restored) }
}

fn after(take network: Network, steps: [Step]) -> Network {
  for step in steps { network.apply(step) }

  network
}

fn outlook_for(refusal: Refusal) -> Outlook {
  if refusal is :only_path(feeds) { :blocked(feeds) } else { :stalled }
}
