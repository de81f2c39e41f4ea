// Puts what the rules find into sentences.
import locale
import ./rules/checklists { Item }
import ./rules/clashes { Clash, destination }
import ./rules/connections { Fault }
import ./rules/devices { Device, DeviceId, ImageType }
import ./rules/feeds { Feed, by_scanner }
import ./rules/holds { Hold }
import ./rules/network { Step }
import ./rules/plans { Plan }
import ./rules/problems { Problem }
import ./rules/refusals { Refusal }
import ./rules/reliance { OtherChanges, Reliance }
import ./rules/settings { Field }
import ./rules/traces { DeadEnd }
import ./rules/unknown_entries { Matches }

pub fn image_list(images: [ImageType]) -> Text { images.map(image => image.label).join(", ") }

pub fn state_of(is_retired: Bool) -> Str {
  if is_retired { "Retired" } else { "In service" }
}

pub fn explain_fault(devices: [Device], fault: Fault) -> Text {
  match fault {
    :retired(id) => "{devices[id].name()} is retired."
    :no_entry(owner, peer) => "{devices[owner].name()} has no entry for {devices[peer].name()}."
    :stale_entry(owner, peer) => explain_stale(devices, owner, peer)
    :not_handled(id, image) => "{devices[id].name()} doesn’t handle {image.label}."
  }
}

fn explain_stale(devices: [Device], owner: DeviceId, peer: DeviceId) -> Text {
  entry = devices[owner].book.get(peer) else panic("a stale entry is there")
  wrong =
    Field.all.filter(field => entry.settings.differs_in(devices[peer].profile.settings, field))
  nouns = locale.list(wrong.map(field => "{field.noun}"))
  "{devices[owner].name()} has the wrong {nouns} for {devices[peer].name()}."
}

pub fn explain_dead_end(devices: [Device], end: DeadEnd) -> Text {
  if end.blockage is some(blockage) { return explain_fault(devices, blockage.fault) }

  "{devices[end.path[end.path.size - 1]].name()} sends these on to no archive."
}

// Names the first few scanners, as in "MRI 1 (MR), PET-CT (CT, PET), and 2 more scanners".
pub fn feed_list(devices: [Device], feeds: [Feed]) -> Text {
  names = feed_names(devices, feeds)
  if names.size <= 3 { return locale.list(names) }

  locale.list(names[..3] + [(names.size - 3).with_noun("more scanner", "more scanners")])
}

fn feed_names(devices: [Device], feeds: [Feed]) -> List<Text> {
  by_scanner(feeds).map(group => "{devices[group.scanner].name()} ({image_list(group.images)})")
}

// Goes on from `text`, which says that a path would be lost.
fn explain_reliance(devices: [Device], reliance: Reliance, take text: Text) -> Text {
  for (state, feeds) in [("works now", reliance.working), ("needs mending", reliance.to_mend)] {
    if not feeds.is_empty() {
      text.add(" That path {state} for {locale.list(feed_names(devices, feeds))}.")
    }
  }

  if reliance.contingent is some(contingent) {
    names = locale.list(feed_names(devices, contingent.feeds))
    text.add(" For {names}, that path depends on {name_of(contingent.depends_on)}.")
  }

  text
}

pub table name_of(changes: OtherChanges) -> Str {
  :of_sheet     => "this sheet’s other changes"
  :of_checklist => "this checklist’s other edits"
}

fn name_list(devices: [Device], ids: [DeviceId]) -> Text {
  locale.list(ids.map(id => "{devices[id].name()}"))
}

pub fn explain_hold(devices: [Device], hold: Hold) -> Text {
  match hold {
    :survivor_retired(id) => explain_refusal(devices, :not_in_service(id))
    :address_taken(id) =>
      "{devices[id].name()} is in service at that host and port, and two devices can’t share them."
    :unknown_entries(id, owners) => explain_unknown_entries(devices, id, owners)
    :only_path(reliance) =>
      explain_reliance(devices, reliance, "It’s still the only path to an archive.")
  }
}

// The error in a sheet's row whose retirement is held.
pub fn explain_retiring_row(devices: [Device], id: DeviceId, hold: Hold) -> Text {
  start = "{devices[id].name()} can’t be retired."
  :only_path(reliance) = hold else return "{start} {explain_hold(devices, hold)}"
  text = "{start} It’s on a path to an archive, and this sheet would leave no other."
  explain_reliance(devices, reliance, text)
}

fn explain_unknown_entries(devices: [Device], id: DeviceId, owners: [DeviceId]) -> Text {
  have = if owners.size == 1 { "has an unknown entry" } else { "have unknown entries" }
  "{name_list(devices, owners)} {have} with exactly the settings of {devices[id].name()}. {advice_for(devices, owners)}"
}

fn advice_for(devices: [Device], owners: [DeviceId]) -> Text {
  [owner] = owners else return "Import their address books again, or remove the entries."
  "Import the address book of {devices[owner].name()} again, or remove the entry."
}

// Names the other devices that have come to have exactly an unknown entry's settings.
pub fn explain_matches(devices: [Device], owner: DeviceId, matches: Matches) -> Text? {
  if matches.all.is_empty() { return none }

  text = "It has exactly the settings of {name_list(devices, matches.all)}. {advice_for(devices, [owner])}"
  if matches.held.is_empty() { return text }

  "{text} Until then, {name_list(devices, matches.held)} can’t be retired or moved."
}

pub fn explain_refusal(devices: [Device], refusal: Refusal) -> Text {
  match refusal {
    :not_in_service(id) => "{devices.get(id)?.name() else "That device"} is no longer in service."
    :unknown_peer => "That device is no longer in the register."
    :held(hold) => explain_hold(devices, hold)
    :import_takes_only_path => "This sheet would retire the only path to an archive."
    :awaits_takeover(plan) => "The checklist “{plan_title(devices, plan)}” has yet to take over this entry’s forwarding. Confirm that edit first. To stop the forwarding on purpose, untick it and save the entry."
    :changed_elsewhere => "That has been changed in another tab. Look at it again first."
    :busy(id) => "{devices[id].name()} is already in an open checklist."
    :unfit_successor => "Its successor has to be another device of the same kind."
    :would_loop(from, via, to) => {
      others = name_list(devices, via)
      "{devices[from].name()} forwards to {devices[to].name()} by way of {others}. If one replaced the other, images would go round for ever."
    }
    :address_planned(plan) => "The checklist “{plan_title(devices, plan)}” is going to that host and port, and two devices can’t share them."
    :goes_nowhere => "Those are the settings that it has now."
    :not_open => "That checklist has been closed."
    :not_ready => "That edit is no longer the next to be made."
  }
}

pub fn step_news(devices: [Device], step: Step) -> Text {
  name = devices[step.device].name()
  match step.change {
    :readdress(_) => "Gave {name} its new settings"
    :write_entry(peer, _) => "Recorded the entry for {devices[peer].name()} on {name}"
    :erase_entry(peer) => "Removed the entry for {devices[peer].name()} from {name}"
    :retire => "Retired {name}"
  }
}

pub fn explain_problem(devices: [Device], problem: Problem) -> Text {
  (device, peer) = (devices[problem.device], devices[problem.peer])
  match problem.trouble {
    :stale => explain_stale(devices, problem.device, problem.peer)
    :one_sided => "{device.name()} has no entry for {peer.name()}, which has one for it."
    :leftover => "{device.name()} still has an entry for {peer.name()}, which is retired."
    :no_shared_type => "{device.name()} and {peer.name()} have no image type in common."
    :same_address =>
      "{device.name()} and {peer.name()} are both at {peer.profile.settings.address()}."
    :in_loop => "{device.name()} forwards to {peer.name()}, and from there the forwarding leads back to {device.name()}."
  }
}

// What the engineer at the step's device has to do.
pub fn instruction(devices: [Device], step: Step) -> Text {
  match step.change {
    :readdress(_) => "Change its own settings"
    :write_entry(peer, entry) if entry.forwards =>
      "Set its entry for {devices[peer].name()}, and forward images there"
    :write_entry(peer, _) => "Set its entry for {devices[peer].name()}"
    :erase_entry(peer) => "Remove its entry for {devices[peer].name()}"
    :retire => "Take it out of service"
  }
}

pub fn full_instruction(devices: [Device], step: Step) -> Text {
  settings = step.settings() else return "{instruction(devices, step)}."
  "{instruction(devices, step)}: {settings.summary()}."
}

pub fn plan_title(devices: [Device], plan: Plan) -> Text {
  name = devices[plan.device].name()
  match plan.goal {
    :move(settings) => "Move {name} to {settings.summary()}"
    :replace(successor) => "Replace {name} with {devices[successor].name()}"
  }
}

pub fn explain_clash(devices: [Device], plan: Plan, clash: Clash) -> Text {
  rival = match clash {
    :in_service(id) => "{devices[id].name()} is in service at"
    :planned(id) => "{devices[id].name()} is also being moved to"
  }

  "{rival} {destination(devices, plan).address()}, and two devices can’t share a host and port."
}

// What a checklist's row says of its holds. The warning above the rows explains the other kinds.
pub fn note_on(devices: [Device], item: Item) -> Text? {
  :on_hold(holds) = item.progress else return none
  named = holds.filter(hold => hold is :address_taken(_) | :unknown_entries(_, _))
  if named.is_empty() { none } else { named.map(hold => explain_hold(devices, hold)).join(" ") }
}

pub fn progress_label(item: Item) -> Str {
  match (item.progress, item.step.change) {
    (:confirmed(_), _) => "Confirmed"
    (:ready, _) => "To do"
    (:on_hold(_), _) => "On hold"
    (:waiting, :erase_entry(_)) => "After the retirement"
    (:waiting, :retire) => "After the new entries"
    (:waiting, _) => "After the move"
  }
}
