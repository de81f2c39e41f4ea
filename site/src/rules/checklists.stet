// A plan as the engineers see it: its edits by site, and how each one stands.
import ./devices { Device, is_in_service }
import ./holds { Hold, early_holds_on, holds_on, holds_on_plan, is_borne_out, leaves_unknown_entry }
import ./network { Step }
import ./plans {
  Confirmation, Plan, is_confirmable, is_due, is_left, is_ready, must_follow, remaining_steps,
  stage,
}

pub type Progress = confirmed(Moment) | ready | waiting | on_hold(List<Hold>)

pub data Item { step: Step, progress: Progress }

pub fn Item.is_confirmed(self) -> Bool { @progress is :confirmed(_) }

pub data SiteItems { key site: Text, items: List<Item> }

// All that a checklist shows, on the screen, on paper or in a spreadsheet.
pub fn checklist_of(devices: [Device], plan: Plan) -> List<SiteItems> {
  // Each site has one heading. Under it are its own devices' edits, none missed and none twice.
  claim result.all_distinct(group => group.site)
  claim every group in result {
    every item: Item {
      times_in(group.items, item)
        == if is_at_site(devices, item, group.site) { times_shown(devices, plan, item) } else { 0 }
    }
  }

  claim every item: Item {
    times_shown(devices, plan, item) == 0
      or any group in result { is_at_site(devices, item, group.site) }
  }

  // Someone who works down a site's list never comes to an edit before one that it waits for.
  claim every group in result { is_in_order(group.items) }

  // An edit is offered just when `Register.confirm` would accept it.
  claim every step: Step {
    (any group in result { group.items.has(Item { step, progress: :ready }) })
      == is_confirmable(devices, plan, step)
  }

  // One that's on hold has a reason, and each that it gives is so.
  claim every group in result {
    every item in group.items { has_true_reasons(devices, plan, item) }
  }

  by_site(devices, items_of(devices, plan))
}

spec fn has_true_reasons(devices: [Device], plan: Plan, item: Item) -> Bool {
  :on_hold(holds) = item.progress else return true
  holds.size > 0 and every hold in holds {
    is_borne_out(devices, item.step, hold)
      and (hold is not :survivor_retired(_) or hold == :survivor_retired(plan.survivor()))
  }
}

// Which rows are shown, and how each stands, is claimed apart from the reasons for a hold.
spec fn without_reasons(item: Item) -> Item {
  if item.progress is :on_hold(_) { Item { step: item.step, progress: :on_hold([]) } } else { item }
}

spec fn times_in(items: [Item], item: Item) -> Int {
  items.count(it => without_reasons(it) == item)
}

// A row is shown once for each confirmation, and once for each edit that an open plan has left.
spec fn times_shown(devices: [Device], plan: Plan, item: Item) -> Int {
  if item.progress is :confirmed(at) {
    return plan.confirmed.count_of(Confirmation { step: item.step, at })
  }

  Int(
    plan.state == :open
      and is_left(devices, plan, item.step)
      and item.progress == standing(devices, plan, item.step)
  )
}

spec fn standing(devices: [Device], plan: Plan, step: Step) -> Progress {
  if is_confirmable(devices, plan, step) { return :ready }
  if leaves_unknown_entry(devices, step) { return :on_hold([]) }
  if is_in_service(devices, plan.survivor()) and not is_due(devices, plan, step) {
    :waiting
  } else {
    :on_hold([])
  }
}

spec fn is_at_site(devices: [Device], item: Item, site: Str) -> Bool {
  0 <= item.step.device < devices.size and devices[item.step.device].profile.site == site
}

spec fn is_in_order(items: [Item]) -> Bool {
  every below in 0..items.size {
    every above in 0..below {
      not must_follow(items[above].step.change, items[below].step.change)
    }
  }
}

// The order doesn't depend on progress, so a row stays where it is when it's confirmed.
pub fn items_of(devices: [Device], plan: Plan) -> List<Item> {
  claim every item: Item { times_in(result, item) == times_shown(devices, plan, item) }
  claim every item in result { has_true_reasons(devices, plan, item) }
  claim is_in_order(result)

  remaining = if plan.state == :open { remaining_steps(devices, plan) } else { List<Step>() }
  done = plan.confirmed.map(it => Item { step: it.step, progress: :confirmed(it.at) })
  to_do =
    remaining.map(step => Item { step, progress: progress_of(devices, plan, step, remaining) })

  prove every item: Item {
    times_in(done + to_do, item) == times_shown(devices, plan, item)
  } by {
    counts_confirmations(plan.confirmed, item)
    counts_steps(remaining, to_do, item)
  }

  (done + to_do).sorted_by(
    item => (stage(item.step.change), item.step.device, item.step.peer() else 0)
  )
}

proof fn counts_confirmations(log: [Confirmation], item: Item) {
  claim times_in(log.map(it => Item { step: it.step, progress: :confirmed(it.at) }), item)
    == if item.progress is :confirmed(at) {
      log.count_of(Confirmation { step: item.step, at })
    } else {
      0
    }

  if log.size > 0 { counts_confirmations(log[..log.size - 1], item) }
}

proof fn counts_steps(steps: [Step], items: [Item], item: Item) {
  require steps.all_distinct(step => step) and items.size == steps.size
  require every at in 0..steps.size { items[at].step == steps[at] }
  claim times_in(items, item) == Int(items.any(it => without_reasons(it) == item))

  if steps.size > 0 {
    counts_steps(steps[..steps.size - 1], items[..items.size - 1], item)
  }
}

// An edit that would be refused is never shown as ready, or someone might make it first.
fn progress_of(devices: [Device], plan: Plan, step: Step, remaining: [Step]) -> Progress {
  claim has_true_reasons(devices, plan, Item { step, progress: result })
  claim if plan.state == :open
      and remaining.has(step)
      and every other: Step { remaining.has(other) == is_left(devices, plan, other) } {
    without_reasons(Item { step, progress: result }).progress == standing(devices, plan, step)
  }

  // These are said before the edit's turn, since matching an unknown entry may add earlier edits.
  early = holds_on_plan(devices, plan) + early_holds_on(devices, step)
  if not early.is_empty() { return :on_hold(early) }
  if not is_ready(step, remaining) { return :waiting }

  holds = holds_on(devices, step)
  if holds.is_empty() { :ready } else { :on_hold(holds) }
}

// The sites come in the order of their first items.
fn by_site(devices: [Device], items: [Item]) -> List<SiteItems> {
  claim result.all_distinct(group => group.site)
  claim every group in result {
    group.items == items.filter(item => is_at_site(devices, item, group.site))
  }

  claim every item in items {
    any group in result { is_at_site(devices, item, group.site) }
  }

  var sites = Map<Text, List<Item>>()
  for at, item in items {
    invariant every site: Text {
      (sites.get(site) else []) == items[..at].filter(it => is_at_site(devices, it, site))
    }

    invariant every it in items[..at] {
      0 <= it.step.device < devices.size and sites.has(devices[it.step.device].profile.site)
    }

    sites.get_or_insert(devices[item.step.device].profile.site, []).push(item)
  }

  sites.map((site, there) => SiteItems { site, items: there })
}
