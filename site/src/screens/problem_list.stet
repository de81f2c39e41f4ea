// Every entry that doesn't match, by the site where it has to be mended.
import icons { Icon }
import widgets/toasts
import ../forms/entry_form { EntryForm }
import ../parts/labels { DeviceLink, SettingsLine, TroubleBadge }
import ../parts/layout { Layout }
import ../parts/prompts { ask_if_done, show_refusal }
import ../parts/remove_unknown { RemoveUnknownButton }
import ../rules/devices { sites_of }
import ../rules/network { Step }
import ../rules/premises { of_link }
import ../rules/problems { Problem, is_held_back, remedy }
import ../rules/register { PlanId }
import ../rules/unknown_entries { UnknownEntry, matches_of }
import ../store
import ../words

pub view ProblemList() at "/problems" in Layout {
  <title>"Problems · Connection Register"</title>
  <header>
    <hgroup>
      <h1>"Problems"</h1>
      <p>"Mend each one at the device itself, and then confirm it here."</p>
    </hgroup>
  </header>
  if store.problem_count == 0 {
    <div class="empty">
      <Icon name={icons.circle_check}/>
      <p>"Every recorded entry agrees with the device that it’s for."</p>
    </div>
  }
  for site in sites_of(store.devices) {
    problems = store.problems.filter(problem => store.devices[problem.device].profile.site == site)
    unknown =
      store.unknown_entries.filter(entry => store.devices[entry.device].profile.site == site)
    if problems.is_empty() and unknown.is_empty() { continue }
    <section>
      <h2>{site}</h2>
      <ul class="tasks" tabindex="-1">
        for problem in problems key (problem.trouble, problem.device, problem.peer) {
          <ProblemRow problem={problem}/>
        }
        for entry in unknown key (entry.device, entry.settings.summary()) {
          <UnknownRow entry={entry}/>
        }
      </ul>
    </section>
  }
}

view ProblemRow(problem: Problem) {
  var is_recording = false
  device = store.devices.get(problem.device) else return
  peer = store.devices.get(problem.peer) else return

  <li>
    <div class="subject">
      <DeviceLink id={problem.device}/><TroubleBadge trouble={problem.trouble}/>
    </div>
    <div class="detail">
      <p>{words.explain_problem(store.devices, problem)}</p>
      <dl class="values">
        if problem.trouble is :stale | :leftover and device.book.get(problem.peer) is some(entry) {
          <dt>"Says"</dt>
          <dd><SettingsLine settings={entry.settings} versus={peer.profile.settings}/></dd>
        }
        if problem.trouble is :stale | :one_sided {
          <dt>"Should say"</dt>
          <dd><SettingsLine settings={peer.profile.settings}/></dd>
        }
      </dl>
    </div>
    // Nothing says which way two routers forward, so their missing entry needs the whole form.
    if problem.trouble == :one_sided and device.is_a(:router) and peer.is_a(:router) {
      <button on.click={@is_recording = true}>"Record the entry"</button>
    } else if held_back_by(problem) is some(plan) {
      <a href="/checklists/{plan}">"Waits on a checklist"</a>
    } else if remedy(store.devices, problem) is some(step) {
      <button
        aria-label="Confirm the fix for {peer.name()} on {device.name()}"
        on.click={ask_to_confirm(problem, step)}
      >
        "Confirm the fix"
      </button>
    }
    if @is_recording {
      <EntryForm owner={problem.device} peer={problem.peer} on.close={@is_recording = false}/>
    }
  </li>
}

view UnknownRow(entry: UnknownEntry) {
  device = store.devices.get(entry.device) else return
  matches = matches_of(store.devices, entry)

  <li>
    <div class="subject">
      <DeviceLink id={entry.device}/><span class="badge warning">"Unknown"</span>
    </div>
    <div class="detail">
      <p>"{device.name()} has an entry that matched no device when it was imported."</p>
      if words.explain_matches(store.devices, entry.device, matches) is some(note) {
        <p class="danger">{note}</p>
      }
      <dl class="values">
        <dt>"Says"</dt>
        <dd><SettingsLine settings={entry.settings}/></dd>
      </dl>
    </div>
    <RemoveUnknownButton entry={entry}>"Remove entry"</RemoveUnknownButton>
  </li>
}

fn held_back_by(problem: Problem) -> PlanId? {
  step = try remedy(store.devices, problem)
  store.open_plans.first_where(id => is_held_back(store.devices, store.register.plans[id], step))
}

action ask_to_confirm(problem: Problem, step: Step) {
  skip if running

  premises = of_link(store.register, problem.device, problem.peer)
  if not await ask_if_done(step.device, words.full_instruction(store.devices, step)) { return }

  if not store.problems.has(problem) {
    return toasts.show("Another tab has dealt with that problem.")
  }

  store.record(step, premises) catch refusal { show_refusal(refusal) }
}
