// Every checklist, with the newest first.
import icons { Icon }
import ../parts/layout { Layout }
import ../parts/plan_parts { PlanCard }
import ../rules/positions { positions_in }
import ../rules/register { PlanId }
import ../store

pub view ChecklistIndex() at "/checklists" in Layout {
  live closed = positions_in(store.register.plans).filter(id => not store.open_plans.has(id))

  <title>"Checklists · Connection Register"</title>
  <header>
    <hgroup>
      <h1>"Checklists"</h1>
      <p>"To start one, open " <a href="/devices">"a device"</a> " and choose Move or Replace."</p>
    </hgroup>
  </header>
  if store.open_plans.is_empty() {
    <div class="empty">
      <Icon name={icons.list_checks}/><p>"No move or replacement is under way."</p>
    </div>
  }
  <Plans heading="Under way" ids={store.open_plans}/>
  <Plans heading="Closed" ids={@closed}/>
}

view Plans(heading: Str, ids: [PlanId]) {
  if ids.is_empty() { return }
  <section>
    <h2>{heading}</h2>
    <div class="stack">
      for id in ids.reversed() { <PlanCard id={id}/> }
    </div>
  </section>
}
