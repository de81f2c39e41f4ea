// One plan's edits, by site, to be confirmed one at a time.
import icons { Icon }
import locale
import widgets/dialog
import ../download { download }
import ../parts/labels { DeviceLink, SettingsLine }
import ../parts/layout { Layout }
import ../parts/not_found { NotFound }
import ../parts/plan_parts { ClashNote, OutlookNote, PlanProgress }
import ../parts/prompts { show_refusal }
import ../rules/checklists { Item, checklist_of }
import ../rules/network { Step }
import ../rules/plans { Plan, is_done }
import ../rules/premises { Premise, of_being_done, of_plan }
import ../rules/register { PlanId }
import ../sheets { checklist_sheet }
import ../store
import ../words

pub view ChecklistScreen(id: PlanId) at "/checklists/{id}" in Layout {
  if store.register.plans.get(id) is some(plan) {
    <Checklist id={id} plan={plan}/>
  } else {
    <NotFound
      heading="That checklist isn’t in this register"
      link="See all checklists"
      to="/checklists"
    />
  }
}

view Checklist(id: PlanId, plan: Plan) {
  live sites = checklist_of(store.devices, plan)
  live title = words.plan_title(store.devices, plan)

  <title>"{@title} · Connection Register"</title>
  <header>
    <hgroup>
      <h1>{@title}</h1>
      <p>"Started {locale.moment_date(plan.started)}. An edit counts only once it’s confirmed."</p>
    </hgroup>
    <Actions id={id} plan={plan}/>
  </header>
  <PlanProgress plan={plan}/>
  <ClashNote plan={plan}/>
  <OutlookNote plan={plan}/>
  for group in @sites {
    <section>
      <header>
        <h2>{group.site}</h2>
        <span class="muted tally">
          "{group.items.count(item => item.is_confirmed())} of {group.items.size}"
        </span>
      </header>
      <ul class="tasks">
        for i, item in group.items key i { <ItemRow id={id} item={item}/> }
      </ul>
    </section>
  }
}

view Actions(id: PlanId, plan: Plan) {
  <div class="row no-print">
    <button on.click={Window.print()}><Icon name={icons.printer}/>"Print"</button>
    <button
      aria-label="Download as CSV"
      on.click={download("checklist.csv", checklist_sheet(store.devices, plan))}
    >
      <Icon name={icons.download}/>"CSV"
    </button>
    if plan.state == :open and is_done(store.devices, plan) {
      <button class="primary" on.click={close(id, "Closed the checklist", closing_premises(id))}>
        "Close checklist"
      </button>
    } else if plan.state == :open {
      <button on.click={ask_to_cancel(id)}>"Cancel checklist"</button>
    }
  </div>
}

view ItemRow(id: PlanId, item: Item) {
  step = item.step

  <li
    class.confirmed={item.is_confirmed()}
    class.waiting={item.progress is :waiting | :on_hold(_)}
    tabindex="-1"
  >
    <div class="subject"><DeviceLink id={step.device}/></div>
    <div class="detail">
      <p>{words.instruction(store.devices, step)}</p>
      if words.note_on(store.devices, item) is some(reason) { <p class="danger">{reason}</p> }
      if step.settings() is some(settings) {
        <dl class="values">
          if not item.is_confirmed() and step.replaced_settings(store.devices) is some(present) {
            <dt>"From"</dt>
            <dd><SettingsLine settings={present} versus={settings}/></dd>
          }
          <dt>"To"</dt>
          <dd><SettingsLine settings={settings}/></dd>
        </dl>
      }
    </div>
    <div class="outcome">
      match item.progress {
        :confirmed(at) => <span class="success">
          <Icon name={icons.circle_check}/>{locale.date_time(at)}
        </span>
        :waiting | :on_hold(_) => <span class="muted">{words.progress_label(item)}</span>
        // The page may shift under a double click, whose second half mustn't confirm another edit.
        :ready => <button
          class="no-print"
          aria-label="Confirm: {words.step_news(store.devices, step)}"
          on.click={if event.click_count <= 1 { confirm(id, step) }}
        >
          <Icon name={icons.check}/>"Confirm"
        </button>
      }
    </div>
  </li>
}

fn confirm(id: PlanId, step: Step) {
  (news, now) = (words.step_news(store.devices, step), Clock.now())
  store.change(news, [of_plan(store.register, id)], it => it.confirm(id, step, now)) catch refusal {
    show_refusal(refusal)
  }
}

fn closing_premises(id: PlanId) -> List<Premise> {
  [of_plan(store.register, id), of_being_done(store.register, id)]
}

fn close(id: PlanId, news: Str, premises: [Premise]) {
  store.change(news, premises, it => it.close_plan(id)) catch refusal { show_refusal(refusal) }
}

action ask_to_cancel(id: PlanId) {
  skip if running

  premises = closing_premises(id)
  detail = "The edits that are confirmed stay in the register. The rest are dropped."
  if await dialog.confirm(
    "Cancel this checklist?",
    detail: detail,
    accept: "Drop the rest",
    decline: "Keep it",
    is_destructive: true,
  ) {
    close(id, "Canceled the checklist", premises)
  }
}
