// How far a plan has got, and what it means for the scanners.
import ../rules/checklists { items_of }
import ../rules/clashes { clash_of }
import ../rules/outlook { outlook }
import ../rules/plans { Plan }
import ../rules/register { PlanId }
import ../store
import ../words
import ./labels { FeedList, RelianceLists }

pub view PlanProgress(plan: Plan) {
  live total = items_of(store.devices, plan).size

  done = plan.confirmed.size

  <p class="progress">
    match plan.state {
      :open => {
        <progress aria-label="Edits confirmed" value={done} max={max(@total, 1)}></progress>
        <span>"{done} of {@total.with_noun("edit", "edits")} confirmed"</span>
      }
      :finished => <span class="status success">
        "Finished, with {done.with_noun("edit", "edits")} confirmed"
      </span>
      :canceled => <span class="status">
        "Canceled, with {done.with_noun("edit", "edits")} confirmed"
      </span>
    }
  </p>
}

pub view PlanCard(id: PlanId) {
  plan = store.register.plans.get(id) else return

  <a class="card plan" href="/checklists/{id}">
    <strong>{words.plan_title(store.devices, plan)}</strong>
    <PlanProgress plan={plan}/>
  </a>
}

pub view ClashNote(plan: Plan) {
  if plan.state != :open { return }

  clash = clash_of(store.devices, store.register.plans, plan) else return

  <p class="alert danger clash">{words.explain_clash(store.devices, plan, clash)}</p>
}

pub view OutlookNote(plan: Plan) {
  live ahead = outlook(store.devices, plan)

  if plan.state != :open { return }

  (outgoing, survivor) = (store.devices[plan.device].name(), store.devices[plan.survivor()].name())

  match @ahead {
    :done => <Note tone="success" text="Nothing is left to do. You can close this checklist."/>
    :smooth => <Note tone="primary" text="No step of this checklist cuts a scanner off."/>
    :held_by_unknown_entry => <Note
      tone="warning"
      text="An unknown entry has the settings of {outgoing}, so some edits may be missing here."
    />
    :survivor_retired => <Note
      tone="danger"
      text="{survivor} is retired. Put it back in service, or cancel this checklist."
    />
    :blocked(reliance) => <Note
      tone="danger"
      text="{outgoing} can’t be retired as things stand, because {survivor} wouldn’t get these images to an archive. Check the image types that it handles."
    >
      <RelianceLists reliance={reliance}/>
    </Note>
    :will_interrupt(feeds) => <Note
      tone="warning"
      text="Once {outgoing} moves, these images reach no archive until the other edits are made."
    >
      <FeedList feeds={feeds}/>
    </Note>
    :will_restore(feeds) => <Note
      tone="warning"
      text="These images reach no archive until more of these edits are confirmed."
    >
      <FeedList feeds={feeds}/>
    </Note>
  }
}

view Note(tone: Literal, text: Str, children: view()) {
  <div class="alert outlook {tone}">
    <p>{text}</p>
    children()
  </div>
}
