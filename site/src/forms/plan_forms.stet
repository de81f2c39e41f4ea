// The forms that start a checklist. Neither plan changes any device.
import router
import unicode
import ../rules/devices { DeviceId, ids_of }
import ../rules/drafts { ProfileDraft, SettingsDraft }
import ../rules/finding { in_typing_order }
import ../rules/plans { Goal }
import ../rules/premises { Premise, of_device }
import ../store
import ../words
import ./device_form { DeviceForm }
import ./form_parts { Complaint, FormDialog, SettingsFields }

// Goes to the new checklist, or else returns the reason why there's none.
fn start(id: DeviceId, goal: Goal, premises: [Premise]) -> Text? {
  now = Clock.now()
  plan = store.change(
    "Started a checklist",
    premises,
    it => it.start_plan(id, goal, now),
  ) catch refusal {
    return words.explain_refusal(store.devices, refusal)
  }

  router.push("/checklists/{plan}")
  none
}

pub view MoveForm(id: DeviceId, on.close) {
  var draft = SettingsDraft.of(store.devices[id].profile.settings)
  var premise = of_device(store.register, id)
  var was_sent = false
  var refusal: Text? = none

  fn submit() {
    (@was_sent, @refusal) = (true, none)
    @refusal = start(id, :move(@draft.read() else return), [@premise])
  }

  <FormDialog
    title="Move {store.devices[id].name()}"
    accept="Create checklist"
    refusal={@refusal}
    on.submit={submit()}
    on.close={on.close()}
  >
    <p class="muted">
      "Give the settings that it will have. You’ll get a list of every device to update, and nothing changes until you confirm each edit."
    </p>
    <SettingsFields draft={edit @draft} was_sent={@was_sent}/>
  </FormDialog>
}

pub view ReplaceForm(id: DeviceId, on.close) {
  var successor: DeviceId? = none
  var is_adding = false
  var premise = of_device(store.register, id)
  var was_sent = false
  var refusal: Text? = none
  live profile = store.devices[id].profile
  live kind = unicode.lower(@profile.kind.label)
  live candidates = in_typing_order(
    store.devices,
    ids_of(store.devices, @profile.kind).filter(other => other != id),
  )

  fn submit() {
    @was_sent = true
    other = @successor else return
    @refusal = start(id, :replace(other), [@premise, of_device(store.register, other)])
  }

  if @is_adding {
    preset = ProfileDraft {
      site: @profile.site,
      kind: @profile.kind,
      image_types: @profile.image_types,
    }
    <DeviceForm
      preset={preset}
      on.save={(@successor, @refusal) = (value, none)}
      on.close={@is_adding = false}
    />
  } else {
    <FormDialog
      title="Replace {@profile.name}"
      accept="Create checklist"
      refusal={@refusal}
      on.submit={submit()}
      on.close={on.close()}
    >
      <p class="muted">
        "Its successor is connected beside it first, so that no scanner is cut off. Then it’s retired, and removed from the address books."
      </p>
      <div class="field">
        <label>
          "Successor"
          <select value={edit @successor} on.change={@refusal = none}>
            <option value="">"Choose one…"</option>
            for other in @candidates {
              <option value="{other}">{store.devices[other].name()}</option>
            }
          </select>
        </label>
        if @was_sent and @successor is none {
          <Complaint text="Choose one, or add a new {@kind}."/>
        }
      </div>
      <p>
        <button type="button" class="link" on.click={@is_adding = true}>
          "Add a new {@kind} to the register"
        </button>
      </p>
      if @successor is some(other) { <MissingTypes id={id} successor={other}/> }
    </FormDialog>
  }
}

view MissingTypes(id: DeviceId, successor: DeviceId) {
  device = store.devices.get(successor) else return
  missing = store.devices[id].profile.image_types.filter(image => not device.handles(image))

  if not missing.is_empty() {
    <p class="alert warning">"{device.name()} doesn’t handle {words.image_list(missing)}."</p>
  }
}
