// One device: its settings, its address book, and what depends on it.
import icons { Icon }
import ../forms/device_form { DeviceForm }
import ../forms/plan_forms { MoveForm, ReplaceForm }
import ../forms/retire_dialog { RetireDialog }
import ../parts/address_book { AddressBook }
import ../parts/labels { ImageBadges, ReachStatus, RelianceLists }
import ../parts/layout { Layout }
import ../parts/not_found { NotFound }
import ../parts/plan_parts { PlanCard }
import ../parts/prompts { show_refusal }
import ../parts/trace_list { TraceList }
import ../rules/devices { DeviceId, Profile }
import ../rules/holds { holds_on }
import ../rules/network { Step }
import ../rules/premises { of_device }
import ../rules/settings { Field }
import ../store
import ../words

pub view DeviceScreen(id: DeviceId) at "/devices/{id}" in Layout {
  if store.devices.get(id) is some(device) {
    <title>"{device.name()} · Connection Register"</title>
    <header>
      <hgroup>
        <h1>{device.name()}</h1>
        <p>"{device.profile.kind.label} at {device.profile.site}"</p>
      </hgroup>
      if device.is_retired {
        <button on.click={reinstate(id)}>"Put back in service"</button>
      } else {
        <Actions id={id}/>
      }
    </header>
    if device.is_retired {
      <p class="alert">"This device is retired, so none of its connections count."</p>
    }
    <Facts profile={device.profile}/>
    if store.register.open_plan_for(id) is some(plan) { <PlanCard id={plan}/> }
    if device.is_a(:scanner) {
      <section>
        <header><h2>"Path to an archive"</h2><ReachStatus reach={store.reach(id)}/></header>
        <TraceList scanner={id}/>
      </section>
    }
    <AddressBook id={id}/>
    if device.is_a(:router) or device.is_a(:archive) { <Dependents id={id}/> }
  } else {
    <NotFound heading="That device isn’t in this register" link="See all devices" to="/devices"/>
  }
}

fn reinstate(id: DeviceId) {
  store.change(
    "Put {store.devices[id].name()} back in service",
    [of_device(store.register, id)],
    it => it.reinstate(id),
  ) catch refusal {
    show_refusal(refusal)
  }
}

type Form = edit_device | move | replace | retire

view Actions(id: DeviceId) {
  var form: Form? = none

  <div class="row">
    <button on.click={@form = :edit_device}><Icon name={icons.pencil}/>"Edit"</button>
    if store.register.open_plan_for(id) is none {
      <button on.click={@form = :move}><Icon name={icons.map_pin}/>"Move"</button>
      <button on.click={@form = :replace}><Icon name={icons.arrow_right_left}/>"Replace"</button>
    }
    <button on.click={@form = :retire}><Icon name={icons.power}/>"Retire"</button>
  </div>
  match @form {
    some(:edit_device) => <DeviceForm id={id} on.close={@form = none}/>
    some(:move) => <MoveForm id={id} on.close={@form = none}/>
    some(:replace) => <ReplaceForm id={id} on.close={@form = none}/>
    some(:retire) => <RetireDialog id={id} on.close={@form = none}/>
    none => {}
  }
}

view Facts(profile: Profile) {
  <dl class="facts">
    for field in Field.all {
      <div><dt>{field.label}</dt><dd class="mono">{profile.settings.text_of(field)}</dd></div>
    }
    <div class="types">
      <dt>"Image types"</dt><dd><ImageBadges images={profile.image_types}/></dd>
    </div>
    if not profile.notes.is_empty() {
      <div class="notes"><dt>"Notes"</dt><dd>{profile.notes}</dd></div>
    }
  </dl>
}

view Dependents(id: DeviceId) {
  live holds = holds_on(store.devices, Step { device: id, change: :retire })

  <section class="dependents">
    <h2>"Scanners with no other path"</h2>
    if @holds.is_empty() {
      <p class="muted">"None. Retiring this device would cut no scanner off."</p>
    }
    for at, hold in @holds key at {
      if hold is :only_path(reliance) {
        <p class="muted">
          "These images can reach an archive only through this device, so it can’t be retired."
        </p>
        <RelianceLists reliance={reliance}/>
      } else {
        <p class="danger">{words.explain_hold(store.devices, hold)}</p>
      }
    }
  </section>
}
