// Records what one device's address book says about another.
import text_search
import widgets/combobox { Combobox }
import ../parts/labels { SettingsLine }
import ../rules/devices { DeviceId, Entry }
import ../rules/drafts { SettingsDraft }
import ../rules/names { Names }
import ../rules/network { Change, Step }
import ../rules/positions { positions_in }
import ../rules/premises { Premise, of_link }
import ../store
import ../words
import ./form_parts { Complaint, FormDialog, SettingsFields }

// With no `peer`, the form asks which device the entry is for. A new entry starts blank, since one
// that was filled in already could be saved without anyone having looked at the device.
pub view EntryForm(owner: DeviceId, peer: DeviceId? = none, on.close) {
  live existing = store.devices[owner].book.get(try peer)
  var chosen = peer
  var premises = premises_for(owner, peer)
  var draft = @existing.map(entry => SettingsDraft.of(entry.settings)) else SettingsDraft {}
  var forwards = @existing?.forwards else false
  var was_sent = false
  var refusal: Text? = none
  live other = store.devices.get(try @chosen)

  // A retired router counts too, or saving the entry for it would drop its forwarding unseen.
  live is_between_routers = store.devices[owner].is_a(:router) and @other?.profile.kind == :router

  fn record(change: Change) {
    store.record(Step { device: owner, change }, @premises) catch refused {
      @refusal = words.explain_refusal(store.devices, refused)
      return
    }

    on.close()
  }

  fn submit() {
    @was_sent = true
    settings = @draft.read() else return
    record(:write_entry(@chosen else return, Entry {
      settings,
      forwards: @forwards and @is_between_routers,
    }))
  }

  <FormDialog
    title={title_for(owner, peer)}
    accept="Save entry"
    refusal={@refusal}
    on.submit={submit()}
    on.close={on.close()}
  >
    view buttons() {
      if peer is some(id) and @existing is not none {
        <button type="button" class="ghost danger start" on.click={record(:erase_entry(id))}>
          "Remove entry"
        </button>
      }
    }
    <p class="muted">"Copy what the address book says now, mistakes and all."</p>
    if peer is none {
      <PeerField
        owner={owner}
        is_missing={@was_sent and @chosen is none}
        on.choose={(@chosen, @premises) = (value, premises_for(owner, value))}
      />
    }
    <SettingsFields draft={edit @draft} was_sent={@was_sent}/>
    if @other is some(device) {
      <div class="comparison">
        <span>
          "{device.name()} really has "
          <SettingsLine settings={device.profile.settings}/>
        </span>
        <button
          type="button"
          class="link"
          on.click={@draft = SettingsDraft.of(device.profile.settings)}
        >
          "Copy these in"
        </button>
      </div>
      if @is_between_routers {
        <label>
          <input type="checkbox" checked={edit @forwards}/>"It forwards images to {device.name()}"
        </label>
      }
    }
  </FormDialog>
}

fn premises_for(owner: DeviceId, peer: DeviceId?) -> List<Premise> {
  of_link(store.register, owner, peer else return [])
}

fn title_for(owner: DeviceId, peer: DeviceId?) -> Text {
  name = store.devices[owner].name()
  if peer is some(id) and store.devices.get(id) is some(other) {
    "Entry for {other.name()} on {name}"
  } else {
    "New entry on {name}"
  }
}

view PeerField(owner: DeviceId, is_missing: Bool, on.choose: DeviceId?) {
  var text = ""
  live unlisted =
    positions_in(store.devices).filter(id => id != owner and not store.devices[owner].book.has(id))
  live names = Names(store.devices)
  live named = @names.find(@text).first()
  live exact = @unlisted.first_where(id => @named == id)
  live matches = @unlisted
    .filter(id => @exact == id or text_search.contains(store.devices[id].name(), @text))
    .sorted_by(id => @exact != id)

  // If the named device can't be given an entry, Enter mustn't choose another in its place.
  live mode = if @named == @exact { combobox.Mode.auto_highlight } else { :suggest }

  fn type_name(name: Str) {
    @text = name
    on.choose(@exact)
  }

  <div class="field">
    <label for="peer">"The device that it’s for"</label>
    <Combobox
      id="peer"
      autofocus
      mode={@mode}
      text={@text}
      options={@matches}
      no_options="No device without an entry has that name."
      on.input={type_name(value)}
      on.pick={
        @text = store.devices[value].name()
        on.choose(value)
      }
    >
      view row(id) {
        device = store.devices.get(id) else return
        "{device.name()} "
        <small class="muted">
          if device.is_retired { "Retired" } else { {device.profile.site} }
        </small>
      }
    </Combobox>
    if is_missing { <Complaint text="Choose a device from the list."/> }
  </div>
}
