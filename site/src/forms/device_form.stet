// Adds a device, or edits the one with the given id.
import text_search
import widgets/combobox { Combobox }
import ../rules/devices { DeviceId, ImageType, Kind, Profile, sites_of }
import ../rules/drafts { ProfileDraft }
import ../store
import ../words
import ./form_parts { Complaint, FormDialog, SettingsFields }

pub view DeviceForm(
  id: DeviceId? = none,
  preset: ProfileDraft = ProfileDraft {},
  on.save: DeviceId,
  on.close,
) {
  var original = id.map(known => store.devices[known].profile)
  var draft = @original.map(profile => ProfileDraft.of(profile)) else preset
  var was_sent = false
  var refusal: Text? = none
  live sites = sites_of(store.devices).filter(site => text_search.contains(site, @draft.site))
  live name_complaint = if @was_sent { @draft.name_complaint(store.devices, id) } else { none }
  live site_complaint = if @was_sent { @draft.site_complaint() } else { none }

  fn submit() {
    @was_sent = true
    store.catch_up()  // Another tab may have taken the name.
    profile = @draft.read(store.devices, id) else return
    saved = save(id, @original, profile) catch refused {
      @refusal = match refused {
        :changed_elsewhere =>
          "This device has been changed in another tab. Cancel, and edit it again."
        else => words.explain_refusal(store.devices, refused)
      }

      return
    }

    on.save(saved)
    on.close()
  }

  <FormDialog
    title={if id is none { "Add a device" } else { "Edit device" }}
    accept="Save device"
    refusal={@refusal}
    on.submit={submit()}
    on.close={on.close()}
  >
    <div class="profile-fields">
      <div class="field">
        <label>
          "Name"
          <input
            autofocus
            autocomplete="off"
            aria-invalid={@name_complaint is not none}
            value={edit @draft.name}
          />
        </label>
        <Complaint text={@name_complaint}/>
      </div>
      <div class="field">
        <label for="site">"Site"</label>
        <Combobox
          id="site"
          aria-invalid={@site_complaint is not none}
          text={@draft.site}
          options={@sites}
          on.input={@draft.site = value}
          on.pick={@draft.site = value}
        >
          view row(site) { {site} }
        </Combobox>
        <Complaint text={@site_complaint}/>
      </div>
      <label>
        "Kind"
        <select value={edit @draft.kind}>
          for kind in Kind.all { <option value={kind.name}>{kind.label}</option> }
        </select>
      </label>
    </div>
    <SettingsFields draft={edit @draft.settings} was_sent={@was_sent}/>
    <ImageTypeFields draft={edit @draft} was_sent={@was_sent}/>
    <label>
      "Notes"
      <textarea
        placeholder="Make, model, room or service contact. No patient data."
        value={edit @draft.notes}
      ></textarea>
    </label>
  </FormDialog>
}

view ImageTypeFields(edit draft: ProfileDraft, was_sent: Bool) {
  <fieldset>
    <legend>"Image types that it handles"</legend>
    <div class="choices">
      for image in ImageType.all {
        <label>
          <input
            type="checkbox"
            checked={@draft.image_types.has(image)}
            on.change={@draft.set_handles(image, checked)}
          />
          {image.label}
        </label>
      }
    </div>
    if was_sent and @draft.image_types.is_empty() { <Complaint text="Choose at least one."/> }
  </fieldset>
}

// An edit is refused if the device is no longer as it was when the form opened.
fn save(id: DeviceId?, original: Profile?, profile: Profile) -> DeviceId {
  known = id else return store.change("Added {profile.name}", [], it => it.add(profile))
  store.change("Saved {profile.name}", [:device(known, original)], it => it.revise(known, profile))
  known
}
