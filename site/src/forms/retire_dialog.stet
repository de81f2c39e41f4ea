// Retires a device, or shows what stands in the way.
import widgets/dialog
import ../parts/labels { RelianceLists }
import ../rules/devices { DeviceId }
import ../rules/network { Step }
import ../rules/premises { of_device }
import ../rules/reliance { reliance_on }
import ../rules/unknown_entries { unknown_entry_owners }
import ../store
import ../words
import ./form_parts { FormDialog }

pub view RetireDialog(id: DeviceId, on.close) {
  var premise = of_device(store.register, id)
  var refusal: Text? = none
  live name = store.devices[id].name()
  live reliance = reliance_on(store.devices, id)
  live owners = unknown_entry_owners(store.devices, id, store.devices[id].profile.settings)
  live listings = store.devices.count(device => not device.is_retired and device.book.has(id))

  fn retire() {
    store.record(Step { device: id, change: :retire }, [@premise]) catch refused {
      @refusal = words.explain_refusal(store.devices, refused)
      return
    }

    on.close()
  }

  if @reliance.is_empty() and @owners.is_empty() {
    <FormDialog
      title="Retire {@name}?"
      accept="Retire device"
      refusal={@refusal}
      on.submit={retire()}
      on.close={on.close()}
    >
      <p>"No other scanner relies on it to reach an archive."</p>
      <p>"It stays in the register, and can be put back in service."</p>
      if @listings > 0 {
        <p>
          "It will be left over in {@listings.with_noun("address book", "address books")}, which you’ll find under Problems."
        </p>
      }
    </FormDialog>
  } else {
    <dialog.Dialog class="form-dialog" aria-label="Can’t retire" on.close={on.close()}>
      <form on.submit={on.close()}>
        <h2>"{@name} can’t be retired yet"</h2>
        if not @owners.is_empty() {
          <p>{words.explain_unknown_entries(store.devices, id, @owners)}</p>
        }
        if not @reliance.is_empty() {
          <p>
            "It’s the only path to an archive for these images. Give them another, or replace it."
          </p>
          <RelianceLists reliance={@reliance}/>
        }
        <footer><button autofocus>"Close"</button></footer>
      </form>
    </dialog.Dialog>
  }
}
