// Retires a device, or shows what stands in the way.
import widgets/dialog
import ../parts/labels { RelianceLists }
import ../rules/devices { DeviceId }
import ../rules/holds { holds_on }
import ../rules/network { Step }
import ../rules/premises { of_device }
import ../store
import ../words
import ./form_parts { FormDialog }

pub view RetireDialog(id: DeviceId, on.close) {
  var premise = of_device(store.register, id)
  var refusal: Text? = none
  live name = store.devices[id].name()
  live step = Step { device: id, change: :retire }
  live holds = holds_on(store.devices, @step)
  live listings = store.devices.count(device => not device.is_retired and device.book.has(id))

  fn retire() {
    store.record(@step, [@premise]) catch refused {
      @refusal = words.explain_refusal(store.devices, refused)
      return
    }

    on.close()
  }

  if @holds.is_empty() {
    <FormDialog
      title="Retire {@name}?"
      accept="Retire device"
      refusal={@refusal}
      on.submit={retire()}
      on.close={on.close()}
    >
      <p>"No other scanner relies on it to reach an archive."</p>
      <p>"It stays in the register, and can be put back in service."</p>
      if @listings > 0 {
        <p>
          "It will be left over in {@listings.with_noun("address book", "address books")}, which you’ll find under Problems."
        </p>
      }
    </FormDialog>
  } else {
    <dialog.Dialog class="form-dialog" aria-label="Can’t retire" on.close={on.close()}>
      <form on.submit={on.close()}>
        <h2>"{@name} can’t be retired yet"</h2>
        for at, hold in @holds key at {
          if hold is :only_path(reliance) {
            <p>
              "It’s the only path to an archive for these images. Give them another, or replace it."
            </p>
            <RelianceLists reliance={reliance}/>
          } else {
            <p>{words.explain_hold(store.devices, hold)}</p>
          }
        }
        <footer><button autofocus>"Close"</button></footer>
      </form>
    </dialog.Dialog>
  }
}
