// The keyboard's shortcuts, and the palette that finds a device by name, AE title or address.
import router
import widgets/combobox { Combobox }
import widgets/dialog
import widgets/shortcuts { Command }
import ../rules/devices { DeviceId }
import ../rules/finding { find_devices, label_of }
import ../store

type Action = find | undo | redo

var listener = shortcuts.Listener()
var is_finding = false

live keyed_commands: List<Command<Action>> = [
  Command { id: Action.find, label: "Find a device", keys: "mod+k" },
  Command { id: Action.undo, label: "Undo", keys: "mod+z" },
  Command { id: Action.redo, label: "Redo", keys: "mod+shift+z" },
]

pub fn hear(key: KeyEvent) {
  if @listener.press(key, @keyed_commands) is some(chosen) { run(chosen) }
}

pub fn find_device() { @is_finding = true }

fn run(chosen: Action) {
  match chosen {
    :find => find_device()
    :undo => store.undo_change()
    :redo => store.redo_change()
  }
}

pub view DeviceFinder() {
  if @is_finding { <Finder/> }
}

// shortcuts.Palette can't put the best match first.
view Finder() {
  var text = ""
  live matches = find_devices(store.devices, @text)

  fn open(id: DeviceId) {
    @is_finding = false
    router.push("/devices/{id}")
  }

  <dialog.Dialog class="palette" aria-label="Devices to find" on.close={@is_finding = false}>
    <Combobox
      aria-label="Name, AE title or address"
      placeholder="Name, AE title or address"
      autofocus
      mode={:always_open}
      text={@text}
      options={@matches}
      on.input={@text = value}
      on.pick={open(value)}
    >
      view row(id) {
        device = store.devices.get(id) else return
        {label_of(device)}
      }
    </Combobox>
  </dialog.Dialog>
}
