// The keyboard's shortcuts, and the palette that finds a device by name, AE title or address.
import router
import widgets/shortcuts { Command }
import ../rules/devices { DeviceId }
import ../store

type Action = find | undo | redo | open(DeviceId)

var listener = shortcuts.Listener()
var is_finding = false

live keyed_commands: List<Command<Action>> = [
  Command { id: Action.find, label: "Find a device", keys: "mod+k" },
  Command { id: Action.undo, label: "Undo", keys: "mod+z" },
  Command { id: Action.redo, label: "Redo", keys: "mod+shift+z" },
]

pub fn hear(key: KeyEvent) {
  if @listener.press(key, @keyed_commands) is some(chosen) { run(chosen) }
}

pub fn find_device() { @is_finding = true }

fn run(chosen: Action) {
  match chosen {
    :find => find_device()
    :undo => store.undo_change()
    :redo => store.redo_change()
    :open(id) => router.push("/devices/{id}")
  }
}

fn command_to_open(id: DeviceId) -> Command<Action> {
  profile = store.devices[id].profile
  Command { id: Action.open(id), label: "{profile.name} · {profile.settings.summary()}" }
}

pub view DeviceFinder() {
  if @is_finding {
    commands = List.filled_by(store.devices.size, id => command_to_open(id))
    <shortcuts.Palette commands={commands} on.run={run(value)} on.close={@is_finding = false}/>
  }
}
