// Removes an entry that's for no known device, from its address book or from Problems.
import widgets/dialog
import widgets/toasts
import ../rules/premises { of_device }
import ../rules/problems { UnknownEntry }
import ../store
import ../words

pub view RemoveUnknownButton(entry: UnknownEntry, children: view(), ...button) {
  device = store.devices.get(entry.device) else return

  <button
    ...
    aria-label="Remove the entry {entry.settings.summary()} from {device.name()}"
    on.click={ask_to_remove(entry)}
  >
    children()
  </button>
}

action ask_to_remove(entry: UnknownEntry) {
  skip if running

  premise = of_device(store.register, entry.device)
  name: Text = copy store.devices[entry.device].name()
  if not await dialog.confirm(
    "Has this been done on {name}?",
    detail: "Remove its entry {entry.settings.summary()}.",
    accept: "Yes, it’s done",
    decline: "Not yet",
  ) {
    return
  }

  store.change(
    "Removed an unknown entry from {name}",
    [premise],
    it => it.erase_unknown(entry.device, entry.settings),
  ) catch refusal {
    toasts.show(words.explain_refusal(store.devices, refusal), kind: :error)
  }
}
