// Removes an entry that's for no known device, from its address book or from Problems.
import ../rules/premises { of_device }
import ../rules/unknown_entries { UnknownEntry }
import ../store
import ./prompts { ask_if_done, show_refusal }

pub view RemoveUnknownButton(entry: UnknownEntry, children: view(), ...button) {
  device = store.devices.get(entry.device) else return

  <button
    ...
    aria-label="Remove the entry {entry.settings.summary()} from {device.name()}"
    on.click={ask_to_remove(entry)}
  >
    children()
  </button>
}

action ask_to_remove(entry: UnknownEntry) {
  skip if running

  premise = of_device(store.register, entry.device)
  name: Text = copy store.devices[entry.device].name()
  if not await ask_if_done(entry.device, "Remove its entry {entry.settings.summary()}.") { return }

  store.change(
    "Removed an unknown entry from {name}",
    [premise],
    it => it.erase_unknown(entry.device, entry.settings),
  ) catch refusal {
    show_refusal(refusal)
  }
}
