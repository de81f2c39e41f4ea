// What several screens ask before a change, and say when one is refused.
import widgets/dialog
import widgets/toasts
import ../rules/devices { DeviceId }
import ../rules/refusals { Refusal }
import ../store
import ../words

// The page contacts no device, so someone has to say that the edit has been made there.
pub fn ask_if_done(device: DeviceId, instruction: Str) -> Bool {
  await dialog.confirm(
    "Has this been done on {store.devices[device].name()}?",
    detail: instruction,
    accept: "Yes, it’s done",
    decline: "Not yet",
  )
}

// This is for a change that has no form of its own to show the refusal in.
pub fn show_refusal(refusal: Refusal) {
  toasts.show(words.explain_refusal(store.devices, refusal), kind: :error)
}
