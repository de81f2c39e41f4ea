import messages
import ./example { Sample, example_register, id_of }
import ./rules/checklists { items_of }
import ./rules/unknown_entries { UnknownEntry, matches_of }

with Intl = messages.English {}

test "a refused retirement names every scanner, however many there are" {
  var register = example_register()
  register.record(Step { device: id_of(:old_router), change: :retire }) catch refusal {
    expect explain_refusal(register.network.devices, refusal)
      == "It’s still the only path to an archive. That path works now for X-ray Room 3 (X-ray), Breast Unit (Mammography, Tomosynthesis), Harbour X-ray (X-ray), and Screening Van (Mammography). That path needs mending for Harbour Ultrasound (Ultrasound)."
    return
  }

  panic("Brigid Router was retired")
}

// What Problems would say if MRI 1 had that device's settings as an unknown entry.
fn note_on_entry_like(sample: Sample) -> Text? {
  devices = example_register().network.devices
  entry = UnknownEntry { device: id_of(:mri_1), settings: devices[id_of(sample)].profile.settings }
  explain_matches(devices, entry.device, matches_of(devices, entry))
}

test "an unknown entry's note names a retired device that it matches, and never its own" {
  expect note_on_entry_like(:mri_1) is none
  expect note_on_entry_like(:legacy_pacs)
    == "It has exactly the settings of Legacy PACS. Import the address book of MRI 1 again, or remove the entry."
}

test "a move that's held for two reasons gives both" {
  var devices = copy example_register().network.devices
  devices[id_of(:mri_1)].unknown_entries.add(devices[id_of(:breast_pacs)].profile.settings)
  taken = devices[id_of(:main_pacs)].profile.settings
  plan = Plan { device: id_of(:breast_pacs), goal: :move(taken), started: Clock.now() }
  reason = note_on(devices, items_of(devices, plan)[0]) else ""
  expect reason.starts_with("Main PACS is in service at that host and port")
    and reason.contains(" MRI 1 has an unknown entry with exactly the settings of Breast Archive.")
}
