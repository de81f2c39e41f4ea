import test_tabs { css, open_tab }
import ../helpers {
  add_device, changed_elsewhere, confirm_all, confirm_first, edit_device, figures, go_to_device,
  is_announced, open_device, open_saved, progress, remove_entry, saved_text, type_settings,
  with_similar_names,
}

with test_tabs

test "a connection works only once both ends have been recorded correctly" {
  tab = open_device("Harbour X-ray")
  tab.click("Add entry")
  tab.type("The device that it’s for", "main p")
  tab.press("enter")
  expect tab.value("Host") == ""
  tab.click("Copy these in")
  tab.click("Save entry")
  expect tab.texts(css(".verdict .status")) == ["Working", "One-sided"]

  tab.click("Edit the entry for Harbour X-ray on Main PACS")
  type_settings(tab, "HBR_DX1", "10.40.1.41", "105")
  tab.click("Save entry")
  expect tab.texts(css(".verdict .status")) == ["Working", "Stale"]

  tab.click("Edit the entry for Harbour X-ray on Main PACS")
  expect tab.value("Port") == "105"
  tab.type("Port", "104")
  tab.click("Save entry")
  expect tab.texts(css(".verdict .status")) == ["Working", "Working"]
  expect tab.texts(css(".traces a")) == ["Main PACS"]
}

test "a new entry needs another device that has none yet" {
  tab = open_device("MRI 1")
  tab.click("Add entry")
  type_settings(tab, "PACS", "10.0.0.1", "104")
  tab.type("The device that it’s for", each("Main PACS", "MRI 1", "Nowhere"))
  tab.press("enter")
  expect tab.texts(css(".field-error")) == ["Choose a device from the list."]
}

const peer_field = "The device that it’s for"

test "an exact name and Enter choose that device, or none if it has an entry already" {
  set_time_limit(120s)
  tab = open_saved(with_similar_names(), "/devices/2")
  tab.click("Add entry")
  tab.type(peer_field, each("CT 1", "ct 1"))
  expect tab.texts(css("[role=option]")) == ["CT 1 North", "CT 10 North"]
  tab.press("enter")
  expect tab.value(peer_field) == "CT 1"
  tab.click("Copy these in")
  tab.click("Save entry")
  expect tab.texts(css("tbody a")) == ["CT 1"]

  saved = saved_text(tab)
  tab.click("Add entry")
  type_settings(tab, "CT1", "10.0.0.1", "104")
  tab.type(peer_field, "CT 1")
  tab.press("enter")
  expect tab.value(peer_field) == "CT 1" and saved_text(tab) == saved
  tab.type(peer_field, "CT 10")
  tab.press("enter")
  expect tab.has_text(css(".comparison"), "CT 10 really has")
}

test "beside an exact name, another device can still be picked by pointer or arrow keys" {
  set_time_limit(120s)
  var register = with_similar_names()
  if each(false, true) {
    entry = Entry { settings: register.network.devices[1].profile.settings }
    register.record(Step { device: 2, change: :write_entry(1, entry) })
  }

  tab = open_saved(register, "/devices/2")
  tab.click("Add entry")
  tab.type(peer_field, "CT 1")
  if each(false, true) {
    tab.click(css("[role=option]", showing: "CT 10"))
  } else {
    tab.press("down")
    tab.press("enter")
  }

  expect tab.has_text(css(".comparison"), "CT 10 really has")
}

test "removing an entry warns of the scanners that it cuts off" {
  tab = open_device("Brigid Router")
  tab.click("Edit the entry for Breast Archive on Brigid Router")
  tab.click("Remove entry")
  expect is_announced(tab, "That cuts off Breast Unit (Tomosynthesis).")
}

test "a router that stops forwarding cuts off the scanners behind it" {
  tab = open_device("Harbour Gateway")
  tab.click("Edit the entry for Brigid Router on Harbour Gateway")
  expect tab.is_checked("It forwards images to Brigid Router")
  tab.click("It forwards images to Brigid Router")
  tab.click("Save entry")
  go_to_device(tab, "Harbour X-ray")
  expect tab.texts(css(".reason")) == ["Harbour Gateway sends these on to no archive."]
}

test "editing the entry for a retired router keeps its forwarding, for when it's put back" {
  tab = open_tab("/checklists/0")
  for _ in 0..7 { confirm_first(tab) }
  go_to_device(tab, "Harbour Gateway")
  expect tab.texts(css(".verdict .status")).has("Leftover")
  tab.click("Edit the entry for Brigid Router on Harbour Gateway")
  tab.click("Save entry")

  go_to_device(tab, "Brigid Router")
  tab.click("Put back in service")
  expect tab.is_visible("Forwards images to Brigid Router")
}

test "an entry form that was left open doesn't overwrite another tab's edit of that entry" {
  (first, second) = (open_device("Harbour Gateway"), open_device("Harbour Gateway"))
  for tab in [first, second] {
    tab.click("Edit the entry for Brigid Router on Harbour Gateway")
  }

  second.click("It forwards images to Brigid Router")
  second.click("Save entry")
  first.click(each("Save entry", "Remove entry"))
  expect second.texts(css("tr:first-child .entry"))[0] == "BRG_ROUTER 10.30.0.5:11112"
  expect first.is_visible(changed_elsewhere)
}

test "an entry for a device whose addition another tab has undone is refused" {
  second = open_tab("/devices")
  add_device(second, "Spare", "Scanner", "SPARE", "10.50.0.1", site: "Annex")

  first = open_device("Main PACS")
  first.click("Add entry")
  first.type("The device that it’s for", "Spare")
  first.press("enter")
  first.click("Copy these in")
  second.click("Undo")
  first.click("Save entry")
  expect first.is_visible(changed_elsewhere)
}

test "an entry can't be removed until a replacement has taken over its forwarding" {
  set_time_limit(120s)
  tab = open_tab("/devices")
  remove_entry(tab, "Harbour Gateway", "Brigid Router")
  expect tab.count(css("dialog .alert", showing: "Replace Brigid Router with Brigid Router 2")) == 1

  tab.visit("/checklists/0")
  tab.click("Confirm: Recorded the entry for Brigid Router 2 on Harbour Gateway")
  remove_entry(tab, "Harbour Gateway", "Brigid Router")
  expect is_announced(tab, "Removed the entry for Brigid Router from Harbour Gateway")

  tab.visit("/checklists/0")
  confirm_all(tab)
  tab.click("Close checklist")
  expect progress(tab) == ["Finished, with 18 edits confirmed"]
  tab.visit("/")
  expect figures(tab)[0] == "8 of 11"
}

test "an entry that a replacement awaits can be removed once its forwarding is unticked" {
  tab = open_tab("/devices")
  remove_entry(tab, "Harbour Gateway", "Brigid Router")
  tab.click("It forwards images to Brigid Router")
  tab.click("Save entry")
  remove_entry(tab, "Harbour Gateway", "Brigid Router")
  expect is_announced(tab, "Removed the entry for Brigid Router from Harbour Gateway")
}

test "an entry that a replacement awaits can be removed once its device is no longer a router" {
  set_time_limit(120s)
  tab = open_tab("/devices")
  remove_entry(tab, "Harbour Gateway", "Brigid Router")
  expect tab.has_text(css("dialog .alert"), "has yet to take over this entry’s forwarding")
  edit_device(tab, "Harbour Gateway", [("Kind", "Archive")])
  remove_entry(tab, "Harbour Gateway", "Brigid Router")
  expect is_announced(tab, "Removed the entry for Brigid Router from Harbour Gateway")
}
