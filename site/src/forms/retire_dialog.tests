import test_tabs { BrowserTab, css, open_tab }
import ../helpers {
  confirm_first, go_to_device, open_device, open_saved, plan_to_move, remove_entry,
}
import ../rules/devices { Entry }
import ../rules/fixtures { connected, network_of, settings_with }
import ../rules/register { Register }

with test_tabs

test "a router that's some scanners' only path can't be retired, and they're named" {
  tab = open_device("Brigid Router")
  tab.click("Retire")
  expect tab.is_visible("Brigid Router can’t be retired yet")
    and not tab.is_visible("Retire device")

  // Brigid CT isn't among them, since it's already connected to the new router.
  expect tab.texts(css("dialog h3")) == ["Their path works now", "Their path needs mending"]
  expect tab.texts(css("dialog .working a"))
    == ["X-ray Room 3", "Breast Unit", "Harbour X-ray", "Screening Van"]
  expect tab.texts(css("dialog .to-mend a")) == ["Harbour Ultrasound"]
}

test "a device that nothing relies on is retired, and can be put back" {
  tab = open_device("Cardiology Archive")
  tab.click("Retire")
  expect tab.is_visible("It will be left over in 1 address book, which you’ll find under Problems.")
  tab.click("Retire device")
  expect tab.is_visible("This device is retired, so none of its connections count.")
  go_to_device(tab, "Cath Lab")
  expect tab.texts(css(".verdict .status")) == ["Leftover", "Working"]

  go_to_device(tab, "Cardiology Archive")
  tab.click("Put back in service")
  expect tab.texts(css(".verdict .status")) == ["Stale"]
}

test "the offer is withdrawn if another tab makes the device someone's only path" {
  first = open_device("Brigid Router 2")
  first.click("Retire")
  expect first.is_visible("Retire device")

  second = open_device("Brigid CT")
  second.click("Edit the entry for Brigid Router on Brigid CT")
  second.click("Remove entry")
  expect not first.is_visible("Retire device")
  expect first.texts(css("dialog .feeds a")) == ["Brigid CT"]
}

test "a retired device's address book isn't counted among those to tidy" {
  tab = open_device("Emergency CT")
  tab.click("Retire")
  expect tab.has_text(css("dialog"), "left over in 1 address book,")
}

test "an archive that's halfway through a move isn't said to be unneeded" {
  tab = open_tab("/devices")
  plan_to_move(tab, "Breast Archive", "10.10.0.50")
  confirm_first(tab)
  go_to_device(tab, "Breast Archive")
  tab.click("Retire")
  expect not tab.has_text(css("dialog"), "No other scanner relies on it")
  expect tab.texts(css("dialog .feeds li")) == ["Breast Unit Tomosynthesis"]
}

// Scanner 0 has one path, through router 1 to archive 2. Scanner 3 has another archive as well.
test "whichever entry on its only path is wrong or missing, a scanner is named before a retirement" {
  set_time_limit(120s)
  links = [(0, 1), (1, 2), (3, 2), (3, 4)]
  var devices = connected([:scanner, :router, :archive, :scanner, :archive], links)
  (owner, peer) = each((0, 1), (1, 0), (1, 2), (2, 1))
  if each(false, true) {
    devices[owner].book[peer] = Entry { settings: settings_with(999) }
  } else {
    _ = devices[owner].book.swap_remove(peer)
  }

  tab = open_saved(Register(network_of(devices)), "/checklists")
  for (id, named) in [(1, 1), (2, 1), (4, 0)] {
    tab.visit("/devices/{id}")
    expect tab.texts(css(".dependents .feeds a")) == List.filled(named, Text("Scanner 0"))
    tab.click("Retire")
    expect tab.texts(css("dialog .feeds a")) == List.filled(named, Text("Scanner 0"))
    expect tab.has_text(css("dialog"), "No other scanner relies on it") == (named == 0)
    expect tab.is_visible("Retire device") == (named == 0)
  }
}

test "the only archive can't be retired halfway through its move" {
  tab = open_tab("/devices")
  plan_to_move(tab, "Main PACS", "10.10.0.99")
  confirm_first(tab)
  go_to_device(tab, "Main PACS")
  tab.click("Retire")
  expect tab.is_visible("Main PACS can’t be retired yet") and not tab.is_visible("Retire device")
  expect tab.texts(css("dialog .working li")) == []
  expect tab.texts(css("dialog .to-mend li")) == [
    "Emergency CT CT Dose report", "MRI 1 MR", "MRI 2 MR", "PET-CT CT PET", "Cath Lab Dose report",
    "Brigid CT CT Dose report", "X-ray Room 3 X-ray", "Harbour X-ray X-ray",
    "Harbour Ultrasound Ultrasound",
  ]
}

test "of two archives that a scanner has the wrong port for, one has to stay while it's listed" {
  set_time_limit(120s)
  var devices = connected([:scanner, :archive, :archive], [(0, 1), (0, 2)])
  for id, name in ["CT", "North", "South"] {
    devices[id].profile.name = name
    devices[id].profile.image_types = [:ct]
    if id > 0 { devices[0].book[id] = Entry { settings: settings_with(999) } }
  }

  tab = open_saved(Register(network_of(devices)), "/devices")
  retire(tab, "North")
  expect named_in_refusal(tab, "South") == ["CT"]
  if each(false, true) {
    retire(tab, "CT")
  } else {
    (one, other) = each(("CT", "South"), ("South", "CT"))
    remove_entry(tab, one, other)
    expect named_in_refusal(tab, "South") == ["CT"]
    remove_entry(tab, other, one)
  }

  retire(tab, "South")
}

fn retire(tab: BrowserTab, name: Str) {
  go_to_device(tab, name)
  tab.click("Retire")
  tab.click("Retire device")
  expect tab.is_visible("Put back in service")
}

fn named_in_refusal(tab: BrowserTab, name: Str) -> List<Text> {
  go_to_device(tab, name)
  tab.click("Retire")
  expect not tab.is_visible("Retire device")
  named = tab.texts(css("dialog .to-mend a"))
  tab.click("Close")
  named
}
