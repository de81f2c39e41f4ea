import test_tabs { BrowserTab, css, open_tab }
import ../helpers { edit_device, go_to_device, is_announced, offer, open_device, type_settings }

with test_tabs

fn fill_in_scanner(tab: BrowserTab, name: Str) {
  tab.click("Add device")
  tab.type("Name", name)
  tab.type("Site", " st brigid's")
  type_settings(tab, "BRG_MR1", "MR1.Brigid.Example", "4006")
  tab.click("MR")
}

test "a new device joins its site, has no path yet, and is still there after a reload" {
  tab = open_tab("/devices")
  fill_in_scanner(tab, "Brigid MRI")
  tab.click("Save device")
  tab.reload()
  expect tab.texts(css("hgroup > *")) == ["Brigid MRI", "Scanner at St Brigid’s"]
  expect tab.texts(css(".facts dd")) == ["BRG_MR1", "mr1.brigid.example", "4006", "MR"]
  expect tab.texts(css(".reason")) == ["Brigid MRI sends these on to no archive."]
}

test "each mistake gets its own message, and nothing is saved" {
  tab = open_tab("/devices")
  tab.click("Add device")
  type_settings(tab, "A_TITLE_THAT_IS_TOO_LONG", "10.0.0.300", "0")
  expect tab.count(css(".field-error")) == 0
  tab.click("Save device")
  expect tab.texts(css(".field-error")) == [
    "Give the device a name.",
    "Say which site it’s at.",
    "Use 1 to 16 characters, with no accents or backslashes.",
    "Give an IP address, such as 10.0.0.5, or a host name.",
    "Use 1 to 65535.",
    "Choose at least one.",
  ]
  tab.click("Cancel")
  expect tab.count(css("tbody tr")) == 18
  tab.click("Add device")
  expect tab.value("AE title") == ""
}

test "two devices can't share a name" {
  tab = open_tab("/devices")
  fill_in_scanner(tab, "mri 1 ")
  tab.click("Save device")
  expect tab.texts(css(".field-error")) == ["There’s already a device called MRI 1."]
}

test "an edit that breaks a path says so, and can be undone and redone" {
  tab = open_device("MRI 1")
  tab.click("Edit")
  tab.type("Port", "11112")
  tab.click("Save device")
  expect is_announced(tab, "Saved MRI 1. That cuts off MRI 1 (MR).")
  expect tab.texts(css(".reason")) == ["Main PACS has the wrong port for MRI 1."]
  tab.click("Undo")
  expect tab.is_visible("Reaches archive") and tab.is_disabled("Undo")
  expect is_announced(tab, "Undone: Saved MRI 1.")
  tab.click("Redo")
  expect is_announced(tab, "Redone: Saved MRI 1. That cuts off MRI 1 (MR).")
  expect tab.is_visible("Cut off")
}

test "undoing the addition of the device that's showing leaves a way back" {
  tab = open_tab("/devices")
  fill_in_scanner(tab, "Brigid MRI")
  tab.click("Save device")
  tab.click("Undo")
  expect tab.is_visible("That device isn’t in this register")
}

test "a form that was left open doesn't overwrite another tab's edit, and nor does Undo" {
  (first, second) = (open_device("MRI 1"), open_device("MRI 1"))
  first.click("Edit")
  first.type("Notes", "Basement")
  first.click("Save device")
  first.click("Edit")
  second.click("Edit")
  second.type("Host", "10.20.4.99")
  second.click("Save device")
  first.click("Save device")
  expect first.is_visible("This device has been changed in another tab. Cancel, and edit it again.")
  first.click("Cancel")
  expect first.texts(css(".facts dd")) == ["RIV_MR1", "10.20.4.99", "104", "MR", "Basement"]
  expect first.is_disabled("Undo")
}

test "a site with one device can be respelled, and stops counting once that's retired" {
  tab = open_device("Cardiology Archive")
  for site in ["heart centre", "Heart Centre"] {
    tab.click("Edit")
    tab.type("Site", site)
    tab.press_in("Name", "enter")
    expect tab.is_visible("Archive at {site}")
  }

  tab.click("Retire")
  tab.click("Retire device")
  tab.visit("/")
  expect tab.is_visible("16 devices in service at 4 sites")
}

test "a doubled space makes neither a second name nor a second site" {
  tab = open_tab("/devices")
  fill_in_scanner(tab, "MRI  1")
  tab.type("Site", "Riverside  General")
  tab.click("Save device")
  expect tab.texts(css(".field-error")) == ["There’s already a device called MRI 1."]
  tab.type("Name", "MRI 3")
  tab.click("Save device")
  tab.visit("/")
  expect tab.is_visible("18 devices in service at 4 sites")
}

test "a padded address is saved without its zeros" {
  tab = open_device("MRI 1")
  tab.click("Edit")
  tab.type("Host", "010.010.000.021")
  tab.click("Save device")
  expect tab.texts(css(".facts .mono")) == ["RIV_MR1", "10.10.0.21", "104"]
}

test "only the form respells a site, whose spelling then lasts even once its device is retired" {
  set_time_limit(120s)
  tab = open_tab("/devices")
  headings = "Device,Site,Kind,AE title,Host,Port,Image types"
  edit_device(tab, "Cardiology Archive", [("Site", "heart centre")])
  offer(
    tab,
    "devices",
    "{headings}\nCardiology Archive,Heart Centre,Archive,CARDIO_PACS,10.20.0.30,104,Ultrasound;Angiography",
  )
  expect tab.is_visible("This sheet would change nothing.")
  edit_device(tab, "Cardiology Archive", [("Site", "Heart Centre")])
  expect tab.is_visible("Archive at Heart Centre")
  tab.click("Retire")
  tab.click("Retire device")

  if each(false, true) {
    edit_device(tab, "MRI 1", [("Site", "HEART CENTRE")])
  } else {
    go_to_device(tab, "MRI 2")
    offer(tab, "devices", "{headings}\nMRI 2,heart  centre,Scanner,RIV_MR2,10.20.4.22,104,MR")
    tab.click("Accept")
  }

  expect tab.is_visible("Scanner at Heart Centre")
}
