import json
import test_tabs { css, in_row, open_tab }
import ../helpers { as_saved, confirm_first, open_device, save_elsewhere, type_settings }
import ../rules/fixtures { connected, network_of }
import ../rules/register { Register }

with test_tabs

test "problems are listed by the site where they have to be mended" {
  tab = open_tab("/problems")
  expect tab.texts(css("section h2")) == ["Riverside General", "Harbour Clinic"]
  expect tab.texts(css(".detail > p")) == [
    "Emergency CT still has an entry for Legacy PACS, which is retired.",
    "MRI 2 has the wrong host for Main PACS.",
    "Cardiology Archive has the wrong AE title for Cath Lab.",
    "Harbour Gateway has no entry for Harbour Ultrasound, which has one for it.",
  ]
  expect tab.texts(css("li:nth-child(2) .values dd"))
    == ["PACS_MAIN 10.10.0.12:104", "PACS_MAIN 10.10.0.20:104"]
  expect tab.texts(css("a[href='/problems'] .count")) == ["4"]
}

test "a fix counts only once it's confirmed" {
  tab = open_tab("/problems")
  tab.click("Confirm the fix for Main PACS on MRI 2")
  expect tab.is_visible("Set its entry for Main PACS: PACS_MAIN at 10.10.0.20:104.")
  tab.click("Not yet")
  expect tab.count(css(".tasks > li")) == 4

  for fix in [
    "Main PACS on MRI 2",
    "Legacy PACS on Emergency CT",
    "Cath Lab on Cardiology Archive",
    "Harbour Ultrasound on Harbour Gateway",
  ] {
    tab.click("Confirm the fix for {fix}")
    tab.click("Yes, it’s done")
  }

  expect tab.is_visible("Every recorded entry agrees with the device that it’s for.")
  tab.visit("/paths")
  expect tab.texts(css(".reason")) == ["Harbour Gateway doesn’t handle Tomosynthesis."]
}

test "a fix that another tab has confirmed isn't recorded again" {
  (first, second) = (open_tab("/problems"), open_tab("/problems"))
  for tab in [first, second] { tab.click("Confirm the fix for Main PACS on MRI 2") }
  for tab in [first, second] { tab.click("Yes, it’s done") }
  expect second.count(css(".tasks > li")) == 3 and second.is_disabled("Undo")
}

test "a clash of addresses and a pair with no shared type are reported" {
  tab = open_device("MRI 1")
  tab.click("Edit")
  type_settings(tab, "RIV_MR1", "10.20.4.22", "104")
  tab.click("MR")
  tab.click("Tomosynthesis")
  tab.click("Save device")
  tab.visit("/problems")
  expect tab.is_visible("MRI 1 and MRI 2 are both at 10.20.4.22:104.")
  expect tab.is_visible("MRI 1 and Main PACS have no image type in common.")
}

test "a router's missing entry for a router is recorded with its direction" {
  tab = open_device("Harbour Gateway")
  tab.click("Edit the entry for Brigid Router on Harbour Gateway")
  tab.click("It forwards images to Brigid Router")
  tab.click("Save entry")
  tab.click("Edit the entry for Brigid Router on Harbour Gateway")
  tab.click("Remove entry")
  tab.visit("/problems")
  tab.click("Record the entry")
  tab.click("Copy these in")
  tab.click("It forwards images to Brigid Router")
  tab.click("Save entry")
  tab.visit("/paths")
  expect tab.count(css(".reason")) == 3
}

// Router 1 sends to the archive both directly and through router 2, which router 3 is to replace.
test "tidying up after an early retirement doesn't drop the successor's forwarding" {
  links = [(0, 1), (1, 2), (1, 4), (2, 4)]
  var register =
    Register(network_of(connected([:scanner, :router, :router, :router, :archive], links)))
  _ = register.start_plan(2, :replace(3), Clock.now())
  register.record(Step { device: 2, change: :retire })
  tab = open_tab("/problems")
  save_elsewhere(tab, as_saved(json.encode(register)))
  expect tab.count(css(".tasks > li")) == 2
  expect tab.count(css(".tasks button")) == 0
  tab.click(in_row("Router 1", "Waits on a checklist"))
  expect tab.texts(css(".detail > p"))[0] == "Set its entry for Router 3, and forward images there"

  for _ in 0..4 { confirm_first(tab) }
  tab.visit("/problems")
  expect tab.count(css(".tasks button")) == 2
}
