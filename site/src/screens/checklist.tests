import test_tabs { css, open_tab }
import ../helpers {
  confirm_all, go_to_device, open_device, open_saved, plan_to_replace, progress, type_settings,
  x_ray_edit,
}
import ../rules/devices { Entry, Profile }
import ../rules/fixtures { connected, network_of, settings_with }
import ../rules/register { Register }

with test_tabs

test "a replacement's edits are listed by site" {
  tab = open_tab("/checklists")
  tab.click(css("a.plan"))

  // The router has six peers. Each needs an entry at both ends and one removed.
  expect progress(tab) == ["6 of 19 edits confirmed"]
  expect tab.texts(css("section h2")) == ["St Brigid’s", "Harbour Clinic", "Data Centre"]
  expect tab.texts(css(".tally")) == ["4 of 13", "0 of 2", "2 of 4"]
  expect tab.texts(css("section:nth-of-type(2) .detail > p")) == [
    "Set its entry for Brigid Router 2, and forward images there",
    "Remove its entry for Brigid Router",
  ]
  expect tab.texts(css("section:nth-of-type(2) dd")) == ["BRG_ROUTER2 10.30.0.6:11112"]
  expect tab.count(css(".outcome button")) == 6
}

test "a double click confirms one edit, and it's kept after a reload" {
  tab = open_tab("/checklists/0")
  tab.double_click(x_ray_edit)
  tab.reload()
  expect progress(tab) == ["7 of 19 edits confirmed"]
}

test "following the checklist to its end retires the old router and reroutes its scanners" {
  tab = open_tab("/checklists/0")
  confirm_all(tab)
  expect tab.is_visible("Nothing is left to do. You can close this checklist.")
  tab.click("Close checklist")
  expect progress(tab) == ["Finished, with 19 edits confirmed"]
  expect tab.texts(css("nav .count")) == ["4"]

  go_to_device(tab, "Harbour X-ray")
  expect tab.texts(css(".traces a")) == ["Harbour Gateway", "Brigid Router 2", "Main PACS"]
}

test "the last steps are held back while the successor lacks an image type" {
  tab = open_tab("/")
  go_to_device(tab, "Brigid Router 2")
  tab.click("Edit")
  tab.click("Tomosynthesis")
  tab.click("Save device")
  tab.visit("/checklists/0")
  expect tab.texts(css(".outlook.danger a")) == ["Breast Unit"]

  confirm_all(tab)
  expect tab.texts(css(".outcome .muted"))[..2] == ["On hold", "After the retirement"]
  expect progress(tab) == ["12 of 19 edits confirmed"]
}

test "canceling keeps what was confirmed and drops the rest" {
  tab = open_tab("/checklists/0")
  tab.click("Cancel checklist")
  tab.click("Keep it")
  expect tab.count(css(".tasks > li")) == 19
  tab.click("Cancel checklist")
  tab.click("Drop the rest")
  expect tab.count(css(".tasks > li")) == 6
  tab.visit("/checklists")
  expect tab.is_visible("No move or replacement is under way.")
  expect progress(tab) == ["Canceled, with 6 edits confirmed"]
}

test "two tabs can work through one checklist together" {
  (first, second) = (open_tab("/checklists/0"), open_tab("/checklists/0"))
  first.click(x_ray_edit)
  second.click("Confirm: Recorded the entry for Brigid Router 2 on Breast Unit")
  for tab in [first, second] { expect progress(tab) == ["8 of 19 edits confirmed"] }
}

test "a checklist is on hold while its successor is retired" {
  tab = open_device("Brigid Router 2")
  tab.click("Retire")
  tab.click("Retire device")
  tab.visit("/checklists/0")
  expect tab.is_visible(
    "Brigid Router 2 is retired. Put it back in service, or cancel this checklist."
  )
  expect tab.texts(css(".outcome .muted")) == List.filled(13, Text("On hold"))
}

test "a move whose device was retired before it moved can only be canceled" {
  tab = open_device("Harbour Ultrasound")
  tab.click("Move")
  type_settings(tab, "HBR_US1", "10.40.9.61", "104")
  tab.click("Create checklist")
  go_to_device(tab, "Harbour Ultrasound")
  tab.click("Retire")
  tab.click("Retire device")
  tab.visit("/checklists/1")
  expect not tab.is_visible("Close checklist")
  tab.click("Cancel checklist")
  tab.click("Drop the rest")
  expect progress(tab) == ["Canceled, with 0 edits confirmed"]
}

test "a replacement doesn't retire an archive that a scanner only has the wrong port for" {
  var devices = connected([:scanner, :archive, :archive], [(0, 1)])
  for id, name in ["MRI", "Old", "New"] { devices[id].profile.name = name }
  devices[0].profile.image_types = [:mr]
  devices[0].book[1] = Entry { settings: settings_with(999) }
  devices[2].profile.image_types = [:ct]
  tab = open_saved(Register(network_of(devices)), "/devices")
  plan_to_replace(tab, "Old", "New")
  tab.click("Confirm: Recorded the entry for New on MRI")
  tab.click("Confirm: Recorded the entry for MRI on New")
  expect tab.texts(css(".outcome .muted")) == ["On hold", "After the retirement"]
  expect tab.texts(css(".outlook .to-mend li")) == ["MRI MR"]

  go_to_device(tab, "New")
  tab.click("Edit")
  tab.click("MR")
  tab.click("Save device")
  tab.visit("/checklists/0")
  tab.click("Confirm: Retired Old")
  expect progress(tab) == ["3 of 4 edits confirmed"]
}

// The successor has become a router since the checklist began, so its new entries open a path.
test "a checklist's warning doesn't say that a path works now when only its edits would open it" {
  var devices = connected([:scanner, :archive, :archive, :archive], [(0, 1), (2, 1)])
  devices[0].book[1] = Entry { settings: settings_with(999) }
  has_another = each(false, true)
  if has_another { devices[0].book[3] = Entry { settings: settings_with(998) } }
  var register = Register(network_of(devices))
  _ = register.start_plan(1, :replace(2), Clock.now())
  register.revise(2, Profile { ..devices[2].profile, kind: :router })
  tab = open_saved(register, "/checklists/0")
  state = if has_another { "depends on this checklist’s other edits" } else { "needs mending" }
  expect tab.texts(css(".outlook :is(h3, a)")) == ["Their path {state}", "Scanner 0"]
}
