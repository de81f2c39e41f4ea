// A tab that was asleep has missed the others' saves. The rules are kept on the register as it's
// saved, and not as that tab shows it.
import test_tabs { BrowserTab, css, open_tab }
import ./example { example_register }
import ./helpers {
  changed_elsewhere, confirm_all, go_to_device, is_announced, open_device, page_of, plan_to_move,
  progress, x_ray_edit,
}

with test_tabs

const breast_edit = "Confirm: Recorded the entry for Brigid Router 2 on Breast Unit"
const stale_entry = "Edit the entry for Main PACS on MRI 2"

// Does the work on a copy of what's saved, and saves the outcome without the tab hearing of it.
fn behind_its_back(tab: BrowserTab, work: fn(BrowserTab)) {
  other = open_tab("/checklists/0", browser: "other")
  other.store(:unsent, storage_key, tab.stored(:unsent, storage_key))
  work(other)
  tab.store(:unsent, storage_key, other.stored(:unsent, storage_key), is_heard: false)
}

fn saved_progress(tab: BrowserTab) -> List<Text> {
  tab.visit("/checklists/0")
  tab.reload()
  progress(tab)
}

test "a tab that missed a save can't retire what has become a scanner's only path" {
  tab = open_device("Brigid Router 2")
  tab.click("Retire")
  behind_its_back(tab, other => {
    go_to_device(other, "Brigid CT")
    other.click("Edit the entry for Brigid Router on Brigid CT")
    other.click("Remove entry")
  })

  tab.click("Retire device")
  expect tab.has_text(css("dialog"), "only path to an archive")
  expect tab.has_text(css("dialog"), "Brigid CT")
  tab.reload()
  expect tab.is_visible("Retire")
}

test "a tab that missed a save can't confirm a move to an address that the save took" {
  tab = open_tab("/devices")
  plan_to_move(tab, "Main PACS", "10.10.0.9")
  behind_its_back(tab, other => {
    go_to_device(other, "Legacy PACS")
    other.click("Put back in service")
  })

  tab.click("Confirm: Gave Main PACS its new settings")
  expect is_announced(tab, "Legacy PACS is in service at that host and port")
  expect progress(tab) == ["0 of 8 edits confirmed"]
}

test "a tab that missed a save can't confirm an edit a second time" {
  tab = open_tab("/checklists/0")
  behind_its_back(tab, other => other.click(x_ray_edit))
  tab.click(x_ray_edit)
  expect is_announced(tab, "That edit is no longer the next to be made.")
  expect saved_progress(tab) == ["7 of 19 edits confirmed"]
}

test "a tab that missed a save can't confirm an edit of a canceled checklist" {
  tab = open_tab("/checklists/0")
  behind_its_back(tab, other => {
    other.click("Cancel checklist")
    other.click("Drop the rest")
  })

  tab.click(x_ray_edit)
  expect is_announced(tab, "That checklist has been closed.")
  expect saved_progress(tab) == ["Canceled, with 6 edits confirmed"]
}

test "Undo in a tab that missed a save doesn't erase that save" {
  tab = open_tab("/checklists/0")
  tab.click(x_ray_edit)
  behind_its_back(tab, other => other.click(breast_edit))
  if each(false, true) {
    tab.click("Confirm: Recorded the entry for Breast Unit on Brigid Router 2")
    expect progress(tab) == ["9 of 19 edits confirmed"]
  }

  tab.click("Undo")
  expect tab.is_disabled("Undo")
  expect saved_progress(tab) == ["8 of 19 edits confirmed"]
}

test "closing a checklist that has gained an edit in another tab doesn't cancel it" {
  set_time_limit(120s)
  tab = open_tab("/checklists/0")
  confirm_all(tab)
  behind_its_back(tab, other => {
    go_to_device(other, "Brigid Router")
    other.click("Put back in service")
  })

  tab.click("Close checklist")
  expect progress(tab) == ["19 of 20 edits confirmed"]
  expect is_announced(tab, changed_elsewhere)
}

test "a tab that missed a save asks before it replaces that work" {
  tab = open_tab("/checklists")
  behind_its_back(tab, other => other.click(x_ray_edit))
  tab.click("Start your own register")
  expect tab.is_visible("Replace this register?")
  tab.click("Cancel")
  expect saved_progress(tab) == ["7 of 19 edits confirmed"]
}

test "a backup from a tab that missed a save has that save in it" {
  tab = open_tab("/checklists")
  behind_its_back(tab, other => other.click(x_ray_edit))
  tab.click("File")
  tab.click("Download a backup")
  expect json.decode<Register>(tab.downloads()[0].text()).plans[0].confirmed.size == 7
}

// Each way to change something that's already in the register.
type Control =
  | edit_device
  | save_entry
  | remove_entry
  | add_entry
  | retire
  | move
  | replace
  | fix
  | cancel_checklist
  | confirm_edit
  | reinstate

// Goes as far as the last click, and returns that button's label.
fn prepare(tab: BrowserTab, control: Control) -> Text {
  (path, clicks, last): (Text, List<Text>, Text) = match control {
    :edit_device => (page_of(:cardiology), ["Edit", "CT"], "Save device")
    :save_entry => (page_of(:mri_2), [stale_entry, "Copy these in"], "Save entry")
    :remove_entry => (page_of(:mri_2), [stale_entry], "Remove entry")
    :add_entry => (page_of(:mri_2), ["Add entry"], "Save entry")
    :retire => (page_of(:cardiology), ["Retire"], "Retire device")
    :move => (page_of(:cardiology), ["Move"], "Create checklist")
    :replace => (page_of(:cardiology), ["Replace"], "Create checklist")
    :fix => ("/problems", ["Confirm the fix for Main PACS on MRI 2"], "Yes, it’s done")
    :cancel_checklist => ("/checklists/0", ["Cancel checklist"], "Drop the rest")
    :confirm_edit => ("/checklists/0", [], x_ray_edit)
    :reinstate => (page_of(:legacy_pacs), [], "Put back in service")
  }

  tab.visit(path)
  for label in clicks { tab.click(label) }
  if control == :move { tab.type("Port", "4006") }
  if control == :replace { tab.type("Successor", "Breast Archive") }
  if control == :add_entry {
    tab.type("The device that it’s for", "Breast Archive")
    tab.press("enter")
    tab.click("Copy these in")
  }

  last
}

// Another group's register, in which each number stands for some other device or checklist.
fn another_group() -> Text {
  json.encode(example()).replace(`"name":"`, `"name":"Other `).replace("2027-01-04", "2027-01-03")
}

test "each control saves its change when no other tab has interfered" {
  set_time_limit(120s)
  tab = open_tab("/checklists")
  tab.click(prepare(tab, each(Control.all)))
  expect json.decode<Saved>(tab.stored(:unsent, storage_key) else "").register != example_register()
}

test "no control changes a register that has taken the place of the one it was showing" {
  set_time_limit(120s)
  tab = open_tab("/checklists")
  last = prepare(tab, each(Control.all))
  theirs = each(another_group(), json.encode(Saved { register: Register() }))
  tab.store(:unsent, storage_key, theirs, is_heard: false)
  tab.click(last)
  expect tab.stored(:unsent, storage_key) == theirs
}

test "no dialog changes a register that took the place of its own while it was open" {
  set_time_limit(120s)
  tab = open_tab("/checklists")
  last = prepare(tab, each(Control.all.filter(it => it is not :confirm_edit | :reinstate)))
  tab.store(:unsent, storage_key, another_group())
  tab.click(last)
  expect tab.stored(:unsent, storage_key) == another_group()
}

test "a tab that missed a save can't give a device a name that the save took" {
  tab = open_device("MRI 1")
  tab.click("Edit")
  tab.type("Name", "MRI North")
  behind_its_back(tab, other => {
    go_to_device(other, "MRI 2")
    other.click("Edit")
    other.type("Name", "MRI North")
    other.click("Save device")
  })

  tab.click("Save device")
  expect tab.is_visible("There’s already a device called MRI North.")
}
