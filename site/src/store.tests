// A tab that was asleep has missed the others' saves. The rules are kept on the register as it's
// saved, and not as that tab shows it.
import test_tabs { BrowserTab, css, open_tab }
import ./helpers { changed_elsewhere, confirm_all, go_to_device, is_announced, open_device }

with test_tabs

const x_ray_edit = "Confirm: Recorded the entry for Brigid Router 2 on X-ray Room 3"
const breast_edit = "Confirm: Recorded the entry for Brigid Router 2 on Breast Unit"

// Does the work on a copy of what's saved, and saves the outcome without the tab hearing of it.
fn behind_its_back(tab: BrowserTab, work: fn(BrowserTab)) {
  other = open_tab("/checklists/0", browser: "other")
  other.store(:unsent, storage_key, tab.stored(:unsent, storage_key))
  work(other)
  tab.store(:unsent, storage_key, other.stored(:unsent, storage_key), is_heard: false)
}

fn saved_progress(tab: BrowserTab) -> List<Text> {
  tab.visit("/checklists/0")
  tab.reload()
  tab.texts(css(".progress"))
}

test "a tab that missed a save can't retire what has become a scanner's only path" {
  tab = open_device("Brigid Router 2")
  tab.click("Retire")
  behind_its_back(tab, other => {
    go_to_device(other, "Brigid CT")
    other.click("Edit the entry for Brigid Router on Brigid CT")
    other.click("Remove entry")
  })

  tab.click("Retire device")
  expect tab.has_text(css("dialog"), "only path to an archive")
  expect tab.has_text(css("dialog"), "Brigid CT")
  tab.reload()
  expect tab.is_visible("Retire")
}

test "a tab that missed a save can't confirm an edit a second time" {
  tab = open_tab("/checklists/0")
  behind_its_back(tab, other => other.click(x_ray_edit))
  tab.click(x_ray_edit)
  expect is_announced(tab, "That edit is no longer the next to be made.")
  expect saved_progress(tab) == ["7 of 19 edits confirmed"]
}

test "a tab that missed a save can't confirm an edit of a canceled checklist" {
  tab = open_tab("/checklists/0")
  behind_its_back(tab, other => {
    other.click("Cancel checklist")
    other.click("Drop the rest")
  })

  tab.click(x_ray_edit)
  expect is_announced(tab, "That checklist has been closed.")
  expect saved_progress(tab) == ["Canceled, with 6 edits confirmed"]
}

test "Undo in a tab that missed a save doesn't erase that save" {
  tab = open_tab("/checklists/0")
  tab.click(x_ray_edit)
  behind_its_back(tab, other => other.click(breast_edit))
  if each(false, true) {
    tab.click("Confirm: Recorded the entry for Breast Unit on Brigid Router 2")
    expect tab.texts(css(".progress")) == ["9 of 19 edits confirmed"]
  }

  tab.click("Undo")
  expect tab.is_disabled("Undo")
  expect saved_progress(tab) == ["8 of 19 edits confirmed"]
}

test "closing a checklist that has gained an edit in another tab doesn't cancel it" {
  set_time_limit(120s)
  tab = open_tab("/checklists/0")
  confirm_all(tab)
  behind_its_back(tab, other => {
    go_to_device(other, "Brigid Router")
    other.click("Put back in service")
  })

  tab.click("Close checklist")
  expect tab.texts(css(".progress")) == ["19 of 20 edits confirmed"]
  expect is_announced(tab, changed_elsewhere)
}

test "a tab that missed a save asks before it replaces that work" {
  tab = open_tab("/checklists")
  behind_its_back(tab, other => other.click(x_ray_edit))
  tab.click("Start your own register")
  expect tab.is_visible("Replace this register?")
  tab.click("Cancel")
  expect saved_progress(tab) == ["7 of 19 edits confirmed"]
}

test "a backup from a tab that missed a save has that save in it" {
  tab = open_tab("/checklists")
  behind_its_back(tab, other => other.click(x_ray_edit))
  tab.click("File")
  tab.click("Download a backup")
  expect json.decode<Register>(tab.downloads()[0].text()).plans[0].confirmed.size == 7
}
