import json
import test_tabs { BrowserTab, css, open_tab, wait }
import ../example { example_register, id_of }
import ../helpers {
  as_saved, choose, confirm_first, figures, follow_links, is_announced, last_download, open_device,
  page_of, progress, restore, save_elsewhere, saved_text,
}
import ../rules/plans { Plan }

with test_tabs

test "every screen of an empty register says what to do next" {
  tab = open_tab("/")
  tab.click("Start your own register")
  expect tab.is_visible("No devices have been recorded yet.") and tab.count(css(".notice")) == 0
  for (path, text) in [
    ("/", "Nothing is in service yet"),
    ("/paths", "There are no scanners in service to trace."),
    ("/checklists", "No move or replacement is under way."),
    ("/checklists/0", "That checklist isn’t in this register"),
  ] {
    tab.visit(path)
    expect tab.is_visible(text)
  }
}

test "a register with work in it is replaced only after a yes, and Undo brings it back" {
  tab = open_device("Cardiology Archive")
  tab.click("Retire")
  tab.click("Retire device")
  choose(tab, "Load the example")
  tab.click("Cancel")
  expect tab.is_visible("Put back in service")

  choose(tab, "Start an empty register")
  tab.click("Start empty")
  tab.click("Undo")
  expect tab.texts(css("tr:has(.status.muted) a")) == ["Legacy PACS", "Cardiology Archive"]
}

fn save_note(tab: BrowserTab, note: Str) {
  tab.click("Edit")
  tab.type("Notes", note)
  tab.press_in("Save device", "enter")  // The clock stands still, so toasts pile up over it.
}

test "each question about replacing the register gives all of Undo's limits" {
  set_time_limit(120s)
  tab = open_device("MRI 1")
  save_note(tab, "mine")
  match each(0..3) {
    0 => choose(tab, "Load the example")
    1 => choose(tab, "Start an empty register")
    else => restore(tab, json.encode(Register()))
  }

  expect tab.has_text(
    css("dialog"),
    "Undo can bring them back until you make 50 more changes, you reload or another tab saves,",
  )
}

// The limit is read off the page, so this holds whatever it is.
test "a replaced register can be brought back for just as many changes as the question says" {
  set_time_limit(240s)
  tab = open_device("MRI 1")
  save_note(tab, "mine")
  choose(tab, "Load the example")
  promise = tab.texts(css("dialog"))[0].cut_text(" more changes").0
  limit = promise.cut_last(' ').1?.to_int() else panic("the question gives no limit")
  tab.click("Load it")

  changes = each(limit - 1, limit)
  follow_links(tab, "/devices", id_of(:mri_1))
  for change in 0..changes { save_note(tab, "{change}") }
  for _ in 0..limit { tab.click("Undo") }
  expect tab.is_disabled("Undo")
  expect tab.texts(css(".notes dd")).has("mine") == (changes < limit)
}

test "a backup brings back the devices, the entries and the checklists" {
  tab = open_tab("/")
  choose(tab, "Download a backup")
  choose(tab, "Start an empty register")
  restore(tab, last_download(tab))
  expect figures(tab) == ["8 of 11", "4", "13"]
}

test "a file that's damaged, or breaks a rule, changes nothing" {
  set_time_limit(120s)
  good = json.encode(example_register())
  tab = open_tab("/devices")
  restore(tab, match each(0..5) {
    0 => `{}`
    1 => good.first_bytes(500)
    2 => good.replace("11112", "70000")
    3 => good.replace(`"replace":` + "{id_of(:new_router)}", `"replace":99`)
    else => good.replace(`["mr"]`, `["mr","mr"]`)
  })

  expect tab.has_text(
    css("dialog .alert"),
    "That isn’t a backup of a register, so nothing has changed",
  )
  tab.click("Cancel")
  expect tab.count(css("tbody tr")) == 18 and tab.is_disabled("Undo")
}

test "the inventory and a checklist can be downloaded as spreadsheets" {
  tab = open_tab("/checklists/0")
  choose(tab, "Download the devices as CSV")
  devices = last_download(tab)
  expect devices.lines().size == 19 and devices.lines()[18].ends_with(",Retired,")
  expect devices.lines()[4]
    == `Riverside General,PET-CT,Scanner,RIV_PETCT,10.20.4.31,104,"CT, PET",In service,`

  tab.click("Download as CSV")
  edits = last_download(tab)
  expect edits.lines().size == 20
  expect edits.lines()[2]
    == "St Brigid’s,X-ray Room 3,Set its entry for Brigid Router 2,BRG_ROUTER2,10.30.0.6,11112,To do"
  expect edits.lines()[19]
    == "Data Centre,Breast Archive,Remove its entry for Brigid Router,,,,After the retirement"
}

test "the address books of the devices in service can be downloaded" {
  tab = open_tab("/devices")
  choose(tab, "Download the address books as CSV")
  rows = last_download(tab).lines()
  expect rows.size == 37 and not rows.any(row => row.starts_with("Legacy PACS"))
  expect rows.has("Harbour Gateway,Brigid Router,BRG_ROUTER,10.30.0.5,11112,Yes")
  expect rows.has("MRI 2,Main PACS,PACS_MAIN,10.10.0.12,104,")
}

test "the page says so when it can't save" {
  tab = open_device("Cardiology Archive")
  tab.set_storage_full(true)
  tab.click("Retire")
  tab.click("Retire device")
  expect tab.is_visible(
    "This browser couldn’t save your last change. Download a backup before you leave."
  )
  expect tab.is_visible("Put back in service")
}

test "a saved register that can't be read is offered for download" {
  tab = open_tab("/devices")
  save_elsewhere(tab, "damaged")
  tab.reload()
  tab.click("Download what was saved")
  expect last_download(tab) == "damaged"
}

// The notice is at the top of the page, which is out of sight on a long checklist.
test "an edit that couldn't be saved isn't announced as a success, or left without a question" {
  tab = open_tab("/checklists/0")
  tab.set_storage_full(true)
  confirm_first(tab)
  expect tab.texts(css(".toast[data-kind=success]")) == []
  expect is_announced(tab, "on X-ray Room 3, but this browser couldn’t save it.")
  tab.click(css("nav a[href='/devices']"))
  expect tab.address() == "/devices" and tab.browser_messages() == []
  tab.reload()
  expect tab.browser_messages() == ["Leave site?"]
}

test "an edit that couldn't be saved can still be backed up after another tab's save" {
  (first, second) = (open_tab("/checklists/0"), open_device("Cardiology Archive"))
  first.set_storage_full(true)
  confirm_first(first)
  first.set_storage_full(false)
  second.click("Retire")
  second.click("Retire device")
  first.click(css(".notice button"))
  expect json.decode<Register>(last_download(first)).plans[0].confirmed.size == 7
}

test "once there's room again, the next save keeps the edit that failed, and the tab can be left" {
  tab = open_tab("/checklists/0")
  tab.set_storage_full(true)
  confirm_first(tab)
  tab.set_storage_full(false)
  confirm_first(tab)
  tab.reload()
  expect progress(tab) == ["8 of 19 edits confirmed"] and tab.browser_messages() == []
}

type Save = confirm | undo | redo | start_empty | load_example

test "however it's saved, a change is called a success, and left freely, just when it's kept" {
  set_time_limit(120s)
  (save, is_full) = (each(Save.all), each(false, true))
  tab = open_tab("/checklists/0")
  confirm_first(tab)
  if save == :redo { tab.click("Undo") }
  tab.hover(css("h1"))
  wait(20s)

  before = saved_text(tab)
  tab.set_storage_full(is_full)
  match save {
    :confirm => confirm_first(tab)
    :undo => tab.click("Undo")
    :redo => tab.click("Redo")
    :start_empty => {
      choose(tab, "Start an empty register")
      tab.click("Start empty")
    }
    :load_example => {
      choose(tab, "Load the example")
      tab.click("Load it")
    }
  }

  is_kept = saved_text(tab) != before
  expect is_kept or is_full
  expect tab.count(css(".toast[data-kind=success]")) == Int(is_kept)
  expect tab.count(css(".toast[data-kind=error]")) == Int(not is_kept)
  tab.reload()
  expect tab.browser_messages().is_empty() == is_kept
}

const unread_item = "Download the register that couldn’t be read"

test "a register that couldn't be read can still be downloaded after the example is changed" {
  tab = open_tab("/checklists/0")
  save_elsewhere(tab, "damaged")
  tab.reload()
  confirm_first(tab)
  choose(tab, unread_item)
  expect last_download(tab) == "damaged"
}

test "whatever is saved over an unreadable register, it can be downloaded from then on" {
  set_time_limit(120s)
  damaged = as_saved(json.encode(example_register())).first_bytes(500)
  tab = open_tab("/checklists/0")
  tab.click("File")
  expect not tab.is_visible(unread_item)
  save_elsewhere(tab, damaged)
  tab.reload()
  match each(0..4) {
    0 => {}
    1 => {
      confirm_first(tab)
      tab.click("Undo")
    }
    2 => {
      choose(tab, "Start an empty register")
      tab.click("Start empty")
    }
    else => {
      restore(tab, json.encode(Register()))
      tab.click("Restore")
    }
  }

  for _ in 0..2 {
    choose(tab, unread_item)
    expect last_download(tab) == damaged
    tab.reload()
  }
}

// The page never writes such a backup, so this one is edited by hand.
test "a backup with a name used twice, and a device in two checklists, can be put right" {
  set_time_limit(120s)
  second = json.encode(Plan {
    device: id_of(:old_router),
    goal: :replace(id_of(:gateway)),
    started: Clock.now(),
  })

  tab = open_tab("/devices")
  restore(
    tab,
    json.encode(example_register())
      .replace("MRI 2", "MRI 1")
      .replace(`"plans":[`, `"plans":[` + second + ","),
  )
  expect tab.texts(css("nav .count")) == ["4", "2"]

  tab.visit("/checklists/0")
  tab.click("Cancel checklist")
  tab.click("Drop the rest")
  expect tab.texts(css("nav .count")) == ["4", "1"]

  tab.visit(page_of(:mri_2))
  tab.click("Edit")
  tab.click("Save device")
  expect tab.texts(css(".field-error")) == ["There’s already a device called MRI 1."]
  tab.type("Name", "MRI 2")
  tab.click("Save device")
  expect tab.texts(css("h1")) == ["MRI 2"]
}
