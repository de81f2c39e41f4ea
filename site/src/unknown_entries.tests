// Unknown entries and rule 9, on each screen that shows them.
import json
import test_tabs { BrowserTab, css, open_tab }
import ./helpers {
  add_device, as_saved, changed_elsewhere, choose, confirm_all, edit_device, figures, go_to_device,
  is_announced, last_download, offer, open_saved, plan_to_move, plan_to_replace, progress,
  save_elsewhere, saved_text, sheet_errors,
}
import ./rules/fixtures { connected, network_of, settings_with }
import ./rules/register { Register }

with test_tabs

const remove_first = "Remove the entry AE at pacs:901 from Scanner 0"

// Scanner 0 sends to archive 1 and has two unknown entries. Archive 2 is spare.
fn with_unknown_entries() -> Register {
  var devices = connected([:scanner, :archive, :archive], [(0, 1)])
  devices[0].unknown_entries = Set.of([settings_with(901), settings_with(902)])
  Register(network_of(devices))
}

fn problem_count(tab: BrowserTab) -> List<Text> { tab.texts(css("a[href='/problems'] .count")) }

test "an unknown entry shows in its address book, and counts wherever problems do" {
  tab = open_saved(with_unknown_entries(), "/devices/0")
  expect tab.texts(css(".verdict .status")) == ["Working", "Unknown", "Unknown"]
  expect tab.texts(css("tbody .settings"))[2..] == ["AE pacs:901", "AE pacs:902"]
  tab.visit("/problems")
  expect tab.texts(css(".values dd")) == ["AE pacs:901", "AE pacs:902"]
  expect problem_count(tab) == ["2"] and tab.count(css(".empty")) == 0
  tab.visit("/")
  expect figures(tab) == ["1 of 1", "2", "0"]
  tab.visit("/devices")
  expect tab.count(css("td", text: "Needs an edit")) == 1
}

test "an unknown entry can be removed from either place, and Undo brings it back" {
  tab = open_saved(with_unknown_entries(), each("/devices/0", "/problems"))
  tab.click(remove_first)
  tab.click("Not yet")
  expect problem_count(tab) == ["2"]
  tab.click(remove_first)
  tab.click("Yes, it’s done")
  expect problem_count(tab) == ["1"] and not tab.is_visible(remove_first)
  tab.click("Undo")
  expect problem_count(tab) == ["2"] and tab.is_visible(remove_first)
}

test "a retired device's unknown entries stay in its book, and aren't problems" {
  tab = open_saved(with_unknown_entries(), "/devices/0")
  tab.click("Retire")
  tab.click("Retire device")
  expect tab.texts(css(".verdict .status")) == ["Leftover", "Unknown", "Unknown"]
  expect not tab.is_visible(remove_first)
  tab.visit("/problems")
  expect tab.texts(css(".subject .badge")) == ["Leftover"]
}

test "an unknown entry that another tab has removed isn't removed again" {
  (first, second) = (open_saved(with_unknown_entries(), "/problems"), open_tab("/problems"))
  for tab in [first, second] { tab.click(remove_first) }
  for tab in [first, second] { tab.click("Yes, it’s done") }
  expect is_announced(second, changed_elsewhere) and problem_count(second) == ["1"]
}

test "an unknown entry carries no images and is on no checklist, whatever its settings" {
  var devices = connected([:scanner, :archive, :archive], [(0, 1)])
  devices[0].book.clear()
  devices[0].unknown_entries.add(devices[1].profile.settings)
  devices[1].unknown_entries.add(settings_with(901))
  tab = open_saved(Register(network_of(devices)), "/")
  expect figures(tab) == ["0 of 1", "3", "0"]

  // The successor and the scanner are introduced at both ends, and the old archive is retired.
  plan_to_replace(tab, "Archive 1", "Archive 2")
  expect progress(tab) == ["0 of 3 edits confirmed"]
}

test "a register that was saved before there were unknown entries still opens" {
  register = Register(network_of(connected([:scanner, :archive], [(0, 1)])))
  earlier = json.encode(register).replace(`"unknown_entries":[],`, "")
  expect not earlier.contains("unknown") and json.decode<Register>(earlier) == register
}

const ct_book = "Device,AE title,Host,Port\nCT 1,PACS,10.0.0.9,104"
const advice = "Import the address book of CT 1 again, or remove the entry."
const reason = "CT 1 has an unknown entry with exactly the settings of PACS. {advice}"

// CT 1's book is imported before PACS is added, so its entry for PACS is unknown.
fn with_late_archive() -> BrowserTab {
  tab = open_saved(Register(), "/devices")
  add_device(tab, "CT 1", "Scanner", "CT1", "10.0.0.1")
  offer(tab, "address books", ct_book)
  tab.click("Accept")
  add_device(tab, "PACS", "Archive", "PACS", "10.0.0.9")
  tab
}

fn rows(tab: BrowserTab) -> List<Text> { tab.texts(css(":is(.subject, .detail > p, .outcome)")) }

test "a move is on hold until an unknown entry with the old settings has been matched" {
  set_time_limit(120s)
  tab = with_late_archive()
  plan_to_move(tab, "PACS", "10.0.0.10")
  expect progress(tab) == ["0 of 1 edit confirmed"]
  expect rows(tab) == ["PACS", "Change its own settings", reason, "On hold"]
  expect not tab.has_text(css(".outlook"), "No step of this checklist cuts a scanner off")
  tab.click("Download as CSV")
  expect last_download(tab).lines()[1].ends_with(",104,\"On hold. {reason}\"")

  choose(tab, "Download the address books as CSV")
  offer(tab, "address books", last_download(tab))
  tab.click("Accept")
  expect progress(tab) == ["0 of 2 edits confirmed"]
  tab.click("Confirm: Gave PACS its new settings")
  tab.click("Confirm: Recorded the entry for PACS on CT 1")
  tab.click("Close checklist")
  expect progress(tab) == ["Finished, with 2 edits confirmed"]
  go_to_device(tab, "CT 1")
  expect tab.texts(css("tbody .settings")) == ["PACS 10.0.0.10:104"]
  tab.visit("/problems")
  expect tab.texts(css(".detail > p")) == ["PACS has no entry for CT 1, which has one for it."]
}

test "a replacement's retirement is on hold until an unknown entry is matched, on paper too" {
  set_time_limit(120s)
  tab = with_late_archive()
  add_device(tab, "PACS 2", "Archive", "PACS2", "10.0.0.8")
  plan_to_replace(tab, "PACS", "PACS 2")
  for is_printing in [true, false] {
    tab.set_printing(is_printing)
    expect rows(tab) == ["PACS", "Take it out of service", reason, "On hold"]
  }

  expect not tab.has_text(css(".outlook"), "is retired")
  offer(tab, "address books", ct_book)
  tab.click("Accept")
  expect progress(tab) == ["0 of 4 edits confirmed"]
  confirm_all(tab)
  expect progress(tab) == ["4 of 4 edits confirmed"]
  tab.visit("/")
  expect figures(tab) == ["1 of 1", "0", "0"]
}

test "Problems names the device that an unknown entry has come to match" {
  set_time_limit(120s)
  tab = with_late_archive()
  tab.visit("/problems")
  expect problem_count(tab) == ["1"]
    and tab.texts(css(".detail > p")) == [
      "CT 1 has an entry that matched no device when it was imported.",
      "It has exactly the settings of PACS. {advice} Until then, PACS can’t be retired or moved.",
    ]
}

test "a device can't be retired until an unknown entry for it is removed, or it's edited" {
  set_time_limit(120s)
  tab = with_late_archive()
  expect tab.texts(css(".dependents p")) == [reason]
  tab.click("Retire")
  expect tab.texts(css("dialog p")) == [reason] and not tab.is_visible("Retire device")
  tab.click("Close")

  if each(false, true) {
    tab.visit("/problems")
    tab.click("Remove the entry PACS at 10.0.0.9:104 from CT 1")
    tab.click("Yes, it’s done")
    go_to_device(tab, "PACS")
  } else {
    tab.click("Edit")
    tab.type("Port", "105")
    tab.click("Save device")
  }

  tab.click("Retire")
  tab.click("Retire device")
  expect tab.is_visible("Put back in service")
}

test "a sheet can't retire a device that an unknown entry matches, unless the entry's goes too" {
  set_time_limit(120s)
  tab = with_late_archive()
  sheet = """
    Device,Site,Kind,AE title,Host,Port,Image types,State
    CT 1,North,Scanner,CT1,10.0.0.1,104,CT,In service
    PACS,North,Archive,PACS,10.0.0.9,{each(104, 105)},CT,Retired
    """
  offer(tab, "devices", sheet)
  expect sheet_errors(tab) == ["Row 3: PACS can’t be retired. {reason}"]
  tab.click("Cancel")

  offer(tab, "devices", sheet.replace("In service", "Retired"))
  tab.click("Accept")
  tab.visit("/")
  expect tab.is_visible("Nothing is in service yet")
}

test "an unknown entry that this tab hasn't heard of stops a retirement or a move" {
  set_time_limit(120s)
  var register = Register(network_of(connected([:archive], [])))
  _ = register.start_plan(0, :move(settings_with(999)), Clock.now())
  (path, button) = each(
    ("/devices/0", "Retire device"),
    ("/checklists/0", "Confirm: Gave Archive 0 its new settings"),
  )
  tab = open_saved(register, path)
  if path == "/devices/0" { tab.click("Retire") }

  var devices = connected([:archive, :scanner], [])
  devices[1].unknown_entries.add(devices[0].profile.settings)
  var newer = Register(network_of(devices))
  _ = newer.start_plan(0, register.plans[0].goal, register.plans[0].started)
  saved = as_saved(json.encode(newer))
  save_elsewhere(tab, saved, is_heard: false)
  tab.click(button)
  expect tab.has_text(css("body"), "Scanner 1 has an unknown entry with exactly the settings of")
  expect saved_text(tab) == saved
}

const mri_reason = "MRI 1 has an unknown entry with exactly the settings of Breast Archive. Import the address book of MRI 1 again, or remove the entry."

// Breast Archive is edited to match MRI 1's unknown entry, which makes the entries for it stale.
fn with_archive_held_twice() -> BrowserTab {
  tab = open_tab("/devices")
  book = """
    Device,AE title,Host,Port
    MRI 1,PACS_MAIN,10.10.0.20,104
    MRI 1,VNA,10.10.0.30,104
    """
  offer(tab, "address books", book)
  tab.click("Accept")
  edit_device(tab, "Breast Archive", [("AE title", "VNA"), ("Host", "10.10.0.30")])
  tab
}

test "a retirement that two rules refuse gives the unknown entry first, and then the only path" {
  set_time_limit(120s)
  tab = with_archive_held_twice()
  tab.click("Retire")
  expect not tab.is_visible("Retire device")
  for (place, only_path) in [
    (
      ".dependents",
      "These images can reach an archive only through this device, so it can’t be retired.",
    ),
    (
      "dialog",
      "It’s the only path to an archive for these images. Give them another, or replace it.",
    ),
  ] {
    expect tab.texts(css("{place} :is(p, h3, li)"))
      == [mri_reason, only_path, "Their path needs mending", "Breast Unit Tomosynthesis"]
  }
}

fn state_of_retirement(tab: BrowserTab) -> List<Text> {
  tab.click("Download as CSV")
  last_download(tab)
    .lines()
    .filter_map(line => line.cut_text("out of service,,,,").1.map(state => Text(state)))
}

test "a checklist's retirement that two rules hold names the unknown entry until that's removed" {
  set_time_limit(120s)
  tab = with_archive_held_twice()
  plan_to_replace(tab, "Breast Archive", "Main PACS")
  warning = css(".outlook :is(h3, li)")
  needs_mending: List<Text> = ["Their path needs mending", "Breast Unit Tomosynthesis"]
  expect progress(tab) == ["0 of 3 edits confirmed"] and tab.texts(warning) == needs_mending
  expect state_of_retirement(tab) == ["\"On hold. {mri_reason}\""]

  tab.visit("/problems")
  tab.click("Remove the entry VNA at 10.10.0.30:104 from MRI 1")
  tab.click("Yes, it’s done")
  tab.visit("/checklists/1")
  expect tab.texts(warning) == needs_mending and state_of_retirement(tab) == ["On hold"]
}
