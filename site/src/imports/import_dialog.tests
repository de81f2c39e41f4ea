import json
import test_tabs { BrowserTab, becomes_true, css, open_tab }
import ../example { example_register }
import ../helpers {
  add_device, as_saved, choose, confirm_first, drop, figures, fill_in_device, is_announced,
  last_download, offer, page_of, plan_to_move, progress, restore, save_elsewhere, saved_text,
  sheet_errors,
}

with test_tabs

const replacement: List<Text> = ["Replace Brigid Router with Brigid Router 2"]
const no_change = "This sheet would change nothing."

fn download(tab: BrowserTab, noun: Str) -> List<u8> {
  choose(tab, "Download the {noun} as CSV")
  downloads = tab.downloads()
  copy downloads[downloads.size - 1].body
}

// The rows of the preview, with a bar between their cells.
fn changes(tab: BrowserTab) -> List<Text> {
  tab.texts(css("dialog tbody td")).chunks(5).map(cells => cells.join(" | "))
}

fn lost(tab: BrowserTab) -> List<Text> { tab.texts(css(".lost li")) }

fn checklists(tab: BrowserTab) -> List<Text> { tab.texts(css(".altered-plans li")) }

const two_devices = """
  Device,Site,Kind,AE title,Host,Port,Image types,Asset tag
  breast archive,data centre,archive,BREAST_VNA,010.010.000.025,104,"Tomosynthesis, Mammography",A17
  Harbour MRI,Harbour Clinic,Scanner,HBR_MR1,10.40.1.21,104,MR,A18
  """

test "devices are previewed, accepted, and undone in one step" {
  tab = open_tab("/")
  offer(tab, "devices", two_devices)
  expect changes(tab) == [
    "Breast Archive | Changed | Device | Host: 10.10.0.24 | Host: 10.10.0.25",
    "Harbour MRI | Added | Device |  | Site: Harbour Clinic Kind: Scanner AE title: HBR_MR1 Host: 10.40.1.21 Port: 104 Image types: MR State: In service",
  ]
  expect tab.is_visible("1 added, 1 changed, 0 removed. Nothing changes until you accept.")
  expect lost(tab) == ["Breast Unit (Tomosynthesis)"] and checklists(tab) == replacement
  expect figures(tab) == ["8 of 11", "4", "13"]

  tab.click("Accept")
  expect figures(tab) == ["7 of 12", "6", "14"]
  expect is_announced(tab, "Imported the devices. That cuts off Breast Unit (Tomosynthesis).")
  tab.click("Undo")
  expect figures(tab) == ["8 of 11", "4", "13"] and tab.is_disabled("Undo")
}

test "a sheet with errors changes nothing, and can be chosen again once it's mended" {
  apostrophe: List<u8> = [0x92]
  site = concat(["St Brigid", apostrophe, "s"])
  mended = concat([
    "Site,Device,Kind,AE title,Host,Port,Image types,State\r\n",
    site,
    ",Brigid MRI,Scanner,BRG_MR1,10.30.2.21,104,MR,In service\r\n",
  ])
  tab = open_tab("/")
  offer(tab, "devices", concat([
    mended,
    `Riverside General,Cardiology Archive,Archive,CARDIO_PACS,10.20.0.30,104,"Ultrasound, Angiography",Retired`,
    "\r\n\r\n",
    site,
    ",Brigid PET,Scanner,BRG_PT1,10.30.2.31,70000,PET,In service\r\n",
    site,
    ",Theatre 1,Scanner,BRG_RF1,10.30.2.61,104,Fluoro,In service\r\n",
  ]))
  expect sheet_errors(tab) == [
    "Row 5: Port is “70000”. Use 1 to 65535.",
    "Row 6: Image types is “Fluoro”. Use one or more of these: CT, MR, X-ray, Ultrasound, Mammography, Tomosynthesis, Angiography, PET, Nuclear medicine, Dose report.",
  ]
  expect not tab.is_visible("Accept") and saved_text(tab) is none

  drop(tab, mended)
  expect changes(tab).size == 1 and changes(tab)[0].contains("Site: St Brigid’s Kind")
  tab.click("Accept")
  expect tab.is_visible("18 devices in service at 4 sites")
}

test "a preview can be canceled, and is made again if another tab changes the register" {
  (tab, other) = (open_tab("/"), open_tab(page_of(:mri_1)))
  sheet = "Device,For,AE title,Host,Port,Forwards\nMRI 1"
  to_pacs = "MRI 1 | Removed | Entry for Main PACS | PACS_MAIN at 10.10.0.20:104 | "
  offer(tab, "address books", sheet)
  expect changes(tab) == [to_pacs] and lost(tab) == ["MRI 1 (MR)"]
  tab.click("Cancel")
  expect saved_text(tab) is none and tab.is_disabled("Undo")

  offer(tab, "address books", sheet)
  other.click("Add entry")
  other.type("The device that it’s for", "Cardiology Archive")
  other.click("Copy these in")
  other.click("Save entry")
  saved = saved_text(other)
  tab.click("Accept")
  expect tab.has_text(css(".refusal"), "The register has changed since that preview")
  expect saved_text(tab) == saved
  expect changes(tab) == [
    to_pacs,
    "MRI 1 | Removed | Entry for Cardiology Archive | CARDIO_PACS at 10.20.0.30:104 | ",
  ]

  tab.click("Accept")
  expect other.texts(css("tbody .missing")) == ["No entry"] and figures(tab)[0] == "7 of 11"
}

fn expect_downloads_to_change_nothing(tab: BrowserTab) {
  for noun in ["devices", "address books"] {
    offer(tab, noun, download(tab, noun))
    expect tab.is_visible(no_change) and not tab.is_visible("Accept")
    tab.click("Cancel")
  }
}

test "the two downloads change nothing, and rebuild the network in an empty register" {
  set_time_limit(120s)
  tab = open_tab("/problems")
  problems = tab.texts(css(".detail > p"))
  expect_downloads_to_change_nothing(tab)

  (devices, books) = (download(tab, "devices"), download(tab, "address books"))
  choose(tab, "Start an empty register")
  offer(tab, "devices", devices)
  tab.click("Accept")
  expect tab.count(css("tbody tr")) == 18
  expect tab.texts(css("tr:has(.status.muted) a")) == ["Legacy PACS"]
  offer(tab, "address books", books)
  expect tab.has_text(css(".tally"), "36 added, 0 changed, 0 removed.")
  tab.click("Accept")

  tab.visit(page_of(:gateway))
  expect tab.is_visible("Forwards images to Brigid Router")
  tab.visit("/problems")
  expect problems.size == 4 and tab.texts(css(".detail > p")) == problems
  tab.visit("/checklists")
  expect tab.is_visible("No move or replacement is under way.")
  tab.visit("/")
  expect figures(tab) == ["8 of 11", "4", "0"]

  fill_in_device(tab, "Bond CT", "Scanner", "007", "10.0.0.7", site: "Data Centre")
  tab.type("Notes", "=A1, \"quoted\nand more")
  tab.click("Save device")
  expect tab.texts(css("h1")) == ["Bond CT"]
  expect_downloads_to_change_nothing(tab)
}

const real_books = """
  Device;AE title;Host;Port
  MRI 2;PACS_MAIN;10.10.0.20;104
  Emergency CT;pacs_main;10.10.0.20;104
  Emergency CT;PACS_OLD;10.10.0.9;104
  Emergency CT;RESEARCH;10.99.0.7;104
  """

test "entries are matched by their settings, and an unknown one stays so until a later import" {
  set_time_limit(120s)
  tab = open_tab("/")
  offer(tab, "address books", real_books)
  expect changes(tab) == [
    "Emergency CT | Changed | Entry for Main PACS | PACS_MAIN at 10.10.0.20:104 | pacs_main at 10.10.0.20:104",
    "Emergency CT | Added | Unknown entry |  | RESEARCH at 10.99.0.7:104",
    "MRI 2 | Changed | Entry for Main PACS | PACS_MAIN at 10.10.0.12:104 | PACS_MAIN at 10.10.0.20:104",
  ]
  expect lost(tab) == ["Emergency CT (CT, Dose report)"] and checklists(tab).is_empty()
  tab.click("Accept")
  expect figures(tab) == ["8 of 11", "5", "13"]

  tab.reload()
  choose(tab, "Download a backup")
  restored = open_tab("/devices", browser: "another")
  restore(restored, last_download(tab))
  add_device(tab, "Research", "Archive", "RESEARCH", "10.99.0.7", site: "Data Centre")
  for each_tab in [tab, restored] {
    each_tab.visit(page_of(:emergency_ct))
    expect each_tab.texts(css(".verdict .status")) == ["Leftover", "Stale", "Unknown"]
  }

  offer(tab, "address books", real_books)
  expect changes(tab) == [
    "Emergency CT | Added | Entry for Research |  | RESEARCH at 10.99.0.7:104",
    "Emergency CT | Removed | Unknown entry | RESEARCH at 10.99.0.7:104 | ",
  ]
  tab.click("Accept")
  tab.visit("/problems")
  expect tab.is_visible("Research has no entry for Emergency CT, which has one for it.")
  expect tab.count(css(".tasks > li")) == 5
}

const gateway_book = """
  Device,For,AE title,Host,Port,Forwards
  Harbour Gateway,Harbour X-ray,HBR_DX1,10.40.1.41,104,
  Harbour Gateway,Screening Van,HBR_MG_VAN,10.40.1.52,104,
  Harbour Gateway,Brigid Router 2,BRG_ROUTER2,10.30.0.6,11112,Yes
  """

test "an import can't drop forwarding that a checklist awaits, and confirms none of its edits" {
  tab = open_tab("/checklists/0")
  offer(tab, "address books", gateway_book)
  expect sheet_errors(tab) == [
    "Row 2: Harbour Gateway can’t drop the entry for Brigid Router. The checklist “{replacement[0]}” has yet to take over its forwarding.",
  ]

  drop(tab, "{gateway_book}\nHarbour Gateway,Brigid Router,BRG_ROUTER,10.30.0.5,11112,")
  expect changes(tab) == [
    "Harbour Gateway | Added | Entry for Brigid Router 2 |  | BRG_ROUTER2 at 10.30.0.6:11112 Forwards: Yes",
  ]
  expect checklists(tab) == replacement and lost(tab).is_empty()
  tab.click("Accept")
  expect progress(tab) == ["6 of 18 edits confirmed"]
  tab.visit(page_of(:gateway))
  expect tab.texts(css(".entry small"))
    == ["Forwards images to Brigid Router", "Forwards images to Brigid Router 2"]
}

test "a preview shows forwarding that would stop, and a note that would be cleared" {
  tab = open_tab("/devices")
  offer(tab, "address books", download(tab, "address books").replace("Yes", "No"))
  expect changes(tab) == [
    "Harbour Gateway | Changed | Entry for Brigid Router | BRG_ROUTER at 10.30.0.5:11112 Forwards: Yes | BRG_ROUTER at 10.30.0.5:11112 Forwards: No",
  ]
  expect lost(tab) == ["Harbour X-ray (X-ray)", "Screening Van (Mammography)"]
  tab.click("Cancel")

  devices = download(tab, "devices")
  offer(tab, "devices", devices.replace("4.21,104,MR,In service,", "4.21,104,MR,In service,Room 4"))
  tab.click("Accept")
  offer(tab, "devices", devices)
  expect changes(tab) == ["MRI 1 | Changed | Device | Notes: Room 4 | No notes"]
}

test "where two devices share an AE title, the address or For has to say which is meant" {
  tab = open_tab(page_of(:mri_1))
  tab.click("Edit")
  tab.type("AE title", "RIV_MR2")
  tab.click("Save device")
  start = "Device,For,AE title,Host,Port\nCardiology Archive"
  offer(tab, "address books", "{start},,RIV_MR2,10.20.4.22,104")
  expect changes(tab)[1]
    == "Cardiology Archive | Added | Entry for MRI 2 |  | RIV_MR2 at 10.20.4.22:104"
  tab.click("Cancel")

  offer(tab, "address books", "{start},,RIV_MR2,10.20.4.99,104")
  expect sheet_errors(tab)
    == ["Row 2: RIV_MR2 at 10.20.4.99:104 could be for MRI 1 or MRI 2. Say which under For."]
  drop(tab, "{start},MRI 1,RIV_MR2,10.20.4.99,104")
  tab.click("Accept")
  expect tab.texts(css("tbody .settings"))[0] == "RIV_MR2 10.20.4.99:104"
}

test "a change that this tab hasn't heard of stops a preview from being accepted" {
  tab = open_tab("/devices")
  offer(tab, "devices", two_devices)
  emptied = as_saved(json.encode(Register()))
  save_elsewhere(tab, emptied, is_heard: false)
  tab.click("Accept")
  expect tab.is_visible(css(".refusal")) and saved_text(tab) == emptied
  expect tab.has_text(css(".tally"), "2 added, 0 changed, 0 removed.")
}

test "a download has a change that this tab hasn't heard of, so importing it changes nothing" {
  noun = each("devices", "address books")
  tab = open_tab("/devices")
  moved = json.encode(example_register()).replace("10.10.0.20", "10.10.0.21")
  save_elsewhere(tab, as_saved(moved), is_heard: false)
  offer(tab, noun, download(tab, noun))
  expect tab.is_visible(no_change)
}

// A download of the devices, with `from` changed to `to` in these devices' rows.
fn edited(sheet: [u8], names: [Str], from: Str, to: Str) -> Text {
  sheet.utf8_lossy()
    .lines()
    .map(line => if names.any(name => line.contains(",{name},")) {
      line.replace(from, to)
    } else {
      Text(line)
    })
    .join("\n")
}

fn retiring(sheet: [u8], names: [Str]) -> Text { edited(sheet, names, "In service", "Retired") }

const scrapped = """
  Device,Site,Kind,AE title,Host,Port,Image types,State,Notes
  MRI 2,Riverside General,Scanner,RIV_MR2,10.20.4.22,104,MR,retired,Scrapped in March
  """

test "a row that retires a device and changes its note is one change, and one step for Undo" {
  tab = open_tab("/")
  offer(tab, "devices", scrapped)
  expect tab.is_visible("0 added, 1 changed, 0 removed. Nothing changes until you accept.")
  expect changes(tab) == [
    "MRI 2 | Changed | Device | No notes State: In service | Notes: Scrapped in March State: Retired",
  ]
  expect tab.is_visible("No scanner would be cut off.")
  tab.click("Accept")
  expect figures(tab) == ["8 of 10", "4", "13"]
  expect open_tab("/problems").texts(css(".detail > p")).filter(it => it.contains("MRI 2"))
    == ["Main PACS still has an entry for MRI 2, which is retired."]

  offer(tab, "devices", scrapped)
  expect tab.is_visible(no_change)
  tab.click("Cancel")
  tab.click("Undo")
  expect figures(tab) == ["8 of 11", "4", "13"] and tab.is_disabled("Undo")
}

test "a retired device can be changed only by a row that puts it back" {
  tab = open_tab("/")
  fresh = download(tab, "devices")
  offer(tab, "devices", retiring(edited(fresh, ["Legacy PACS"], ",104,", ",105,"), ["MRI 2"]))
  expect sheet_errors(tab)
    == ["Row 19: Legacy PACS is retired, so nothing about it can be changed."]
  expect not tab.is_visible("Accept") and saved_text(tab) is none

  // Emergency CT's entry is no longer left over, but a new port makes it stale.
  (port, problems) = each((104, "3"), (105, "4"))
  back = edited(fresh, ["Legacy PACS"], "Retired", "In service")
  drop(tab, edited(back, ["Legacy PACS"], ",104,", ",{port},"))
  tab.click("Accept")
  expect tab.is_visible("18 devices in service at 4 sites") and figures(tab)[1] == problems
  expect download(tab, "devices").contains("10.10.0.9,{port},\"CT, MR, X-ray\",In service")
}

test "one sheet retires a scanner and adds another, and no address book changes" {
  tab = open_tab("/")
  room_4 = "St Brigid’s,X-ray Room 4,Scanner,BRG_DX4,10.30.2.43,104,X-ray,In service,"
  offer(tab, "devices", retiring(download(tab, "devices"), ["X-ray Room 3"]) + "\n{room_4}")
  expect tab.is_visible("1 added, 1 changed, 0 removed. Nothing changes until you accept.")
  expect checklists(tab) == replacement
  tab.click("Accept")
  expect figures(tab) == ["7 of 11", "5", "10"]
  tab.visit("/checklists/0")
  expect progress(tab) == ["6 of 16 edits confirmed"]

  choose(tab, "Download a backup")
  saved = json.decode<Register>(last_download(tab))
  expect saved.network.devices.map(it => it.book)
    == example_register().network.devices.map(it => it.book) + [Map()]
}

test "scanners that a sheet retired come back with the download as it first was" {
  tab = open_tab("/")
  fresh = download(tab, "devices")
  offer(tab, "devices", retiring(fresh, ["Harbour X-ray", "Harbour Ultrasound", "Screening Van"]))
  expect tab.is_visible("0 added, 3 changed, 0 removed. Nothing changes until you accept.")
  expect checklists(tab).is_empty()
  tab.click("Accept")
  expect figures(tab) == ["7 of 8", "5", "13"]

  offer(tab, "devices", fresh)
  tab.click("Accept")
  expect figures(tab) == ["8 of 11", "4", "13"] and download(tab, "devices") == fresh
}

test "retiring a scanner's only path is an error, but an edit that cuts it off is a warning" {
  tab = open_tab("/")
  fresh = download(tab, "devices")
  offer(tab, "devices", retiring(fresh, ["MRI 2", "Breast Archive"]))
  expect sheet_errors(tab) == [
    "Row 17: Breast Archive can’t be retired. It’s on a path to an archive, and this sheet would leave no other. That path works now for Breast Unit (Tomosynthesis).",
  ]
  expect not tab.is_visible("Accept") and saved_text(tab) is none

  drop(tab, retiring(fresh, ["MRI 2"]).replace("10.10.0.24", "10.10.0.25"))
  expect lost(tab) == ["Breast Unit (Tomosynthesis)"]
  tab.click("Accept")
  expect figures(tab)[0] == "7 of 10"
}

test "a preview names a checklist that would go on hold, or come off it" {
  tab = open_tab("/")
  fresh = download(tab, "devices")
  offer(tab, "devices", retiring(fresh, ["Brigid Router 2"]))
  expect checklists(tab) == replacement and tab.is_visible("These checklists would go on hold")
  tab.click("Accept")
  expect figures(tab)[1] == "7"
  tab.visit("/checklists/0")
  expect progress(tab) == ["6 of 19 edits confirmed"]
  expect tab.texts(css(".outcome .muted")) == List.filled(13, Text("On hold"))

  offer(tab, "devices", fresh)
  expect checklists(tab) == replacement and tab.is_visible("These checklists would come off hold")
  tab.click("Accept")
  confirm_first(tab)
  expect progress(tab) == ["7 of 19 edits confirmed"]
}

test "a preview doesn't name a move that's held once a device is back at its new address" {
  set_time_limit(120s)
  tab = open_tab("/devices")
  plan_to_move(tab, "MRI 1", "10.10.0.9")
  offer(tab, "devices", edited(download(tab, "devices"), ["Legacy PACS"], "Retired", "In service"))
  expect tab.is_visible("0 added, 1 changed, 0 removed. Nothing changes until you accept.")
  expect checklists(tab).is_empty()
  tab.click("Accept")
  expect tab.texts(css(".tasks :is(.subject, p.danger, .outcome)")) == [
    "MRI 1",
    "Legacy PACS is in service at that host and port, and two devices can’t share them.",
    "On hold",
    "Main PACS",
    "After the move",
  ]
}

test "a cell beyond the last heading is dropped with no error, and the preview shows what's left" {
  tab = open_tab("/devices")
  sheet = """
    Device,Site,Kind,AE title,Host,Port,Image types
    PET-CT,Riverside General,Scanner,RIV_PETCT,10.20.4.31,104,CT,PET
    """
  offer(tab, "devices", sheet)
  expect changes(tab) == ["PET-CT | Changed | Device | Image types: CT, PET | Image types: CT"]
  expect sheet_errors(tab).is_empty() and tab.is_visible("No scanner would be cut off.")
}

// Twenty sites each have a router and twenty scanners, and the routers send to two archives. The
// address books don't say who their entries are for.
fn large_sheets() -> (Text, Text) {
  var devices = "Device,Site,Kind,AE title,Host,Port,Image types\n"
  var books = "Device,AE title,Host,Port\n"
  for id in 0..422 {
    kind = if id < 2 { "Archive" } else if id < 22 { "Router" } else { "Scanner" }
    site = if id < 2 { "Data Centre" } else { "Hospital {(id - 2) % 20}" }
    devices.add("Device {id},{site},{kind},AE{id},host{id},104,\"CT, MR\"\n")
    for peer in 0..22 {
      if (2 <= id < 22 and peer < 2) or (id >= 22 and peer == 2 + (id - 2) % 20) {
        books.add("Device {id},AE{peer},host{peer},104\nDevice {peer},AE{id},host{id},104\n")
      }
    }
  }

  (devices, books)
}

test "a group with hundreds of devices can be imported, and its changes searched" {
  set_time_limit(180s)
  (devices, books) = large_sheets()
  tab = open_tab("/")
  choose(tab, "Start an empty register")
  offer(tab, "devices", devices.replace(",104,", ",0,"))
  expect sheet_errors(tab).size == 422
  drop(tab, devices)
  tab.click("Accept")
  offer(tab, "address books", books)
  expect tab.has_text(css(".tally"), "880 added, 0 changed, 0 removed.")
  tab.type(css("dialog input[type=search]"), "host421")
  expect becomes_true(5s, () => changes(tab).size == 1)
  expect changes(tab) == ["Device 21 | Added | Entry for Device 421 |  | AE421 at host421:104"]
  tab.click("Accept")

  tab.visit("/")
  expect figures(tab) == ["400 of 400", "0", "0"]
  tab.type("Site on the map", "Hospital 7")
  expect tab.count(css(".box")) == 23
  offer(tab, "devices", devices.replace(",host0,", ",moved0,").replace(",host1,", ",moved1,"))
  expect lost(tab).size == 400
  tab.click("Cancel")

  tab.resize(1400, 900)
  all_gone = devices.replace("types\n", "types,State\n").replace("MR\"\n", "MR\",Retired\n")
  offer(tab, "devices", all_gone.lines()[..23].join("\n"))
  expect sheet_errors(tab).size == 22 and not tab.overflows_horizontally(css(".import-dialog"))
  drop(tab, all_gone)
  expect tab.has_text(css(".tally"), "0 added, 422 changed, 0 removed.")
}
