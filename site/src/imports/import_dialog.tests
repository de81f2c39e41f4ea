import test_tabs { BrowserTab, css, open_tab }
import ../helpers { choose, is_announced, last_download, type_settings }

with test_tabs

const replacement: List<Text> = ["Replace Brigid Router with Brigid Router 2"]
const no_change = "This sheet would change nothing."

fn drop(tab: BrowserTab, file: [u8]) {
  tab.add_file("sheet.csv", "text/csv", file)
  tab.drop_files(css(".drop-zone"), ["sheet.csv"])
}

fn offer(tab: BrowserTab, noun: Str, file: [u8]) {
  choose(tab, "Import {noun}…")
  drop(tab, file)
}

fn download(tab: BrowserTab, noun: Str) -> List<u8> {
  choose(tab, "Download the {noun} as CSV")
  downloads = tab.downloads()
  copy downloads[downloads.size - 1].body
}

// The rows of the preview, with a bar between their cells.
fn changes(tab: BrowserTab) -> List<Text> {
  tab.texts(css("dialog tbody td")).chunks(5).map(cells => cells.join(" | "))
}

fn lost(tab: BrowserTab) -> List<Text> { tab.texts(css(".lost li")) }

fn checklists(tab: BrowserTab) -> List<Text> { tab.texts(css(".altered-plans li")) }

fn errors(tab: BrowserTab) -> List<Text> { tab.texts(css(".row-errors li")) }

fn figures(tab: BrowserTab) -> List<Text> { tab.texts(css(".figures strong")) }

const two_devices = """
  Device,Site,Kind,AE title,Host,Port,Image types,Asset tag
  breast archive,data centre,archive,BREAST_VNA,010.010.000.025,104,"Tomosynthesis, Mammography",A17
  Harbour MRI,Harbour Clinic,Scanner,HBR_MR1,10.40.1.21,104,MR,A18
  """

test "devices are previewed, accepted, and undone in one step" {
  tab = open_tab("/")
  offer(tab, "devices", two_devices)
  expect changes(tab) == [
    "Breast Archive | Changed | Device | Host: 10.10.0.24 | Host: 10.10.0.25",
    "Harbour MRI | Added | Device |  | Site: Harbour Clinic Kind: Scanner AE title: HBR_MR1 Host: 10.40.1.21 Port: 104 Image types: MR State: In service",
  ]
  expect tab.is_visible("1 added, 1 changed, 0 removed. Nothing changes until you accept.")
  expect lost(tab) == ["Breast Unit (Tomosynthesis)"] and checklists(tab) == replacement
  expect figures(tab) == ["8 of 11", "4", "13"]

  tab.click("Accept")
  expect figures(tab) == ["7 of 12", "6", "14"]
  expect is_announced(tab, "Imported the devices. That cuts off Breast Unit (Tomosynthesis).")
  tab.click("Undo")
  expect figures(tab) == ["8 of 11", "4", "13"] and tab.is_disabled("Undo")
}

test "a sheet with errors changes nothing, and can be chosen again once it's mended" {
  apostrophe: List<u8> = [0x92]
  site = concat(["St Brigid", apostrophe, "s"])
  mended = concat([
    "Site,Device,Kind,AE title,Host,Port,Image types,State\r\n",
    site,
    ",Brigid MRI,Scanner,BRG_MR1,10.30.2.21,104,MR,In service\r\n",
  ])
  tab = open_tab("/")
  offer(tab, "devices", concat([
    mended,
    `Riverside General,Cardiology Archive,Archive,CARDIO_PACS,10.20.0.30,104,"Ultrasound, Angiography",Retired`,
    "\r\n\r\n",
    site,
    ",Brigid PET,Scanner,BRG_PT1,10.30.2.31,70000,PET,In service\r\n",
    site,
    ",Theatre 1,Scanner,BRG_RF1,10.30.2.61,104,Fluoro,In service\r\n",
  ]))
  expect errors(tab) == [
    "Row 3: Cardiology Archive is in service, and an import can’t change that.",
    "Row 5: Port is “70000”. Use 1 to 65535.",
    "Row 6: Image types is “Fluoro”. Use one or more of these: CT, MR, X-ray, Ultrasound, Mammography, Tomosynthesis, Angiography, PET, Nuclear medicine, Dose report.",
  ]
  expect not tab.is_visible("Accept") and tab.stored(:unsent, "register") is none

  drop(tab, mended)
  expect changes(tab).size == 1 and changes(tab)[0].contains("Site: St Brigid’s Kind")
  tab.click("Accept")
  expect tab.is_visible("18 devices in service at 4 sites")
}

test "a preview can be canceled, and is made again if another tab changes the register" {
  (tab, other) = (open_tab("/"), open_tab("/devices/1"))
  sheet = "Device,For,AE title,Host,Port,Forwards\nMRI 1"
  to_pacs = "MRI 1 | Removed | Entry for Main PACS | PACS_MAIN at 10.10.0.20:104 | "
  offer(tab, "address books", sheet)
  expect changes(tab) == [to_pacs] and lost(tab) == ["MRI 1 (MR)"]
  tab.click("Cancel")
  expect tab.stored(:unsent, "register") is none and tab.is_disabled("Undo")

  offer(tab, "address books", sheet)
  other.click("Add entry")
  other.type("The device that it’s for", "Cardiology Archive")
  other.click("Copy these in")
  other.click("Save entry")
  saved = other.stored(:unsent, "register")
  tab.click("Accept")
  expect tab.has_text(css(".refusal"), "The register has changed since that preview")
  expect tab.stored(:unsent, "register") == saved
  expect changes(tab) == [
    to_pacs,
    "MRI 1 | Removed | Entry for Cardiology Archive | CARDIO_PACS at 10.20.0.30:104 | ",
  ]

  tab.click("Accept")
  expect other.texts(css("tbody .missing")) == ["No entry"] and figures(tab)[0] == "7 of 11"
}
