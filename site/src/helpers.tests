// Steps that the page tests share.
import json
import test_tabs { BrowserTab, css, open_tab }
import ./example { Sample, example_register, id_of }
import ./rules/devices { Profile }
import ./rules/register { Register }
import ./rules/settings { Settings }

pub const changed_elsewhere = "That has been changed in another tab. Look at it again first."

// One of the edits that are ready on the example's checklist.
pub const x_ray_edit = "Confirm: Recorded the entry for Brigid Router 2 on X-ray Room 3"

// A4 is this many pixels wide between its margins.
pub const paper_width = 718

// The address of one of the example's devices.
pub fn page_of(sample: Sample) -> Text { "/devices/{id_of(sample)}" }

pub fn go_to_device(tab: BrowserTab, name: Str) {
  tab.visit("/devices")
  tab.click(name)
}

// Goes to a device or a checklist by its list, since loading the page afresh would leave nothing to
// undo.
pub fn follow_links(tab: BrowserTab, list: Str, id: Int) {
  tab.click(css("nav a[href='{list}']"))
  tab.click(css("a[href='{list}/{id}']"))
}

pub fn open_device(name: Str) -> BrowserTab {
  tab = open_tab("/devices")
  tab.click(name)
  tab
}

// What the browser stores for the register that this is a backup of.
pub fn as_saved(backup: Str) -> Text { `{"register":` + backup + "}" }

pub fn saved_text(tab: BrowserTab) -> Text? { tab.stored(:unsent, "register") }

// Stores the text as another tab would. A tab that's asleep doesn't hear of that.
pub fn save_elsewhere(tab: BrowserTab, text: Str, is_heard: Bool = true) {
  tab.store(:unsent, "register", text, is_heard: is_heard)
}

// Opens the page on a register that was saved earlier.
pub fn open_saved(register: Register, path: Str) -> BrowserTab {
  tab = open_tab("/checklists")
  save_elsewhere(tab, as_saved(json.encode(register)))
  tab.visit(path)
  tab
}

// The example, with checklists 1 and 2 moving Main PACS and Breast Archive to one host and port.
// The page refuses to start the second, but a register that was saved may have both.
pub fn with_rival_moves(host: Str) -> Register {
  var register = example_register()
  for (id, port) in [(id_of(:main_pacs), 4001), (id_of(:breast_pacs), 4002)] {
    settings = Settings { ..register.network.devices[id].profile.settings, host, port }
    _ = register.start_plan(id, :move(settings), Clock.now())
  }

  json.decode<Register>(
    json.encode(register).replace(`"port":4001`, `"port":104`).replace(`"port":4002`, `"port":104`)
  )
}

// CT 10 comes before CT 1, and its name and settings begin with those of CT 1.
pub fn with_similar_names() -> Register {
  var register = Register()
  for number in [10, 1] {
    settings = Settings { ae_title: "CT{number}", host: "10.0.0.{number}", port: 104 }
    _ = register.add(Profile {
      name: "CT {number}",
      site: "North",
      kind: :scanner,
      settings,
      image_types: [:ct],
    })
  }

  settings = Settings { ae_title: "PACS", host: "10.0.0.9", port: 104 }
  _ = register.add(Profile {
    name: "PACS",
    site: "North",
    kind: :archive,
    settings,
    image_types: [:ct],
  })

  register
}

pub fn plan_to_move(tab: BrowserTab, name: Str, host: Str) {
  go_to_device(tab, name)
  tab.click("Move")
  tab.type("Host", host)
  tab.click("Create checklist")
}

pub fn plan_to_replace(tab: BrowserTab, name: Str, successor: Str) {
  go_to_device(tab, name)
  tab.click("Replace")
  tab.type("Successor", successor)
  tab.click("Create checklist")
}

// Saves an edit to a device. Each pair is a field's label and what to type in it.
pub fn edit_device(tab: BrowserTab, name: Str, fields: [(Str, Str)]) {
  go_to_device(tab, name)
  tab.click("Edit")
  for (label, text) in fields { tab.type(label, text) }
  tab.press_in("Name", "enter")  // A list of sites may be covering the button.
}

pub fn remove_entry(tab: BrowserTab, owner: Str, peer: Str) {
  go_to_device(tab, owner)
  tab.click("Edit the entry for {peer} on {owner}")
  tab.click("Remove entry")
}

pub fn type_settings(tab: BrowserTab, ae_title: Str, host: Str, port: Str) {
  tab.type("AE title", ae_title)
  tab.type("Host", host)
  tab.type("Port", port)
}

// Fills in the form for a new device at the port 104, which handles only CT.
pub fn fill_in_device(
  tab: BrowserTab,
  name: Str,
  kind: Str,
  ae_title: Str,
  host: Str,
  site: Str = "North",
) {
  tab.visit("/devices")
  tab.click("Add device")
  tab.type("Name", name)
  tab.type("Site", site)
  tab.type("Kind", kind)
  type_settings(tab, ae_title, host, "104")
  tab.click("CT")
}

pub fn add_device(
  tab: BrowserTab,
  name: Str,
  kind: Str,
  ae_title: Str,
  host: Str,
  site: Str = "North",
) {
  fill_in_device(tab, name, kind, ae_title, host, site: site)
  tab.click("Save device")
}

// Picks an item from the File menu.
pub fn choose(tab: BrowserTab, item: Str) {
  tab.click("File")
  tab.click(item)
}

pub fn restore(tab: BrowserTab, text: Str) {
  choose(tab, "Restore a backup…")
  tab.add_file("backup.json", "application/json", text.bytes)
  tab.drop_files(css(".drop-zone"), ["backup.json"])
}

pub fn drop(tab: BrowserTab, file: [u8]) {
  tab.add_file("sheet.csv", "text/csv", file)
  tab.drop_files(css(".drop-zone"), ["sheet.csv"])
}

pub fn offer(tab: BrowserTab, noun: Str, file: [u8]) {
  choose(tab, "Import {noun}…")
  drop(tab, file)
}

pub fn last_download(tab: BrowserTab) -> Text {
  downloads = tab.downloads()
  downloads[downloads.size - 1].text()
}

// The Overview's scanners that reach an archive, its problems, and its edits that are waiting.
pub fn figures(tab: BrowserTab) -> List<Text> { tab.texts(css(".figures strong")) }

// How far each checklist on the screen has got.
pub fn progress(tab: BrowserTab) -> List<Text> { tab.texts(css(".progress")) }

pub fn sheet_errors(tab: BrowserTab) -> List<Text> { tab.texts(css(".row-errors li")) }

// Whether a toast that's showing has these words.
pub fn is_announced(tab: BrowserTab, news: Str) -> Bool {
  tab.texts(css(".toast")).any(toast => toast.contains(news))
}

// Confirms each edit of the checklist that's showing, as it becomes ready.
pub fn confirm_all(tab: BrowserTab) {
  while tab.texts(css(".outcome button")).size > 0 { confirm_first(tab) }
}

pub fn confirm_first(tab: BrowserTab) {
  tab.click(
    css(
      "section:nth-child(1 of section:has(.outcome button)) li:nth-child(1 of :has(button)) button"
    )
  )
}
