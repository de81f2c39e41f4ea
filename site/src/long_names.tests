// A name is whole, overlaps nothing and stays in its panel, however long it is.
import test_tabs { BoundingBox, BrowserTab, css }
import ./example { example_register, id_of }
import ./helpers { offer, open_saved, page_of, paper_width, plan_to_move }
import ./rules/devices { Profile }
import ./rules/imports { Book, Import }
import ./rules/register { Register }
import ./rules/settings { Settings }
import ./sheets { inventory_sheet }

with test_tabs

table Medium | width: Int  | height: Int {
  desktop    | 1400        | 900
  phone      | 360         | 740
  paper      | paper_width | 1000
}

fn show_on(tab: BrowserTab, medium: Medium) {
  tab.resize(medium.width, medium.height)
  tab.set_printing(medium == :paper)
}

// The map may cut a name short, and a table or a text field may scroll. The rest have no box.
const exempt = "svg, svg *, .map, .map *, .scroller, .scroller *, :has(table), input, .sr-only, "
  + "option, .table-toolbar-end, .table-sort"

fn holds(outer: BoundingBox, inner: BoundingBox) -> Bool {
  outer.x - 1.0 <= inner.x
    and inner.x + inner.width <= outer.x + outer.width + 1.0
    and outer.y - 1.0 <= inner.y
    and inner.y + inner.height <= outer.y + outer.height + 1.0
}

fn is_before(a: BoundingBox, b: BoundingBox) -> Bool {
  a.x + a.width <= b.x + 1.0 or a.y + a.height <= b.y + 1.0
}

// Nothing in the frame spills out or is cut off, and no piece of text lies across another.
fn expect_to_fit(tab: BrowserTab, frame: Str) {
  expect not tab.overflows_horizontally(css("html, {frame}"))
  expect not tab.overflows_horizontally(css("{frame} :not({exempt})"))

  boxes = tab.bounding_boxes(css("{frame} :is(h1, h2, p, dd, .device-link, .badge, .status)"))
  for at, box in boxes {
    expect boxes[..at].all(it => is_before(it, box) or is_before(box, it) or holds(it, box))
  }
}

test "host names and sixty Ws fit the checklists, Problems, Paths and their own pages" {
  set_time_limit(240s)
  var register = example_register()
  for (id, name) in [
    (id_of(:new_router), Text("dicomrouter02.stbrigids.example")),
    (id_of(:mri_2), Text("mri02.radiology.riverside.example")),
    (id_of(:mri_1), "W".repeat(60)),
  ] {
    register.revise(id, Profile { ..register.network.devices[id].profile, name })
  }

  tab = open_saved(register, "/devices")
  plan_to_move(tab, "Main PACS", "10.10.0.21")
  expect tab.texts(css(".outlook a")).has("W".repeat(60))
  show_on(tab, each(Medium.all))
  for path in [
    "/checklists/0", "/checklists/1", "/problems", "/paths", page_of(:mri_1), page_of(:mri_2),
    page_of(:new_router),
  ] {
    tab.visit(path)
    expect_to_fit(tab, "main")
  }
}

fn long(name: Str) -> Text { name.replace(" ", "_").replace("-", "_") + "W".repeat(90) }

// The example with every device and site renamed, and with a move that an unknown entry holds up.
fn all_long() -> Register {
  var register = example_register()
  register.reinstate(id_of(:legacy_pacs))
  for id, device in copy register.network.devices {
    profile = device.profile
    register.revise(id, Profile { ..profile, name: long(profile.name), site: long(profile.site) })
  }

  settings = copy register.network.devices[id_of(:main_pacs)].profile.settings
  book = Book { unknown_entries: Set.of([settings]) }
  register.take_in(Import { books: Map.of_pairs([(id_of(:pet_ct), book)]) })
  _ = register.start_plan(id_of(:main_pacs), :move(Settings { ..settings, port: 105 }), Clock.now())
  register
}

test "whichever names are long, they fit every screen" {
  set_time_limit(240s)
  tab = open_saved(all_long(), "/")
  tab.type("Site on the map", long("Data Centre"))
  tab.type("Try an outage", "{long("Main PACS")} is down")
  show_on(tab, each(Medium.all))
  expect_to_fit(tab, "main")
  for path in [
    "/problems", "/paths", "/devices", page_of(:pet_ct), page_of(:gateway), page_of(:main_pacs),
    "/checklists", "/checklists/0", "/checklists/1",
  ] {
    tab.visit(path)
    expect_to_fit(tab, "main")
  }
}

test "whichever names are long, they fit every dialog that shows one" {
  set_time_limit(240s)
  (gateway, router) = (long("Harbour Gateway"), long("Brigid Router"))
  tab = open_saved(all_long(), "/problems")
  show_on(tab, each(Medium.desktop, Medium.phone))
  tab.click("Confirm the fix for {long("Main PACS")} on {long("MRI 2")}")
  expect_to_fit(tab, "dialog")

  for button in ["Move", "Replace", "Retire", "Edit the entry for {router} on {gateway}"] {
    tab.visit(page_of(:gateway))
    tab.click(button)
    if button == "Replace" { tab.type("Successor", router) }
    expect_to_fit(tab, "dialog")
  }

  tab.click("Save entry")
  expect tab.is_visible(css(".toast")) and not tab.overflows_horizontally(css(".toast, .toast *"))
  for button in ["Find a device", "Add entry"] {
    tab.visit(page_of(:gateway))
    tab.click(button)
    tab.type(css("[role=combobox]"), "W")
    expect tab.count(css("[role=option]")) > 0
    expect not tab.overflows_horizontally(css("dialog, [role=listbox], [role=option]"))
    list = tab.bounding_box(css("[role=listbox]"))
    expect list.x >= 0.0 and list.x + list.width <= tab.bounding_box(css("html")).width
  }

  // The first sheet is previewed, and the second has errors that name devices.
  for (from, to) in [(",11112,", ",105,"), (`Dose report",In service`, `Dose report",Retired`)] {
    tab.visit(page_of(:gateway))
    offer(tab, "devices", inventory_sheet(all_long().network.devices).replace(from, to))
    expect_to_fit(tab, "dialog")
  }
}
