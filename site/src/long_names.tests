// A name is whole, overlaps nothing and stays in its panel, however long it is.
import test_tabs { BoundingBox, BrowserTab, css }
import ./example { example_register }
import ./helpers { open_saved, plan_to_move }
import ./rules/devices { Profile }

with test_tabs

table Medium | width: Int | height: Int {
  desktop    | 1400       | 900
  phone      | 360        | 740
  paper      | 718        | 1000
}

fn show_on(tab: BrowserTab, medium: Medium) {
  tab.resize(medium.width, medium.height)
  tab.set_printing(medium == :paper)
}

// The map may cut a name short, and a table or a text field may scroll. The rest have no box.
const exempt = "svg, svg *, .map, .map *, .scroller, .scroller *, :has(table), input, .sr-only, "
  + "option, .table-toolbar-end, .table-sort"

fn holds(outer: BoundingBox, inner: BoundingBox) -> Bool {
  outer.x - 1.0 <= inner.x
    and inner.x + inner.width <= outer.x + outer.width + 1.0
    and outer.y - 1.0 <= inner.y
    and inner.y + inner.height <= outer.y + outer.height + 1.0
}

fn is_before(a: BoundingBox, b: BoundingBox) -> Bool {
  a.x + a.width <= b.x + 1.0 or a.y + a.height <= b.y + 1.0
}

// Nothing in the frame spills out or is cut off, and no piece of text lies across another.
fn expect_to_fit(tab: BrowserTab, frame: Str) {
  expect not tab.overflows_horizontally(css("html, {frame}"))
  expect not tab.overflows_horizontally(css("{frame} :not({exempt})"))

  boxes = tab.bounding_boxes(css("{frame} :is(h1, h2, p, dd, .device-link, .badge, .status)"))
  for at, box in boxes {
    expect boxes[..at].all(it => is_before(it, box) or is_before(box, it) or holds(it, box))
  }
}

test "host names and sixty Ws fit the checklists, Problems, Paths and their own pages" {
  set_time_limit(240s)
  var register = example_register()
  for (id, name) in [
    (13, Text("dicomrouter02.stbrigids.example")),
    (2, Text("mri02.radiology.riverside.example")),
    (1, "W".repeat(60)),
  ] {
    register.revise(id, Profile { ..register.network.devices[id].profile, name })
  }

  tab = open_saved(register, "/devices")
  plan_to_move(tab, "Main PACS", "10.10.0.21")
  expect tab.texts(css(".outlook a")).has("W".repeat(60))
  show_on(tab, each(Medium.all))
  for path in [
    "/checklists/0", "/checklists/1", "/problems", "/paths", "/devices/1", "/devices/2",
    "/devices/13",
  ] {
    tab.visit(path)
    expect_to_fit(tab, "main")
  }
}
