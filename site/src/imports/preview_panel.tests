import test_tabs { BrowserTab, css }
import ../helpers { offer, open_saved }
import ../rules/devices { Device, Kind }
import ../rules/fixtures { connected, network_of }
import ../sheets { address_book_sheet, inventory_sheet }

with test_tabs

// Every scanner sends to device 0, the archive.
fn hospital(scanners: Int) -> List<Device> {
  kinds = [Kind.archive] + List.filled(scanners, Kind.scanner)
  var devices = connected(kinds, List.filled_by(scanners, at => (at + 1, 0)))
  for id, edit device in devices {
    device.profile.image_types = [:nuclear, :dose_report]
    if id > 0 {
      device.profile.name = "H{id / 20} Nuclear medicine room {id % 20}"
    }
  }

  devices
}

fn expect_buttons_in_view(tab: BrowserTab, width: Int, height: Int) {
  frame = tab.bounding_box(css(".import-dialog"))
  expect 0.0 <= frame.y and frame.y + frame.height <= F64(height)
  for label in ["Accept", "Cancel"] {
    button = tab.bounding_box(label)
    expect 0.0 <= button.x and button.x + button.width <= F64(width)
    expect frame.y <= button.y and button.y + button.height <= frame.y + frame.height
  }
}

test "200 wide names stay apart and in their panel, with Accept and Cancel in view" {
  set_time_limit(120s)
  (width, height) = each((1400, 900), (360, 740))
  var devices = hospital(200)
  devices[3].profile.name = "W".repeat(60)
  tab = open_saved(Register(network_of(devices)), "/checklists")
  tab.resize(width, height)
  devices[0].profile.settings.host = "moved"
  offer(tab, "devices", inventory_sheet(devices))

  panel = tab.bounding_box(css(".lost"))
  names = tab.bounding_boxes(css(".lost li"))
  expect names.size == 200
  for at, name in names {
    expect panel.x <= name.x and name.x + name.width <= panel.x + panel.width
    expect panel.y <= name.y and name.y + name.height <= panel.y + panel.height
    expect names[..at].all(it => it.x + it.width <= name.x or it.y + it.height <= name.y)
  }

  // A name's box keeps to its column even when its text doesn't.
  for selector in [".import-dialog", ".lost li:nth-child(3)", ".lost li:nth-child(37)"] {
    expect not tab.overflows_horizontally(css(selector))
  }

  expect_buttons_in_view(tab, width, height)
}

test "Accept and Cancel are in view in a preview of 820 added entries" {
  set_time_limit(120s)
  (width, height) = each((1400, 900), (360, 740))
  devices = hospital(410)
  unlisted = devices.map(device => Device { profile: device.profile })
  tab = open_saved(Register(network_of(unlisted)), "/checklists")
  tab.resize(width, height)
  offer(tab, "address books", address_book_sheet(devices))
  expect tab.has_text(css(".tally"), "820 added, 0 changed, 0 removed.")
  expect_buttons_in_view(tab, width, height)
}
