import test_tabs { css, open_tab }
import ./helpers { confirm_all, figures, open_saved, page_of, plan_to_move, progress }
import ./rules/devices { Kind }
import ./rules/fixtures { connect, network_of, settings_with, unconnected }
import ./rules/network { Step }
import ./rules/register { Register }

with test_tabs

const screens: List<Text> = [
  "/", "/problems", "/paths", "/devices", page_of(:gateway), "/checklists", "/checklists/0",
]

test "the example in README.md, which moves Main PACS, runs as it's shown" {
  set_time_limit(120s)
  tab = open_tab("/")
  expect figures(tab) == ["8 of 11", "4", "13"]
  plan_to_move(tab, "Main PACS", "10.10.0.21")
  expect progress(tab) == ["0 of 8 edits confirmed"]
  expect tab.texts(css("section h2")) == ["Data Centre", "Riverside General", "St Brigid’s"]
  expect tab.texts(css(".tally")) == ["0 of 1", "0 of 5", "0 of 2"]
  expect tab.texts(css(".outcome .muted")) == List.filled(7, Text("After the move"))

  tab.click("Confirm: Gave Main PACS its new settings")
  tab.visit("/")
  expect figures(tab) == ["1 of 11", "10", "21"]

  tab.visit("/checklists/1")
  confirm_all(tab)
  tab.click("Close checklist")
  expect progress(tab) == ["Finished, with 8 edits confirmed"]
  tab.visit("/")
  expect figures(tab) == ["9 of 11", "3", "13"]
}

test "every screen fits a phone" {
  set_time_limit(120s)
  tab = open_tab("/")
  tab.resize(360, 740)
  for path in screens {
    tab.visit(path)
    expect not tab.overflows_horizontally(css("html"))
  }
}

test "each link in the bar opens its screen and is then the current one" {
  tab = open_tab(page_of(:gateway))
  for path in ["/", "/problems", "/paths", "/devices", "/checklists"] {
    tab.click(css("nav a[href='{path}']"))
    expect tab.address() == path
      and tab.attribute(css("header > nav [aria-current=page]"), "href") == path
  }
}

test "an unknown address leads back to the overview" {
  tab = open_tab("/nowhere")
  tab.click("Go to the overview")
  expect tab.is_visible("Can every scanner reach an archive?")
}

test "clicking and typing at random breaks nothing" {
  set_time_limit(180s)
  open_tab(each("/problems", page_of(:gateway), "/checklists/0")).run_random_steps(60)
}

// Twenty sites each have a router and twenty scanners. Every device sends to archive 0, each
// scanner both directly and through its router, and archive 1 is spare.
fn large_register() -> Register {
  kinds =
    List.filled(2, Kind.archive) + List.filled(20, Kind.router) + List.filled(400, Kind.scanner)
  var devices = unconnected(kinds)
  for id in 2..devices.size {
    site = (id - 2) % 20
    devices[id].profile.site = "Site {site}"
    connect(edit devices, id, 0)
    if devices[id].is_a(:scanner) { connect(edit devices, id, 2 + site) }
  }

  Register(network_of(devices))
}

test "a group with hundreds of devices can replace its archive" {
  set_time_limit(180s)
  tab = open_saved(large_register(), "/")
  expect figures(tab) == ["400 of 400", "0", "0"]
  tab.visit("/devices/0")
  tab.click("Replace")
  tab.type("Successor", "Archive 1")
  tab.click("Create checklist")
  tab.click("Confirm: Recorded the entry for Archive 1 on Router 2")
  expect progress(tab) == ["1 of 1,261 edits confirmed"]
}

test "halfway through its archive's move, a large group names every scanner that needs it" {
  set_time_limit(180s)
  var register = large_register()
  register.record(Step { device: 0, change: :readdress(settings_with(9999)) })
  tab = open_saved(register, "/devices/0")
  tab.click("Retire")
  expect tab.count(css("dialog .to-mend li")) == 400
}

test "a loop of hundreds of routers is listed in full" {
  set_time_limit(180s)
  var devices = unconnected(List.filled(422, Kind.router))
  for id in 0..devices.size { connect(edit devices, id, (id + 1) % devices.size) }

  tab = open_saved(Register(network_of(devices)), "/problems")
  expect tab.count(css(".tasks > li")) == 422
}
