import test_tabs { css, open_tab }

with test_tabs

const screens: List<Text> = [
  "/", "/problems", "/paths", "/devices", "/devices/11", "/checklists", "/checklists/0",
]

test "every screen fits a phone" {
  set_time_limit(120s)
  tab = open_tab("/")
  tab.resize(360, 740)
  for path in screens {
    tab.visit(path)
    expect not tab.overflows_horizontally(css("html"))
  }
}

test "each link in the bar opens its screen and is then the current one" {
  tab = open_tab("/devices/11")
  for path in ["/", "/problems", "/paths", "/devices", "/checklists"] {
    tab.click(css("nav a[href='{path}']"))
    expect tab.address() == path
      and tab.attribute(css("header > nav [aria-current=page]"), "href") == path
  }
}

test "an unknown address leads back to the overview" {
  tab = open_tab("/nowhere")
  tab.click("Go to the overview")
  expect tab.is_visible("Can every scanner reach an archive?")
}

test "clicking and typing at random breaks nothing" {
  set_time_limit(180s)
  open_tab(each("/problems", "/devices/11", "/checklists/0")).run_random_steps(60)
}
