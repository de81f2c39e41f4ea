import test_tabs { css, open_tab }
import ../helpers { open_device, open_saved, with_similar_names }

with test_tabs

test "a device can be found from any screen by its address" {
  tab = open_tab("/problems")
  tab.press("ctrl+k")
  tab.type(css("dialog input"), "10.20.6.10")
  tab.press("enter")
  expect tab.texts(css("h1")) == ["Cath Lab"] and tab.count(css("dialog")) == 0
}

test "an exact name, AE title, host or address comes ahead of a partial match" {
  set_time_limit(120s)
  tab = open_saved(with_similar_names(), "/problems")
  for typed in ["CT 1", "CT1", "10.0.0.1", "10.0.0.1:104"] {
    tab.visit("/problems")
    tab.press("ctrl+k")
    tab.type(css("dialog input"), typed)
    tab.press("enter")
    expect tab.texts(css("h1")) == ["CT 1"]
  }
}

test "the finder can be left by Escape, or steered by the arrow keys, and starts afresh" {
  tab = open_saved(with_similar_names(), "/problems")
  tab.press("ctrl+k")
  tab.type(css("dialog input"), "PACS")
  tab.press("escape")
  expect tab.count(css("dialog")) == 0 and tab.address() == "/problems"

  tab.press("ctrl+k")
  expect tab.count(css("[role=option]")) == 3 and tab.is_focused(css("dialog input"))
  tab.type(css("dialog input"), "CT 1")
  tab.press("down")
  tab.press("enter")
  expect tab.texts(css("h1")) == ["CT 10"]
}

test "the keys undo and redo a change, but not from inside a form" {
  tab = open_device("Cardiology Archive")
  tab.click("Retire")
  tab.click("Retire device")
  tab.press("ctrl+z")
  expect not tab.is_visible("Put back in service")

  tab.click("Edit")
  tab.press_in("Cancel", "ctrl+shift+z")
  tab.click("Cancel")
  expect not tab.is_visible("Put back in service")
  tab.press("ctrl+shift+z")
  expect tab.is_visible("Put back in service")
}
