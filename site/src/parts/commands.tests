import test_tabs { css, open_tab }
import ../helpers { open_device }

with test_tabs

test "a device can be found from any screen by its address" {
  tab = open_tab("/problems")
  tab.press("ctrl+k")
  tab.type(css("dialog input"), "10.20.6.10")
  tab.press("enter")
  expect tab.texts(css("h1")) == ["Cath Lab"] and tab.count(css("dialog")) == 0
}

test "the keys undo and redo a change, but not from inside a form" {
  tab = open_device("Cardiology Archive")
  tab.click("Retire")
  tab.click("Retire device")
  tab.press("ctrl+z")
  expect not tab.is_visible("Put back in service")

  tab.click("Edit")
  tab.press_in("Cancel", "ctrl+shift+z")
  tab.click("Cancel")
  expect not tab.is_visible("Put back in service")
  tab.press("ctrl+shift+z")
  expect tab.is_visible("Put back in service")
}
