import test_tabs { css, open_tab }
import ../helpers { go_to_device, open_device, open_saved }
import ../rules/fixtures { connected, network_of }
import ../rules/register { Register }

with test_tabs

test "a device shows its own settings and both ends of each connection" {
  tab = open_device("Cath Lab")
  expect tab.texts(css(".facts .mono")) == ["CATHLAB1", "10.20.6.10", "104"]
  expect tab.texts(css("tbody a")) == ["Cardiology Archive", "Main PACS"]
  expect tab.texts(css("tbody .settings")) == [
    "CARDIO_PACS 10.20.0.30:104",
    "CathLab1 10.20.6.10:104",
    "PACS_MAIN 10.10.0.20:104",
    "CATHLAB1 10.20.6.10:104",
  ]
  expect tab.texts(css("mark")) == ["CathLab1"]
  expect tab.texts(css(".verdict .status")) == ["Stale", "Working"]
  expect tab.texts(css("tr:last-child .verdict small")) == ["Angiography, Dose report"]
}

test "an entry that's missing, or is for a retired device, is shown as such" {
  tab = open_device("Harbour Ultrasound")
  expect tab.texts(css(".entry")) == ["HBR_GATEWAY gw.harbour.example:11112", "No entry"]
  expect tab.texts(css(".verdict .status")) == ["One-sided"]
  go_to_device(tab, "Emergency CT")
  expect tab.texts(css(".verdict .status")) == ["Leftover", "Working"]
}

test "a server lists the scanners that have no other path" {
  tab = open_device("Harbour Gateway")
  expect tab.texts(css(".working a")) == ["Harbour X-ray", "Screening Van"]
  expect tab.texts(css(".to-mend a")) == ["Harbour Ultrasound"]
  expect tab.texts(css(".feeds .badge")) == ["X-ray", "Mammography", "Ultrasound"]

  // The Breast Unit's mammograms can also go to Main PACS.
  go_to_device(tab, "Breast Archive")
  expect tab.texts(css(".feeds .badge")) == ["Tomosynthesis"]
  go_to_device(tab, "Cardiology Archive")
  expect tab.is_visible("None. Retiring this device would cut no scanner off.")
}

test "an address with no device behind it says so" {
  tab = open_tab(each("/devices/18", "/devices/-1"))
  expect tab.is_visible("That device isn’t in this register")
}

test "a connection's verdict is about its entries, even if the two also share an address" {
  tab = open_device("MRI 1")
  tab.click("Edit")
  tab.type("Host", "10.10.0.20")
  tab.click("Save device")
  expect tab.texts(css(".verdict .status")) == ["Stale"]
}

test "a connection's verdict is about its entries, even if it's part of a loop" {
  var devices = connected([:router, :router, :router], [(0, 1), (1, 2), (2, 0)])
  _ = devices[1].book.swap_remove(0)
  tab = open_saved(Register(network_of(devices)), "/devices/0")
  expect tab.texts(css(".verdict .status")) == ["One-sided", "Working"]
}
