import test_tabs { becomes_true, css, open_tab }

with test_tabs

test "the inventory lists each device by site, with its settings and its status" {
  tab = open_tab("/devices")
  expect tab.count(css("tbody tr")) == 18
  expect tab.texts(css("tbody tr:first-child td"))
    == ["Breast Archive", "Archive", "Data Centre", "BREAST_VNA", "10.10.0.24:104", "In service"]
  expect tab.texts(css("tr:has(.danger) a")) == ["Harbour Ultrasound", "MRI 2"]
  expect tab.texts(css("tr:has(.warning) a"))
    == ["Harbour Gateway", "Screening Van", "Cardiology Archive", "Emergency CT"]
  expect tab.texts(css("tr:has(.status.muted) a")) == ["Legacy PACS"]
}

test "a device can be found by its address" {
  tab = open_tab("/devices")
  tab.type(css("input[type=search]"), "10.30.0.")
  expect becomes_true(2s, () => tab.texts(css("tbody a")) == ["Brigid Router", "Brigid Router 2"])
}
