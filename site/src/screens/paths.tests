import test_tabs { css, open_tab }

with test_tabs

test "the scanners that are cut off come first, each with the reason" {
  tab = open_tab("/paths")
  expect tab.texts(css(".scanner a"))[..4]
    == ["MRI 2", "Harbour Ultrasound", "Screening Van", "Emergency CT"]
  expect tab.texts(css(".status"))[..4]
    == ["Cut off", "Cut off", "Partly cut off", "Reaches archive"]
  expect tab.texts(css(".reason")) == [
    "MRI 2 has the wrong host for Main PACS.",
    "Harbour Gateway has no entry for Harbour Ultrasound.",
    "Harbour Gateway doesn’t handle Tomosynthesis.",
  ]
}

test "each image type is traced through the routers to the archive that takes it" {
  tab = open_tab("/paths")
  van = ".scanners > li:nth-child(3) .traces > li:first-child"
  expect tab.texts(css("{van} .badge")) == ["Mammography"]
  expect tab.texts(css("{van} a")) == ["Harbour Gateway", "Brigid Router", "Main PACS"]

  breast_unit = ".scanners > li:nth-child(10) .traces"
  expect tab.texts(css("{breast_unit} .badge")) == ["Mammography", "Tomosynthesis"]
  expect tab.texts(css("{breast_unit} a"))
    == ["Brigid Router", "Main PACS", "Brigid Router", "Breast Archive"]
}
