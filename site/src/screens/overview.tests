import json
import test_tabs { BrowserTab, css, open_tab }
import ../example { example_register }
import ../helpers { as_saved, figures, open_saved, save_elsewhere }
import ../rules/fixtures { connected, network_of }
import ../rules/register { Register }

with test_tabs

fn boxes(tab: BrowserTab, look: Str) -> List<Text> { tab.texts(css(".box{look} .name")) }

fn has_wire(tab: BrowserTab, label: Str) -> Bool {
  tab.count(css("path[aria-label='{label}']")) == 1
}

test "the figures count scanners with every type archived, problems, and edits that are left" {
  tab = open_tab("/")
  expect tab.is_visible("17 devices in service at 4 sites")
  expect figures(tab) == ["8 of 11", "4", "13"]
}

test "the map marks the scanners that are cut off and the wires that are broken" {
  tab = open_tab("/")
  expect tab.count(css(".box")) == 17 and tab.count(css("path.wire")) == 18
  expect boxes(tab, ".broken") == ["MRI 2", "Harbour Ultrasound"]
  expect boxes(tab, ".partly") == ["Screening Van"]
  expect tab.count(css("path.broken")) == 3
  for wire in [
    "MRI 2 to Main PACS",
    "Cath Lab to Cardiology Archive",
    "Harbour Ultrasound to Harbour Gateway",
  ] {
    expect has_wire(tab, "{wire}: broken")
  }
}

test "choosing an image type shows only what carries it" {
  tab = open_tab("/")
  tab.type("Image type", "Tomosynthesis")
  expect boxes(tab, ".broken") == ["Screening Van"]
  expect boxes(tab, ".working")
    == ["Brigid Router", "Brigid Router 2", "Breast Unit", "Breast Archive"]
  expect has_wire(tab, "Screening Van to Harbour Gateway: broken")
  expect has_wire(tab, "Brigid Router to Breast Archive: working")
  expect has_wire(tab, "Brigid Router to Main PACS: not involved")
}

test "a trial outage shows who would be cut off, and saves nothing" {
  tab = open_tab("/")
  tab.type("Try an outage", "Harbour Gateway is down")
  expect tab.is_visible(
    "Losing Harbour Gateway would cut off Harbour X-ray (X-ray) and Screening Van (Mammography)."
  )
  expect boxes(tab, ".broken") == ["MRI 2", "Harbour X-ray", "Harbour Ultrasound", "Screening Van"]
  expect tab.is_disabled("Undo")

  tab.type("Try an outage", "Main PACS is down")
  expect tab.has_text(css(".outage"), "PET-CT (CT, PET), and 4 more scanners.")
  tab.click("End the trial")
  expect boxes(tab, ".broken") == ["MRI 2", "Harbour Ultrasound"]
}

test "pointing at a device picks out its path, and a click opens it" {
  tab = open_tab("/")
  tab.resize(1360, 1000)
  tab.hover("Cath Lab: working")
  expect boxes(tab, ":not(.dimmed)") == ["Cath Lab", "Main PACS", "Cardiology Archive"]
  tab.click("Cath Lab: working")
  expect tab.texts(css("h1")) == ["Cath Lab"]
}

test "a trial outage counts only the image type that's chosen" {
  tab = open_tab("/")
  tab.type("Try an outage", "Brigid Router is down")
  tab.type("Image type", "Tomosynthesis")
  expect tab.is_visible("Losing Brigid Router would cut off Breast Unit (Tomosynthesis).")
  tab.type("Image type", "CT")
  expect tab.is_visible("Losing Brigid Router would cut off nothing more.")
}

test "a site is shown with what its lines lead on to, under the whole group's figures" {
  tab = open_tab("/")
  tab.type("Site on the map", "Harbour Clinic")
  expect boxes(tab, "").sorted() == [
    "Breast Archive", "Brigid Router", "Harbour Gateway", "Harbour Ultrasound", "Harbour X-ray",
    "Main PACS", "Screening Van",
  ]
  expect tab.count(css("path.wire")) == 6 and figures(tab) == ["8 of 11", "4", "13"]

  tab.type("Image type", "Tomosynthesis")
  expect boxes(tab, ".broken") == ["Screening Van"]
  tab.type("Image type", "All image types")
  tab.type("Try an outage", "Brigid Router is down")
  expect boxes(tab, ".down") == ["Brigid Router"]
  expect boxes(tab, ".broken") == ["Harbour X-ray", "Harbour Ultrasound", "Screening Van"]

  tab.type("Site on the map", "Data Centre")
  expect boxes(tab, "") == ["Main PACS", "Breast Archive"]
  tab.type("Site on the map", "All sites")
  expect tab.count(css(".box")) == 17
}

test "the map goes back to all sites if the chosen one goes" {
  tab = open_tab("/")
  tab.type("Site on the map", "Harbour Clinic")
  elsewhere = json.encode(example_register()).replace("Harbour Clinic", "Quay Clinic")
  save_elsewhere(tab, as_saved(elsewhere))
  expect tab.count(css(".box")) == 17 and tab.value("Site on the map") == ""
}

fn with_wide_names() -> Register {
  var devices = connected([:scanner, :scanner, :router, :archive], [(0, 2), (1, 2), (2, 3)])
  devices[0].profile.name = "H1 Mammography room 4"
  devices[1].profile.name = "W".repeat(60)
  devices[2].profile.name = "The gateway in the basement of the old maternity wing"
  devices[3].profile.name = "Mammography and Tomosynthesis Archive"
  devices[3].profile.site = "WOMEN’S AND CHILDREN’S HOSPITAL"
  Register(network_of(devices))
}

test "a wide name stays inside its box" {
  tab = open_saved(with_wide_names(), "/")
  tab.resize(1360, 1000)
  expect boxes(tab, "")[0] == "H1 Mammography room 4"
  (frames, labels) = (tab.bounding_boxes(css(".box > rect")), tab.bounding_boxes(css(".box .name")))
  expect frames.size == 4 and labels.size == 4
  for at, label in labels {
    frame = frames[at]
    expect frame.x <= label.x and label.x + label.width <= frame.x + frame.width
    expect frame.y <= label.y and label.y + label.height <= frame.y + frame.height
  }

  expect not tab.overflows_horizontally(css(".name", text: "W".repeat(60)))
}

// A name is 12.5 pixels high in a box of 168, so it's 11 or more in one of 148.
test "on a phone the names are large enough to read, and the map scrolls to its archives" {
  tab = open_tab("/")
  (width, height) = each((360, 740), (932, 430))
  tab.resize(width, height)
  for site in ["All sites", "Riverside General", "Harbour Clinic"] {
    tab.type("Site on the map", site)
    frames = tab.bounding_boxes(css(".box > rect"))
    expect frames.size >= 7 and frames.all(frame => frame.width >= 148.0)
    expect not tab.overflows_horizontally(css("html"))
  }

  tab.scroll_by(css(".scroller"), 1000.0, 0.0)
  archive = tab.bounding_box("Main PACS: working")
  expect 0.0 <= archive.x and archive.x + archive.width <= F64(width)
}
