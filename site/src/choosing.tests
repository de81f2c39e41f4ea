// Wherever a device is chosen by typing, its exact name chooses no other.
import json
import test_tabs { css, open_tab }
import ./example { example_register, id_of }
import ./helpers { offer, open_saved, restore, sheet_errors }
import ./rules/devices { Device, Entry, Kind }
import ./rules/fixtures { network_of, unconnected }
import ./rules/names { name_key }
import ./rules/register { Register }

with test_tabs

// These make names that are part of one another, or of every device's settings, "AE at pacs:…".
const pieces: List<Text> = ["AE", "pacs", "é", "e", " 1", "0", "’s"]

type Piece = Int where 0 <= it < 7
type Name = List<Piece> where 1 <= it.size <= 2
type Names = List<Name> where 1 <= it.size <= 4

// The ways to type a name that the device form takes for the same one.
type Spelling = as_it_is | capitals | spaced | invisible

fn typed_as(name: Str, spelling: Spelling) -> Text {
  match spelling {
    :as_it_is => name
    :capitals => name.upper_ascii().replace("’", "'")
    :spaced => " {name.replace(" ", "  ")} "
    :invisible => "\u{200b}{name}"
  }
}

// Each name comes after a longer one that begins with it.
fn archives(drawn: [Name]) -> List<Device> {
  texts = drawn.map(name => Text(name.map(piece => pieces[piece]).join("").trim()))
  names = Map.of(texts.map(text => "{text}0") + texts, name => (name_key(name), name)).values()
  var devices = unconnected(names.map(_ => Kind.archive))
  for id, name in names { devices[id].profile.name = name }

  devices
}

test "Ctrl+K opens the device whose name is typed" (drawn: Names, spelling: Spelling) {
  set_time_limit(120s)
  devices = archives(drawn)
  tab = open_saved(Register(network_of(devices)), "/problems")
  for id, device in devices {
    tab.press("ctrl+k")
    tab.type(css("dialog input"), typed_as(device.name(), spelling))
    tab.press("enter")
    expect tab.address() == "/devices/{id}"
  }
}

// This one runs in Chromium, which is too slow for generated names, so it has every piece once.
test "a new entry is for the device whose name is typed, or else for none" {
  set_time_limit(240s)
  (spelling, has_entries) = (each(Spelling.all), each(false, true))
  var devices = archives([[0, 4], [2], [3], [1, 6], [1, 5]])
  owner = devices.size - 1
  for id in 0..owner {
    if has_entries and id % 2 == 1 {
      devices[owner].book[id] = Entry { settings: devices[id].profile.settings }
    }
  }

  tab = open_saved(Register(network_of(devices)), "/devices/{owner}")
  tab.click("Add entry")
  for id, device in devices {
    tab.type("The device that it’s for", typed_as(device.name(), spelling))
    tab.press("enter")
    chosen = tab.texts(css(".comparison")).map(text => Text(text.cut_text(" really has").0))
    may_have_entry = id != owner and not devices[owner].book.has(id)
    expect chosen == if may_have_entry { [Text(device.name())] } else { List<Text>() }
  }
}

// A browser goes to the first option that begins with what has been typed.
test "typing a name into the list of successors, or of outages, chooses that device" {
  set_time_limit(120s)
  var devices = unconnected([:archive, :archive, :archive])
  for id, name in ["Old", "PACS2", "Pacs"] { devices[id].profile.name = name }

  (path, list) = each(("/devices/0", "Successor"), ("/", "Try an outage"))
  tab = open_saved(Register(network_of(devices)), path)
  tab.resize(1400, 900)
  _ = tab.bounding_box(css("main"))  // Only Chromium itself looks for what's typed.
  if list == "Successor" { tab.click("Replace") }
  for key in ["p", "a", "c", "s"] { tab.press_in(list, key) }
  expect tab.value(list) == "2"
}

test "of two devices with one name, Ctrl+K opens the one that's spelled so, and a sheet takes neither" {
  set_time_limit(120s)
  tab = open_tab("/devices")
  restore(tab, json.encode(example_register()).replace("MRI 2", "mri 1"))
  for (typed, id) in [
    ("mri 1", id_of(:mri_2)), ("MRI 1", id_of(:mri_1)), ("Mri 1", id_of(:mri_1)),
  ] {
    tab.visit("/problems")
    tab.press("ctrl+k")
    tab.type(css("dialog input"), typed)
    tab.press("enter")
    expect tab.address() == "/devices/{id}"
  }

  offer(
    tab,
    "address books",
    "Device,For,AE title,Host,Port\nMain PACS,mri 1,RIV_MR2,10.20.4.22,104",
  )
  expect sheet_errors(tab)
    == ["Row 2: For is “mri 1”. More than one device has that name, so rename one first."]
}
