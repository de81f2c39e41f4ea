import ./rules/fixtures { connected, settings_with }

fn sheets_with(ae_title: Str) -> List<Text> {
  var devices = connected([:scanner, :archive], [(0, 1)])
  settings = Settings { ..settings_with(104), ae_title }
  devices[0].profile.settings = settings
  plan = Plan { device: 1, goal: :move(settings), started: Clock.now() }
  [inventory_sheet(devices), checklist_sheet(devices, plan)]
}

test "a sheet starts with the mark by which Excel knows UTF-8" {
  for sheet in sheets_with("CT1") { expect sheet.starts_with("\u{feff}Site,Device,") }
}

test "the devices and a checklist are downloaded under their own headings" {
  expect sheets_with("CT1").map(sheet => Text(sheet.lines()[0])) == [
    "Site,Device,Kind,AE title,Host,Port,Image types,State,Notes",
    "Site,Device,Edit,AE title,Host,Port,State",
  ]
}

test "an AE title that a spreadsheet would turn into a number or a date is marked as text" {
  title = each("007", "1E5", "3-4")
  for sheet in sheets_with(title) { expect sheet.contains("'{title}") }
  for sheet in sheets_with("CT1") { expect sheet.contains(",CT1,pacs,104,") }
}

test "each entry has a row, and so does an empty book, unless its device is retired" {
  var devices =
    connected([:scanner, :router, :router, :archive, :archive], [(0, 1), (1, 2), (2, 4)])
  devices[0].unknown_entries.add(Settings { ..settings_with(900), ae_title: "007" })
  devices[4].is_retired = true
  sheet = address_book_sheet(devices)
  expect sheet.starts_with("\u{feff}")
  expect sheet.lines() == [
    "Device,For,AE title,Host,Port,Forwards",
    "Scanner 0,Router 1,AE,pacs,101,",
    `Scanner 0,,"'007","pacs","900",""`,
    "Router 1,Scanner 0,AE,pacs,100,",
    "Router 1,Router 2,AE,pacs,102,Yes",
    "Router 2,Router 1,AE,pacs,101,No",
    "Router 2,Archive 4,AE,pacs,104,",
    "Archive 3,,,,,",
  ]
}
