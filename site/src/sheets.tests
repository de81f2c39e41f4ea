import ./rules/fixtures { connected, settings_with }

fn sheets_with(ae_title: Str) -> List<Text> {
  var devices = connected([:scanner, :archive], [(0, 1)])
  settings = Settings { ..settings_with(104), ae_title }
  devices[0].profile.settings = settings
  plan = Plan { device: 1, goal: :move(settings), started: Clock.now() }
  [inventory_sheet(devices), checklist_sheet(devices, plan)]
}

test "a sheet starts with the mark by which Excel knows UTF-8" {
  for sheet in sheets_with("CT1") { expect sheet.starts_with("\u{feff}Site,Device,") }
}

test "an AE title that a spreadsheet would turn into a number or a date is marked as text" {
  title = each("007", "1E5", "3-4")
  for sheet in sheets_with(title) { expect sheet.contains("'{title}") }
  for sheet in sheets_with("CT1") { expect sheet.contains(",CT1,pacs,104,") }
}
