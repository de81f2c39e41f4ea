import ../example { example_register, id_of }
import ../rules/devices { Kind }
import ../rules/fixtures { connected, network_of, settings_with }
import ../rules/network { Step }
import ../sheets { address_book_sheet }
import ./rows { Rejection }

const headings = "Device,For,AE title,Host,Port,Forwards"
const to_router = "Harbour Gateway,Brigid Router,BRG_ROUTER,10.30.0.5,11112"
const legacy = "Legacy PACS,Emergency CT,RIV_CT_ED,10.20.4.11,104"

fn imported(take register: Register, rows: [Str]) -> List<Device> {
  register.take_in(read_book_sheet(register, rows.join("\n")))
  copy register.network.devices
}

fn errors_in(rows: [Str]) -> List<Text> {
  _ = read_book_sheet(example_register(), rows.join("\n")) catch rejection {
    return rejection.errors.map(error => "{error.row}: {error.reason}")
  }

  []
}

test "a device's rows replace its whole book, wherever they are, and no other book changes" {
  var wanted = copy example_register().network.devices
  wanted[id_of(:emergency_ct)].book.clear()
  wanted[id_of(:mri_1)].book =
    Map.of_pairs([(id_of(:cardiology), Entry { settings: settings_with(1) })])
  wanted[id_of(:mri_1)].unknown_entries.add(settings_with(2))
  expect imported(example_register(), [
    headings,
    "mri 1,CARDIOLOGY archive,AE,pacs,1,no",
    "Emergency CT",
    "MRI 1,,AE,pacs,2",
    "MRI 1,,AE,pacs,2",
    "MRI 1",
  ]) == wanted
}

test "Forwards sets the mark, and a blank keeps it" {
  var register = example_register()
  is_marked = each(false, true)
  entry = Entry { settings: settings_with(1), forwards: is_marked }
  register.record(Step { device: id_of(:gateway), change: :write_entry(id_of(:old_router), entry) })
  for (cell, wanted) in [("YES", true), ("No", false), ("", is_marked)] {
    expect imported(register, [headings, "{to_router},{cell}"])[id_of(:gateway)]
        .forwards_to(id_of(:old_router))
      == wanted
  }

  rows = ["Device,AE title,Host,Port", "Harbour Gateway,BRG_ROUTER,elsewhere,1"]
  expect imported(register, rows)[id_of(:gateway)].forwards_to(id_of(:old_router)) == is_marked
}

test "Yes under Forwards needs two routers" {
  start = each("MRI 1,Brigid Router", "Brigid Router 2,Main PACS", "Brigid Router 2,")
  expect errors_in([headings, "{start},AE,pacs,1,Yes"])
    == ["2: Forwards is Yes, which needs two routers."]
}

test "every error is listed, in the order of the rows" {
  expect errors_in([
    headings,
    "MRI 1,MRI 1,AE,pacs,1",
    "MRI 9,Nobody,AE,pacs,0,Maybe",
    "MRI 2,Main PACS,AE,pacs,",
    "MRI 2,,PACS_MAIN,pacs,1",
    "MRI 2,,RIV_MR2,pacs,1",
    ",,AE,pacs,1",
  ])
    == [
      "2: This entry is for MRI 1 itself.",
      "3: Device is “MRI 9”. No device in the register has that name.",
      "3: For is “Nobody”. No device in the register has that name.",
      "3: Port is “0”. Use 1 to 65535.",
      "3: Forwards is “Maybe”. Use Yes, No or a blank.",
      "4: Port is blank. Use 1 to 65535.",
      "5: MRI 2 already has an entry for Main PACS, in row 4.",
      "6: This entry is for MRI 2 itself.",
      "7: Device is blank. No device in the register has that name.",
    ]
}

test "a retired device's book can be given as it is, and no other way" {
  expect imported(example_register(), [headings, legacy]) == example_register().network.devices
  expect errors_in([headings, "Legacy PACS"])
    == ["2: Legacy PACS is retired, so the entry for Emergency CT can’t be dropped."]
  changed: List<Text> = ["3: Legacy PACS is retired, so its address book can’t be changed."]
  expect errors_in([headings, "", legacy.replace("104", "105")]) == changed
  expect errors_in([headings, legacy, "Legacy PACS,,AE,pacs,1"]) == changed
}

test "a sheet can't drop a retired device's unknown entry" {
  var register = example_register()
  register.take_in(read_book_sheet(register, "{headings}\nMRI 1,,AE,pacs,1"))
  register.record(Step { device: id_of(:mri_1), change: :retire })
  expect imported(register, [headings, "MRI 1,,AE,pacs,1"]) == register.network.devices
  expect imported(register, [headings, "MRI 1"]) fails Rejection { .. }
}

test "an entry that's awaited can't be dropped, but isn't missed while its row has a mistake" {
  expect errors_in([headings, "MRI 1", "Harbour Gateway"]) == [
    "3: Harbour Gateway can’t drop the entry for Brigid Router. The checklist “Replace Brigid Router with Brigid Router 2” has yet to take over its forwarding.",
  ]
  peer = each("", "Brigid Router")
  expect errors_in([headings, "Harbour Gateway,{peer},BRG_ROUTER,10.30.0.5,0"])
    == ["2: Port is “0”. Use 1 to 65535."]
}

type Pick = Int where 0 <= it <= 5
type Few = Int where 0 <= it <= 3

data Said { title: Few, port: Few }

fn Said.settings(self) -> Settings {
  Settings { ae_title: "00{@title}", host: "pacs", port: 1 + @port }
}

// Routers 2 and 3 forward to each other, and 4 is to replace 3. Archive 5 is retired. Two devices
// share an AE title, and two an address. The scanners' entries are marked, though they're no
// routers.
fn tangle() -> Register {
  kinds: List<Kind> = [:scanner, :scanner, :router, :router, :router, :archive]
  var devices = connected(kinds, [(0, 2), (1, 5), (2, 3), (3, 5)])
  devices[3].book[2].forwards = true
  for id, (title, port) in [(0, 0), (0, 1), (1, 1), (2, 2), (2, 4), (1, 0)] {
    devices[id].profile.settings = Settings { ae_title: "00{title}", host: "pacs", port: 1 + port }
  }

  devices[5].is_retired = true
  devices[5].book.clear()
  var register = Register(network_of(devices))
  _ = register.start_plan(3, :replace(4), Clock.now())
  register
}

data Typed { owner: Pick, peer: Pick?, said: Said, forwards: Bool? }

fn Typed.text(self, devices: [Device]) -> Text {
  peer = if @peer is some(id) { "{devices[id].name()}" } else { "" }
  mark = if @forwards is some(yes) {
    if yes { "Yes" } else { "No" }
  } else {
    ""
  }

  "{devices[@owner].name()},{peer},00{@said.title},pacs,{1 + @said.port},{mark}"
}

// A slow, plain model of README.md's rules for this sheet, which shares no code with the import.
fn model_matches(devices: [Device], said: Settings) -> List<DeviceId> {
  for (by_title, by_port) in [(true, true), (true, false), (false, true)] {
    for is_retired in [false, true] {
      found = [0, 1, 2, 3, 4, 5].filter(id => {
        real = devices[id].profile.settings
        devices[id].is_retired == is_retired
          and (not by_title or real.ae_title == said.ae_title)
          and (not by_port or real.port == said.port)
      })

      if not found.is_empty() { return found }
    }
  }

  []
}

// It's none if the sheet has an error.
fn model_import(before: [Device], rows: [Typed]) -> List<Device>? {
  var after: List<Device> = copy before
  for row in rows {
    after[row.owner] = Device { profile: before[row.owner].profile }
  }

  for row in rows {
    settings = row.said.settings()
    peers: List<DeviceId> = if row.peer is some(id) {
      [id]
    } else {
      model_matches(before, settings)
    }

    if row.owner == 5 or peers.size > 1 { return none }
    if row.forwards == true and not (2 <= row.owner <= 4 and peers.any(id => 2 <= id <= 4)) {
      return none
    }

    if peers.is_empty() { after[row.owner].unknown_entries.add(settings) }
    for peer in peers {
      if peer == row.owner or after[row.owner].book.has(peer) { return none }
      was_marked = before[row.owner].book.get(peer)?.forwards == true
      after[row.owner].book[peer] = Entry { settings, forwards: row.forwards else was_marked }
    }
  }

  // Forwarding to or from router 3 stays until router 4 has taken its place, or it's unticked.
  for (owner, peer, from, to) in [(2, 3, 2, 4), (3, 2, 4, 2)] {
    taken_over = Entry { settings: before[to].profile.settings, forwards: true }
    is_awaited =
      before[owner].book.get(peer)?.forwards == true and before[from].book.get(to) != taken_over
    if is_awaited and not after[owner].book.has(peer) { return none }
  }

  after
}

type ShortSheet = List<Typed> where it.size <= 4

test "sheets are taken or refused as a plain model says, and a download then changes nothing" (
  sheets: List<ShortSheet>,
) {
  var register = tangle()
  for rows in sheets {
    before = copy register.network.devices
    text = headings + rows.map(row => "\n{row.text(before)}").join("")
    sheet = read_book_sheet(register, text) catch _ {
      expect model_import(before, rows) is none
      continue
    }

    register.take_in(sheet)
    after = register.network.devices
    expect model_import(before, rows) == after
    expect imported(register, [address_book_sheet(after)]) == after
  }
}

test "a fresh download matches an unknown entry, unless the book already lists that device" {
  var register = example_register()
  register.take_in(read_book_sheet(register, "{headings}\nMRI 1,,AE,pacs,1"))
  var profile = copy register.network.devices[id_of(:main_pacs)].profile
  (profile.name, profile.settings) = ("Research", settings_with(2))
  id = register.add(profile)

  var wanted = copy register.network.devices
  wanted[id_of(:mri_1)].unknown_entries.clear()
  wanted[id_of(:mri_1)].book[id] = Entry { settings: settings_with(1) }
  expect imported(register, [address_book_sheet(register.network.devices)]) == wanted

  register.record(Step {
    device: id_of(:mri_1),
    change: :write_entry(id, Entry { settings: profile.settings }),
  })

  expect imported(register, [address_book_sheet(register.network.devices)]) fails Rejection { .. }
}
