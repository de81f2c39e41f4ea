import ../example { example_register }
import ../rules/fixtures { settings_with }
import ../rules/network { Step }
import ./rows { Rejection }

const headings = "Device,For,AE title,Host,Port,Forwards"
const to_router = "Harbour Gateway,Brigid Router,BRG_ROUTER,10.30.0.5,11112"
const legacy = "Legacy PACS,Emergency CT,RIV_CT_ED,10.20.4.11,104"

fn imported(take register: Register, rows: [Str]) -> List<Device> {
  register.take_in(read_book_sheet(register, rows.join("\n")))
  copy register.network.devices
}

fn errors_in(rows: [Str]) -> List<Text> {
  _ = read_book_sheet(example_register(), rows.join("\n")) catch rejection {
    return rejection.errors.map(error => "{error.row}: {error.reason}")
  }

  []
}

test "a device's rows replace its whole book, wherever they are, and no other book changes" {
  var wanted = copy example_register().network.devices
  wanted[0].book.clear()
  wanted[1].book = Map.of_pairs([(16, Entry { settings: settings_with(1) })])
  wanted[1].unknown_entries.add(settings_with(2))
  expect imported(example_register(), [
    headings,
    "mri 1,CARDIOLOGY archive,AE,pacs,1,no",
    "Emergency CT",
    "MRI 1,,AE,pacs,2",
    "MRI 1,,AE,pacs,2",
    "MRI 1",
  ]) == wanted
}

test "Forwards sets the mark, and a blank keeps it" {
  var register = example_register()
  is_marked = each(false, true)
  entry = Entry { settings: settings_with(1), forwards: is_marked }
  register.record(Step { device: 11, change: :write_entry(12, entry) })
  for (cell, wanted) in [("YES", true), ("No", false), ("", is_marked)] {
    expect imported(register, [headings, "{to_router},{cell}"])[11].forwards_to(12) == wanted
  }

  rows = ["Device,AE title,Host,Port", "Harbour Gateway,BRG_ROUTER,elsewhere,1"]
  expect imported(register, rows)[11].forwards_to(12) == is_marked
}

test "Yes needs two routers" {
  start = each("MRI 1,Brigid Router", "Brigid Router 2,Main PACS", "Brigid Router 2,")
  expect errors_in([headings, "{start},AE,pacs,1,Yes"])
    == ["2: Forwards is Yes, which needs two routers."]
}

test "every error is listed, in the order of the rows" {
  expect errors_in([
    headings,
    "MRI 1,MRI 1,AE,pacs,1",
    "MRI 9,Nobody,AE,pacs,0,Maybe",
    "MRI 2,Main PACS,AE,pacs,",
    "MRI 2,,PACS_MAIN,pacs,1",
    "MRI 2,,RIV_MR2,pacs,1",
    ",,AE,pacs,1",
  ])
    == [
      "2: This entry is for MRI 1 itself.",
      "3: Device is “MRI 9”. No device in the register has that name.",
      "3: For is “Nobody”. No device in the register has that name.",
      "3: Port is “0”. Use 1 to 65535.",
      "3: Forwards is “Maybe”. Use Yes, No or a blank.",
      "4: Port is blank. Use 1 to 65535.",
      "5: MRI 2 already has an entry for Main PACS, in row 4.",
      "6: This entry is for MRI 2 itself.",
      "7: Device is blank. No device in the register has that name.",
    ]
}

test "a retired device's book can be given as it is, and no other way" {
  expect imported(example_register(), [headings, legacy]) == example_register().network.devices
  expect errors_in([headings, "Legacy PACS"])
    == ["2: Legacy PACS is retired, so the entry for Emergency CT can’t be dropped."]
  changed: List<Text> = ["3: Legacy PACS is retired, so its address book can’t be changed."]
  expect errors_in([headings, "", legacy.replace("104", "105")]) == changed
  expect errors_in([headings, legacy, "Legacy PACS,,AE,pacs,1"]) == changed
}

test "a retired device's unknown entry can't be dropped either" {
  var register = example_register()
  register.take_in(read_book_sheet(register, "{headings}\nMRI 1,,AE,pacs,1"))
  register.record(Step { device: 1, change: :retire })
  expect imported(register, [headings, "MRI 1,,AE,pacs,1"]) == register.network.devices
  expect imported(register, [headings, "MRI 1"]) fails Rejection { .. }
}

test "an entry that's awaited can't be dropped, but isn't missed while its row has a mistake" {
  expect errors_in([headings, "MRI 1", "Harbour Gateway"]) == [
    "3: Harbour Gateway can’t drop the entry for Brigid Router. The checklist “Replace Brigid Router with Brigid Router 2” has yet to take over its forwarding.",
  ]
  peer = each("", "Brigid Router")
  expect errors_in([headings, "Harbour Gateway,{peer},BRG_ROUTER,10.30.0.5,0"])
    == ["2: Port is “0”. Use 1 to 65535."]
}
