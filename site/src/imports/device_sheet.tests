import messages
import ../example { Sample, example_register, id_of }
import ../rules/fixtures { connected, unconnected }
import ../rules/settings { Settings, read_ae_title }
import ../sheets { inventory_sheet }

with Intl = messages.English {}

const headings = "Device,Site,Kind,AE title,Host,Port,Image types"
const mri_1 = "MRI 1,Riverside General,Scanner,RIV_MR1,10.20.4.21,104,MR"
const legacy = `Legacy PACS,Data Centre,Archive,PACS_OLD,10.10.0.9,104,"CT, MR, X-ray"`

fn example() -> List<Device> { copy example_register().network.devices }

fn imported(devices: [Device], rows: [Str]) -> List<Device> {
  read_device_sheet(devices, rows.join("\n")).applied_to(devices)
}

fn errors_in(devices: [Device], rows: [Str]) -> List<Text> {
  _ = imported(devices, rows) catch rejection {
    return rejection.errors.map(error => "{error.row}: {error.reason}")
  }

  []
}

test "a row updates the device with that name, and never renames it or its site" {
  var wanted = example()
  wanted[id_of(:breast_unit)].profile.kind = :router
  wanted[id_of(:breast_unit)].profile.settings = Settings {
    ae_title: "mg1",
    host: "10.3.0.51",
    port: 4006,
  }

  wanted[id_of(:breast_unit)].profile.image_types = [:ct, :dose_report]
  row = `BREAST  unit,st brigid's,ROUTER, mg1 ,010.003.000.051,4006,"dose report, CT; ct,"`
  expect imported(example(), [headings, row]) == wanted
}

test "new devices share one spelling of a site, and may be retired" {
  devices = imported(example(), [
    "{headings},State",
    "A,North Wing,Scanner,A,a,1,CT,retired",
    "B,north  wing,Scanner,B,b,1,CT,",
    "C,DATA CENTRE,Scanner,C,c,1,CT,In service",
  ])
  expect devices[..18] == example()
  expect devices[18..].map(it => "{it.name()} {it.profile.site} {it.is_retired}")
    == ["A North Wing true", "B North Wing false", "C Data Centre false"]
}

test "State and Notes are kept if they're left out, and a blank note clears the note" {
  var devices = example()
  devices[id_of(:mri_1)].profile.notes = "Room 4"
  expect imported(devices, [headings, mri_1, legacy]) == devices
  expect imported(devices, ["{headings},State,Notes", "{mri_1},,", "{legacy},,"]) == example()
  expect imported(devices, ["{headings},Notes", "{mri_1},\"a\r\nb\""])[id_of(:mri_1)].profile.notes
    == "a\nb"
}

test "every value that's wrong has its own error" {
  errors = errors_in(example(), [
    "{headings},State",
    ",,Printer,A\\B,10.0.0.300,0,,Gone",
    ",x,Router,A,a,1,CT",
  ])
  expect errors.map(error => Text(error.cut_text(". ").0)) == [
    "2: Device is blank",
    "2: Site is blank",
    "2: Kind is “Printer”",
    "2: AE title is “A\\B”",
    "2: Host is “10.0.0.300”",
    "2: Port is “0”",
    "2: Image types is blank",
    "2: State is “Gone”",
    "3: Device is blank",
  ]
}

test "a missing column is one error, and the others are still checked" {
  expect errors_in([], ["Device,Site,Kind,AE title,Port,Image types", "A,North,Scanner,A,0,CT"])
    == ["1: There’s no Host column.", "2: Port is “0”. Use 1 to 65535."]
}

test "a device can't be there twice, whether or not it's new" {
  new = "New,North,Scanner,A,a,1,CT"
  expect errors_in(example(), [headings, mri_1, new, mri_1, new.replace("New", "NEW")])
    == ["4: MRI 1 is already in row 2.", "5: NEW is already in row 3."]
}

test "a row retires its device or puts it back, and may change its other values too" {
  var wanted = example()
  wanted[id_of(:mri_1)].is_retired = true
  wanted[id_of(:mri_1)].profile.notes = "Sold"
  wanted[id_of(:legacy_pacs)].is_retired = false
  wanted[id_of(:legacy_pacs)].profile.notes = "Repaired"
  expect imported(example(), [
    "{headings},State,Notes",
    "{mri_1},Retired,Sold",
    "{legacy},IN SERVICE,Repaired",
  ]) == wanted
}

test "a device that's retired and stays so can't be changed" {
  (columns, cells) =
    each(("Notes", "Sold"), ("State,Notes", ",Sold"), ("State,Notes", "Retired,Sold"))
  expect errors_in(example(), ["{headings},{columns}", "{legacy},{cells}"])
    == ["2: Legacy PACS is retired, so nothing about it can be changed."]
}

// The example's download with these devices set to Retired. A device's row is its id plus two.
fn retiring(samples: [Sample]) -> Text {
  var devices = example()
  for sample in samples { devices[id_of(sample)].is_retired = true }

  inventory_sheet(devices)
}

const refused =
  "can’t be retired. It’s on a path to an archive, and this sheet would leave no other. That path"

test "a retirement is blamed only for the images that it would help to cut off" {
  expect errors_in(example(), [
    retiring([:mri_2, :gateway, :new_router, :breast_pacs, :cardiology]),
  ])
    == [
      "13: Harbour Gateway {refused} works now for Harbour X-ray (X-ray) and Screening Van (Mammography). That path needs mending for Harbour Ultrasound (Ultrasound).",
      "17: Breast Archive {refused} works now for Breast Unit (Tomosynthesis).",
    ]
}

test "a router can go with all of its scanners, including one whose path needs mending" {
  expect errors_in(example(), [retiring([:clinic_x_ray, :ultrasound, :screening, :gateway])])
    .is_empty()
  expect errors_in(example(), [retiring([:clinic_x_ray, :screening, :gateway])])
    == ["13: Harbour Gateway {refused} needs mending for Harbour Ultrasound (Ultrasound)."]
}

test "an archive can go if another row gives its images a path, but not if its own row hides one" {
  sheet = retiring([:breast_pacs])
  expect errors_in(example(), [sheet.replace("Nuclear medicine", "Tomosynthesis")]).is_empty()
  expect errors_in(example(), [sheet.replace("Breast Archive,Archive", "Breast Archive,Scanner")])
    == ["17: Breast Archive {refused} works now for Breast Unit (Tomosynthesis)."]
}

test "a refused retirement is listed with the other errors, whose rows' states still count" {
  sheet = retiring([:clinic_x_ray, :ultrasound, :screening, :gateway, :breast_pacs])
    .replace("10.40.1.41,104", "10.40.1.41,0")
  expect errors_in(example(), [sheet]) == [
    "10: Port is “0”. Use 1 to 65535.",
    "17: Breast Archive {refused} works now for Breast Unit (Tomosynthesis).",
  ]
}

const depends =
  "can’t be retired. It’s on a path to an archive, and this sheet would leave no other. For"

test "a path that only the sheet would open isn't said to work now, or to need mending" {
  sheet = retiring([:breast_unit, :breast_pacs])
    .replace(`"X-ray, Ultrasound, Mammography"`, `"X-ray, Ultrasound, Mammography, Tomosynthesis"`)
  expect errors_in(example(), [sheet]) == [
    "17: Breast Archive {depends} Screening Van (Tomosynthesis), that path depends on this sheet’s other changes.",
  ]

  var devices = example()
  devices[id_of(:breast_unit)].is_retired = true
  expect errors_in(devices, [retiring([:breast_pacs])]) == [
    "17: Breast Archive {depends} Breast Unit (Tomosynthesis), that path depends on this sheet’s other changes.",
  ]
}

test "each row speaks of the path through its own device, whatever others the scanner has" {
  var devices = connected([:scanner, :router, :archive, :archive], [(0, 1), (1, 2), (0, 3)])
  devices[0].profile.image_types = [:ct]
  var wanted = copy devices
  devices[1].profile.image_types = [:mr]
  for id in [2, 3] { wanted[id].is_retired = true }

  expect errors_in(devices, [inventory_sheet(wanted)]) == [
    "4: Archive 2 {depends} Scanner 0 (CT), that path depends on this sheet’s other changes.",
    "5: Archive 3 {refused} works now for Scanner 0 (CT).",
  ]
}

test "an error tells the paths that work now from those that need mending" {
  expect errors_in(example(), [retiring([:gateway])]) == [
    "13: Harbour Gateway {refused} works now for Harbour X-ray (X-ray) and Screening Van (Mammography). That path needs mending for Harbour Ultrasound (Ultrasound).",
  ]
}

test "a name that two devices have is an error" {
  var devices = example()
  devices[id_of(:mri_2)].profile.name = "mri 1"
  expect errors_in(devices, [headings, mri_1]) == ["2: Device is “MRI 1”. {shared_name_complaint}"]
}

// What a spreadsheet or a CSV reader might take for something else.
const awkward: List<Text> = [
  "=", "'", "\"", ",", ";", "+", "-", "@", " ", "007", "1E5", "3-4", "true", "a", "A", "\n", "\r\n",
  "\r", "\t", "é", "’", "\u{a0}", "\u{200b}", "\u{feff}",
]

fn text_of(picks: [u8]) -> Text { picks.map(pick => awkward[pick % awkward.size]).join("") }

data Sketch {
  name: List<u8>,
  site: List<u8>,
  ae_title: List<u8>,
  notes: List<u8>,
  images: List<ImageType>,
  is_retired: Bool,
}

test "a fresh download changes nothing, whatever is recorded" (sketches: List<Sketch>) {
  var devices = unconnected(sketches.map(_ => Kind.router))
  for id, sketch in sketches {
    edit device = devices[id]
    device.is_retired = sketch.is_retired
    device.profile.name = text_of(sketch.name) + "#{id}"
    device.profile.site = text_of(sketch.site) + "x"
    device.profile.notes = text_of(sketch.notes)
    device.profile.image_types = Set.of(sketch.images + [ImageType.mr]).keys()
    if read_ae_title(text_of(sketch.ae_title)) is some(title) {
      device.profile.settings.ae_title = title
    }
  }

  expect imported(devices, [inventory_sheet(devices)]) == devices
}

test "an unknown entry stops a retirement if its device ends up in service, beside rule 3" {
  var devices = example()
  for id in [id_of(:mri_1), id_of(:legacy_pacs)] {
    devices[id].unknown_entries.add(devices[id_of(:breast_pacs)].profile.settings)
  }

  expect errors_in(devices, [retiring([:mri_1, :breast_unit, :breast_pacs])]).is_empty()
  expect errors_in(devices, [
    retiring([:breast_pacs]).replace(`X-ray",Retired`, `X-ray",In service`),
  ])
    == [
      "17: Breast Archive {refused} works now for Breast Unit (Tomosynthesis).",
      "17: Breast Archive can’t be retired. MRI 1 and Legacy PACS have unknown entries with exactly the settings of Breast Archive. Import their address books again, or remove the entries.",
    ]
}
