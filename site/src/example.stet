// A made-up hospital group for the first visit. It has one of each common mistake, and a router
// that's partway through being replaced.
import time
import ./rules/devices { DeviceId, Entry, ImageType, Kind, Profile }
import ./rules/network { Step }
import ./rules/plans { remaining_steps }
import ./rules/register { Register }
import ./rules/settings { Port, Settings }

table Site    | label: Str {
  riverside   | "Riverside General"
  brigid      | "St Brigid’s"
  harbour     | "Harbour Clinic"
  data_centre | "Data Centre"
}

pub table Sample | label: Str           | site: Site   | kind: Kind | ae_title: Str | host: Str {
  emergency_ct   | "Emergency CT"       | :riverside   | :scanner   | "RIV_CT_ED"   | "10.20.4.11"
  mri_1          | "MRI 1"              | :riverside   | :scanner   | "RIV_MR1"     | "10.20.4.21"
  mri_2          | "MRI 2"              | :riverside   | :scanner   | "RIV_MR2"     | "10.20.4.22"
  pet_ct         | "PET-CT"             | :riverside   | :scanner   | "RIV_PETCT"   | "10.20.4.31"
  cath_lab       | "Cath Lab"           | :riverside   | :scanner   | "CATHLAB1"    | "10.20.6.10"
  brigid_ct      | "Brigid CT"          | :brigid      | :scanner   | "BRG_CT1"     | "10.30.2.11"
  x_ray_3        | "X-ray Room 3"       | :brigid      | :scanner   | "BRG_DX3"     | "10.30.2.43"
  breast_unit    | "Breast Unit"        | :brigid      | :scanner   | "BRG_MG1"     | "10.30.2.51"
  clinic_x_ray   | "Harbour X-ray"      | :harbour     | :scanner   | "HBR_DX1"     | "10.40.1.41"
  ultrasound     | "Harbour Ultrasound" | :harbour     | :scanner   | "HBR_US1"     | "10.40.1.61"
  screening      | "Screening Van"      | :harbour     | :scanner   | "HBR_MG_VAN"  | "10.40.1.52"
  gateway        | "Harbour Gateway"    | :harbour     | :router    | "HBR_GATEWAY" | "gw.harbour.example"
  old_router     | "Brigid Router"      | :brigid      | :router    | "BRG_ROUTER"  | "10.30.0.5"
  new_router     | "Brigid Router 2"    | :brigid      | :router    | "BRG_ROUTER2" | "10.30.0.6"
  main_pacs      | "Main PACS"          | :data_centre | :archive   | "PACS_MAIN"   | "10.10.0.20"
  breast_pacs    | "Breast Archive"     | :data_centre | :archive   | "BREAST_VNA"  | "10.10.0.24"
  cardiology     | "Cardiology Archive" | :riverside   | :archive   | "CARDIO_PACS" | "10.20.0.30"
  legacy_pacs    | "Legacy PACS"        | :data_centre | :archive   | "PACS_OLD"    | "10.10.0.9"
}

// The devices are added in the order of that table.
pub fn id_of(sample: Sample) -> DeviceId { Int(sample) }

fn image_types_of(sample: Sample) -> List<ImageType> {
  match sample {
    :emergency_ct | :brigid_ct => [:ct, :dose_report]
    :mri_1 | :mri_2 => [:mr]
    :pet_ct => [:ct, :pet]
    :cath_lab => [:angiography, :dose_report]
    :x_ray_3 | :clinic_x_ray => [:x_ray]
    :breast_unit | :screening => [:mammography, :tomosynthesis]
    :ultrasound => [:ultrasound]
    :gateway => [:x_ray, :ultrasound, :mammography]
    :old_router | :new_router => [
      :ct, :x_ray, :ultrasound, :mammography, :tomosynthesis, :dose_report,
    ]
    :main_pacs => ImageType.all.filter(image => image != :tomosynthesis)
    :breast_pacs => [:mammography, :tomosynthesis]
    :cardiology => [:ultrasound, :angiography]
    :legacy_pacs => [:ct, :mr, :x_ray]
  }
}

fn receivers_of(sample: Sample) -> List<Sample> {
  match sample {
    :emergency_ct => [:main_pacs, :legacy_pacs]
    :mri_1 | :mri_2 | :pet_ct => [:main_pacs]
    :cath_lab => [:main_pacs, :cardiology]
    :brigid_ct | :x_ray_3 | :breast_unit | :gateway => [:old_router]
    :clinic_x_ray | :ultrasound | :screening => [:gateway]
    :old_router => [:main_pacs, :breast_pacs]
    else => []
  }
}

fn settings_of(sample: Sample) -> Settings {
  port: Port = if sample.kind == :router { 11_112 } else { 104 }
  Settings { ae_title: sample.ae_title, host: sample.host, port }
}

pub fn example_register() -> Register {
  build() catch _ { panic("the example keeps the rules") }
}

fn build() -> Register {
  var register = Register()
  for sample in Sample.all {
    _ = register.add(Profile {
      name: sample.label,
      site: sample.site.label,
      kind: sample.kind,
      settings: settings_of(sample),
      image_types: image_types_of(sample),
    })
  }

  for sender in Sample.all {
    for receiver in receivers_of(sender) {
      forwards = sender.kind == :router and receiver.kind == :router
      write(edit register, sender, receiver, Entry { settings: settings_of(receiver), forwards })
      write(edit register, receiver, sender, Entry { settings: settings_of(sender) })
    }
  }

  make_mistakes(edit register)
  begin_replacement(edit register)
  register
}

fn write(edit register: Register, owner: Sample, peer: Sample, entry: Entry) {
  register.record(Step { device: id_of(owner), change: :write_entry(id_of(peer), entry) })
}

fn make_mistakes(edit register: Register) {
  old_address = Settings { ..settings_of(:main_pacs), host: "10.10.0.12" }
  write(edit register, :mri_2, :main_pacs, Entry { settings: old_address })

  wrong_capitals = Settings { ..settings_of(:cath_lab), ae_title: "CathLab1" }
  write(edit register, :cardiology, :cath_lab, Entry { settings: wrong_capitals })

  register.record(Step { device: id_of(:gateway), change: :erase_entry(id_of(:ultrasound)) })

  register.record(Step { device: id_of(:legacy_pacs), change: :retire })
}

fn begin_replacement(edit register: Register) {
  started = time.parse("2027-01-04T09:00:00Z") else panic("that's a time")
  id = register.start_plan(id_of(:old_router), :replace(id_of(:new_router)), started)
  visited: List<DeviceId> = [id_of(:main_pacs), id_of(:breast_pacs), id_of(:brigid_ct)]
  for step in remaining_steps(register.network.devices, register.plans[id]) {
    if step.change is :write_entry(peer, _) and (visited.has(peer) or visited.has(step.device)) {
      register.confirm(id, step, started + 26h)
    }
  }
}
