// Small networks for the tests of the rules.
import json
import ./devices { Device, DeviceId, Entry, ImageType, Kind, Profile }
import ./feeds { Feed }
import ./network { Network }
import ./plans { Goal, Plan }
import ./settings { Port, Settings }

// All that scanner 0 makes, in the networks below.
pub const both_feeds: List<Feed> = [
  Feed { scanner: 0, image: :ct },
  Feed { scanner: 0, image: :mr },
]

pub fn settings_with(port: Port) -> Settings { Settings { ae_title: "AE", host: "pacs", port } }

// One device of each kind that's given, all at one site. They handle CT and MR, and have no
// entries.
pub fn unconnected(kinds: [Kind]) -> List<Device> {
  var devices = List<Device>()
  for id, kind in kinds {
    settings = settings_with(100 + id)
    image_types: List<ImageType> = [:ct, :mr]
    devices.push(Device {
      profile: Profile { name: "{kind.label} {id}", site: "North", kind, settings, image_types },
    })
  }

  devices
}

// Gives each of the two a correct entry for the other.
pub fn connect(edit devices: List<Device>, from: DeviceId, to: DeviceId) {
  devices[from].book[to] = Entry { settings: devices[to].profile.settings, forwards: true }
  devices[to].book[from] = Entry { settings: devices[from].profile.settings }
}

pub fn connected(kinds: [Kind], links: [(DeviceId, DeviceId)]) -> List<Device> {
  var devices = unconnected(kinds)
  for (from, to) in links { connect(edit devices, from, to) }

  devices
}

pub fn network_of(devices: [Device]) -> Network {
  json.decode<Network>(`{"devices":` + json.encode(copy devices) + "}")
}

// Scanner 0 sends to archive 1, which is at another site. Archive 2 is beside it, unconnected.
pub fn two_sites() -> List<Device> {
  var devices = connected([:scanner, :archive, :archive], [(0, 1)])
  for id in 1..=2 { devices[id].profile.site = "South" }

  devices
}

// A checklist for archive 1 of `two_sites`.
pub fn plan_to(goal: Goal) -> Plan { Plan { device: 1, goal, started: Clock.now() } }
