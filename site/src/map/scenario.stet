// How each box and wire of the map looks, for one image type or all, and with any one device down.
import ../rules/connections { fault }
import ../rules/devices { Device, DeviceId, ImageType }
import ../rules/feeds { Feed, archived_feeds, reach_of, without }
import ./diagram { Wire }

pub table Look | label: Str {
  working      | "working"
  partly       | "partly cut off"
  broken       | "broken"
  idle         | "not involved"
  down         | "down"
}

pub type Scenario { devices: List<Device>, image: ImageType?, archived: Set<Feed> }

pub fn Scenario.new(recorded: [Device], image: ImageType?, down: DeviceId?) -> Scenario {
  devices: List<Device> = if down is some(id) { without(recorded, id) } else { copy recorded }
  Scenario { archived: archived_feeds(devices), devices, image }
}

fn Scenario.images_of(self, id: DeviceId) -> List<ImageType> {
  @devices[id].profile.image_types.filter(image => @image is none or @image == image)
}

pub fn Scenario.box_look(self, id: DeviceId) -> Look {
  images = @images_of(id)
  if @devices[id].is_retired { return :down }
  if images.is_empty() { return :idle }
  if not @devices[id].is_a(:scanner) { return :working }

  match reach_of(id, images, @archived) {
    :fully => :working
    :partly => :partly
    :nothing => :broken
  }
}

// A router may well have an archive that takes only some of its types. But if a scanner's images
// aren't handled, and reach no other archive, that's where their path breaks.
pub fn Scenario.wire_look(self, wire: Wire) -> Look {
  images = @images_of(wire.from)
  faults = images.filter_map(image => fault(@devices, wire.from, wire.to, image))
  if faults.size < images.size { return :working }

  match faults.first() {
    none | some(:retired(_)) => :idle
    some(:not_handled(_, _)) if @image is not none and @box_look(wire.from) != :broken => :idle
    else => :broken
  }
}
