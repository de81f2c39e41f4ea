// Lays the network out from left to right: each site's scanners and routers in a band, and then the
// archives. Every scanner and router has a row to itself, which leaves the way clear for its wires.
import ../rules/devices { Device, DeviceId, Kind, ids_of, sites_of }
import ../rules/positions { positions_in }
import ../rules/traces { receivers_of }

pub const diagram_width = 1040
pub const box_width = 168
pub const box_height = 32
pub const archive_height = 50

const margin = 14
const least_column_gap = 34
const row_height = 37
const band_heading = 28
const band_gap = 10
const archive_pitch = 64
const most_router_columns = 3

// `x` is the box's left edge, and `y` is its middle.
pub data Spot { x: Int, y: Int }
pub data Band { key site: Text, top: Int, height: Int }
pub data Wire { from: DeviceId, to: DeviceId }

pub type Diagram {
  pub readonly spots: Map<DeviceId, Spot> = Map(),
  pub readonly bands: List<Band> = [],
  pub readonly wires: List<Wire>,
  pub readonly width: Int,
  pub readonly height: Int = 0,
  shown: Set<DeviceId>,
  router_columns: Int,
}

// With a site, it has that site's devices and whatever their wires lead on to. It's as wide as the
// `room`, unless its columns need more.
pub fn Diagram.new(devices: [Device], site: Str? = none, room: Int = diagram_width) -> Diagram {
  all_wires = wires_of(devices)
  shown = Set.of(spread(ids_at(devices, site), all_wires))
  wires = all_wires.filter(wire => shown.has(wire.from))
  depths = router_depths(ids_of(devices, :router).filter(id => shown.has(id)), wires)
  router_columns = (depths.values().max() else -1) + 1
  least_width = 2 * margin + box_width + (router_columns + 1) * (box_width + least_column_gap)
  var diagram = Diagram { shown, wires, router_columns, width: max(room, least_width) }
  for name in sites_of(devices).sorted_by(name => name != site) {
    diagram.add_band(devices, name, depths)
  }

  diagram.add_archives(devices)
  diagram
}

fn ids_at(devices: [Device], site: Str?) -> List<DeviceId> {
  positions_in(devices)
    .filter(id => not devices[id].is_retired and (site is none or site == devices[id].profile.site))
}

fn Diagram.shown_of(self, devices: [Device], kind: Kind) -> List<DeviceId> {
  ids_of(devices, kind).filter(id => @shown.has(id))
}

fn wires_of(devices: [Device]) -> List<Wire> {
  senders = ids_of(devices, :scanner) + ids_of(devices, :router)
  senders
    .flat_map(from => receivers_of(devices, from).map(to => Wire { from, to }))
    .filter(wire => not devices[wire.to].is_retired)
}

// How many columns each router is drawn from the last. It goes to the left of those that it
// forwards to, as far as the columns allow.
fn router_depths(routers: [DeviceId], wires: [Wire]) -> Map<DeviceId, Int> {
  var depths = Map.of(routers, id => (id, 0))
  for _ in 1..most_router_columns {
    for wire in wires {
      if depths.get(wire.from) is some(from) and depths.get(wire.to) is some(to) {
        depths[wire.from] = max(from, min(to + 1, most_router_columns - 1))
      }
    }
  }

  depths
}

fn Diagram.column_pitch(self) -> Int { (@width - 2 * margin - box_width) / (@router_columns + 1) }

fn Diagram.column_x(self, column: Int) -> Int { margin + column * @column_pitch() }

// The bands stop short of the archives, which serve every site.
pub fn Diagram.band_width(self) -> Int { @column_x(@router_columns) + box_width + margin }

fn Diagram.add_band(edit self, devices: [Device], site: Str, depths: Map<DeviceId, Int>) {
  scanners = @shown_of(devices, :scanner).filter(id => devices[id].profile.site == site)
  routers = @shown_of(devices, :router).filter(id => devices[id].profile.site == site)
  half = (scanners.size + 1) / 2
  rows = scanners[..half] + routers + scanners[half..]
  if rows.is_empty() { return }

  top = if @bands.is_empty() { 0 } else { @height + band_gap }
  for row, id in rows {
    column = if depths.get(id) is some(depth) { @router_columns - depth } else { 0 }
    @spots[id] = Spot {
      x: @column_x(column),
      y: top + band_heading + row * row_height + row_height / 2,
    }
  }

  height = band_heading + rows.size * row_height + band_gap
  @bands.push(Band { site, top, height })
  @height = top + height
}

// Each archive goes level with the devices that send to it, or as near as there's room.
fn Diagram.add_archives(edit self, devices: [Device]) {
  wishes = @shown_of(devices, :archive).map(id => (@level_of_senders(id), id)).sorted()
  var free_from = archive_pitch / 2
  for (wish, id) in wishes {
    y = max(wish, free_from)
    @spots[id] = Spot { x: @column_x(@router_columns + 1), y }
    free_from = y + archive_pitch
    @height = max(@height, y + archive_pitch / 2)
  }
}

fn Diagram.level_of_senders(self, id: DeviceId) -> Int {
  levels = @wires.filter(wire => wire.to == id).map(wire => @spot(wire.from).y)
  if levels.is_empty() { @height / 2 } else { levels.sum() / levels.size }
}

pub fn Diagram.spot(self, id: DeviceId) -> Spot {
  @spots.get(id) else panic("every device that's shown has a spot")
}

// The SVG path of a wire, which runs along its sender's row and bends just before its receiver.
pub fn Diagram.path_of(self, wire: Wire) -> Text {
  (from, to) = (@spot(wire.from), @spot(wire.to))
  (start, gap) = (from.x + box_width, @column_pitch() - box_width)
  (bend, y) = (max(start, to.x - gap), from.y + @offset_of(wire))
  "M{start} {y} H{bend} C{bend + gap / 2} {y} {to.x - gap / 2} {to.y} {to.x} {to.y}"
}

// Wires from one sender run side by side, so that a working one can't hide one that's broken.
fn Diagram.offset_of(self, wire: Wire) -> Int {
  levels = @wires.filter(other => other.from == wire.from).map(other => @spot(other.to).y)
  above = levels.count(level => level < @spot(wire.to).y)
  box_height * (above + 1) / (levels.size + 1) - box_height / 2
}

// A device, with everything upstream and downstream of it.
pub fn Diagram.lineage(self, id: DeviceId) -> Set<DeviceId> {
  upstream = spread([id], @wires.map(wire => Wire { from: wire.to, to: wire.from }))
  Set.of(spread([id], @wires) + upstream)
}

fn spread(starts: [DeviceId], wires: [Wire]) -> List<DeviceId> {
  var found: List<DeviceId> = copy starts, next = 0
  while next < found.size {
    for wire in wires {
      if wire.from == found[next] and not found.has(wire.to) { found.push(wire.to) }
    }

    next += 1
  }

  found
}
