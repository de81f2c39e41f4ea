// Draws the network. Pointing at a device picks out everything that its images pass through.
import icons { Icon }
import viewport
import extra/zoomable { Zoomable }
import ../parts/labels { icon_of }
import ../rules/devices { DeviceId }
import ../store
import ./diagram { Diagram, Spot, Wire, archive_height, box_height, box_width, diagram_width }
import ./scenario { Look, Scenario }

// Below this, a map that was shrunk to fit the window would have names too small to read.
const least_window_to_fit = 960
const page_margins = 32

// A site's map can be so short that the zoom buttons would cover its archives.
const room_for_buttons = 44

pub view NetworkMap(scenario: Scenario, site: Str?) {
  live is_narrow = viewport.width < least_window_to_fit
  live room = if @is_narrow { viewport.width - page_margins } else { diagram_width }
  live diagram = Diagram(store.devices, site, @room)

  if @is_narrow {
    <div class="scroller" role="region" aria-label="Map of the network" tabindex="0">
      <div style.min-width="{@diagram.width * 9 / 10}px">
        <Picture diagram={@diagram} scenario={scenario} height={@diagram.height}/>
      </div>
    </div>
  } else {
    <Zoomable label="Map of the network" class="map">
      <Picture diagram={@diagram} scenario={scenario} height={@diagram.height + room_for_buttons}/>
    </Zoomable>
  }
}

view Picture(diagram: Diagram, scenario: Scenario, height: Int) {
  var pointed_at: DeviceId? = none
  live lineage = @pointed_at.map(id => diagram.lineage(id))

  fn is_dimmed(id: DeviceId) -> Bool { @lineage is some(ids) and not ids.has(id) }

  // The frame shrinks a picture to fit but never enlarges one, so this starts out too large.
  <svg viewBox="0 0 {diagram.width} {height}" width={2 * diagram.width} height={2 * height}>
    for band in diagram.bands {
      <rect class="band" y={band.top} width={diagram.band_width()} height={band.height} rx="8"/>
      <text class="site" x="14" y={band.top + 20}>{band.site}</text>
    }
    for wire in diagram.wires key (wire.from, wire.to) {
      <WireLine
        diagram={diagram}
        wire={wire}
        look={scenario.wire_look(wire)}
        is_dimmed={is_dimmed(wire.from) or is_dimmed(wire.to)}
      />
    }
    for id, spot in diagram.spots {
      <DeviceBox
        id={id}
        spot={spot}
        look={scenario.box_look(id)}
        is_dimmed={is_dimmed(id)}
        on.point={@pointed_at = value}
      />
    }
  </svg>
}

view WireLine(diagram: Diagram, wire: Wire, look: Look, is_dimmed: Bool) {
  from = store.devices.get(wire.from) else return
  to = store.devices.get(wire.to) else return

  <path
    class="wire {look.name}"
    class.dimmed={is_dimmed}
    d={diagram.path_of(wire)}
    role="img"
    aria-label="{from.name()} to {to.name()}: {look.label}"
  />
}

view DeviceBox(id: DeviceId, spot: Spot, look: Look, is_dimmed: Bool, on.point: DeviceId?) {
  device = store.devices.get(id) else return
  is_archive = device.is_a(:archive)
  height = if is_archive { archive_height } else { box_height }

  <g transform="translate({spot.x} {spot.y})">
    <a
      class="box {device.profile.kind.name} {look.name}"
      class.dimmed={is_dimmed}
      href="/devices/{id}"
      aria-label="{device.name()}: {look.label}"
      on.pointerenter={on.point(id)}
      on.pointerleave={on.point(none)}
      on.focus={on.point(id)}
      on.blur={on.point(none)}
    >
      <title>"{device.name()}, {device.profile.settings.summary()}"</title>
      <rect
        y={-height / 2}
        width={box_width}
        height={height}
        rx={if device.is_a(:router) { 14 } else { 6 }}
      />
      <g transform="translate(9 -8) scale(0.66)"><Icon name={icon_of(device.profile.kind)}/></g>
      // SVG text doesn't wrap or clip itself, and only the browser knows how wide a name is.
      <foreignObject x="32" y={-height / 2} width={box_width - 40} height={height}>
        <div class="label">
          <div class="name">{device.name()}</div>
          if is_archive { <div class="place">{device.profile.site}</div> }
        </div>
      </foreignObject>
    </a>
  </g>
}

pub view Legend() {
  <ul class="legend">
    <li><span class="swatch working"></span>"Working"</li>
    <li><span class="swatch broken"></span>"Broken"</li>
    <li><span class="status warning">"Partly cut off"</span></li>
    <li><span class="status danger">"Cut off"</span></li>
  </ul>
}
