import ../rules/devices { Kind }
import ../rules/fixtures { connect, connected, unconnected }

test "images run from left to right" {
  diagram = Diagram(connected([:archive, :router, :router, :scanner], [(3, 2), (2, 1), (1, 0)]))
  expect diagram.spots.keys().sorted_by(id => diagram.spot(id).x) == [3, 2, 1, 0]
  expect diagram.wires
    == [Wire { from: 3, to: 2 }, Wire { from: 1, to: 0 }, Wire { from: 2, to: 1 }]
}

test "a wire starts at its sender's right edge and ends at its receiver's left" {
  diagram = Diagram(connected([:scanner, :archive], [(0, 1)]))
  expect diagram.spot(0) == Spot { x: 14, y: 46 } and diagram.spot(1) == Spot { x: 858, y: 46 }
  expect diagram.path_of(diagram.wires[0]) == "M182 46 H182 C520 46 520 46 858 46"
}

test "a device's lineage leaves out the other senders to its archive" {
  diagram = Diagram(connected([:scanner, :router, :archive, :scanner], [(0, 1), (1, 2), (3, 2)]))
  expect diagram.lineage(1) == Set.of([0, 1, 2])
}

test "a site's lines are followed onward, even if they're broken, and never back" {
  kinds: List<Kind> = [:scanner, :router, :router, :archive, :scanner, :archive, :archive]
  var devices = connected(kinds, [(0, 1), (1, 2), (2, 3), (4, 1), (4, 5), (0, 6)])
  devices[0].profile.site = "South"
  devices[0].book.clear()
  devices[6].is_retired = true
  diagram = Diagram(devices, "South")
  expect diagram.spots.keys().sorted() == [0, 1, 2, 3] and diagram.wires.size == 3
  expect diagram.bands.map(band => band.site) == ["South", "North"]
}

test "boxes stay inside the picture and never overlap" (
  kinds: List<(Kind, Bool)>,
  links: List<(u8, u8)>,
) {
  var devices = unconnected(kinds.map(it => it.0))
  for id, (_, is_south) in kinds {
    if is_south { devices[id].profile.site = "South" }
  }

  for (from, to) in links {
    if from != to and from < devices.size and to < devices.size { connect(edit devices, from, to) }
  }

  expect Diagram(devices).spots.size == devices.size
  room = each(diagram_width, 300)
  diagram = if each(false, true) {
    Diagram(devices, "South", room)
  } else {
    Diagram(devices, none, room)
  }

  expect diagram.width <= diagram_width
  expect diagram.wires.all(wire => diagram.spots.has(wire.from) and diagram.spots.has(wire.to))
  for id, spot in diagram.spots {
    height = if devices[id].is_a(:archive) { archive_height } else { box_height }
    expect spot.x + box_width <= diagram.width
      and height / 2 <= spot.y <= diagram.height - height / 2
    expect diagram.spots.all(
      (other, there) => other == id
        or (there.x - spot.x).abs() > box_width
        or (there.y - spot.y).abs() > height
    )
  }
}
