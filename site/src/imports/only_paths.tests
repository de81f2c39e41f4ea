// Imports generated Devices sheets, and compares them with a plain model that lists every path.
import messages
import ../rules/devices { Kind }
import ../rules/fixtures { connect, connected, network_of }
import ../rules/previews { Preview }
import ../rules/register { Register }
import ./device_sheet { read_device_sheet }

with Intl = messages.English {}

const kinds: List<Kind> = [:scanner, :scanner, :router, :router, :archive, :archive]

type Pick = Int where 0 <= it <= 5
type Ids = List<DeviceId>
type Edit = nothing | new_port | only_mr | both_types | new_kind(Kind)

table State  | cell: Str {
  blank      | ""
  in_service | "In service"
  retired    | "Retired"
}

data Line { id: Pick, state: State, change: Edit = :nothing }

fn hospital() -> List<Device> {
  connected(kinds, [(0, 2), (2, 3), (3, 4), (2, 5), (1, 4), (1, 5)])
}

fn model_import(take devices: List<Device>, lines: [Line]) -> List<Device> {
  for line in lines {
    edit device = devices[line.id]
    if line.state != :blank { device.is_retired = line.state == :retired }
    match line.change {
      :nothing => {}
      :new_port => device.profile.settings.port += 10
      :only_mr => device.profile.image_types = [:mr]
      :both_types => device.profile.image_types = [:ct, :mr]
      :new_kind(kind) => device.profile.kind = kind
    }
  }

  devices
}

// With two `visits` to a device, a path may also go once round a loop.
fn model_paths(
  devices: [Device],
  path: Ids,
  image: ImageType,
  may_mend: Bool,
  visits: Int = 1,
) -> List<Ids> {
  from = path[path.size - 1]
  sender = devices[from]
  if sender.is_retired or not sender.profile.image_types.has(image) { return [] }
  if (sender.profile.kind == :scanner) != (path.size == 1) { return [] }
  if sender.profile.kind == :archive { return [path] }

  var paths = List<Ids>()
  for to, receiver in devices {
    (out, back) = (sender.book.get(to), receiver.book.get(from))
    works = out?.settings == receiver.profile.settings and back?.settings == sender.profile.settings
    is_linked = works or (may_mend and (out is not none or back is not none))
    are_routers = sender.profile.kind == :router and receiver.profile.kind == :router
    if is_linked
        and path.count(id => id == to) < visits
        and (out?.forwards == true or not are_routers) {
      paths.append(model_paths(devices, path + [to], image, may_mend, visits: visits))
    }
  }

  paths
}

fn cuts(gone: [DeviceId], paths: [Ids]) -> Bool {
  paths.size > 0 and paths.all(path => path.any(id => gone.has(id)))
}

// The paths of each image type that would lose them all to the retirements.
fn model_losses(before: [Device], lines: [Line], leavers: Ids) -> List<List<Ids>> {
  after = model_import(before, lines)
  between = model_import(before, lines.filter(line => not leavers.has(line.id)))
  var losses = List<List<Ids>>()
  for id, scanner in after {
    if scanner.is_retired or scanner.profile.kind != :scanner { continue }
    for image in scanner.profile.image_types {
      for may_mend in [false, true] {
        if not model_paths(after, [id], image, may_mend).is_empty() { continue }
        lost = [
          model_paths(before, [id], image, may_mend),
          model_paths(between, [id], image, may_mend),
        ].filter(paths => cuts(leavers, paths))
        losses.extend(lost)
        if not lost.is_empty() { break }
      }
    }
  }

  losses
}

fn makes_a_difference(id: DeviceId, leavers: Ids, paths: [Ids]) -> Bool {
  groups = List.filled_by(64, bits => leavers.filter(other => ((bits >> other) & 1) == 1))
  groups.any(group => cuts(group + [id], paths) and not cuts(group, paths))
}

fn model_state(before: [Device], scanner: DeviceId, image: ImageType, leaver: DeviceId) -> Str {
  for (may_mend, state) in [(false, "works now"), (true, "needs mending")] {
    paths = model_paths(before, [scanner], image, may_mend, visits: 2)
    if paths.any(path => path.has(leaver)) { return state }
  }

  "depends on this sheet’s other changes"
}

// Each sentence of an error is true of every scanner and image type that it names.
fn expect_to_be_true(reason: Str, before: [Device], leaver: DeviceId) {
  expect reason.contains("(")
  for sentence in reason.split('.') {
    for id, device in before {
      images = (sentence.cut_text("{device.name()} (").1 else continue).cut(')').0
      for image in ImageType.all.filter(image => images.contains(image.label)) {
        expect sentence.contains(model_state(before, id, image, leaver))
      }
    }
  }
}

fn sheet_of(wanted: [Device], lines: [Line]) -> Text {
  var sheet = "Device,Site,Kind,AE title,Host,Port,Image types,State\n"
  for line in lines {
    profile = wanted[line.id].profile
    images = profile.image_types.map(image => image.label).join(";")
    sheet.add(
      "{profile.name},North,{profile.kind.label},AE,pacs,{profile.settings.port},{images},{line.state.cell}\n"
    )
  }

  sheet
}

fn expect_as_modeled(before: [Device], lines: [Line]) {
  wanted = model_import(before, lines)
  ids = List.filled_by(before.size, id => id)
  leavers = ids.filter(id => wanted[id].is_retired and not before[id].is_retired)
  tampered =
    ids.filter(id => wanted[id].is_retired and before[id].is_retired and wanted[id] != before[id])
  losses = model_losses(before, lines, leavers)

  sheet = read_device_sheet(before, sheet_of(wanted, lines)) catch rejection {
    blamed = rejection.errors.map(error => Int(lines[error.row - 2].id)).sorted()
    expect blamed.filter(id => not leavers.has(id)) == tampered

    // The leavers that are blamed each have a part in a loss, and the others could all go.
    for id in blamed.filter(id => leavers.has(id)) {
      expect losses.any(paths => makes_a_difference(id, leavers, paths))
    }

    for error in rejection.errors {
      id = lines[error.row - 2].id
      if leavers.has(id) { expect_to_be_true(error.reason, before, id) }
    }

    expect not losses.any(paths => cuts(leavers.filter(id => not blamed.has(id)), paths))
    return
  }

  expect losses.is_empty() and tampered.is_empty()
  expect Preview(Register(network_of(before)), sheet).after.network.devices == wanted
}

test "every choice of devices to retire is refused or taken in as the model says" {
  for bits in 0..64 {
    expect_as_modeled(
      hospital(),
      List.filled_by(6, id => Line {
        id,
        state: if ((bits >> id) & 1) == 1 { :retired } else { :blank },
      }),
    )
  }
}

test "any Devices sheet is refused or taken in as the model says, with its rows in either order" (
  links: List<(Pick, Pick)>,
  history: List<Line>,
  drawn: List<Line>,
) {
  var devices = hospital()
  for (from, to) in links {
    if from != to { connect(edit devices, from, to) }
  }

  lines = Map.of(drawn, line => (line.id, line)).values()
  for order in [lines, lines.reversed()] {
    expect_as_modeled(model_import(devices, history), order)
  }
}
