// The table of every device.
import fields
import icons { Icon }
import router
import extra/data_table { DataTable, column }
import ../forms/device_form { DeviceForm }
import ../parts/labels { icon_of }
import ../parts/layout { Layout }
import ../rules/devices { DeviceId, Kind }
import ../store
import ../words

data Row {
  id: DeviceId,
  name: Text,
  kind: Kind,
  site: Text,
  ae_title: Text,
  address: Text,
  image_types: Text,
  status: Text,
  tone: Tone,
}

Row is fields.Fields

type Tone = success | warning | danger | muted

fn status_of(id: DeviceId) -> (Text, Tone) {
  device = store.devices[id]
  if device.is_retired { return ("Retired", :muted) }

  reach = store.reach(id)
  is_scanner = device.is_a(:scanner)
  if is_scanner and reach == :nothing { return (reach.label, :danger) }
  if is_scanner and reach == :partly { return (reach.label, :warning) }
  if store.problems.any(problem => problem.device == id) or not device.unknown_entries.is_empty() {
    return ("Needs an edit", :warning)
  }

  (if is_scanner { reach.label } else { "In service" }, :success)
}

fn row_for(id: DeviceId) -> Row {
  profile = store.devices[id].profile
  (status, tone) = status_of(id)
  Row {
    id,
    name: profile.name,
    kind: profile.kind,
    site: profile.site,
    ae_title: profile.settings.ae_title,
    address: profile.settings.address(),
    image_types: words.image_list(profile.image_types),
    status,
    tone,
  }
}

pub view Inventory() at "/devices" in Layout {
  var is_adding = false
  live rows = List.filled_by(store.devices.size, id => row_for(id))
  live kinds = Kind.all.map(kind => data_table.FilterOption { value: kind.name, label: kind.label })
  live columns = [
    column("name", "Device"),
    column("kind", "Kind", options: @kinds),
    column("site", "Site", filter: true),
    column("ae_title", "AE title", cell_class: "mono"),
    column("address", "Address", cell_class: "mono"),
    column("image_types", "Image types", hidden: true, cell_class: "wrap"),
    column("status", "Status", filter: true),
  ]
  live table = data_table.table(@rows, row => "{row.id}", @columns, default_sort: "site,name")

  <title>"Devices · Connection Register"</title>
  <header>
    <hgroup>
      <h1>"Devices"</h1>
      <p>"Every scanner, router and archive, with the settings that it really has."</p>
    </hgroup>
    <button class="primary" on.click={@is_adding = true}>
      <Icon name={icons.plus}/>"Add device"
    </button>
  </header>
  if @is_adding {
    <DeviceForm on.save={router.push("/devices/{value}")} on.close={@is_adding = false}/>
  }
  <DataTable table={@table} label="Devices" empty="No devices have been recorded yet.">
    view cell(row, field) {
      match field {
        "name" => <a class="row-link device-link" href="/devices/{row.id}">
          <Icon name={icon_of(row.kind)}/>{row.name}
        </a>
        "status" => <span class="status {row.tone.name}">{row.status}</span>
        else => "{@table.cell_text(row, field)}"
      }
    }
  </DataTable>
}
