// One device's connections, with what each end's address book says about the other.
import fields
import icons { Icon }
import extra/data_table { column }
import ../forms/entry_form { EntryForm }
import ../rules/connections { peers_of, working_types }
import ../rules/devices { DeviceId }
import ../rules/settings { Settings }
import ../rules/unknown_entries { UnknownEntry }
import ../store
import ../words
import ./labels { DeviceLink, SettingsLine }
import ./remove_unknown { RemoveUnknownButton }

type Subject = peer(DeviceId) | unknown(Settings)

data Row { subject: Subject, name: Text, verdict: Text, carried: Text }
Row is fields.Fields

// Retired devices are included while this one still has an entry for them.
fn rows_for(id: DeviceId) -> List<Row> {
  retired = store.devices[id].book.keys().filter(peer => store.devices[peer].is_retired)
  (peers_of(store.devices, id) + retired).map(peer => row_for(id, peer))
    + store.devices[id].unknown_entries.map(unknown_row)
}

fn unknown_row(settings: Settings) -> Row {
  Row { subject: :unknown(settings), name: "Unknown entry", verdict: "Unknown", carried: "" }
}

fn Row.key(self) -> Text {
  match @subject {
    :peer(peer) => "{peer}"
    :unknown(settings) => settings.summary()
  }
}

fn row_for(id: DeviceId, peer: DeviceId) -> Row {
  carried = words.image_list(working_types(store.devices, id, peer))
  verdict = if carried.is_empty() { why_not_working(id, peer) } else { "Working" }
  Row { subject: :peer(peer), name: store.devices[peer].name(), verdict, carried }
}

fn why_not_working(id: DeviceId, peer: DeviceId) -> Text {
  problem = store.problems.first_where(
    problem => problem.is_between(id, peer) and problem.trouble is not :same_address | :in_loop
  )
  problem?.trouble.label else "Retired"
}

data OpenEntry { owner: DeviceId, peer: DeviceId? }

pub view AddressBook(id: DeviceId) {
  var open: OpenEntry? = none
  live rows = rows_for(id)
  live columns = [
    column("name", "Device"),
    column("here", "This device’s entry", cell_class: "own-line", has_data: false),
    column("there", "Their entry for this device", cell_class: "own-line", has_data: false),
    column("verdict", "Connection", cell_class: "wrap own-line"),
  ]
  live table = data_table.table(@rows, row => row.key(), @columns, default_sort: "name")

  <section>
    <header>
      <h2>"Address book"</h2>
      if not store.devices[id].is_retired {
        <button on.click={@open = OpenEntry { owner: id, peer: none }}>
          <Icon name={icons.plus}/>"Add entry"
        </button>
      }
    </header>
    <data_table.Table
      table={@table}
      label="Address book"
      class="in-pane"
      empty="No entries have been recorded at either end."
    >
      view cell(row, field) {
        match (field, row.subject) {
          ("name", :peer(peer)) => <DeviceLink id={peer}/>
          ("here", :peer(peer)) => <EntryCell owner={id} peer={peer} on.open={@open = value}/>
          ("there", :peer(peer)) => <EntryCell owner={peer} peer={id} on.open={@open = value}/>
          ("name", :unknown(_)) => <span class="muted">{row.name}</span>
          ("here", :unknown(settings)) => <UnknownCell owner={id} settings={settings}/>
          ("there", :unknown(_)) => <span class="muted">"No device matched it"</span>
          else => <Verdict row={row}/>
        }
      }
    </data_table.Table>
    if @table.page_count > 1 { <data_table.Footer table={@table}/> }
  </section>
  if @open is some(entry) {
    <EntryForm owner={entry.owner} peer={entry.peer} on.close={@open = none}/>
  }
}

view Verdict(row: Row) {
  <div class="verdict">
    <span class="status {if row.carried.is_empty() { "danger" } else { "success" }}">
      {row.verdict}
    </span>
    <small class="muted">{row.carried}</small>
  </div>
}

view UnknownCell(owner: DeviceId, settings: Settings) {
  device = store.devices.get(owner) else return

  <div class="cell">
    if not device.is_retired {
      <RemoveUnknownButton
        class="ghost icon small"
        entry={UnknownEntry { device: owner, settings }}
      >
        <Icon name={icons.trash_2}/>
      </RemoveUnknownButton>
    }
    <div class="entry"><SettingsLine settings={settings}/></div>
  </div>
}

view EntryCell(owner: DeviceId, peer: DeviceId, on.open: OpenEntry) {
  device = store.devices.get(owner) else return
  other = store.devices.get(peer) else return

  <div class="cell">
    if not device.is_retired {
      <button
        class="ghost icon small"
        aria-label="Edit the entry for {other.name()} on {device.name()}"
        on.click={on.open(OpenEntry { owner, peer })}
      >
        <Icon name={icons.pencil}/>
      </button>
    }
    <div class="entry">
      if device.book.get(peer) is some(entry) {
        <SettingsLine settings={entry.settings} versus={other.profile.settings}/>
        if entry.forwards and device.is_a(:router) and other.is_a(:router) {
          <small class="muted">"Forwards images to {other.name()}"</small>
        }
      } else {
        <span class="missing">"No entry"</span>
      }
    </div>
  </div>
}
