// Shows what an import would do. It draws on the preview alone, since the register may move on.
import fields
import extra/data_table { column }
import ../rules/devices { Device, Entry }
import ../rules/feeds { by_scanner }
import ../rules/imports { Details }
import ../rules/previews { Alteration, Preview }
import ../rules/register { PlanId, Register }
import ../rules/settings { Field }
import ../words

table Verb | label: Str | tone: Literal {
  added    | "Added"    | "success"
  changed  | "Changed"  | "warning"
  removed  | "Removed"  | "danger"
}

data Row { at: Int, device: Text, verb: Verb, subject: Text, was: Text = "", now: Text = "" }
Row is fields.Fields

fn row_for(devices: [Device], at: Int, alteration: Alteration) -> Row {
  device = devices[alteration.device].name()
  match alteration.difference {
    :new_device(details) => {
      lines = lines_of(details).filter(line => line != no_notes)
      Row { at, device, verb: :added, subject: "Device", now: lines.join("\n") }
    }
    :details(was, now) => Row {
      at,
      device,
      verb: :changed,
      subject: "Device",
      was: lines_only_in(was, now),
      now: lines_only_in(now, was),
    }
    :entry(peer, was, now) => Row {
      at,
      device,
      verb: if was is none { :added } else if now is none { :removed } else { :changed },
      subject: "Entry for {devices[peer].name()}",
      was: entry_text(was, now),
      now: entry_text(now, was),
    }
    :unknown_added(entry) => Row {
      at,
      device,
      verb: :added,
      subject: "Unknown entry",
      now: entry.summary(),
    }
    :unknown_removed(entry) => Row {
      at,
      device,
      verb: :removed,
      subject: "Unknown entry",
      was: entry.summary(),
    }
  }
}

const no_notes = "No notes"

// Everything but the name, which an import never changes.
fn lines_of(details: Details) -> List<Text> {
  profile = details.profile
  var lines: List<Text> = ["Site: {profile.site}", "Kind: {profile.kind.label}"]
  for field in Field.all {
    lines.push("{field.label}: {profile.settings.text_of(field)}")
  }

  lines.push("Image types: {words.image_list(profile.image_types)}")
  lines.push(if profile.notes.is_empty() { no_notes } else { "Notes: {profile.notes}" })
  lines.push("State: {words.state_of(details.is_retired)}")
  lines
}

fn lines_only_in(details: Details, other: Details) -> Text {
  shared = lines_of(other)
  lines_of(details).filter(line => not shared.has(line)).join("\n")
}

// Forwarding is mentioned on both sides if either has it.
fn entry_text(shown: Entry?, other: Entry?) -> Text {
  entry = shown else return ""
  if not entry.forwards and other?.forwards != true { return entry.settings.summary() }

  "{entry.settings.summary()}\nForwards: {if entry.forwards { "Yes" } else { "No" }}"
}

// A longer list can be searched, or narrowed to what would be removed.
const many_rows = 10

pub view PreviewPanel(preview: Preview) {
  live devices = preview.after.network.devices
  live rows =
    List.filled_by(preview.alterations.size, at => row_for(@devices, at, preview.alterations[at]))
  live columns = [
    column("device", "Device", cell_class: "wrap"),
    column("verb", "Change", filter: true),
    column("subject", "What", cell_class: "wrap"),
    column("was", "Old", sortable: false, cell_class: "lines own-line"),
    column("now", "New", sortable: false, cell_class: "lines own-line"),
  ]
  live table = data_table.table(@rows, row => "{row.at}", @columns)

  <p class="tally" role="status">
    "{Verb.all.map(verb => "{@rows.count(row => row.verb == verb).with_commas()} {verb.name}").join(", ")}. Nothing changes until you accept."
  </p>
  if preview.lost.is_empty() {
    <p class="muted">"No scanner would be cut off."</p>
  } else {
    <div class="alert warning lost">
      <strong>"These would be cut off"</strong>
      <ul>
        for group in by_scanner(preview.lost) {
          <li>"{@devices[group.scanner].name()} ({words.image_list(group.images)})"</li>
        }
      </ul>
    </div>
  }
  <PlanList
    heading="These checklists would go on hold"
    register={preview.after}
    ids={preview.held_plans}
  />
  <PlanList
    heading="These checklists would come off hold"
    register={preview.after}
    ids={preview.resumed_plans}
  />
  <PlanList
    heading="The edits on these checklists would change"
    register={preview.after}
    ids={preview.altered_plans}
  />
  if @rows.size > many_rows { <data_table.Toolbar table={@table}/> }
  <data_table.Table table={@table} label="Changes" class="in-pane">
    view cell(row, field) {
      match field {
        "verb" => <span class="badge {row.verb.tone}">{row.verb.label}</span>
        else => "{@table.cell_text(row, field)}"
      }
    }
  </data_table.Table>
  if @table.page_count > 1 { <data_table.Footer table={@table}/> }
}

view PlanList(heading: Str, register: Register, ids: List<PlanId>) {
  if ids.is_empty() { return }

  <div class="alert altered-plans">
    <strong>{heading}</strong>
    <ul>
      for id in ids {
        <li>{words.plan_title(register.network.devices, register.plans[id])}</li>
      }
    </ul>
  </div>
}
