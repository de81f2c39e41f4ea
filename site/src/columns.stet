// The columns of the sheets that are downloaded and imported.

pub table Column | heading: Str  | is_optional: Bool {
  site           | "Site"        | false
  device         | "Device"      | false
  kind           | "Kind"        | false
  peer           | "For"         | true
  instruction    | "Edit"        | false
  ae_title       | "AE title"    | false
  host           | "Host"        | false
  port           | "Port"        | false
  image_types    | "Image types" | false
  state          | "State"       | true
  notes          | "Notes"       | true
  forwards       | "Forwards"    | true
}

// Each sheet's columns, in the order of its download. An import takes them in any order.
pub const device_columns: List<Column> = [
  :site, :device, :kind, :ae_title, :host, :port, :image_types, :state, :notes,
]

pub const book_columns: List<Column> = [:device, :peer, :ae_title, :host, :port, :forwards]

pub const checklist_columns: List<Column> = [
  :site, :device, :instruction, :ae_title, :host, :port, :state,
]
