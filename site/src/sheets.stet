// The inventory, the address books and the checklists as spreadsheets.
import csv
import ./columns { Column, book_columns, checklist_columns, device_columns }
import ./rules/checklists { checklist_of }
import ./rules/devices { Device, DeviceId }
import ./rules/plans { Plan }
import ./rules/settings { Field, Settings }
import ./words

// Excel needs this to read a file as UTF-8.
const byte_order_mark = "\u{feff}"

// The columns up to the AE title are marked as words, or a spreadsheet would show 007 as 7.
fn sheet_with(columns: [Column]) -> csv.Writer {
  ae_title = columns.find(:ae_title) else panic("every sheet has settings")
  var sheet = csv.Writer.for_people(',', columns: List.filled(ae_title + 1, csv.ColumnFormat.words))
  sheet.write_row(columns.map(column => column.heading))
  sheet
}

pub fn inventory_sheet(devices: [Device]) -> Text {
  var sheet = sheet_with(device_columns)
  for device in devices {
    profile = device.profile
    state = words.state_of(device.is_retired)
    for cell in [profile.site, profile.name, profile.kind.label] { sheet.write_cell(cell) }
    write_settings(edit sheet, profile.settings)
    for cell in [words.image_list(profile.image_types), state, profile.notes] {
      sheet.write_cell(cell)
    }

    sheet.end_row()
  }

  byte_order_mark + sheet.take_text()
}

pub fn address_book_sheet(devices: [Device]) -> Text {
  var sheet = sheet_with(book_columns)
  for device in devices {
    if device.is_retired { continue }
    for peer, entry in device.book {
      mark = forwarding_mark(devices, device, peer)
      write_entry(edit sheet, device, devices[peer].name(), entry.settings, mark)
    }

    for settings in device.unknown_entries { write_entry(edit sheet, device, "", settings, "") }
    if device.book.is_empty() and device.unknown_entries.is_empty() {
      write_entry(edit sheet, device, "", none, "")
    }
  }

  byte_order_mark + sheet.take_text()
}

// An entry keeps its mark when a device stops being a router. An import would refuse Yes for it,
// and No would change it.
fn forwarding_mark(devices: [Device], owner: Device, peer: DeviceId) -> Text {
  if owner.profile.kind != :router or devices[peer].profile.kind != :router { return "" }
  if owner.forwards_to(peer) { "Yes" } else { "No" }
}

fn write_entry(edit sheet: csv.Writer, owner: Device, peer: Str, settings: Settings?, mark: Str) {
  sheet.write_cell(owner.name())
  sheet.write_cell(peer)
  write_settings(edit sheet, settings)
  sheet.write_cell(mark)
  sheet.end_row()
}

pub fn checklist_sheet(devices: [Device], plan: Plan) -> Text {
  var sheet = sheet_with(checklist_columns)
  for group in checklist_of(devices, plan) {
    for item in group.items {
      sheet.write_cell(group.site)
      sheet.write_cell(devices[item.step.device].name())
      sheet.write_cell(words.instruction(devices, item.step))
      write_settings(edit sheet, item.step.settings())
      state = words.progress_label(item)
      sheet.write_cell(
        if words.note_on(devices, item) is some(reason) { "{state}. {reason}" } else { "{state}" }
      )
      sheet.end_row()
    }
  }

  byte_order_mark + sheet.take_text()
}

fn write_settings(edit sheet: csv.Writer, settings: Settings?) {
  for field in Field.all { sheet.write_cell(settings?.text_of(field) else "") }
}
