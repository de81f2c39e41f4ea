// The inventory and the checklists as spreadsheets, for people who don't have the register open.
import csv
import ./rules/checklists { checklist_of }
import ./rules/devices { Device }
import ./rules/plans { Plan }
import ./rules/settings { Field, Settings }
import ./words

// Excel needs this to read a file as UTF-8.
const byte_order_mark = "\u{feff}"

// Both sheets start with these. A spreadsheet would otherwise show an AE title such as 007 as 7.
const first_columns: List<csv.ColumnFormat> = [:words, :words, :words, :words]

pub fn inventory_sheet(devices: [Device]) -> Text {
  var sheet = csv.Writer.for_people(',', columns: first_columns)
  sheet.write_row([
    "Site", "Device", "Kind", "AE title", "Host", "Port", "Image types", "State", "Notes",
  ])
  for device in devices {
    profile = device.profile
    state = if device.is_retired { "Retired" } else { "In service" }
    for cell in [profile.site, profile.name, profile.kind.label] { sheet.write_cell(cell) }
    write_settings(edit sheet, profile.settings)
    for cell in [words.image_list(profile.image_types), state, profile.notes] {
      sheet.write_cell(cell)
    }

    sheet.end_row()
  }

  byte_order_mark + sheet.take_text()
}

pub fn checklist_sheet(devices: [Device], plan: Plan) -> Text {
  var sheet = csv.Writer.for_people(',', columns: first_columns)
  sheet.write_row(["Site", "Device", "Edit", "AE title", "Host", "Port", "State"])
  for group in checklist_of(devices, plan) {
    for item in group.items {
      sheet.write_cell(group.site)
      sheet.write_cell(devices[item.step.device].name())
      sheet.write_cell(words.instruction(devices, item.step))
      write_settings(edit sheet, item.step.settings())
      state = words.progress_of(item)
      sheet.write_cell(
        if words.explain_hold(devices, item) is some(reason) {
          "{state}. {reason}"
        } else {
          "{state}"
        }
      )
      sheet.end_row()
    }
  }

  byte_order_mark + sheet.take_text()
}

fn write_settings(edit sheet: csv.Writer, settings: Settings?) {
  for field in Field.all { sheet.write_cell(settings?.text_of(field) else "") }
}
