// The checklist on paper, which is what an engineer carries round a site.
import test_tabs { BrowserTab, css, open_tab }
import ../helpers {
  confirm_first, go_to_device, open_device, open_saved, paper_width, plan_to_move, type_settings,
  with_rival_moves,
}

with test_tabs

fn print(tab: BrowserTab) {
  tab.resize(paper_width, 1000)
  tab.set_printing(true)
}

fn printed_example() -> BrowserTab {
  tab = open_tab("/checklists/0")
  print(tab)
  tab
}

// The box is drawn by a style and isn't an element, so this looks for the room that it takes up.
fn has_tick_box(tab: BrowserTab, row: Str) -> Bool {
  contents = css("{row} .outcome > *")
  taken = if tab.is_visible(contents) { tab.bounding_box(contents).width } else { 0.0 }
  tab.bounding_box(css("{row} .outcome")).width - taken > 15.0
}

test "on paper, each edit has its site, its device, what to type and what it waits for" {
  tab = printed_example()
  expect tab.texts(css("h1")) == ["Replace Brigid Router with Brigid Router 2"]
  expect tab.texts(css("section h2")) == ["St Brigid’s", "Harbour Clinic", "Data Centre"]
  expect tab.texts(css(".tasks > li")).size == 19

  harbour = "section:nth-of-type(2)"
  expect tab.texts(css("{harbour} .subject")) == ["Harbour Gateway", "Harbour Gateway"]
  expect tab.texts(css("{harbour} .detail > p")) == [
    "Set its entry for Brigid Router 2, and forward images there",
    "Remove its entry for Brigid Router",
  ]
  expect tab.texts(css("{harbour} dd")) == ["BRG_ROUTER2 10.30.0.6:11112"]
  expect tab.texts(css("{harbour} .outcome span")) == ["After the retirement"]
}

test "the controls, the notices and a toast are left off the paper" {
  tab = open_tab("/checklists/0")
  confirm_first(tab)
  parts: List<Text> = ["nav a", "main button", ".tools button", ".notice", ".toast"]
  expect parts.filter(part => tab.texts(css(part)).is_empty()) == []
  print(tab)
  expect parts.filter(part => not tab.texts(css(part)).is_empty()) == []
}

test "on paper, just the edits that are left have a box to tick" {
  tab = open_tab("/checklists/0")
  rows = List.filled_by(4, at => "section:nth-of-type(3) li:nth-child({at + 1})")
  ready = "section:nth-of-type(2) li:first-child"
  expect not has_tick_box(tab, rows[3])
  print(tab)
  expect rows.map(row => has_tick_box(tab, row)) == [false, false, true, true]
  expect has_tick_box(tab, ready)
}

test "a printed move has its warning and both settings, and the longest host fits the paper" {
  set_time_limit(120s)
  label = "a".repeat(63)
  host = "{label}.{label}.{label}.{"b".repeat(61)}"
  tab = open_device("Breast Archive")
  tab.click("Move")
  type_settings(tab, "SIXTEEN_LETTERS_", host, "65535")
  tab.click("Create checklist")
  print(tab)
  expect tab.texts(css(".outlook a")) == ["Breast Unit"]
  expect tab.texts(css("section:first-of-type dd"))
    == ["BREAST_VNA 10.10.0.24:104", "SIXTEEN_LETTERS_ {host}:65535"]
  expect not tab.overflows_horizontally(css("html"))
  for box in tab.bounding_boxes(css("h1, .settings span, .settings mark, .outcome")) {
    expect box.x >= 0.0 and box.x + box.width <= F64(paper_width)
  }
}

// A list that scrolled inside the window would be cut off at the end of the first sheet.
test "the printed page is as long as its checklist, and no row lies over another" {
  tab = printed_example()
  rows = tab.bounding_boxes(css(".tasks > li"))
  for at in 1..rows.size {
    expect rows[at].y >= rows[at - 1].y + rows[at - 1].height - 0.5
  }

  last = rows[rows.size - 1]
  expect last.y > 1000.0
  for frame in ["html", "body", ".shell", "main"] {
    box = tab.bounding_box(css(frame))
    expect box.y + box.height >= last.y + last.height
  }
}

test "a clash of addresses is printed, and fits the paper" {
  set_time_limit(120s)
  label = "a".repeat(63)
  tab = open_saved(with_rival_moves("{label}.{label}"), "/checklists/2")
  print(tab)
  expect tab.has_text(css(".clash"), "Main PACS is also being moved to")
  expect not tab.overflows_horizontally(css("html, .clash"))
}

test "a move is held while its address is taken, and says by whom on screen, in the sheet and on paper" {
  set_time_limit(120s)
  tab = open_tab("/devices")
  plan_to_move(tab, "Main PACS", "10.10.0.9")
  go_to_device(tab, "Legacy PACS")
  tab.click("Put back in service")
  tab.visit("/checklists/1")
  expect tab.count(css(".outcome button")) == 0

  reason = "Legacy PACS is in service at that host and port, and two devices can’t share them."
  own_edit = css("section:first-of-type li:first-child :is(.subject, .detail > p, .outcome)")
  shown: List<Text> = ["Main PACS", "Change its own settings", reason, "On hold"]
  expect tab.texts(own_edit) == shown
  tab.click("Download as CSV")
  expect tab.downloads()[0].text().lines().filter(line => line.contains("Legacy PACS")) == [
    `Data Centre,Main PACS,Change its own settings,PACS_MAIN,10.10.0.9,104,"On hold. `
      + reason
      + `"`,
  ]
  print(tab)
  expect tab.texts(own_edit) == shown
  expect not tab.overflows_horizontally(css("html"))

  tab.set_printing(false)
  go_to_device(tab, "Legacy PACS")
  tab.click("Retire")
  tab.click("Retire device")
  tab.visit("/checklists/1")
  expect tab.texts(own_edit) == ["Main PACS", "Change its own settings", "Confirm"]
}
