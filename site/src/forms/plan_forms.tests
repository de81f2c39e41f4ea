import test_tabs { BrowserTab, css, open_tab, role }
import ../helpers {
  confirm_all, confirm_first, follow_links, go_to_device, is_announced, open_device, open_saved,
  plan_to_move, plan_to_replace, progress, type_settings, with_rival_moves,
}
import ../rules/fixtures { connected, network_of }
import ../rules/register { Register }

with test_tabs

fn plan_to_move_the_gateway() -> BrowserTab {
  tab = open_tab("/devices")
  plan_to_move(tab, "Harbour Gateway", "10.40.0.5")
  tab
}

test "a move lists every device that has the old address, and changes nothing yet" {
  tab = plan_to_move_the_gateway()
  expect tab.texts(css("h1")) == ["Move Harbour Gateway to HBR_GATEWAY at 10.40.0.5:11112"]
  expect tab.texts(css(".subject"))
    == ["Harbour Gateway", "Harbour X-ray", "Harbour Ultrasound", "Screening Van", "Brigid Router"]
  expect tab.texts(css(".tally")) == ["0 of 4", "0 of 1"]
  expect tab.texts(css(".outlook a")) == ["Harbour X-ray", "Screening Van"]
  expect tab.count(css(".outcome button")) == 1

  go_to_device(tab, "Harbour Gateway")
  expect tab.texts(css(".facts .mono")) == ["HBR_GATEWAY", "gw.harbour.example", "11112"]
  expect not tab.is_visible(role(:button, "Move")) and progress(tab) == ["0 of 5 edits confirmed"]
}

test "scanners are cut off by a move, and come back as their edits are confirmed" {
  tab = plan_to_move_the_gateway()
  confirm_first(tab)
  expect is_announced(tab, "That cuts off Harbour X-ray (X-ray) and Screening Van (Mammography).")
  expect tab.texts(css("section:last-of-type dd"))
    == ["HBR_GATEWAY gw.harbour.example:11112", "HBR_GATEWAY 10.40.0.5:11112"]
  tab.click("Confirm: Recorded the entry for Harbour Gateway on Brigid Router")
  tab.click("Confirm: Recorded the entry for Harbour Gateway on Screening Van")
  expect tab.texts(css(".outlook a")) == ["Harbour X-ray"]

  confirm_all(tab)
  go_to_device(tab, "Harbour X-ray")
  expect tab.is_visible("Reaches archive")
}

test "a move to the same settings, or to another device's address, is refused" {
  tab = open_device("Main PACS")
  tab.click("Move")
  tab.click("Create checklist")
  expect tab.is_visible("Those are the settings that it has now.")
  tab.type("Host", "10.10.0.24")
  tab.click("Create checklist")
  expect tab.is_visible(
    "Breast Archive is in service at that host and port, and two devices can’t share them."
  )
}

test "a server can be replaced by one that's added on the way" {
  tab = open_device("Cardiology Archive")
  tab.click("Replace")
  tab.click("Create checklist")
  expect tab.is_visible("Choose one, or add a new archive.")
  tab.click("Add a new archive to the register")
  expect tab.value("Site") == "Riverside General" and tab.is_checked("Angiography")
  tab.type("Name", "Heart VNA")
  type_settings(tab, "HEART_VNA", "10.20.0.31", "104")
  tab.click("Save device")
  tab.click("Create checklist")
  expect tab.texts(css("h1")) == ["Replace Cardiology Archive with Heart VNA"]
  expect tab.texts(css(".subject")) == ["Cath Lab", "Heart VNA", "Cardiology Archive", "Cath Lab"]
}

test "a successor that lacks an image type is pointed out, and one that's busy is refused" {
  tab = open_device("Cardiology Archive")
  tab.click("Replace")
  tab.type("Successor", "Breast Archive")
  expect tab.is_visible("Breast Archive doesn’t handle Ultrasound, Angiography.")

  go_to_device(tab, "Harbour Gateway")
  tab.click("Replace")
  tab.type("Successor", "Brigid Router 2")
  tab.click("Create checklist")
  expect tab.is_visible("Brigid Router 2 is already in an open checklist.")
}

test "the newest checklist is listed first" {
  tab = plan_to_move_the_gateway()
  tab.visit("/checklists")
  expect progress(tab) == ["0 of 5 edits confirmed", "6 of 19 edits confirmed"]
}

test "two saved moves to one address warn of each other, and only the first can be confirmed" {
  tab = open_saved(with_rival_moves("10.10.0.50"), "/checklists/2")
  expect tab.texts(css(".clash")) == [
    "Main PACS is also being moved to 10.10.0.50:104, and two devices can’t share a host and port.",
  ]

  confirm_first(tab)
  tab.visit("/checklists/1")
  expect tab.texts(css(".clash")) == [
    "Breast Archive is in service at 10.10.0.50:104, and two devices can’t share a host and port.",
  ]
  expect tab.count(css(".outcome button")) == 0
}

type Rival = moving | moved | edited | reinstated

// The retired Legacy PACS is at 10.10.0.9:104.
test "however an address comes to be wanted twice, the warning lasts just as long as the clash" {
  set_time_limit(120s)
  tab = open_saved(with_rival_moves("10.10.0.9"), "/checklists/2")
  rival = each(Rival.all)
  if rival is :edited | :reinstated { cancel(tab) }
  match rival {
    :moving => {}
    :moved => confirm_first(tab)
    :edited => {
      go_to_device(tab, "Breast Archive")
      tab.click("Edit")
      tab.type("Host", "10.10.0.9")
      tab.click("Save device")
    }
    :reinstated => {
      go_to_device(tab, "Legacy PACS")
      tab.click("Put back in service")
    }
  }

  follow_links(tab, "/checklists", 1)
  expect tab.count(css(".clash")) == 1
  expect tab.count(css(".outcome button")) == Int(rival == :moving)
  if rival != :moving { tab.click("Undo") }
  if rival is :moving | :moved {
    follow_links(tab, "/checklists", 2)
    cancel(tab)
    follow_links(tab, "/checklists", 1)
  }

  expect tab.count(css(".clash")) == 0 and tab.count(css(".outcome button")) == 1
}

fn cancel(tab: BrowserTab) {
  tab.click("Cancel checklist")
  tab.click("Drop the rest")
}

test "a replacement warns when its successor is given the old device's address" {
  tab = open_device("Brigid Router 2")
  tab.click("Edit")
  tab.type("Host", "10.30.0.5")
  tab.click("Save device")
  tab.visit("/checklists/0")
  expect tab.count(css(".clash", showing: "Brigid Router is in service at 10.30.0.5:11112")) == 1
  expect tab.count(css(".outcome button")) > 0
}

test "a move to where another open move is going is refused, and names that checklist" {
  set_time_limit(120s)
  tab = open_tab("/devices")
  plan_to_move(tab, "Main PACS", "10.10.0.99")
  plan_to_move(tab, "Breast Archive", "10.10.0.99")
  expect tab.count(css("dialog .alert", showing: "Move Main PACS to PACS_MAIN at 10.10.0.99:104"))
    == 1

  port = each(105, 104)
  if port == 105 {
    tab.type("Port", "105")
    tab.click("Create checklist")
  } else {
    tab.visit("/checklists/1")
    cancel(tab)
    plan_to_move(tab, "Breast Archive", "10.10.0.99")
  }

  expect tab.texts(css("h1")) == ["Move Breast Archive to BREAST_VNA at 10.10.0.99:{port}"]
}

// A scanner sends to Router A, which forwards to B, and that to C. Each router has its own site.
fn open_three_routers() -> BrowserTab {
  links = [(0, 1), (1, 2), (2, 3), (3, 4)]
  var devices = connected([:scanner, :router, :router, :router, :archive], links)
  for at, letter in ["A", "B", "C"] {
    devices[at + 1].profile.name = "Router {letter}"
    devices[at + 1].profile.site = "Site {letter}"
  }

  open_saved(Register(network_of(devices)), "/devices")
}

test "a successor that would make a forwarding loop is refused, and the way round is named" {
  tab = open_three_routers()
  for (name, successor) in [("Router A", "Router C"), ("Router C", "Router A")] {
    plan_to_replace(tab, name, successor)
    expect tab.texts(css("dialog .alert")) == [
      "Router A forwards to Router C by way of Router B. If one replaced the other, images would go round for ever.",
    ]
  }

  plan_to_replace(tab, "Router A", "Router B")
  expect tab.texts(css("h1")) == ["Replace Router A with Router B"]
}

fn switch_forwarding(tab: BrowserTab, owner: Str, peer: Str) {
  go_to_device(tab, owner)
  tab.click("Edit the entry for {peer} on {owner}")
  tab.click("It forwards images to {peer}")
  tab.click("Save entry")
}

test "a loop can be recorded, and Problems lists each of its entries with no fix" {
  tab = open_three_routers()
  plan_to_replace(tab, "Router A", "Router B")
  cancel(tab)
  switch_forwarding(tab, "Router C", "Router B")
  expect tab.texts(css(".verdict .status")) == ["Working", "Working"]
  tab.visit("/problems")
  expect tab.texts(css("section :is(h2, .badge, .detail > p)")) == [
    "Site B",
    "Loop",
    "Router B forwards to Router C, and from there the forwarding leads back to Router B.",
    "Site C",
    "Loop",
    "Router C forwards to Router B, and from there the forwarding leads back to Router C.",
  ]
  expect tab.count(css(".tasks :is(button, dd)")) == 0

  (owner, peer) = each(("Router B", "Router C"), ("Router C", "Router B"))
  switch_forwarding(tab, owner, peer)
  tab.visit("/problems")
  expect tab.is_visible("Every recorded entry agrees with the device that it’s for.")
}
