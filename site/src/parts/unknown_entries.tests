import json
import test_tabs { BrowserTab, css, open_tab }
import ../helpers { changed_elsewhere, is_announced, open_saved, plan_to_replace }
import ../rules/fixtures { connected, network_of, settings_with }
import ../rules/register { Register }

with test_tabs

const remove_first = "Remove the entry AE at pacs:901 from Scanner 0"

// Scanner 0 sends to archive 1 and has two unknown entries. Archive 2 is spare.
fn with_unknown_entries() -> Register {
  var devices = connected([:scanner, :archive, :archive], [(0, 1)])
  devices[0].unknown_entries = Set.of([settings_with(901), settings_with(902)])
  Register(network_of(devices))
}

fn problem_count(tab: BrowserTab) -> List<Text> { tab.texts(css("a[href='/problems'] .count")) }

test "an unknown entry shows in its address book, and counts wherever problems do" {
  tab = open_saved(with_unknown_entries(), "/devices/0")
  expect tab.texts(css(".verdict .status")) == ["Working", "Unknown", "Unknown"]
  expect tab.texts(css("tbody .settings"))[2..] == ["AE pacs:901", "AE pacs:902"]
  tab.visit("/problems")
  expect tab.texts(css(".values dd")) == ["AE pacs:901", "AE pacs:902"]
  expect problem_count(tab) == ["2"] and tab.count(css(".empty")) == 0
  tab.visit("/")
  expect tab.texts(css(".figures strong")) == ["1 of 1", "2", "0"]
  tab.visit("/devices")
  expect tab.count(css("td", text: "Needs an edit")) == 1
}

test "an unknown entry can be removed from either place, and Undo brings it back" {
  tab = open_saved(with_unknown_entries(), each("/devices/0", "/problems"))
  tab.click(remove_first)
  tab.click("Not yet")
  expect problem_count(tab) == ["2"]
  tab.click(remove_first)
  tab.click("Yes, it’s done")
  expect problem_count(tab) == ["1"] and not tab.is_visible(remove_first)
  tab.click("Undo")
  expect problem_count(tab) == ["2"] and tab.is_visible(remove_first)
}

test "a retired device's unknown entries stay in its book, and aren't problems" {
  tab = open_saved(with_unknown_entries(), "/devices/0")
  tab.click("Retire")
  tab.click("Retire device")
  expect tab.texts(css(".verdict .status")) == ["Leftover", "Unknown", "Unknown"]
  expect not tab.is_visible(remove_first)
  tab.visit("/problems")
  expect tab.texts(css(".subject .badge")) == ["Leftover"]
}

test "an unknown entry that another tab has removed isn't removed again" {
  (first, second) = (open_saved(with_unknown_entries(), "/problems"), open_tab("/problems"))
  for tab in [first, second] { tab.click(remove_first) }
  for tab in [first, second] { tab.click("Yes, it’s done") }
  expect is_announced(second, changed_elsewhere) and problem_count(second) == ["1"]
}

test "an unknown entry carries no images and is on no checklist, whatever its settings" {
  var devices = connected([:scanner, :archive, :archive], [(0, 1)])
  devices[0].book.clear()
  devices[0].unknown_entries.add(devices[1].profile.settings)
  devices[1].unknown_entries.add(settings_with(901))
  tab = open_saved(Register(network_of(devices)), "/")
  expect tab.texts(css(".figures strong")) == ["0 of 1", "3", "0"]

  // The successor and the scanner are introduced at both ends, and the old archive is retired.
  plan_to_replace(tab, "Archive 1", "Archive 2")
  expect tab.texts(css(".progress")) == ["0 of 3 edits confirmed"]
}

test "a register that was saved before there were unknown entries still opens" {
  register = Register(network_of(connected([:scanner, :archive], [(0, 1)])))
  earlier = json.encode(register).replace(`"unknown_entries":[],`, "")
  expect not earlier.contains("unknown") and json.decode<Register>(earlier) == register
}
