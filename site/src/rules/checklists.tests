import ./fixtures { plan_to, two_sites }

test "each edit is listed at its own device's site, and later stages wait" {
  sites = checklist_of(two_sites(), plan_to(:replace(2)))
  expect sites.map(it => it.site) == ["North", "South"]
  expect sites[0].items.map(it => (it.step.device, it.progress)) == [(0, :ready), (0, :waiting)]
  expect sites[1].items.map(it => (it.step.device, it.progress)) == [(2, :ready), (1, :waiting)]
}

test "an unknown entry holds a retirement before its turn" {
  var devices = two_sites()
  devices[0].unknown_entries.add(devices[1].profile.settings)
  expect items_of(devices, plan_to(:replace(2))).map(it => it.progress)
    == [:ready, :ready, :on_hold([:unknown_entries(1, [0])]), :waiting]
}

test "an edit is held by a retired successor, along with any hold of its own" {
  var devices = two_sites()
  devices[0].unknown_entries.add(devices[1].profile.settings)
  devices[2].is_retired = true
  items = items_of(devices, plan_to(:replace(2)))
  expect items[0].progress == :on_hold([:survivor_retired(2)])
  expect items[2].progress == :on_hold([:survivor_retired(2), :unknown_entries(1, [0])])
}
