import ./fixtures { both_feeds, connected, network_of, settings_with }
import ./plans { Goal }

// Scanner 0 sends to archive 1, which is at another site. Archive 2 is beside it, unconnected.
fn two_sites() -> List<Device> {
  var devices = connected([:scanner, :archive, :archive], [(0, 1)])
  for id in 1..=2 { devices[id].profile.site = "South" }

  devices
}

fn plan_to(goal: Goal) -> Plan { Plan { device: 1, goal, started: Clock.now() } }

test "each edit is listed at its own device's site, and later stages wait" {
  sites = checklist_of(two_sites(), plan_to(:replace(2)))
  expect sites.map(it => it.site) == ["North", "South"]
  expect sites[0].items.map(it => (it.step.device, it.progress)) == [(0, :ready), (0, :waiting)]
  expect sites[1].items.map(it => (it.step.device, it.progress)) == [(2, :ready), (1, :waiting)]
}

test "a replacement's outlook shows a missing image type before any work is done" {
  var devices = two_sites()
  expect outlook(network_of(devices), plan_to(:replace(2))) == :smooth
  devices[2].profile.image_types = [:ct]
  expect outlook(network_of(devices), plan_to(:replace(2)))
    == :blocked(Reliance { working: [both_feeds[1]], to_mend: [] })
  devices[2].is_retired = true
  expect outlook(network_of(devices), plan_to(:replace(2))) == :stalled
}

test "a move's outlook names who it will cut off, and then who it has" {
  plan = plan_to(:move(settings_with(999)))
  var network = network_of(two_sites())
  expect outlook(network, plan) == :will_interrupt(both_feeds)
  network.apply(Step { device: 1, change: :readdress(settings_with(999)) })
  expect outlook(network, plan) == :will_restore(both_feeds)
  network.apply(remaining_steps(network.devices, plan)[0])
  expect outlook(network, plan) == :done
}

test "an unknown entry holds a retirement before its turn, and hides no other warning" {
  var devices = two_sites()
  devices[0].unknown_entries.add(devices[1].profile.settings)
  expect items_of(devices, plan_to(:replace(2))).map(it => it.progress)
    == [:ready, :ready, :on_hold, :waiting]
  expect outlook(network_of(devices), plan_to(:replace(2))) == :held
  expect outlook(network_of(devices), plan_to(:move(settings_with(999))))
    == :will_interrupt(both_feeds)
  devices[2].profile.image_types = [:ct]
  expect outlook(network_of(devices), plan_to(:replace(2))) is :blocked(_)
}
