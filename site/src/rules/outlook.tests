import ./fixtures { both_feeds, network_of, plan_to, settings_with, two_sites }
import ./network { Step }

test "a replacement's outlook shows a missing image type before any work is done" {
  var devices = two_sites()
  expect outlook(devices, plan_to(:replace(2))) == :smooth
  devices[2].profile.image_types = [:ct]
  expect outlook(devices, plan_to(:replace(2)))
    == :blocked(Reliance { working: [both_feeds[1]], to_mend: [] })
  devices[2].is_retired = true
  expect outlook(devices, plan_to(:replace(2))) == :survivor_retired
}

test "a move's outlook names who it will cut off, and then who it has" {
  plan = plan_to(:move(settings_with(999)))
  var network = network_of(two_sites())
  expect outlook(network.devices, plan) == :will_interrupt(both_feeds)
  network.apply(Step { device: 1, change: :readdress(settings_with(999)) })
  expect outlook(network.devices, plan) == :will_restore(both_feeds)
  network.apply(remaining_steps(network.devices, plan)[0])
  expect outlook(network.devices, plan) == :done
}

test "an unknown entry that holds a checklist up hides no other warning" {
  var devices = two_sites()
  devices[0].unknown_entries.add(devices[1].profile.settings)
  expect outlook(devices, plan_to(:replace(2))) == :held_by_unknown_entry
  expect outlook(devices, plan_to(:move(settings_with(999)))) == :will_interrupt(both_feeds)
  devices[2].profile.image_types = [:ct]
  expect outlook(devices, plan_to(:replace(2))) is :blocked(_)
}
