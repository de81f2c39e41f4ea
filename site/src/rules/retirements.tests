import ./fixtures { both_feeds, connected, settings_with }

const nothing = Losses {}
const both_cut_off = Losses { cut_off: both_feeds }

fn retiring(take devices: List<Device>, ids: [DeviceId]) -> List<Device> {
  for id in ids { devices[id].is_retired = true }

  devices
}

fn chain() -> List<Device> { connected([:scanner, :router, :archive], [(0, 1), (1, 2)]) }

fn fork() -> List<Device> { connected([:scanner, :archive, :archive], [(0, 1), (0, 2)]) }

test "either of two archives can go, but not both at once" {
  expect losses_to_leavers(fork(), retiring(fork(), [each(1, 2)])) == nothing
  expect losses_to_leavers(fork(), retiring(fork(), [1, 2])) == both_cut_off
}

test "a path can go with its scanner, or with the image type that needed it" {
  expect losses_to_leavers(chain(), retiring(chain(), [0, 1, 2])) == nothing

  var before = fork()
  before[2].profile.image_types = [:ct]
  var after = retiring(before, [1])
  expect losses_to_leavers(before, after).cut_off == [both_feeds[1]]
  after[0].profile.image_types = [:ct]
  expect losses_to_leavers(before, after) == nothing
}

test "one archive can go as another comes back, if that one's entries are right" {
  var before = retiring(fork(), [2]), after = retiring(fork(), [1])
  expect losses_to_leavers(before, after) == nothing
  after[2].profile.settings = settings_with(999)
  expect losses_to_leavers(before, after) == both_cut_off
}

test "a path that only needs mending can't go" {
  var before = chain()
  before[1].profile.settings = settings_with(999)
  expect losses_to_leavers(before, retiring(before, [2])) == Losses { stranded: both_feeds }
}

test "breaking the only path in the same change doesn't free a device that's on it" {
  var after = retiring(chain(), [2])
  after[each(1, 2)].profile.image_types = [:pet]
  expect losses_to_leavers(chain(), after) == both_cut_off
}

test "an archive can't go while the same change breaks the other" {
  var after = retiring(fork(), [1])
  after[2].profile.settings = settings_with(999)
  expect losses_to_leavers(fork(), after) == both_cut_off
}

test "a scanner that comes back needs its path" {
  expect losses_to_leavers(retiring(chain(), [0]), retiring(chain(), [2])) == both_cut_off
}

test "an edit may cut a scanner off beside a retirement that has no part in it" {
  var before = fork()
  before[2].profile.image_types = [:pet]
  var after = retiring(fork(), [2])
  after[1].profile.settings = settings_with(999)
  expect cut_off(before, after) == both_feeds and losses_to_leavers(before, after) == nothing
}
