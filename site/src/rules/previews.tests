import ./devices { Kind, Profile }
import ./fixtures { both_feeds, connected, network_of, settings_with }
import ./imports { Book }
import ./plans { Goal }

// Scanner 0 sends through routers 1 and 2 to archive 3. Router 4 is spare, and archive 5 is
// retired.
fn hospital() -> Register {
  kinds: List<Kind> = [:scanner, :router, :router, :archive, :router, :archive]
  var devices = connected(kinds, [(0, 1), (1, 2), (2, 3)])
  devices[0].unknown_entries.add(settings_with(900))
  devices[5].is_retired = true
  Register(network_of(devices))
}

fn with_book(id: DeviceId, book: Book) -> Import { Import { books: Map.of_pairs([(id, book)]) } }

fn with_states(pairs: [(DeviceId, Bool)]) -> Import { Import { is_retired: Map.of_pairs(pairs) } }

test "a preview has each entry that would come, change or go, and who would be cut off" {
  (right, stale) = (Entry { settings: settings_with(103) }, Entry { settings: settings_with(999) })
  entries = Map.of_pairs([(2, stale), (3, right)])
  var register = hospital()
  preview =
    Preview(register, with_book(1, Book { entries, unknown_entries: Set.of([stale.settings]) }))
  book = copy register.network.devices[1].book
  expect preview.alterations.all(it => it.device == 1)
  expect preview.alterations.map(it => it.difference) == [
    :entry(0, book.get(0), none),
    :entry(2, book.get(2), stale),
    :entry(3, none, right),
    :unknown_added(stale.settings),
  ]
  expect preview.lost == both_feeds

  preview.accept(edit register)
  expect register.network.devices[1].book == entries
}

test "no address book follows a device's new settings, and a new device may be retired" {
  var register = hospital()
  devices = copy register.network.devices
  moved = Profile { ..devices[3].profile, settings: settings_with(900) }
  newcomer = Details { profile: Profile { ..moved, name: "Old" }, is_retired: true }
  preview =
    Preview(register, Import { profiles: Map.of_pairs([(3, moved)]), newcomers: [newcomer] })
  (was, now) = (details_of(devices[3]), Details { profile: moved, is_retired: false })
  expect preview.alterations == [
    Alteration { device: 3, difference: :details(was, now) },
    Alteration { device: 6, difference: :new_device(newcomer) },
  ]

  preview.accept(edit register)
  expect register.network.devices[..3] == devices[..3] and register.network.devices[6].is_retired
}

test "a device that changes its state is listed once, along with its other values" {
  var register = hospital(), wanted = copy hospital().network.devices
  devices = copy wanted
  wanted[0].is_retired = true
  wanted[5].is_retired = false
  wanted[5].profile.notes = "Repaired"
  var sheet = with_states([(5, false), (1, false), (0, true)])
  sheet.profiles[5] = wanted[5].profile
  preview = Preview(register, sheet)
  expect preview.alterations == [0, 5].map(id => Alteration {
    device: id,
    difference: :details(details_of(devices[id]), details_of(wanted[id])),
  })

  preview.accept(edit register)
  expect register.network.devices == wanted
}

test "an import that retires a scanner's only path is refused whole" {
  var register = hospital()
  expect register.take_in(with_states([
    (4, true), (each(1, 2, 3), true),
  ])) fails Refusal.import_takes_only_path
  expect register == hospital()
}

test "a preview names just the open checklists that would have other edits" {
  var register = hospital()
  register.close_plan(register.start_plan(3, :move(settings_with(998)), Clock.now()))
  _ = register.start_plan(3, :move(settings_with(998)), Clock.now())
  _ = register.start_plan(1, :move(settings_with(999)), Clock.now())
  entries = Map.of_pairs([(3, Entry { settings: settings_with(103) })])
  preview = Preview(register, with_book(4, Book { entries }))
  expect preview.altered_plans == [1] and preview.after.plans == register.plans
}

test "a checklist goes on hold, or comes off it, with the device that's to carry on" {
  var register = hospital()
  (device, goal) = each((2, Goal.replace(4)), (4, Goal.move(settings_with(998))))
  register.close_plan(register.start_plan(device, goal, Clock.now()))
  _ = register.start_plan(device, goal, Clock.now())
  _ = register.start_plan(3, :move(settings_with(999)), Clock.now())
  out = Preview(register, with_states([(4, true)]))
  expect out.held_plans == [1] and out.resumed_plans.is_empty()

  back = Preview(out.after, with_states([(4, false)]))
  expect back.held_plans.is_empty() and back.resumed_plans == [1]
  for start in [register, out.after] {
    other = Preview(start, with_states([(0, true), (2, true)]))
    expect other.held_plans.is_empty() and other.resumed_plans.is_empty()
  }
}

test "a preview can't be accepted once the register has changed, even elsewhere" {
  var register = hospital()
  preview = Preview(register, with_book(0, Book {}))
  _ = register.start_plan(3, :move(settings_with(999)), Clock.now())
  changed = copy register
  expect preview.accept(edit register) fails Refusal.changed_elsewhere
  expect register == changed
}

test "no import changes a retired device, or drops forwarding that's yet to be taken over" {
  var register = hospital()
  expect register.take_in(with_book(5, Book {})) fails Refusal.changed_elsewhere
  var sheet = with_states([(5, true)])
  sheet.profiles[5] = Profile { ..register.network.devices[5].profile, notes: "Sold" }
  expect register.take_in(sheet) fails Refusal.changed_elsewhere
  _ = register.start_plan(2, :replace(4), Clock.now())
  expect register.take_in(with_book(1, Book {})) fails Refusal.awaits_takeover(_)
}
