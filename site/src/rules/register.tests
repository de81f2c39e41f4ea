import json
import ./devices { Entry, ImageType, Kind }
import ./feeds { Feed, all_feeds, archived_feeds }
import ./fixtures { connected, network_of, settings_with }
import ./imports { Book }
import ./outlook { outlook }
import ./problems { find_problems, remedy }
import ./reliance { Reliance }

fn register_of(devices: [Device]) -> Register { Register(network_of(devices)) }

fn Register.steps(self, id: PlanId) -> List<Step> { remaining_steps(@network.devices, @plans[id]) }

fn Register.confirm_next(edit self, id: PlanId) {
  steps = @steps(id)
  step = steps.first_where(step => is_ready(step, steps)) else panic("there's a step left")
  @confirm(id, step, Clock.now())
}

// Scanners 0 and 1 send to archive 3. Scanner 2 and archive 4 aren't connected.
fn hospital() -> Register {
  register_of(connected([:scanner, :scanner, :scanner, :archive, :archive], [(0, 3), (1, 3)]))
}

test "a move lists the device and each one that has an entry for it" {
  var register = hospital()
  id = register.start_plan(3, :move(settings_with(999)), Clock.now())
  expect register.steps(id).map(step => step.device) == [0, 1, 3]
  expect register.network == hospital().network
}

test "after a move, each scanner comes back only once its own edit is confirmed" {
  var register = hospital()
  id = register.start_plan(3, :move(settings_with(999)), Clock.now())
  expect register.confirm(id, register.steps(id)[0], Clock.now()) fails Refusal.not_ready
  for feeds in [0, 2, 4] {
    register.confirm_next(id)
    expect archived_feeds(register.network.devices).size == feeds
  }

  register.close_plan(id)
  expect register.plans[id].state == :finished
}

test "a replacement connects, retires and tidies up, and no scanner is ever cut off" {
  var register = hospital()
  id = register.start_plan(3, :replace(4), Clock.now())
  expect register.steps(id).map(step => step.device) == [4, 0, 4, 1, 3, 0, 1]
  for _ in 0..7 {
    register.confirm_next(id)
    expect archived_feeds(register.network.devices).size == 4
  }

  expect register.steps(id).is_empty() and register.network.devices[3].is_retired
  expect find_problems(register.network.devices).is_empty()
}

test "a successor takes over a router's forwarding in both directions" {
  links = [(0, 1), (1, 2), (2, 3), (3, 4)]
  var register =
    register_of(connected([:scanner, :router, :router, :router, :archive, :router], links))
  id = register.start_plan(2, :replace(5), Clock.now())
  while not register.steps(id).is_empty() { register.confirm_next(id) }
  devices = register.network.devices
  expect archived_feeds(devices).size == 2
  expect devices[5].book.get(1)?.forwards == false and devices[3].book.get(5)?.forwards == false
}

test "the old archive stays while its successor lacks an image type" {
  var register = hospital()
  register.revise(4, Profile { ..register.network.devices[4].profile, image_types: [:ct] })
  id = register.start_plan(3, :replace(4), Clock.now())
  for _ in 0..4 { register.confirm_next(id) }
  expect register.confirm_next(id) fails Refusal.held(:only_path(Reliance {
    working: [Feed { scanner: 0, image: :mr }, Feed { scanner: 1, image: :mr }],
    to_mend: [],
    contingent: none,
  }))
}

test "a retirement that rules 3 and 9 both forbid is refused for 3 by hand, and 9 on a checklist" {
  var devices = connected([:scanner, :archive, :archive], [(0, 1)])
  devices[0].unknown_entries.add(devices[1].profile.settings)
  devices[2].profile.image_types = [:ct]
  var register = register_of(devices)
  id = register.start_plan(1, :replace(2), Clock.now())
  retirement = Step { device: 1, change: :retire }
  expect register.record(retirement) fails Refusal.held(:only_path(_))
  expect register.confirm(id, retirement, Clock.now()) fails Refusal.not_ready
  for _ in 0..2 { register.confirm_next(id) }
  expect register.confirm(id, retirement, Clock.now()) fails Refusal.held(:unknown_entries(1, [0]))
}

test "a scanner that's connected halfway through joins the checklist" {
  var register = hospital()
  id = register.start_plan(3, :replace(4), Clock.now())
  register.confirm_next(id)
  register.record(Step {
    device: 2,
    change: :write_entry(3, Entry { settings: settings_with(103) }),
  })

  expect register.steps(id).count(step => step.device == 2) == 2
}

test "a step can't be confirmed twice, or once its plan is canceled" {
  var register = hospital()
  id = register.start_plan(3, :replace(4), Clock.now())
  steps = register.steps(id)
  register.confirm(id, steps[0], Clock.now())
  expect register.confirm(id, steps[0], Clock.now()) fails Refusal.not_ready

  register.close_plan(id)
  expect register.plans[id].state == :canceled and register.network.devices[4].book.has(0)
  expect register.confirm(id, steps[1], Clock.now()) fails Refusal.not_open
}

test "a plan stops while its successor is retired" {
  var register = hospital()
  id = register.start_plan(3, :replace(4), Clock.now())
  register.record(Step { device: 4, change: :retire })
  expect register.confirm(id, register.steps(id)[1], Clock.now()) fails Refusal.held(
    :survivor_retired(4)
  )
}

test "a move that never took place isn't finished, though its device is retired and unlisted" {
  var register = hospital()
  id = register.start_plan(4, :move(settings_with(999)), Clock.now())
  register.record(Step { device: 4, change: :retire })
  register.close_plan(id)
  expect register.plans[id].state == :canceled
  expect register.close_plan(each(id, 1, -1)) fails Refusal.not_open
}

test "a successor is another device of the same kind that's in no open plan" {
  var register = hospital()
  expect register.start_plan(3, :replace(each(3, 2)), Clock.now()) fails Refusal.unfit_successor
  _ = register.start_plan(4, :move(settings_with(999)), Clock.now())
  expect register.start_plan(3, :replace(4), Clock.now()) fails Refusal.busy(4)
}

test "a register reads back as it was saved" {
  var register = hospital()
  register.confirm_next(register.start_plan(3, :replace(4), Clock.now()))
  expect json.decode<Register>(json.encode(register)) == register
}

test "a plan has to end at a new address that's free" {
  var register = hospital()
  expect register.start_plan(3, :move(settings_with(103)), Clock.now()) fails Refusal.goes_nowhere
  taken = settings_with(100)
  expect register.start_plan(3, :move(taken), Clock.now()) fails Refusal.held(:address_taken(0))
  register.record(Step { device: 4, change: :readdress(settings_with(103)) })
  expect register.start_plan(3, :replace(4), Clock.now()) fails Refusal.held(:address_taken(3))
}

// A slow, plain reading of SPEC.md, which shares no code with the rules.
fn model_reaches(devices: [Device], at: DeviceId, image: ImageType, hops_left: Int) -> Bool {
  here = devices[at]
  if here.is_retired or not here.profile.image_types.has(image) { return false }
  if here.profile.kind == :archive { return true }

  hops_left > 0 and here.book.any((next, entry) => {
    there = devices[next]
    agree = entry.settings == there.profile.settings
      and there.book.get(at)?.settings == here.profile.settings
    goes_on = there.profile.kind == :archive
      or (there.profile.kind == :router and (here.profile.kind == :scanner or entry.forwards))
    agree and goes_on and model_reaches(devices, next, image, hops_left - 1)
  })
}

fn model_feeds(devices: [Device]) -> Set<Feed> {
  var feeds = Set<Feed>()
  for scanner, device in devices {
    for image in device.profile.image_types {
      if device.profile.kind == :scanner and model_reaches(devices, scanner, image, 4) {
        feeds.add(Feed { scanner, image })
      }
    }
  }

  feeds
}

// Makes the fix that Problems suggests for each stale or one-sided entry.
fn model_mended(devices: [Device]) -> List<Device> {
  var fixed: List<Device> = copy devices
  for problem in find_problems(devices) {
    if problem.trouble is :stale | :one_sided
        and remedy(devices, problem)?.change is some(:write_entry(peer, entry)) {
      fixed[problem.device].book[peer] = entry
    }
  }

  fixed
}

fn model_cut_off(take devices: List<Device>, id: DeviceId) -> Set<Feed> {
  before = model_feeds(devices)
  devices[id].is_retired = true
  after = model_feeds(devices)
  var lost = Set<Feed>()
  for feed in before {
    if feed.scanner != id and not after.has(feed) { lost.add(feed) }
  }

  lost
}

fn model_unknown_entry_owners(devices: [Device], id: DeviceId) -> List<DeviceId> {
  var owners = List<DeviceId>()
  for other, device in devices {
    for entry in device.unknown_entries {
      if other != id and not device.is_retired and entry == devices[id].profile.settings {
        owners.push(other)
      }
    }
  }

  owners
}

type Pick = Int where 0 <= it <= 6

type Event =
  | list(Pick, Pick, forwards: Bool)
  | mistype(Pick, Pick)
  | unlist(Pick, Pick)
  | import_unknown(Pick, Pick)
  | drop_mr(Pick)
  | retire(Pick)
  | reinstate(Pick)
  | plan_move(Pick)
  | plan_replacement(Pick)
  | confirm(plan: Pick, step: Pick)

const twins: List<DeviceId> = [1, 0, 3, 4, 2, 6, 5]

fn meshed() -> Register {
  kinds: List<Kind> = [:scanner, :scanner, :router, :router, :router, :archive, :archive]
  register_of(connected(kinds, [(0, 2), (1, 3), (1, 6), (2, 3), (3, 5)]))
}

fn Register.undergo(edit self, event: Event) {
  devices = copy @network.devices
  match event {
    :list(device, peer, forwards) => @record(Step {
      device,
      change: :write_entry(peer, Entry { settings: devices[peer].profile.settings, forwards }),
    })
    :mistype(device, peer) => @record(Step {
      device,
      change: :write_entry(peer, Entry {
        settings: settings_with(999),
        forwards: devices[device].forwards_to(peer),
      }),
    })
    :unlist(device, peer) => @record(Step { device, change: :erase_entry(peer) })
    :import_unknown(device, peer) => {
      var book = Book { entries: devices[device].book }
      book.unknown_entries.add(devices[peer].profile.settings)
      @take_in(Import { books: Map.of_pairs([(device, book)]) })
    }
    :drop_mr(id) => @revise(id, Profile { ..devices[id].profile, image_types: [:ct] })
    :retire(device) => @record(Step { device, change: :retire })
    :reinstate(id) => @reinstate(id)
    :plan_move(id) => _ = @start_plan(id, :move(settings_with(200 + id)), Clock.now())
    :plan_replacement(id) => _ = @start_plan(id, :replace(twins[id]), Clock.now())
    :confirm(plan, step) => {
      id = plan % max(@plans.size, 1)
      steps = if @plans.is_empty() { return } else { @steps(id) }
      if not steps.is_empty() { @confirm(id, steps[step % steps.size], Clock.now()) }
    }
  }
}

test "whatever happens, paths and retirements agree with a plain model" (events: List<Event>) {
  var register = meshed()
  for event in events {
    devices = copy register.network.devices
    is_accepted = {
      register.undergo(event)
      true
    } catch _ {
      false
    }

    expect archived_feeds(register.network.devices) == model_feeds(register.network.devices)

    if event is :retire(id) and not devices[id].is_retired {
      expect is_accepted
        == (model_cut_off(devices, id).is_empty()
          and model_cut_off(model_mended(devices), id).is_empty()
          and model_unknown_entry_owners(devices, id).is_empty())
    }
  }
}

test "checklists that overlap can all be finished, and leave nothing stale" (events: List<Event>) {
  var register = meshed()
  for event in events {
    if event is :plan_move(_) | :plan_replacement(_) | :confirm(_, _) {
      register.undergo(event) catch _ {}
    }
  }

  // A step may be refused for now, as a retirement is while it's someone's only path.
  for _ in 0..100 {
    for id in 0..register.plans.size {
      if not register.steps(id).is_empty() {
        register.confirm_next(id) catch _ {}
      }
    }
  }

  for id in 0..register.plans.size { expect register.steps(id).is_empty() }
  expect find_problems(register.network.devices).is_empty()
  expect archived_feeds(register.network.devices) == Set.of(all_feeds(register.network.devices))
}

// Confirms edits until none is accepted, and returns the feeds that were lost at any point.
fn Register.work_through(edit self, id: PlanId) -> Set<Feed> {
  var lost = Set<Feed>()
  while not @steps(id).is_empty() {
    before = model_feeds(@network.devices)
    @confirm_next(id) catch _ { break }
    after = model_feeds(@network.devices)
    for feed in before {
      if not after.has(feed) and not @network.devices[feed.scanner].is_retired { lost.add(feed) }
    }
  }

  lost
}

test "a checklist's forecast is what happens when it's followed" (
  events: List<Event>,
  device: Pick,
  is_move: Bool,
) {
  var register = meshed()
  for event in events
      + [if is_move { Event.plan_move(device) } else { :plan_replacement(device) }] {
    register.undergo(event) catch _ {}
  }

  for id, plan in copy register.plans {
    // The forecast is for once any unknown entries that hold it up have been removed.
    var trial = copy register, untended = copy register
    for owner in model_unknown_entry_owners(register.network.devices, plan.device) {
      trial.erase_unknown(owner, register.network.devices[plan.device].profile.settings)
    }

    _ = untended.work_through(id)
    is_held = not untended.steps(id).is_empty()
    lost = trial.work_through(id)
    (before, after) = (model_feeds(register.network.devices), model_feeds(trial.network.devices))
    gained = Set.of(
      all_feeds(register.network.devices).filter(feed => after.has(feed) and not before.has(feed))
    )
    is_finished = trial.steps(id).is_empty()
    match outlook(register.network.devices, plan) {
      :done => expect register.steps(id).is_empty()
      :smooth => expect is_finished and lost.is_empty() and gained.is_empty() and not is_held
      :held_by_unknown_entry =>
        expect is_finished and lost.is_empty() and gained.is_empty() and is_held
      :survivor_retired => expect register.network.devices[plan.survivor()].is_retired
      :blocked(reliance) => expect trial.confirm_next(id) fails Refusal.held(:only_path(reliance))
      :will_interrupt(feeds) => expect is_finished and lost == Set.of(feeds)
      :will_restore(feeds) => expect is_finished and lost.is_empty() and gained == Set.of(feeds)
    }

    // Whatever was cut off along the way is back by the end.
    expect lost.all(feed => after.has(feed))
  }
}

test "of the entries about a router that's being replaced, just those that forward have to stay" {
  kinds: List<Kind> = [:scanner, :router, :router, :router, :archive, :router]
  var register = register_of(connected(kinds, [(0, 2), (1, 2), (2, 3), (2, 4)]))
  id = register.start_plan(2, :replace(5), Clock.now())
  for (device, peer) in [(0, 2), (2, 0), (2, 1), (3, 2), (2, 4), (4, 2)] {
    register.record(Step { device, change: :erase_entry(peer) })
  }

  (owner, other) = each((1, 2), (2, 3))
  removal = Step { device: owner, change: :erase_entry(other) }
  plan = copy register.plans[id]
  expect register.record(removal) fails Refusal.awaits_takeover(plan)
  register.close_plan(id)
  register.record(removal)
}

type Tidying = remove(entry: Pick) | confirm(step: Pick) | retire

// Router 1 forwards to router 2, and that to router 3. The scanner also reaches the archive
// directly, so router 2 can be retired early.
test "however the old router's entries are tidied away, its successor forwards as it did" (
  work: List<Tidying>,
) {
  kinds: List<Kind> = [:scanner, :router, :router, :router, :archive, :router]
  var register = register_of(connected(kinds, [(0, 1), (1, 2), (2, 3), (3, 4), (0, 4)]))
  id = register.start_plan(2, :replace(5), Clock.now())
  for job in work {
    steps = register.steps(id)
    {
      match job {
        :remove(at) => {
          (device, peer) = [(1, 2), (2, 1), (2, 3), (3, 2)][at % 4]
          register.record(Step { device, change: :erase_entry(peer) })
        }
        :confirm(at) => if steps.get(at) is some(step) { register.confirm(id, step, Clock.now()) }
        :retire => register.record(Step { device: 2, change: :retire })
      }
    } catch _ {}
  }

  while not register.steps(id).is_empty() { register.confirm_next(id) }
  expect register.network.devices[1].forwards_to(5) and register.network.devices[5].forwards_to(3)
}
