// The proof that a checklist can't get stuck. Most of it shows that a successor takes over every
// path, so that the old device can be retired. None of this runs.
import ./devices { Device, DeviceId, ImageType, is_free_for, is_in_service }
import ./feeds { Feed, is_scanner, without }
import ./holds { leaves_unknown_entry }
import ./mending { could_be_archived, could_be_route, could_carry, strands_nothing }
import ./network { Step, cuts_off_nothing, is_applied }
import ./plans { Plan, has_none_left, is_confirmable, is_due, is_left }
import ./replacement { has_taken_over, is_introduced }
import ./routes { Route, can_reach_archive, carries, is_route }

// While an open plan has edits left, one of them can be confirmed. Each that's confirmed leaves the
// checklist and adds none (see `Register.confirm`), so the work comes to an end.
pub proof fn never_gets_stuck(devices: [Device], plan: Plan) {
  require plan.state == :open and is_in_service(devices, plan.survivor())
  require every step: Step {
    not (is_left(devices, plan, step) and leaves_unknown_entry(devices, step))
  }

  require match plan.goal {
    :move(settings) => devices[plan.device].profile.settings == settings
      or is_free_for(devices, plan.device, settings)
    :replace(successor) => is_fit(devices, plan.device, successor)
  }

  claim has_none_left(devices, plan) or any step: Step { is_confirmable(devices, plan, step) }

  if plan.goal is :replace(successor)
      and is_due(devices, plan, Step { device: plan.device, change: :retire }) {
    frees_outgoing(devices, without(devices, plan.device), plan.device, successor)
    strands_no_feed(devices, without(devices, plan.device), plan.device, successor)
  }
}

// The successor is in service, is of the same kind, and handles all that the outgoing device does.
spec fn is_fit(devices: [Device], outgoing: DeviceId, successor: DeviceId) -> Bool {
  0 <= outgoing < devices.size
    and successor != outgoing
    and is_in_service(devices, successor)
    and devices[successor].profile.kind == devices[outgoing].profile.kind
    and every image in devices[outgoing].profile.image_types {
      devices[successor].profile.image_types.has(image)
    }
}

// Once a fit successor has been introduced, the outgoing device is nobody's only path.
proof fn frees_outgoing(
  before: [Device],
  after: [Device],
  outgoing: DeviceId,
  successor: DeviceId,
) {
  require is_handed_over(before, after, outgoing, successor)
  claim cuts_off_nothing(before, after)

  prove every image: ImageType {
    every from: DeviceId {
      every route: Route {
        if is_route(before, route, from, image) {
          can_reach_archive(after, heir(from, outgoing, successor), image)
        }
      }
    }
  } by {
    reroutes(before, after, outgoing, successor, route, from, image)
    reaches_by(after, rerouted(route, outgoing, successor), heir(from, outgoing, successor), image)
  }
}

spec fn is_handed_over(
  before: [Device],
  after: [Device],
  outgoing: DeviceId,
  successor: DeviceId,
) -> Bool {
  is_fit(before, outgoing, successor)
    and is_introduced(before, outgoing, successor)
    and is_applied(before, after, Step { device: outgoing, change: :retire })
}

spec fn heir(id: DeviceId, outgoing: DeviceId, successor: DeviceId) -> DeviceId {
  if id == outgoing { successor } else { id }
}

// The route with the successor in the outgoing device's place, and no hop from it to itself.
spec fn rerouted(route: [DeviceId], outgoing: DeviceId, successor: DeviceId) -> [DeviceId] {
  decreases route.size
  claim result.size <= route.size

  if route.size == 0 { return [] }
  (first, rest) = (heir(route[0], outgoing, successor), rerouted(route[1..], outgoing, successor))
  if rest.first() == first { rest } else { [first] + rest }
}

proof fn reroutes(
  before: [Device],
  after: [Device],
  outgoing: DeviceId,
  successor: DeviceId,
  route: [DeviceId],
  from: DeviceId,
  image: ImageType,
) {
  require is_handed_over(before, after, outgoing, successor)
    and is_route(before, route, from, image)
  claim is_route(
    after,
    rerouted(route, outgoing, successor),
    heir(from, outgoing, successor),
    image,
  )

  if route.size > 1 {
    next = route[1]
    reroutes(before, after, outgoing, successor, route[1..], next, image)
    has_taken_over(before, outgoing, successor, from)
    has_taken_over(before, outgoing, successor, next)
    (sender, receiver) = (heir(from, outgoing, successor), heir(next, outgoing, successor))
    prove sender == receiver or carries(after, sender, receiver, image)
  }
}

proof fn reaches_by(devices: [Device], route: Route, from: DeviceId, image: ImageType) {
  require is_route(devices, route, from, image)
  claim can_reach_archive(devices, from, image)
}

// The same goes for the paths that need mending, since every peer is introduced to the successor.
proof fn strands_no_feed(
  before: [Device],
  after: [Device],
  outgoing: DeviceId,
  successor: DeviceId,
) {
  require is_handed_over(before, after, outgoing, successor)
  claim strands_nothing(before, after)

  prove every feed: Feed {
    every route: Route {
      if is_scanner(after, feed.scanner)
          and could_be_route(before, route, feed.scanner, feed.image) {
        could_be_archived(after, feed)
      }
    }
  } by {
    reroutes_unmended(before, after, outgoing, successor, route, feed.scanner, feed.image)
  }
}

proof fn reroutes_unmended(
  before: [Device],
  after: [Device],
  outgoing: DeviceId,
  successor: DeviceId,
  route: [DeviceId],
  from: DeviceId,
  image: ImageType,
) {
  require is_handed_over(before, after, outgoing, successor)
    and could_be_route(before, route, from, image)
  claim could_be_route(
    after,
    rerouted(route, outgoing, successor),
    heir(from, outgoing, successor),
    image,
  )

  if route.size > 1 {
    next = route[1]
    reroutes_unmended(before, after, outgoing, successor, route[1..], next, image)
    has_taken_over(before, outgoing, successor, from)
    has_taken_over(before, outgoing, successor, next)
    (sender, receiver) = (heir(from, outgoing, successor), heir(next, outgoing, successor))
    prove sender == receiver or could_carry(after, sender, receiver, image)
  }
}
