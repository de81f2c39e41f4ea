// Whether the address that a plan ends at is still its own. It's free when the plan starts, but the
// register records what's so, and nothing stops another device from taking it.
import ./devices { Device, DeviceId, is_in_service, occupant }
import ./plans { Plan }
import ./settings { Settings }

// The other device, which either has that host and port now, or is being moved to them.
pub type Clash = in_service(DeviceId) | planned(DeviceId)

// The settings that the device which carries on will have.
pub fn destination(devices: [Device], plan: Plan) -> Settings {
  claim match plan.goal {
    :move(settings) => result == settings
    :replace(successor) => result == devices[successor].profile.settings
  }

  if plan.goal is :move(settings) { settings } else { devices[plan.survivor()].profile.settings }
}

pub fn clash_of(devices: [Device], plans: [Plan], plan: Plan) -> Clash? {
  spec own = plan.survivor()
  spec wanted = destination(devices, plan)
  claim match result {
    some(:in_service(id)) => id != own and is_at_address(devices, id, wanted)
    some(:planned(id)) => id != own and any other in plans { is_moving_to(other, id, wanted) }
    none => every id: DeviceId {
      id == own
        or not (is_at_address(devices, id, wanted)
          or any other in plans { is_moving_to(other, id, wanted) })
    }
  }

  settings = destination(devices, plan)
  if occupant(devices, plan.survivor(), settings) is some(id) { return Clash.in_service(id) }

  for other in plans {
    if other.device != plan.survivor() and other.is_bound_for(settings) {
      return Clash.planned(other.device)
    }
  }

  none
}

spec fn is_at_address(devices: [Device], id: DeviceId, wanted: Settings) -> Bool {
  is_in_service(devices, id) and is_same_address(devices[id].profile.settings, wanted)
}

spec fn is_moving_to(plan: Plan, id: DeviceId, wanted: Settings) -> Bool {
  plan.state == :open
    and plan.device == id
    and plan.goal is :move(settings)
    and is_same_address(settings, wanted)
}

spec fn is_same_address(a: Settings, b: Settings) -> Bool { a.host == b.host and a.port == b.port }
