// What someone was looking at when they decided on a change. Another tab may have changed it since,
// or may have given its number to some other device or checklist.
import ./devices { DeviceId, Entry, Profile }
import ./plans { Plan, is_done }
import ./register { PlanId, Register }

pub type Premise =
  | device(DeviceId, Profile?)
  | entry(owner: DeviceId, peer: DeviceId, entry: Entry?)
  | plan(PlanId, as_started: Plan?)
  | done(PlanId, is_done: Bool)

pub fn Premise.holds_in(self, register: Register) -> Bool {
  self == match self {
    :device(id, _) => of_device(register, id)
    :entry(owner, peer, _) => of_entry(register, owner, peer)
    :plan(id, _) => of_plan(register, id)
    :done(id, _) => of_being_done(register, id)
  }
}

pub fn of_device(register: Register, id: DeviceId) -> Premise {
  :device(id, register.network.devices.get(id)?.profile)
}

fn of_entry(register: Register, owner: DeviceId, peer: DeviceId) -> Premise {
  :entry(owner, peer, register.network.devices.get(owner)?.book.get(peer))
}

// What writing or erasing an entry rests on: the two devices, and what the entry says.
pub fn of_link(register: Register, owner: DeviceId, peer: DeviceId) -> List<Premise> {
  [of_device(register, owner), of_device(register, peer), of_entry(register, owner, peer)]
}

// This leaves out the plan's progress, so that two tabs can work through it together.
pub fn of_plan(register: Register, id: PlanId) -> Premise {
  plan = register.plans.get(id) else return :plan(id, none)
  :plan(id, Plan { ..plan, confirmed: [], state: :open })
}

// Closing a plan that isn't done cancels it.
pub fn of_being_done(register: Register, id: PlanId) -> Premise {
  :done(id, register.plans.get(id) is some(plan) and is_done(register.network.devices, plan))
}
