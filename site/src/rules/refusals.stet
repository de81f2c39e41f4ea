// Every reason for which the register refuses a change.
import ./devices { DeviceId }
import ./holds { Hold }
import ./loops { Way }
import ./plans { Plan }

pub type Refusal =
  | not_in_service(DeviceId)
  | unknown_peer
  | held(Hold)
  | import_takes_only_path
  | awaits_takeover(Plan)
  | changed_elsewhere
  // The rest are about starting a checklist, or going on with one.
  | busy(DeviceId)
  | unfit_successor
  | would_loop(from: DeviceId, via: Way, to: DeviceId)
  | address_planned(Plan)
  | goes_nowhere
  | not_open
  | not_ready
