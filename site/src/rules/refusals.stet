// Every reason for which the register refuses a change.
import ./devices { DeviceId }
import ./loops { Way }
import ./plans { Plan }
import ./reliance { Reliance }

pub type Refusal =
  | not_in_service(DeviceId)
  | unknown_peer
  | only_path(Reliance)
  | import_takes_only_path
  | unknown_entries(DeviceId, by: List<DeviceId>)
  | address_taken(DeviceId)
  | awaits_takeover(Plan)
  | changed_elsewhere
  // The rest are about starting a checklist, or going on with one.
  | busy(DeviceId)
  | unfit_successor
  | would_loop(from: DeviceId, via: Way, to: DeviceId)
  | address_planned(Plan)
  | goes_nowhere
  | not_open
  | not_ready
