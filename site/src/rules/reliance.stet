// The feeds that stand in the way of a retirement under rule 3, and what to say of their paths.
import ./devices { Device, DeviceId }
import ./feeds { Feed, is_archived, is_cut_off, relying_on, without }
import ./mending { archives_what_could_be, could_be_archived, is_stranded, mended, strands_nothing }
import ./network { cuts_off_nothing }

// The feeds that would lose their last working path, and the others that would lose the last one
// that could be mended. They may have been found in a network that doesn't exist yet, as in a
// rehearsal, so there are no words or views for them.
pub data Losses { cut_off: List<Feed> = [], stranded: List<Feed> = [] }

pub fn Losses.feeds(self) -> List<Feed> { @cut_off + @stranded }

pub fn Losses.is_empty(self) -> Bool { @cut_off.is_empty() and @stranded.is_empty() }

// What retiring one device would lose.
pub fn losses_without(devices: [Device], id: DeviceId) -> Losses {
  spec rest = without(devices, id)
  claim every feed: Feed { result.cut_off.has(feed) == is_cut_off(devices, rest, feed) }
  claim every feed: Feed {
    result.stranded.has(feed)
      == (is_stranded(devices, rest, feed) and not is_cut_off(devices, rest, feed))
  }

  claim result.is_empty() == (cuts_off_nothing(devices, rest) and strands_nothing(devices, rest))

  cut_off = relying_on(devices, id)
  trial = mended(devices)
  proof archives_what_could_be(trial, devices)
  proof archives_what_could_be(without(trial, id), rest)
  stranded = relying_on(trial, id).filter(feed => not cut_off.has(feed))
  prove cut_off.is_empty() or is_cut_off(devices, rest, cut_off[0])
  prove stranded.is_empty() or is_stranded(devices, rest, stranded[0])
  Losses { cut_off, stranded }
}

// What people are told: those feeds, by the state of their paths in the register as it stands.
pub data Reliance { working: List<Feed>, to_mend: List<Feed>, contingent: Contingent? = none }

// Feeds whose path is there only once some other changes have been made.
pub data Contingent { feeds: List<Feed>, depends_on: OtherChanges }

pub type OtherChanges = of_sheet | of_checklist

pub fn Reliance.is_empty(self) -> Bool {
  @working.is_empty() and @to_mend.is_empty() and @contingent is none
}

// Nobody is told that images are being archived which aren't, or that mending would do it when it
// wouldn't.
pub spec fn is_true_now(devices: [Device], reliance: Reliance) -> Bool {
  (every feed in reliance.working { is_archived(devices, feed) })
    and every feed in reliance.to_mend { could_be_archived(devices, feed) }
}

// What stands in the way of retiring a device now, with no other change.
pub fn reliance_on(devices: [Device], id: DeviceId) -> Reliance {
  spec rest = without(devices, id)
  claim is_true_now(devices, result) and result.contingent is none
  claim every feed: Feed { result.working.has(feed) == is_cut_off(devices, rest, feed) }
  claim every feed: Feed {
    result.to_mend.has(feed)
      == (is_stranded(devices, rest, feed) and not is_cut_off(devices, rest, feed))
  }

  claim result.is_empty() == (cuts_off_nothing(devices, rest) and strands_nothing(devices, rest))

  Losses { cut_off, stranded } = losses_without(devices, id)
  Reliance { working: cut_off, to_mend: stranded }
}

// Sorts feeds that would be lost along with other changes by the state that their paths are in now.
pub fn by_present_state(
  feeds: [Feed],
  working: Set<Feed>,
  mendable: Set<Feed>,
  depends_on: OtherChanges,
) -> Reliance {
  claim every feed in result.working { working.has(feed) }
  claim every feed in result.to_mend { mendable.has(feed) }

  broken = feeds.filter(feed => not working.has(feed))
  others = broken.filter(feed => not mendable.has(feed))
  Reliance {
    working: feeds.filter(feed => working.has(feed)),
    to_mend: broken.filter(feed => mendable.has(feed)),
    contingent: if others.is_empty() { none } else { Contingent { feeds: others, depends_on } },
  }
}
