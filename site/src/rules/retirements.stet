// What any change may retire under rules 3 and 9, even one that retires several devices and edits
// others.
import ./devices { Device, DeviceId, is_in_service }
import ./feeds { Feed, cut_off, is_cut_off }
import ./holds { Hold, unknown_entry_hold }
import ./mending { could_be_route, is_stranded, stranded, strands_nothing }
import ./network { cuts_off_nothing }
import ./positions { positions_in }
import ./reliance { Losses }
import ./routes { Route, is_route }
import ./unknown_entries { has_no_unknown_entry_for }

// Rule 3, as every change keeps it. A scanner that's cut off had a path whose devices are all still
// in service, so some other edit broke that. The same goes for a path that only needs mending.
pub spec fn no_retirement_takes_an_only_path(before: [Device], after: [Device]) -> Bool {
  (every feed: Feed {
    not is_cut_off(before, after, feed) or any route: Route {
      is_route(before, route, feed.scanner, feed.image) and is_standing(after, route)
    }
  })
    and every feed: Feed {
      not is_stranded(before, after, feed) or any route: Route {
        could_be_route(before, route, feed.scanner, feed.image) and is_standing(after, route)
      }
    }
}

spec fn is_standing(devices: [Device], route: [DeviceId]) -> Bool {
  every id in route { is_in_service(devices, id) }
}

// Rule 3, more strictly. A change that retires a device cuts no scanner off at all. An import
// needn't keep this, since its other rows may break a path.
pub spec fn no_cut_off_beside_a_retirement(before: [Device], after: [Device]) -> Bool {
  after.size >= before.size and every id in 0..before.size {
    if is_in_service(before, id) and not is_in_service(after, id) {
      cuts_off_nothing(before, after) and strands_nothing(before, after)
    }
  }
}

// Rule 9. No device that's left in service has a leaver's settings as an unknown entry.
pub spec fn no_retirement_leaves_an_unknown_entry(before: [Device], after: [Device]) -> Bool {
  every id, was in before {
    was.is_retired
      or is_in_service(after, id)
      or has_no_unknown_entry_for(after, id, was.profile.settings)
  }
}

fn is_leaving(before: [Device], after: [Device], id: DeviceId) -> Bool {
  is_in_service(before, id) and not is_in_service(after, id)
}

// It goes by the settings from before the change, or an edit to the leaver could get round rule 9.
pub fn unknown_entry_hold_on_leaver(before: [Device], after: [Device], id: DeviceId) -> Hold? {
  if not is_leaving(before, after, id) { return none }

  unknown_entry_hold(after, id, before[id].profile.settings)
}

// The devices as they'd be if the change did nothing but its retirements.
fn retirements_alone(before: [Device], after: [Device]) -> List<Device> {
  claim result.size == before.size
  claim every id, was in before {
    identical(result[id], Device {
      ..was,
      is_retired: was.is_retired or not is_in_service(after, id),
    })
  }

  List.filled_by(before.size, id => Device {
    ..before[id],
    is_retired: before[id].is_retired or is_leaving(before, after, id),
  })
}

// The devices as they'd be if it did all the rest. One that's leaving stays just as it was, or an
// edit to it could hide the path that it's on.
pub fn all_but_retirements(before: [Device], after: [Device]) -> List<Device> {
  claim result.size == after.size
  claim every id, now in after {
    identical(
      result[id],
      if now.is_retired and is_in_service(before, id) { before[id] } else { now },
    )
  }

  List.filled_by(after.size, id => if is_leaving(before, after, id) {
    before[id]
  } else {
    after[id]
  })
}

// The feed ends up with no working path, and the retirements take its last one if they come after
// the rest of the change, or if they come before it.
spec fn loses_working_path(before: [Device], after: [Device], feed: Feed) -> Bool {
  is_cut_off(all_but_retirements(before, after), after, feed)
    or (is_cut_off(before, retirements_alone(before, after), feed)
      and is_cut_off(before, after, feed))
}

spec fn loses_mendable_path(before: [Device], after: [Device], feed: Feed) -> Bool {
  is_stranded(all_but_retirements(before, after), after, feed)
    or (is_stranded(before, retirements_alone(before, after), feed)
      and is_stranded(before, after, feed))
}

pub spec fn retires_only_path(before: [Device], after: [Device]) -> Bool {
  any feed: Feed {
    loses_working_path(before, after, feed) or loses_mendable_path(before, after, feed)
  }
}

// What a change's retirements would lose. `refused_retirements` finds what to tell anyone of that.
pub fn losses_to_leavers(before: [Device], after: [Device]) -> Losses {
  claim every feed: Feed {
    result.cut_off.has(feed) == loses_working_path(before, after, feed)
  }

  claim every feed: Feed {
    result.stranded.has(feed)
      == (loses_mendable_path(before, after, feed) and not loses_working_path(before, after, feed))
  }

  claim result.is_empty() == not retires_only_path(before, after)

  if not positions_in(before).any(id => is_leaving(before, after, id)) { return Losses {} }

  (alone, rest) = (retirements_alone(before, after), all_but_retirements(before, after))
  working = either_way(cut_off(before, alone), cut_off(rest, after), cut_off(before, after))
  mendable = either_way(stranded(before, alone), stranded(rest, after), stranded(before, after))
  others = mendable.filter(feed => not working.has(feed))
  prove working.is_empty() or loses_working_path(before, after, working[0])
  prove others.is_empty() or loses_mendable_path(before, after, others[0])
  Losses { cut_off: working, stranded: others }
}

// What's lost by retiring first counts only if the rest of the change doesn't make it good.
fn either_way(if_first: [Feed], if_last: [Feed], overall: [Feed]) -> List<Feed> {
  claim every feed: Feed {
    result.has(feed) == (if_last.has(feed) or (if_first.has(feed) and overall.has(feed)))
  }

  if_last + if_first.filter(feed => overall.has(feed) and not if_last.has(feed))
}

// A path that outlasts the retirements alone was there before them, and has no leaver on it.
pub proof fn spared_paths_stand(before: [Device], after: [Device]) {
  require not retires_only_path(before, after)
  claim no_retirement_takes_an_only_path(before, after)

  alone = retirements_alone(before, after)
  prove every feed: Feed {
    not loses_working_path(before, after, feed) and not loses_mendable_path(before, after, feed)
  }

  prove every feed: Feed {
    every route: Route {
      if is_route(alone, route, feed.scanner, feed.image) {
        is_route(before, route, feed.scanner, feed.image) and is_standing(after, route)
      }
    }
  }

  prove every feed: Feed {
    every route: Route {
      if could_be_route(alone, route, feed.scanner, feed.image) {
        could_be_route(before, route, feed.scanner, feed.image) and is_standing(after, route)
      }
    }
  }
}
