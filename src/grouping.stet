// Decides which equipment to blame. Nothing here knows about the store or the page.
//
// A device is named by its route: the ids of the devices from the top of the tree down to it. So a
// room is connected through a device when its own route begins with the device's.
//
// The oldest complaint is the hardest to explain, since the most reports have come in after it. So
// `group` takes the highest device that can explain that one, gives it every complaint below it,
// and repeats with the rest. It then moves each group down as far as its complaints allow.
part proofs/grouping

pub type Route = List<Int>

// Reports are numbered in the order that they arrive, so a higher serial is newer.
pub data Complaint { serial: Int, room: Int, route: Route }
pub data WorkingReport { serial: Int, route: Route }

// `device` is none if no device can explain the oldest complaint, which leaves the room's own
// wiring. The first `cleared` devices on that complaint's route have worked since it was made.
pub data Outage { device: Route?, oldest: Complaint, cleared: Size, complaints: List<Complaint> }

// The brief's rule for when a device may be blamed for a complaint.
pub spec fn explains(device: [Int], complaint: Complaint, working: [WorkingReport]) -> Bool {
  device.size > 0 and goes_through(complaint.route, device) and every report in working {
    not (report.serial > complaint.serial and goes_through(report.route, device))
  }
}

pub spec fn goes_through(route: [Int], device: [Int]) -> Bool {
  device.size <= route.size and every i in 0..device.size { route[i] == device[i] }
}

// Returns the outages, with the oldest first.
pub fn group(complaints: [Complaint], working: [WorkingReport]) -> List<Outage> {
  proved require rooms_have_one_route(complaints)

  // Every complaint belongs to exactly one outage, and no outage has any other.
  claim every complaint in complaints {
    result.count(outage => outage.complaints.has(complaint)) == 1
  }

  claim every outage in result {
    every complaint in outage.complaints { complaints.has(complaint) }
  }

  // Each outage is under the lowest device that explains all of it, or else under its room.
  claim every outage in result { is_well_blamed(outage, working) }

  // All of a room's complaints are in one outage.
  claim every outage in result { has_whole_rooms(outage, complaints) }

  // `oldest` is the outage's first complaint, and `cleared` counts the devices that can't explain
  // it.
  claim every outage in result { is_well_described(outage, working) }

  // Each device below those, on the way to any of the outage's rooms, explains that room's
  // complaints.
  claim every outage in result { leaves_only_suspects(outage, working) }

  // A complaint that's below the devices of two outages is in the lower one.
  claim every i, own in result {
    every j, other in result { i == j or is_nearer(own, other) }
  }

  // No device could explain two outages.
  claim every later in 0..result.size {
    every earlier in 0..later {
      are_apart(result[earlier].oldest, result[later].oldest, working)
    }
  }

  // So any devices that could explain the same complaints are at least as many as are blamed.
  claim every devices: List<Route> {
    if every outage in result {
      outage.device is none or are_explained(outage, devices, working)
    } {
      result.count(outage => outage.device is not none) <= devices.size
    }
  } by {
    each_needs_a_device(result, devices, working)
  }

  var outages = List<Outage>(), left = complaints.list()
  while left.min_by(complaint => complaint.serial) is some(oldest) {
    invariant every complaint in left { complaints.has(complaint) }
    invariant every complaint in complaints {
      outages.count(it => it.complaints.has(complaint)) == (if left.has(complaint) { 0 } else { 1 })
    }

    invariant every done in outages {
      every complaint in done.complaints { complaints.has(complaint) }
    }

    invariant every done in outages { has_whole_rooms(done, complaints) }
    invariant every waiting in left {
      every other in complaints {
        if other.room == waiting.room { left.has(other) }
      }
    }

    // An outage takes all that's under it, so a later one can only be above it or elsewhere.
    invariant every done in outages {
      every complaint in left { not is_under(complaint, done) }
    }

    invariant every done in outages {
      every complaint in left { are_apart(done.oldest, complaint, working) }
    }

    outage = gather(oldest, left, working)
    prove every done in outages { is_nearer(done, outage) } by {
      earlier_is_nearer(done, outage, complaints, working)
    }

    left.retain(complaint => not outage.complaints.has(complaint))
    outages.push(outage)
  }

  outages
}

spec fn are_explained(outage: Outage, devices: [Route], working: [WorkingReport]) -> Bool {
  every complaint in outage.complaints {
    any device in devices { explains(device, complaint, working) }
  }
}

pub spec fn is_well_blamed(outage: Outage, working: [WorkingReport]) -> Bool {
  outage.complaints.has(outage.oldest) and match outage.device {
    // The device explains every complaint, and no lower one is even connected to them all.
    some(device) => (every complaint in outage.complaints { explains(device, complaint, working) })
      and every lower: Route {
        if lower.size > device.size {
          any complaint in outage.complaints { not goes_through(complaint.route, lower) }
        }
      }
    // A room is only blamed for its own complaints, and when no device can be.
    none => (every complaint in outage.complaints { complaint.room == outage.oldest.room })
      and every device: Route { not explains(device, outage.oldest, working) }
  }
}

pub spec fn rooms_have_one_route(complaints: [Complaint]) -> Bool {
  every a in complaints {
    every b in complaints {
      if a.room == b.room { a.route == b.route }
    }
  }
}

pub spec fn has_whole_rooms(outage: Outage, complaints: [Complaint]) -> Bool {
  every own in outage.complaints {
    every other in complaints {
      if other.room == own.room { outage.complaints.has(other) }
    }
  }
}

spec fn is_well_described(outage: Outage, working: [WorkingReport]) -> Bool {
  outage.cleared <= outage.oldest.route.size
    and (every complaint in outage.complaints { outage.oldest.serial <= complaint.serial })
    and every device: Route {
      explains(device, outage.oldest, working)
        == (goes_through(outage.oldest.route, device) and device.size > outage.cleared)
    }
}

spec fn leaves_only_suspects(outage: Outage, working: [WorkingReport]) -> Bool {
  every complaint in outage.complaints {
    every device: Route {
      if goes_through(complaint.route, device) and device.size > outage.cleared {
        explains(device, complaint, working)
      }
    }
  }
}

// Whether a complaint is in the room that's blamed, or below the device that is.
spec fn is_under(complaint: Complaint, outage: Outage) -> Bool {
  match outage.device {
    some(device) => goes_through(complaint.route, device)
    none => complaint.room == outage.oldest.room
  }
}

// Whether each of `own`'s complaints that's also under `other` has `own` lower down.
spec fn is_nearer(own: Outage, other: Outage) -> Bool {
  every complaint in own.complaints {
    if is_under(complaint, other) {
      other.device is some(above)
        and (own.device is none or (own.device is some(device) and device.size > above.size))
    }
  }
}

spec fn are_apart(a: Complaint, b: Complaint, working: [WorkingReport]) -> Bool {
  every device: Route {
    not (explains(device, a, working) and explains(device, b, working))
  }
}

// Makes the outage of the oldest complaint, with all the others that can share its cause.
fn gather(oldest: Complaint, left: [Complaint], working: [WorkingReport]) -> Outage {
  proved require left.has(oldest) and every complaint in left { oldest.serial <= complaint.serial }
  claim result.oldest == oldest and is_well_blamed(result, working)
  proved require rooms_have_one_route(left)
  claim is_well_described(result, working) and leaves_only_suspects(result, working)
  claim has_whole_rooms(result, left)
  claim every complaint in result.complaints { left.has(complaint) }
  claim every complaint in left {
    if is_under(complaint, result) { result.complaints.has(complaint) }
  }

  claim every complaint in left {
    result.complaints.has(complaint) or are_apart(oldest, complaint, working)
  }

  cleared = cleared_count(oldest, working)
  if cleared == oldest.route.size {
    in_room = left.filter(complaint => complaint.room == oldest.room)
    return Outage { device: none, oldest, cleared, complaints: in_room }
  }

  below = left.filter(complaint => shared_count(complaint.route, oldest.route) > cleared)
  depth = shared_by_all(oldest.route, below)
  Outage { device: oldest.route[..depth].list(), oldest, cleared, complaints: below }
}

// Counts the devices at the top of a complaint's route that a newer report went through.
fn cleared_count(complaint: Complaint, working: [WorkingReport]) -> Size {
  claim result <= complaint.route.size
  claim every device: Route {
    explains(device, complaint, working)
      == (goes_through(complaint.route, device) and device.size > result)
  }

  var cleared: Size = 0
  for report in working {
    if report.serial > complaint.serial {
      cleared = max(cleared, shared_count(report.route, complaint.route))
    }
  }

  cleared
}

// Counts the devices at the top of `route` that every one of the complaints goes through.
fn shared_by_all(route: [Int], complaints: [Complaint]) -> Size {
  claim result <= route.size
  claim every complaint in complaints { result <= shared_count(complaint.route, route) }
  claim result == route.size
    or any complaint in complaints { result == shared_count(complaint.route, route) }

  complaints.map(complaint => shared_count(complaint.route, route)).min() else route.size
}

// Counts the devices that two routes go through before they part.
fn shared_count(a: [Int], b: [Int]) -> Size {
  claim result <= a.size and result <= b.size and every i in 0..result { a[i] == b[i] }
  claim result == a.size or result == b.size or a[result] != b[result]

  var shared: Size = 0
  while shared < a.size and shared < b.size and a[shared] == b[shared] { shared += 1 }
  shared
}
