// Carries what's proved of the grouping, which knows only routes and serials, over to the saved
// rows.
part of situation

spec fn are_the_down_complaints(db: State, complaints: [grouping.Complaint]) -> Bool {
  (every complaint in complaints {
    db.down_room(complaint.serial) == complaint.room
      and tree.leads_to(db.places, complaint.route + [complaint.room], complaint.room)
  })
    and every serial: Int {
      if db.down_room(serial) is not none {
        any complaint in complaints { complaint.serial == serial }
      }
    }
}

spec fn are_the_working_reports(db: State, working: [WorkingReport]) -> Bool {
  (every report in working {
    any id: Int {
      db.last_worked.row(id) == report.serial and tree.leads_to(db.places, report.route, id)
    }
  })
    and every id: Int {
      if db.last_worked.row(id) is some(worked) {
        any report in working {
          report.serial == worked and tree.leads_to(db.places, report.route, id)
        }
      }
    }
}

proof fn grouping_fits_the_store(
  db: State,
  complaints: [grouping.Complaint],
  working: [WorkingReport],
  outages: [Outage],
) {
  require are_the_down_complaints(db, complaints) and are_the_working_reports(db, working)
  require every complaint in complaints {
    outages.count(outage => outage.complaints.has(complaint)) == 1
  }

  require every outage in outages {
    grouping.is_well_blamed(outage, working)
      and grouping.has_whole_rooms(outage, complaints)
      and every complaint in outage.complaints { complaints.has(complaint) }
  }

  claim are_sound(db, outages)

  prove every complaint in complaints {
    outages.count(outage => has_room(outage, complaint.room)) == 1
  } by {
    prove every outage in outages {
      has_room(outage, complaint.room) == outage.complaints.has(complaint)
    }
  }

  prove every outage in outages { is_sound(db, outage) } by {
    if outage.device is none { unexplained_room_is_last_resort(db, outage.oldest, working) }
    prove every complaint in outage.complaints {
      may_be_blamed(db, blamed_place(outage), complaint.room, complaint.serial)
        and (outage.device is none or blamed_place(outage) != complaint.room)
    } by {
      if outage.device is some(device) {
        explaining_device_may_be_blamed(db, device, complaint, working)
      }
    }
  }
}

// The grouping compares whole routes, and the brief speaks of single devices. In a tree those come
// to the same, since a report that met the device anywhere had come down the same way.
proof fn explaining_device_may_be_blamed(
  db: State,
  device: [Int],
  complaint: grouping.Complaint,
  working: [WorkingReport],
) {
  require grouping.explains(device, complaint, working) and are_the_working_reports(db, working)
  require tree.leads_to(db.places, complaint.route + [complaint.room], complaint.room)
  claim may_be_blamed(db, device[device.size - 1], complaint.room, complaint.serial)
  claim device[device.size - 1] != complaint.room

  (route, depth) = (complaint.route + [complaint.room], device.size - 1)
  if route[depth] == complaint.room {
    tree.routes_agree(db.places, route, depth, route, route.size - 1)
  }

  prove every report in working {
    if report.serial > complaint.serial and tree.is_route(db.places, report.route) {
      not report.route.has(device[depth])
    }
  } by {
    if report.route.find(device[depth]) is some(at) {
      tree.routes_agree(db.places, route, depth, report.route, at)
    }
  }
}

// A report that went through the room's own switch also went through every device above it.
proof fn unexplained_room_is_last_resort(
  db: State,
  complaint: grouping.Complaint,
  working: [WorkingReport],
) {
  require are_the_working_reports(db, working) and db.live_room(complaint.serial) == complaint.room
  require tree.leads_to(db.places, complaint.route + [complaint.room], complaint.room)
  require every device: grouping.Route { not grouping.explains(device, complaint, working) }
  claim is_last_resort(db, complaint.room)
}
