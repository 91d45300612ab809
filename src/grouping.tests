// The core is device 1. It has the wings 2 and 3, and wing 2 has the floors 4 and 5. Each device
// has two rooms, whose ids are ten times its own, and that plus one.
const routes: List<Route> = [[1], [1, 2], [1, 3], [1, 2, 4], [1, 2, 5]]

type Report = down(room: Int) | works(room: Int)

// Returns each outage's device or room, and the rooms of its complaints.
fn blamed(reports: [Report]) -> List<Text> {
  var complaints = List<Complaint>(), working = List<WorkingReport>()
  for serial, report in reports {
    match report {
      :down(room) => complaints.push(Complaint { serial, room, route: routes[room / 10 - 1] })
      :works(room) => working.push(WorkingReport { serial, route: routes[room / 10 - 1] })
    }
  }

  group(complaints, working).map(outage => {
    rooms = outage.complaints.map(complaint => "{complaint.room}").join(" ")
    if outage.device?.last() is some(id) { "device {id}: {rooms}" } else { "room: {rooms}" }
  })
}

expect blamed([]).is_empty() and blamed([:works(40)]).is_empty()

test "complaints go under the lowest device that they all go through" {
  expect blamed([:down(40)]) == ["device 4: 40"]
  expect blamed([:down(40), :down(41)]) == ["device 4: 40 41"]
  expect blamed([:down(40), :down(50)]) == ["device 2: 40 50"]
  expect blamed([:down(40), :down(50), :down(30)]) == ["device 1: 40 50 30"]
}

test "a newer working report splits an outage, and an older one doesn't" {
  expect blamed([:down(40), :down(50), :down(30), :works(10)])
    == ["device 2: 40 50", "device 3: 30"]
  expect blamed([:works(10), :down(40), :down(50), :down(30)]) == ["device 1: 40 50 30"]
}

test "a room whose own switch works has an outage to itself" {
  expect blamed([:down(40), :works(41), :down(40), :down(50)]) == ["room: 40 40", "device 5: 50"]
}

test "a device that's cleared of an old complaint can be blamed for newer ones" {
  expect blamed([:down(40), :works(50), :down(51), :down(30)])
    == ["device 4: 40", "device 1: 51 30"]
}

test "a complaint that two outages could explain goes to the lower one" {
  expect blamed([:down(40), :works(50), :down(30), :down(41), :down(10)])
    == ["device 4: 40 41", "device 1: 30 10"]
}

// ## Against a slow model, which tries every set of devices

type Switch = Int where 0 <= it < 9
data Drawn { switch: Switch, is_down: Bool }

// This has two separate trees.
const forest: List<Route> = [
  [0],
  [0, 1],
  [0, 2],
  [0, 1, 3],
  [0, 1, 4],
  [0, 1, 4, 5],
  [0, 2, 6],
  [7],
  [7, 8],
]

fn may_blame(device: Int, serial: Int, reports: [Drawn]) -> Bool {
  forest[reports[serial].switch].has(device)
    and reports[serial..].all(report => report.is_down or not forest[report.switch].has(device))
}

fn fewest_devices(serials: [Int], reports: [Drawn]) -> Int {
  devices = List.filled_by(forest.size, id => id)
  explained = serials.filter(serial => devices.any(id => may_blame(id, serial, reports)))
  var fewest = forest.size
  for set in 0..(1 << forest.size) {
    chosen = devices.filter(id => ((set >> id) & 1) == 1)
    if explained.all(serial => chosen.any(id => may_blame(id, serial, reports))) {
      fewest = min(fewest, chosen.size)
    }
  }

  fewest
}

test "no set of devices is smaller than the one that's blamed" (reports: List<Drawn>) {
  var complaints = List<Complaint>(), working = List<WorkingReport>()
  for serial, report in reports {
    route = forest[report.switch]
    if report.is_down {
      complaints.push(Complaint { serial, room: serial, route })
    } else {
      working.push(WorkingReport { serial, route })
    }
  }

  // They're passed newest first, so that nothing can rest on their order.
  outages = group(complaints.reversed(), working)
  serials = complaints.map(complaint => complaint.serial)
  expect outages.flat_map(outage => outage.complaints.map(it => it.serial)).sorted() == serials
  expect outages.count(outage => outage.device is not none) == fewest_devices(serials, reports)
  for outage in outages {
    device = outage.device?.last() else continue
    expect outage.complaints.all(complaint => may_blame(device, complaint.serial, reports))
  }
}
