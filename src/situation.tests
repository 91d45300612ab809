// The grouping is proved, but not the code that feeds it or draws its answer. So this plays random
// days against the real server, and after each step holds the board to a plain model of the brief.
import random
import server/scenarios { TestClient }
import ./board
import ./main { play }
import ./network { annex, build_school, core, east, move, west }
import ./posts { post_repair }
import ./reports { say_down, say_working, teacher }

type Device = Int where 1 <= it <= 4
type Room = Int where 5 <= it <= 9

type Step =
  | down(room: Room, is_tom: Bool)
  | working(room: Room)
  | load_screen
  | repair(device: Device)
  | move_room(room: Room, to: Device)
  | move_annex(to_east: Bool)

data Said { serial: Int, room: Int, is_tom: Bool = false, through: List<Int> = [] }

type Model {
  // Each place's parent, by id, as `build_school` records them.
  parents: List<Int> = [0, 0, core, core, west, core, west, west, east, annex],
  live: List<Said> = [],
  working: List<Said> = [],
  last_serial: Int = 0,
  screen: Int = 0,
}

fn Model.route(self, id: Int) -> List<Int> {
  var route = List<Int>(), at = id
  while at != 0 {
    route.push(at)
    at = @parents[at]
  }

  route
}

fn Model.explains(self, device: Int, complaint: Said) -> Bool {
  newer = @working.filter(report => report.serial > complaint.serial)
  @route(complaint.room).has(device)
    and not newer.any(report => report.through.any(id => @route(id).has(device)))
}

fn Model.play_step(edit self, step: Step, tom: TestClient, ann: TestClient) {
  if step is :down(..) | :working(_) | :repair(_) { @last_serial += 1 }
  match step {
    :down(room, is_tom) => {
      _ = say_down(if is_tom { tom } else { ann }, room)
      @live.retain(it => it.room != room or it.is_tom != is_tom)
      @live.push(Said { serial: @last_serial, room, is_tom })
    }
    :working(room) => {
      say_working(ann, room)
      @live.retain(it => it.room != room)
      @working.push(Said { serial: @last_serial, room, through: @route(room) })
    }
    :load_screen => @screen = @last_serial
    :repair(device) => {
      _ = post_repair(tom, device, @screen, @live.map(it => it.serial))
      @live = @live.filter(it => it.serial > @screen or not @route(it.room).has(device))
    }
    :move_room(room, to) => {
      move(tom, room, to)
      @parents[room] = to
    }
    :move_annex(to_east) => {
      @parents[annex] = if to_east { east } else { west }
      move(tom, annex, @parents[annex])
    }
  }
}

const devices: List<Int> = [core, west, east, annex]

// A room that has to have an outage of its own needs no device for its newer complaints either.
fn Model.fewest_devices(self) -> Int {
  unexplained = @live.filter(it => not devices.any(device => @explains(device, it)))
  explained = @live.filter(it => not unexplained.any(other => other.room == it.room))
  sets = List.filled_by(16, bits => devices.filter(id => ((bits >> (id - 1)) & 1) == 1))
  enough = sets.filter(set => explained.all(it => set.any(device => @explains(device, it))))
  enough.map(set => set.size).min() else panic("all four are enough")
}

fn Model.check(self, outages: [board.Outage]) {
  for complaint in @live {
    expect outages.count(outage => outage.rooms_down.any(room => room.id == complaint.room)) == 1
  }

  expect outages.count(outage => outage.kind is :device) == @fewest_devices()
  for outage in outages {
    own = @live.filter(it => outage.rooms_down.any(room => room.id == it.room))
    expect outage.complaint_count == own.size and own.size > 0
    if outage.kind is :room {
      expect own.any(it => not devices.any(device => @explains(device, it)))
      continue
    }

    explaining = devices.filter(device => own.all(it => @explains(device, it)))
    expect explaining.max_by(device => @route(device).size) == outage.id
    expect outage.other_suspects.size == explaining.size - 1
  }
}

fn play_day(steps: [Step]) {
  play(() => {
    (tom, ann) = (build_school(), teacher("ann"))
    var model = Model {}
    for step in steps {
      model.play_step(step, tom, ann)
      model.check(ann.send(Server.board.overview()).outages)
    }
  })
}

test "the board keeps the brief's rules through any day" (steps: List<Step>) with scenarios {
  set_time_limit(5m)
  play_day(steps)
}

// Generated days are short, and seldom have several outages at once.
test "the board keeps them through a long day that's mostly complaints" with scenarios {
  set_time_limit(5m)
  var dice = random.new(each(1, 2))
  play_day(List.filled_by(300, _ => {
    (room, device) = (Room(5 + dice.below(5)), Device(1 + dice.below(4)))
    match dice.below(12) {
      0..=5 => :down(room, dice.below(2) == 0)
      6 | 7 => :working(room)
      8 => :load_screen
      9 => :repair(device)
      10 => :move_room(room, device)
      else => :move_annex(dice.below(2) == 0)
    }
  }))
}
