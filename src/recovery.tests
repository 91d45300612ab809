import tasks
import server/scenarios { TestClient, kill, wait }
import ./board { outages, with_status }
import ./main { play }
import ./network { move }
import ./posts { post_repair }
import ./reports { on_card, say_down, say_working }
import ./sample {
  biology, core_switch, first_floor, library, main_building, room_101, room_102, room_103, room_104,
  room_201, room_202, sample_school, science_wing, second_floor,
}

with scenarios

pub fn say_all_down(client: TestClient, rooms: [Int]) {
  for room in rooms { _ = say_down(client, room) }
}

test "a report from a room with no complaint narrows an outage down, and starts no recovery" {
  play(() => {
    (tom, ann, bo) = sample_school()
    say_all_down(ann, [room_101, room_201])
    say_working(bo, library)
    expect outages(tom) == ["First floor (1): Room 101", "Second floor (1): Room 201"]
    say_working(bo, room_101)
    expect outages(tom) == ["Second floor (1): Room 201"]
  })
}

test "a room that's reported down stops waiting, even if that's withdrawn, and a restart keeps both" {
  play(() => {
    (tom, ann, bo) = sample_school()
    say_all_down(ann, [room_101, room_102, room_103])
    say_working(bo, room_101)
    complaint = say_down(bo, room_102)
    expect outages(tom) == ["Room 102 (2): Room 102", "First floor (waiting): Room 103"]
    bo.send(Server.reports.withdraw(complaint))
    kill()
    scenarios.start([])
    wait(each(0s, 200h))
    expect outages(tom) == ["Room 102 (1): Room 102", "First floor (waiting): Room 103"]
    expect (with_status(tom, :down), with_status(tom, :check_again)) == ("Room 102", "Room 103")
  })
}

test "a room waits until the last of its complaints ends" {
  play(() => {
    (tom, ann, bo) = sample_school()
    (_, anns, bos) = (say_down(ann, room_101), say_down(ann, room_102), say_down(bo, room_102))
    say_working(bo, room_101)
    ann.send(Server.reports.withdraw(anns))
    expect outages(tom) == ["First floor (waiting): Room 102"]
    match each("withdrawn", "repaired", "working") {
      "withdrawn" => bo.send(Server.reports.withdraw(bos))
      "repaired" => _ = post_repair(tom, first_floor, bos, [bos])
      else => say_working(ann, room_102)
    }

    expect outages(tom).is_empty() and with_status(tom, :check_again) == ""
  })
}

test "a move only frees the rooms that it takes out from below the device, and for good" {
  play(() => {
    (tom, ann, bo) = sample_school()
    say_all_down(ann, [room_101, room_102, room_201, room_202])
    say_working(bo, room_101)
    move(tom, room_102, main_building)
    move(tom, main_building, science_wing)
    expect outages(tom) == ["Main building (waiting): Room 102, Room 201, Room 202"]
    move(tom, second_floor, core_switch)
    move(tom, second_floor, main_building)
    expect outages(tom)
      == ["Second floor (2): Room 201, Room 202", "Main building (waiting): Room 102"]
  })
}

test "a waiting complaint keeps the devices above it from showing an older report as working" {
  play(() => {
    (tom, ann, bo) = sample_school()
    say_working(bo, biology)
    say_all_down(ann, [room_101, biology])
    say_working(bo, room_101)
    expect with_status(tom, :working) == "Core switch, First floor, Main building, Room 101"
  })
}

test "when two rooms come back as a third is reported down, that one only waits if it was first" {
  play(() => simulate(only: [], () => {
    (tom, ann, bo) = sample_school()
    say_all_down(ann, [room_101, room_102, room_103, room_104])
    presses = [room_101, room_102].map(room => Server.reports.working(room, on_card(bo, room), ""))
    serials = tasks.map_index(3, i => {
      if i == 2 { return say_down(ann, room_103) }
      [copy tom, copy bo][i].send(presses[i])
      0
    })

    expected: List<Text> = match serials[2] {
      5 => ["First floor (waiting): Room 103, Room 104"]
      6 => ["Room 103 (1): Room 103", "First floor (waiting): Room 104"]
      else => ["First floor (1): Room 103", "First floor (waiting): Room 104"]
    }

    expect outages(tom) == expected
  }))
}
