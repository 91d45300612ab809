// Which reports still show as "Working" after a repair.
import test_tabs
import server/scenarios { wait }
import ./main { play }
import ./helpers/actions { post_repair, say_down, say_working }
import ./helpers/answers { with_status }
import ./helpers/sample_school {
  core_switch, first_floor, load_sample, room_101, room_102, room_103, room_201,
}
import ./helpers/screen { badges, drawn }

with scenarios

test "a repair doesn't turn a room green on a report from before the outage" with test_tabs {
  play(() => {
    (tom, ann, bo) = load_sample()
    for room in [room_103, room_201] { say_working(bo, room) }
    serials = [room_101, room_102].map(room => say_down(ann, room))
    expect post_repair(tom, first_floor, 4, serials) == 2
    (tab, card) = (tom.open_tab("/"), bo.open_tab("/places/{room_103}"))
    expect drawn(tab, :repaired) == ["Room 101", "Room 102"]
    expect drawn(tab, :working) == ["Second floor", "Room 201"]
    expect badges(card) == ["No recent reports"]

    say_working(ann, room_101)
    expect with_status(tom, :working)
      == "Core switch, First floor, Main building, Room 101, Room 201, Second floor"
    expect with_status(tom, :quiet).contains("Room 103")
    card.click("Room 103: It's working")
    expect badges(card) == ["Working"]
  })
}

test "nor does it as the hours pass, while newer good news elsewhere lasts its own day" {
  play(() => {
    (tom, ann, bo) = load_sample()
    say_working(bo, room_102)
    wait(12h)
    say_working(bo, room_103)
    seen = say_down(ann, room_101)
    _ = post_repair(tom, first_floor, seen, [seen])
    wait(2h)
    say_working(bo, room_201)
    for _ in 0..2 {
      wait(11h)
      expect with_status(tom, :working) == "Core switch, Main building, Room 201, Second floor"
    }

    wait(2h)
    expect with_status(tom, :working) == ""
  })
}

test "a room stays green on a report that's newer than all that a repair closed" {
  play(() => {
    (tom, ann, bo) = load_sample()
    complaint = say_down(ann, room_101)
    say_working(bo, room_103)
    expect post_repair(tom, first_floor, 2, [complaint]) == 1
    expect with_status(tom, :working).contains("Room 103")
    expect post_repair(tom, core_switch, 3, []) == 0
    expect with_status(tom, :working).contains("Room 103")
  })
}
