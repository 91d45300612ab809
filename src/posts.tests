import tasks
import server/scenarios { TestClient, kill, start }
import ./account { signed_in }
import ./board { outages, with_status }
import ./main { play }
import ./network { build_school, gym, lab, room_10, room_9, west }
import ./posts
import ./reports { say_down, say_working, teacher }

with scenarios

pub fn post_repair(
  technician: TestClient,
  place: Int,
  seen_through: Int,
  chosen: List<Int>,
) -> Int {
  technician.send(Server.posts.repair(place, seen_through, chosen, ""))
}

test "a repair leaves a complaint that came after the screen, even if it's asked to close it" {
  play(() => {
    (tom, ann) = (build_school(), teacher("ann"))
    (seen, late) = (say_down(ann, room_9), say_down(ann, lab))
    expect post_repair(tom, west, seen, [seen, late]) == 1
    expect outages(ann) == ["Annex (1): Lab"]
    expect post_repair(tom, west, 1_000, [late]) fails e and e.message.contains("Reload it")
  })
}

test "a repair doesn't close a Still down that came after the screen" {
  play(() => {
    (tom, ann) = (build_school(), teacher("ann"))
    seen = say_down(ann, room_9)
    _ = say_down(ann, room_9)
    expect post_repair(tom, west, seen, [seen]) == 0
    expect outages(ann) == ["West (1): Room 9"]
  })
}

test "a repair closes only what was ticked and is below it, and isn't a working report" {
  play(() => {
    (tom, ann) = (build_school(), teacher("ann"))
    serials = [room_9, room_10, gym].map(room => say_down(ann, room))
    expect post_repair(tom, west, 3, [serials[0], serials[0], serials[2], 77]) == 1
    expect outages(ann) == ["Core (2): Gym, Room 10"]
  })
}

test "a repaired room waits for someone to confirm it" {
  play(() => {
    (tom, ann) = (build_school(), teacher("ann"))
    say_working(ann, room_9)
    serials = [room_9, room_10].map(room => say_down(ann, room))
    _ = post_repair(tom, west, 3, serials)
    expect with_status(ann, :repaired) == "Room 9, Room 10"
    say_working(ann, room_9)
    expect with_status(ann, :repaired) == "Room 10"
    expect with_status(ann, :working) == "Core, Room 9, West"
  })
}

test "when two repairs race with a complaint, the old one is closed once and the new one stays" {
  play(() => simulate(only: [], () => {
    (technicians, ann) = ([build_school(), signed_in("admin")], teacher("ann"))
    seen = say_down(ann, room_9)
    results = tasks.map_index(3, i => {
      if i < 2 {
        post_repair(technicians[i], west, seen, [seen, 2, 3, 4])
      } else {
        say_down(ann, lab)
      }
    })

    expect results[0] + results[1] == 1
    expect outages(ann) == ["Annex (1): Lab"]
  }))
}

test "a repair that's sent again after a restart has the same answer, and closes no more" {
  play(() => {
    (tom, ann) = (build_school(), teacher("ann"))
    (same_call, seen) = (tom.with_header("idempotency-key", "k1"), say_down(ann, room_9))
    expect post_repair(same_call, west, seen, [seen]) == 1
    _ = say_down(ann, room_9)
    kill()
    start([])
    expect post_repair(same_call, west, seen, [seen]) == 1
    expect outages(ann) == ["West (1): Room 9"]
  })
}

test "a teacher can't post, and an update can't be blank" {
  play(() => {
    (tom, ann) = (build_school(), teacher("ann"))
    seen = say_down(ann, room_9)
    expect post_repair(ann, west, seen, [seen]) fails e and e.kind is :forbidden
    expect ann.send(Server.posts.update(west, "Fixed!")) fails e and e.kind is :forbidden
    expect tom.send(Server.posts.update(west, " ")) fails e
      and e.message == "Write the update first."
  })
}
