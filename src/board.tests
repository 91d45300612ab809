import tasks
import test_tabs { css }
import server/scenarios { becomes_true, kill, start, wait }
import ./board
import ./main { play }
import ./helpers/accounts { teacher }
import ./helpers/actions { move, new_device, remove_branch, say_down, say_working, take_back }
import ./helpers/answers { outages, with_status }
import ./helpers/screen { drawn }
import ./helpers/small_school { annex, build_school, east, gym, lab, office, room_10, room_9 }

with scenarios

test "complaints gather under one device, and working rooms narrow it down" {
  play(() => {
    (tom, ann) = (build_school(), teacher("ann"))
    _ = say_down(ann, gym)
    expect outages(ann) == ["East (1): Gym"]
    _ = (say_down(ann, room_9), say_down(ann, lab), say_down(tom, lab))
    expect outages(ann) == ["Core (4): Gym, Lab, Room 9"]
    say_working(tom, office)
    expect outages(ann) == ["West (3): Lab, Room 9", "East (1): Gym"]
    say_working(tom, room_10)
    expect outages(ann) == ["East (1): Gym", "Room 9 (1): Room 9", "Annex (2): Lab"]
    say_working(tom, lab)
    expect outages(ann) == ["East (1): Gym", "Room 9 (1): Room 9"]
  })
}

test "Still down replaces a complaint with fresh news, and keeps when it began" {
  play(() => {
    (tom, ann) = (build_school(), teacher("ann"))
    _ = say_down(ann, room_9)
    began = ann.send(Server.board.overview()).outages[0].since
    wait(10m)
    say_working(tom, room_10)
    _ = say_down(ann, room_9)
    expect outages(ann) == ["West (1): Room 9"]
    expect ann.send(Server.board.overview()).outages[0].since == began
  })
}

test "an outage began with its first complaint, and cites the newest report that narrows it" {
  play(() => {
    (tom, ann) = (build_school(), teacher("ann"))
    _ = say_down(ann, room_9)
    began = ann.send(Server.board.overview()).outages[0].since
    say_working(tom, office)
    wait(10m)
    say_working(tom, gym)
    _ = say_down(ann, room_10)
    outage = copy ann.send(Server.board.overview()).outages[0]
    expect outage.since == began and outage.complaint_count == 2
    expect outage.alibi is some(alibi) and alibi.device.name == "Core" and alibi.room.name == "Gym"
  })
}

test "a withdrawn complaint leaves the board, and clears no device" {
  play(() => {
    (tom, ann) = (build_school(), teacher("ann"))
    _ = say_down(tom, room_9)
    take_back(ann, say_down(ann, room_10))
    expect outages(ann) == ["West (1): Room 9"]
  })
}

test "a working report still counts when its room goes down, is moved or is removed" {
  play(() => {
    (tom, ann) = (build_school(), teacher("ann"))
    _ = say_down(ann, room_9)
    say_working(ann, room_10)
    match each("down", "moved", "removed") {
      "down" => _ = say_down(ann, room_10)
      "moved" => move(tom, room_10, east)
      else => remove_branch(tom, room_10)
    }

    expect outages(ann).has("Room 9 (1): Room 9")
  })
}

test "correcting the tree clears the devices that a working room turns out to hang from" {
  play(() => {
    (tom, ann) = (build_school(), teacher("ann"))
    _ = say_down(ann, gym)
    say_working(ann, lab)
    move(tom, each(lab, annex), east)
    expect outages(ann) == ["Gym (1): Gym"]
  })
}

test "those devices stay cleared when the working room is then removed" {
  play(() => {
    (tom, ann) = (build_school(), teacher("ann"))
    _ = say_down(ann, gym)
    say_working(ann, lab)
    moved = each(lab, annex)
    move(tom, moved, east)
    remove_branch(tom, moved)
    expect outages(ann) == ["Gym (1): Gym"]
  })
}

test "a place shows as working until a newer complaint puts that in doubt, or a day passes" {
  play(() => {
    (tom, ann) = (build_school(), teacher("ann"))
    for room in [gym, room_10] { say_working(tom, room) }
    _ = say_down(ann, room_9)
    expect with_status(ann, :down) == "Room 9, West"
    expect with_status(ann, :at_risk) == "Annex, Lab, Room 10"
    expect with_status(ann, :working) == "East, Gym"
    wait(23h)
    expect with_status(ann, :working) == "East, Gym"
    wait(1h)
    expect with_status(ann, :working) == "" and with_status(ann, :down) == "Room 9, West"
  })
}

test "teachers who complain at once end up in one outage, which outlasts a restart" {
  play(() => simulate(only: [], () => {
    _ = build_school()
    teachers = ["ann", "bo", "cy", "di"].map(name => teacher(name))
    rooms = [room_9, room_9, room_10, lab]
    serials = tasks.map_index(4, i => say_down(teachers[i], rooms[i]))
    expect serials.sorted() == [1, 2, 3, 4]
    kill()
    start([])
    expect outages(teachers[0]) == ["West (4): Lab, Room 9, Room 10"]
  }))
}

// ## Through the page

test "the board follows the reports, and explains each outage" with test_tabs {
  play(() => {
    (tom, ann) = (build_school(), teacher("ann"))
    tab = tom.open_tab("/")
    expect tab.is_visible("No outages") and tab.is_visible("Nobody has an open complaint.")

    _ = (say_down(ann, gym), say_down(ann, lab), say_down(tom, lab), say_down(ann, room_9))
    wait(5m)
    say_working(tom, office)
    wait(2m)
    expect becomes_true(5s, () => tab.is_visible("2 outages, 3 rooms down"))
    expect tab.texts(css(".outage h3")) == ["West", "East"]
    expect tab.texts(css(".tally strong"))
      == ["3 complaints from 2 rooms", "1 complaint from 1 room"]
    expect tab.texts(css(".tally time")) == ["7 minutes ago", "7 minutes ago"]
    expect tab.texts(css(".outage .down")) == ["Down: Lab and Room 9", "Down: Gym"]
    alibi = "Core is ruled out: Office was working through it 2 minutes ago."
    expect tab.texts(css(".reasons li")) == [alibi, "To narrow it down, check Room 10.", alibi]
  })
}

test "an outage's card says just now for a minute, and again for a newer report" with test_tabs {
  play(() => {
    (tom, ann) = (build_school(), teacher("ann"))
    tab = tom.open_tab("/")
    _ = say_down(ann, gym)
    say_working(tom, office)
    alibi = "Core is ruled out: Office was working through it"
    wait(50s)
    expect tab.is_visible("Began just now") and tab.is_visible("{alibi} just now.")
    for _ in 0..20 {
      wait(1s)
      expect tab.texts(css(".outage time")).all(it => it == "just now" or it == "1 minute ago")
    }

    expect tab.is_visible("Began 1 minute ago") and tab.is_visible("{alibi} 1 minute ago.")
    say_working(tom, office)
    expect becomes_true(5s, () => tab.is_visible("{alibi} just now."))
    expect tab.is_visible("Began 1 minute ago")
  })
}

test "the diagram has each room under its device, and marks the one that's blamed" with test_tabs {
  play(() => {
    (tom, ann) = (build_school(), teacher("ann"))
    say_working(ann, gym)
    _ = (say_down(ann, room_9), say_down(tom, room_9))
    tab = ann.open_tab("/")
    expect tab.texts(css("[data-name=West] b, [data-name=West] .room"))
      == ["West", "Room 9", "Room 10", "Annex", "Lab"]
    expect tab.texts(css("[data-name=Annex] .room")) == ["Lab"]
    expect tab.texts(css(".device[data-status=down] small")) == ["2 complaints"]
    expect drawn(tab, :down) == ["West", "Room 9"]
    expect drawn(tab, :at_risk) == ["Room 10", "Annex", "Lab"]
    expect drawn(tab, :working) == ["East", "Gym"]
    expect drawn(tab, :quiet) == ["Core", "Office"]
    expect tab.is_visible("Not ruled out above it: Core.")
  })
}

test "the diagram draws a second device at the top, and a branch of any depth" with test_tabs {
  play(() => {
    (tom, ann) = (build_school(), teacher("ann"))
    move(tom, east, none)
    move(tom, lab, new_device(tom, "Bench", new_device(tom, "Rack", annex)))
    _ = (say_down(ann, lab), say_down(ann, gym))
    tab = ann.open_tab("/")
    expect tab.texts(css(".outage h3")).sorted() == ["Bench", "East"]
    expect tab.texts(css(".tops > li > .branch > .device b")) == ["Core", "East"]
    expect drawn(tab, :down) == ["Bench", "Lab", "East", "Gym"]
  })
}
