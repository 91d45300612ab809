import tasks
import test_tabs { BrowserTab, css }
import server/scenarios { kill, wait }
import ./main { play }
import ./posts
import ./reports
import ./helpers/actions {
  move, post_repair, say_all_down, say_down, say_working, stop_call, take_back,
}
import ./helpers/answers { all_rooms, on_card, outages, with_status }
import ./helpers/backups { back_up, restore }
import ./helpers/presses { pause }
import ./helpers/sample_school {
  art_studio, biology, core_switch, first_floor, gym, lab_a, library, load_sample, main_building,
  room_101, room_102, room_103, room_104, room_201, room_202, science_wing, second_floor,
}
import ./helpers/screen {
  advice, badges, cards, deeds, drawn, headline, news, recovery_cards, room_card, room_cards,
}

with scenarios

test "a report from a room with no complaint narrows an outage down, and starts no recovery" {
  play(() => {
    (tom, ann, bo) = load_sample()
    say_all_down(ann, [room_101, room_201])
    say_working(bo, library)
    expect outages(tom) == ["First floor (1): Room 101", "Second floor (1): Room 201"]
    say_working(bo, room_101)
    expect outages(tom) == ["Second floor (1): Room 201"]
  })
}

test "a room that's reported down stops waiting, even if that's withdrawn, and a restart keeps both" {
  play(() => {
    (tom, ann, bo) = load_sample()
    say_all_down(ann, [room_101, room_102, room_103])
    say_working(bo, room_101)
    complaint = say_down(bo, room_102)
    expect outages(tom) == ["Room 102 (2): Room 102", "First floor (waiting): Room 103"]
    take_back(bo, complaint)
    kill()
    scenarios.start([])
    wait(each(0s, 200h))
    expect outages(tom) == ["Room 102 (1): Room 102", "First floor (waiting): Room 103"]
    expect (with_status(tom, :down), with_status(tom, :check_again)) == ("Room 102", "Room 103")
  })
}

test "a room waits until the last of its complaints ends" {
  play(() => {
    (tom, ann, bo) = load_sample()
    (_, anns, bos) = (say_down(ann, room_101), say_down(ann, room_102), say_down(bo, room_102))
    say_working(bo, room_101)
    take_back(ann, anns)
    expect outages(tom) == ["First floor (waiting): Room 102"]
    match each("withdrawn", "repaired", "working") {
      "withdrawn" => take_back(bo, bos)
      "repaired" => _ = post_repair(tom, first_floor, bos, [bos])
      else => say_working(ann, room_102)
    }

    expect outages(tom).is_empty() and with_status(tom, :check_again) == ""
  })
}

test "a move only frees the rooms that it takes out from below the device, and for good" {
  play(() => {
    (tom, ann, bo) = load_sample()
    say_all_down(ann, [room_101, room_102, room_201, room_202])
    say_working(bo, room_101)
    move(tom, room_102, main_building)
    move(tom, main_building, science_wing)
    expect outages(tom) == ["Main building (waiting): Room 102, Room 201, Room 202"]
    move(tom, second_floor, core_switch)
    move(tom, second_floor, main_building)
    expect outages(tom)
      == ["Second floor (2): Room 201, Room 202", "Main building (waiting): Room 102"]
  })
}

test "a waiting complaint keeps the devices above it from showing an older report as working" {
  play(() => {
    (tom, ann, bo) = load_sample()
    say_working(bo, biology)
    say_all_down(ann, [room_101, biology])
    say_working(bo, room_101)
    expect with_status(tom, :working) == "Core switch, First floor, Main building, Room 101"
  })
}

test "when two rooms come back as a third is reported down, that one only waits if it was first" {
  play(() => simulate(only: [], () => {
    (tom, ann, bo) = load_sample()
    say_all_down(ann, [room_101, room_102, room_103, room_104])
    presses = [room_101, room_102].map(room => Server.reports.working(room, on_card(bo, room), ""))
    serials = tasks.map_index(3, i => {
      if i == 2 { return say_down(ann, room_103) }
      [copy tom, copy bo][i].send(presses[i])
      0
    })

    expected: List<Text> = match serials[2] {
      5 => ["First floor (waiting): Room 103, Room 104"]
      6 => ["Room 103 (1): Room 103", "First floor (waiting): Room 104"]
      else => ["First floor (1): Room 103", "First floor (waiting): Room 104"]
    }

    expect outages(tom) == expected
  }))
}

// ## Through the page

fn waiting(tab: BrowserTab) -> List<Text> { tab.texts(css(".recovery .waiting")) }

test "a whole school that comes back stays one outage, until its repair" with test_tabs {
  play(() => {
    (tom, ann, bo) = load_sample()
    say_all_down(ann, all_rooms(ann))
    say_working(bo, room_101)
    tab = tom.open_tab("/")
    expect headline(tab) == "1 outage, 19 rooms to check again"
    expect cards(tab) == ["Checking again: Core switch"]
    expect drawn(tab, :down).is_empty() and drawn(tab, :at_risk).is_empty()
    expect drawn(tab, :check_again).size == 19 and tab.is_visible("Room 102: Check again")
    expect tab.texts(css(".key[data-status=check_again]")) == ["Check again"]
    expect tab.is_visible("Bo said Room 101 was working again just now.")

    wait(5m)
    for room in [room_201, biology, lab_a, art_studio] { say_working(bo, room) }
    wait(5s)
    expect cards(tab) == ["Checking again: Core switch"]
      and tab.is_visible("15 rooms to check again")
    expect waiting(tab) == ["Waiting: Cafeteria, Chemistry, Gym, Lab B, Library, and 10 more"]
    expect tab.is_visible("Bo said Room 101 was working again 5 minutes ago.")

    tab.click("Checking again: Core switch")
    tab.click("Repair")
    expect not tab.screen().contains("another cause")
    tab.click("Post the repair and close 15 complaints")
    tab.click("One Thread")
    expect headline(tab) == "No outages" and drawn(tab, :repaired).size == 15
    expect tab.texts(css(".room[data-status=working]")).sorted()
      == ["Art studio", "Biology", "Lab A", "Room 101", "Room 201"]
  })
}

test "rooms that are still down are blamed again, and come before the recovery" with test_tabs {
  play(() => {
    (tom, ann, bo) = load_sample()
    say_all_down(ann, [room_101, room_102, room_201, room_202])
    say_working(bo, room_101)
    tab = ann.open_tab("/")
    expect badges(tab, room_card("Room 102")) == ["Check again"]
    expect advice(tab, room_card("Room 102"))
      == ["The network may be back at Main building. Does it work here now?"]
    expect tab.attribute(css("{room_card("Room 102")} .advice a"), "href")
      == "/places/{main_building}"

    tab.click("Room 201: Still down")
    pause()
    tab.click("Room 202: Still down")
    expect headline(tab) == "2 outages, 2 rooms down, 1 to check again"
    expect tab.texts(css(".tally strong")) == ["2 complaints from 2 rooms", "1 room to check again"]
    expect waiting(tab) == ["Waiting: Room 102"]
    both: List<Text> = ["Second floor", "Checking again: Main building"]
    expect cards(tab) == both
    for place in [core_switch, main_building, second_floor, room_201] {
      expect cards(tom.open_tab("/places/{place}")) == both
    }

    for place in [first_floor, room_102] {
      expect cards(tom.open_tab("/places/{place}")) == ["Checking again: Main building"]
    }

    expect tom.open_tab("/places/{science_wing}").is_visible("No outage touches this device.")
    tab.click("Room 102: It's working")
    expect cards(tab) == ["Second floor"] and headline(tab) == "1 outage, 2 rooms down"
  })
}

test "a device can be blamed beside its recovery, which those complaints then join" with test_tabs {
  play(() => {
    (tom, ann, bo) = load_sample()
    say_all_down(ann, [room_101, room_102, room_201, biology])
    say_working(bo, room_101)
    say_all_down(ann, [room_201, biology])
    expect outages(tom) == ["Core switch (2): Biology, Room 201", "Core switch (waiting): Room 102"]
    tab = tom.open_tab("/places/{core_switch}")
    expect cards(tab) == ["Core switch", "Checking again: Core switch"]
    expect drawn(tab, :check_again) == ["Room 102"]

    say_working(bo, room_201)
    wait(5s)
    expect cards(tab) == ["Checking again: Core switch"]
    expect waiting(tab) == ["Waiting: Biology and Room 102"]
    say_working(bo, room_102)
    wait(5s)
    expect waiting(tab) == ["Waiting: Biology"]
    expect tab.is_visible("Bo said Room 101 was working again just now.")
  })
}

test "a repair starts with what's waiting ticked, and Tick all adds the rest of its list"
    with test_tabs {
  play(() => {
    (tom, ann, bo) = load_sample()
    _ = say_down(ann, room_104)
    say_working(bo, room_103)
    say_all_down(ann, [room_201, biology])
    say_working(bo, biology)
    expect outages(tom) == ["Room 104 (1): Room 104", "Core switch (waiting): Room 201"]
    expect with_status(tom, :down) == "Room 104"

    tab = tom.open_tab("/places/{core_switch}")
    tab.click("Repair")
    expect tab.texts(css(".checklist label"))
      == ["Room 104 Ann · seems to have another cause", "Room 201 Ann"]
    expect tab.is_checked("Room 201, from Ann") and not tab.is_checked("Room 104, from Ann")
    _ = say_down(bo, gym)
    wait(5s)
    tab.click("Tick all")
    tab.click("Post the repair and close 2 complaints")
    expect tab.is_visible("The repair was posted, and closed 2 complaints.")
    expect outages(tom) == ["Arts and sports (1): Gym"]
  })
}

test "a recovery and its rooms keep the outage's latest update, and none from before"
    with test_tabs {
  play(() => {
    (tom, ann, bo) = load_sample()
    _ = post_repair(tom, first_floor, 0, [], "Last week's")
    wait(1m)
    say_all_down(ann, [room_101, room_102])
    is_updated = each(true, false)
    if is_updated { tom.send(Server.posts.update(core_switch, "On my way")) }
    wait(1m)
    say_working(bo, room_101)
    wait(each(0s, 200h))
    tab = ann.open_tab("/places/{room_102}")
    for card in [recovery_cards, room_cards] {
      expect news(tab, card).join("") == if is_updated { "On my way" } else { "" }
    }
  })
}

test "a room that may be affected says that its report won't start a recovery" with test_tabs {
  play(() => {
    (_, ann, bo) = load_sample()
    say_all_down(ann, [room_101, room_102])
    (unreported, down) = (bo.open_tab("/places/{room_103}"), bo.open_tab("/places/{room_101}"))
    expect unreported.screen().contains("saying that it works only narrows the fault down")
    expect down.count(css(".limit")) == 0
    down.click("Room 101: It's working")
    wait(5s)
    expect badges(unreported) == ["No recent reports"]
    expect unreported.count(css(".limit")) == 0
  })
}

// ## The order of the cards on a place's screen

// Returns a column's room card, tools, outages and recoveries, from the top down.
fn column(tab: BrowserTab, number: Int) -> List<Text> {
  parts = ".room-card h3, [role=tablist] > :first-child, .outage h3 a"
  tab.texts(css(".board > div:nth-of-type({number}) :is({parts})"))
    .map(words => if words == "Update" { "tools" } else { words })
}

test "a device's own outage is above the tools, and a recovery follows every outage"
    with test_tabs {
  play(() => {
    (tom, ann, bo) = load_sample()
    _ = say_down(ann, room_104)
    say_working(bo, room_103)
    say_all_down(ann, [room_101, room_102])
    say_working(bo, room_101)
    say_all_down(ann, [room_101, room_201])

    recovery = "Checking again: First floor"
    tab = tom.open_tab("/places/{main_building}")
    expect column(tab, 1) == ["Main building", "tools", "Room 104", recovery]
    expect column(tab, 2).is_empty()
    tab.visit("/places/{first_floor}")
    expect column(tab, 1) == ["tools", "Main building", "Room 104", recovery]
    tab.visit("/places/{room_102}")
    expect column(tab, 1) == ["Room 102", "tools"] and column(tab, 2) == ["Main building", recovery]
  })
}

test "a device's own recovery is above the tools if there's no other outage" with test_tabs {
  play(() => {
    (tom, ann, bo) = load_sample()
    say_all_down(ann, [room_101, room_102])
    say_working(bo, room_101)
    recovery = "Checking again: First floor"
    expect column(tom.open_tab("/places/{first_floor}"), 1) == [recovery, "tools"]
    expect column(tom.open_tab("/places/{main_building}"), 1) == ["tools", recovery]
  })
}

// ## Stop waiting

test "only a technician can stop waiting, which groups the rooms again and says who did it"
    with test_tabs {
  play(() => {
    (tom, ann, bo) = load_sample()
    say_all_down(ann, [room_101, room_102, room_103, room_201, room_202])
    say_working(bo, room_101)
    move(tom, room_103, science_wing)
    expect outages(tom)
      == ["Science wing (1): Room 103", "Main building (waiting): Room 102, Room 201, Room 202"]

    address: Text =
      each("/", "/places/{main_building}", "/places/{core_switch}", "/places/{room_102}")
    (anns, toms, call) = (ann.open_tab(address), tom.open_tab(address), stop_call(ann))
    expect waiting(anns).size == 1 and not anns.is_visible("Stop waiting")
    expect ann.send(call) fails e and e.kind is :forbidden
    toms.click("Stop waiting")
    expect outages(tom) == [
      "Second floor (2): Room 201, Room 202",
      "Room 102 (1): Room 102",
      "Science wing (1): Room 103",
    ]
    expect tom.send(call) fails e and e.message == "Those rooms have already stopped waiting."
    expect deeds(ann.open_tab("/places/{main_building}"))[..2]
      == ["Tom stopped waiting at Main building", "Bo said Room 101 is working"]
  })
}

test "a late Stop waiting leaves the rooms that joined, or started again, after it was pressed"
    with test_tabs {
  play(() => {
    (tom, ann, bo) = load_sample()
    say_all_down(ann, [room_101, room_102, room_103])
    say_working(bo, room_101)
    tab = tom.open_tab("/")
    tab.set_network(:late_request(5s))
    tab.click("Stop waiting")
    say_all_down(ann, [room_101, room_104])
    _ = say_down(ann, room_103)
    say_working(bo, room_101)
    wait(6s)
    expect outages(tom) == ["Room 102 (1): Room 102", "First floor (waiting): Room 103, Room 104"]
  })
}

test "after a restore, Stop waiting is refused from a card that had seen what was lost" {
  play(() => {
    (tom, ann, bo) = load_sample()
    backup = back_up()
    say_all_down(ann, [room_101, room_102])
    say_working(bo, room_101)
    call = stop_call(tom)
    restore(backup)
    say_all_down(ann, [room_101, room_103])
    say_working(bo, room_101)
    expect tom.send(call) fails e and e.message.contains("Reload it")
    expect outages(tom) == ["First floor (waiting): Room 103"]
  })
}
