import tasks
import test_tabs { BrowserTab, css }
import server/scenarios { becomes_true, kill, power_loss, start, wait }
import ./main { play }
import ./people
import ./posts
import ./roles { Role }
import ./helpers/accounts { invited, sign_in_by_form, signed_in, teacher }
import ./helpers/actions { post_repair, say_down, say_working, take_back }
import ./helpers/answers { all_rooms, outages, positions_sent, with_status }
import ./helpers/backups { back_up, restore }
import ./helpers/presses { pause }
import ./helpers/sample_school { load_sample }
import ./helpers/screen { deeds, notes }
import ./helpers/small_school { annex, build_school, core, gym, lab, office, room_10, room_9, west }

with scenarios

test "a repair leaves a complaint that came after the screen, even if it's asked to close it" {
  play(() => {
    (tom, ann) = (build_school(), teacher("ann"))
    (seen, late) = (say_down(ann, room_9), say_down(ann, lab))
    expect post_repair(tom, west, seen, [seen, late]) == 1
    expect outages(ann) == ["Annex (1): Lab"]
    expect post_repair(tom, west, 1_000, [late]) fails e and e.message.contains("Reload it")
  })
}

test "a repair doesn't close a Still down that came after the screen" {
  play(() => {
    (tom, ann) = (build_school(), teacher("ann"))
    seen = say_down(ann, room_9)
    _ = say_down(ann, room_9)
    expect post_repair(tom, west, seen, [seen]) == 0
    expect outages(ann) == ["West (1): Room 9"]
  })
}

test "a repair closes only what was ticked and is below it, and isn't a working report" {
  play(() => {
    (tom, ann) = (build_school(), teacher("ann"))
    serials = [room_9, room_10, gym].map(room => say_down(ann, room))
    expect post_repair(tom, west, 3, [serials[0], serials[0], serials[2], 77]) == 1
    expect outages(ann) == ["Core (2): Gym, Room 10"]
  })
}

test "a repaired room waits for someone to confirm it" {
  play(() => {
    (tom, ann) = (build_school(), teacher("ann"))
    say_working(ann, room_9)
    serials = [room_9, room_10].map(room => say_down(ann, room))
    _ = post_repair(tom, west, 3, serials)
    expect with_status(ann, :repaired) == "Room 9, Room 10"
    say_working(ann, room_9)
    expect with_status(ann, :repaired) == "Room 10"
    expect with_status(ann, :working) == "Core, Room 9, West"
  })
}

test "neither a repair nor a withdrawal brings back a report from before the outage" {
  play(() => {
    (tom, ann) = (build_school(), teacher("ann"))
    for room in [gym, lab] { say_working(ann, room) }
    seen = say_down(ann, lab)
    _ = post_repair(tom, annex, seen, [seen])
    if each(true, false) { take_back(ann, say_down(ann, lab)) }
    expect (with_status(ann, :repaired), with_status(ann, :working)) == ("Lab", "East, Gym")

    wait(23h)
    expect (with_status(ann, :repaired), with_status(ann, :working)) == ("Lab", "East, Gym")
    wait(1h)
    expect (with_status(ann, :repaired), with_status(ann, :working)) == ("", "")
  })
}

test "when two repairs race with a complaint, the old one is closed once and the new one stays" {
  play(() => simulate(only: [], () => {
    (technicians, ann) = ([build_school(), signed_in("admin")], teacher("ann"))
    seen = say_down(ann, room_9)
    results = tasks.map_index(3, i => {
      if i < 2 {
        post_repair(technicians[i], west, seen, [seen, 2, 3, 4])
      } else {
        say_down(ann, lab)
      }
    })

    expect results[0] + results[1] == 1
    expect outages(ann) == ["Annex (1): Lab"]
  }))
}

test "a repair that's sent again after a restart has the same answer, and closes no more" {
  play(() => {
    (tom, ann) = (build_school(), teacher("ann"))
    (same_call, seen) = (tom.with_header("idempotency-key", "k1"), say_down(ann, room_9))
    expect post_repair(same_call, west, seen, [seen]) == 1
    _ = say_down(ann, room_9)
    kill()
    start([])
    expect post_repair(same_call, west, seen, [seen]) == 1
    expect outages(ann) == ["West (1): Room 9"]
  })
}

test "a teacher can't post, and an update can't be blank" {
  play(() => {
    (tom, ann) = (build_school(), teacher("ann"))
    seen = say_down(ann, room_9)
    expect post_repair(ann, west, seen, [seen]) fails e and e.kind is :forbidden
    expect ann.send(Server.posts.update(west, "Fixed!")) fails e and e.kind is :forbidden
    expect tom.send(Server.posts.update(west, " ")) fails e
      and e.message == "Write the update first."
  })
}

// ## Through the page

test "a technician posts an update, which a teacher below sees but can't answer in kind"
    with test_tabs {
  play(() => {
    (toms, anns) =
      (build_school().open_tab("/places/{west}"), teacher("ann").open_tab("/places/{lab}"))
    toms.type("What should teachers know?", "On my way")
    toms.click("Post the update")
    expect toms.value("What should teachers know?") == ""
    expect becomes_true(5s, () => anns.is_visible("On my way"))
    expect not anns.is_visible("Post the update") and not anns.is_visible("Repair")
  })
}

test "a technician can post an update halfway through writing up a repair" with test_tabs {
  play(() => {
    tab = build_school().open_tab("/places/{west}")
    tab.click("Repair")
    tab.type("What was done?", "Replaced the power supply")
    tab.click("Update")
    tab.type("What should teachers know?", "Nearly there")
    tab.click("Post the update")
    tab.click("Repair")
    tab.click("Post the repair and close 0 complaints")
    expect notes(tab) == ["Replaced the power supply", "Nearly there"]
  })
}

test "a complaint that appears on an open screen stays out of its repair" with test_tabs {
  play(() => {
    (tom, ann) = (build_school(), teacher("ann"))
    _ = say_down(ann, room_9)
    tab = tom.open_tab("/places/{west}")
    _ = say_down(ann, lab)
    wait(5s)
    tab.click("Repair")
    expect tab.texts(css(".checklist label")) == ["Room 9 ann"]
    expect tab.is_visible("1 complaint came in after you opened this screen, and will stay open:")
    expect tab.texts(css(".late li")) == ["Lab ann"]
    tab.click("Post the repair and close 1 complaint")
    expect tab.is_visible("The repair was posted, and closed 1 complaint.")
    expect outages(ann) == ["Annex (1): Lab"]

    wait(1s)
    tab.click("Add to the list")
    tab.click("Post the repair and close 1 complaint")
    expect outages(ann).is_empty()
    expect positions_sent() == [1, 3]
  })
}

test "a repair is posted once, and spares a complaint that overtakes it" with test_tabs {
  play(() => {
    (tom, ann) = (build_school(), teacher("ann"))
    _ = say_down(ann, room_9)
    tab = tom.open_tab("/places/{west}")
    tab.click("Repair")
    tab.set_network(each(:late_request(5s), :lost_request(1), :lost_reply(1)))
    tab.click("Post the repair and close 1 complaint")
    _ = say_down(ann, room_9)
    wait(45s)
    expect outages(ann) == ["West (1): Room 9"]
    expect deeds(tab).count(deed => deed == "tom repaired West") == 1
  })
}

test "a repair starts with the complaints that it explains, and the technician decides"
    with test_tabs {
  play(() => {
    (tom, ann) = (build_school(), teacher("ann"))
    _ = say_down(ann, lab)
    say_working(ann, room_9)
    _ = (say_down(ann, gym), say_down(ann, office))
    tab = tom.open_tab("/places/{core}")
    tab.click("Repair")
    expect tab.texts(css(".checklist label"))
      == ["Gym ann", "Lab ann · seems to have another cause", "Office ann"]
    expect ["Gym", "Lab", "Office"].map(room => tab.is_checked("{room}, from ann"))
      == [true, false, true]
    tab.click("Gym, from ann")
    tab.click("Lab, from ann")
    tab.click("Post the repair and close 2 complaints")
    expect outages(ann) == ["East (1): Gym"]
    expect tab.texts(css(".timeline small")) == ["Closed 2 complaints"]
  })
}

test "a repair's list shows all of a whole school's complaints, on a phone and a wide screen"
    with test_tabs {
  play(() => {
    (tom, ann, _) = load_sample()
    for room in all_rooms(ann) { _ = say_down(ann, room) }
    tab = tom.open_tab("/places/{sample_school.core_switch}")
    tab.resize(each(390, 1440), 800)
    tab.click("Repair")
    expect tab.is_visible("Post the repair and close 20 complaints")
    (list, rows) =
      (tab.bounding_box(css(".checklist")), tab.bounding_boxes(css(".checklist label")))
    expect rows.size == 20
    expect rows.all(row => list.y <= row.y and row.y + row.height <= list.y + list.height)
    expect list.y + list.height <= tab.bounding_box("Tick all").y
  })
}

// ## When a repair's list is loaded

// Returns each complaint on the repair's form, and how it's listed.
fn checklist(tab: BrowserTab) -> List<Text> {
  listed = tab.texts(css(".checklist label")).map(words => {
    room = words.cut_text(" ann").0
    "{room}: {if tab.is_checked("{room}, from ann") { "ticked" } else { "unticked" }}"
  })

  listed + tab.texts(css(".late li")).map(words => "{words.cut_text(" ann").0}: late")
}

type Interruption = offline | hidden_tab | crash | power_loss

fn interrupt(tab: BrowserTab, interruption: Interruption) {
  match interruption {
    :offline => tab.set_network(:offline)
    :hidden_tab => tab.hide()
    :crash => kill()
    :power_loss => power_loss()
  }
}

// The page stops retrying after 30 seconds, so this tries a gap on either side of that.
test "a repair's list stays as it was loaded, through a lost connection or a restart"
    with test_tabs {
  set_time_limit(5m)
  (interruption, gap) = (each(Interruption.all), each(3s, 2m))
  play(() => {
    (tom, ann) = (build_school(), teacher("ann"))
    _ = (say_down(ann, room_9), say_down(ann, room_10))
    tab = tom.open_tab("/places/{west}")
    tab.click("Repair")
    tab.click("Room 10, from ann")

    interrupt(tab, interruption)
    wait(gap)
    if interruption is :crash | :power_loss { start([]) }
    _ = say_down(ann, lab)
    tab.set_network(:ok)
    tab.show()
    wait(40s)

    expect checklist(tab) == ["Room 9: ticked", "Room 10: unticked", "Lab: late"]
    tab.click("Post the repair and close 1 complaint")
    expect outages(ann) == ["West (2): Lab, Room 10"]
    expect positions_sent() == [2]
  })
}

test "a repair that's posted while the server is down spares a complaint that gets in first"
    with test_tabs {
  play(() => {
    (tom, ann) = (build_school(), teacher("ann"))
    _ = say_down(ann, room_9)
    tab = tom.open_tab("/places/{west}")
    tab.click("Repair")
    kill()
    tab.click("Post the repair and close 1 complaint")
    start([])
    _ = say_down(ann, lab)
    wait(40s)
    expect deeds(tab) == ["tom repaired West", "ann said Lab is down", "ann said Room 9 is down"]
    expect outages(ann) == ["Annex (1): Lab"]
  })
}

test "a repair's list stays as it was loaded, whatever else the technician does on that screen"
    with test_tabs {
  play(() => {
    (tom, ann) = (build_school(), teacher("ann"))
    for number in 1..=41 { tom.send(Server.posts.update(west, "{number}")) }
    _ = say_down(ann, room_9)
    tab = tom.open_tab("/places/{west}")
    _ = say_down(ann, lab)
    wait(5s)

    tab.type("What should teachers know?", "On my way")
    tab.click("Post the update")
    tab.click("Repair")
    tab.click("Update")
    tab.click("Older")
    tab.click("Repair")
    expect checklist(tab) == ["Room 9: ticked", "Lab: late"]
  })
}

test "a repair's list stays as it was loaded when the technician has to sign in again"
    with test_tabs {
  play(() => {
    (_, ann, admin) = (build_school(), teacher("ann"), signed_in("admin"))
    (tia, tia_id) = invited("tia", :technician)
    _ = say_down(ann, room_9)
    tab = tia.open_tab("/places/{west}")
    tab.click("Repair")
    for is_disabled in [true, false] { admin.send(Server.people.set_disabled(tia_id, is_disabled)) }
    _ = say_down(ann, lab)
    expect becomes_true(40s, () => tab.is_visible("Your session has ended."))
    sign_in_by_form(tab, "tia", "a-password")
    wait(5s)
    expect checklist(tab) == ["Room 9: ticked", "Lab: late"]
  })
}

test "a repair's list stays as it was loaded when the screen was reached by Back, while offline"
    with test_tabs {
  play(() => {
    (tom, ann) = (build_school(), teacher("ann"))
    _ = (say_down(ann, room_9), say_down(ann, room_10))
    tab = tom.open_tab("/places/{west}")
    tab.click("One Thread")
    tab.set_network(:offline)
    tab.back()
    tab.click("Repair")
    tab.click("Room 10, from ann")

    _ = say_down(ann, lab)
    wait(10m)
    tab.set_network(:ok)
    wait(40s)
    tab.click("Repair")
    expect checklist(tab) == ["Room 9: ticked", "Room 10: unticked", "Lab: late"]
    tab.click("Post the repair and close 1 complaint")
    expect outages(ann) == ["West (2): Lab, Room 10"]
    expect positions_sent() == [2]
  })
}

type Happening =
  | lose_connection
  | regain_connection
  | hide_tab
  | restart
  | lose_role
  | look_at_tools
  | leave_and_go_back
  | leave_and_go_back_offline

test "whatever happens to an open screen, its repair closes nothing newer than it" with test_tabs {
  set_time_limit(5m)
  happenings: List<Happening> = [each(Happening.all), each(Happening.all), :regain_connection]
  play(() => {
    (_, ann, admin) = (build_school(), teacher("ann"), signed_in("admin"))
    (tia, tia_id) = invited("tia", :technician)
    var newest = say_down(ann, room_9), opened_at = newest
    tab = tia.open_tab("/places/{west}")

    for happening in happenings {
      // This replaces her last one about the lab, so the one that's left came after every opening.
      newest = say_down(ann, lab)
      wait(1s)
      match happening {
        :lose_connection => tab.set_network(:offline)
        :regain_connection => {
          tab.set_network(:ok)
          wait(40s)
        }
        :hide_tab => {
          tab.hide()
          wait(3s)
          tab.show()
        }
        :restart => {
          kill()
          start([])
        }
        :lose_role => for role in [Role.teacher, Role.technician] {
          admin.send(Server.people.set_role(tia_id, role))
          wait(10s)
        }
        :look_at_tools => for tool in ["Repair", "Update"] { tab.click(tool) }
        :leave_and_go_back | :leave_and_go_back_offline => {
          tab.set_network(:ok)
          tab.click("One Thread")
          if happening is :leave_and_go_back_offline { tab.set_network(:offline) }
          tab.back()
          expect becomes_true(10s, () => tab.is_visible("Post the update"))
          opened_at = newest
        }
      }
    }

    tab.click("Repair")
    expect checklist(tab) == ["Room 9: ticked", "Lab: late"]
    tab.click("Post the repair and close 1 complaint")
    expect outages(ann) == ["Annex (1): Lab"]
    expect positions_sent() is [position] and position <= opened_at
  })
}

test "a repair's list starts afresh on going from one place's screen to another's" with test_tabs {
  play(() => {
    (tom, ann) = (build_school(), teacher("ann"))
    _ = (say_down(ann, lab), say_down(ann, gym))
    tab = tom.open_tab("/places/{annex}")
    tab.click("Repair")
    tab.click("Lab, from ann")
    _ = say_down(ann, room_9)
    wait(5s)

    tab.click(css(".place-heading a", text: "Core"))
    tab.click("Repair")
    expect checklist(tab) == ["Gym: ticked", "Lab: ticked", "Room 9: ticked"]

    // The Core's list had the Gym, which isn't West's to close.
    tab.click(css(".diagram a", showing: "West"))
    _ = say_down(ann, room_10)
    wait(5s)
    tab.click("Repair")
    expect checklist(tab) == ["Lab: ticked", "Room 9: ticked", "Room 10: late"]
    tab.click("Post the repair and close 2 complaints")
    expect outages(ann) == ["Core (2): Gym, Room 10"]
    expect deeds(tab)[0] == "tom repaired West" and positions_sent() == [3]
  })
}

test "a repair's list starts afresh on following a link back to its screen" with test_tabs {
  play(() => {
    (tom, ann) = (build_school(), teacher("ann"))
    _ = say_down(ann, room_9)
    tab = tom.open_tab("/places/{west}")
    tab.click("Repair")
    tab.click("Room 9, from ann")
    tab.click("One Thread")
    _ = say_down(ann, lab)
    wait(5s)

    tab.click("West: Likely cause")
    tab.click("Repair")
    expect checklist(tab) == ["Lab: ticked", "Room 9: ticked"]
  })
}

test "Add to the list keeps the technician's ticks, and takes in only what has been shown"
    with test_tabs {
  play(() => {
    (tom, ann) = (build_school(), teacher("ann"))
    _ = say_down(ann, room_9)
    tab = tom.open_tab("/places/{west}")
    tab.click("Repair")
    tab.click("Room 9, from ann")
    _ = say_down(ann, lab)
    wait(5s)

    tab.set_network(:offline)
    _ = say_down(ann, room_10)
    tab.click("Add to the list")
    tab.set_network(:ok)
    wait(40s)
    expect checklist(tab) == ["Lab: ticked", "Room 9: unticked", "Room 10: late"]
    tab.click("Post the repair and close 1 complaint")
    expect outages(ann) == ["West (2): Room 9, Room 10"]
    expect positions_sent() == [2]
  })
}

test "Tick all and Untick all leave a late complaint out of the list" with test_tabs {
  play(() => {
    (tom, ann) = (build_school(), teacher("ann"))
    _ = say_down(ann, lab)
    say_working(ann, room_9)
    _ = say_down(ann, gym)
    tab = tom.open_tab("/places/{core}")
    tab.click("Repair")
    _ = say_down(ann, office)
    wait(5s)
    expect checklist(tab) == ["Gym: ticked", "Lab: unticked", "Office: late"]
    tab.click("Untick all")
    expect checklist(tab) == ["Gym: unticked", "Lab: unticked", "Office: late"]
    tab.click("Tick all")
    expect checklist(tab) == ["Gym: ticked", "Lab: ticked", "Office: late"]
    tab.click("Post the repair and close 2 complaints")
    expect outages(ann) == ["Core (1): Office"] and positions_sent() == [3]
  })
}

test "Tick all doesn't tick a late complaint that's added afterward" with test_tabs {
  play(() => {
    (tom, ann) = (build_school(), teacher("ann"))
    _ = say_down(ann, gym)
    tab = tom.open_tab("/places/{core}")
    tab.click("Repair")
    _ = say_down(ann, lab)
    say_working(ann, office)
    wait(5s)
    tab.click("Tick all")
    tab.click("Add to the list")
    expect checklist(tab) == ["Gym: ticked", "Lab: unticked"]
  })
}

// ## When a backup is restored under an open screen

test "a repair doesn't close a new complaint that has a lost one's serial" with test_tabs {
  play(() => {
    (tom, ann) = (build_school(), teacher("ann"))
    backup = back_up()
    lost = say_down(ann, room_9)
    tab = tom.open_tab("/places/{west}")
    tab.click("Repair")

    restore(backup)
    expect say_down(ann, lab) == lost
    wait(40s)
    tab.click(css("button", showing: "Post the repair"))
    expect outages(ann) == ["Annex (1): Lab"]
    expect tab.is_visible("This screen doesn't match the board. Reload it, and try again.")

    pause()
    tab.reload()
    tab.click("Repair")
    tab.click("Post the repair and close 1 complaint")
    expect outages(ann).is_empty()
  })
}
