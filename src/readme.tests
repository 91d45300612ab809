// What README.md tells people that they'll see.
import test_tabs { BrowserTab, css, open_tab }
import server/scenarios { wait }
import ./board
import ./main { play }
import ./network
import ./helpers/accounts { sign_in_by_form }
import ./helpers/actions { move, post_repair, say_all_down, say_down, say_working }
import ./helpers/answers { outages }
import ./helpers/backups { back_up, restore }
import ./helpers/presses { pause }
import ./helpers/sample_school {
  first_floor, load_sample, room_101, room_102, room_103, room_104, science_wing,
}
import ./helpers/screen { badges, cards, headline, news, room_card }

with scenarios, test_tabs

// A place's screen has a second link with that name.
fn go_to_board(tab: BrowserTab) { tab.click(css(".shell > header a", text: "Board")) }

// This starts and ends on the board.
fn report(tab: BrowserTab, room: Str, answer: Str) {
  tab.click(css(".diagram .room", text: room))
  tab.click("{room}: {answer}")
  go_to_board(tab)
  pause()
}

test "the example follows an outage from its complaints to its repair" {
  play(() => {
    tab = open_tab("/")
    sign_in_by_form(tab, "admin", "a-password")
    pause()
    tab.click("Record the network")
    tab.click("Load a sample school")
    go_to_board(tab)

    report(tab, "Room 101", "It's down")
    expect cards(tab) == ["First floor"]
    report(tab, "Room 201", "It's down")
    expect cards(tab) == ["Main building"] and tab.is_visible("2 complaints from 2 rooms")
    expect tab.is_visible("Not ruled out above it: Core switch.")
    report(tab, "Staff room", "It's working")
    expect tab.is_visible("Core switch is ruled out: Staff room was working through it just now.")

    tab.click(css(".outage h3 a"))
    tab.type("What should teachers know?", "On my way.")
    tab.click("Post the update")
    go_to_board(tab)
    expect news(tab) == ["On my way.", "On my way."]

    pause()
    tab.click("Mark repaired")
    expect headline(tab) == "No outages"
      and badges(tab) == List.filled(2, "Repaired, not confirmed")
    tab.click("Repairs")
    expect tab.texts(css("tbody tr > :first-child")) == ["Main building"]
  })
}

test "a complaint follows its room when that's moved, unless its repair is posted first" {
  play(() => {
    (tom, ann, bo) = load_sample()
    anns = say_down(ann, room_101)
    say_all_down(bo, [room_102, room_103])
    is_repaired = each(false, true)
    if is_repaired { expect post_repair(tom, room_101, 3, [anns]) == 1 }
    move(tom, room_101, science_wing)

    if is_repaired {
      expect outages(tom) == ["First floor (2): Room 102, Room 103"]
      expect badges(ann.open_tab("/"), room_card("Room 101")) == ["Repaired, not confirmed"]
    } else {
      expect outages(tom) == ["Core switch (3): Room 101, Room 102, Room 103"]
    }
  })
}

test "Still down puts a mistaken It's working right, and the outage keeps its beginning" {
  play(() => {
    (_, ann, bo) = load_sample()
    _ = say_down(ann, room_101)
    began = ann.send(Server.board.overview()).outages[0].since
    wait(10m)
    say_all_down(ann, [room_102, room_103])
    say_working(bo, room_104)
    expect outages(ann)
      == ["Room 101 (1): Room 101", "Room 102 (1): Room 102", "Room 103 (1): Room 103"]

    say_all_down(ann, [room_101, room_102])
    expect outages(ann) == ["First floor (2): Room 101, Room 102", "Room 103 (1): Room 103"]
    _ = say_down(ann, room_103)
    expect outages(ann) == ["First floor (3): Room 101, Room 102, Room 103"]
    expect ann.send(Server.board.overview()).outages[0].since == began
  })
}

test "a page from before a restore can report on a newer room that got a lost one's id" {
  play(() => {
    (tom, ann, _) = load_sample()
    backup = back_up()
    tom.send(Server.network.add_rooms(first_floor, "Room 105"))
    tab = ann.open_tab("/")
    tab.click("Room 105: No recent reports")
    tab.set_network(:offline)
    restore(backup)
    tom.send(Server.network.add_rooms(science_wing, "Greenhouse"))
    tab.click("Room 105: It's down")
    tab.set_network(:ok)
    wait(40s)
    expect outages(tom) == ["Science wing (1): Greenhouse"]
  })
}
