// "Mark repaired", on the board's cards. It posts through `posts.repair`, as the form does.
import tasks
import test_tabs { BrowserTab, css, in_row }
import server/scenarios { TestClient, checkpoint, kill, set_peer, start, wait }
import ./board
import ./history
import ./main { play }
import ./people
import ./posts
import ./roles { Role }
import ./helpers/accounts { invited, signed_in }
import ./helpers/actions { say_all_down, say_down, say_working }
import ./helpers/answers { all_rooms, mail_count, outages, positions_sent }
import ./helpers/backups { back_up, restore }
import ./helpers/presses { Spot, pause }
import ./helpers/sample_school {
  biology, core_switch, first_floor, library, load_sample, room_101, room_102, room_103, room_104,
  room_201,
}
import ./helpers/screen { badges, cards, deeds, drawn, headline, news }

with scenarios, test_tabs

fn button_on(card: Str) -> Text { in_row(card, "Mark repaired") }

fn says_it_closed(tab: BrowserTab, complaints: Str) -> Bool {
  tab.is_visible("The repair was posted, and closed {complaints}.")
}

// Returns each repair as who made it, where, and how many complaints it closed. The newest is
// first.
fn repairs(client: TestClient) -> List<Text> {
  listed = client.send(Server.history.repairs()).repairs
  expect listed.all(it => it.note == "")
  listed.map(it => "{it.technician} on {it.place} ({it.complaints})")
}

test "a double press posts one repair like any other, and the technician stays on the board" {
  play(() => {
    (tom, ann, bo) = load_sample()
    say_all_down(ann, [room_101, room_102])
    _ = say_down(bo, room_101)
    tab = tom.open_tab("/")
    tab.double_click(button_on("First floor"))
    expect tab.address() == "/" and headline(tab) == "No outages"
    expect says_it_closed(tab, "3 complaints")
    expect drawn(tab, :repaired) == ["Room 101", "Room 102"]

    anns = ann.open_tab("/")
    expect badges(anns) == List.filled(2, "Repaired, not confirmed")
    expect news(anns) == List.filled(2, "Repaired.")
    expect repairs(ann) == ["Tom on First floor (3)"]
    expect deeds(ann.open_tab("/places/{room_103}")) == ["Tom repaired First floor"]
  })
}

test "a double press posts one repair on a poor connection, and spares the card that moves up" {
  play(() => {
    (tom, ann, bo) = load_sample()
    say_all_down(ann, [room_101, room_201])
    say_working(bo, library)
    tab = tom.open_tab("/")
    tab.set_network(each(:ok, :late_request(5s), :lost_request(1), :lost_reply(1)))
    tab.double_click(button_on("First floor"))
    wait(45s)
    expect repairs(tom) == ["Tom on First floor (1)"] and cards(tab) == ["Second floor"]
  })
}

// The page's own guard misses a slow second tap, and two clicks that the browser counts apart.
test "a second press in the same spot doesn't mark the card that has moved there" {
  (is_touched, gap) = (each(true, false), each(100ms, 700ms))
  play(() => {
    (tom, ann, bo) = load_sample()
    say_all_down(ann, [room_101, room_201])
    say_working(bo, library)
    tab = tom.open_tab("/")
    tab.resize(390, 800)
    button = tab.bounding_box(button_on("First floor"))
    Spot { tab, is_touched, x: button.x + 20.0, y: button.y + 10.0 }.press_twice(gap)
    expect tab.address() == "/" and repairs(tom) == ["Tom on First floor (1)"]
    expect tab.bounding_box(button_on("Second floor")).overlaps(button)
  })
}

test "a teacher can't mark a card repaired, and an admin can" {
  play(() => {
    (_, ann, bo) = load_sample()
    say_all_down(ann, [room_101, room_201])
    say_working(bo, library)
    anns = ann.open_tab("/")
    expect cards(anns) == ["First floor", "Second floor"] and not anns.is_visible("Mark repaired")
    shown = ann.send(Server.board.overview())
    call = Server.posts.repair(first_floor, shown.position, shown.outages[0].complaints, "")
    expect ann.send(call) fails e and e.kind is :forbidden

    tab = signed_in("admin").open_tab("/")
    tab.click(button_on("First floor"))
    expect says_it_closed(tab, "1 complaint") and cards(tab) == ["Second floor"]
    expect repairs(ann) == ["Admin on First floor (1)"]
  })
}

test "a room's own outage outlasts a repair above it, and has its own button" {
  play(() => {
    (tom, ann, bo) = load_sample()
    _ = say_down(ann, room_104)
    say_working(bo, room_103)
    say_all_down(ann, [room_201, biology])
    tab = tom.open_tab("/")
    tab.click(button_on("Core switch"))
    expect says_it_closed(tab, "2 complaints")
    expect cards(tab) == ["Room 104"] and tab.is_visible("Room 104: Down")

    pause()
    tab.click(button_on("Room 104"))
    expect says_it_closed(tab, "1 complaint") and headline(tab) == "No outages"
    expect repairs(tom) == ["Tom on Room 104 (1)", "Tom on Core switch (2)"]
  })
}

test "a device's outage and its recovery are marked repaired apart" {
  (card, closed, left) = each(
    ("Core switch", "2 complaints", "1 outage, 1 room to check again"),
    ("Checking again: Core switch", "1 complaint", "1 outage, 2 rooms down"),
  )

  play(() => {
    (tom, ann, bo) = load_sample()
    say_all_down(ann, [room_101, room_102, room_201, biology])
    say_working(bo, room_101)
    anns = ann.open_tab("/")
    for room in ["Room 201", "Biology"] { anns.click("{room}: Still down") }
    expect cards(anns).size == 2 and not anns.is_visible("Mark repaired")

    tab = tom.open_tab("/")
    tab.click(button_on(card))
    expect says_it_closed(tab, closed) and headline(tab) == left
  })
}

test "marking a recovery repaired drops the mail that was held up" {
  play(() => {
    (tom, ann, bo) = load_sample()
    set_peer("smtp", :down)
    say_all_down(ann, [room_101, room_102, room_103])
    say_working(bo, room_101)
    tab = tom.open_tab("/")
    tab.click(button_on("Checking again: First floor"))
    expect says_it_closed(tab, "2 complaints")

    since = checkpoint()
    set_peer("smtp", :ok)
    wait(15m)
    expect mail_count(since) == 0
  })
}

test "no card on a place's own screen has the button" {
  play(() => {
    (tom, ann, bo) = load_sample()
    say_all_down(ann, all_rooms(ann))
    if each(false, true) { say_working(bo, room_101) }
    for place in [core_switch, first_floor, room_102] {
      tab = tom.open_tab("/places/{place}")
      expect cards(tab).size == 1 and not tab.is_visible("Mark repaired")
    }
  })
}

// ## Complaints that come after the board was opened

const stays_open = "came in after you opened the board, and will stay open."

fn late_notices(tab: BrowserTab) -> List<Text> { tab.texts(css(".outage .late p")) }

test "a complaint that appears on an open board stays out of its card's repair" {
  play(() => {
    (tom, ann, _) = load_sample()
    say_all_down(ann, [room_101, room_102])
    tab = tom.open_tab("/")
    _ = say_down(ann, room_103)
    wait(5s)
    expect tab.is_visible("3 complaints from 3 rooms")
    expect late_notices(tab) == ["1 complaint {stays_open}"]
    tab.click("Mark repaired")
    expect says_it_closed(tab, "2 complaints") and positions_sent() == [2]
    pause()
    expect outages(tom) == ["First floor (1): Room 103"] and tab.is_disabled("Mark repaired")

    // Opening the board again takes it in.
    if each(true, false) {
      tab.reload()
    } else {
      for link in ["Repairs", "Board"] { tab.click(link) }
    }

    tab.click("Mark repaired")
    expect headline(tab) == "No outages" and positions_sent() == [2, 4]
  })
}

test "including a card's late complaints takes in no other card's, and none that come later" {
  play(() => {
    (tom, ann, bo) = load_sample()
    tab = tom.open_tab("/")
    say_all_down(ann, [room_101, room_102, room_201])
    say_working(bo, library)
    wait(5s)
    expect late_notices(tab) == ["2 complaints {stays_open}", "1 complaint {stays_open}"]
    expect cards(tab).all(card => tab.is_disabled(button_on(card)))

    tab.click("Include them")
    expect late_notices(tab) == ["1 complaint {stays_open}"]
    expect tab.is_disabled(button_on("Second floor"))
    _ = say_down(ann, room_102)  // This is a "Still down".
    wait(5s)
    tab.click(button_on("First floor"))
    expect says_it_closed(tab, "1 complaint") and positions_sent() == [4]
    expect outages(tom).sorted() == ["First floor (1): Room 102", "Second floor (1): Room 201"]
  })
}

test "a late complaint stays out of a recovery's repair too" {
  play(() => {
    (tom, ann, bo) = load_sample()
    say_all_down(ann, [room_101, room_102])
    tab = tom.open_tab("/")
    _ = say_down(ann, room_103)
    say_working(bo, room_101)
    wait(5s)
    expect late_notices(tab) == ["1 complaint {stays_open}"]
    tab.click("Mark repaired")
    expect outages(tom) == ["First floor (waiting): Room 103"]
    pause()
    tab.click("Include it")
    tab.click("Mark repaired")
    expect headline(tab) == "No outages"
  })
}

test "the board and a place's screen each count from their own opening" {
  play(() => {
    (tom, ann, _) = load_sample()
    _ = say_down(ann, room_101)
    tab = tom.open_tab("/")
    _ = say_down(ann, room_102)
    wait(5s)
    tab.click(css(".outage h3 a"))
    tab.click("Repair")
    _ = say_down(ann, room_103)
    wait(5s)
    expect tab.texts(css(".late li")) == ["Room 103 Ann"]

    tab.click("One Thread")
    expect late_notices(tab).is_empty()
    tab.click("Mark repaired")
    expect says_it_closed(tab, "3 complaints") and positions_sent() == [3]
  })
}

test "whatever happens to an open board, it closes nothing newer than it" {
  play(() => {
    ((_, ann, _), (tia, tia_id)) = (load_sample(), invited("Tia", :technician))
    _ = say_down(ann, room_101)
    tab = tia.open_tab("/")
    match each("offline", "hidden", "restart", "demoted", "back") {
      "offline" => tab.set_network(:offline)
      "hidden" => tab.hide()
      "restart" => {
        kill()
        start([])
      }
      "demoted" => signed_in("admin").send(Server.people.set_role(tia_id, Role.teacher))
      else => {
        tab.click("Repairs")
        tab.set_network(:offline)
        tab.back()
      }
    }

    _ = say_down(ann, room_102)
    wait(2m)
    signed_in("admin").send(Server.people.set_role(tia_id, Role.technician))
    tab.set_network(:ok)
    tab.show()
    wait(40s)
    expect late_notices(tab) == ["1 complaint {stays_open}"]
    tab.click("Mark repaired")
    expect outages(ann) == ["First floor (1): Room 102"] and positions_sent() == [1]
  })
}

test "a press that's overtaken closes just what its card showed, wherever that has gone" {
  play(() => {
    (tom, ann, bo) = load_sample()
    say_all_down(ann, [room_101, room_102, room_103])
    tab = tom.open_tab("/")
    tab.set_network(:late_request(5s))
    tab.click("Mark repaired")
    say_all_down(ann, [room_103, room_201])
    is_recovery = each(false, true)
    if is_recovery { say_working(bo, room_201) }
    wait(10s)
    expect repairs(tom) == ["Tom on First floor (2)"]
    left = if is_recovery { "(waiting): Room 103" } else { "(2): Room 103, Room 201" }
    expect outages(tom) == ["Main building {left}"]
  })
}

test "after a restore, a board that had seen what was lost can't mark a card repaired" {
  play(() => {
    (tom, ann, _) = load_sample()
    backup = back_up()
    lost = say_down(ann, room_101)
    tab = tom.open_tab("/")
    restore(backup)
    expect say_down(ann, room_102) == lost
    wait(40s)
    tab.click("Mark repaired")
    expect tab.is_visible("This screen doesn't match the board. Reload it, and try again.")
    expect outages(tom) == ["First floor (1): Room 102"]
  })
}

test "when two technicians mark one card as a complaint comes, only that card's are closed, once" {
  play(() => simulate(only: [], () => {
    ((tom, ann, bo), admin) = (load_sample(), signed_in("admin"))
    _ = say_down(ann, room_104)
    say_working(bo, room_103)
    say_all_down(ann, [room_201, biology])
    shown = tom.send(Server.board.overview())
    call = Server.posts.repair(core_switch, shown.position, shown.outages[0].complaints, "")
    results = tasks.map_index(3, i => {
      if i == 2 { say_down(bo, room_201) } else { [copy tom, copy admin][i].send(call) }
    })

    expect results[..2].sorted() == [0, 2]
    expect outages(tom) == ["Room 104 (1): Room 104", "Second floor (1): Room 201"]
  }))
}
