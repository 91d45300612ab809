// Reports from a card that has fallen behind the server.
import test_tabs { BrowserTab, css }
import server/scenarios { TestClient, becomes_true, wait }
import ./board
import ./main { play }
import ./reports
import ./rooms
import ./thread
import ./helpers/actions { keep_rooms, say_down, take_back }
import ./helpers/answers { on_card, outages, with_status }
import ./helpers/backups { back_up, restore }
import ./helpers/sample_school { first_floor, load_sample, room_101, room_102, room_201 }
import ./helpers/screen { badges, deeds }

with scenarios

// ## When "It's working" is held up on its way

const check_again = "Room 101 has just been reported down. Please check it again."

// The page sends it again after two seconds, and the first try arrives after five.
fn press_working_slowly(tab: BrowserTab) {
  tab.set_network(:late_request(5s))
  tab.click("Room 101: It's working")
}

test "a late It's working is refused if a complaint overtook it, and can be pressed again"
    with test_tabs {
  play(() => {
    (tom, ann, bo) = load_sample()
    _ = say_down(ann, room_102)
    keep_rooms(bo, [room_101])
    tab = bo.open_tab(each("/places/{room_101}", "/"))
    tab.type("Details about Room 101", "Fine here")
    press_working_slowly(tab)
    _ = say_down(ann, room_101)
    wait(6s)

    expect outages(tom) == ["First floor (2): Room 101, Room 102"]
    expect deeds(tom.open_tab("/places/{first_floor}"))
      == ["Ann said Room 101 is down", "Ann said Room 102 is down"]
    expect tab.is_visible(check_again) and tab.value("Details about Room 101") == "Fine here"

    expect becomes_true(10s, () => badges(tab) == ["Down"])
    tab.click("Room 101: It's working")
    expect becomes_true(10s, () => badges(tab) == ["Working"])
    expect outages(tom) == ["First floor (waiting): Room 102"]
    expect tom.send(Server.thread.of(room_101, none)).posts[0].note == "Fine here"
    expect not tab.is_visible(check_again)
  })
}

test "a late It's working is refused if a Still down overtook it" with test_tabs {
  play(() => {
    (tom, ann, bo) = load_sample()
    _ = say_down(ann, room_101)
    tab = bo.open_tab("/places/{room_101}")
    press_working_slowly(tab)
    _ = say_down(ann, room_101)
    wait(6s)
    expect outages(tom) == ["First floor (1): Room 101"] and tab.is_visible(check_again)
  })
}

test "a late It's working isn't refused for a complaint that has ended, or another room's"
    with test_tabs {
  play(() => {
    (tom, ann, bo) = load_sample()
    press_working_slowly(bo.open_tab("/places/{room_101}"))
    take_back(ann, say_down(ann, room_101))
    _ = say_down(ann, room_102)
    wait(6s)
    expect with_status(tom, :working) == "Core switch, First floor, Main building, Room 101"
    expect outages(tom) == ["Room 102 (1): Room 102"]
  })
}

test "a press that's made offline leaves a complaint that the page had missed" with test_tabs {
  play(() => {
    (tom, ann, bo) = load_sample()
    tab = bo.open_tab("/places/{room_101}")
    tab.set_network(:offline)
    _ = say_down(ann, room_101)
    tab.click("Room 101: It's working")
    wait(each(3s, 2m))
    tab.set_network(:ok)
    wait(40s)
    expect outages(tom) == ["First floor (1): Room 101"]
    tab.click("Room 101: It's working")
    expect outages(tom).is_empty()
  })
}

test "a press that was refused stays refused when its first try turns up" with test_tabs {
  play(() => {
    (tom, ann, bo) = load_sample()
    tab = bo.open_tab("/places/{room_101}")
    press_working_slowly(tab)
    complaint = say_down(ann, room_101)
    expect becomes_true(4s, () => tab.is_visible(check_again))
    take_back(ann, complaint)
    wait(10s)
    expect with_status(tom, :working) == ""
  })
}

test "after a restore, It's working is only refused for a complaint that's new to its card" {
  play(() => {
    (tom, ann, bo) = load_sample()
    backup = back_up()
    lost = say_down(ann, room_101)
    press = Server.reports.working(room_101, on_card(bo, room_101), "")
    restore(backup)
    expect say_down(ann, room_101) == lost
    expect bo.send(press) fails e and e.message == check_again
    take_back(ann, lost)
    bo.send(press)
    expect with_status(tom, :working) == "Core switch, First floor, Main building, Room 101"
  })
}

// ## When a withdrawal comes from before a restore

test "after a restore, a withdrawal doesn't close a new complaint that has a lost one's serial"
    with test_tabs {
  play(() => {
    (tom, ann, _) = load_sample()
    backup = back_up()
    lost = say_down(ann, room_101)
    phone = ann.open_tab("/")
    phone.set_network(:offline)
    restore(backup)
    expect say_down(ann, room_201) == lost
    phone.click("Wrong room? Withdraw your complaint")
    wait(each(0s, 10s))
    phone.set_network(:ok)
    wait(40s)
    expect outages(tom) == ["Second floor (1): Room 201"]
    expect deeds(tom.open_tab("/places/{room_201}")) == ["Ann said Room 201 is down"]
    expect phone.is_visible("That complaint is no longer on the board.")

    expect phone.texts(css(".room-card h3")) == ["Room 201"]
    phone.click("Wrong room? Withdraw your complaint")
    expect outages(tom).is_empty()
  })
}

type SomeRoom = Int where room_101 <= it <= room_102
data Complaining { room: SomeRoom, is_ann: Bool }

// Returns the serials of the complaints.
fn complain(ann: TestClient, bo: TestClient, all: [Complaining]) -> List<Int> {
  all.map(it => say_down(if it.is_ann { ann } else { bo }, it.room))
}

fn live_serials(client: TestClient) -> List<Int> {
  client.send(Server.board.overview()).outages.flat_map(it => it.complaints).sorted()
}

test "a withdrawal closes the complaint that its card showed or none, whatever a restore loses" (
  kept: List<Complaining>,
  lost: List<Complaining>,
  later: List<Complaining>,
) {
  set_time_limit(5m)
  play(() => {
    (_, ann, bo) = load_sample()
    _ = complain(ann, bo, kept)
    backup = back_up()
    lost_serials = complain(ann, bo, lost)
    cards = ann.send(Server.rooms.mine())
    anns = ann.send(Server.thread.of(first_floor, none)).complaints.filter(it => it.author == "Ann")
    restore(backup)
    _ = complain(ann, bo, later)
    for card in cards {
      (before, own) = (live_serials(ann), anns.first_where(it => it.room == card.name)?.serial)
      is_open = own is some(serial) and before.has(serial) and not lost_serials.has(serial)
      is_refused = ann.send(Server.reports.withdraw(card.own_complaint else continue)) fails _
      expect is_refused == not is_open
      expect live_serials(ann) == before.filter(serial => is_refused or serial != own)
    }
  })
}
