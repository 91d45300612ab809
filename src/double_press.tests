// A second press in the same spot does nothing, whatever has moved there. These tests press points
// on the screen, and not controls, so they run in Chromium.
import test_tabs { BrowserTab, css, role }
import server/scenarios { StoredRow, TestClient, anonymous, stored_rows, wait }
import ./main { play }
import ./people
import ./posts
import ./rooms
import ./thread
import ./helpers/accounts { joined_as, signed_in }
import ./helpers/actions { keep_rooms, say_all_down, say_working }
import ./helpers/answers { outages }
import ./helpers/presses { Device, Spot, open_on }
import ./helpers/sample_school {
  biology, core_switch, first_floor, gym, library, load_sample, main_office, room_101, room_102,
  room_103, room_104, room_201,
}

with scenarios, test_tabs

const gaps: List<Duration> = [300ms, 700ms, 1200ms]

// Returns all that has been posted, with the newest first.
fn posted(client: TestClient) -> List<Text> {
  posts = client.send(Server.thread.of(core_switch, none)).posts
  posts.map(it => "{it.author}: {it.place.name} {it.kind.name}")
}

fn own_rooms(client: TestClient) -> List<Int> { client.send(Server.rooms.mine()).map(it => it.id) }

fn waiting(staff: TestClient) -> List<Text> {
  staff.send(Server.people.list()).filter(it => it.role is :waiting).map(it => it.name)
}

test "It's working, pressed twice, doesn't report the next room" {
  set_time_limit(2m)
  (device, gap) = (each(Device.all), each(gaps))
  play(() => {
    (_, ann, bo) = load_sample()
    keep_rooms(ann, [room_101, room_102, room_201])
    say_all_down(bo, [room_201, biology])
    tab = open_on(device, ann, "/")
    Spot.of(tab, device, "Room 102: It's working").press_twice(gap)
    expect posted(ann).filter(it => it.starts_with("Ann")) == ["Ann: Room 102 working"]
    expect outages(ann) == ["Second floor (1): Room 201", "Science wing (1): Biology"]

    Spot.of(tab, device, "Room 201: It's working").press()
    expect outages(ann) == ["Science wing (1): Biology"]
  })
}

test "Let in as a teacher, pressed twice, doesn't let in the next stranger" {
  set_time_limit(2m)
  (device, gap) = (each(Device.all), each(gaps))
  play(() => {
    ((tom, _, _), _, _) = (load_sample(), joined_as("Cy", "cy"), joined_as("Eve", "eve"))
    tab = open_on(device, tom, "/people")
    Spot.of(tab, device, "Let cy@example.com in").press_twice(gap)
    expect waiting(tom) == ["Eve"]
    Spot.of(tab, device, "Let eve@example.com in").press()
    expect waiting(tom).is_empty()
  })
}

test "Mark repaired, pressed twice, doesn't report one of the technician's own rooms" {
  set_time_limit(2m)
  (device, gap) = (each(Device.all), each(gaps))
  play(() => {
    (tom, ann, bo) = load_sample()
    keep_rooms(tom, [main_office])
    say_all_down(ann, [room_101, room_102])
    say_working(bo, library)
    tom.send(Server.posts.update(first_floor, "On my way."))
    tab = open_on(device, tom, "/")
    Spot.of(tab, device, "Mark repaired").press_twice(gap)
    expect posted(tom).filter(it => it.starts_with("Tom"))
      == ["Tom: First floor repair", "Tom: First floor update"]
    expect tab.address() == "/"
  })
}

test "a pin, pressed twice, removes one room" {
  set_time_limit(2m)
  (device, gap) = (each(Device.all), each(gaps))
  play(() => {
    (_, ann, _) = load_sample()
    keep_rooms(ann, [room_101, room_102])
    Spot.of(open_on(device, ann, "/"), device, "Keep Room 101 in your rooms").press_twice(gap)
    expect own_rooms(ann) == [room_102]
  })
}

test "Stop waiting, pressed twice, doesn't leave the board" {
  set_time_limit(2m)
  (device, gap) = (each(Device.all), each(gaps))
  play(() => {
    (tom, ann, bo) = load_sample()
    say_all_down(ann, [room_101, room_102, room_103])
    say_working(bo, room_101)
    tab = open_on(device, tom, "/")
    Spot.of(tab, device, "Stop waiting").press_twice(gap)
    expect tab.address() == "/"
    expect outages(tom) == ["Room 102 (1): Room 102", "Room 103 (1): Room 103"]
  })
}

// ## Every button that saves

// `opener` is pressed to get to the button, and `field` is filled in. Either may be blank.
table Button   | address: Str | opener: Str               | field: Str                   | label: Str {
  down         | "/"          | ""                        | ""                           | "Main office: It's down"
  working      | "/"          | ""                        | ""                           | "Gym: It's working"
  withdraw     | "/"          | ""                        | ""                           | "Wrong room? Withdraw your complaint"
  pin          | "/"          | ""                        | ""                           | "Keep Gym in your rooms"
  add_room     | "/"          | ""                        | "Add another room"           | "Lab A"
  stop_waiting | "/"          | ""                        | ""                           | "Stop waiting"
  update       | "/places/7"  | ""                        | "What should teachers know?" | "Post the update"
  repair       | "/places/7"  | "Repair"                  | ""                           | "Post the repair and close 1 complaint"
  notes        | "/places/7"  | "Edit the notes"          | "Notes"                      | "Save the notes"
  add_device   | "/network"   | ""                        | "Name"                       | "Add the device"
  edit_place   | "/network/7" | ""                        | "Name"                       | "Save"
  add_rooms    | "/network/7" | ""                        | "Rooms to connect to it"     | "Add the rooms"
  remove       | "/network/5" | "Remove from the network" | ""                           | "Remove"
  set_role     | "/people"    | "Change ann@example.com"  | ""                           | "Make technician"
  disable      | "/people"    | "Change ann@example.com"  | ""                           | "Disable"
  rename       | "/account"   | ""                        | "Your name"                  | "Change name"
}

// Returns what a press could change: the screen, the focus and the saved rows.
fn snapshot(tab: BrowserTab) -> (Text, Text?, List<StoredRow>) {
  focused: Text? = if tab.count(css(":focus")) > 0 { tab.name_of(css(":focus")) } else { none }
  (tab.screen(), focused, stored_rows())
}

test "after any button that saves, a second press changes nothing" {
  set_time_limit(5m)
  (button, device) = (each(Button.all), each(Device.desktop, Device.small_phone))
  play(() => {
    ((_, ann, bo), admin) = (load_sample(), signed_in("admin"))
    say_all_down(ann, [room_101, room_102])
    say_working(bo, room_101)
    say_all_down(admin, [gym])
    keep_rooms(admin, [main_office])
    tab = open_on(device, admin, button.address)
    if button.opener != "" { tab.click(button.opener) }
    if button.field != "" { tab.type(button.field, "Lab") }
    target = if button is :add_room { role(:option, button.label) } else { Text(button.label) }
    (spot, before) = (Spot.of(tab, device, target), stored_rows())
    spot.press()
    wait(700ms)
    after_one = snapshot(tab)
    spot.press()
    expect after_one.2 != before and snapshot(tab) == after_one
  })
}

test "after Include them, a second press changes nothing" {
  device = each(Device.all)
  play(() => {
    (tom, ann, _) = load_sample()
    keep_rooms(tom, [main_office, room_201, gym])
    tab = open_on(device, tom, "/")
    say_all_down(ann, [room_101, room_102])
    wait(5s)
    spot = Spot.of(tab, device, "Include them")
    spot.press()
    spot.bring_under("Gym: It's down")
    spot.press()
    expect not tab.is_visible("Include them") and posted(tom).all(it => it.starts_with("Ann"))
  })
}

test "after Sign in, a second press doesn't act on the board that has loaded" {
  play(() => {
    (_, ann, _) = load_sample()
    keep_rooms(ann, [room_101, room_102, room_103, room_104])
    tab = open_on(:small_phone, anonymous(), "/")
    tab.type("Email", "ann@example.com")
    tab.type("Password", "a-password")
    spot = Spot.of(tab, :small_phone, "Sign in").moved(80.0, 0.0)
    spot.press()
    spot.bring_under("Room 103: It's working")
    spot.press()
    expect posted(ann).is_empty()
    wait(2s)
    spot.press()
    expect posted(ann) == ["Ann: Room 103 working"]
  })
}

// ## Where the rule ends

// Returns Ann, and the spot where she has just said that Room 101 is down. She has four rooms.
fn after_a_press(device: Device) -> (TestClient, Spot) {
  (_, ann, _) = load_sample()
  keep_rooms(ann, [room_101, room_102, room_103, room_104])
  spot = Spot.of(open_on(device, ann, "/"), device, "Room 101: It's down")
  spot.press()
  (ann, spot)
}

test "the spot is a fingertip wide, and lasts for a second and a half" {
  set_time_limit(2m)
  device = each(Device.desktop, Device.small_phone)
  (shift, gap, count) = each((25.0, 1200ms, 1), (50.0, 600ms, 2), (0.0, 1500ms, 2))
  play(() => {
    (ann, spot) = after_a_press(device)
    wait(gap)
    spot.moved(shift, 0.0).press()
    expect posted(ann).size == count
  })
}

test "a press that does nothing doesn't make the wait longer" {
  play(() => {
    (ann, spot) = after_a_press(:desktop)
    for _ in 0..2 {
      wait(900ms)
      spot.press()
    }

    expect posted(ann) == ["Ann: Room 101 still_down", "Ann: Room 101 down"]
  })
}

test "a press that's begun in time does nothing, however long it's held" {
  play(() => {
    (ann, spot) = after_a_press(:desktop)
    wait(700ms)
    spot.tab.pointer_down()
    wait(2s)
    spot.tab.pointer_up()
    expect posted(ann).size == 1
  })
}

test "typing and a press elsewhere work meanwhile, and don't free the first spot" {
  play(() => {
    (ann, spot) = after_a_press(:desktop)
    spot.tab.type("Details about Room 102", "Fine")
    spot.tab.click("Room 102: It's working")
    spot.press()
    expect posted(ann) == ["Ann: Room 102 working", "Ann: Room 101 down"]
    expect ann.send(Server.thread.of(room_102, none)).posts[0].note == "Fine"
  })
}

test "a finger can scroll from the spot" {
  play(() => {
    (_, spot) = after_a_press(:small_phone)
    spot.tab.finger_down(css("html"), spot.x, spot.y)
    spot.tab.finger_move(css("html"), spot.x, spot.y - 150.0)
    spot.tab.finger_up()
    expect spot.tab.bounding_box(css("html")).y < -100.0
  })
}

test "a button that saves nothing can be pressed twice" {
  play(() => {
    tab = open_on(:desktop, load_sample().0, "/people")
    Spot.of(tab, :desktop, "Change ann@example.com").press_twice(700ms)
    expect not tab.is_visible("Disable")
    tab.click("Change ann@example.com")
    expect tab.is_visible("Disable")
  })
}

test "Enter, pressed twice on a button, posts once, and works at once on the next" {
  play(() => {
    (_, ann, _) = load_sample()
    tab = ann.open_tab("/places/{room_101}")
    tab.press_in("Room 101: It's down", "enter")
    wait(700ms)
    tab.press("enter")
    tab.press_in("Room 101: It's working", "enter")
    expect posted(ann) == ["Ann: Room 101 working", "Ann: Room 101 down"]
  })
}

test "Enter, pressed twice in a field, is typing, and saves both times" {
  play(() => {
    tab = load_sample().1.open_tab("/account")
    for name in ["Anne", "Annette"] {
      tab.type("Your name", name)
      tab.press("enter")
      wait(700ms)
      expect tab.texts(css(".own-name")) == [name]
    }
  })
}

test "someone who keeps pressing for a slow reply doesn't press what it brings" {
  play(() => {
    (_, ann, _) = load_sample()
    keep_rooms(ann, [room_101, room_102])
    tab = open_on(:desktop, ann, "/")
    spot = Spot.of(tab, :desktop, "Keep Room 101 in your rooms")
    tab.set_network(:late_reply(1900ms))
    spot.press()
    wait(1600ms)
    spot.press_twice(1200ms)
    expect own_rooms(ann) == [room_102]
  })
}
