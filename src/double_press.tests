// A second press in the same spot does nothing, whatever has moved there. These tests press points
// on the screen, and not controls, so they run in Chromium.
import test_tabs { BrowserTab, css, open_blank_tab, role }
import server/scenarios { TestClient, wait }
import ./account { joined_as }
import ./board { outages }
import ./main { play }
import ./people
import ./posts
import ./recovery { say_all_down }
import ./reports { say_working }
import ./rooms
import ./sample {
  biology, core_switch, first_floor, library, main_office, room_101, room_102, room_103, room_201,
  sample_school,
}
import ./thread

with scenarios, test_tabs

table Device   | width: Int | height: Int | is_touched: Bool {
  desktop      | 1_300      | 800         | false
  small_phone  | 390        | 800         | true
  larger_phone | 412        | 915         | true
}

const gaps: List<Duration> = [300ms, 700ms, 1200ms]

// A point on a device's screen, which stays where it is when the page moves.
data Spot { tab: BrowserTab, device: Device, x: F64, y: F64 }

fn open_on(device: Device, client: TestClient, address: Str) -> BrowserTab {
  tab = client.open_tab(address)
  tab.resize(device.width, device.height)
  tab
}

fn Spot.of(tab: BrowserTab, device: Device, target: Str) -> Spot {
  tab.hover(target)  // This scrolls to it.
  box = tab.bounding_box(target)
  Spot { tab, device, x: box.x + box.width / 2.0, y: box.y + box.height / 2.0 }
}

fn Spot.press(self) {
  page = @tab.bounding_box(css("html"))
  if @device.is_touched {
    @tab.finger_down(css("html"), @x - page.x, @y - page.y)
    @tab.finger_up()
  } else {
    @tab.point_at(css("html"), @x - page.x, @y - page.y)
    @tab.pointer_down()
    @tab.pointer_up()
  }
}

fn Spot.press_twice(self, gap: Duration) {
  @press()
  wait(gap)
  @press()
  wait(2s)
}

// Returns all that has been posted, with the newest first.
fn posted(client: TestClient) -> List<Text> {
  posts = client.send(Server.thread.of(core_switch, none)).posts
  posts.map(it => "{it.author}: {it.place.name} {it.kind.name}")
}

fn keep_rooms(client: TestClient, rooms: [Int]) {
  for room in rooms { client.send(Server.rooms.set_mine(room, true)) }
}

fn own_rooms(client: TestClient) -> List<Int> { client.send(Server.rooms.mine()).map(it => it.id) }

fn waiting(staff: TestClient) -> List<Text> {
  staff.send(Server.people.list()).filter(it => it.role is :waiting).map(it => it.name)
}

test "It's working, pressed twice, doesn't report the next room" {
  set_time_limit(2m)
  (device, gap) = (each(Device.all), each(gaps))
  play(() => {
    (_, ann, bo) = sample_school()
    keep_rooms(ann, [room_101, room_102, room_201])
    say_all_down(bo, [room_201, biology])
    tab = open_on(device, ann, "/")
    Spot.of(tab, device, "Room 102: It's working").press_twice(gap)
    expect posted(ann).filter(it => it.starts_with("Ann")) == ["Ann: Room 102 working"]
    expect outages(ann) == ["Second floor (1): Room 201", "Science wing (1): Biology"]

    Spot.of(tab, device, "Room 201: It's working").press()
    expect outages(ann) == ["Science wing (1): Biology"]
  })
}

test "Let in as a teacher, pressed twice, doesn't let in the next stranger" {
  set_time_limit(2m)
  (device, gap) = (each(Device.all), each(gaps))
  play(() => {
    ((tom, _, _), _, _) = (sample_school(), joined_as("Cy", "cy"), joined_as("Eve", "eve"))
    tab = open_on(device, tom, "/people")
    Spot.of(tab, device, "Let cy@example.com in").press_twice(gap)
    expect waiting(tom) == ["Eve"]
    Spot.of(tab, device, "Let eve@example.com in").press()
    expect waiting(tom).is_empty()
  })
}

test "Mark repaired, pressed twice, doesn't report one of the technician's own rooms" {
  set_time_limit(2m)
  (device, gap) = (each(Device.all), each(gaps))
  play(() => {
    (tom, ann, bo) = sample_school()
    keep_rooms(tom, [main_office])
    say_all_down(ann, [room_101, room_102])
    say_working(bo, library)
    tom.send(Server.posts.update(first_floor, "On my way."))
    tab = open_on(device, tom, "/")
    Spot.of(tab, device, "Mark repaired").press_twice(gap)
    expect posted(tom).filter(it => it.starts_with("Tom"))
      == ["Tom: First floor repair", "Tom: First floor update"]
    expect tab.address() == "/"
  })
}

test "a pin, pressed twice, removes one room" {
  set_time_limit(2m)
  (device, gap) = (each(Device.all), each(gaps))
  play(() => {
    (_, ann, _) = sample_school()
    keep_rooms(ann, [room_101, room_102])
    Spot.of(open_on(device, ann, "/"), device, "Keep Room 101 in your rooms").press_twice(gap)
    expect own_rooms(ann) == [room_102]
  })
}

test "Stop waiting, pressed twice, doesn't leave the board" {
  set_time_limit(2m)
  (device, gap) = (each(Device.all), each(gaps))
  play(() => {
    (tom, ann, bo) = sample_school()
    say_all_down(ann, [room_101, room_102, room_103])
    say_working(bo, room_101)
    tab = open_on(device, tom, "/")
    Spot.of(tab, device, "Stop waiting").press_twice(gap)
    expect tab.address() == "/"
    expect outages(tom) == ["Room 102 (1): Room 102", "Room 103 (1): Room 103"]
  })
}
