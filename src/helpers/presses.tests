// Presses on one spot of the screen, which the page guards for a moment after a save. A test that
// uses a Spot runs in Chromium.
import test_tabs { BoundingBox, BrowserTab, css }
import server/scenarios { TestClient, wait }

// Waits until the last press's spot can be pressed again.
pub fn pause() { wait(1500ms) }

pub table Device | width: Int | height: Int | is_touched: Bool {
  desktop        | 1_300      | 800         | false
  small_phone    | 390        | 800         | true
  larger_phone   | 412        | 915         | true
}

// A point on a device's screen, which stays where it is when the page moves.
pub data Spot { tab: BrowserTab, is_touched: Bool, x: F64, y: F64 }

pub fn open_on(device: Device, client: TestClient, address: Str) -> BrowserTab {
  tab = client.open_tab(address)
  tab.resize(device.width, device.height)
  tab
}

pub fn Spot.of(tab: BrowserTab, device: Device, target: Str) -> Spot {
  // Hovering scrolls to it, but may leave it behind the bar at the foot of a phone's screen.
  tab.hover(target)
  if tab.bounding_box(target).y > F64(device.height - 100) { tab.scroll_by(target, 0.0, 100.0) }
  box = tab.bounding_box(target)
  (x, y) = (box.x + box.width / 2.0, box.y + box.height / 2.0)
  Spot { tab, is_touched: device.is_touched, x, y }
}

pub fn Spot.press(self) {
  front = css(if @tab.count(css("dialog[open]")) > 0 { "dialog[open]" } else { "html" })
  box = @tab.bounding_box(front)
  if @is_touched {
    @tab.finger_down(front, @x - box.x, @y - box.y)
    @tab.finger_up()
  } else {
    @tab.point_at(front, @x - box.x, @y - box.y)
    @tab.pointer_down()
    @tab.pointer_up()
  }
}

pub fn Spot.moved(self, right: F64, down: F64) -> Spot {
  Spot { ..self, x: @x + right, y: @y + down }
}

// Scrolls the page until a control is level with the spot.
pub fn Spot.bring_under(self, target: Str) {
  box = @tab.bounding_box(target)
  @tab.scroll_by(css("html"), 0.0, box.y + box.height / 2.0 - @y)
  expect @tab.bounding_box(target).overlaps(BoundingBox { x: @x, y: @y, width: 1.0, height: 1.0 })
}

pub fn Spot.press_twice(self, gap: Duration) {
  @press()
  wait(gap)
  @press()
  wait(2s)
}
