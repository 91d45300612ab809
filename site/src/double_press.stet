// A save often moves another control under the finger that pressed. So for a moment afterward, a
// press in the same spot does nothing. Stet's own guard misses one that's slow.
import browser
import json { Json }

const guard_lasts = 1500ms
const fingertip = 32.0  // in pixels, from the first press

data Point { x: F64, y: F64 }  // in the window

// A pointer's position is only read if another press follows soon, since a page test that reads one
// has to move to Chromium, which is much slower.
type Spot = pointer(MouseEvent) | point(Point)

fn Spot.position(self) -> Point {
  match self {
    :pointer(event) => Point { x: event.client_x, y: event.client_y }
    :point(point) => point
  }
}

var pressed: Spot? = none
var guards: List<(Spot, Moment)> = []
var is_dropping = false  // whether the pointer last went down in a guarded spot

// Guards the spot of the press that's being handled. Call it before saving anything.
pub fn guard() {
  @guards = live_guards()
  if @pressed.take() is some(spot) { @guards.push((spot, Clock.now())) }
}

fn live_guards() -> List<(Spot, Moment)> {
  now = Clock.now()
  @guards.filter(((_, since)) => since <= now < since + guard_lasts)
}

fn guarded_points() -> List<Point> { live_guards().map(it => it.0.position()) }

// These capture each event at the window, so they come before the page's handlers.
task watch_presses {
  window.on_pointerdown(event => begin_press(event), capture: true)
  window.on_mousedown(event => if @is_dropping { drop(event) }, capture: true)
  window.on_pointerup(event => if @is_dropping { drop(event) }, capture: true)
  window.on_mouseup(event => if @is_dropping { drop(event) }, capture: true)
  window.on_dblclick(event => if @is_dropping { drop(event) }, capture: true)
  window.on_click(
    event => if event.detail == 0 { press_by_key(event) } else if @is_dropping { drop(event) },
    capture: true,
  )
  window.on_keydown(_ => @pressed = none, capture: true)
}

// A finger can still scroll from a guarded spot, since that's no default action of these events.
fn drop(event: MouseEvent) {
  event.prevent_default()
  event.stop_immediate_propagation()
}

fn begin_press(event: MouseEvent) {
  @is_dropping =
    guarded_points().any(it => (it.x - event.client_x).hypot(it.y - event.client_y) <= fingertip)
  if @is_dropping { return event.stop_immediate_propagation() }
  @pressed = :pointer(event)

  // A button that's still saving doesn't run its handler, and its reply may be about to come.
  if event.target_element?.closest("button[aria-busy=true], [aria-busy=true] button") is not none {
    guard()
  }
}

// A key has no position, so it presses the whole of its control.
fn press_by_key(event: MouseEvent) {
  // Enter in a field clicks its form's button too, but that's typing.
  if document.active_element?.matches("input") == true { return }
  box = (event.target_element else return).get_bounding_client_rect()
  if guarded_points().any(it => box.left <= it.x <= box.right and box.top <= it.y <= box.bottom) {
    return drop(event)
  }

  @pressed = :point(Point { x: box.left + box.width / 2.0, y: box.top + box.height / 2.0 })
}

data StoredGuard { point: Point, since: Moment }

Point is Json
StoredGuard is Json

// Signing in loads a new page. Stet's Storage is kept apart for each account, so it wouldn't do.
task outlast_page {
  storage = window.session_storage catch _ { return }  // The browser may allow none.
  key = "guarded spots"
  stored = json.try_decode<List<StoredGuard>>(storage.get_item(key) else "[]") else []
  @guards = stored.map(it => (Spot.point(it.point), it.since))
  window.on_pagehide(_ => {
    kept = live_guards().map(((spot, since)) => StoredGuard { point: spot.position(), since })
    if not kept.is_empty() { storage.set_item(key, json.encode(kept)) }
  })
}
