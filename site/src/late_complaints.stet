// The page's half of the brief's third rule: a repair never closes a complaint that was made after
// the technician's screen was loaded. A screen keeps up with the server, so it shows those late
// complaints too. This holds where the log ended when the screen was opened, sets apart what came
// after that, and sends it with the repair. The server's half is `posts.repair`.
import router
import widgets/toasts
import ../../src/log { Position }
import ../../src/posts
import ../../src/reports { Note }
import ./double_press

// The screens from which a repair is posted.
pub type Screen = board | place(id: Int)

// `seen` is the end of the log when the screen was loaded. A place's screen has ticks too, which
// have to last as long as that does.
pub data Opening { screen: Screen, seen: Position, ticked: List<Int> = [] }

// This isn't a view's var, since a screen can start over without being opened again, as when the
// connection returns after Back. It lasts until the technician goes to another screen.
var held: Opening? = none
live shown_path = Text(router.shown_url().cut('#').0.cut('?').0)

task forget {
  restart on @shown_path

  @held = none
}

// `if_new` is what the screen would start with if it were opened now. Only the first is kept.
pub helper held_opening(if_new: Opening) {
  live is_held = @held?.screen == if_new.screen
  pub live current = if @is_held and @held is some(held) { held } else { if_new }

  task hold {
    run while not @is_held

    @held = @current
  }

  pub fn change(changed: Opening) { @held = changed }
}

pub data Split<T> { in_time: List<T>, late: List<T> }

pub fn split<T: Copy + Owned>(all: [T], seen: Position, serial_of: fn(T) -> Int) -> Split<T> {
  Split {
    in_time: all.filter(it => serial_of(it) <= seen.serial),
    late: all.filter(it => serial_of(it) > seen.serial),
  }
}

table notice_ending(screen: Screen) -> Str {
  :board    => "the board, and will stay open."
  :place(_) => "this screen, and will stay open:"
}

// `children` has the button that takes them in.
pub view LateNotice(screen: Screen, count: Int, children: view()) {
  if count > 0 {
    <div class="late" role="status">
      <p>"{complaints(count)} came in after you opened {notice_ending(screen)}"</p>
      children()
    </div>
  }
}

pub fn post_repair(place: Int, seen: Position, chosen: List<Int>, note: Note) {
  double_press.guard()
  closed = await Server.posts.repair(place, seen, chosen, note)
  toasts.show("The repair was posted, and closed {complaints(closed)}.", kind: :success)
}

pub fn complaints(count: Int) -> Text { count.with_noun("complaint", "complaints") }
