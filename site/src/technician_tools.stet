// The forms with which a technician posts an update or a repair.
import router
import widgets/tabs
import widgets/toasts
import ../../src/log { Position }
import ../../src/posts
import ../../src/reports { Note }
import ../../src/thread { LiveComplaint, Thread }
import ./double_press

table Tool | title: Str {
  update   | "Update"
  repair   | "Repair"
}

// What a repair is to close. The thread keeps up with the server, but this stays as it was when the
// screen was loaded, until the technician adds to it.
data Checklist { place: Int, seen: Position = Position {}, ticked: List<Int> = [] }

fn Checklist.catch_up(self, shown: Thread) -> Checklist {
  added = shown.complaints.filter(it => it.serial > @seen.serial and it.is_explained)
  Checklist { ..self, seen: shown.position, ticked: @ticked + added.map(it => it.serial) }
}

// This isn't a view's var, since a screen can start over without being opened again, as when the
// connection returns after Back. It lasts until the technician goes to another screen.
var held: Checklist? = none
pub live shown_path = Text(router.shown_url().cut('#').0.cut('?').0)

task forget_checklist {
  restart on @shown_path

  @held = none
}

pub view TechnicianTools(shown: Thread) {
  var tool = Tool.update
  live is_held = @held?.place == shown.place.id
  live checklist = if @is_held and @held is some(held) {
    held
  } else {
    Checklist { place: shown.place.id }.catch_up(shown)
  }

  task hold_checklist {
    run while not @is_held

    @held = @checklist
  }

  <section class="card stack">
    <tabs.Tabs
      id="tools"
      aria-label="What to post"
      items={Tool.all}
      selected={@tool}
      on.select={@tool = value}
    >
      view label(it) { {it.title} }
    </tabs.Tabs>
    <tabs.Panel id="tools">
      // Both are always drawn, so that each keeps what has been typed in it.
      <div hidden={@tool is not :update}><UpdateForm place={shown.place.id}/></div>
      <div hidden={@tool is not :repair}>
        <RepairForm shown={shown} checklist={@checklist} on.change={@held = value}/>
      </div>
    </tabs.Panel>
  </section>
}

view UpdateForm(place: Int) {
  <form
    on.submit={
      double_press.guard()
      await Server.posts.update(place, form)
      form.reset()
    }
  >
    <label>
      "What should teachers know?"
      <textarea name="note" required placeholder="On my way. Expect it back by 10:30."></textarea>
    </label>
    <button class="primary">"Post the update"</button>
  </form>
}

view RepairForm(shown: Thread, checklist: Checklist, on.change: Checklist) {
  live listed = shown.complaints.filter(it => it.serial <= checklist.seen.serial)
  live late = shown.complaints.filter(it => it.serial > checklist.seen.serial)
  live chosen = @listed.map(it => it.serial).filter(serial => checklist.ticked.has(serial))

  fn tick(serial: Int, is_ticked: Bool) {
    others = checklist.ticked.filter(other => other != serial)
    on.change(Checklist { ..checklist, ticked: if is_ticked { others + [serial] } else { others } })
  }

  fn tick_only(wanted: [LiveComplaint]) {
    on.change(Checklist { ..checklist, ticked: wanted.map(it => it.serial) })
  }

  // allow(unchecked-edit): a repair is only ever added, and its one named field starts blank.
  <form
    on.submit={
      await post_repair(shown.place.id, checklist.seen, @chosen, form)
      form.reset()
    }
  >
    if not @listed.is_empty() {
      <fieldset class="checklist" data-never-store="">
        <legend>"Complaints that it closes"</legend>
        for complaint in @listed {
          <label>
            <input
              type="checkbox"
              aria-label="{complaint.room}, from {complaint.author}"
              checked={@chosen.has(complaint.serial)}
              on.change={tick(complaint.serial, checked)}
            />
            <ComplaintWords complaint={complaint}/>
          </label>
        }
      </fieldset>
      <div class="row">
        <button type="button" class="small" on.click={tick_only(@listed)}>"Tick all"</button>
        <button type="button" class="small" on.click={tick_only([])}>"Untick all"</button>
      </div>
    }
    <label>
      "What was done?"
      <textarea name="note" placeholder="Replaced the power supply."></textarea>
    </label>
    <button class="primary">"Post the repair and close {complaints(@chosen.size)}"</button>
    if not @late.is_empty() {
      <LateComplaints late={@late} on.add={on.change(checklist.catch_up(shown))}/>
    }
  </form>
}

pub fn post_repair(place: Int, seen: Position, chosen: List<Int>, note: Note) {
  double_press.guard()
  closed = await Server.posts.repair(place, seen, chosen, note)
  toasts.show("The repair was posted, and closed {complaints(closed)}.", kind: :success)
}

view ComplaintWords(complaint: LiveComplaint) {
  <span>
    "{complaint.room} "
    <small class="muted">
      {complaint.author}
      if not complaint.is_explained { " · seems to have another cause" }
    </small>
  </span>
}

view LateComplaints(late: List<LiveComplaint>, on.add) {
  <div class="late" role="status">
    <p>"{complaints(late.size)} came in after you opened this screen, and will stay open:"</p>
    <ul>
      for complaint in late { <li><ComplaintWords complaint={complaint}/></li> }
    </ul>
    <button type="button" class="small" on.click={on.add()}>"Add to the list"</button>
  </div>
}

fn complaints(count: Int) -> Text { count.with_noun("complaint", "complaints") }
