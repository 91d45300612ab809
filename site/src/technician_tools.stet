// The forms with which a technician posts an update or a repair.
import widgets/tabs
import ../../src/posts
import ../../src/thread { LiveComplaint, Thread }
import ./double_press
import ./late_complaints { LateNotice, Opening, complaints, held_opening, post_repair, split }

table Tool | title: Str {
  update   | "Update"
  repair   | "Repair"
}

// Returns the serials of those that a repair's list starts with ticked.
fn first_ticks(listed: [LiveComplaint]) -> List<Int> {
  listed.filter(it => it.is_explained).map(it => it.serial)
}

pub view TechnicianTools(shown: Thread) {
  var tool = Tool.update
  live held = held_opening(Opening {
    screen: :place(shown.place.id),
    seen: shown.position,
    ticked: first_ticks(shown.complaints),
  })

  <section class="card stack">
    <tabs.Tabs
      id="tools"
      aria-label="What to post"
      items={Tool.all}
      selected={@tool}
      on.select={@tool = value}
    >
      view label(it) { {it.title} }
    </tabs.Tabs>
    <tabs.Panel id="tools">
      // Both are always drawn, so that each keeps what has been typed in it.
      <div hidden={@tool is not :update}><UpdateForm place={shown.place.id}/></div>
      <div hidden={@tool is not :repair}><RepairForm shown={shown} held={@held}/></div>
    </tabs.Panel>
  </section>
}

view UpdateForm(place: Int) {
  <form
    on.submit={
      double_press.guard()
      await Server.posts.update(place, form)
      form.reset()
    }
  >
    <label>
      "What should teachers know?"
      <textarea name="note" required placeholder="On my way. Expect it back by 10:30."></textarea>
    </label>
    <button class="primary">"Post the update"</button>
  </form>
}

view RepairForm(shown: Thread, held: held_opening) {
  live opening = held.current
  live came = split(shown.complaints, @opening.seen, it => it.serial)
  live chosen = @came.in_time.map(it => it.serial).filter(serial => @opening.ticked.has(serial))

  fn tick(serial: Int, is_ticked: Bool) {
    others = @opening.ticked.filter(other => other != serial)
    held.change(Opening { ..@opening, ticked: if is_ticked { others + [serial] } else { others } })
  }

  fn tick_only(wanted: [LiveComplaint]) {
    held.change(Opening { ..@opening, ticked: wanted.map(it => it.serial) })
  }

  // This counts as loading the screen again, but keeps the technician's ticks.
  fn add_late() {
    ticked = @opening.ticked + first_ticks(@came.late)
    held.change(Opening { ..@opening, seen: shown.position, ticked })
  }

  // allow(unchecked-edit): a repair is only ever added, and its one named field starts blank.
  <form
    on.submit={
      await post_repair(shown.place.id, @opening.seen, @chosen, form)
      form.reset()
    }
  >
    if not @came.in_time.is_empty() {
      <fieldset class="checklist" data-never-store="">
        <legend>"Complaints that it closes"</legend>
        for complaint in @came.in_time {
          <label>
            <input
              type="checkbox"
              aria-label="{complaint.room}, from {complaint.author}"
              checked={@chosen.has(complaint.serial)}
              on.change={tick(complaint.serial, checked)}
            />
            <ComplaintWords complaint={complaint}/>
          </label>
        }
      </fieldset>
      <div class="row">
        <button type="button" class="small" on.click={tick_only(@came.in_time)}>"Tick all"</button>
        <button type="button" class="small" on.click={tick_only([])}>"Untick all"</button>
      </div>
    }
    <label>
      "What was done?"
      <textarea name="note" placeholder="Replaced the power supply."></textarea>
    </label>
    <button class="primary">"Post the repair and close {complaints(@chosen.size)}"</button>
    <LateNotice screen={@opening.screen} count={@came.late.size}>
      <ul>
        for complaint in @came.late { <li><ComplaintWords complaint={complaint}/></li> }
      </ul>
      <button type="button" class="small" on.click={add_late()}>"Add to the list"</button>
    </LateNotice>
  </form>
}

view ComplaintWords(complaint: LiveComplaint) {
  <span>
    "{complaint.room} "
    <small class="muted">
      {complaint.author}
      if not complaint.is_explained { " · seems to have another cause" }
    </small>
  </span>
}
