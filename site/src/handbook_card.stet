// The technicians' own notes on a place.
import editing { Draft }
import icons { Icon }
import ../../src/handbook
import ../../src/reports { Note }
import ./double_press

pub view HandbookCard(place: Int) {
  live saved = Server.handbook.read(place)
  var is_editing = false

  <section class="card stack handbook">
    <h2 class="row"><Icon name={icons.lock}/>"Notes for technicians"</h2>
    if @saved is some(notes) {
      if @is_editing {
        <NotesForm place={place} notes={notes} on.close={@is_editing = false}/>
      } else {
        <p class.muted={notes.is_blank()}>
          if notes.is_blank() {
            "Its model, its address, or where the key is. Teachers can't see this."
          } else {
            {notes}
          }
        </p>
        <div class="row">
          <button class="small" on.click={@is_editing = true}>"Edit the notes"</button>
          <a class="end" href="/network/{place}">"Rename or move it"</a>
        </div>
      }
    }
  </section>
}

view NotesForm(place: Int, notes: Note, on.close) {
  var draft = Draft.of(notes)

  <form
    data-never-store=""
    edits={edit @draft}
    key={place}
    on.submit={
      double_press.guard()
      await Server.handbook.save(place, form)
      on.close()
    }
  >
    <div><textarea aria-label="Notes" value={edit @draft} autofocus></textarea></div>
    <div class="row">
      <button>"Save the notes"</button>
      <button type="button" class="ghost" on.click={on.close()}>"Cancel"</button>
    </div>
  </form>
}
