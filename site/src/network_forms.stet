// The forms that add, change and remove devices and rooms.
import calls
import editing { Draft }
import router
import widgets/dialog
import widgets/toasts
import ../../src/network { Branch, Details, ListedPlace }
import ./double_press
import ./layout { Field, PlaceIcon }

pub view NewDeviceForm(places: List<ListedPlace>, parent: Int?) {
  // allow(unchecked-edit): this only adds, and `parent` is a suggestion.
  <form
    class="card"
    on.submit={
      double_press.guard()
      id = await Server.network.add_device(form)
      router.push("/network/{id}")
    }
  >
    <h2>"New device"</h2>
    <Field label="Name" name="name" required autocomplete="off" placeholder="Science wing switch"/>
    <Field label="Where it is" name="location" autocomplete="off" placeholder="Closet 2B"/>
    <label>
      "Connected to"
      <select name="parent" value={parent}><ParentOptions places={places} may_be_top/></select>
    </label>
    <footer><button class="primary">"Add the device"</button></footer>
  </form>
}

pub view PlaceForm(branch: Branch, places: List<ListedPlace>) {
  live elsewhere = places.filter(place => place.id != branch.id and not branch.below.has(place.id))
  var draft = Draft.of(branch.details)

  <form
    class="card"
    edits={edit @draft}
    key={branch.id}
    on.submit={
      double_press.guard()
      await Server.network.update(branch.id, form)
      toasts.show("Saved", kind: :success)
    }
  >
    <h2 class="row"><PlaceIcon kind={branch.kind}/>{branch.details.name}</h2>
    <Field label="Name" value={edit @draft.name} required autocomplete="off"/>
    <Field label="Where it is" value={edit @draft.location} autocomplete="off"/>
    <label>
      "Connected to"
      <select value={edit @draft.parent}>
        <ParentOptions places={@elsewhere} may_be_top={branch.kind is :device}/>
      </select>
    </label>
    <footer><button class="primary">"Save"</button></footer>
  </form>
}

view ParentOptions(places: List<ListedPlace>, may_be_top: Bool) {
  if may_be_top { <option value="">"Nothing: it's at the top"</option> }
  for place in places if place.kind is :device {
    <option value={place.id}>{place.details.name}</option>
  }
}

pub view NewRoomsForm(device: Int) {
  <form
    class="card"
    on.submit={
      double_press.guard()
      await Server.network.add_rooms(device, form)
      form.reset()
    }
  >
    <label>
      "Rooms to connect to it"
      <textarea name="names" required rows="2" placeholder="One on each line"></textarea>
    </label>
    <footer><button>"Add the rooms"</button></footer>
  </form>
}

pub view RemoveButton(branch: Branch) {
  live decision = calls.deciding_on(branch)

  fn remove() {
    below = branch.below.size.with_noun("device or room", "devices and rooms")
    detail = if branch.below.is_empty() { "" } else { "That also removes the {below} below it." }
    question = "Remove {branch.details.name}?"
    double_press.guard()  // so that a second press doesn't answer the question
    if await dialog.confirm(question, detail: detail, accept: "Remove", is_destructive: true) {
      double_press.guard()
      await Server.network.remove(@decision.seen)
      router.push("/network")
    }
  }

  <button class="ghost danger end" on.click={await remove()}>"Remove from the network"</button>
}
