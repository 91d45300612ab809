// Where technicians record the network. The tree stays beside whichever place is being edited.
import icons { Icon }
import router
import extra/tree_view
import extra/viewers/trees
import ../../src/network { ListedPlace }
import ../../src/sample
import ./double_press
import ./layout { PlaceIcon, Shell }
import ./network_forms { NewDeviceForm, NewRoomsForm, PlaceForm, RemoveButton }

view NetworkLayout(children: view()) in Shell {
  live places = await Server.network.places()

  <title>"Network"</title>
  <main class="flow">
    <header>
      <hgroup>
        <h1>"Network"</h1>
        <p>"Record what each switch and room is plugged into."</p>
      </hgroup>
      if not @places.is_empty() { <a class="button" href="/network">"Add a device"</a> }
    </header>
    <div class="workbench">
      if @places.is_empty() { <SampleOffer/> } else { <PlaceTree places={@places}/> }
      <div class="stack">children()</div>
    </div>
  </main>
}

view SampleOffer() {
  <div class="empty">
    <Icon name={icons.network}/>
    <p>"Start with the switch that everything else hangs from, or look around first."</p>
    <button
      on.click={
        double_press.guard()
        await Server.sample.load()
      }
    >
      "Load a sample school"
    </button>
  </div>
}

view PlaceTree(places: List<ListedPlace>) {
  live rooms_first = places.sorted_by(place => place.kind is :device)
  live outline =
    trees.from_records(@rooms_first, tree_item, place => place.details.parent.map(id => "{id}"))
  live tree = tree_view.tree(
    @outline,
    selected: router.segments().get(1),
    selects_branches: true,
    on.select: router.push("/network/{value}"),
  )

  <tree_view.Rows tree={@tree} label="Devices and rooms" class="card place-tree">
    view row(it) {
      <tree_view.TreeRow tree={@tree} row={it}>
        <PlaceIcon kind={if it.is_open is none { :room } else { :device }}/>
        <tree_view.Label row={it}/>
      </tree_view.TreeRow>
    }
  </tree_view.Rows>
}

fn tree_item(place: ListedPlace) -> trees.Item {
  trees.Item {
    id: "{place.id}",
    label: place.details.name,
    detail: place.details.location,
    is_branch: place.kind is :device,
    starts_open: true,
  }
}

view NewDeviceScreen(under: Int? = none) at "/network" in NetworkLayout {
  live places = await Server.network.places()

  <NewDeviceForm key={under} places={@places} parent={under}/>
}

view EditPlaceScreen(id: Int) at "/network/{id}" in NetworkLayout {
  live places = await Server.network.places()
  live branch = await Server.network.branch(id)

  <PlaceForm branch={@branch} places={@places}/>
  if @branch.kind is :device { <NewRoomsForm device={id}/> }
  <div class="row">
    if @branch.kind is :device {
      <a class="button" href="/network?under={id}">"Add a device below it"</a>
    }
    <RemoveButton branch={@branch}/>
  </div>
}
