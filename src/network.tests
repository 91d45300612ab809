import tasks
import test_tabs { BrowserTab, css, role }
import server/scenarios { TestClient }
import ./main { play }
import ./network
import ./sample
import ./helpers/accounts { signed_in }
import ./helpers/actions { move, new_device, remove_branch, rename_place }
import ./helpers/presses { pause }
import ./helpers/sample_school { load_sample }
import ./helpers/small_school { annex, build_school, east, gym, lab, west }

with scenarios

fn names(client: TestClient) -> Text {
  client.send(Server.network.places()).map(place => Text(place.details.name)).join(", ")
}

test "a name can't be used twice, and one bad line adds no rooms" {
  play(() => {
    tom = build_school()
    expect tom.send(Server.network.add_rooms(east, "Pool\n room 9 ")) fails e
      and e.message == "There's already a room called Room 9."
    expect tom.send(Server.network.add_rooms(east, "Pool\n{"x".repeat(41)}")) fails e
      and e.message.starts_with("Put each room on its own line")
    expect new_device(tom, "WEST", none) fails e
      and e.message == "There's already a device called West."
    expect names(tom) == "Annex, Core, East, Gym, Lab, Office, Room 9, Room 10, West"
  })
}

test "a place can't be renamed to another's name, but can change the case of its own" {
  play(() => {
    tom = build_school()
    expect rename_place(tom, lab, "west") fails e
      and e.message == "There's already a device called West."

    was = tom.send(Server.network.branch(lab)).details
    expect tom.send(Server.network.update(lab, Edit.of(was, Details { ..was, name: "LAB" }))).name
      == "LAB"
  })
}

test "a room can't be added again with other spacing, or a character that doesn't show" {
  play(() => {
    (tom, _, _) = load_sample()
    for twin in ["Room101", "Room  101", "Room\u{a0}101", "Room 101\u{200b}"] {
      expect tom.send(Server.network.add_rooms(sample_school.second_floor, twin)) fails e
        and e.message == "There's already a room called Room 101."
    }

    tom.send(Server.network.add_rooms(sample_school.second_floor, "Room 101a"))
    rename_place(tom, sample_school.room_101, "Room101")
    expect names(tom).contains("Room 101a") and names(tom).contains("Room101")
  })
}

test "a move that would spoil the tree is refused in plain words" {
  play(() => {
    tom = build_school()
    for below in [west, annex] {
      expect move(tom, west, below) fails e and e.message.starts_with("A device can't be connected")
    }

    for unfit in [gym, 99] {
      expect move(tom, lab, unfit) fails e and e.message.starts_with("It can only be connected")
    }

    expect move(tom, lab, none) fails e and e.message == "A room has to be connected to a device."
    move(tom, annex, east)
    expect tom.send(Server.network.branch(east)).below == [annex, gym, lab]
  })
}

test "two technicians can't make a loop between them" {
  play(() => simulate(only: [], () => {
    technicians = [build_school(), signed_in("admin")]
    moves = [(west, east), (east, west)]
    were_made = tasks.map_index(2, i => not (move(technicians[i], moves[i].0, moves[i].1) fails _))
    expect were_made.count(was_made => was_made) == 1
  }))
}

test "a branch is removed as it was seen, and its names are then free" {
  play(() => {
    tom = build_school()
    stale = tom.send(Server.network.branch(west))
    tom.send(Server.network.add_rooms(annex, "Studio"))
    expect tom.send(Server.network.remove(Seen.of(stale))) fails e and e.code == "changed_elsewhere"

    remove_branch(tom, west)
    expect names(tom) == "Core, East, Gym, Office"
    expect tom.send(Server.network.add_rooms(annex, "Lab")) fails e and e.kind is :invalid
    tom.send(Server.network.add_rooms(east, "Lab"))
  })
}

// ## Through the page

// Returns each row's depth and words.
fn outline(tab: BrowserTab) -> List<Text> {
  var rows = List<Text>()
  for level in 1..=4 {
    rows.extend(tab.texts(css("[role=treeitem][aria-level='{level}']")).map(row => "{level} {row}"))
  }

  rows
}

test "a technician records a network, moves a room and removes a branch" with test_tabs {
  play(() => {
    tab = signed_in("admin").open_tab("/network")
    tab.type("Name", "Core")
    tab.click("Add the device")
    tab.click("Add a device below it")
    tab.type("Name", "Wing")
    pause()
    tab.click("Add the device")
    tab.type("Rooms to connect to it", "Room 10\n\nRoom 9\nLab")
    tab.click("Add the rooms")
    expect outline(tab) == ["1 Core", "2 Wing", "3 Lab", "3 Room 9", "3 Room 10"]
    expect tab.texts(css("option")) == ["Nothing: it's at the top", "Core"]

    tab.click(role(:treeitem, "Lab"))
    tab.type("Connected to", "Core")
    pause()
    tab.click("Save")
    expect outline(tab) == ["1 Core", "2 Lab", "2 Wing", "3 Room 9", "3 Room 10"]

    tab.click(role(:treeitem, "Wing"))
    tab.click("Remove from the network")
    expect tab.is_visible("That also removes the 2 devices and rooms below it.")
    tab.click("Remove")
    expect outline(tab) == ["1 Core", "2 Lab"] and tab.address() == "/network"
  })
}

test "the sample school can only be loaded into an empty network" with test_tabs {
  play(() => {
    admin = signed_in("admin")
    admin.open_tab("/network").click("Load a sample school")
    expect admin.send(Server.network.places()).size == 27
    expect admin.send(Server.sample.load()) fails e and e.kind is :invalid
  })
}
