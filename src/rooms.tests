import test_tabs { css, role }
import server/scenarios { becomes_true, wait }
import ./main { play }
import ./posts
import ./rooms
import ./helpers/accounts { teacher }
import ./helpers/actions { keep_rooms, post_repair, remove_branch, say_down, say_working }
import ./helpers/answers { outages }
import ./helpers/screen { advice, badges, deeds, news, notes }
import ./helpers/small_school { annex, build_school, core, gym, lab, room_10, room_9, west }

with scenarios, test_tabs

test "a teacher finds her room, complains, follows the repair and confirms it" {
  play(() => {
    tom = build_school()
    seen = say_down(tom, room_9)
    tab = teacher("ann").open_tab("/")
    tab.type("Which room are you in?", "la")
    tab.click(role(:option, "Lab"))
    expect tab.value("Add another room") == ""
    expect badges(tab) == ["May be affected"]
    expect advice(tab)[0].starts_with("There's an outage at West, with 1 complaint. Saying")

    tab.type("Details about Lab", "No lights on the socket")
    tab.click("Lab: It's down")
    expect advice(tab) == ["It's part of the outage at West, with 2 complaints."]
    expect badges(tab) == ["Down"] and tab.value("Details about Lab") == ""
    expect tom.open_tab("/places/{west}").is_visible("No lights on the socket")

    tom.send(Server.posts.update(west, "On my way"))
    expect becomes_true(5s, () => news(tab) == ["On my way"])
    _ = post_repair(tom, west, seen + 2, [seen, seen + 1])
    expect becomes_true(5s, () => badges(tab) == ["Repaired, not confirmed"])
    wait(1s)
    tab.type("Details about Lab", "Thank you")
    tab.click("Lab: It's working")
    expect badges(tab) == ["Working"] and news(tab) == ["Repaired."]
    expect tab.value("Details about Lab") == ""
  })
}

test "a complaint is made once whatever the network does, and can be withdrawn" {
  play(() => {
    (tom, tab) = (build_school(), teacher("ann").open_tab("/places/{gym}"))
    tab.set_network(each(:lost_request(1), :lost_reply(1), :repeat(5s)))
    tab.click("Gym: It's down")
    wait(45s)
    expect deeds(tab) == ["ann said Gym is down"]
    expect not tom.open_tab("/places/{gym}").is_visible("Wrong room? Withdraw your complaint")
    tab.click("Wrong room? Withdraw your complaint")
    expect outages(tom).is_empty()
  })
}

test "details that are typed while a slow complaint is on its way can be sent with the next" {
  play(() => {
    _ = build_school()
    tab = teacher("ann").open_tab("/places/{lab}")
    tab.set_network(:late_reply(1500ms))
    tab.click("Lab: It's down")
    tab.type("Details about Lab", "The socket smells of smoke")
    wait(5s)
    tab.click("Lab: Still down")
    expect notes(tab) == ["The socket smells of smoke"]
  })
}

test "a room names the lowest outage above it" {
  play(() => {
    (tom, ann) = (build_school(), teacher("ann"))
    _ = say_down(ann, room_9)
    say_working(tom, room_10)
    _ = (say_down(ann, lab), say_down(tom, gym))
    expect advice(ann.open_tab("/")) == [
      "It's part of the outage at Core, with 2 complaints.",
      "Its switch has worked since, so the fault is probably in this room's own wiring.",
    ]
  })
}

test "a card shows a notice for a week, and never an earlier outage's repair" {
  play(() => {
    (tom, ann) = (build_school(), teacher("ann"))
    keep_rooms(ann, [lab])
    tom.send(Server.posts.update(west, "Off on Friday"))
    wait(167h)
    expect ann.send(Server.rooms.mine())[0].news?.note == "Off on Friday"
    wait(2h)
    expect ann.send(Server.rooms.mine())[0].news is none

    _ = post_repair(tom, annex, 0, [])
    wait(1m)
    _ = say_down(ann, lab)
    expect ann.send(Server.rooms.mine())[0].news is none
  })
}

test "a card shows news from the top of the tree, for as long as its outage lasts" {
  play(() => {
    (tom, ann) = (build_school(), teacher("ann"))
    _ = say_down(ann, lab)
    wait(1m)
    tom.send(Server.posts.update(core, "The part is on order"))
    wait(200h)
    expect ann.send(Server.rooms.mine())[0].news?.note == "The part is on order"
    say_working(ann, lab)
    expect ann.send(Server.rooms.mine())[0].news is none
  })
}

test "each person has their own rooms, which a complaint adds to and a removal takes from" {
  play(() => {
    (tom, ann) = (build_school(), teacher("ann"))
    keep_rooms(ann, [lab])
    _ = (say_down(ann, gym), say_down(tom, room_9))
    tab = ann.open_tab("/")
    expect tab.texts(css(".room-card h3")) == ["Gym", "Lab"]
    tab.click("Keep Gym in your rooms")
    expect tab.texts(css(".room-card h3")) == ["Lab"]
    remove_branch(tom, annex)
    expect becomes_true(5s, () => tab.count(css(".room-card")) == 0)
    expect ann.send(Server.rooms.set_mine(west, true)) fails e and e.kind is :invalid
  })
}
