import test_tabs { css }
import server/scenarios { becomes_true, wait }
import ./main { play }
import ./posts
import ./helpers/accounts { teacher }
import ./helpers/actions { post_repair, remove_branch, say_down, say_working, take_back }
import ./helpers/screen { deeds, news, notes, outage_cards }
import ./helpers/small_school { annex, build_school, core, east, gym, lab, office, room_9, west }

with scenarios, test_tabs

test "every room below a device sees its updates and repairs, and no other room does" {
  play(() => {
    (tom, ann) = (build_school(), teacher("ann"))
    tom.send(Server.posts.update(west, "Swapping the power supply."))
    _ = post_repair(tom, annex, 0, [])
    tab = ann.open_tab("/places/{lab}")
    expect deeds(tab) == ["tom repaired Annex", "tom posted an update on West"]
    expect tab.is_visible("Swapping the power supply.")
    tab.visit("/places/{room_9}")
    expect deeds(tab) == ["tom posted an update on West"]
    for elsewhere in [gym, office] {
      tab.visit("/places/{elsewhere}")
      expect tab.is_visible("Nothing has been reported or posted here.")
    }
  })
}

test "a device's thread tells the story of its branch, with the newest first" {
  play(() => {
    (tom, ann) = (build_school(), teacher("ann"))
    _ = (say_down(ann, lab), say_down(ann, gym), say_down(ann, lab))
    take_back(ann, say_down(ann, room_9))
    _ = say_down(tom, room_9)
    say_working(ann, room_9)
    tab = ann.open_tab("/places/{west}")
    expect deeds(tab) == [
      "ann said Room 9 is working",
      "tom said Room 9 is down",
      "ann withdrew a complaint about Room 9",
      "ann said Room 9 is down",
      "ann said Lab is still down",
      "ann said Lab is down",
    ]
    expect tab.texts(css(".timeline li:has(.badge) .deed")) == ["ann said Lab is still down"]
    expect tab.texts(css(".timeline small")) == ["Closed 1 complaint"]
    expect tab.texts(css(".outage h3")) == ["Checking again: Core"]
    expect tab.texts(css(".diagram .room")) == ["Room 9", "Room 10", "Lab"]
  })
}

test "an outage shows the latest update from above it, but none from before it began" {
  play(() => {
    (tom, ann) = (build_school(), teacher("ann"))
    tom.send(Server.posts.update(west, "Last week's news"))
    wait(1m)
    _ = say_down(ann, room_9)
    tom.send(Server.posts.update(east, "Somewhere else"))
    tab = ann.open_tab("/")
    expect tab.count(css(".outage .news")) == 0
    tom.send(Server.posts.update(core, "On my way"))
    expect becomes_true(5s, () => news(tab, outage_cards) == ["On my way"])
  })
}

test "a long thread's second page starts where the first ends" {
  play(() => {
    tom = build_school()
    for number in 1..=42 {
      tom.send(Server.posts.update([core, lab][number % 2], "{number}"))
    }

    tab = tom.open_tab("/places/{west}")
    expect notes(tab) == List.filled_by(40, i => "{42 - i}")
    tab.click("Older")
    expect notes(tab) == ["2", "1"] and not tab.is_visible("Older")
  })
}

test "someone who is looking at a room that's removed is told so" {
  play(() => {
    tom = build_school()
    tab = teacher("ann").open_tab("/places/{lab}")
    remove_branch(tom, annex)
    expect becomes_true(5s, () => tab.is_visible("Lab has been removed from the network."))
  })
}
