// The technicians' posts that a card shows.
import test_tabs { BrowserTab, css }
import server/scenarios { wait }
import ./main { play }
import ./posts { post_repair }
import ./recovery { say_all_down }
import ./reports { say_down, say_working }
import ./sample {
  biology, core_switch, first_floor, room_101, room_102, room_103, room_104, room_201,
  sample_school,
}
import ./thread { deeds }

with scenarios, test_tabs

const still_open = "A repair was posted, but this is still open."
const outage_card = ".outage"

fn room_card(name: Str) -> Text { ".room-card[aria-label='{name}']" }
fn notes(tab: BrowserTab, card: Str) -> List<Text> { tab.texts(css("{card} .news .note")) }

test "a repair above a room that's still down doesn't read Repaired, or hide the advice about it" {
  play(() => {
    (tom, ann, bo) = sample_school()
    _ = say_down(ann, room_104)
    say_working(bo, room_103)
    say_all_down(bo, [room_201, biology])
    advice = "Socket is dead. Use Room 103 until Friday."
    tom.send(Server.posts.update(room_104, advice))
    tom.open_tab("/").click(test_tabs.in_row("Core switch", "Mark repaired"))

    wait(5m)
    for tab in [ann.open_tab("/"), ann.open_tab("/places/{room_104}")] {
      for card in [room_card("Room 104"), outage_card] {
        expect notes(tab, card) == [still_open, advice]
        expect tab.texts(css("{card} .news small"))
          == ["Tom on Core switch, 5 minutes ago", "Tom on Room 104, 5 minutes ago"]
      }
    }

    expect notes(bo.open_tab("/"), room_card("Room 201")) == ["Repaired."]
    expect deeds(ann.open_tab("/places/{room_104}"))[0] == "Tom repaired Core switch"
  })
}

test "a repair that leaves a complaint open takes the place of an update on its own device" {
  play(() => {
    (tom, ann, _) = sample_school()
    (ticked, _) = (say_down(ann, room_101), say_down(ann, room_102))
    tom.send(Server.posts.update(first_floor, "On my way."))
    _ = post_repair(tom, first_floor, 3, [ticked], "New power supply.")
    tab = ann.open_tab("/")
    for card in [room_card("Room 102"), outage_card] {
      expect notes(tab, card) == ["{still_open} New power supply."]
    }

    expect notes(tab, room_card("Room 101")) == ["Repaired. New power supply."]
  })
}
