import test_tabs { css }
import server/scenarios { wait }
import ./history
import ./main { play }
import ./posts
import ./helpers/accounts { teacher }
import ./helpers/actions { post_repair, remove_branch, say_down }
import ./helpers/small_school { annex, build_school, lab, room_9, west }

test "each repair is listed with what it closed, and how long that was down"
    with scenarios, test_tabs {
  play(() => {
    (tom, ann) = (build_school(), teacher("ann"))
    tab = ann.open_tab("/repairs")
    expect tab.is_visible("Nothing has needed a repair yet.")

    _ = say_down(ann, lab)
    wait(50m)
    chosen = [lab, room_9].map(room => say_down(ann, room))
    wait(25m)
    _ = post_repair(tom, west, 3, chosen, note: "New power supply")
    tom.send(Server.posts.update(west, "This isn't a repair"))
    wait(1m)
    _ = post_repair(tom, annex, 3, chosen)
    remove_branch(tom, annex)

    tab.reload()
    rows = tab.texts(css("tbody td")).chunks(6).map(cells => cells.join(" | "))
    expect rows == [
      "Annex (removed) | Mar 1, 2027, 10:16 AM |  | tom | 0 | –",
      "West | Mar 1, 2027, 10:15 AM | New power supply | tom | 2 | 1h 15m",
    ]
  })
}

test "only the latest 1,000 repairs are listed, but all are counted" with scenarios {
  set_time_limit(2m)
  play(() => {
    tom = build_school()
    for _ in 0..1_002 { _ = post_repair(tom, west, 0, []) }
    listed = tom.send(Server.history.repairs())
    expect listed.total == 1_002
    expect listed.repairs.map(it => it.serial) == List.filled_by(1_000, at => 1_002 - at)
  })
}
