import test_tabs { css }
import server/scenarios { becomes_true }
import ./main { play }
import ./network
import ./sample
import ./helpers/actions { post_repair, remove_branch, say_down }
import ./helpers/sample_school { core_switch, first_floor, load_sample, room_101 }
import ./helpers/screen { badges, drawn }

with scenarios, test_tabs

test "a sample that's cleared away and loaded again keeps nothing but its past repairs" {
  play(() => {
    (tom, ann, _) = load_sample()
    complaint = say_down(ann, room_101)
    expect post_repair(tom, first_floor, complaint, [complaint]) == 1
    tab = ann.open_tab("/")
    remove_branch(tom, core_switch)
    expect becomes_true(5s, () => tab.is_visible("The network hasn't been recorded yet."))

    tom.send(Server.sample.load())
    expect becomes_true(5s, () => drawn(tab, :quiet).size == 27)
    expect tom.send(Server.network.places()).size == 27 and badges(tab).is_empty()

    tab.click("Repairs")
    cells = tab.texts(css("tbody td"))
    expect cells[0] == "First floor (removed)" and cells[2..] == ["", "Tom", "1", "under 1m"]
  })
}
