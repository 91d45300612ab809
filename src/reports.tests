import calls { Seen }
import tasks
import server/scenarios
import ./main { play }
import ./network
import ./reports
import ./helpers/accounts { teacher }
import ./helpers/actions { remove_branch, say_down, say_working }
import ./helpers/answers { on_card, outages }
import ./helpers/small_school { build_school, lab, west }

with scenarios

test "only a room that's in the network can be reported on" {
  play(() => {
    (tom, ann) = (build_school(), teacher("ann"))
    expect say_down(ann, west) fails e and e.message == "West isn't a room."
    expect ann.send(Server.reports.working(99, [], "")) fails e
      and e.message == "There's no such device or room."
    remove_branch(tom, lab)
    expect say_down(ann, lab) fails e and e.message == "Lab has been removed from the network."
  })
}

test "only its author can withdraw a complaint, and only once" {
  play(() => {
    (tom, ann) = (build_school(), teacher("ann"))
    _ = say_down(ann, lab)
    withdrawal = Server.reports.withdraw(on_card(ann, lab)[0])
    expect tom.send(withdrawal) fails e and e.message == "That isn't your complaint."
    ann.send(withdrawal)
    expect ann.send(withdrawal) fails e and e.message == "That complaint is no longer open."
  })
}

test "a branch can't be removed while one of its rooms is down" {
  play(() => {
    (tom, ann) = (build_school(), teacher("ann"))
    _ = say_down(ann, lab)
    expect remove_branch(tom, west) fails e and e.message.starts_with("Lab has an open complaint.")
    say_working(tom, lab)
    remove_branch(tom, west)
  })
}

test "when a removal races with a complaint, one is refused in plain words and the other stands" {
  play(() => simulate(only: [], () => {
    (tom, ann) = (build_school(), teacher("ann"))
    removal = Server.network.remove(Seen.of(tom.send(Server.network.branch(west))))
    refusals = tasks.map_index(
      2,
      i => {
        if i == 0 { tom.send(removal) } else { _ = say_down(ann, lab) }
        ""
      } catch e {
        e.message
      },
    )

    if refusals[0] == "" {
      expect refusals[1] == "Lab has been removed from the network." and outages(ann).is_empty()
    } else {
      expect refusals == ["Lab has an open complaint. Post a repair for it first.", ""]
      expect outages(ann) == ["Annex (1): Lab"]
    }
  }))
}

test "when It's working races with a complaint, the complaint is live whichever gets in first" {
  play(() => simulate(only: [], () => {
    (tom, ann) = (build_school(), teacher("ann"))
    press = Server.reports.working(lab, on_card(tom, lab), "")
    _ = tasks.map_index(2, i => {
      if i == 0 { _ = tom.post_call(press) } else { _ = say_down(ann, lab) }
    })

    expect outages(ann) == ["Annex (1): Lab"]
  }))
}
