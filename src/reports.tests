import server/scenarios { TestClient }
import ./main { play }
import ./network { build_school, lab, remove_branch, west }
import ./people { invited }
import ./reports

with scenarios

pub fn teacher(name: Str) -> TestClient { invited(name).0 }

pub fn say_down(client: TestClient, room: Int) -> Int { client.send(Server.reports.down(room, "")) }
pub fn say_working(client: TestClient, room: Int) { client.send(Server.reports.working(room, "")) }

test "only a room that's in the network can be reported on" {
  play(() => {
    (tom, ann) = (build_school(), teacher("ann"))
    expect say_down(ann, west) fails e and e.message == "West isn't a room."
    expect say_working(ann, 99) fails e and e.message == "There's no such device or room."
    remove_branch(tom, lab)
    expect say_down(ann, lab) fails e and e.message == "Lab has been removed from the network."
  })
}

test "only its author can withdraw a complaint, and only once" {
  play(() => {
    (tom, ann) = (build_school(), teacher("ann"))
    withdrawal = Server.reports.withdraw(say_down(ann, lab))
    expect tom.send(withdrawal) fails e and e.message == "That isn't your complaint."
    ann.send(withdrawal)
    expect ann.send(withdrawal) fails e and e.message == "That complaint is no longer open."
  })
}

test "a branch can't be removed while one of its rooms is down" {
  play(() => {
    (tom, ann) = (build_school(), teacher("ann"))
    _ = say_down(ann, lab)
    expect remove_branch(tom, west) fails e and e.message.starts_with("Lab has an open complaint.")
    say_working(tom, lab)
    remove_branch(tom, west)
  })
}
