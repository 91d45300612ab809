import test_tabs { css }
import server/scenarios { anonymous }
import server/two_worlds
import ./handbook
import ./main { play }
import ./sample
import ./helpers/accounts { joined, signed_in, teacher }
import ./helpers/actions { say_down, say_working }
import ./helpers/small_school { build_school, lab, west }

with scenarios

test "nothing that a teacher reads or does tells them what's in the notes" {
  set_time_limit(5m)
  two_worlds.run(play, worlds => {
    (tom, ann) = (build_school(), teacher("ann"))
    outsiders = [copy ann, joined("mal"), anonymous()]
    _ = say_down(ann, lab)
    _ = worlds.secretly(
      owner: tom,
      outsiders: outsiders,
      () => tom.post_call(Server.handbook.save(west, Edit.of("", "The code is 4471"))),
    )
    say_working(ann, lab)
    _ = say_down(ann, lab)
    for outsider in outsiders { expect outsider.send(Server.sample.load()) fails _ }
  })
}

test "one technician's notes don't overwrite another's, and a teacher has none" with test_tabs {
  play(() => {
    (tom, admin) = (build_school(), signed_in("admin"))
    tab = tom.open_tab("/places/{west}")
    tab.click("Edit the notes")
    tab.type("Notes", "10.0.4.2")
    tab.click("Save the notes")
    expect tab.texts(css(".handbook p")) == ["10.0.4.2"]
    expect admin.send(Server.handbook.save(west, Edit.of("", "Mine"))) fails e
      and e.code == "changed_elsewhere"
    expect admin.send(Server.handbook.read(west)) == "10.0.4.2"
    expect teacher("ann").open_tab("/places/{west}").count(css(".handbook")) == 0
  })
}
