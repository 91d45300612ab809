import calls { Edit }
import test_tabs { css }
import server/scenarios { TestClient, checkpoint, wait }
import ./account { UserName, joined_as, mailed_code, signed_in }
import ./main { play }
import ./people { id_of }
import ./reports { say_down }
import ./sample { room_101, sample_school }
import ./thread { deeds }

with scenarios

const taken = "That name is taken."

fn own_name(client: TestClient) -> UserName { copy client.send(Server.account.me()).name }

fn rename(client: TestClient, name: UserName) {
  saved = client.send(Server.account.rename(Edit.of(own_name(client), name)))
  expect saved == name
}

fn invite(staff: TestClient, name: UserName, mailbox: Str) {
  staff.send(Server.people.invite(name, "{mailbox}@example.com", :teacher))
}

test "a teacher can't take a technician's name, but can change the case of her own" with test_tabs {
  play(() => {
    (tom, ann, _) = sample_school()
    _ = say_down(ann, room_101)
    tab = ann.open_tab("/account")
    tab.type("Your name", " tom ")
    tab.click("Change name")
    expect deeds(tom.open_tab("/places/{room_101}")) == ["Ann said Room 101 is down"]
    expect tab.is_visible(taken) and tab.value("Your name") == " tom "

    tab.type("Your name", "ANN")
    tab.click("Change name")
    expect tab.texts(css(".own-name")) == ["ANN"] and not tab.is_visible(taken)
  })
}

test "an invitation in a name that's taken is refused, and sends no mail" with test_tabs {
  play(() => {
    (tom, _, _) = sample_school()
    if each(false, true) { tom.send(Server.people.set_disabled(id_of(tom, "bo"), true)) }
    (tab, since) = (tom.open_tab("/people"), checkpoint())
    tab.click("Invite someone")
    tab.type("Their name", "Bo")
    tab.type("Their email", "new@example.com")
    tab.click("Invite")
    wait(1m)
    expect since.outgoing_calls("MAIL").is_empty() and tab.is_visible(taken)
    expect tom.send(Server.people.list()).size == 4
  })
}

test "someone can be invited twice, and their name is held until that's withdrawn" {
  play(() => {
    (tom, ann, _) = sample_school()
    links = [1, 2].map(_ => {
      since = checkpoint()
      invite(tom, "Cy", "cy")
      mailed_code("cy", since)
    })

    expect links[0] != links[1]
    expect rename(ann, "Cy") fails e and e.message == taken
    tom.send(Server.people.withdraw(id_of(tom, "cy")))
    rename(ann, "Cy")
  })
}

test "strangers may join under any name, and are numbered when they're let in" with test_tabs {
  play(() => {
    (tom, _, _) = sample_school()
    strangers = ["one", "two"].map(mailbox => joined_as("Tom", mailbox))
    expect strangers.map(it => own_name(it)) == ["Tom", "Tom"]
    tom.open_tab("/people").click("Let one@example.com in")
    signed_in("admin").send(Server.people.set_role(id_of(tom, "two"), :teacher))
    expect strangers.map(it => own_name(it)) == ["Tom 2", "Tom 3"] and own_name(tom) == "Tom"
    expect strangers[0].open_tab("/").texts(css(".own-name")) == ["Tom 2"]
  })
}

test "someone who is set back to waiting keeps their name, and can't take another's" {
  play(() => {
    (tom, ann, bo) = sample_school()
    if each(true, false) { _ = say_down(bo, room_101) }
    signed_in("admin").send(Server.people.set_role(id_of(tom, "bo"), :waiting))
    expect rename(bo, "Tom") fails e and e.message == taken
    expect rename(ann, "Bo") fails e and e.message == taken
    tom.send(Server.people.let_in(id_of(tom, "bo")))
    expect own_name(bo) == "Bo"
  })
}
