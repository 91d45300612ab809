import test_tabs { becomes_true, css, open_tab }
import server/scenarios { checkpoint }
import ./account
import ./main { play }
import ./people
import ./roles { Role }
import ./helpers/accounts { accept, id_of, invite, invited, join_by_form, mailed_code, signed_in }

test "an admin invites someone as a technician, demotes them, and disables them"
    with scenarios, test_tabs {
  play(() => {
    (office, since) = (signed_in("admin").open_tab("/account"), checkpoint())
    office.click("People")
    office.click("Invite someone")
    office.type("Their name", "ann")
    office.type("Their email", "ann@example.com")
    office.type("Their role", "technician")
    office.click("Invite")
    expect accept(mailed_code("ann", since))

    ann = signed_in("ann")
    expect ann.send(Server.people.list()).size == 2
    office.click("Change ann@example.com")
    office.click("Make teacher")
    expect ann.send(Server.people.list()) fails e and e.kind is :forbidden
    office.click("Change ann@example.com")
    office.click("Disable")
    expect ann.send(Server.people.list()) fails e and e.kind is :signed_out
  })
}

test "a technician can't give a role, or change their equals or an admin" with scenarios {
  play(() => {
    ((ann, _), _) = (invited("ann", :technician), invited("bo", :technician))
    inviting = Server.people.invite("cy", "cy@example.com", :technician)
    expect ann.send(inviting) fails e and e.kind is :forbidden
    for person in ann.send(Server.people.list()) {
      expect ann.send(Server.people.set_disabled(person.id, true)) fails e and e.kind is :forbidden
    }
  })
}

test "a technician can't change a teacher's role, even to a lower one" with scenarios {
  play(() => {
    ((tom, _), (_, ann_id)) = (invited("tom", :technician), invited("ann"))
    for role in Role.all {
      expect tom.send(Server.people.set_role(ann_id, role)) fails e and e.kind is :forbidden
    }

    expect tom.send(Server.people.list()).first_where(it => it.id == ann_id)?.role == :teacher
  })
}

test "a technician invites a teacher, and can withdraw that until it's accepted" with scenarios {
  play(() => {
    ((tom, _), (_, ann_id)) = (invited("tom", :technician), invited("ann"))
    code = invite(tom, "bo", :teacher)
    tom.send(Server.people.withdraw(id_of(tom, "bo")))
    expect not accept(code)
    expect tom.send(Server.people.withdraw(ann_id)) fails e and e.code == "in_use"
    expect tom.send(Server.people.list()).map(it => it.name).sorted() == ["Admin", "ann", "tom"]
  })
}

test "an invitation can't rename a member, or take away their role" with scenarios {
  play(() => {
    ((tom, _), _) = (invited("tom", :technician), invited("ann"))
    signed_in("admin").send(Server.people.invite("tia", "tia@example.com", :technician))
    before = tom.send(Server.people.list())
    for name in ["admin", "ann", "tia", "tom"] {
      expect tom.send(Server.people.invite("Mallory", "{name}@example.com", :teacher)) fails _
    }

    expect tom.send(Server.people.list()) == before
  })
}

test "an admin can disable another, even the first, but not themselves" with scenarios {
  play(() => {
    ((ann, ann_id), first) = (invited("ann", :admin), signed_in("admin"))
    ann.send(Server.people.set_disabled(id_of(ann, "admin"), true))
    expect first.send(Server.people.list()) fails e and e.kind is :signed_out
    expect ann.send(Server.people.set_disabled(ann_id, true)) fails e and e.kind is :forbidden
  })
}

test "a newcomer sees the board once a technician lets them in" with scenarios, test_tabs {
  play(() => {
    ((tom, _), newcomer) = (invited("tom", :technician), open_tab("/"))
    join_by_form(newcomer, "ann")
    expect newcomer.is_visible("You're nearly in")

    office = tom.open_tab("/people")
    expect office.texts(css("nav .badge")) == ["1"]
    office.click("Let ann@example.com in")
    expect office.count(css("nav .badge")) == 0
    expect becomes_true(15s, () => newcomer.is_visible("The network hasn't been recorded yet."))
    expect not newcomer.is_visible("People")
  })
}

test "letting someone in again doesn't take away their role" with scenarios {
  play(() => {
    (tom, tom_id) = invited("tom", :technician)
    signed_in("admin").send(Server.people.let_in(tom_id))
    expect tom.send(Server.account.me()).is_technician
  })
}
