// No invitation outlasts its sender's right to send it.
import test_tabs { css }
import server/scenarios { TestClient, anonymous, checkpoint }
import ./account { mailed_code, signed_in }
import ./main { play }
import ./people { id_of, invited }
import ./reset
import ./roles { Role }
import ./board

with scenarios

// Returns the code in their link.
fn invite(sender: TestClient, name: Str, role: Role) -> Text {
  (since, mailbox) = (checkpoint(), name.lower_ascii())
  sender.send(Server.people.invite(name, "{mailbox}@example.com", role))
  mailed_code(mailbox, since)
}

// Returns whether the link worked.
fn accept(code: Str) -> Bool {
  anonymous().send(Server.reset.set_password(code, "a-password")) catch e {
    expect e.code == "bad-link"
    return false
  }

  true
}

fn listed(staff: TestClient) -> Text {
  staff.send(Server.people.list()).map(it => it.name).sorted().join(", ")
}

test "disabling an admin withdraws the invitations that he sent, for good" with test_tabs {
  play(() => {
    ((al, al_id), (tom, _)) = (invited("Al", :admin), invited("Tom", :technician))
    withdrawn = [invite(al, "Al2", :admin), invite(al, "Cy", :teacher)]
    expect accept(invite(al, "Di", :teacher))
    flos = invite(tom, "Flo", :teacher)

    admin = signed_in("admin")
    tab = admin.open_tab("/people")
    tab.click("Change al@example.com")
    tab.click("Disable")
    if each(false, true) { admin.send(Server.people.set_disabled(al_id, false)) }
    expect tab.texts(css("tbody tr > :first-child")) == ["Admin", "Al", "Di", "Flo", "Tom"]
    expect withdrawn.all(code => not accept(code)) and accept(flos)
    expect signed_in("di").send(Server.board.overview()).tiles.is_empty()
    for (name, mailbox) in [("Al2", "one"), ("Cy", "two")] {
      tom.send(Server.people.invite(name, "{mailbox}@example.com", :teacher))
    }
  })
}

test "making an admin a technician withdraws just the invitations that need an admin" {
  play(() => {
    ((al, al_id), admin) = (invited("Al", :admin), signed_in("admin"))
    (al2s, cys) = (invite(al, "Al2", :admin), invite(al, "Cy", :teacher))
    admin.send(Server.people.set_role(al_id, :technician))
    if each(false, true) { admin.send(Server.people.set_role(al_id, :admin)) }
    expect listed(admin) == "Admin, Al, Cy" and not accept(al2s) and accept(cys)
  })
}
