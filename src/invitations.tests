// No invitation outlasts its sender's right to send it.
import random
import tasks
import test_tabs { css }
import server/scenarios { TestClient, kill, start }
import ./board
import ./main { play }
import ./people
import ./roles { Role }
import ./helpers/accounts { accept, id_of, invite, invited, signed_in }

with scenarios

fn listed(staff: TestClient) -> Text {
  staff.send(Server.people.list()).map(it => it.name).sorted().join(", ")
}

test "disabling an admin withdraws the invitations that he sent, for good" with test_tabs {
  play(() => {
    ((al, al_id), (tom, _)) = (invited("Al", :admin), invited("Tom", :technician))
    withdrawn = [invite(al, "Al2", :admin), invite(al, "Cy", :teacher)]
    expect accept(invite(al, "Di", :teacher))
    flos = invite(tom, "Flo", :teacher)

    admin = signed_in("admin")
    tab = admin.open_tab("/people")
    tab.click("Change al@example.com")
    tab.click("Disable")
    if each(false, true) { admin.send(Server.people.set_disabled(al_id, false)) }
    expect tab.texts(css("tbody tr > :first-child")) == ["Admin", "Al", "Di", "Flo", "Tom"]
    expect withdrawn.all(code => not accept(code)) and accept(flos)
    expect signed_in("di").send(Server.board.overview()).tiles.is_empty()
    for (name, mailbox) in [("Al2", "one"), ("Cy", "two")] {
      tom.send(Server.people.invite(name, "{mailbox}@example.com", :teacher))
    }
  })
}

test "making an admin a technician withdraws just the invitations that need an admin" {
  play(() => {
    ((al, al_id), admin) = (invited("Al", :admin), signed_in("admin"))
    (al2s, cys) = (invite(al, "Al2", :admin), invite(al, "Cy", :teacher))
    admin.send(Server.people.set_role(al_id, :technician))
    if each(false, true) { admin.send(Server.people.set_role(al_id, :admin)) }
    expect listed(admin) == "Admin, Al, Cy" and not accept(al2s) and accept(cys)
  })
}

test "an invitation that races with its sender being disabled is refused or withdrawn" {
  play(() => simulate(only: [], () => {
    ((al, al_id), admin) = (invited("Al", :admin), signed_in("admin"))
    statuses = tasks.map_index(2, i => {
      if i == 0 {
        al.post_call(Server.people.invite("Al2", "al2@example.com", :admin)).status()
      } else {
        admin.post_call(Server.people.set_disabled(al_id, true)).status()
      }
    })

    expect statuses[0] < 500 and listed(admin) == "Admin, Al"
  }))
}

// ## Any run of changes to accounts, against a plain model of NOTES.md

// The first two begin as admins, and the others have no account.
type Mailbox = a | b | c | d | e

// The first admin makes every change but an invitation.
type Action =
  | invite(sender: Mailbox, role: Role)
  | accept
  | set_role(Role)
  | set_disabled(Bool)
  | withdraw
  | restart

data Invitation { sender: Mailbox, code: Text }
data Account { role: Role, is_disabled: Bool = false, invitation: Invitation? = none }

type Model { accounts: Map<Mailbox, Account>, ended_codes: List<Text> = [] }

fn may_send(sender: Account, role: Role) -> Bool {
  not sender.is_disabled
    and (sender.role is :admin or (sender.role is :technician and role is :teacher))
}

fn Model.end_invitation(edit self, mailbox: Mailbox) {
  if @accounts.swap_remove(mailbox)?.invitation is some(ended) { @ended_codes.push(ended.code) }
}

fn Model.change(edit self, mailbox: Mailbox, account: Account) {
  @accounts[mailbox] = account
  for invitee, it in copy @accounts {
    if it.invitation?.sender == mailbox and not may_send(account, it.role) {
      @end_invitation(invitee)
    }
  }
}

fn Model.invite(edit self, mailbox: Mailbox, sender: Mailbox, role: Role) {
  from = copy @accounts.get(sender) else return
  if from.invitation is not none or not may_send(from, role) { return }
  if @accounts.get(mailbox) is some(was) {
    is_outranked = from.role is :technician and was.role is :technician | :admin
    if was.invitation is none or was.is_disabled or is_outranked { return }
  }

  @end_invitation(mailbox)
  code = invite(signed_in(sender.name), mailbox.name, role)
  @accounts[mailbox] = Account { role, invitation: Invitation { sender, code } }
}

fn Model.act(edit self, admin: TestClient, mailbox: Mailbox, action: Action) {
  match (action, copy @accounts.get(mailbox)) {
    (:invite(sender, role), _) => @invite(mailbox, sender, role)
    (:accept, some(Account { role, is_disabled: false, invitation: some(sent) })) => {
      expect accept(sent.code)
      @accounts[mailbox] = Account { role }
    }
    (:set_role(role), some(was)) => {
      admin.send(Server.people.set_role(id_of(admin, mailbox.name), role))
      @change(mailbox, Account { ..was, role })
    }
    // Disabling an invitee has its own effect on their link, so this leaves them as they are.
    (:set_disabled(is_disabled), some(was)) if was.invitation is none => {
      admin.send(Server.people.set_disabled(id_of(admin, mailbox.name), is_disabled))
      now = Account { ..was, is_disabled }
      if is_disabled { @change(mailbox, now) } else { @accounts[mailbox] = now }
    }
    (:withdraw, some(was)) if was.invitation is not none => {
      admin.send(Server.people.withdraw(id_of(admin, mailbox.name)))
      @end_invitation(mailbox)
    }
    (:restart, _) => {
      kill()
      start([])
    }
    else => {}
  }
}

test "an invitation lasts just as long as its last sender could send it" {
  set_time_limit(5m)
  var dice = random.new(each(1..=16))
  play(() => {
    (admin, _, _) = (signed_in("admin"), invited("a", :admin), invited("b", :admin))
    var model = Model {
      accounts: Map.of([Mailbox.a, Mailbox.b], it => (it, Account { role: :admin })),
    }

    for _ in 0..60 {
      (sender, mailbox) = (Mailbox.all[dice.below(3)], Mailbox.all[dice.below(5)])
      role = [Role.waiting, :teacher, :teacher, :technician, :admin, :admin][dice.below(6)]
      match dice.below(20) {
        0..=9 => model.act(admin, mailbox, :invite(sender, role))
        10 => model.act(admin, mailbox, :accept)
        11..=13 => model.act(admin, sender, :set_role(if role is :waiting { :admin } else { role }))
        14 => model.act(admin, mailbox, :set_role(role))
        15..=17 => model.act(admin, sender, :set_disabled(dice.below(3) == 0))
        18 => model.act(admin, mailbox, :withdraw)
        else => model.act(admin, mailbox, :restart)
      }

      shown = admin.send(Server.people.list()).map(it => (Text(it.name), it.role, it.is_invited))
      wanted =
        model.accounts.map((it, own) => (Text(it.name), own.role, own.invitation is not none))
      expect shown.sorted_by(it => it.0)[1..] == wanted.sorted_by(it => it.0)
    }

    expect model.ended_codes.all(code => not accept(code))
  })
}
