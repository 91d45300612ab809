// What technicians and admins do to other people's accounts. Each can change those of a lower rank,
// and admins can also demote or disable each other. Nobody can change their own, so an admin is
// always left.
//
// Nothing here sets a password or an address, since whoever can do that can sign in as anyone, and
// read what's private to them. People choose their own passwords, by a link that's mailed to them.
import calls
import fields
import server/backend { After, Staff, Tx }
import server/members
import server/password_reset
import ./access
import ./account { UserName }
import ./account_mail
import ./names
import ./roles
import ./roles { Role }
import ./state { Invitation, State, database }

// If the role went to whoever joined first, a stranger could take over a new server. If no admin
// can sign in, a new ADMIN_EMAIL adds another, who can then disable the old ones.
pub fn add_first_admin() {
  members.add_admin_from_env_with(
    "ADMIN_EMAIL",
    "ADMIN_PASSWORD",
    database,
    Role.admin.rank(),
    (draft, admin) => names.hold_or_number(edit draft.state, admin.id, "Admin"),
  )
}

pub data Person {
  key id: Text,
  name: Text,
  email: Text,
  role: Role,
  is_invited: Bool,
  is_disabled: Bool,
  may_change: Bool,
}

pub Person is fields.Fields

export query list(staff: Staff) -> List<Person> {
  database.members().list().items.map(member => Person {
    id: member.id,
    // The accounts were read first, so this invitee may have been withdrawn since, with their name.
    name: database.state().names.get(member.id) else "",
    email: member.name,
    role: roles.with_rank(member.role),
    is_invited: member.invited,
    is_disabled: member.disabled,
    may_change: member.role < staff.role
      or (member.role == staff.role and staff.role >= Role.admin.rank() and member.id != staff.id),
  })
}

// Adds a member, and mails them a link. Until they've used it, inviting them again sends a new one.
// Checking the mail settings needs a port, which a transaction can't use. So this returns `After`,
// and Invitee's `save` is the transaction.
export mutation invite(_: Staff, name: UserName, email: Text, role: Role) -> After<Invitee, ()> {
  account_mail.check_can_send()
  After(Invitee { name, email, role })
}

data Invitee { name: UserName, email: Text, role: Role }

Invitee is backend.Change {
  fn save(self, staff: Staff, edit db: State, edit tx: Tx) {
    claim if succeeds { @role is :teacher or staff.role >= Role.admin.rank() }

    if @role is not :teacher { roles.check_at_least(staff.role, :admin) }
    member = password_reset.invite(edit tx, @email, members.as_staff(staff), database)
    members.set_role(edit tx, member.id, @role.rank(), members.as_staff(staff), database)
    names.reserve(edit db, member.id, @name)
    db.invitations.put(member.id, Invitation { sender_id: staff.id })
  }
}

// Removes someone who hasn't accepted, which ends their link and frees their address and name.
export mutation withdraw(staff: Staff, edit db: State, edit tx: Tx, id: Text) {
  members.withdraw_invitation(edit tx, id, members.as_staff(staff), database)
  db.names.remove(id)
  db.name_holders.remove(id)
  db.invitations.remove(id)
}

// Withdraws the invitations that someone has sent, and couldn't send now.
fn withdraw_lapsed(staff: Staff, edit db: State, edit tx: Tx, sender_id: Text) {
  sender = tx.members.get(sender_id) else panic("their account has just been changed")
  for id in db.invitations.all_with_key(it => it.sender, sender_id).keys() {
    // It only removes people, so no name can come to clash.
    invariant every other: Text {
      (db.names.row(other) is none and db.name_holders.row(other) is none)
        or (db.names.row(other) == (old db).names.row(other)
          and db.name_holders.row(other) == (old db).name_holders.row(other))
    }

    invitee = tx.members.get(id) else continue
    if invitee.invited and not access.may_invite(sender, roles.with_rank(invitee.role)) {
      withdraw(staff, edit db, edit tx, id)
    }
  }
}

// A screen that's out of date can't use this to demote someone who has since been given a role.
export mutation let_in(staff: Staff, edit db: State, edit tx: Tx, id: Text) {
  member = tx.members.get(id) else fail calls.not_found("That account has been removed.")
  if roles.with_rank(member.role) is :waiting {
    members.set_role(edit tx, id, Role.teacher.rank(), members.as_staff(staff), database)
    names.admit(edit db, id)
  }
}

export query waiting_count(_: Staff) -> Int {
  everyone = database.members().list().items
  everyone.count(member => roles.with_rank(member.role) is :waiting and not member.disabled)
}

export mutation set_role(staff: Staff, edit db: State, edit tx: Tx, id: Text, role: Role) {
  claim if succeeds { staff.role >= Role.admin.rank() }

  roles.check_at_least(staff.role, :admin)
  members.set_role(edit tx, id, role.rank(), members.as_staff(staff), database)
  if role is not :waiting { names.admit(edit db, id) }
  withdraw_lapsed(staff, edit db, edit tx, id)
}

// For someone who has left. They're signed out and can't sign in, and their posts stay.
export mutation set_disabled(
  staff: Staff,
  edit db: State,
  edit tx: Tx,
  id: Text,
  is_disabled: Bool,
) {
  if is_disabled {
    members.disable(edit tx, id, members.as_staff(staff), database)
    withdraw_lapsed(staff, edit db, edit tx, id)
  } else {
    members.enable(edit tx, id, members.as_staff(staff), database)
  }
}
