// The technicians' list of accounts. For anyone else the query is refused.
import icons { Icon }
import extra/data_table
import widgets/dialog
import widgets/menus
import ../../src/account
import ../../src/people { Person }
import ../../src/roles { Role }
import ./double_press
import ./layout { Field, Shell }

const roles_to_give: List<Role> = [:teacher, :technician, :admin]

view PeopleScreen() at "/people" in Shell {
  live everyone = await Server.people.list()
  live me = await Server.account.me()
  live waiting = @everyone.filter(person => person.role is :waiting and not person.is_disabled)
  var is_inviting = false

  <title>"People"</title>
  <main class="flow">
    <header>
      <h1>"People"</h1>
      <button class="primary" on.click={@is_inviting = true}>"Invite someone"</button>
    </header>
    if not @waiting.is_empty() {
      <div class="card stack">
        <h2>"Waiting to be let in"</h2>
        <ul class="list">
          for person in @waiting { <Newcomer person={person}/> }
        </ul>
      </div>
    }
    <PeopleTable everyone={@everyone} is_admin={@me.is_admin}/>
  </main>
  if @is_inviting {
    <InviteDialog is_admin={@me.is_admin} on.close={@is_inviting = false}/>
  }
}

view Newcomer(person: Person) {
  <li>
    <div>{person.name} <small>{person.email}</small></div>
    <button
      aria-label="Let {person.email} in"
      on.click={
        double_press.guard()
        await Server.people.let_in(person.id)
      }
    >
      "Let in as a teacher"
    </button>
  </li>
}

view PeopleTable(everyone: List<Person>, is_admin: Bool) {
  live columns = [
    data_table.column("name", "Name"),
    data_table.column("email", "Email"),
    data_table.column("role", "Role", filter: true),
    data_table.actions_column("Actions"),
  ]
  live table = data_table.table(everyone, person => person.id, @columns, default_sort: "name")

  <data_table.DataTable table={@table} label="People">
    view cell(person, field) {
      match field {
        "name" | "email" => "{@table.cell_text(person, field)}"
        "role" => <RoleCell person={person}/>
        else => if person.may_change { <PersonMenu person={person} is_admin={is_admin}/> }
      }
    }
  </data_table.DataTable>
}

view RoleCell(person: Person) {
  <span class="row">
    {person.role.name}
    if person.is_invited { <span class="badge">"Invited"</span> }
    if person.is_disabled { <span class="badge danger">"Disabled"</span> }
  </span>
}

view PersonMenu(person: Person, is_admin: Bool) {
  <menus.Menu class="ghost icon small" aria-label="Change {person.email}">
    view label() { <Icon name={icons.ellipsis}/> }
    for role in roles_to_give if is_admin and role != person.role {
      <menus.MenuItem
        on.click={
          double_press.guard()
          await Server.people.set_role(person.id, role)
        }
      >
        "Make {role.name}"
      </menus.MenuItem>
    }
    <menus.MenuItem
      on.click={
        double_press.guard()
        await Server.people.set_disabled(person.id, not person.is_disabled)
      }
    >
      if person.is_disabled { "Enable" } else { "Disable" }
    </menus.MenuItem>
    if person.is_invited {
      <menus.MenuItem
        on.click={
          double_press.guard()
          await Server.people.withdraw(person.id)
        }
      >
        "Withdraw the invitation"
      </menus.MenuItem>
    }
  </menus.Menu>
}

view InviteDialog(is_admin: Bool, on.close) {
  <dialog.Dialog aria-label="Invitation" on.close={on.close()}>
    <form
      on.submit={
        double_press.guard()
        await Server.people.invite(form)
        on.close()
      }
    >
      <h2>"Invite someone"</h2>
      <Field label="Their name" name="name" required autocomplete="off"/>
      <Field label="Their email" name="email" type="email" required autocomplete="off"/>
      <label>
        "Their role"
        <select name="role">
          for role in roles_to_give if is_admin or role is :teacher {
            <option value={role}>{role.name}</option>
          }
        </select>
      </label>
      if is_admin {
        <p class="muted">"An admin can demote or disable any other admin, including you."</p>
      }
      <footer>
        <button type="button" on.click={on.close()}>"Cancel"</button>
        <button class="primary">"Invite"</button>
      </footer>
    </form>
  </dialog.Dialog>
}
