// The cooks' list of accounts. For anyone else the query is refused, and they get the error page.
import icons { Icon }
import extra/data_table { DataTable }
import widgets/dialog
import widgets/menus
import ../../share/direction { isolated }
import ../../src/account
import ../../src/people { Person }
import ../../src/roles { Role }
import ./flips
import ./layout { Field, Shell }

view PeopleScreen() at "/people" in Shell {
  live everyone = await Server.people.list()
  live is_admin = await Server.account.is_admin()
  live columns = [
    data_table.column("name", "Name"),
    data_table.column("email", "Email"),
    data_table.column("role", "Role", filter: true),
    data_table.actions_column("Changes"),
  ]
  live table = data_table.table(@everyone, person => person.id, @columns)
  var is_inviting = false

  <title>"People"</title>
  <main class="flow">
    <header>
      <h1>"People"</h1>
      <button class="primary" on.click={@is_inviting = true}>"Invite someone"</button>
    </header>
    <DataTable table={@table} label="Accounts">
      view cell(person, field) {
        match field {
          "role" => <Standing person={person}/>
          "actions" => if person.may_change {
            <PersonActions person={person} is_admin={@is_admin}/>
          }
          else => "{@table.cell_text(person, field)}"
        }
      }
    </DataTable>
    if @is_inviting {
      <InviteDialog is_admin={@is_admin} on.close={@is_inviting = false}/>
    }
  </main>
}

view Standing(person: Person) {
  "{person.role.name} "
  if person.is_invited { <span class="badge">"Invited"</span> }
  if person.is_disabled { <span class="badge danger">"Disabled"</span> }
}

view PersonActions(person: Person, is_admin: Bool) {
  live flip = flips.guard(person.is_disabled)

  fn enable() {
    @flip.check()
    await Server.people.set_disabled(person.id, false)
    @flip.allow(false)
  }

  fn disable() {
    @flip.check()
    count = await Server.people.waiting_orders(person.id)
    orders = count.with_noun("order that hasn't", "orders that haven't")
    if count == 0
        or await dialog.confirm(
          "Disable {isolated(person.name)}?",
          "This will cancel {orders} been started.",
          accept: "Disable and cancel",
          decline: "Don't disable",
          is_destructive: true,
        ) {
      await Server.people.set_disabled(person.id, true, count)
      @flip.allow(true)
    }
  }

  <menus.Menu class="ghost icon" aria-label="Change {person.email}">
    view label() { <Icon name={icons.ellipsis}/> }
    for role in Role.all.filter(it => is_admin and it != person.role) key role {
      <menus.MenuItem on.click={await Server.people.set_role(person.id, role)}>
        "Make {role.name}"
      </menus.MenuItem>
    }
    if person.is_disabled {
      <menus.MenuItem on.click={await enable()}>"Enable"</menus.MenuItem>
    } else {
      <menus.MenuItem on.click={await disable()}>"Disable"</menus.MenuItem>
    }
    if person.is_invited {
      <menus.MenuItem on.click={await Server.people.withdraw(person.id)}>
        "Withdraw the invitation"
      </menus.MenuItem>
    }
  </menus.Menu>
}

view InviteDialog(is_admin: Bool, on.close) {
  <dialog.Dialog aria-label="Invitation" on.close={on.close()}>
    <form
      on.submit={
        await Server.people.invite(form)
        on.close()
      }
    >
      <h2>"Invite someone"</h2>
      <Field label="Their name" name="name" required autocomplete="off"/>
      <Field label="Their email" name="email" type="email" required autocomplete="off"/>
      <label>
        "Their role"
        <select name="role">
          for role in Role.all.filter(it => is_admin or it is :driver) key role {
            <option value={role}>{role.name}</option>
          }
        </select>
      </label>
      if is_admin {
        <p class="muted">"An admin can demote or disable any other admin, including you."</p>
      }
      <footer>
        <button type="button" on.click={on.close()}>"Cancel"</button>
        <button class="primary">"Invite"</button>
      </footer>
    </form>
  </dialog.Dialog>
}
