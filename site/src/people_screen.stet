// The housing office's list of accounts.
import icons { Icon }
import extra/data_table { DataTable, actions_column, column }
import widgets/dialog
import widgets/menus
import widgets/toasts
import ../../src/account { UserName }
import ../../src/people { Person }
import ../../src/roles { Role }
import ./layout { Shell }
import ./parts { Field, Heading }

view PeopleScreen() at "/people" in Shell {
  live everyone = await Server.people.list()
  live is_admin = await Server.account.is_admin()
  live can_strangers_join = await Server.people.can_strangers_join()
  live columns = [
    column("name", "Name"),
    column("email", "Email"),
    column("role", "Role", filter: true),
    actions_column("Change"),
  ]
  live table = data_table.table(@everyone, person => person.id, @columns, default_sort: "name")
  var is_inviting = false

  <main class="flow">
    <Heading title="Accounts" detail="Everyone who has joined or been invited.">
      <button class="primary" on.click={@is_inviting = true}>"Invite someone"</button>
    </Heading>
    if @can_strangers_join {
      <div class="alert warning">
        <p>
          "Anyone with an email address can join, and read their matches' answers. To stop that, have whoever runs this site set JOIN_DOMAINS to the college's mail domains."
        </p>
      </div>
    }
    <DataTable table={@table} label="Accounts">
      view cell(person, field) {
        match field {
          "role" => <RoleCell person={person}/>
          "actions" => if person.may_change { <PersonMenu person={person} is_admin={@is_admin}/> }
          else => "{@table.cell_text(person, field)}"
        }
      }
    </DataTable>
    if @is_inviting {
      <InviteDialog is_admin={@is_admin} on.close={@is_inviting = false}/>
    }
  </main>
}

view RoleCell(person: Person) {
  <span class="row">
    {person.role.title}
    if person.is_invited { <span class="badge">"Invited"</span> }
    if person.is_disabled { <span class="badge danger">"Disabled"</span> }
  </span>
}

view PersonMenu(person: Person, is_admin: Bool) {
  action set_role(role: Role) {
    queue if running  // so that every press counts (lost_replies.stet)

    await Server.people.set_role(person.id, role)
  }

  action set_disabled(is_disabled: Bool) {
    queue if running  // so that every press counts (lost_replies.stet)

    await Server.people.set_disabled(person.id, is_disabled)
  }

  <menus.Menu class="ghost icon small" aria-label="Change {person.email}">
    view label() { <Icon name={icons.ellipsis}/> }
    for role in Role.all.filter(it => is_admin and it != person.role) key role {
      <menus.MenuItem on.click={set_role(role)}>"Make {role.name}"</menus.MenuItem>
    }
    <menus.MenuItem on.click={set_disabled(not person.is_disabled)}>
      if person.is_disabled { "Enable" } else { "Disable" }
    </menus.MenuItem>
    if person.is_invited {
      <menus.MenuItem on.click={await Server.people.withdraw(person.id)}>
        "Withdraw the invitation"
      </menus.MenuItem>
    }
  </menus.Menu>
}

view InviteDialog(is_admin: Bool, on.close) {
  action invite(name: UserName, email: Text, role: Role) {
    queue if running  // so that every press counts (lost_replies.stet)

    await Server.people.invite(name, email, role)
    toasts.show("The invitation is on its way.", kind: :success)
    await on.close()
  }

  <dialog.Dialog aria-label="Invitation" on.close={on.close()}>
    <form on.submit={invite(form)}>
      <h2>"Invite someone"</h2>
      <Field label="Their name" name="name" required autocomplete="off"/>
      <Field label="Their email" name="email" type="email" required autocomplete="off"/>
      <label>
        "Their role"
        <select name="role">
          for role in Role.all.filter(it => is_admin or it is :student) key role {
            <option value={role}>{role.title}</option>
          }
        </select>
      </label>
      if is_admin {
        <p class="muted">"An admin can demote or disable any other admin, including you."</p>
      }
      <footer>
        <button type="button" on.click={on.close()}>"Cancel"</button>
        <button class="primary">"Invite"</button>
      </footer>
    </form>
  </dialog.Dialog>
}
