// The office's list of accounts. For anyone else the query is refused, and they get the error page.
import icons { Icon }
import page
import extra/data_table { DataTable, column }
import widgets/dialog
import widgets/menus
import widgets/toasts
import ../../src/account
import ../../src/people { Invitee, Person }
import ../../src/roles { Role }
import ./kept_occasion { kept_occasion }
import ./layout { Field, Shell }

table role_label(role: Role) -> Str {
  :instructor => "Instructor"
  :analyst    => "Analyst"
  :admin      => "Admin"
}

view PeopleScreen() at "/people" in Shell {
  live everyone = await Server.people.list()
  live is_admin = await Server.account.is_admin()
  var is_inviting = false
  live columns = [
    column("name", "Name", cell_class: "wrap"),
    column("email", "Email"),
    column("role", "Role", filter: true),
    column("account", "Account", has_data: false),
    data_table.actions_column("Actions"),
  ]
  live table = data_table.table(@everyone, person => person.id, @columns, default_sort: "name")

  <title>"People"</title>
  <header>
    <hgroup>
      <h1>"People"</h1>
      <p>
        "Instructors can join by themselves, and see only their own courses. Analysts and admins see every course."
      </p>
    </hgroup>
    <button class="primary" on.click={@is_inviting = true}>
      <Icon name={icons.plus}/>"Invite someone"
    </button>
  </header>
  <DataTable table={@table} label="Accounts">
    view cell(person, field) {
      match field {
        "role" => "{role_label(person.role)}"
        "account" => <AccountStatus person={person}/>
        "actions" => if person.may_change { <PersonMenu person={person} is_admin={@is_admin}/> }
        else => "{@table.cell_text(person, field)}"
      }
    }
  </DataTable>
  if @is_inviting {
    <InviteDialog is_admin={@is_admin} on.close={@is_inviting = false}/>
  }
}

view AccountStatus(person: Person) {
  if person.is_disabled {
    <span class="status danger">"Disabled"</span>
  } else if person.is_invited {
    <span class="status">"Invited"</span>
  } else {
    <span class="status success">"Active"</span>
  }
}

view PersonMenu(person: Person, is_admin: Bool) {
  fn set_role(role: Role) {
    tell_withdrawn(await Server.people.set_role(person.id, role, _occasion: page.uuid()))
  }

  fn set_disabled(is_disabled: Bool) {
    tell_withdrawn(await Server.people.set_disabled(person.id, is_disabled, _occasion: page.uuid()))
  }

  <menus.Menu class="ghost icon small" aria-label="Change {person.email}">
    view label() { <Icon name={icons.ellipsis}/> }
    for role in Role.all if is_admin and role != person.role {
      <menus.MenuItem on.click={await set_role(role)}>"Make an {role.name}"</menus.MenuItem>
    }
    <menus.MenuItem on.click={await set_disabled(not person.is_disabled)}>
      if person.is_disabled { "Enable" } else { "Disable" }
    </menus.MenuItem>
    if person.is_invited {
      <menus.MenuItem on.click={await Server.people.withdraw(person.id)}>
        "Withdraw invitation"
      </menus.MenuItem>
    }
  </menus.Menu>
}

// This stays until it's dismissed, since some of them may have to be invited again.
fn tell_withdrawn(invitees: [Invitee]) {
  if invitees.is_empty() { return }
  listed = invitees.map(it => Text("{it.name} ({it.email})")).join(", ")
  toasts.show(
    "These invitations to the office were withdrawn: {listed}.",
    kind: :warning,
    duration: 0s,
  )
}

view InviteDialog(is_admin: Bool, on.close) {
  live occasion = kept_occasion()

  <dialog.Dialog aria-label="Invitation" on.close={on.close()}>
    <form
      on.submit={
        await Server.people.invite(form, _occasion: @occasion.value)
        toasts.show("Their invitation is on its way.")
        on.close()
      }
    >
      <h2>"Invite someone"</h2>
      <Field label="Their name" name="name" required autocomplete="off"/>
      <Field label="Their email" name="email" inputmode="email" required autocomplete="off"/>
      <label>
        "Their role"
        <select name="role">
          for role in Role.all if is_admin or role is :instructor {
            <option value={role}>{role_label(role)}</option>
          }
        </select>
      </label>
      if is_admin {
        <p class="muted">"An admin can demote or disable any other admin, including you."</p>
      }
      <footer>
        <button type="button" on.click={on.close()}>"Cancel"</button>
        <button class="primary">"Invite"</button>
      </footer>
    </form>
  </dialog.Dialog>
}
