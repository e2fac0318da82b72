// The admins' list of accounts. For anyone else the query is refused, and they get the error page.
import avatar { Avatar }
import icons { Icon }
import extra/data_table
import extra/data_table { DataTable, FilterOption }
import widgets/dialog
import widgets/menus
import widgets/toasts
import ../../src/holidays
import ../../src/people { Person }
import ../../src/roles { Role }
import ../../src/time_zone
import ./holiday_list { HolidayList }
import ./layout { Field, Shell }
import ./shortfall_warning { send_or_ask }
import ./time_zone_form { TimeZoneForm }

view PeopleScreen() at "/people" in Shell {
  live everyone = await Server.people.list()
  live days_off = await Server.holidays.list()
  live zone = await Server.time_zone.current()
  live zones = await Server.time_zone.choices()
  var is_inviting = false

  <title>"People"</title>
  <header>
    <hgroup>
      <h1>"People"</h1>
      <p>"Someone who joins without an invitation sees nothing until you give them a role."</p>
    </hgroup>
    <button class="primary" on.click={@is_inviting = true}>
      <Icon name={icons.plus}/>"Invite someone"
    </button>
  </header>
  <PeopleTable everyone={@everyone}/>
  <HolidayList listed={@days_off}/>
  <TimeZoneForm setting={@zone} zones={@zones}/>
  if @is_inviting { <InviteDialog on.close={@is_inviting = false}/> }
}

view PeopleTable(everyone: List<Person>) {
  live role_options = Role.all.map(role => FilterOption { value: role.name, label: role.label })
  live columns = [
    data_table.column("name", "Name"),
    data_table.column("email", "Email"),
    data_table.column("role", "Role", options: @role_options),
    data_table.actions_column("Actions"),
  ]
  live table = data_table.table(everyone, person => person.id, @columns, default_sort: "role")

  <DataTable table={@table} label="Accounts">
    view cell(person, field) {
      match field {
        "name" => <span class="row"><Avatar name={person.name}/>{person.name}</span>
        "email" => "{person.email}"
        "role" => <Standing person={person}/>
        else => if person.may_change { <PersonMenu person={person}/> }
      }
    }
  </DataTable>
}

view Standing(person: Person) {
  <span class="row">
    {person.role.label}
    if person.is_disabled {
      <span class="badge">"Disabled"</span>
    } else if person.is_invited {
      <span class="badge">"Invited"</span>
    } else if person.role is :newcomer {
      <span class="badge warning">"Needs a role"</span>
    }
  </span>
}

view PersonMenu(person: Person) {
  <menus.Menu class="ghost icon" aria-label="Change {person.email}">
    view label() { <Icon name={icons.ellipsis}/> }
    for role in Role.all.filter(it => it != person.role and it is not :newcomer) key role {
      <menus.MenuItem on.click={set_role(person.id, role)}>
        "Make {role.label.lower_ascii()}"
      </menus.MenuItem>
    }
    <menus.MenuItem on.click={set_disabled(person.id, not person.is_disabled)}>
      if person.is_disabled { "Enable" } else { "Disable" }
    </menus.MenuItem>
    if person.is_invited {
      <menus.MenuItem on.click={Server.people.withdraw(person.id)}>
        "Withdraw invitation"
      </menus.MenuItem>
    }
  </menus.Menu>
}

action set_role(id: Text, role: Role) {
  queue if running

  await send_or_ask(accepted => await Server.people.set_role(id, role, accepted))
}

action set_disabled(id: Text, is_disabled: Bool) {
  queue if running

  await send_or_ask(accepted => await Server.people.set_disabled(id, is_disabled, accepted))
}

view InviteDialog(on.close) {
  <dialog.Dialog aria-label="Invitation" on.close={on.close()}>
    <form
      on.submit={
        await Server.people.invite(form)
        toasts.show("The invitation is on its way.", kind: :success)
        on.close()
      }
    >
      <h2>"Invite someone"</h2>
      <Field label="Their name" name="name" required autocomplete="off"/>
      <Field label="Their email" name="email" type="email" required autocomplete="off"/>
      <label>
        "Their role"
        <select name="role">
          for role in Role.all.filter(it => it is not :newcomer) key role {
            <option value={role}>{role.label}</option>
          }
        </select>
      </label>
      <p class="muted">"An admin can demote or disable any other admin, including you."</p>
      <footer>
        <button type="button" on.click={on.close()}>"Cancel"</button>
        <button class="primary">"Invite"</button>
      </footer>
    </form>
  </dialog.Dialog>
}
