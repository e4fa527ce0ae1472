// The managers' list of accounts. For anyone else the query is refused, and they get the error
// page.
import avatar { Avatar }
import editing { Draft }
import icons { Icon }
import extra/data_table { DataTable }
import widgets/dialog { AlertDialog }
import widgets/menus { Menu, MenuItem }
import widgets/toasts
import ../../src/account { UserName }
import ../../src/people { Person }
import ../../src/roles { Role }
import ./layout { Field }
import ./shell { Shell }

view PeopleScreen() at "/people" in Shell {
  live everyone = await Server.people.list()
  live columns = [
    data_table.column("name", "Name"),
    data_table.column("email", "Email"),
    data_table.column("role", "Role"),
    data_table.actions_column("Actions"),
  ]
  live table = data_table.table(@everyone, person => person.id, @columns, default_sort: "name")
  var is_inviting = false
  var renaming_id: Text? = none

  <title>"People"</title>
  <header>
    <hgroup>
      <h1>"People"</h1>
      <p>"Drivers log trips, mechanics do jobs, and managers can do everything."</p>
    </hgroup>
    <button class="primary" on.click={@is_inviting = true}>
      <Icon name={icons.plus}/>"Invite someone"
    </button>
  </header>
  <DataTable table={@table} label="People">
    view cell(person, field) {
      <PersonCell person={person} field={field} on.rename={@renaming_id = person.id}/>
    }
  </DataTable>
  if @is_inviting { <InviteDialog on.close={@is_inviting = false}/> }
  for person in @everyone if person.id == @renaming_id {
    name = UserName.of(person.name) else continue
    <RenameDialog person={person} name={name} on.close={@renaming_id = none}/>
  }
}

table job_title(role: Role) -> Str {
  :driver   => "Driver"
  :mechanic => "Mechanic"
  :manager  => "Workshop manager"
}

view PersonCell(person: Person, field: Str, on.rename) {
  match field {
    "name" => <div class="row">
      <Avatar name={person.name}/>
      {person.name}
      if person.is_invited { <span class="badge">"Invited"</span> }
      if person.is_disabled { <span class="badge warning">"Disabled"</span> }
    </div>
    "email" => "{person.email}"
    "role" => "{job_title(person.role)}"
    else => <PersonMenu person={person} on.rename={on.rename()}/>
  }
}

view PersonMenu(person: Person, on.rename) {
  <Menu class="ghost icon small" aria-label="Change {person.email}">
    view label() { <Icon name={icons.ellipsis}/> }
    <MenuItem on.click={on.rename()}>"Rename"</MenuItem>
    if person.may_change {
      for role in Role.all if role != person.role {
        <MenuItem on.click={await Server.people.set_role(person.id, role)}>
          "Make {role.name}"
        </MenuItem>
      }
      <MenuItem on.click={await Server.people.set_disabled(person.id, not person.is_disabled)}>
        if person.is_disabled { "Enable" } else { "Disable" }
      </MenuItem>
    }
    if person.is_invited {
      <MenuItem on.click={await Server.people.withdraw(person.id)}>"Withdraw invitation"</MenuItem>
    }
  </Menu>
}

view RenameDialog(person: Person, name: UserName, on.close) {
  var draft = Draft.of(name)

  <AlertDialog aria-label="Rename {person.email}" on.close={on.close()}>
    <form
      edits={edit @draft}
      key={person.id}
      on.submit={
        await Server.people.rename(person.id, form)
        on.close()
      }
    >
      <h2>"Rename {person.email}"</h2>
      <Field
        label="Name"
        hint="Their past trips and sign-offs will show it too."
        value={edit @draft}
        required
        autocomplete="off"
        autofocus
      />
      <footer>
        <button type="button" on.click={on.close()}>"Cancel"</button>
        <button class="primary">"Change name"</button>
      </footer>
    </form>
  </AlertDialog>
}

view InviteDialog(on.close) {
  <AlertDialog aria-label="New invitation" on.close={on.close()}>
    <form
      on.submit={
        await Server.people.invite(form)
        toasts.show("They'll get an email with a link to choose a password.", kind: :success)
        on.close()
      }
    >
      <h2>"New invitation"</h2>
      <Field label="Their name" name="name" required autocomplete="off" autofocus/>
      <Field label="Their email" name="email" type="email" required autocomplete="off"/>
      <label>
        "Their role"
        <select name="role">
          for role in Role.all { <option value={role}>{job_title(role)}</option> }
        </select>
      </label>
      <p class="muted">"A manager can demote or disable any other manager, including you."</p>
      <footer>
        <button type="button" on.click={on.close()}>"Cancel"</button>
        <button class="primary">"Invite"</button>
      </footer>
    </form>
  </AlertDialog>
}
