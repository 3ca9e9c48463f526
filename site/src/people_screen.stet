// The painters' list of accounts. For anyone else the query is refused, and they get the error
// page.
import icons { Icon }
import extra/data_table
import widgets/dialog
import widgets/menus
import ../../src/account
import ../../src/people { Person }
import ../../src/roles { Role }
import ./layout { Input, Shell }

view PeopleScreen() at "/people" in Shell {
  live everyone = await Server.people.list()
  live is_admin = await Server.account.is_admin()
  var is_inviting = false

  live columns = [
    data_table.column("name", "Name", cell_class: "wrap"),
    data_table.column("email", "Email"),
    data_table.column("role", "Role"),
    data_table.actions_column("Actions"),
  ]

  live table = data_table.table(@everyone, person => person.id, @columns, default_sort: "name")

  <title>"People"</title>
  <main class="flow">
    <header>
      <hgroup>
        <h1>"People"</h1>
        <p>"Relatives are invited for you when you start a plate."</p>
      </hgroup>
      <button on.click={@is_inviting = true}>"Invite someone"</button>
    </header>
    <div class="search"><data_table.Search table={@table}/></div>
    <data_table.Table table={@table} label="People">
      view cell(person, field) {
        match field {
          "role" => <RoleBadges person={person}/>
          "actions" => if person.may_change { <PersonMenu person={person} is_admin={@is_admin}/> }
          else => "{@table.cell_text(person, field)}"
        }
      }
    </data_table.Table>
    if @everyone.size > 10 { <data_table.Footer table={@table}/> }
    if @is_inviting {
      <InviteDialog is_admin={@is_admin} on.close={@is_inviting = false}/>
    }
  </main>
}

view RoleBadges(person: Person) {
  <div class="row">
    <span class="badge" class.primary={person.role != :relative}>{person.role.name}</span>
    if person.is_invited { <span class="badge warning">"invited"</span> }
    if person.is_disabled { <span class="badge danger">"disabled"</span> }
  </div>
}

table powers(role: Role) -> Str {
  :relative => "A relative sees only the plates that they're asked to spell."
  :painter  => "A painter sees every family's plates, and can lock or cancel them."
  :admin    => "An admin is a painter who can also demote or disable anyone, including you."
}

view PersonMenu(person: Person, is_admin: Bool) {
  fn give(role: Role) {
    if await dialog.confirm(
      "Change {person.name}'s role?",
      detail: powers(role),
      accept: "Change it",
    ) {
      await Server.people.set_role(person.id, role)
    }
  }

  <menus.Menu class="ghost icon" aria-label="Change {person.email}">
    view label() { <Icon name={icons.ellipsis}/> }
    for role in Role.all.filter(it => is_admin and it != person.role) key role {
      <menus.MenuItem on.click={await give(role)}>"Make {role.name}"</menus.MenuItem>
    }
    <menus.MenuItem on.click={await Server.people.set_disabled(person.id, not person.is_disabled)}>
      if person.is_disabled { "Enable" } else { "Disable" }
    </menus.MenuItem>
    if person.is_invited {
      <menus.MenuItem on.click={await Server.people.withdraw(person.id)}>
        "Delete the invitation"
      </menus.MenuItem>
    }
  </menus.Menu>
}

view InviteDialog(is_admin: Bool, on.close) {
  <dialog.Dialog aria-label="Invite someone" on.close={on.close()}>
    <form
      on.submit={
        await Server.people.invite(form)
        form.reset()
        await on.close()
      }
    >
      <h2>"Invite someone"</h2>
      <Input label="Their name" name="name" required autocomplete="off"/>
      <Input label="Their email" name="email" type="email" required autocomplete="off"/>
      <label>
        "Their role"
        <select name="role">
          for role in Role.all.filter(it => is_admin or it is :relative) key role {
            <option value={role}>{role.name}</option>
          }
        </select>
      </label>
      if is_admin { <p class="muted">"{powers(:painter)} {powers(:admin)}"</p> }
      <footer>
        <button type="button" on.click={on.close()}>"Cancel"</button>
        <button class="primary">"Invite"</button>
      </footer>
    </form>
  </dialog.Dialog>
}
