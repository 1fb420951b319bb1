// Every account, for officers. For anyone else the query is refused, and they get the error page.
import icons { Icon }
import extra/data_table
import widgets/menus
import ../../share/names { Name }
import ../../src/account
import ../../src/people { Person }
import ../../src/roles { Role }
import ./invite_dialog { InviteDialog }
import ./layout { Named, Shell }

view PeopleScreen() at "/people" in Shell {
  live everyone = await Server.people.list()
  live is_admin = await Server.account.is_admin()
  live waiting = @everyone.count(person => person.role is :waiting and not person.is_disabled)
  live voters = @everyone.count(
    person => person.role is not :waiting and not person.is_disabled and not person.is_invited
  )
  live columns = [
    data_table.column("name", "Name"),
    data_table.column("email", "Email", cell_class: "address"),
    data_table.column("role", "Role"),
    data_table.actions_column("Actions", width: 150),
  ]
  live people_table =
    data_table.table(@everyone, person => person.id, @columns, default_sort: "role,name")
  var is_inviting = false

  <title>"People"</title>
  <header>
    <hgroup>
      <h1>"People"</h1>
      <p>"{@voters} can vote · {@waiting} waiting to be admitted"</p>
    </hgroup>
    <button class="primary" on.click={@is_inviting = true}>
      <Icon name={icons.user_plus}/>"Invite someone"
    </button>
  </header>
  <div class="stack">
    <data_table.Search table={@people_table}/>
    <data_table.Table table={@people_table} label="People">
      view cell(person, field) {
        match field {
          "name" => <Named name={Name.unnumbered(person.name)}/>
          "role" => <RoleAndStatus person={person}/>
          "actions" => if person.may_change { <Actions person={person} is_admin={@is_admin}/> }
          else => "{@people_table.cell_text(person, field)}"
        }
      }
    </data_table.Table>
    <data_table.Footer table={@people_table}/>
  </div>
  if @is_inviting {
    <InviteDialog is_admin={@is_admin} on.close={@is_inviting = false}/>
  }
}

pub table role_title(role: Role) -> Str {
  :waiting => "Waiting"
  :member  => "Member"
  :officer => "Returning officer"
  :admin   => "Admin"
}

view RoleAndStatus(person: Person) {
  <span class="person">
    <span
      class="badge"
      class.warning={person.role is :waiting}
      class.primary={person.role is :officer | :admin}
    >
      {role_title(person.role)}
    </span>
    if person.is_invited { <span class="badge">"Invited"</span> }
    if person.is_disabled { <span class="badge danger">"Disabled"</span> }
  </span>
}

view Actions(person: Person, is_admin: Bool) {
  <span class="person">
    if person.role is :waiting and not person.is_disabled {
      <button
        class="small"
        aria-label="Admit {person.email}"
        on.click={await Server.people.admit(person.id)}
      >
        "Admit"
      </button>
    }
    <menus.Menu class="ghost icon small" aria-label="Change {person.email}">
      view label() { <Icon name={icons.ellipsis}/> }
      for role in Role.all.filter(it => is_admin and it != person.role and it is not :waiting)
          key role {
        <menus.MenuItem on.click={await Server.people.set_role(person.id, role)}>
          "Make {role_title(role).lower_ascii()}"
        </menus.MenuItem>
      }
      <menus.MenuItem
        on.click={await Server.people.set_disabled(person.id, not person.is_disabled)}
      >
        if person.is_disabled { "Enable" } else { "Disable" }
      </menus.MenuItem>
      if person.is_invited {
        <menus.MenuItem on.click={await Server.people.withdraw(person.id)}>
          "Withdraw invitation"
        </menus.MenuItem>
      }
    </menus.Menu>
  </span>
}
