// The admin's list of accounts. For anyone else the query is refused, and they get the error page.
import fields
import icons { Icon }
import extra/data_table
import widgets/dialog
import widgets/menus
import ../../src/people { Person }
import ../../src/roles { Role }
import ./layout { Shell }
import ./people_dialogs { HandOverDialog, InviteDialog }
import ./wording

// The table sorts and searches these fields.
data PersonRow { id: Text, name: Text, email: Text, role: Text, status: Text, looks_after: Int }
PersonRow is fields.Fields

fn PersonRow.new(person: Person) -> PersonRow {
  status = if person.is_disabled {
    "Disabled"
  } else if person.is_invited {
    "Invited"
  } else {
    "Active"
  }

  PersonRow {
    id: person.id,
    name: person.name,
    email: person.email,
    role: wording.role_title(person.role),
    status,
    looks_after: person.looks_after,
  }
}

view PeopleScreen() at "/people" in Shell {
  live everyone = await Server.people.list()
  var is_inviting = false
  var handing_over: Person? = none

  live columns = [
    data_table.column("name", "Name"),
    data_table.column("email", "Email"),
    data_table.column("role", "Role"),
    data_table.column("status", "Status"),
    data_table.column("looks_after", "Looks after", numeric: true),
    data_table.actions_column("Actions"),
  ]

  live table = data_table.table(
    @everyone.map(it => PersonRow(it)),
    row => row.id,
    @columns,
    default_sort: "name",
  )

  <title>"People"</title>
  <header>
    <hgroup>
      <h1>"People"</h1>
      <p>"Adoptees and relatives are invited when their connection is set up."</p>
    </hgroup>
    <button class="primary" on.click={@is_inviting = true}>
      <Icon name={icons.plus}/>"Invite a colleague"
    </button>
  </header>
  <div class="row"><data_table.Search table={@table} label="Search people"/></div>
  <data_table.Table table={@table} label="People">
    view cell(row, field) {
      person = @everyone.first_where(it => it.id == row.id) else return
      match field {
        "looks_after" => if row.looks_after > 0 {
          {row.looks_after.with_noun("connection", "connections")}
        }
        "actions" => <Actions person={person} on.hand_over={@handing_over = person}/>
        else => "{@table.cell_text(row, field)}"
      }
    }
  </data_table.Table>
  <data_table.Footer table={@table}/>
  if @is_inviting { <InviteDialog on.close={@is_inviting = false}/> }
  if @handing_over is some(leaver) {
    <HandOverDialog leaver={leaver} everyone={@everyone} on.close={@handing_over = none}/>
  }
}

view Actions(person: Person, on.hand_over) {
  if person.looks_after > 0 or not person.is_me {
    <menus.Menu class="ghost icon" aria-label="Change {person.email}">
      view label() { <Icon name={icons.ellipsis}/> }
      if person.looks_after > 0 {
        <menus.MenuItem on.click={on.hand_over()}>"Hand over their connections"</menus.MenuItem>
      }
      if not person.is_me { <AccountActions person={person}/> }
    </menus.Menu>
  }
}

view AccountActions(person: Person) {
  for role in Role.all.filter(it => it != person.role and not person.takes_part) key role {
    <menus.MenuItem on.click={offer_role(person, role)}>"Make {role.name}"</menus.MenuItem>
  }
  if person.is_disabled {
    <menus.MenuItem on.click={Server.people.set_disabled(person.id, false)}>
      "Enable"
    </menus.MenuItem>
  } else {
    <menus.MenuItem on.click={offer_to_disable(person)}>"Disable"</menus.MenuItem>
  }
  if person.is_invited and not person.takes_part and person.looks_after == 0 {
    <menus.MenuItem on.click={Server.people.withdraw(person.id)}>
      "Withdraw the invitation"
    </menus.MenuItem>
  }
}

const takeover_warning =
  "You'll look after their connections. To give those to a colleague, hand them over first."

action offer_role(person: Person, role: Role) {
  queue if running

  if role is :member and person.looks_after > 0 {
    question = "Make {person.name} a member?"
    if not await dialog.confirm(question, detail: takeover_warning, accept: "Make them a member") {
      return
    }
  }

  await Server.people.set_role(person.id, role)
}

action offer_to_disable(person: Person) {
  skip if running

  detail = if person.looks_after > 0 {
    "They're signed out. {takeover_warning}"
  } else {
    "They're signed out, and any answers of theirs are erased, so they count as quiet. If that lowers a level that they share, we'll email the other person to come and look, though they may not see it."
  }

  if await dialog.confirm(
    "Disable {person.name}?",
    detail: detail,
    accept: "Disable them",
    is_destructive: true,
  ) {
    await Server.people.set_disabled(person.id, true)
  }
}
