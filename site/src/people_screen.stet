// The officers' list of accounts. For anyone else the query is refused, and they get the error
// page.
import fields
import icons { Icon }
import extra/data_table
import ../../src/account
import ../../src/people { Person }
import ../../src/roles { Role }
import ./layout { Shell }
import ./person_dialogs { InviteDialog, PersonDialog }

pub data Row {
  id: Text,
  name: Text,
  email: Text,
  phone: Text,
  gauges: Text,
  role: Role,
  note: Text,
}

pub Row is fields.Fields

fn as_row(person: Person) -> Row {
  Person { id, name, email, role, .. } = person
  note = if person.is_disabled { "Disabled" } else if person.is_invited { "Invited" } else { "" }
  Row { id, name, email, phone: person.phone else "", gauges: person.gauges.join(", "), role, note }
}

view PeopleScreen() at "/people" in Shell {
  live everyone = await Server.people.list()
  live me = await Server.account.me()
  live is_admin = @me?.is_admin else false
  var is_inviting = false
  var open_id: Text? = none

  <title>"People"</title>
  <header>
    <hgroup>
      <h1>"People"</h1>
      <p>"To say who reads a gauge, go to " <a href="/gauges">"the list of gauges"</a> "."</p>
    </hgroup>
    <button class="primary" on.click={@is_inviting = true}>
      <Icon name={icons.plus}/>"Invite someone"
    </button>
  </header>
  <PeopleTable everyone={@everyone} on.open={@open_id = value}/>
  if @is_inviting {
    <InviteDialog is_admin={@is_admin} on.close={@is_inviting = false}/>
  }
  if @everyone.first_where(it => it.id == @open_id) is some(person) {
    <PersonDialog person={person} is_admin={@is_admin} key={person.id} on.close={@open_id = none}/>
  }
}

view PeopleTable(everyone: [Person], on.open: Text) {
  live rows = everyone.map(as_row)
  live columns = [
    data_table.column("name", "Name"),
    data_table.column("phone", "Phone"),
    data_table.column("gauges", "Gauges", cell_class: "wrap"),
    data_table.column("email", "Email"),
    data_table.column("role", "Role"),
    data_table.actions_column("Edit", width: 80),
  ]
  live table = data_table.table(@rows, row => row.id, @columns, default_sort: "name")

  <data_table.Search table={@table}/>
  <data_table.Table table={@table} label="People">
    view cell(row, field) {
      match field {
        "name" => {
          "{row.name} "
          if not row.note.is_empty() { <span class="badge">{row.note}</span> }
        }
        "actions" => <button
          class="ghost small"
          aria-label="Edit {row.email}"
          on.click={on.open(row.id)}
        >
          "Edit"
        </button>
        else => "{@table.cell_text(row, field)}"
      }
    }
  </data_table.Table>
  <data_table.Footer table={@table}/>
}
