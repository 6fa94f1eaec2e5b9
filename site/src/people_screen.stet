// The secretary's list of accounts. For anyone else the query is refused.

import extra/data_table { DataTable }
import ../../src/people { Person }
import ../../src/roles { Role }
import ./layout { Field, Layout }

const columns = [
  data_table.column("name", "Name", also_shows: ["email"]),
  data_table.column("club", "Club"),
  data_table.column("role", "Role"),
  data_table.actions_column("Changes", width: 320),
]

view PeopleScreen() at "/people" in Layout {
  live everyone = await Server.people.list()
  live table = data_table.table(@everyone, person => person.id, columns, default_sort: "name")

  <title>"Accounts"</title>
  <header>
    <hgroup>
      <h1>"Accounts"</h1>
      <p>
        "Captains and witnesses are appointed on their club's page. Disabling an account ends its post."
      </p>
    </hgroup>
  </header>
  <DataTable table={@table} label="Accounts">
    view cell(person, field) {
      match field {
        "name" => <span class="person">
          {person.name}<small class="muted">{person.email}</small>
        </span>
        "role" => <RoleCell person={person}/>
        "actions" => if person.may_change { <AccountButtons person={person}/> }
        else => "{@table.cell_text(person, field)}"
      }
    }
  </DataTable>
  <section>
    <h2>"Invite someone"</h2>
    <InviteForm/>
  </section>
}

view RoleCell(person: Person) {
  <span class="row">
    <span class="badge" class.primary={person.role is :secretary}>{person.role.name}</span>
    if person.is_invited { <span class="badge warning">"invited"</span> }
    if person.is_disabled { <span class="badge danger">"disabled"</span> }
  </span>
}

view AccountButtons(person: Person) {
  other_role: Role = if person.role is :member { :secretary } else { :member }
  verb = if person.is_disabled { "Enable" } else { "Disable" }

  <button
    class="ghost small"
    aria-label="Make {person.email} a {other_role.name}"
    on.click={await Server.people.set_role(person.id, other_role)}
  >
    "Make {other_role.name}"
  </button>
  <button
    class="ghost small"
    aria-label="{verb} {person.email}"
    on.click={await Server.people.set_disabled(person.id, not person.is_disabled)}
  >
    {verb}
  </button>
  if person.is_invited {
    <button
      class="ghost small"
      aria-label="Delete {person.email}"
      on.click={await Server.people.withdraw(person.id)}
    >
      "Delete"
    </button>
  }
}

view InviteForm() {
  <form
    class="card"
    on.submit={
      await Server.people.invite(form)
      form.reset()
    }
  >
    <div class="fields">
      <Field label="Their name" name="name" required autocomplete="off"/>
      <Field label="Their email" name="email" type="email" required autocomplete="off"/>
      <label>
        "Their role"
        <select name="role">
          for role in Role.all { <option value={role}>{role.name}</option> }
        </select>
      </label>
    </div>
    <p class="muted">"A secretary can demote or disable any other secretary, including you."</p>
    <footer><button class="primary">"Invite"</button></footer>
  </form>
}
