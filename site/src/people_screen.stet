// The author's list of accounts. For anyone else the query is refused, and they get the error page.
import icons { Icon }
import extra/data_table
import widgets/dialog
import widgets/menus
import ../../src/people { Invitation, Person }
import ../../src/roles { Role }
import ./layout { Field, Shell }
import ./parts { FormButtons, FormDialog }

// The invitations that went with an author. They stay on show while they're being sent again.
var withdrawn = List<Invitation>()

view PeopleScreen() at "/people" in Shell {
  live everyone = await Server.people.list()
  live columns = [
    data_table.column("name", "Name"),
    data_table.column("email", "Email"),
    data_table.column("role", "Role", filter: true),
    data_table.column("confirmed_reports", "Confirmed reports"),
    data_table.column("rejected_reports", "Rejected reports"),
    data_table.actions_column("Actions"),
  ]
  live table = data_table.table(@everyone, person => person.id, @columns, default_sort: "name")
  var is_inviting = false

  <title>"People"</title>
  <header>
    <hgroup>
      <h1>"People"</h1><p>"Make testers of the players whom you trust to repeat a test."</p>
    </hgroup>
    <button class="primary" on.click={@is_inviting = true}>
      <Icon name={icons.plus}/>"Invite someone"
    </button>
  </header>
  if not @withdrawn.is_empty() { <WithdrawnInvitations/> }
  <data_table.DataTable table={@table} label="People">
    view cell(person, field) {
      match field {
        "role" => <RoleBadges person={person}/>
        "actions" => if person.may_change { <PersonMenu person={person}/> }
        else => "{@table.cell_text(person, field)}"
      }
    }
  </data_table.DataTable>
  if @is_inviting { <InviteDialog on.close={@is_inviting = false}/> }
}

view WithdrawnInvitations() {
  // The focus brings this into view, since the row that they changed may be far below.
  <div class="card withdrawn" role="alert" tabindex="-1" key={@withdrawn.size} autofocus>
    <h2>"These invitations were withdrawn"</h2>
    <p>
      "When an author is disabled or demoted, every unused invitation to be a tester or an author goes. Send again any that you still want."
    </p>
    <ul>
      for i, invitation in @withdrawn key i {
        <li>"{invitation.name} ({invitation.email}), as {invitation.role.name}"</li>
      }
    </ul>
    <button on.click={@withdrawn = []}>"Dismiss"</button>
  </div>
}

view RoleBadges(person: Person) {
  <span class="badge" class.primary={person.role != :player}>{person.role.name}</span>
  if person.is_invited { " " <span class="muted">"invited"</span> }
  if person.is_disabled { " " <span class="danger">"disabled"</span> }
}

const author_warning = "An author can demote or disable any other author, including you."

view PersonMenu(person: Person) {
  fn give(role: Role) {
    if role != :author
        or await dialog.confirm("Make {person.name} an author?", detail: author_warning) {
      gone = await Server.people.set_role(person.id, role)
      @withdrawn += gone
    }
  }

  fn set_disabled(is_disabled: Bool) {
    gone = await Server.people.set_disabled(person.id, is_disabled)
    @withdrawn += gone
  }

  <menus.Menu class="ghost icon small" aria-label="Change {person.email}">
    view label() { <Icon name={icons.ellipsis}/> }
    for role in Role.all if role != person.role {
      <menus.MenuItem on.click={await give(role)}>"Make {role.name}"</menus.MenuItem>
    }
    <menus.MenuItem on.click={await set_disabled(not person.is_disabled)}>
      if person.is_disabled { "Enable" } else { "Disable" }
    </menus.MenuItem>
    if person.is_invited {
      <menus.MenuItem on.click={await Server.people.withdraw(person.id)}>
        "Withdraw invitation"
      </menus.MenuItem>
    }
  </menus.Menu>
}

view InviteDialog(on.close) {
  <FormDialog title="Invite someone" on.close={on.close()}>
    <form
      on.submit={
        await Server.people.invite(form)
        on.close()
      }
    >
      <Field label="Their name" name="name" required autocomplete="off"/>
      <Field label="Their email" name="email" type="email" required autocomplete="off"/>
      <label>
        "Their role"
        <select name="role">
          for role in Role.all { <option value={role}>{role.name}</option> }
        </select>
      </label>
      <p class="muted">{author_warning}</p>
      <FormButtons accept="Invite" on.cancel={on.close()}/>
    </form>
  </FormDialog>
}
